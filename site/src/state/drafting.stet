// The draft that's in the slots during a round, and whose it is. Changing it isn't a move.
import ../rules/clues { Clue }
import ../rules/drafts { Draft }
import ../rules/marks { Mark }
import ../rules/round { Round }
import ../rules/slots { Slots, first_uncrossed, in_line }
import ../rules/turns { next_person }
import ./hand
import ./saves
import ./screen
import ./session

var slots = Slots(Map(), false)

// It's none while it lies face down.
pub live draft: Draft? = @slots.seen()

// The seat whose draft is in the slots, if there are any.
pub live owner: Int? =
  next_person(session.players, session.current.round.turn, session.current.round.comber)

pub live passes = session.current.round.puzzle.secret.size
pub live uncrossed: Int? = first_uncrossed(@draft else Map(), @passes)
live lined_up = in_line(@draft else Map(), @passes)
pub live can_call = @lined_up.size == @passes and screen.is_persons_turn

// This runs before the page is drawn, so a draft is never drawn under the next person's name.
task set_out {
  run while screen.is_in_play
  restart on session.round_id, @owner

  var saved: Draft = if @owner is some(seat) {
    saves.latest_drafts(session.round_id).get(session.round_id, seat)
  } else {
    Map()
  }

  // Another version of the page may have saved a comb that can't be called here.
  saved.retain((step, pass) => 0 <= step < @passes and session.current.round.puzzle.rack.has(pass))
  @slots = Slots(saved, session.is_shared)
  hand.put_down()
}

pub fn mark(clue: Clue) -> Mark? {
  // Neither the secret nor the comb in the hand has any say.
  claim if @draft is some(draft) { result == marks.mark(clue, draft) }

  // Marks would give away a draft that lies face down.
  claim if @draft is none { result is none }

  marks.mark(clue, try @draft)
}

// Neither this nor `use_slot` is a move, or touches the saved game.
pub fn show() {
  claim never uses Round.play
  claim never uses Storage.set

  @slots.show()
}

pub fn use_slot(step: Int) {
  claim never uses Round.play
  claim never uses Storage.set except [saves.keep_draft]

  seat = @owner else return
  earlier = @draft
  hand.use_on(edit @slots, step)
  if @draft is some(draft) and draft != earlier and not saves.is_behind(session.history) {
    saves.keep_draft(session.round_id, seat, draft)
  }
}

pub fn make_call() {
  if @can_call { session.call(@lined_up) }
}
