// What the person at the screen is looking at and trying out. None of it is a move.
import ../rules/clues { Clue }
import ../rules/combs { Pass }
import ../rules/drafts { Laid, complete, first_uncrossed, next_person }
import ../rules/marks { Mark }
import ../rules/round { Round }
import ../rules/slots { Slots }
import ./saves
import ./screen
import ./session

// The places in the round's log of the threads whose lines the mouse and the focus are on.
var pointed_line: Int? = none
var focused_line: Int? = none

// The thread that's in front.
pub live spotlight = if @pointed_line is none { @focused_line } else { @pointed_line }

// The comb that's been picked up from the rack, and the one that's under the pointer.
pub var held: Pass? = none
var hovered: Pass? = none
var is_pointer_ignored = false

var on_table = Slots(Map(), false)

// The recipe that's being put together, unless it lies face down.
pub live draft: Laid? = @on_table.seen()

pub live chalked = if screen.phase != :choosing and not screen.is_in_tray {
  none
} else if @hovered is not none {
  @hovered
} else {
  @held
}

// The draft, once it has a comb for every pass.
pub live recipe: List<Pass>? = if @draft is some(laid) { complete(laid, @passes) } else { none }

pub live uncrossed: Int? = if @draft is some(laid) { first_uncrossed(laid, @passes) } else { none }

live passes = session.current.round.puzzle.secret.size

// The seat whose recipe is in the slots, if there are any.
pub live owner: Int? =
  next_person(session.players, session.current.round.turn, session.current.round.comber)

// This runs before the page is drawn, so a recipe is never drawn under the next person's name.
task set_out {
  run while screen.is_in_play
  restart on session.round_id, @owner

  var laid: Laid = if @owner is some(seat) {
    saves.latest_drafts(session.round_id).get(session.round_id, seat)
  } else {
    Map()
  }

  // Another version of the page may have saved a comb that can't be called here.
  laid.retain((step, pass) => 0 <= step < @passes and session.current.round.puzzle.rack.has(pass))
  @on_table = Slots(laid, session.is_shared)
  @held = none
}

// The rack can go from under the pointer, and then nothing says that it has left.
task forget_pointer {
  restart on screen.phase

  @hovered = none
}

// So can the clues, and from under the focus too. They stay through a call and a tangle.
task forget_lines {
  restart on screen.is_in_play, session.round_id

  @pointed_line = none
  @focused_line = none
}

pub fn mark(clue: Clue) -> Mark? {
  // Neither the secret nor the comb in the hand has any say.
  claim if @draft is some(laid) { result == marks.mark(clue, laid) }

  // Marks would give away a recipe that lies face down.
  claim if @draft is none { result is none }

  marks.mark(clue, try @draft)
}

pub fn point_at_line(thread: Int?) { @pointed_line = thread }

pub fn focus_line(thread: Int?) { @focused_line = thread }

pub fn hover(pass: Pass?) {
  if not @is_pointer_ignored { @hovered = pass }
}

// This lasts until the pointer is next moved on a comb.
pub fn ignore_pointer() { @is_pointer_ignored = true }

pub fn move_on(pass: Pass) {
  if @is_pointer_ignored { @hovered = pass }
  @is_pointer_ignored = false
}

pub fn pick_up(pass: Pass) {
  @hovered = none
  @held = if @held == pass { none } else { some(pass) }
}

pub fn put_down() {
  @held = none
  @hovered = none
}

// This is for slots other than a recipe's.
pub fn use_on(edit others: Slots, step: Int) { others.use(step, edit @held) }

// Neither this nor `use_slot` is a move, or touches the saved game.
pub fn show_recipe() {
  claim never uses Round.play
  claim never uses Storage.set

  @on_table.show()
}

pub fn use_slot(step: Int) {
  claim never uses Round.play
  claim never uses Storage.set except [saves.keep_recipe]

  seat = @owner else return
  earlier = @draft
  @on_table.use(step, edit @held)
  if @draft is some(laid) and laid != earlier and not saves.is_behind(session.history) {
    saves.keep_recipe(session.round_id, seat, laid)
  }
}
