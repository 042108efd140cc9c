// What the person at the screen is looking at and trying out. None of it is a move.
import ../rules/combs { Pass }
import ../rules/drafts { complete, first_uncrossed }
import ./session

// The place in the round's log of the clue that the pointer or the focus is on.
pub var spotlight: Int? = none

// The comb that's been picked up from the rack, and the one that's under the pointer.
pub var held: Pass? = none
var hovered: Pass? = none

// The recipe that's being put together, by step.
pub var draft = Map<Int, Pass>()

pub live chalked = if session.phase != :choosing {
  none
} else if @hovered is not none {
  @hovered
} else {
  @held
}

// The draft, once it has a comb for every pass.
pub live recipe: List<Pass>? = complete(@draft, @passes)

pub live uncrossed: Int? = first_uncrossed(@draft, @passes)

live passes = session.current.round.puzzle.secret.size

live is_shared = session.players.count(player => player.rival is none) > 1

live moves_by_people =
  session.current.round.log.count(entry => session.player(entry.seat).rival is none)

live handovers = if @is_shared { @moves_by_people } else { 0 }

// A lone player keeps a draft for the whole round. Friends don't inherit each other's.
task tidy_up {
  restart on session.seed, session.current.level, @handovers

  @draft = Map()
  @held = none
}

// The rack and the clues can go from under the pointer, and then nothing says that it has left.
task forget_pointer {
  restart on session.phase

  @hovered = none
  @spotlight = none
}

pub fn light(clue: Int?) { @spotlight = clue }

pub fn hover(pass: Pass?) { @hovered = pass }

pub fn pick_up(pass: Pass) {
  @hovered = none
  @held = if @held == pass { none } else { some(pass) }
}

// Lays the held comb in this step, or with empty hands, takes back the one that's there.
pub fn use_slot(step: Int) {
  pass = @held.take() else {
    @held = @draft.swap_remove(step)
    return
  }

  @draft.retain((_, other) => other != pass)
  @draft[step] = pass
}
