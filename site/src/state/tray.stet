// The tray, where someone combs round drops into a pattern of their own. It has slots of its own,
// so that nothing laid here can be saved, or turn up in anyone's draft for the round.
import ../rules/combs { Pass }
import ../rules/drafts { Draft }
import ../rules/game { practice_drops }
import ../rules/levels { Level }
import ../rules/slots { Slots, first_uncrossed, in_line }
import ./hand
import ./rewind
import ./screen
import ./session

var practice_level = Level.fledgling
var slots = Slots(Map(), false)

// The passes that the latest comb added to the end of the line.
var added: List<Pass> = []

var refused: List<Pass>? = none

pub live is_practice = screen.phase == :practicing
pub live level = if @is_practice { @practice_level } else { session.current.level }
pub live drops = if @is_practice { practice_drops() } else { session.current.round.puzzle.drops }
pub live draft: Draft = @slots.seen() else panic("the tray's slots are never face down")
pub live combed_by = in_line(@draft, @level.passes)
pub live uncrossed: Int? = if @is_practice { none } else { first_uncrossed(@draft, @level.passes) }
pub live can_set = @combed_by.size == @level.passes and @uncrossed is none
pub live has_other_answer = @refused == @combed_by

task start_afresh {
  restart on screen.is_in_tray, @level

  @slots = Slots(Map(), false)
  @added = []
  @refused = none
  if screen.is_in_tray { hand.clear() }
}

task run_combs {
  run while screen.is_in_tray
  restart on @combed_by

  rewind.show(if rewind.prefers_stillness() { [] } else { @added })
  await rewind.play_to(0)
}

pub fn practice_with(chosen: Level) { @practice_level = chosen }

pub fn use_slot(step: Int) {
  claim never uses Storage.set

  earlier = @combed_by
  hand.use_on(edit @slots, step)
  @added = if @combed_by.starts_with(earlier) { @combed_by[earlier.size..] } else { [] }
}

pub fn set_pattern() {
  // What's set is the very recipe that the tray's ink is combed by.
  claim before session.set_pattern(recipe) { recipe == @combed_by }

  // The pointer may be resting on one of the pattern's combs, and would chalk it on the next rack.
  hand.ignore_pointer()
  if not session.set_pattern(@combed_by) { @refused = @combed_by }
}
