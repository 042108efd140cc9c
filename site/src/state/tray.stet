// The tray, where someone combs round drops into a pattern of their own. It has slots of its own,
// so that nothing laid here can be saved as a recipe, or turn up in one.
import ../rules/combs { Pass }
import ../rules/drafts { Laid, in_line }
import ../rules/game { practice_drops }
import ../rules/levels { Level }
import ../rules/slots { Slots }
import ./hand
import ./rewind
import ./session

pub var level = Level.fledgling
var on_table = Slots(Map(), false)

// The passes that the latest comb added to the end of the line.
var added: List<Pass> = []

pub live drops = practice_drops()
pub live laid: Laid = @on_table.seen() else panic("the tray's slots are never face down")
pub live combed_by = in_line(@laid, @level.passes)

task start_afresh {
  restart on session.is_in_tray, @level

  @on_table = Slots(Map(), false)
  @added = []
  if session.is_in_tray { hand.put_down() }
}

task run_combs {
  run while session.is_in_tray
  restart on @combed_by

  rewind.show(if rewind.prefers_stillness() { [] } else { @added })
  await rewind.play_to(0)
}

pub fn practice_with(chosen: Level) { @level = chosen }

pub fn use_slot(step: Int) {
  claim never uses Storage.set

  earlier = @combed_by
  hand.use_on(edit @on_table, step)
  @added = if @combed_by.starts_with(earlier) { @combed_by[earlier.size..] } else { [] }
}
