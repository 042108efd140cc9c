// The comb that the person at the screen is holding or pointing at, and so is chalked on the hoop.
import ../rules/combs { Pass }
import ../rules/slots { Slots }
import ./screen

// The comb that's been picked up from the rack, and the one that's under the pointer.
pub var held: Pass? = none
var hovered: Pass? = none
var is_pointer_ignored = false

pub live chalked = if screen.phase != :choosing and not screen.is_in_tray {
  none
} else if @hovered is not none {
  @hovered
} else {
  @held
}

// The rack can go from under the pointer, and then nothing says that it has left.
task forget_pointer {
  restart on screen.phase

  @hovered = none
}

pub fn hover(pass: Pass?) {
  if not @is_pointer_ignored { @hovered = pass }
}

// This lasts until the pointer is next moved on a comb.
pub fn ignore_pointer() { @is_pointer_ignored = true }

pub fn move_on(pass: Pass) {
  if @is_pointer_ignored { @hovered = pass }
  @is_pointer_ignored = false
}

pub fn pick_up(pass: Pass) {
  @hovered = none
  @held = if @held == pass { none } else { some(pass) }
}

// A comb that's under the pointer stays chalked.
pub fn put_down() { @held = none }

pub fn clear() {
  @held = none
  @hovered = none
}

// Lays the held comb in this slot, or with empty hands, picks up the one that's there.
pub fn use_on(edit slots: Slots, step: Int) { slots.use(step, edit @held) }
