// Which thread is brought in front of the others.
import ./screen
import ./session

// The places in the round's log of the threads whose lines the mouse and the focus are on.
var pointed_line: Int? = none
var focused_line: Int? = none

pub live log_index = if @pointed_line is none { @focused_line } else { @pointed_line }

// The lines can go from under the pointer or the focus, and then nothing says that it has left.
// They stay through a call and a tangle.
task forget_lines {
  restart on screen.is_in_play, session.round_id

  @pointed_line = none
  @focused_line = none
}

pub fn point_at_line(index: Int?) { @pointed_line = index }

pub fn focus_line(index: Int?) { @focused_line = index }
