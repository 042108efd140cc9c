// What the table is doing just now. Nothing here changes the game.
import ../rules/clues { Tangle }
import ../rules/point { Point }
import ./rewind
import ./session

pub type Phase =
  | lobby
  | practicing
  | looking_away
  | combing
  | choosing
  | calling
  | tangled(seat: Int, tangle: Tangle)
  | won

pub var phase = Phase.lobby

// Where the player whose turn it is has pushed the needle in.
pub var needle: Point? = none

pub live is_persons_turn = @phase == :choosing and session.mover.rival is none
pub live is_in_tray = @phase is :practicing | :combing
pub live has_result = @phase is :tangled(_, _) | :won

// Whether a game's pattern is in the hoop.
pub live is_in_play = @phase is :choosing | :calling | :tangled(_, _) | :won

// Shows the round as it stands, with nothing under way.
pub fn settle() {
  @needle = none
  if session.current.is_combing {
    rewind.clear()
    @phase = if session.is_shared { :looking_away } else { :combing }
  } else if session.current.round.winner is none {
    rewind.clear()
    @phase = :choosing
  } else {
    rewind.show(session.current.round.puzzle.secret)
    @phase = :won
  }
}

pub fn show_lobby() {
  rewind.clear()
  @phase = :lobby
}

pub fn practice() { @phase = :practicing }

pub fn start_combing() {
  if @phase == :looking_away { @phase = :combing }
}

pub fn show_call() { @phase = :calling }

pub fn look_at_tangle(index: Int) {
  if @phase != :choosing and @phase is not :tangled(_, _) { return }
  entry = session.current.round.log.get(index) else return
  :tangle(tangle) = entry.clue else return
  rewind.show(tangle.call)
  @phase = :tangled(entry.seat, tangle)
}

pub fn smooth_out() {
  if @phase is :tangled(_, _) { settle() }
}

pub fn place_needle(spot: Point) {
  if @is_persons_turn and spot.is_in_hoop() { @needle = spot }
}

// This is for a rival's needle, and for taking one out.
pub fn move_needle(spot: Point?) { @needle = spot }
