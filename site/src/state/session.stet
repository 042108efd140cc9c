// The game that's being played, and the moves that change it.
import widgets/toasts
import ../rules/combs { Pass }
import ../rules/drafts { round_of }
import ../rules/game { Game }
import ../rules/point { Point }
import ../rules/record { Event, Player, Record }
import ../rules/round { Round }
import ./rewind
import ./saves
import ./screen

pub var current = Game(0, 1)
pub var history = Record {}

pub live round_id = round_of(@history)
pub live players = @history.players
pub live is_shared = @players.count(seated => seated.rival is none) > 1

// The seat that the table is waiting for.
pub live movers_seat = if @current.is_combing and @current.round.comber is some(seat) {
  seat
} else {
  @current.round.turn
}

pub live mover = player(@movers_seat)

pub fn player(seat: Int) -> Player { @players.get(seat) else Player { name: "Nobody" } }

pub fn resume() {
  latest = saves.catch_up()
  replayed = latest.replay() else {
    warn("That game can’t be resumed, since its moves don’t fit these rules.")
    return
  }

  @history = latest
  @current = replayed
  screen.settle()
}

fn warn(text: Str) { toasts.show(text, kind: :warning, duration: 12s) }

pub fn leave() {
  try_call.stop()
  screen.show_lobby()
}

// Every move begins with this. If it's too late, this goes back to the lobby, and returns false.
fn admit(move: Event) -> Bool {
  if not saves.is_too_late(move, @history) { return true }
  screen.show_lobby()
  warn("Another tab has played since, so that move wasn’t made.")
  false
}

fn save(take move: Event) {
  @history.events.push(move)
  saves.keep_game(@history)
}

// Returns false if it's refused.
pub fn set_pattern(recipe: List<Pass>) -> Bool {
  claim before Game.set_pattern(_, combed) { combed == recipe and saves.is_too_late returned false }

  claim before save(event) { saves.is_too_late(event, _) returned false }
  claim before save(event) {
    event == :set_pattern(recipe) and Game.set_pattern returned true
  }

  claim before screen.settle() { save returned _ }

  if not admit(:set_pattern(recipe)) or not @current.set_pattern(recipe) { return false }
  save(:set_pattern(recipe))
  screen.settle()
  true
}

pub fn ask(step: Int) {
  claim before sew(spot, asked) {
    screen.is_persons_turn and screen.needle == spot and asked == step
  }

  if screen.is_persons_turn and screen.needle is some(spot) { sew(spot, step) }
}

pub fn sew(spot: Point, step: Int) {
  claim before Round.play(_, move) { move == :ask(spot, step) }
  claim before save(event) { saves.is_too_late(event, _) returned false }
  claim before save(event) {
    event == :played(:ask(spot, step)) and Round.play returned true
  }

  screen.move_needle(none)
  if not admit(:played(:ask(spot, step))) { return }
  if not @current.play(:ask(spot, step)) { panic("only allowed questions are asked") }
  save(:played(:ask(spot, step)))
}

pub fn call(take recipe: List<Pass>) {
  claim before try_call(called) { screen.is_persons_turn and called == recipe }

  if screen.is_persons_turn { try_call(recipe) }
}

// A call is saved at once, so that leaving can't take it back. It's only scored once the combs have
// run, so that the scores don't give the ending away.
pub action try_call(recipe: List<Pass>) {
  skip if running

  claim before save(event) { saves.is_too_late(event, _) returned false }
  claim before save(event) { event == :played(:call(recipe)) }
  claim before rewind.play(passes) { passes == recipe and save returned _ }
  claim before Round.play(_, move) { move == :call(recipe) and rewind.play returned _ }

  if not @current.round.allows(:call(recipe)) { panic("only allowed calls are made") }
  if not admit(:played(:call(recipe))) { return }
  save(:played(:call(recipe)))
  screen.show_call()
  await rewind.play(recipe)
  if not @current.play(:call(recipe)) { panic("nobody moves while the combs run") }
  screen.settle()
  screen.look_at_tangle(@current.round.log.size - 1)
}

pub fn next_round() {
  claim before save(event) { saves.is_too_late(event, _) returned false }
  claim before save(event) { event == :next_round and Game.next_round returned true }

  if not admit(:next_round) or not @current.next_round() { return }
  save(:next_round)
  screen.settle()
}
