// The game that's being played, and what the table is doing just now.
import widgets/dialog
import widgets/toasts
import ../rules/clues { Tangle }
import ../rules/combs { Pass }
import ../rules/drafts { round_of }
import ../rules/game { Game }
import ../rules/point { Point }
import ../rules/record { Event, Player, Record }
import ../rules/rivals { Rival }
import ../rules/round { Round }
import ./rewind
import ./saves

pub type Phase =
  | lobby
  | practicing
  | looking_away
  | combing
  | choosing
  | calling
  | tangled(seat: Int, tangle: Tangle)
  | won

pub var phase = Phase.lobby
pub var current = Game(0, 1)
pub var is_help_open = false
var history = Record {}

// How often a tangle has been put on show. The phase stays the same if one is looked at twice.
pub var looks = 0

// Where the player whose turn it is has pushed the needle in.
pub var needle: Point? = none

pub live round_id = round_of(@history)
pub live players = @history.players
pub live is_shared = @players.count(seated => seated.rival is none) > 1

// The seat that the table is waiting for.
pub live movers_seat = if @current.is_combing and @current.round.comber is some(seat) {
  seat
} else {
  @current.round.turn
}

pub live mover = player(@movers_seat)
pub live is_persons_turn = @phase == :choosing and @mover.rival is none
pub live is_in_tray = @phase is :practicing | :combing

pub live has_result = @phase is :tangled(_, _) | :won

// Whether a game's pattern is in the hoop.
pub live is_in_play = @phase is :choosing | :calling | :tangled(_, _) | :won

fn any_seed() -> Int { Random.below(1_000_000_000) }

pub fn player(seat: Int) -> Player { @players.get(seat) else Player { name: "Nobody" } }

pub action new_game(seated: List<Player>, takes_turns: Bool) {
  skip if running

  if saves.latest_game().is_unfinished() {
    is_agreed = await dialog.confirm(
      "Replace your unfinished game?",
      detail: "This browser keeps only one game.",
      accept: "Replace it",
      decline: "Keep it",
      is_destructive: true,
    )
    if not is_agreed { return }
  }

  start(seated, takes_turns)
}

fn start(take seated: List<Player>, takes_turns: Bool) {
  // The deal and the rivals' luck each come from a draw of their own.
  claim before replace_game(begun) {
    Random.below.calls.map(draw => draw.result) == [some(begun.seed), some(begun.luck)]
  }

  replace_game(Record { seed: any_seed(), luck: any_seed(), players: seated, takes_turns })
  resume()
}

// This is a function so that a claim can ask what it was given.
fn replace_game(begun: Record) { saves.keep_game(begun) }

pub fn resume() {
  latest = saves.catch_up()
  replayed = latest.replay() else {
    warn("That game can’t be resumed, since its moves don’t fit these rules.")
    return
  }

  @history = latest
  @current = replayed
  settle()
}

fn warn(text: Str) { toasts.show(text, kind: :warning, duration: 12s) }

// Shows the round as it stands, with nothing under way.
fn settle() {
  @needle = none
  if @current.is_combing {
    rewind.clear()
    @phase = if @is_shared { :looking_away } else { :combing }
  } else if @current.round.winner is none {
    rewind.clear()
    @phase = :choosing
  } else {
    rewind.show(@current.round.puzzle.secret)
    @phase = :won
  }
}

pub fn leave() {
  try_call.stop()
  show_lobby()
}

fn show_lobby() {
  rewind.clear()
  @phase = :lobby
}

pub fn practice() { @phase = :practicing }

pub fn show_help(is_open: Bool) { @is_help_open = is_open }

pub fn is_behind() -> Bool { saves.is_behind(@history) }

// Every move begins with this. If it's too late, this goes back to the lobby, and returns false.
fn admit(move: Event) -> Bool {
  if not saves.is_too_late(move, @history) { return true }
  show_lobby()
  warn("Another tab has played since, so that move wasn’t made.")
  false
}

fn save(take move: Event) {
  @history.events.push(move)
  saves.keep_game(@history)
}

pub fn start_combing() {
  if @phase == :looking_away { @phase = :combing }
}

// Returns false if it's refused.
pub fn set_pattern(recipe: List<Pass>) -> Bool {
  claim before Game.set_pattern(_, combed) { combed == recipe and saves.is_too_late returned false }

  claim before save(event) {
    event == :set_pattern(recipe) and Game.set_pattern returned true
  }

  claim before settle() { save returned _ }

  if not admit(:set_pattern(recipe)) or not @current.set_pattern(recipe) { return false }
  save(:set_pattern(recipe))
  settle()
  true
}

pub fn place_needle(spot: Point) {
  if @is_persons_turn and spot.is_in_hoop() { @needle = spot }
}

pub fn ask(step: Int) {
  claim before sew(spot, asked) { @is_persons_turn and @needle == spot and asked == step }

  if @is_persons_turn and @needle is some(spot) { sew(spot, step) }
}

fn sew(spot: Point, step: Int) {
  claim before Round.play(_, move) { move == :ask(spot, step) }
  claim before save(event) {
    event == :played(:ask(spot, step)) and Round.play returned true
  }

  @needle = none
  if not admit(:played(:ask(spot, step))) { return }
  if not @current.play(:ask(spot, step)) { panic("only allowed questions are asked") }
  save(:played(:ask(spot, step)))
}

pub fn call(take recipe: List<Pass>) {
  claim before try_call(called) { @is_persons_turn and called == recipe }

  if @is_persons_turn { try_call(recipe) }
}

// A call is saved at once, so that leaving can't take it back. It's only scored once the combs have
// run, so that the scores don't give the ending away.
action try_call(recipe: List<Pass>) {
  skip if running

  claim before save(event) { event == :played(:call(recipe)) }
  claim before rewind.play(passes) { passes == recipe and save returned _ }
  claim before Round.play(_, move) { move == :call(recipe) and rewind.play returned _ }

  if not @current.round.allows(:call(recipe)) { panic("only allowed calls are made") }
  if not admit(:played(:call(recipe))) { return }
  save(:played(:call(recipe)))
  @phase = :calling
  await rewind.play(recipe)
  if not @current.play(:call(recipe)) { panic("nobody moves while the combs run") }
  settle()
  look_at_tangle(@current.round.log.size - 1)
}

pub fn look_at_tangle(index: Int) {
  if @phase != :choosing and @phase is not :tangled(_, _) { return }
  entry = @current.round.log.get(index) else return
  :tangle(tangle) = entry.clue else return
  rewind.show(tangle.call)
  @phase = :tangled(entry.seat, tangle)
  @looks += 1
}

pub fn smooth_out() {
  if @phase is :tangled(_, _) { settle() }
}

pub fn next_round() {
  claim before save(event) { event == :next_round and Game.next_round returned true }

  if not admit(:next_round) or not @current.next_round() { return }
  save(:next_round)
  settle()
}

// A rival is given only the public evidence, and dice that have nothing to do with the game's seed.
task play_for_rival {
  run while @phase == :choosing and not @is_help_open
  restart on @history.events.size

  claim before Rival.choose(_, evidence, dice) {
    last Round.evidence returned evidence and last Record.dice returned dice
  }

  // It chooses once, so the page can't ask again until it likes the answer.
  claim Rival.choose.calls.size <= 1

  // The page makes the move that it chose, and no other.
  claim before try_call(recipe) {
    any Rival.choose() returned move { move == :call(recipe) }
  }

  claim before sew(spot, step) {
    any Rival.choose() returned move { move == :ask(spot, step) }
  }

  claim after Rival.choose() returned :call(_) { try_call called }
  claim never uses Round.play except [sew, try_call]
  claim never uses save except [sew, try_call]

  rival = @mover.rival else return
  @needle = none
  await sleep(2200ms)
  var dice = @history.dice()
  match rival.choose(@current.round.evidence(), edit dice) {
    :call(recipe) => try_call(recipe)
    :ask(spot, step) => {
      @needle = spot
      await sleep(1s)
      sew(spot, step)
    }
  }
}
