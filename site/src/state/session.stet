// The game that's being played, and what the table is doing just now.
import storage
import ../rules/game { Game }
import ../rules/point { Point }
import ../rules/record { Event, Player, Record }

pub type Phase = lobby | choosing

live saved = storage.slot("game", Record {})

pub var phase = Phase.lobby
pub var current = Game(Random.below(1_000_000_000), 1)
var history = Record {}

// Where the player whose turn it is has pushed the needle in.
pub var needle: Point? = none

pub live seed = @history.seed
pub live players = @history.players
pub live mover = player(@current.round.turn)
pub live is_persons_turn = @phase == :choosing and @mover.rival is none
pub live can_resume = not @saved.value.players.is_empty()

pub fn player(seat: Int) -> Player { @players.get(seat) else Player { name: "Nobody" } }

pub fn start(take seated: List<Player>) {
  open(Record { seed: Random.below(1_000_000_000), players: seated })
}

pub fn resume() { open(@saved.value) }

fn open(take opened: Record) {
  replayed = opened.replay() else {
    @saved.set(Record {})
    return
  }

  @saved.set(opened)
  @history = opened
  @current = replayed
  @needle = none
  @phase = :choosing
}

pub fn leave() { @phase = :lobby }

fn save(take event: Event) {
  @history.events.push(event)
  @saved.set(@history)
}

pub fn place_needle(spot: Point) {
  if @is_persons_turn and spot.is_in_hoop() { @needle = spot }
}

pub fn ask(step: Int) {
  if @is_persons_turn { sew(step) }
}

fn sew(step: Int) {
  spot = @needle else return
  @needle = none
  if @current.play(:ask(spot, step)) { save(:played(:ask(spot, step))) }
}
