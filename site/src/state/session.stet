// The game that's being played, and what the table is doing just now.
import storage
import ../rules/game { Game }
import ../rules/record { Player, Record }

pub type Phase = lobby | choosing

live saved = storage.slot("game", Record {})

pub var phase = Phase.lobby
pub var current = Game(Random.below(1_000_000_000), 1)
var history = Record {}

pub live players = @history.players
pub live can_resume = not @saved.value.players.is_empty()

pub fn start(take seated: List<Player>) {
  open(Record { seed: Random.below(1_000_000_000), players: seated })
}

pub fn resume() { open(@saved.value) }

fn open(take opened: Record) {
  replayed = opened.replay() else {
    @saved.set(Record {})
    return
  }

  @saved.set(opened)
  @history = opened
  @current = replayed
  @phase = :choosing
}

pub fn leave() { @phase = :lobby }
