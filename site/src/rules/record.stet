// What's saved of a game: who's playing, and enough to play it all again.
import json { Json }
import random { Rng }
import ./combs { Pass }
import ./game { Game }
import ./rivals { Rival }
import ./round { Move }

pub const most_seats = 4

pub data Player is Json { name: Text, rival: Rival? = none }

pub type Event = played(Move) | next_round | set_pattern(recipe: List<Pass>)
pub Event is Json

// `seed` deals the puzzles, and `luck` throws the rivals' dice. With `takes_turns`, the seats take
// turns to comb.
pub data Record is Json {
  seed: Int = 0,
  luck: Int = 0,
  players: List<Player> = [],
  takes_turns: Bool = false,
  events: List<Event> = [],
}

// The dice for the coming turn. They're the same however often it's begun, so nobody can make a
// rival choose again by interrupting it.
pub fn Record.dice(self) -> Rng { random.stream(@luck, @events.size) }

pub proof fn dice_owe_nothing_to_the_deal(played: Record, seed: Int) {
  claim identical(Record { ..played, seed }.dice(), played.dice())
}

// Returns none if this isn't a game that could have been played.
pub fn Record.replay(self) -> Game? {
  if @players.is_empty() or @players.size > most_seats { return none }
  people = List.filled_by(@players.size, seat => seat).filter(seat => @players[seat].rival is none)
  var replayed = Game(@seed, @players.size, takes_turns: @takes_turns, people: people)
  for event in @events {
    is_allowed = match event {
      :played(move) => replayed.play(move)
      :next_round => replayed.next_round()
      :set_pattern(recipe) => replayed.set_pattern(recipe)
    }

    if not is_allowed { return none }
  }

  replayed
}

// Whether it has moves that someone may want to carry on from. A game that doesn't replay counts,
// since another version of the page may have saved it.
pub fn Record.is_unfinished(self) -> Bool {
  not @events.is_empty() and not (@replay()?.is_over() else false)
}

// People sit before rivals, and anyone who gave no name gets one.
pub fn seating(names: [Text], chosen: [Rival]) -> List<Player> {
  var players = List<Player>()
  for seat, name in names {
    fallback = if names.size == 1 { "You" } else { "Marbler {seat + 1}" }
    players.push(Player { name: if name.is_blank() { fallback } else { name.trim() } })
  }

  players
    + Rival.all.filter(rival => chosen.has(rival)).map(rival => Player { name: rival.label, rival })
}
