// Recipes that have been laid, but not called.
import json { Json }
import ./combs { Pass }
import ./levels { could_be_secret }
import ./record { Player, Record }

// The comb in each slot that has one, by step.
pub type Laid = Map<Int, Pass>

// One round of one game.
pub data RoundId is Json { seed: Int, luck: Int, players: List<Player>, level: Int }

// The round that a game has reached.
pub fn round_of(game: Record) -> RoundId {
  level = game.events.count(event => event == :next_round)
  RoundId { seed: game.seed, luck: game.luck, players: game.players, level }
}

// Each person's recipe, by seat, for the round in which a comb was last laid.
pub type Drafts { round: RoundId? = none, by_seat: Map<Int, Laid> = Map() }
pub Drafts is Json

pub fn Drafts.new() -> Drafts { Drafts {} }

pub fn Drafts.is_for(self, round: RoundId) -> Bool { @round == round }

pub fn Drafts.get(self, round: RoundId, seat: Int) -> Laid {
  if @round == round { @by_seat.get(seat) else Map() } else { Map() }
}

pub fn Drafts.put(edit self, round: RoundId, seat: Int, laid: Laid) {
  claim @get(round, seat) == laid
  claim every other: Int {
    other == seat or @get(round, other) == (old self).get(round, other)
  }

  claim every another: RoundId {
    another == round or every anyone: Int { @get(another, anyone).is_empty() }
  }

  if @round != round { self = Drafts { round } }
  @by_seat[seat] = laid
}

// Whose the slots are. It's none if only rivals are solving.
pub fn next_person(players: [Player], turn: Size, comber: Int?) -> Int? {
  claim (result is none)
    == every seat in 0..players.size { players[seat].rival is not none or comber == seat }

  claim if result is some(seat) {
    players[seat].rival is none and comber != seat and every other in 0..players.size {
      players[other].rival is not none
        or comber == other
        or (seat < turn, seat) <= (other < turn, other)
    }
  }

  for seat in turn..players.size {
    if players[seat].rival is none and comber != seat { return seat }
  }

  for seat, player in players {
    if player.rival is none and comber != seat { return seat }
  }

  none
}

// The combs in the slots, in order, up to the first empty one.
pub fn in_line(laid: Laid, passes: Size) -> List<Pass> {
  claim result.size <= passes and every step in 0..result.size { laid.get(step) == result[step] }
  claim result.size == passes or not laid.has(result.size)

  var found = List<Pass>()
  for step in 0..passes {
    pass = laid.get(step) else return found
    found.push(pass)
  }

  found
}

// Returns none until there's a comb for every pass.
pub fn complete(laid: Laid, passes: Int) -> List<Pass>? {
  var found = List<Pass>()
  for step in 0..passes { found.push(try laid.get(step)) }

  found
}

spec fn runs_with_next(laid: Laid, step: Int) -> Bool {
  laid.get(step) is some(pass)
    and laid.get(step + 1) is some(next)
    and (pass.heading is :down | :up) == (next.heading is :down | :up)
}

// The first step whose comb isn't crossed by the comb in the next slot.
pub fn first_uncrossed(laid: Laid, passes: Size) -> Int? {
  claim if result is some(step) { 0 <= step < passes - 1 and runs_with_next(laid, step) }
  claim every step in 0..(result else (passes - 1)) { not runs_with_next(laid, step) }

  for step in 0..passes - 1 {
    if laid.get(step) is some(pass)
        and laid.get(step + 1) is some(next)
        and not next.crosses(pass) {
      return step
    }
  }

  none
}

// Nobody is warned off a recipe that's right as far as it goes.
pub proof fn no_winner_is_warned(laid: Laid, secret: [Pass], rack: [Pass]) {
  require could_be_secret(secret, rack, secret.size)
  require every step in 0..secret.size { laid.get(step) is none or laid.get(step) == secret[step] }
  claim first_uncrossed(laid, secret.size) is none
}
