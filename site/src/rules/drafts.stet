// Drafts, and how they're saved. A draft is a recipe that's being put together, and may have gaps.
// The page calls it "Your recipe", but in the code a recipe is always a whole list of passes.
import json { Json }
import ./combs { Pass }
import ./record { Player, Record }

// The comb in each slot that has one, by step.
pub type Draft = Map<Int, Pass>

// One round of one game.
pub data RoundId is Json { seed: Int, luck: Int, players: List<Player>, level: Int }

// The round that a game has reached.
pub fn round_of(game: Record) -> RoundId {
  level = game.events.count(event => event == :next_round)
  RoundId { seed: game.seed, luck: game.luck, players: game.players, level }
}

// Each person's draft, by seat, for the round in which a comb was last laid.
pub type Drafts { round: RoundId? = none, by_seat: Map<Int, Draft> = Map() }
pub Drafts is Json

pub fn Drafts.new() -> Drafts { Drafts {} }

pub fn Drafts.is_for(self, round: RoundId) -> Bool { @round == round }

pub fn Drafts.get(self, round: RoundId, seat: Int) -> Draft {
  if @round == round { @by_seat.get(seat) else Map() } else { Map() }
}

pub fn Drafts.put(edit self, round: RoundId, seat: Int, draft: Draft) {
  claim @get(round, seat) == draft
  claim every other: Int {
    other == seat or @get(round, other) == (old self).get(round, other)
  }

  claim every another: RoundId {
    another == round or every anyone: Int { @get(another, anyone).is_empty() }
  }

  if @round != round { self = Drafts { round } }
  @by_seat[seat] = draft
}
