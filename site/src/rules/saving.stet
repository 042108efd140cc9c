// How tabs share one save: when a tab is behind, and what becomes of anything it couldn't save.
import ./drafts { Drafts, RoundId, round_of }
import ./record { Event, Record }

// All that a browser keeps.
pub data Saves { game: Record, drafts: Drafts }

// Only one round's drafts are kept, so those of a round that isn't saved yet may have to wait.
pub fn Saves.has_room_for(self, others: Drafts) -> Bool {
  round = round_of(@game)
  others.is_for(round) or not @drafts.is_for(round)
}

// A tab `wanted` these to be saved, and the browser was `left` with those.
pub data Unsaved { wanted: Saves, left: Saves }

// Returns none if everything was saved.
pub fn Unsaved.between(take wanted: Saves, take left: Saves) -> Unsaved? {
  if left == wanted { none } else { some(Unsaved { wanted, left }) }
}

// Whether a tab's next move is refused. A tab that's behind may only repeat the one move that it
// missed, since saving that again loses nothing. It may not if it has anything unsaved, or if the
// move sets a pattern, since being let through would confirm a guess at the secret.
pub fn is_too_late(move: Event, played: Record, unsaved: Unsaved?, stored: Saves) -> Bool {
  may_repeat = unsaved is none and move is not :set_pattern(_)
  is_behind(played, unsaved, stored)
    and not (may_repeat and stored.game == Record { ..played, events: played.events + [move] })
}

// Whether another tab has saved a move or begun a game since this one `played` its own. Clearing
// the storage isn't playing.
pub fn is_behind(played: Record, unsaved: Unsaved?, stored: Saves) -> Bool {
  if unsaved is some(own) { return own.is_behind(stored) }
  is_same_game = Record { ..stored.game, events: played.events } == played
  stored.game != Record {} and not (is_same_game and played.events.starts_with(stored.game.events))
}

// A tab whose save failed has gone its own way, so it judges by what the browser was left with.
pub fn Unsaved.is_behind(self, stored: Saves) -> Bool {
  stored.game != Record {} and stored.game != @left.game
}

// The game to carry on from, now that the browser has `stored`.
pub fn Unsaved.latest_game(self, stored: Saves) -> Record {
  // No game is passed over but the very one that the failed save would have replaced.
  claim result == stored.game or stored.game == @left.game or stored.game == Record {}
  claim if stored.game == @left.game or stored.game == Record {} { result == @wanted.game }

  if @is_behind(stored) { stored.game } else { @wanted.game }
}

// The same for this round's drafts. Of two for the same person, the later one is kept.
pub fn Unsaved.latest_drafts(self, stored: Saves, round: RoundId) -> Drafts {
  claim if @is_behind(stored) { result == stored.drafts }

  // A draft that another tab has saved since is never undone.
  claim every seat: Int {
    saved = stored.drafts.get(round, seat)
    if stored.drafts.is_for(round) and saved != @left.drafts.get(round, seat) {
      result.get(round, seat) == saved
    }
  }

  claim if stored == @left {
    every seat in 0..round.players.size {
      result.get(round, seat) == @wanted.drafts.get(round, seat)
    }
  }

  if @is_behind(stored) { return stored.drafts }
  var merged = stored.drafts
  for seat in 0..round.players.size {
    invariant if stored == @left {
      every other in 0..round.players.size {
        merged.get(round, other)
          == (if other < seat { @wanted.drafts } else { stored.drafts }).get(round, other)
      }
    }

    (own, saved) = (@wanted.drafts.get(round, seat), stored.drafts.get(round, seat))
    is_changed = stored.drafts.is_for(round) and saved != @left.drafts.get(round, seat)
    if own != saved and not is_changed { merged.put(round, seat, own) }
  }

  merged
}
