// What a tab couldn't save, and how that gives way to what other tabs have saved since.
import ./drafts { Drafts, RoundId, round_of }
import ./record { Record }

// All that a browser keeps.
pub data Saves { game: Record, drafts: Drafts }

// Only one round's recipes are kept, so those of a round that isn't saved yet may have to wait.
pub fn Saves.has_room_for(self, others: Drafts) -> Bool {
  round = round_of(@game)
  others.is_for(round) or not @drafts.is_for(round)
}

// A tab `wanted` these to be saved, and the browser was `left` with those.
pub data Unsaved { wanted: Saves, left: Saves }

// Whether another tab has since saved a move or begun a game. Clearing the storage isn't playing.
pub fn Unsaved.is_overtaken(self, stored: Saves) -> Bool {
  stored.game != @left.game and stored.game != Record {}
}

// The game to carry on from, now that the browser has `stored`.
pub fn Unsaved.latest_game(self, stored: Saves) -> Record {
  // No game is passed over but the very one that the failed save would have replaced.
  claim result == stored.game or stored.game == @left.game or stored.game == Record {}
  claim if stored.game == @left.game or stored.game == Record {} { result == @wanted.game }

  if @is_overtaken(stored) { stored.game } else { @wanted.game }
}

// The same for this round's recipes. Of two for the same person, the later one is kept.
pub fn Unsaved.latest_drafts(self, stored: Saves, round: RoundId) -> Drafts {
  claim if @is_overtaken(stored) { result == stored.drafts }

  // A recipe that another tab has saved since is never undone.
  claim every seat: Int {
    saved = stored.drafts.get(round, seat)
    if stored.drafts.is_for(round) and saved != @left.drafts.get(round, seat) {
      result.get(round, seat) == saved
    }
  }

  claim if stored == @left {
    every seat in 0..round.players.size {
      result.get(round, seat) == @wanted.drafts.get(round, seat)
    }
  }

  if @is_overtaken(stored) { return stored.drafts }
  var merged = stored.drafts
  for seat in 0..round.players.size {
    invariant if stored == @left {
      every other in 0..round.players.size {
        merged.get(round, other)
          == (if other < seat { @wanted.drafts } else { stored.drafts }).get(round, other)
      }
    }

    (own, saved) = (@wanted.drafts.get(round, seat), stored.drafts.get(round, seat))
    is_changed = stored.drafts.is_for(round) and saved != @left.drafts.get(round, seat)
    if own != saved and not is_changed { merged.put(round, seat, own) }
  }

  merged
}
