// A whole game, which is one round of each level.
import random
import ./drops { Drop, scatter }
import ./levels { Level, could_be_secret }
import ./round { Move, Round }

pub type Game {
  seed: Int,
  earlier: List<Round> = [],
  pub readonly level: Level,
  pub readonly round: Round,
}
  // No round is skipped or left unfinished.
  claim @earlier.size == Int(@level)
  claim every past in @earlier { past.winner is not none }
  // The puzzle in play is one of its level's.
  claim @round.puzzle.rack == @level.rack()
  claim could_be_secret(@round.puzzle.secret, @round.puzzle.rack, @level.passes)

pub fn Game.new(seed: Int, seats: Int) -> Game {
  require seats > 0
  claim result.round.seats == seats and result.round.turn == 0 and Int(result.level) == 0
  claim every seat in 0..seats { result.score(seat) == 0 }
  claim result.round.winner is none and result.round.log.is_empty()

  level = Level.all[0]
  Game { seed, level, round: deal(seed, level, seats) }
}

// The seats take turns to go first.
fn deal(seed: Int, level: Level, seats: Int) -> Round {
  var rng = random.stream(seed, Int(level))
  Round(level.deal(edit rng), seats, Int(level) % seats)
}

// These come from a stream that no level deals from, so practice can't be matched against a puzzle.
pub fn practice_drops() -> List<Drop> {
  var rng = random.stream(0, Level.all.size)
  scatter(edit rng)
}

// What an allowed move is worth to whoever makes it. The numbers are README.md's, and are written
// out so that a slip in the code's constants can't change them too.
spec fn worth(played: Round, move: Move) -> Int {
  threads = played.log.count(entry => entry.clue is :thread(_))
  match move {
    :ask(_, _) => 0
    :call(recipe) if recipe == played.puzzle.secret => max(4, 5 * recipe.size - threads)
    :call(_) => -3
  }
}

pub fn Game.play(edit self, move: Move) -> Bool {
  claim result == (old @round).allows(move)

  // A move changes nobody's score but its maker's.
  claim every seat in 0..@round.seats {
    gain = if result and seat == old @round.turn { worth(old @round, move) } else { 0 }
    @score(seat) == (old self).score(seat) + gain
  }

  @round.play(move)
}

fn Game.score(self, seat: Int) -> Int {
  @earlier.sum(past => past.points(seat)) + @round.points(seat)
}

pub fn Game.scores(self) -> List<Int> {
  claim result.size == @round.seats
  claim every seat in 0..result.size { result[seat] == @score(seat) }

  List.filled_by(@round.seats, seat => @score(seat))
}

// Returns none until this level has been won.
pub fn Game.finished_round(self, level: Level) -> Round? {
  if level == @level and @round.winner is not none { return @round }
  @earlier.get(Int(level))
}

pub fn Game.is_over(self) -> Bool {
  claim result == every level: Level { @finished_round(level) is not none }

  @round.winner is not none and @level == Level.all.last()
}

// Returns false if this round hasn't been won yet, or was the last.
pub fn Game.next_round(edit self) -> Bool {
  claim result == (old @round.winner is not none and not (old self).is_over())
  claim if not result { identical(self, old self) }
  claim @round.seats == old @round.seats
  claim every seat in 0..@round.seats { @score(seat) == (old self).score(seat) }
  claim if result {
    Int(@level) == Int(old @level) + 1 and @round.turn == Int(@level) % @round.seats
  }

  // The new round is open, and has no clue that nobody asked for.
  claim if result { @round.winner is none and @round.log.is_empty() }

  if @round.winner is none { return false }
  next = Level.all.get(Int(@level) + 1) else return false
  @earlier.push(@round)
  @level = next
  @round = deal(@seed, next, @round.seats)
  true
}

// The seats that have the highest score.
pub fn leaders(scores: [Int]) -> List<Int> {
  claim every seat: Int {
    result.has(seat)
      == (0 <= seat < scores.size and every other in scores { other <= scores[seat] })
  }

  List.filled_by(scores.size, seat => seat).filter(seat => scores[seat] == scores.max())
}
