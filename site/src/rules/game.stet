// A whole game, which is one round of each level.
import random
import ./levels { Level }
import ./round { Move, Round }

pub type Game {
  seed: Int,
  earlier: List<Round> = [],
  pub readonly level: Level,
  pub readonly round: Round,
}

pub fn Game.new(seed: Int, seats: Int) -> Game {
  require seats > 0

  level = Level.all[0]
  Game { seed, level, round: deal(seed, level, seats) }
}

// The seats take turns to go first.
fn deal(seed: Int, level: Level, seats: Int) -> Round {
  var rng = random.stream(seed, Int(level))
  Round(level.deal(edit rng), seats, Int(level) % seats)
}

pub fn Game.play(edit self, move: Move) -> Bool { @round.play(move) }

pub fn Game.scores(self) -> List<Int> {
  List.filled_by(
    @round.seats,
    seat => @earlier.sum(past => past.points(seat)) + @round.points(seat),
  )
}

// Returns none until this level has been won.
pub fn Game.finished_round(self, level: Level) -> Round? {
  if level == @level and @round.winner is not none { return @round }
  @earlier.get(Int(level))
}

pub fn Game.is_over(self) -> Bool { @round.winner is not none and @level == Level.all.last() }

// Returns false if this round hasn't been won yet, or was the last.
pub fn Game.next_round(edit self) -> Bool {
  if @round.winner is none { return false }
  next = Level.all.get(Int(@level) + 1) else return false
  @earlier.push(@round)
  @level = next
  @round = deal(@seed, next, @round.seats)
  true
}

// The seats that have the highest score.
pub fn leaders(scores: [Int]) -> List<Int> {
  List.filled_by(scores.size, seat => seat).filter(seat => scores[seat] == scores.max())
}
