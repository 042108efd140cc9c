// A whole game, which is one round of each level.
import random
import ./combs { Pass }
import ./drops { Drop, scatter }
import ./levels { Level, could_be_secret, recipes }
import ./puzzle { Puzzle }
import ./round { Move, Round }

pub type Game {
  seed: Int,
  pub readonly takes_turns: Bool,
  // The seats that aren't rivals', and so comb patterns of their own.
  people: List<Int>,
  earlier: List<Round> = [],
  pub readonly level: Level,
  pub readonly round: Round,
  // Whether the round is waiting for its comber to set a pattern.
  pub readonly is_combing: Bool = false,
}
  // No round is skipped or left unfinished.
  claim @earlier.size == Int(@level)
  claim every past in @earlier { past.winner is not none }
  // The puzzle in play is one of its level's.
  claim @round.puzzle.rack == @level.rack()
  claim could_be_secret(@round.puzzle.secret, @round.puzzle.rack, @level.passes)
  // Only a game in which the seats take turns has combers.
  claim @round.comber == if @takes_turns { comber_of(@level, @round.seats) } else { none }
  claim every method { @takes_turns == old @takes_turns and @people == old @people }
  // Only a person is waited for, and nobody sews or calls meanwhile.
  claim if @is_combing {
    @round.comber is some(seat)
      and @people.has(seat)
      and @round.log.is_empty()
      and @round.winner is none
  }

pub fn Game.new(seed: Int, seats: Int, takes_turns: Bool = false, people: List<Int> = []) -> Game {
  require seats > 0
  claim result.round.seats == seats and result.round.turn == 0 and Int(result.level) == 0
  claim every seat in 0..seats { result.score(seat) == 0 }
  claim result.round.winner is none and result.round.log.is_empty()
  claim result.takes_turns == takes_turns and result.people == people

  level = Level.all[0]
  Game { seed, takes_turns, people, level, round: deal(seed, level, seats, takes_turns) }
}

// The seats take turns to go first.
fn deal(seed: Int, level: Level, seats: Int, takes_turns: Bool) -> Round {
  var rng = random.stream(seed, Int(level))
  comber = if takes_turns { comber_of(level, seats) } else { none }
  Round(level.deal(edit rng), seats, Int(level) % seats, comber: comber)
}

// The first rounds have no comber, so that the rest can be shared out equally.
fn comber_of(level: Level, seats: Int) -> Int? {
  if seats < 2 or Int(level) < Level.all.size % seats { return none }
  (Int(level) - 1).floor_mod(seats)
}

pub proof fn everyone_combs_equally_often(seats: Int, seat: Int, level: Level) {
  require 0 <= seat < seats <= 4
  claim Level.all.count(any_level => comber_of(any_level, seats) == seat) == [0, 2, 1, 1][seats - 1]

  // Rounds 2 to 5 have a comber, or 3 to 5 at a table of three. They sit before whoever goes first.
  spec first_combed = if seats == 3 { 3 } else { 2 }
  claim (comber_of(level, seats) == seat)
    == (seats > 1 and Int(level) + 1 >= first_combed and (seat + 1) % seats == Int(level) % seats)
}

// These come from a stream that no level deals from, so practice can't be matched against a puzzle.
pub fn practice_drops() -> List<Drop> {
  var rng = random.stream(0, Level.all.size)
  scatter(edit rng)
}

// What an allowed move is worth to whoever makes it. The numbers are README.md's, and are written
// out so that a slip in the code's constants can't change them too.
spec fn worth(played: Round, move: Move) -> Int {
  threads = played.log.count(entry => entry.clue is :thread(_))
  match move {
    :ask(_, _) => 0
    :call(recipe) if recipe == played.puzzle.secret => max(4, 5 * recipe.size - threads)
    :call(_) => -3
  }
}

spec fn worth_to_comber(played: Round, move: Move) -> Int {
  threads = played.log.count(entry => entry.clue is :thread(_))
  match move {
    :ask(_, _) => if 5 * played.puzzle.secret.size - threads > 4 { 1 } else { 0 }
    :call(recipe) => if recipe == played.puzzle.secret { 0 } else { 3 }
  }
}

pub fn Game.play(edit self, move: Move) -> Bool {
  claim result == (not old @is_combing and (old @round).allows(move))
  claim @is_combing == old @is_combing and identical(@round.puzzle, old @round.puzzle)

  // A move changes nobody's score but its maker's and the comber's.
  claim every seat in 0..@round.seats {
    gain = if result and seat == old @round.turn {
      worth(old @round, move)
    } else if result and @round.comber == seat {
      worth_to_comber(old @round, move)
    } else {
      0
    }

    @score(seat) == (old self).score(seat) + gain
  }

  not @is_combing and @round.play(move)
}

// Combs the deal's drops by the comber's recipe. Returns false unless one is being waited for, and
// this one could have been dealt.
pub fn Game.set_pattern(edit self, recipe: List<Pass>) -> Bool {
  spec before = old @round.puzzle
  claim result
    == (old @is_combing
      and could_be_secret(recipe, before.rack, @level.passes)
      and Puzzle.checked(before.rack, before.drops, recipe) is not none)
  claim if not result { identical(self, old self) }
  claim if result { @round.puzzle.secret == recipe and not @is_combing }
  claim @round.puzzle.drops == before.drops and @level == old @level
  claim @round.turn == old @round.turn and @round.seats == old @round.seats
  claim every seat in 0..@round.seats { @score(seat) == (old self).score(seat) }

  dealt = @round.puzzle
  if not @is_combing or not recipes(dealt.rack, @level.passes).has(recipe) { return false }
  fair = Puzzle.checked(dealt.rack, dealt.drops, recipe) else return false
  @round = Round(fair, @round.seats, @round.turn, comber: @round.comber)
  @is_combing = false
  true
}

fn Game.score(self, seat: Int) -> Int {
  @earlier.sum(past => past.points(seat)) + @round.points(seat)
}

pub fn Game.scores(self) -> List<Int> {
  claim result.size == @round.seats
  claim every seat in 0..result.size { result[seat] == @score(seat) }

  List.filled_by(@round.seats, seat => @score(seat))
}

// Returns none until this level has been won.
pub fn Game.finished_round(self, level: Level) -> Round? {
  if level == @level and @round.winner is not none { return @round }
  @earlier.get(Int(level))
}

pub fn Game.is_over(self) -> Bool {
  claim result == every level: Level { @finished_round(level) is not none }

  @round.winner is not none and @level == Level.all.last()
}

// Returns false if this round hasn't been won yet, or was the last.
pub fn Game.next_round(edit self) -> Bool {
  claim result == (old @round.winner is not none and not (old self).is_over())
  claim if not result { identical(self, old self) }
  claim @round.seats == old @round.seats
  claim every seat in 0..@round.seats { @score(seat) == (old self).score(seat) }
  claim if result {
    Int(@level) == Int(old @level) + 1 and @round.turn == Int(@level) % @round.seats
  }

  // The new round is open, and has no clue that nobody asked for.
  claim if result { @round.winner is none and @round.log.is_empty() }
  claim if result {
    @is_combing == (@round.comber is some(seat) and @people.has(seat))
  }

  if @round.winner is none { return false }
  next = Level.all.get(Int(@level) + 1) else return false
  @earlier.push(@round)
  @level = next
  @round = deal(@seed, next, @round.seats, @takes_turns)
  @is_combing = @round.comber is some(seat) and @people.has(seat)
  true
}

// The seats that have the highest score.
pub fn leaders(scores: [Int]) -> List<Int> {
  claim every seat: Int {
    result.has(seat)
      == (0 <= seat < scores.size and every other in scores { other <= scores[seat] })
  }

  List.filled_by(scores.size, seat => seat).filter(seat => scores[seat] == scores.max())
}
