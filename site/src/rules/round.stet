// One round: whose turn it is, what each move reveals, and what it scores.
import json { Json }
import ./clues { Clue, Evidence, Tangle, count_lifted, sew }
import ./combs { Pass }
import ./drops { in_sight }
import ./point { Point, hoop_radius }
import ./puzzle { Puzzle, is_from, undoes }

pub const points_per_pass = 5
pub const least_prize = 4
pub const tangle_cost = 3

pub type Move = ask(needle: Point, step: Int) | call(recipe: List<Pass>)
pub Move is Json

pub data Entry { seat: Int, clue: Clue }

pub type Round {
  pub readonly puzzle: Puzzle,
  pub readonly seats: Int,
  pub readonly turn: Int,
  pub readonly comber: Int?,
  pub readonly log: List<Entry> = [],
  pub readonly winner: Int? = none,
}
  claim 0 <= @turn < @seats
  claim if @comber is some(seat) { 0 <= seat < @seats }
  // The comber never has the turn, and never sews or calls.
  claim @comber != @turn
  claim every entry in @log { 0 <= entry.seat < @seats and @comber != entry.seat }
  // The turn stays with the winner, which is how the page knows whom to name.
  claim @winner is none or @winner == @turn
  // Everything that the table has been shown is true of the secret.
  claim every entry in @log { entry.clue.is_true_of(@puzzle.secret) }
  claim every entry in @log {
    if entry.clue is :tangle(tangle) { tangle.call.size == @puzzle.secret.size }
  }
  // Nothing changes the puzzle or the table, or takes back or rewrites a clue.
  claim every method {
    identical(@puzzle, old @puzzle) and @seats == old @seats and @log.starts_with(old @log)
  }
  claim every method { @comber == old @comber }

pub fn Round.new(take dealt: Puzzle, seats: Int, first_turn: Int, comber: Int? = none) -> Round {
  require 0 <= first_turn < seats
  require if comber is some(seat) { 0 <= seat < seats and seat != first_turn }
  claim identical(result.puzzle, dealt) and result.seats == seats and result.turn == first_turn
  claim result.log.is_empty() and result.winner is none and result.comber == comber

  Round { puzzle: dealt, seats, turn: first_turn, comber }
}

pub fn Round.allows(self, move: Move) -> Bool {
  claim if move is :ask(needle, step) {
    is_in_hoop = needle.x * needle.x + needle.y * needle.y <= hoop_radius * hoop_radius
    result == (@winner is none and is_in_hoop and 0 <= step < @puzzle.secret.size)
  }

  claim if move is :call(recipe) {
    is_on_rack = every pass in recipe { @puzzle.rack.has(pass) }
    result == (@winner is none and is_on_rack and recipe.size == @puzzle.secret.size)
  }

  // However it has gone so far, an open round can still be won.
  claim if @winner is none and move == :call(@puzzle.secret) { result }

  passes = @puzzle.secret.size
  @winner is none and match move {
    :ask(needle, step) => needle.is_in_hoop() and 0 <= step < passes
    :call(recipe) => recipe.size == passes and is_from(@puzzle.rack, recipe)
  }
}

// Makes a move for whoever's turn it is. Returns false if the move isn't allowed.
pub fn Round.play(edit self, move: Move) -> Bool {
  claim result == (old self).allows(move)
  claim if not result { identical(self, old self) }
  claim identical(@puzzle, old @puzzle)
  claim if old @winner is not none { @winner == old @winner }

  // A call wins if it really brings back the circles in the hoop, and nothing else wins.
  claim if result and move is :call(recipe) {
    is_undone = undoes(recipe, @puzzle.secret, in_sight(@puzzle.drops))
    @winner == if is_undone { some(old @turn) } else { none }
  }

  claim if move is :ask(_, _) { @winner == old @winner }
  claim if @winner is not none { @log == old @log }

  // Every other move gives the table one more clue, and passes the turn on, over the comber.
  claim if result and @winner is none {
    places = if @comber == (old @turn + 1) % @seats { 2 } else { 1 }
    @log.size == old @log.size + 1 and @turn == (old @turn + places) % @seats
  }

  claim if result and move is :ask(needle, step) {
    @log == old @log + [Entry { seat: old @turn, clue: :thread(sew(@puzzle.secret, needle, step)) }]
  }

  // A wrong call goes down as it was made, against whoever made it.
  claim if result and @winner is none and move is :call(recipe) {
    tangle = Tangle { call: recipe, lifted: count_lifted(@puzzle.secret, recipe) }
    @log == old @log + [Entry { seat: old @turn, clue: :tangle(tangle) }]
  }

  if not @allows(move) { return false }
  clue: Clue = match move {
    :ask(needle, step) => :thread(sew(@puzzle.secret, needle, step))
    :call(recipe) if recipe == @puzzle.secret => {
      @winner = @turn
      return true
    }
    :call(recipe) => :tangle(Tangle { call: recipe, lifted: count_lifted(@puzzle.secret, recipe) })
  }

  @log.push(Entry { seat: @turn, clue })
  @turn = (@turn + 1) % @seats
  if @comber == @turn { @turn = (@turn + 1) % @seats }
  true
}

pub fn Round.evidence(self) -> Evidence {
  claim every clue in result.clues { clue.is_true_of(@puzzle.secret) }

  // It's all that the table has seen and no more, since even a true clue could be a leak.
  claim result.rack == @puzzle.rack and result.passes == @puzzle.secret.size
  claim result.clues.size == @log.size
  claim every index in 0..@log.size { result.clues[index] == @log[index].clue }

  Evidence { rack: @puzzle.rack, passes: @puzzle.secret.size, clues: @log.map(entry => entry.clue) }
}

// Each thread takes a point off the prize, so it pays to call early.
pub fn Round.prize(self) -> Int {
  threads = @log.count(entry => entry.clue is :thread(_))
  max(least_prize, points_per_pass * @puzzle.secret.size - threads)
}

// What threads and tangles have cost the table.
fn Round.losses(self) -> Int {
  tangles = @log.count(entry => entry.clue is :tangle(_))
  points_per_pass * @puzzle.secret.size - @prize() + tangle_cost * tangles
}

pub fn Round.points(self, seat: Int) -> Int {
  // Only the winner and the comber gain anything, and nobody loses by another's mistake.
  claim if @winner != seat and @comber != seat { result <= 0 }
  claim if every entry in @log { entry.seat != seat or entry.clue is :thread(_) } { result >= 0 }

  if @comber == seat { return @losses() }
  tangles = @log.count(entry => entry.seat == seat and entry.clue is :tangle(_))
  (if @winner == seat { @prize() } else { 0 }) - tangle_cost * tangles
}

// Points only change hands in a combed round, and none are made or lost.
pub proof fn combed_round_adds_up(won: Round) {
  require won.comber is not none and won.winner is not none
  claim range_list(0, won.seats).sum(seat => won.points(seat)) == 5 * won.puzzle.secret.size

  first_seats_add_up(won, won.seats)
}

proof fn first_seats_add_up(played: Round, seats: Int) {
  require 0 <= seats <= played.seats

  spec prize = if played.winner is some(seat) and seat < seats { played.prize() } else { 0 }
  spec gain = if played.comber is some(seat) and seat < seats { played.losses() } else { 0 }
  spec tangles = played.log.count(entry => entry.seat < seats and entry.clue is :tangle(_))
  claim range_list(0, seats).sum(seat => played.points(seat)) == prize + gain - 3 * tangles

  if seats > 0 { first_seats_add_up(played, seats - 1) }
}
