// The two kinds of clue that the whole table sees: threads and tangles.
import ./combs { Heading, Pass, comb, recipe_is_reversible, uncomb, whole }
import ./point { Point }

const legs = 10

// The way that the speck under `needle` went during one pass. Steps count from 0.
pub data Thread { needle: Point, step: Int, path: List<Point> }

// A wrong call. Running backward, `lifted` of its combs came out cleanly before one snagged.
pub data Tangle { call: List<Pass>, lifted: Int }

pub type Clue = thread(Thread) | tangle(Tangle)

// All that's public in a round, apart from the look of the pattern.
pub data Evidence { rack: List<Pass>, passes: Int, clues: List<Clue> }

pub fn Thread.start(self) -> Point { @path[0] }

pub fn Thread.end(self) -> Point { @path[legs] }

// False if the thread plainly runs across this heading.
pub fn Thread.could_follow(self, heading: Heading) -> Bool {
  (wide, tall) = ((@end().x - @start().x).abs(), (@end().y - @start().y).abs())
  if heading.is_vertical { tall >= wide } else { wide >= tall }
}

// The way that a pass carries a speck.
pub fn trail(pass: Pass, start: Point) -> List<Point> {
  List.filled_by(legs + 1, leg => pass.slide(start, leg * whole / legs))
}

// Where the speck that's now under the needle was when this step began.
fn start_of(recipe: [Pass], needle: Point, step: Int) -> Point {
  comb(recipe[..step], uncomb(recipe, needle))
}

pub fn sew(recipe: [Pass], needle: Point, step: Int) -> Thread {
  require 0 <= step < recipe.size

  Thread { needle, step, path: trail(recipe[step], start_of(recipe, needle, step)) }
}

// Follow any speck forward from its drop, and put the needle where it comes to rest. The thread
// runs from where that speck really was before the pass to where it really was after it.
pub proof fn threads_never_lie(recipe: [Pass], speck: Point, step: Int) {
  require 0 <= step < recipe.size
  claim sew(recipe, comb(recipe, speck), step).start() == comb(recipe[..step], speck)
  claim sew(recipe, comb(recipe, speck), step).end() == comb(recipe[..step + 1], speck)

  // In between, it follows the speck as the pass goes on.
  claim every leg in 0..=legs {
    sew(recipe, comb(recipe, speck), step).path[leg]
      == recipe[step].slide(comb(recipe[..step], speck), leg * whole / legs)
  }

  recipe_is_reversible(recipe, speck)
}

// How many passes at the end of a call match the end of the recipe.
pub fn count_lifted(recipe: [Pass], call: [Pass]) -> Int {
  claim 0 <= result <= min(recipe.size, call.size)
  claim every back in 1..=result { call[call.size - back] == recipe[recipe.size - back] }
  claim result == min(recipe.size, call.size)
    or call[call.size - 1 - result] != recipe[recipe.size - 1 - result]

  most = min(recipe.size, call.size)
  for lifted in 0..most {
    if call[call.size - 1 - lifted] != recipe[recipe.size - 1 - lifted] { return lifted }
  }

  most
}

pub fn Clue.is_true_of(self, recipe: [Pass]) -> Bool {
  match self {
    :thread(thread) =>
      0 <= thread.step < recipe.size and thread == sew(recipe, thread.needle, thread.step)
    :tangle(tangle) => tangle.call != recipe and tangle.lifted == count_lifted(recipe, tangle.call)
  }
}

// How well someone reads a thread. Places within `blur` of each other look the same to them. The
// gap between a thread and its needle was made by the later passes, but not everyone thinks of
// that.
pub data Eye { blur: Int, reads_gaps: Bool }

// Whether, to this eye, the recipe could have given the clue.
pub fn Eye.allows(self, clue: Clue, recipe: [Pass]) -> Bool {
  claim if clue.is_true_of(recipe) { result }

  :thread(thread) = clue else return clue.is_true_of(recipe)
  if not recipe[thread.step].forward(thread.start()).is_within(@blur, thread.end()) { return false }
  not @reads_gaps or start_of(recipe, thread.needle, thread.step).is_within(@blur, thread.start())
}
