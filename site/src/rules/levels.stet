// The rounds of a game, and how each one's puzzle is dealt.
import random { Rng }
import ./combs { Heading, Motion, Pass, Teeth }
import ./drops
import ./puzzle { Puzzle }

pub table Level | title: Str   | passes: Int | vertical: Heading | sideways: Heading {
  fledgling     | "Fledgling"  | 2           | :down             | :right
  kingfisher    | "Kingfisher" | 3           | :up               | :left
  flamingo      | "Flamingo"   | 3           | :down             | :left
  pheasant      | "Pheasant"   | 4           | :up               | :right
  peacock       | "Peacock"    | 4           | :down             | :right
}

// Each of these is on the rack twice, once for each of the level's headings.
fn Level.combs(self) -> List<(Teeth, Motion)> {
  basics: List<(Teeth, Motion)> = [
    (:wide, :pull), (:close, :pull), (:wide, :zigzag), (:close, :zigzag),
  ]
  match self {
    :fledgling | :kingfisher => basics
    :flamingo => basics + [(:wide, :wave), (:close, :wave)]
    :pheasant => basics + [(:fine, :pull), (:fine, :zigzag)]
    :peacock => [
      (:close, :pull), (:fine, :pull), (:wide, :zigzag), (:wide, :wave), (:close, :wave),
      (:fine, :wave),
    ]
  }
}

pub fn Level.rack(self) -> List<Pass> {
  [@vertical, @sideways].flat_map(heading => @combs()
    .map(((teeth, motion)) => Pass { teeth, motion, heading }))
}

// Every recipe in which each pass crosses the one before, and none is used twice. A secret is
// always one of these, and the players are told so.
pub fn recipes(rack: [Pass], passes: Int) -> List<List<Pass>> {
  var found: List<List<Pass>> = [[]]
  for _ in 0..passes {
    found = found.flat_map(
      start => rack.filter(next => can_follow(start, next)).map(next => start + [next])
    )
  }

  found
}

fn can_follow(start: [Pass], next: Pass) -> Bool {
  last = start.last() else return true
  next.crosses(last) and not start.has(next)
}

pub fn Level.deal(self, edit rng: Rng) -> Puzzle {
  rack = @rack()
  choices = recipes(rack, @passes)
  loop {
    secret = rng.choice(choices) else panic("the rack is too small for a recipe")
    if Puzzle.checked(rack, drops.scatter(edit rng), secret) is some(fair) { return fair }
  }
}
