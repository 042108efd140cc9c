// The rounds of a game, and how each one's puzzle is dealt.
import random { Rng }
import ./combs { Heading, Motion, Pass, Teeth }
import ./drops
import ./puzzle { Puzzle }

pub table Level | title: Str   | passes: Int | vertical: Heading | sideways: Heading {
  fledgling     | "Fledgling"  | 2           | :down             | :right
  kingfisher    | "Kingfisher" | 3           | :up               | :left
  flamingo      | "Flamingo"   | 3           | :down             | :left
  pheasant      | "Pheasant"   | 4           | :up               | :right
  peacock       | "Peacock"    | 4           | :down             | :right
}

// Each of these is on the rack twice, once for each of the level's headings.
fn Level.combs(self) -> List<(Teeth, Motion)> {
  basics: List<(Teeth, Motion)> = [
    (:wide, :pull), (:close, :pull), (:wide, :zigzag), (:close, :zigzag),
  ]
  match self {
    :fledgling | :kingfisher => basics
    :flamingo => basics + [(:wide, :wave), (:close, :wave)]
    :pheasant => basics + [(:fine, :pull), (:fine, :zigzag)]
    :peacock => [
      (:close, :pull), (:fine, :pull), (:wide, :zigzag), (:wide, :wave), (:close, :wave),
      (:fine, :wave),
    ]
  }
}

pub fn Level.rack(self) -> List<Pass> {
  [@vertical, @sideways].flat_map(heading => @combs()
    .map(((teeth, motion)) => Pass { teeth, motion, heading }))
}

// What the players are told of a secret: it has this many passes from the rack, each crosses the
// one before, and none is used twice.
pub spec fn could_be_secret(recipe: [Pass], rack: [Pass], passes: Int) -> Bool {
  recipe.size == passes and every step in 0..recipe.size {
    rack.has(recipe[step])
      and (step == 0 or recipe[step].heading.is_vertical != recipe[step - 1].heading.is_vertical)
      and every earlier in 0..step { recipe[earlier] != recipe[step] }
  }
}

// All the recipes that could be the secret, and no others.
pub fn recipes(rack: [Pass], passes: Int) -> List<List<Pass>> {
  require passes >= 0
  claim every recipe in result { could_be_secret(recipe, rack, passes) }
  claim every recipe: List<Pass> {
    if could_be_secret(recipe, rack, passes) { result.has(recipe) }
  }

  var found: List<List<Pass>> = [[]]
  for size in 0..passes {
    invariant every recipe in found { could_be_secret(recipe, rack, size) }
    invariant every recipe: List<Pass> {
      if could_be_secret(recipe, rack, size) { found.has(recipe) }
    }

    found = found.flat_map(start => extensions(start, rack))

    prove every recipe: List<Pass> {
      if could_be_secret(recipe, rack, size + 1) { found.has(recipe) }
    } by {
      // It's a shorter one, with a pass that can follow it.
      prove could_be_secret(recipe[..size], rack, size)
      prove can_follow(recipe[..size], recipe[size])
      prove rack.has(recipe[size])
      prove recipe == recipe[..size] + [recipe[size]]
    }
  }

  found
}

fn extensions(start: [Pass], rack: [Pass]) -> List<List<Pass>> {
  rack.filter(next => can_follow(start, next)).map(next => start + [next])
}

fn can_follow(start: [Pass], next: Pass) -> Bool {
  last = start.last() else return true
  next.crosses(last) and not start.has(next)
}

pub fn Level.deal(self, edit rng: Rng) -> Puzzle {
  // The rack is the same whatever the secret is, so not even its order gives anything away.
  claim result.rack == @rack()
  claim could_be_secret(result.secret, result.rack, @passes)

  rack = @rack()
  choices = recipes(rack, @passes)
  loop {
    secret = rng.choice(choices) else panic("the rack is too small for a recipe")
    if Puzzle.checked(rack, drops.scatter(edit rng), secret) is some(fair) { return fair }
  }
}
