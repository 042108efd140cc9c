// A pattern, and the one recipe that undoes it.
import math { tau }
import ./combs { Pass, comb, uncomb }
import ./drops { Drop, in_sight }
import ./point { Point }

// A drop is judged by this many specks around its rim.
const rim_specks = 12

// A rim counts as round until it strays by about this much, which is half the width of a band. So a
// recipe that fails does so plainly.
const leeway = 500

pub type Puzzle {
  pub readonly rack: List<Pass>,
  pub readonly drops: List<Drop>,
  pub readonly secret: List<Pass>,
}
  claim @secret.size > 0 and is_from(@rack, @secret)
  // The secret undoes the drops that players can see. No other recipe of its length or less does,
  // even with repeats.
  claim undoes(@secret, @secret, in_sight(@drops))
  claim every other: List<Pass> {
    if other.size <= @secret.size and is_from(@rack, other) and other != @secret {
      not undoes(other, @secret, in_sight(@drops))
    }
  }

// Returns none unless the secret is the only answer.
pub fn Puzzle.checked(rack: [Pass], drops: [Drop], secret: [Pass]) -> Puzzle? {
  claim if result is some(fair) {
    fair.rack == rack and fair.drops == drops and fair.secret == secret
  }

  if secret.is_empty() or not is_from(rack, secret) { return none }
  seen = in_sight(drops)
  if not undoes(secret, secret, seen) or has_other_answer(rack, seen, secret, []) { return none }
  Puzzle { rack, drops, secret }
}

pub fn is_from(rack: [Pass], recipe: [Pass]) -> Bool { recipe.all(pass => rack.has(pass)) }

// Whether running `guess` backward makes circles again of the drops that `secret` combed.
pub fn undoes(guess: [Pass], secret: [Pass], drops: [Drop]) -> Bool {
  drops.all(
    drop => rim(drop).all(home => is_as_far_out(drop, uncomb(guess, comb(secret, home)), home))
  )
}

fn rim(drop: Drop) -> List<Point> {
  List.filled_by(
    rim_specks,
    index => drop.center.toward(tau * F64(index) / F64(rim_specks), F64(drop.radius)),
  )
}

fn is_as_far_out(drop: Drop, returned: Point, home: Point) -> Bool {
  strayed = returned.squared_distance(drop.center) - home.squared_distance(drop.center)
  strayed.abs() <= 2 * drop.radius.abs() * leeway
}

// Tries every recipe that begins with `start` and is no longer than the secret.
fn has_other_answer(rack: [Pass], drops: [Drop], secret: [Pass], start: [Pass]) -> Bool {
  claim result or every other: List<Pass> {
    if start.size <= other.size <= secret.size and other[..start.size] == start {
      other == secret or not is_from(rack, other) or not undoes(other, secret, drops)
    }
  }

  if start != secret and undoes(start, secret, drops) { return true }
  if start.size >= secret.size { return false }
  for tried, pass in rack {
    invariant every other: List<Pass> {
      if start.size < other.size <= secret.size
          and other[..start.size] == start
          and rack[..tried].has(other[start.size]) {
        other == secret or not is_from(rack, other) or not undoes(other, secret, drops)
      }
    }

    if has_other_answer(rack, drops, secret, start + [pass]) { return true }
  }

  false
}
