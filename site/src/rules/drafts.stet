// Recipes that have been laid, but not called.
import ./combs { Pass }
import ./levels { could_be_secret }

// The comb in each slot that has one, by step.
pub type Laid = Map<Int, Pass>

// Returns none until there's a comb for every pass.
pub fn complete(laid: Laid, passes: Int) -> List<Pass>? {
  var found = List<Pass>()
  for step in 0..passes { found.push(try laid.get(step)) }

  found
}

spec fn runs_with_next(laid: Laid, step: Int) -> Bool {
  laid.get(step) is some(pass)
    and laid.get(step + 1) is some(next)
    and (pass.heading is :down | :up) == (next.heading is :down | :up)
}

// The first step whose comb isn't crossed by the comb in the next slot.
pub fn first_uncrossed(laid: Laid, passes: Size) -> Int? {
  claim if result is some(step) { 0 <= step < passes - 1 and runs_with_next(laid, step) }
  claim every step in 0..(result else (passes - 1)) { not runs_with_next(laid, step) }

  for step in 0..passes - 1 {
    if laid.get(step) is some(pass) and laid.get(step + 1) is some(next) and not next.crosses(pass) {
      return step
    }
  }

  none
}

// Nobody is warned off a recipe that's right as far as it goes.
pub proof fn no_winner_is_warned(laid: Laid, secret: [Pass], rack: [Pass]) {
  require could_be_secret(secret, rack, secret.size)
  require every step in 0..secret.size { laid.get(step) is none or laid.get(step) == secret[step] }
  claim first_uncrossed(laid, secret.size) is none
}
