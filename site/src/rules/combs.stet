// What one pass of a comb does to the ink.
//
// A pass divides the cloth into lanes that run beside the tracks of its teeth. A speck slides along
// its lane and never leaves it, and how far it goes depends only on which lane that is. So sliding
// it back by the same distance undoes the pass exactly.
import json { Json }
import ./point { Point }

// A pull or a wave carries the ink that's right under a tooth this far, whatever the comb.
const full_pull = 3200

// The progress of a pass is counted in thousandths.
pub const whole = 1000

const half_wave = 3600
const wave_height = 750

// `gap` is the distance between teeth, and `lag` is how far the ink midway between falls behind.
// In a zigzag the ink midway stays still, so `lag` is how far the teeth carry theirs.
pub table Teeth | label: Str | gap: Int | lag: Int {
  wide          | "Wide"     | 5600     | 3000
  close         | "Close"    | 2800     | 2100
  fine          | "Fine"     | 1400     | 1200
}

// In a zigzag, every other tooth is drawn the opposite way.
pub type Motion = pull | zigzag | wave

pub table Heading | is_vertical: Bool | sign: Int {
  down            | true              | 1
  up              | true              | -1
  right           | false             | 1
  left            | false             | -1
}

pub data Pass { teeth: Teeth, motion: Motion, heading: Heading }

pub Teeth is Json
pub Motion is Json
pub Heading is Json
pub Pass is Json

// A place as one pass sees it.
data Berth { lane: Int, along: Int }

pub fn Pass.label(self) -> Text { "{@teeth.label} {@motion.name} {@heading.name}" }

pub fn Pass.crosses(self, other: Pass) -> Bool { @heading.is_vertical != other.heading.is_vertical }

// How far the comb has swung to the side, at this distance along its way.
fn Pass.sway(self, along: Int) -> Int {
  if @motion != :wave { return 0 }
  phase = along.floor_mod(half_wave)
  arch = 4 * wave_height * phase * (half_wave - phase) / (half_wave * half_wave)
  if along.floor_mod(2 * half_wave) < half_wave { arch } else { -arch }
}

fn Pass.berth_of(self, point: Point) -> Berth {
  (across, along) = if @heading.is_vertical { (point.x, point.y) } else { (point.y, point.x) }
  Berth { lane: across - @sway(along), along }
}

pub fn Pass.point_at(self, lane: Int, along: Int) -> Point {
  across = lane + @sway(along)
  if @heading.is_vertical { Point { x: across, y: along } } else { Point { x: along, y: across } }
}

// How far the whole pass carries the ink in a lane, where down and right are positive.
pub fn Pass.carry(self, lane: Int) -> Int {
  gap = @teeth.gap
  half = gap / 2

  // This is `half` under a tooth, and 0 midway between two.
  nearness = (lane.floor_mod(gap) - half).abs()
  if @motion != :zigzag {
    return @heading.sign
      * (full_pull - @teeth.lag + @teeth.lag * nearness * nearness / (half * half))
  }

  distance = @heading.sign * @teeth.lag * nearness * (nearness + half) / (2 * half * half)
  if (lane + half).floor_mod(2 * gap) < gap { distance } else { -distance }
}

// Where a speck is once the pass has made this much progress. A negative amount runs it backward.
pub fn Pass.slide(self, speck: Point, progress: Int) -> Point {
  berth = @berth_of(speck)
  @point_at(berth.lane, berth.along + @carry(berth.lane) * progress / whole)
}

pub fn Pass.forward(self, speck: Point) -> Point { @slide(speck, whole) }

pub fn Pass.backward(self, speck: Point) -> Point { @slide(speck, -whole) }

pub proof fn pass_is_reversible(pass: Pass, speck: Point) {
  claim pass.backward(pass.forward(speck)) == speck
  claim pass.forward(pass.backward(speck)) == speck
}

// A pass that left the ink alone would be reversible too, so this says what one does.
pub proof fn pass_moves_as_named(pass: Pass, speck: Point) {
  spec end = pass.forward(speck)
  spec ahead = match pass.heading {
    :down => end.y - speck.y
    :up => speck.y - end.y
    :right => end.x - speck.x
    :left => speck.x - end.x
  }

  spec aside = if pass.heading is :down | :up { end.x - speck.x } else { end.y - speck.y }
  claim if pass.motion != :zigzag { ahead > 0 }
  claim if pass.motion != :wave { aside == 0 }
}

// Even a wave never carries a speck further aside than along its way.
pub proof fn pass_runs_its_way(pass: Pass, speck: Point) {
  spec end = pass.forward(speck)
  spec wide = (end.x - speck.x).abs()
  spec tall = (end.y - speck.y).abs()
  claim if pass.heading.is_vertical { tall >= wide } else { wide >= tall }

  spec berth = pass.berth_of(speck)
  sway_is_gentle(pass, berth.along, berth.along + pass.carry(berth.lane))
  sway_is_gentle(pass, berth.along + pass.carry(berth.lane), berth.along)
}

// A comb swings aside by at most 1 for each 1 that it goes ahead.
proof fn sway_is_gentle(pass: Pass, from: Int, to: Int) {
  decreases max(0, to - from)
  claim if from <= to { (pass.sway(to) - pass.sway(from)).abs() <= to - from }

  if from < to {
    sway_is_gentle(pass, from, to - 1)
    prove (pass.sway(to) - pass.sway(to - 1)).abs() <= 1
  }
}

// Where a speck ends up after each of a recipe's passes in turn.
pub fn comb(recipe: [Pass], speck: Point) -> Point {
  last = recipe.last() else return speck
  last.forward(comb(recipe[..recipe.size - 1], speck))
}

// Runs a recipe backward, from its last pass to its first.
pub fn uncomb(recipe: [Pass], speck: Point) -> Point {
  last = recipe.last() else return speck
  uncomb(recipe[..recipe.size - 1], last.backward(speck))
}

pub proof fn recipe_is_reversible(recipe: [Pass], speck: Point) {
  claim uncomb(recipe, comb(recipe, speck)) == speck
  claim comb(recipe, uncomb(recipe, speck)) == speck

  // In each direction, the last pass cancels out, and the earlier ones do so by induction.
  if recipe.last() is some(last) {
    earlier = recipe[..recipe.size - 1]
    pass_is_reversible(last, speck)
    pass_is_reversible(last, comb(earlier, speck))
    recipe_is_reversible(earlier, speck)
    recipe_is_reversible(earlier, last.backward(speck))
  }
}
