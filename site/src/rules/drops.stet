// The round drops of ink that a pattern begins as.
import math { tau }
import random { Rng }
import ./point { Point, hoop_radius }

pub const silk_count = 6

// Combs drag ink in from beyond the hoop, so the drops reach past its rim.
const spread = 1.3 * F64(hoop_radius)
const band_width = 950
const clearance = 60

// The large drops fall first, and the smaller ones fill the gaps that they leave.
const radii = [4700, 3800, 2850, 1900, 1300, 800]
const tries_for_each_radius = 250

// A drop is a bullseye. `silks` gives the color of each of its bands, from the outside in.
pub data Drop { center: Point, radius: Int, silks: List<Int> }

// A band's inner radius is the outer radius of the next one.
pub fn Drop.band_radius(self, band: Int) -> Int { @radius * (@silks.size - band) / @silks.size }

fn Drop.is_clear_of(self, center: Point, radius: Int) -> Bool {
  not @center.is_within(@radius + radius + clearance, center)
}

pub fn scatter(edit rng: Rng) -> List<Drop> {
  var drops: List<Drop> = [bullseye(any_spot(edit rng, spread / 5.0), radii[0], edit rng)]
  for radius in radii {
    for _ in 0..tries_for_each_radius {
      center = any_spot(edit rng, spread)
      if drops.all(other => other.is_clear_of(center, radius)) {
        drops.push(bullseye(center, radius, edit rng))
      }
    }
  }

  drops
}

// Every spot within `distance` of the middle of the hoop is as likely as any other.
pub fn any_spot(edit rng: Rng, distance: F64) -> Point {
  angle = rng.float() * tau
  Point {}.toward(angle, distance * rng.float().sqrt())
}

// Even silks are light and odd ones are dark. They alternate, so every band stands out.
fn bullseye(center: Point, radius: Int, edit rng: Rng) -> Drop {
  first_shade = rng.below(2)
  var silks = List<Int>()
  for band in 0..radius.ceil_div(band_width) {
    silks.push(2 * rng.below(silk_count / 2) + (first_shade + band) % 2)
  }

  Drop { center, radius, silks }
}
