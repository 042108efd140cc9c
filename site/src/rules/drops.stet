// The round drops of ink that a pattern begins as.
import math { tau }
import random { Rng }
import ./point { Point, hoop_radius, nearest }

pub const silk_count = 6

// Combs drag ink in from beyond the hoop, so the drops reach past its rim.
const spread = 1.35 * F64(hoop_radius)
const band_width = 950
const clearance = 60

const largest = 4400
const smallest = 420
const most_drops = 60

// Each drop falls on the roomiest of this many spots, so the later ones fill the gaps.
const tries = 120

// A drop is a bullseye. `silks` gives the color of each of its bands, from the outside in.
pub data Drop { center: Point, radius: Int, silks: List<Int> }

// A band's inner radius is the outer radius of the next one.
pub fn Drop.band_radius(self, band: Int) -> Int { @radius * (@silks.size - band) / @silks.size }

// The drops that players will see whole, once the circles are back.
pub fn in_sight(drops: [Drop]) -> List<Drop> {
  drops.filter(
    drop => drop.radius <= hoop_radius
      and drop.center.is_within(hoop_radius - drop.radius, Point {})
  )
}

pub fn scatter(edit rng: Rng) -> List<Drop> {
  var drops = List<Drop>()
  for index in 0..most_drops {
    // The first few stay near the middle, where the hoop shows them whole.
    reach = min(spread, 3000.0 + 1100.0 * F64(index))
    spots = List.filled_by(tries, _ => any_spot(edit rng, reach))
    center = spots.max_by(spot => room_at(spot, drops)) else panic("no spots were tried")
    radius = room_at(center, drops)
    if radius >= smallest { drops.push(bullseye(center, radius, edit rng)) }
  }

  drops
}

// The radius of the largest drop that would fit here.
fn room_at(spot: Point, drops: [Drop]) -> Int {
  var room = largest
  for drop in drops {
    room = min(room, nearest(spot.distance(drop.center)) - drop.radius - clearance)
  }

  room
}

// Every spot within `distance` of the middle of the hoop is as likely as any other.
pub fn any_spot(edit rng: Rng, distance: F64) -> Point {
  angle = rng.float() * tau
  Point {}.toward(angle, distance * rng.float().sqrt())
}

// Even silks are light and odd ones are dark. They alternate, so every band stands out.
fn bullseye(center: Point, radius: Int, edit rng: Rng) -> Drop {
  first = rng.below(silk_count)
  stride = if rng.chance(0.5) { 1 } else { silk_count - 1 }
  silks = List.filled_by(radius.ceil_div(band_width), band => (first + band * stride) % silk_count)
  Drop { center, radius, silks }
}
