// The ink at one moment, and the outlines of its bands.
import math { tau }
import ../rules/combs { Pass, comb, uncomb }
import ../rules/drops { Drop }
import ../rules/point { Point, hoop_radius }

// However far a band is stretched, its edge is traced in steps of at least this many radians.
const least_turn = 0.001

// Drops that have been combed by one recipe, and then had another run backward through them. That's
// done just the same whether or not the two match, so circles only show if they really come back.
pub data Marbling { drops: List<Drop>, combed_by: List<Pass>, uncombed_by: List<Pass> = [] }

// Where a speck of a drop is now.
fn Marbling.place_of(self, speck: Point) -> Point { uncomb(@uncombed_by, comb(@combed_by, speck)) }

// The outer edge of a band, clockwise. Inside the hoop, its points are up to `spacing` apart, both
// now and once the `coming` pass has been run backward.
fn Marbling.outline(self, drop: Drop, band: Int, spacing: Int, coming: Pass?) -> List<Point> {
  radius = F64(drop.band_radius(band))
  most_turn = min(0.2, 2.0 * F64(spacing) / radius)
  var last = @place_of(drop.center.toward(0.0, radius))
  var points: List<Point> = [last]
  var angle = 0.0, turn = most_turn / 4.0
  while angle + turn < tau {
    next = @place_of(drop.center.toward(angle + turn, radius))
    stride = widest_gap(last, next, coming) / (F64(spacing) + beyond_hoop(last) / 2.0)
    if stride <= 1.0 or turn <= least_turn {
      points.push(next)
      last = next
      angle += turn
    }

    // Aim a little short of the spacing, so that few steps have to be taken again.
    turn = (turn * 0.8 / max(stride, 0.5)).clamp(least_turn, most_turn)
  }

  points
}

fn widest_gap(one: Point, other: Point, coming: Pass?) -> F64 {
  pass = coming else return one.distance(other)
  max(one.distance(other), pass.backward(one).distance(pass.backward(other)))
}

fn beyond_hoop(place: Point) -> F64 { max(0.0, place.distance(Point {}) - F64(hoop_radius)) }

// SVG path data for a line through these points.
pub fn path_through(points: [Point]) -> Text {
  var path = "M"
  for place in points { path.add(" {place.x},{place.y}") }

  path
}

// `outer_silk` is the silk on the other side of the edge, unless that's bare cloth.
pub data Band { silk: Int, outer_silk: Int?, edge: List<Point> }

// Every band's outer edge. Filled in this order, each covers the middle of the one before.
pub fn Marbling.bands(self, spacing: Int, coming: Pass? = none) -> List<Band> {
  var bands = List<Band>()
  for drop in @drops {
    for band, silk in drop.silks {
      outer_silk = drop.silks.get(band - 1)
      bands.push(Band { silk, outer_silk, edge: @outline(drop, band, spacing, coming) })
    }
  }

  bands
}

// The bands partway through a pass. This is quick enough for every frame, which tracing isn't.
pub fn slid(bands: [Band], moving: Pass?, progress: Int) -> List<Band> {
  pass = moving else return bands
  bands.map(band => Band {
    silk: band.silk,
    outer_silk: band.outer_silk,
    edge: band.edge.map(place => pass.slide(place, progress)),
  })
}
