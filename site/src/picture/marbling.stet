// The ink at one moment, and the outlines of its bands.
import math { tau }
import ../rules/combs { Pass, whole }
import ../rules/drops { Drop }
import ../rules/point { Point, hoop_radius }

// However far a band is stretched, its edge is traced in steps of at least this many radians.
const least_turn = 0.001

// A pass that has made some progress. That's negative if it was run backward.
pub data Stroke { pass: Pass, progress: Int }

pub data Marbling { drops: List<Drop>, strokes: List<Stroke> }

pub fn combed(drops: [Drop], recipe: [Pass]) -> Marbling {
  Marbling { drops, strokes: recipe.map(pass => Stroke { pass, progress: whole }) }
}

// The ink once a call has been run this far backward. It's combed just the same whether the call is
// right or wrong, so the circles only come back because the combs really do bring them back.
pub fn Marbling.rewound(self, call: [Pass], progress: Int) -> Marbling {
  var strokes = @strokes, left = progress
  for pass in reverse call {
    if left > 0 { strokes.push(Stroke { pass, progress: -min(left, whole) }) }
    left -= whole
  }

  Marbling { drops: @drops, strokes }
}

// Where a speck of a drop is now.
fn Marbling.place_of(self, speck: Point) -> Point {
  var place = speck
  for stroke in @strokes { place = stroke.pass.slide(place, stroke.progress) }

  place
}

// The outer edge of a band, clockwise. Inside the hoop, its points are up to `spacing` apart.
fn Marbling.outline(self, drop: Drop, band: Int, spacing: Int) -> List<Point> {
  radius = F64(drop.band_radius(band))
  most_turn = min(0.2, 2.0 * F64(spacing) / radius)
  var last = @place_of(drop.center.toward(0.0, radius))
  var points: List<Point> = [last]
  var angle = 0.0, turn = most_turn / 4.0
  while angle + turn < tau {
    next = @place_of(drop.center.toward(angle + turn, radius))
    stride = last.distance(next) / (F64(spacing) + beyond_hoop(last) / 2.0)
    if stride <= 1.0 or turn <= least_turn {
      points.push(next)
      last = next
      angle += turn
    }

    // Aim a little short of the spacing, so that few steps have to be taken again.
    turn = (turn * 0.8 / max(stride, 0.5)).clamp(least_turn, most_turn)
  }

  points
}

fn beyond_hoop(place: Point) -> F64 { max(0.0, place.distance(Point {}) - F64(hoop_radius)) }

// SVG path data for a line through these points.
pub fn path_through(points: [Point]) -> Text {
  var path = "M"
  for place in points { path.add(" {place.x},{place.y}") }

  path
}

// `outer_silk` is the silk on the other side of the edge, unless that's bare cloth.
pub data Band { silk: Int, outer_silk: Int?, edge: List<Point> }

// Every band's outer edge. Filled in this order, each covers the middle of the one before.
pub fn Marbling.bands(self, spacing: Int) -> List<Band> {
  var bands = List<Band>()
  for drop in @drops {
    for band, silk in drop.silks {
      outer_silk = drop.silks.get(band - 1)
      bands.push(Band { silk, outer_silk, edge: @outline(drop, band, spacing) })
    }
  }

  bands
}
