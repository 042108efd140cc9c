// Works each band of ink in satin stitch: threads that lie side by side, from edge to edge.
import ../rules/drops { silk_count }
import ../rules/point { Point, hoop_radius, nearest }
import ./marbling { Band }

// The distance from one row of stitches to the next.
pub const pitch = 125

const rows_each_side = hoop_radius.ceil_div(pitch)
const sheen_count = 3

// A band has to be this wide to take a stitch, and one that's wider than `longest` takes several.
const shortest = 50.0
const longest = 1700.0

// Each end of a stitch stops short by this much, to leave room for the thread's rounded tip.
const tip = 48.0

data Stitch { from: Point, to: Point }

// SVG path data for the stitch, from one percentage of its length to another.
fn Stitch.part(self, start: Int, end: Int) -> Text {
  (dx, dy) = (@to.x - @from.x, @to.y - @from.y)
  (x, y) = (@from.x + dx * start / 100, @from.y + dy * start / 100)
  "M{x},{y}l{dx * (end - start) / 100},{dy * (end - start) / 100}"
}

// All the stitches of one silk that catch the light alike. `glints` is their raised middles.
pub data Skein { silk: Int, sheen: Int, stitches: Text = "", glints: Text = "" }

// Each silk is laid at its own angle, in degrees, so that neighboring bands shine differently.
pub fn slant(silk: Int) -> Int { [52, 128, 34, 146, 70, 110][silk] }

pub fn embroider(bands: [Band]) -> List<Skein> {
  var skeins = List<Skein>()
  for silk in 0..silk_count {
    var sheens = List.filled_by(sheen_count, sheen => Skein { silk, sheen })
    for stitch in stitches_of(silk, bands) {
      // A little unevenness makes the work look hand-sewn.
      edit skein = sheens[(stitch.from.x + stitch.to.y).floor_mod(sheen_count)]
      skein.stitches.add(stitch.part(0, 100))
      if not stitch.from.is_within(pitch, stitch.to) { skein.glints.add(stitch.part(20, 60)) }
    }

    skeins.append(sheens)
  }

  skeins
}

// The cloth, turned so that one silk's stitches lie along its rows.
data Grain { cos: F64, sin: F64 }

fn Grain.along(self, place: Point) -> F64 { F64(place.x) * @cos + F64(place.y) * @sin }

fn Grain.row(self, place: Point) -> F64 {
  (F64(place.y) * @cos - F64(place.x) * @sin) / F64(pitch) + F64(rows_each_side)
}

fn Grain.place(self, row: Int, along: F64) -> Point {
  across = F64((row - rows_each_side) * pitch)
  Point { x: nearest(along * @cos - across * @sin), y: nearest(along * @sin + across * @cos) }
}

fn stitches_of(silk: Int, bands: [Band]) -> List<Stitch> {
  angle = F64(slant(silk)).to_radians()
  grain = Grain { cos: angle.cos(), sin: angle.sin() }
  var rows = List.filled(2 * rows_each_side + 1, List<F64>())
  for band in bands {
    if band.silk == silk or band.outer_silk == silk { mark_crossings(edit rows, band.edge, grain) }
  }

  // A row goes into the silk at one crossing, and comes out of it at the next.
  var stitches = List<Stitch>()
  for row, crossings in rows {
    sorted = crossings.sorted()
    for index in 1..sorted.size by 2 {
      stitches.append(fill_span(grain, row, sorted[index - 1], sorted[index]))
    }
  }

  stitches
}

// Adds to each row the places along it where this closed edge crosses it.
fn mark_crossings(edit rows: List<List<F64>>, edge: [Point], grain: Grain) {
  for index, from in edge {
    to = edge[(index + 1) % edge.size]
    (start, end) = (grain.row(from), grain.row(to))
    first = min(start, end).ceil().to_int_clamped(0, rows.size)
    for row in first..max(start, end).ceil().to_int_clamped(0, rows.size) {
      share = (F64(row) - start) / (end - start)
      rows[row].push(grain.along(from) + share * (grain.along(to) - grain.along(from)))
    }
  }
}

// A long span is worked long-and-short, so that the joins in neighboring rows don't line up.
fn fill_span(grain: Grain, row: Int, start: F64, end: F64) -> List<Stitch> {
  var stitches = List<Stitch>(), from = start
  while end - from >= shortest {
    to = if end - from <= longest { end } else { from + longest * [0.5, 0.8, 0.6, 0.9][row % 4] }
    inset = min(tip, (to - from) / 2.0)
    stitch = Stitch { from: grain.place(row, from + inset), to: grain.place(row, to - inset) }
    if stitch.from.is_in_hoop() or stitch.to.is_in_hoop() { stitches.push(stitch) }
    from = to
  }

  stitches
}
