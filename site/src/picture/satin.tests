import random
import ../helpers { silk_at }
import ../rules/combs { uncomb }
import ../rules/levels { Level }

test "stitches lie on ink of their own color, and fill most of the hoop" {
  var rng = random.new(3)
  dealt = Level.all[each(0..5)].deal(edit rng)
  bands = marbling.Marbling { drops: dealt.drops, combed_by: dealt.secret }.bands(150)
  var sewn = 0.0, misplaced = 0.0
  for silk in 0..silk_count {
    for stitch in stitches_of(silk, bands) {
      (from, to) = (stitch.from, stitch.to)
      middle = Point { x: (from.x + to.x) / 2, y: (from.y + to.y) / 2 }
      sewn += from.distance(to)
      if silk_at(dealt.drops, uncomb(dealt.secret, middle)) != silk {
        misplaced += from.distance(to)
      }
    }
  }

  // An outline is made of straight pieces, so a stitch that grazes an edge may lie just across it.
  expect misplaced < sewn / 50.0
  expect sewn * F64(pitch) > 0.5 * 3.14 * F64(hoop_radius * hoop_radius)
}

test "a long span is split into stitches that join end to end" {
  stitches = fill_span(Grain { cos: 1.0, sin: 0.0 }, rows_each_side, 0.0, 2500.0)
  expect stitches.map(stitch => stitch.part(0, 100)) == ["M48,0l754,0", "M898,0l1554,0"]
}
