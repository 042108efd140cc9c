import test_tabs { BrowserTab, css, wait }
import ../helpers {
  call, drawn, first_secret, labels_of, open_game, parse_point, puzzle_of, rounds_won, silk_at,
}
import ../rules/combs { comb, uncomb }
import ../rules/point { Point }
import ../rules/puzzle { Puzzle }
import ./frame { extent }

with test_tabs

// How far the drawn edges are from where they should be, once `called` has been run backward by
// `progress`. Each point is taken back to its drop, where it should lie on its band's circle.
fn misfit(tab: BrowserTab, ink: Str, dealt: Puzzle, called: [Pass], progress: Int) -> F64 {
  waiting = called.size - progress / whole
  var most = 0.0, child = 0
  for drop in dealt.drops[..2] {
    for band in 0..drop.silks.size {
      child += 1
      for place in drawn(tab, "{ink} path:nth-child({child})") {
        between = if waiting == 0 {
          place
        } else {
          called[waiting - 1].slide(place, progress % whole)
        }

        home = uncomb(dealt.secret, comb(called[waiting..], between))
        most = max(most, (home.distance(drop.center) - F64(drop.band_radius(band))).abs())
      }
    }
  }

  most
}

// How far the drawn comb has got, in thousandths. It sets out from the side where its pass ended.
// Of a zigzag's two combs, the first is the one whose teeth went down or right.
fn comb_progress(tab: BrowserTab, pass: Pass) -> Int {
  spine = drawn(tab, ".moving-comb:first-child .spine")[0]
  way = if pass.motion == :zigzag { 1 } else { pass.heading.sign }
  along = way * if pass.heading.is_vertical { spine.y } else { spine.x }
  ((extent - along) * whole).ceil_div(2 * extent)
}

// The secret, or else the secret with the wrong teeth in its last pass but one.
fn call_for(dealt: Puzzle, is_right: Bool) -> List<Pass> {
  var called = dealt.secret
  edit pass = called[called.size - 2]
  if not is_right {
    pass.teeth = if pass.teeth == :wide { :close } else { :wide }
  }

  called
}

test "in every frame of a call, the ink has run backward just as far as the comb has" {
  set_time_limit(2m)

  // Between them, these rounds have a pull, a zigzag and a wave, and all four headings.
  level = Level.all[each(0..3)]
  dealt = puzzle_of(level)
  called = call_for(dealt, each(true, false))
  tab = open_game(["Ada"], events: rounds_won(Int(level)))
  expect misfit(tab, ".satin", dealt, called, 0) < 1.0
  call(tab, labels_of(called))

  var seen = List<Int>()
  for _ in 0..10 * called.size {
    wait(250ms)
    if tab.count(css(".moving-comb")) == 0 { continue }
    label = tab.name_of(css(".replay [aria-current=true]"))
    step = called.find_where(pass => pass.label() == label) else panic("it wasn't called")
    progress = (called.size - 1 - step) * whole + comb_progress(tab, called[step])
    expect misfit(tab, ".flowing", dealt, called, progress) < 1.0
    seen.push(progress)
  }

  expect seen == seen.sorted()
  for undone in 0..called.size {
    expect seen.count(progress => progress / whole == undone) >= 5
  }

  expect misfit(tab, ".satin", dealt, called, called.size * whole) < 1.0
}

test "wherever the slider stops, the ink is that far undone, both moving and at rest" {
  dealt = puzzle_of(:flamingo)
  called = call_for(dealt, false)
  tab = open_game(["Ada"], events: rounds_won(2) + [:played(:call(called))])
  tab.click("Look again")
  for progress in [400, 1000, 1720, 2500] {
    tab.type("Run the combs by hand", "{progress}")
    expect misfit(tab, ".flowing", dealt, called, progress) < 1.0
    wait(1s)
    expect misfit(tab, ".satin", dealt, called, progress) < 1.0
  }
}

// Which of the round's silks an element is painted in. No two of them have the same hue.
fn silk_of(tab: BrowserTab, level: Level, selector: Str, paint: Str) -> Int? {
  color = try tab.attribute(css(selector), paint)
  silks.for_level(level).find_where(silk => color.starts_with("hsl({silk.hue} "))
}

test "the stitches on the page lie on ink of their own color" {
  level = Level.all[each(0..5)]
  dealt = puzzle_of(level)
  tab = open_game(["Ada"], events: rounds_won(Int(level)))
  var sewn = 0.0, misplaced = 0.0

  // The bands come first, and then each skein's stitches and its glints.
  for child in tab.count(css(".band"))..tab.count(css(".satin path")) {
    skein = ".satin path:nth-child({child + 1})"
    silk = silk_of(tab, level, skein, "stroke") else panic("it isn't one of the silks")
    path = tab.attribute(css(skein), "d") else panic("it isn't a path")
    for stitch in path.split('M') {
      (start, some(rest)) = stitch.cut('l') else continue
      (from, span) = (parse_point(start), parse_point(rest))
      middle = Point { x: from.x + span.x / 2, y: from.y + span.y / 2 }
      length = span.distance(Point {})
      sewn += length
      if silk_at(dealt.drops, uncomb(dealt.secret, middle)) != silk { misplaced += length }
    }
  }

  // An outline is made of straight pieces, so a stitch that grazes an edge may lie just across it.
  expect sewn > 1_500_000.0 and misplaced < sewn / 50.0
}

test "every band keeps its color while it moves" {
  tab = open_game(["Ada"])
  call(tab, first_secret)
  wait(1s)
  shown = List.filled_by(tab.count(css(".flowing path")), index => {
    fill = tab.attribute(css(".flowing path:nth-child({index + 1})"), "fill") else panic("no fill")
    pattern = fill.replace("url(", "").replace(")", "")
    silk_of(tab, :fledgling, "{pattern} path", "fill") else panic("not a silk")
  })

  expect shown == puzzle_of(:fledgling).drops.flat_map(drop => drop.silks)
}

test "the hoop that's hung on the wall has the pattern that was played" {
  dealt = puzzle_of(:fledgling)
  tab = open_game(["Ada"], events: [:played(:call(dealt.secret))])
  drop = dealt.drops[0]
  expect drawn(tab, ".gallery path:nth-child(2)")
    .all(place => uncomb(dealt.secret, place).distance(drop.center).is_near(F64(drop.radius), 1.0))
}
