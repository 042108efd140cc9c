import json
import math { tau }
import random
import test_tabs { BoundingBox, BrowserTab, css, open_blank_tab, wait }
import ../helpers {
  call, center, drawn, first_round_miss, first_secret, labels_of, lay_all, open_game, puzzle_of,
  rounds_won, seed, sew_from_middle,
}
import ../rules/combs { uncomb }
import ../rules/drops { any_spot }
import ../rules/levels { Level }
import ../rules/point { hoop_radius }
import ../rules/record { Event, Record, seating }

with test_tabs

test "a wave's thread keeps its curve, and so does the chalk that fits it" {
  // The third round ends with a close wave to the left, one of whose teeth runs through the middle.
  // Its track there is an arch that's 3600 long and 750 high.
  tab = open_game(["Ada"], events: rounds_won(2))
  sew_from_middle(tab, 3)
  heights = [296, 480, 616, 705, 746, 740, 687, 586, 438, 242, 0]
  arch = List.filled_by(11, leg => Point { x: 3200 - 320 * leg, y: heights[leg] })
  expect drawn(tab, ".floss") == arch and drawn(tab, ".shade") == arch
  expect tab.texts(css(".clue")) == ["Pass 3: 32 mm left, swaying"]

  // The number sits 520 behind the start, in line with the first leg.
  expect center(tab, ".number circle") == Point { x: 3651, y: 37 }
  tab.click("Close wave left")
  expect drawn(tab, ".forecast path") == arch
}

test "for every pass of every round, the thread that's drawn follows the speck under the needle" {
  level = Level.all[each(0..5)]
  secret = puzzle_of(level).secret
  var rng = random.new(Int(level))
  needles = secret.map(_ => any_spot(edit rng, 9900.0))
  asked = List.filled_by(secret.size, step => Event.played(:ask(needles[step], step)))
  tab = open_game(["Ada"], events: rounds_won(Int(level)) + asked)
  for step, pass in secret {
    start = uncomb(secret[step..], needles[step])
    way = List.filled_by(11, leg => pass.slide(start, 100 * leg))
    thread = ".thread:nth-child({step + 1})"
    expect drawn(tab, "{thread} .floss") == way and drawn(tab, "{thread} .shade") == way
    expect tab.texts(css(".number:nth-child({step + 1}) text")) == ["{step + 1}"]
    expect tab.attribute(css(".end:nth-child({step + 1}) .tip"), "transform")
      == "translate({way[10].x} {way[10].y}) rotate({way[9].bearing(way[10]).to_degrees()})"

    // The ledger has the newest clue first.
    tab.hover(css(".ledger li:nth-child({secret.size - step}) .clue"))
    expect center(tab, "{thread} .hole") == needles[step]
  }
}

test "a speck that a zigzag leaves still gets a knot, and no arrow" {
  // The second round ends with a wide zigzag, whose teeth are at 0 and 5600.
  tab = open_game(["Ada"], events: rounds_won(1) + [:played(:ask(Point { x: 2800, y: 50 }, 2))])
  expect center(tab, "circle.tip") == Point { x: 2800, y: 50 }
  expect tab.texts(css(".clue")) == ["Pass 3: barely stirred"]
}

test "while a rival thinks, the prompt says who sewed the last thread and where it went" {
  tab = open_game(["Ada"], rivals: [:heron])
  sew_from_middle(tab, 2)
  expect tab.texts(css(".prompt :not(.sr-only) > p"))[0] == "Ada sewed pass 2: 32 mm right."
}

// Whether everything that matches `upper` is painted after everything that matches `lower`.
fn lies_over(tab: BrowserTab, upper: Str, lower: Str) -> Bool {
  tab.count(css(":is({upper}, :has({upper})) ~ :is({lower}, :has({lower}))")) == 0
}

test "following one speck through several passes hides no ring, arrowhead or number" {
  set_time_limit(2m)
  tab = open_game(["Ada", "Bo"], events: rounds_won(4))
  sew_from_middle(tab, 1)
  sew_from_middle(tab, 2)
  tab.click("Wide wave right")
  expect tab.texts(css(".clue")) == ["Pass 2: 25 mm down, swaying", "Pass 1: 20 mm right, swaying"]
  expect lies_over(tab, ".ring", ".floss") and lies_over(tab, ".tip", ".ring")
  expect tab.texts(css(".hoop text")) == ["1", "2"]
  ends = tab.bounding_boxes(css(".tip, .ring"))
  for number in tab.bounding_boxes(css(".number circle")) {
    expect ends.all(end => gap(number, end) > 0.0)
  }

  sew_from_middle(tab, 3)
  expect tab.is_visible("Pass 3: 2 mm left")
  arrowhead = tab.bounding_box(css(".seat-1 .tip"))
  line = css(".clue", text: "Pass 2: 25 mm down, swaying")
  if each(true, false) { tab.hover(line) } else { tab.focus(line) }
  expect tab.bounding_boxes(css(".tip")).last() == arrowhead
}

test "a dot marks the middle of each ring, and the arrowhead of a near miss doesn't hide it" {
  tab = open_game(["Ada"], events: rounds_won(4))
  sew_from_middle(tab, 1)
  end = drawn(tab, ".floss")[10]
  tab.click("Fine wave right")
  expect center(tab, ".middle") == end
  tab.click("Wide wave right")
  expect center(tab, ".middle") == center(tab, ".ring")
  expect center(tab, ".middle").distance(end).is_near(160.0, 10.0)
  expect lies_over(tab, ".middle", ".tip, .ground")

  sew_from_middle(tab, 2)
  sew_from_middle(tab, 3)
  expect tab.count(css(".middle")) == 2 and tab.count(css(".ring")) == 2
}

// The space between two round things, from their boxes.
fn gap(one: BoundingBox, other: BoundingBox) -> F64 {
  dx = one.x - other.x + (one.width - other.width) / 2.0
  dy = one.y - other.y + (one.height - other.height) / 2.0
  dx.hypot(dy) - (one.width + other.width) / 2.0
}

test "however threads crowd together, their ends and numbers show, and any can be brought forward" {
  set_time_limit(3m)
  level = Level.all[each(0..5)]
  dealt = puzzle_of(level)

  // Three needles are asked about again and again. Two are close, and one is on the hoop's rim.
  var rng = random.new(Int(level))
  first = any_spot(edit rng, 9000.0)
  needles = [first, first.toward(rng.float() * tau, 500.0), Point { x: -hoop_radius }]
  asked =
    List.filled_by(10, index => Event.played(:ask(needles[index % 3], rng.below(level.passes))))
  tab = open_game(["Ada"], events: rounds_won(Int(level)) + asked)
  for comb in dealt.rack {
    tab.click(comb.label())
    expect_uncovered(tab)
  }

  expect tab.count(css(".tip")) == 10 and tab.count(css(".number circle")) == 10
  for index in 0..10 {
    tab.focus(css(".ledger li:nth-child({10 - index}) .clue"))
    expect_uncovered(tab)
    for part in [".floss", ".tip"] {
      expect tab.bounding_boxes(css(part)).last() == tab.bounding_boxes(css(part))[index]
    }
  }
}

fn expect_uncovered(tab: BrowserTab) {
  lines = ".shade, .floss, .tether, .stalk, .forecast"
  expect lies_over(tab, ".tip, .number circle, .ring", lines) and lies_over(tab, ".tip", ".ring")

  // No ring's dark middle hides part of its neighbor.
  expect lies_over(tab, ".ring", ".ground")
  expect tab.count(css(".ring:not([fill=none])")) == 0

  picture = tab.bounding_box(css(".hoop"))
  ends = tab.bounding_boxes(css(".tip, .ring"))
  numbers = tab.bounding_boxes(css(".number circle"))
  for index, number in numbers {
    expect (ends + numbers[..index]).all(other => gap(number, other) > 0.0)
    expect 0.0 <= number.x - picture.x <= picture.width - number.width
    expect 0.0 <= number.y - picture.y <= picture.height - number.height
  }
}

// The number of the thread that's in front while all the others are faded, if there is one.
fn in_front(tab: BrowserTab) -> Text? {
  if tab.count(css(".in-front, .faint")) == 0 { return none }
  [number] = tab.texts(css(".number:not(.faint) text")) else panic("just one should stand out")
  expect drawn(tab, ".in-front .floss")
    == drawn(tab, ":not(.in-front) > .thread:nth-child({number}) .floss")
  number
}

// Part of a clue's line. The lines are counted from the oldest.
fn line_part(line: Int, part: Str) -> Text { css(".ledger li:nth-last-child({line}) {part}") }

fn three_threads() -> List<Event> {
  rounds_won(4) + List.filled_by(3, step => Event.played(:ask(Point {}, step)))
}

test "a tapped line keeps its thread in front, through more taps and scrolling" {
  set_time_limit(2m)
  tab = open_blank_tab()
  tab.add_touch_screen()
  tab.resize(390, 844)
  saved = Record { seed, players: seating(["Ada"], []), events: three_threads() }
  tab.store(:local, "game", json.encode(saved))
  tab.visit("/")
  tab.tap("Resume your game")
  for _ in 0..3 {
    tab.tap(css(".clue", text: "Pass 2: 25 mm down, swaying"))
    expect in_front(tab) == "2"
  }

  before = tab.bounding_box(css(".ledger"))
  tab.finger_down(line_part(3, ".clue"), 20.0, 10.0)
  expect in_front(tab) == "2"
  tab.finger_move(line_part(3, ".clue"), 20.0, -60.0)
  tab.finger_up()
  expect in_front(tab) == "2" and tab.bounding_box(css(".ledger")) != before
}

test "the mouse comes before the focus, which gets its thread back when the mouse leaves" {
  tab = open_game(["Ada"], events: three_threads())
  tab.resize(1280, 900)
  tab.press_in(line_part(3, ".clue"), "tab")
  expect in_front(tab) == "2"
  tab.hover(line_part(3, ".clue"))
  expect in_front(tab) == "3"
  tab.hover(css(".hoop"))
  expect in_front(tab) == "2"
}

test "pointing at the name on a line brings its thread forward, until the mouse leaves" {
  tab = open_game(["Ada"], events: three_threads())
  tab.hover(line_part(2, "strong"))
  expect in_front(tab) == "2"
  tab.hover(css(".hoop"))
  expect in_front(tab) is none
}

// The threads that have a dotted line to their needle's hole. They're counted from the oldest.
fn tethered(tab: BrowserTab) -> List<Int> {
  List
    .filled_by(tab.count(css(".number")), index => index + 1)
    .filter(nth => tab.count(css(":not(.in-front) > .thread:nth-child({nth}) .tether")) > 0)
}

test "the thread in front has the dotted line, or else the latest clue does, if it's a thread" {
  tab = open_game(["Ada"])
  for pass in [1, 2] { sew_from_middle(tab, pass) }
  expect tethered(tab) == [2] and tab.count(css(".tether")) == 1
  call(tab, first_round_miss)
  wait(6s)
  tab.click("Back to the feathers")
  tab.hover(css(".hoop"))
  expect tab.count(css(".number")) == 2 and tab.count(css(".tether")) == 0
  tab.hover(line_part(1, ".clue"))
  expect tethered(tab) == [1] and tab.count(css(".tether")) == 1
}

type Gesture = point | click | tap | focus | point_away | tap_away | resume

test "whatever the mouse, a finger and the keys do, the mouse's line leads, and then the focus's" {
  set_time_limit(2m)
  var rng = random.new(each(0..3))

  // Lines 1 to 3 are those passes' threads, and line 4 is a tangle's. All have marks.
  miss = puzzle_of(:kingfisher).secret.reversed()
  asked = List.filled_by(3, step => Event.played(:ask(Point {}, step)))
  tab = open_game(["Ada"], events: rounds_won(1) + asked + [:played(:call(miss))])
  tab.resize(1280, 1200)
  lay_all(tab, labels_of(miss))
  var pointed: Text? = none, focused: Text? = none
  for _ in 0..40 {
    line = 1 + rng.below(4)
    thread: Text? = if line == 4 { none } else { some("{line}") }
    part = line_part(line, ["strong", ".clue", ".mark"][rng.below(3)])
    gesture = Gesture.all[rng.below(Gesture.all.size)]
    match gesture {
      :point => tab.hover(part)
      :click => tab.click(part)
      :tap => tab.tap(part)
      :focus => tab.focus(line_part(line, if line == 4 { "button" } else { ".clue" }))
      :point_away => tab.hover(css(".hoop"))
      :tap_away => tab.tap(css("h1"))
      :resume => {
        tab.press_in("Menu", "enter")
        tab.click("Resume your game")
        tab.hover(css(".hoop"))
      }
    }

    if gesture is :point | :click { pointed = thread }
    if gesture is :click | :tap | :focus { focused = thread }
    if gesture is :point_away | :resume { pointed = none }
    if gesture is :tap_away | :resume { focused = none }
    expect in_front(tab) == if pointed is none { focused } else { pointed }
  }
}

test "a focused line keeps its thread in front while a rival sews, but not into the next round" {
  tab = open_game(["Ada"], rivals: [:heron])
  sew_from_middle(tab, 1)
  tab.focus(line_part(1, ".clue"))
  wait(4s)
  expect tab.count(css(".number")) == 2 and in_front(tab) == "1"
  call(tab, first_secret)
  tab.hover(line_part(1, "strong"))
  wait(6s)
  tab.press_in("Next round", "enter")
  tab.hover(css(".hoop"))
  wait(4s)
  expect tab.count(css(".number")) == 1 and in_front(tab) is none
}
