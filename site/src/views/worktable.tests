import test_tabs { BrowserTab, css, wait }
import ../helpers {
  call, first_secret, headline, last_secret, open_game, puzzle_of, resume_game, rounds_won,
  second_round_miss, taking_turns,
}
import ../rules/levels { Level }
import ../rules/point { Point }
import ../rules/record { Event, Record }

with test_tabs

// The headline, its sentence, its button and the scores are inside the window, and clear of the
// hoop.
fn expect_result_in_sight(tab: BrowserTab, width: Int, height: Int) {
  stand = tab.bounding_box(css(".stand"))
  for part in [".prompt h3", ".prompt h3 + p", ".prompt button", ".score"] {
    for box in tab.bounding_boxes(css(part)) {
      expect not box.overlaps(stand)
      expect 0.0 <= box.x <= F64(width) - box.width and 0.0 <= box.y <= F64(height) - box.height
    }
  }
}

fn scroll_down(tab: BrowserTab) {
  tab.scroll_by(css(".hoop"), 0.0, 5000.0)
  wait(1s)
}

fn use_phone(tab: BrowserTab, width: Int, height: Int) {
  tab.resize(width, height)
  tab.set_reduced_motion(true)
  scroll_down(tab)
}

test "on a phone, the winner of the game and the scores are in sight" {
  set_time_limit(2m)
  (width, height) = [(390, 664), (390, 844), (320, 568), (844, 390)][each(0..4)]
  tab = open_game(["Ada", "Bo"], events: rounds_won(4))
  use_phone(tab, width, height)
  call(tab, last_secret)
  wait(6s)
  expect headline(tab) == "Ada won the game, with 45 points." and tab.is_visible("Play again")
  expect tab.texts(css(".score")) == ["45", "35"]
  expect_result_in_sight(tab, width, height)
}

test "on a phone, a tangle is in sight after its call, and whenever it's looked at again" {
  set_time_limit(2m)
  tab = open_game(["Ada", "Bo"], events: rounds_won(1))
  use_phone(tab, 390, 664)
  call(tab, second_round_miss)
  wait(5s)
  expect_result_in_sight(tab, 390, 664)
  tab.click("Back to the feathers")
  for _ in 0..2 {
    scroll_down(tab)
    expect tab.bounding_boxes(css(".score"))[0].overlaps(tab.bounding_box(css(".stand")))
    tab.click("Look again")
    wait(1s)
    expect headline(tab) == "A tangle! Bo lost 3 points"
      and tab.texts(css(".score")) == ["10", "-3"]
    expect tab.is_visible("Pass 3 lifted cleanly, but pass 2 was wrong.")
    expect_result_in_sight(tab, 390, 664)
  }
}

test "a result comes back into sight when the rules are closed, or the phone is turned" {
  set_time_limit(2m)
  tab = open_game(["Ada", "Bo"], events: rounds_won(1))
  use_phone(tab, 375, 667)
  call(tab, second_round_miss)
  wait(5s)
  for (width, height) in [(667, 375), (375, 667)] {
    scroll_down(tab)
    tab.resize(width, height)
    wait(1s)
    expect_result_in_sight(tab, width, height)
  }

  tab.resize(568, 320)
  tab.click("How to play")
  tab.click("Got it")
  wait(1s)
  expect_result_in_sight(tab, 568, 320)
}

test "on a phone, the win of a round is in sight" {
  set_time_limit(2m)
  tab = open_game(["Ada"], rivals: [:heron])
  use_phone(tab, 390, 664)
  call(tab, first_secret)
  wait(4s)
  expect headline(tab) == "Perfect circles! Ada won 10 points"
  expect_result_in_sight(tab, 390, 664)
}

// The widest names that can be typed.
const long_names: List<Text> = ["WWWWWWWWWWWA", "WWWWWWWWWWWB", "WWWWWWWWWWWC", "WWWWWWWWWWWD"]

// These threads leave all four with 19 points, once the last round is won.
fn nearly_shared() -> Record {
  var saved = taking_turns(long_names, won: 0)
  for index, threads in [4, 0, 4, 7, 8] {
    secret = puzzle_of(Level.all[index]).secret
    if index > 0 { saved.events.extend([:next_round, :set_pattern(secret)]) }
    saved.events.extend(List.filled(threads, Event.played(:ask(Point {}, 0))))
    if index < 4 { saved.events.push(:played(:call(secret))) }
  }

  saved
}

// Magpie is left to win against a comber, and will have something to say about it.
fn left_to_magpie() -> Record {
  var saved = taking_turns(long_names[..1], rivals: [:magpie])
  saved.events.push(:set_pattern(puzzle_of(:kingfisher).secret))
  for step in 0..3 {
    for place in [-6000, 700, 4100] {
      saved.events.push(:played(:ask(Point { x: place, y: place / 2 }, step)))
    }
  }

  saved
}

type Ending = shared_game | tangle | rivals_win

test "on any phone, either way up, the longest results are in sight, and can be scrolled away" {
  set_time_limit(2m)
  (short, long) = [(320, 568), (375, 667), (430, 932)][each(0..3)]
  (width, height) = if each(true, false) { (short, long) } else { (long, short) }
  ending = Ending.all[each(0..3)]
  tab = resume_game(if ending == :rivals_win { left_to_magpie() } else { nearly_shared() })
  use_phone(tab, width, height)
  match ending {
    :shared_game => call(tab, last_secret)
    :tangle => call(tab, [last_secret[1], last_secret[0], last_secret[2], last_secret[3]])
    :rivals_win => {}
  }

  // The page is at either end when the combs stop.
  tab.scroll_by(css(".hoop"), 0.0, if ending == :tangle { -5000.0 } else { 5000.0 })
  wait(8s)
  expect headline(tab).contains(match ending {
    :shared_game => "WWWWWWWWWWWC and WWWWWWWWWWWD shared the game"
    :tangle => "A tangle!"
    :rivals_win => "Magpie won"
  })

  expect_result_in_sight(tab, width, height)
  expect not tab.overflows_horizontally(css(".prompt"))
  tab.scroll_by(css(".hoop"), 0.0, -5000.0)
  wait(1s)
  expect tab.bounding_box(css(".worktable")).y == 0.0
}

test "no thread moves the page, even a rival's" {
  set_time_limit(2m)
  (width, height) = [(390, 664), (320, 568), (844, 390)][each(0..3)]
  tab = open_game(["Ada"], rivals: [:heron])
  use_phone(tab, width, height)
  tab.press_in(css(".hoop"), "enter")
  tab.hover("Sew pass 1")
  before = tab.bounding_box(css("h1"))
  tab.click("Sew pass 1")
  expect tab.bounding_box(css("h1")) == before
  scroll_down(tab)
  scrolled = tab.bounding_box(css(".draft"))
  wait(4s)
  expect tab.texts(css(".ledger strong")) == ["Heron", "Ada"]

  // The prompt may grow by a line. The browser makes up for that, but only in whole pixels.
  expect tab.bounding_box(css(".draft")).y.is_near(scrolled.y, 0.5)
}
