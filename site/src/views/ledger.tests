import test_tabs { BrowserTab, css, wait }
import ../helpers {
  adas_pattern, call, come_back, drawn, first_round_miss, headline, lay, lay_all, open_combed,
  open_game, passes_of, resume_game, rounds_won, second_round_miss, second_secret, set_pattern,
  sew_from_middle, taking_turns,
}
import ../rules/point { Point }
import ../rules/record { Event }

with test_tabs

const fits: Text = "Fits"
const misfit: Text = "Doesn’t fit"
const unmarked: Text = ""

// The mark on each line, from the oldest clue to the newest.
fn marks(tab: BrowserTab) -> List<Text> {
  List
    .filled_by(
      tab.count(css(".ledger li")),
      index => tab.texts(css(".ledger li:nth-child({index + 1}) .mark")).join(""),
    )
    .reversed()
}

// This leaves the hand empty.
fn take_back(tab: BrowserTab, comb: Str, pass: Int) {
  tab.click("Pass {pass}: {comb}")
  tab.click(comb)
}

test "threads are marked as combs are laid, and a tangle as soon as its combs have run" {
  set_time_limit(2m)
  tab = open_game(["Ada"])
  sew_from_middle(tab, 1)
  sew_from_middle(tab, 2)
  expect tab.texts(css(".clue")) == ["Pass 2: 32 mm right", "Pass 1: 3 mm down"]
  tab.click("Wide pull down")
  expect marks(tab) == [unmarked, unmarked]
  lay(tab, "Close pull down", 1)
  expect marks(tab) == [misfit, unmarked]
  tab.hover("Wide pull down")
  expect marks(tab) == [misfit, unmarked]
  lay(tab, "Wide pull down", 1)
  expect marks(tab) == [fits, unmarked]
  lay(tab, "Wide zigzag right", 2)
  expect marks(tab) == [fits, misfit]

  // This is the wrong comb.
  lay(tab, "Close pull right", 2)
  expect marks(tab) == [fits, fits]
  tab.click("Call it!")
  wait(2s)
  expect headline(tab) == "Ada called a recipe" and marks(tab) == [fits, fits]
  wait(4s)
  expect tab.is_visible("Pass 2 was wrong, so it snagged at once.")
  expect marks(tab) == [fits, fits, misfit]
  tab.click("Back to the feathers")
  lay(tab, "Wide pull right", 2)
  expect marks(tab) == [fits, fits, fits]
  tab.click("Call it!")
  wait(6s)
  expect tab.texts(css(".score")) == ["5"]
}

// What each of these combs gets for the first clue, when it's laid in the first slot.
fn marks_for(tab: BrowserTab, combs: [Text]) -> List<Text> {
  combs.map(comb => {
    lay(tab, comb, 1)
    marks(tab)[0]
  })
}

test "a comb that's 0.59 mm out fits a thread, and one that's 0.68 mm out doesn't" {
  second = open_game(["Ada"], events: rounds_won(1))
  sew_from_middle(second, 1)
  expect second.texts(css(".clue")) == ["Pass 1: 26 mm up"]
  expect marks_for(second, ["Close pull up", "Wide zigzag up", "Wide pull up", "Wide pull left"])
    == [fits, fits, misfit, misfit]

  third = open_game(["Ada"], events: rounds_won(2))
  sew_from_middle(third, 1)
  expect third.texts(css(".clue")) == ["Pass 1: 30 mm left"]
  expect marks_for(third, ["Wide pull left", "Close pull left"]) == [fits, misfit]
}

// Ada alone, back at the feathers after a call whose third pass lifted and whose second snagged.
fn open_tangled() -> BrowserTab {
  tab = open_game(["Ada"], events: rounds_won(1))
  call(tab, second_round_miss)
  wait(9s)
  expect tab.is_visible("Pass 3 lifted cleanly, but pass 2 was wrong.") and marks(tab) == [misfit]
  tab.click("Back to the feathers")
  tab
}

test "a tangle is marked by the slots of the passes that lifted and snagged" {
  set_time_limit(2m)
  tab = open_tangled()
  take_back(tab, "Close pull left", 2)
  expect marks(tab) == [unmarked]
  lay(tab, "Wide zigzag left", 2)
  expect marks(tab) == [fits]
  take_back(tab, "Wide pull up", 1)
  expect marks(tab) == [fits]
  lay(tab, "Close zigzag up", 3)
  expect marks(tab) == [misfit]
  take_back(tab, "Wide zigzag left", 2)
  expect marks(tab) == [misfit]
}

test "a recipe that doesn't fit can still be called, at the usual cost" {
  set_time_limit(2m)
  tab = open_tangled()
  expect tab.texts(css(".score")) == ["7"]
  tab.click("Call it!")
  wait(9s)
  expect tab.texts(css(".score")) == ["4"] and marks(tab) == [misfit, misfit]
}

test "a rival's thread is marked once it's listed and after a resume, and is the same thread" {
  set_time_limit(2m)
  games = [false, true].map(is_laid => {
    tab = open_game(["Ada"], rivals: [:heron], events: rounds_won(1))
    if is_laid { lay_all(tab, second_secret) }

    expect marks(tab).is_empty()
    mark = if is_laid { fits } else { unmarked }
    always(() => marks(tab).all(shown => shown == mark), () => wait(4s))
    expect tab.texts(css(".ledger strong")) == ["Heron"] and marks(tab) == [mark]
    come_back(tab)
    expect marks(tab) == [mark]
    game = (drawn(tab, ".floss"), tab.stored(:local, "game"))
    tab.close()
    game
  })

  expect games[0] == games[1]
}

test "there are no marks when only a rival is solving" {
  set_time_limit(2m)
  tab = resume_game(taking_turns(["Ada"], rivals: [:heron]))
  set_pattern(tab, adas_pattern)
  wait(10s)
  expect marks(tab) == [unmarked, unmarked, unmarked]
}

test "in a combed round, marks go by the pattern that was set" {
  set_time_limit(2m)
  tab = open_combed()
  sew_from_middle(tab, 1)
  expect tab.texts(css(".clue")) == ["Pass 1: 15 mm left"] and marks(tab) == [unmarked]
  expect marks_for(tab, ["Close zigzag left", "Close pull up"]) == [fits, misfit]
}

test "two secrets that give the same clues give the same marks" {
  set_time_limit(2m)
  patterns: List<List<Text>> = [
    adas_pattern,
    ["Wide zigzag left", "Close pull up", "Wide pull left"],
  ]
  var saved = taking_turns(["Ada", "Bo"])
  saved.events.extend([
    :set_pattern(passes_of(patterns[each(0, 1)])),
    :played(:ask(Point {}, 2)),
    :played(:call(passes_of(["Close pull left", "Wide zigzag up", "Wide pull left"]))),
  ])

  tab = resume_game(saved)
  for recipe in patterns {
    lay_all(tab, recipe)
    expect marks(tab) == [fits, fits]
  }
}

test "among friends, the marks change hands with the slots, and wait for a recipe to be shown" {
  set_time_limit(2m)
  tab = open_game(["Ada", "Bo"], events: [:played(:ask(Point {}, 0))])
  lay_all(tab, first_round_miss)
  expect marks(tab) == [misfit]
  sew_from_middle(tab, 2)
  expect headline(tab) == "Ada’s turn" and marks(tab) == [unmarked, unmarked]
  lay_all(tab, ["Wide pull down", "Close pull right"])
  expect marks(tab) == [fits, fits]

  // The slots are Bo's from the moment that her tangle is listed.
  tab.click("Call it!")
  always(
    () => marks(tab) == [fits, fits] or marks(tab) == [unmarked, unmarked, unmarked],
    () => wait(6s),
  )
  tab.click("Back to the feathers")
  for is_resumed in [false, true] {
    if is_resumed { come_back(tab) }
    expect marks(tab) == [unmarked, unmarked, unmarked] and tab.count(css(".misfit")) == 0
    tab.click("Show Bo’s recipe")
    expect marks(tab) == [misfit, fits, fits] and tab.count(css(".misfit")) == 1
  }
}

test "a screen reader hears a thread's mark when its line takes the focus" {
  tab = open_game(["Ada"], events: [:played(:ask(Point {}, 0)), :played(:ask(Point {}, 1))])
  lay_all(tab, first_round_miss)
  ids = ["Pass 1: 3 mm down", "Pass 2: 32 mm right"].filter_map(
    line => tab.attribute(css(".clue", text: line), "aria-describedby")
  )
  expect ids.flat_map(id => tab.texts(css("#{id}"))) == [misfit, fits]
}

test "on a small phone, a mark stays whole and leaves its clue room to be read" {
  set_time_limit(2m)
  moves: List<Event> = [:played(:ask(Point {}, 0)), :played(:call(passes_of(second_round_miss)))]
  tab = open_game(["Wilhelmina W"], events: rounds_won(1) + moves)
  lay_all(tab, second_round_miss)
  tab.resize(340, 640)
  expect marks(tab) == [misfit, misfit] and not tab.overflows_horizontally(css("html"))
  for index, mark in tab.bounding_boxes(css(".misfit")) {
    clue = tab.bounding_boxes(css(".clue"))[index]
    expect clue.width > 100.0 and clue.x + clue.width <= mark.x
    expect mark.x + mark.width <= 340.0 and mark.height < 30.0
  }
}

test "the rules explain the marks, and warn that a wrong comb can fit" {
  tab = open_game(["Ada"])
  tab.click("How to play")
  expect tab.has_text(css(".help"), "each clue is marked “Fits” or “Doesn’t fit”")
  expect tab.has_text(css(".help"), "a wrong comb can fit too")
}
