import test_tabs { BrowserTab, css, wait }
import ../helpers {
  adas_pattern, call, come_back, drawn, headline, lay, passes_of, resume_game, sew_from_middle,
  taking_turns,
}
import ../rules/record { Record }

with test_tabs

const dealt_pattern: List<Text> = ["Close pull up", "Wide pull left", "Wide zigzag up"]

fn scores(tab: BrowserTab) -> List<Int> {
  tab.texts(css(".score")).filter_map(text => text.to_int())
}

fn comber(tab: BrowserTab) -> Text { tab.texts(css(".seats li:has(.comber) .name")).join(", ") }

fn open_combed(saved: Record, recipe: [Text]) -> BrowserTab {
  resume_game(Record { ..saved, events: saved.events + [:set_pattern(passes_of(recipe))] })
}

test "the comber gains from each thread, and from a wrong call once its combs have run" {
  set_time_limit(2m)
  tab = open_combed(taking_turns(["Ada", "Bo"]), adas_pattern)
  expect comber(tab) == "Ada" and tab.is_visible("Comber")
  sew_from_middle(tab, 1)
  sew_from_middle(tab, 3)
  feathers = drawn(tab, ".band:first-child")
  for is_resumed in [false, true] {
    if is_resumed { come_back(tab) }
    expect tab.texts(css(".clue")) == ["Pass 3: 32 mm left", "Pass 1: 15 mm left"]
    expect scores(tab) == [12, 0] and drawn(tab, ".band:first-child") == feathers
  }

  call(tab, dealt_pattern)
  wait(5s)
  expect scores(tab) == [12, 0]
  wait(4s)
  expect scores(tab) == [15, -3] and tab.is_visible("Pass 3 was wrong, so it snagged at once.")
  tab.click("Back to the feathers")
  call(tab, adas_pattern)
  wait(9s)
  expect headline(tab) == "Perfect circles! Bo won 13 points, and Ada gained 5 for combing"
  expect scores(tab) == [15, 10] and tab.texts(css(".taker")) == ["Ada +10", "Bo +13", "Ada +5"]
}

test "the comber stops gaining when the prize stops falling" {
  set_time_limit(2m)
  tab = open_combed(taking_turns(["Ada", "Bo"]), adas_pattern)
  for expected in [11, 12, 13, 14, 15, 16, 17, 18, 19, 20, 21, 21, 21] {
    sew_from_middle(tab, 1)
    expect scores(tab) == [expected, 0]
  }

  call(tab, adas_pattern)
  wait(9s)
  expect scores(tab) == [21, 4]
}

test "turns and slots skip the comber" {
  set_time_limit(2m)
  tab = open_combed(taking_turns(["Ada", "Bo"], rivals: [:heron], won: 2), [
    "Close wave down", "Wide zigzag left", "Wide pull down",
  ])
  expect headline(tab) == "Heron’s turn" and scores(tab) == [10, 15, 0]
  lay(tab, "Wide wave down", 1)
  wait(4s)
  sew_from_middle(tab, 1)
  expect headline(tab) == "Heron’s turn" and tab.is_visible("Pass 1: 30 mm down, swaying")
  wait(4s)
  expect tab.texts(css(".ledger strong")) == ["Heron", "Ada", "Heron"]
  expect tab.texts(css(".draft h2")) == ["Ada’s recipe"]
    and tab.is_visible("Pass 1: Wide wave down")
  expect scores(tab) == [10, 18, 0]
}

test "a lone comber has chalk but no slots, and a rival combs what was dealt" {
  set_time_limit(2m)
  tab = open_combed(taking_turns(["Ada"], rivals: [:heron]), adas_pattern)
  tab.press_in(css(".hoop"), "enter")
  tab.click("Wide pull up")
  expect tab.count(css(".needle")) == 0 and tab.count(css(".track")) == 3
  while not tab.is_visible("Next round") {
    expect headline(tab).starts_with("Heron")
    expect tab.count(css(".draft, .slot")) == 0 and not tab.is_visible("Sew pass 1")
    wait(2s)
  }

  expect scores(tab).sum() == 25 and scores(tab)[0] > 10
  tab.click("Next round")
  expect comber(tab) == "Heron" and headline(tab) == "Ada’s turn"
  sew_from_middle(tab, 1)
  expect tab.texts(css(".clue")) == ["Pass 1: 30 mm left"]
  call(tab, ["Wide pull left", "Wide wave down", "Close wave left"])
  wait(9s)
  expect tab.texts(css(".gallery li:nth-child(3) .taker")) == ["Ada +14", "Heron +1"]
}
