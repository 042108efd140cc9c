import test_tabs { BrowserTab, css, wait }
import ../helpers {
  adas_pattern, call, come_back, drawn, headline, lay, lay_all, open_combed, open_tray, puzzle_of,
  resume_game, scores, second_secret, set_pattern, sew_from_middle, shows_ink, taking_turns,
}
import ../rules/game { practice_drops }
import ../rules/rivals { Rival }

with test_tabs

fn comber(tab: BrowserTab) -> Text { tab.texts(css(".seats li:has(.comber) .name")).join(", ") }

test "a person combs the deal's drops while the others look away, and sets what they saw" {
  set_time_limit(2m)
  tab = resume_game(taking_turns(["Ada", "Bo"]))
  expect headline(tab) == "Ada combs this round. Everyone else, look away."
  expect scores(tab) == [10, 0] and tab.count(css(".band, .comb, .slot")) == 0
  tab.click("Start combing")
  dealt = puzzle_of(:kingfisher).drops
  expect shows_ink(tab, dealt, []) and tab.texts(css("[aria-current=true] .name")) == ["Ada"]
  expect not tab.is_visible("Sew pass 1") and not tab.is_visible("Call it!")
  lay(tab, "Wide pull left", 3)
  expect shows_ink(tab, dealt, [])
  lay(tab, "Close zigzag left", 1)
  wait(3s)
  expect shows_ink(tab, dealt, ["Close zigzag left"]) and tab.is_disabled("Set this pattern")
  lay(tab, "Close pull left", 2)
  expect tab.is_visible("Passes 1 and 2 don’t cross, so this can’t be set.")
  expect tab.is_disabled("Set this pattern")

  lay(tab, "Wide pull up", 2)
  feathers = ink(tab)
  tab.click("Set this pattern")
  expect ink(tab) == feathers and shows_ink(tab, dealt, adas_pattern)
  expect headline(tab) == "Bo’s turn" and tab.texts(css(".draft h2")) == ["Bo’s recipe"]
  expect tab.count(css(".slot.comb, [aria-pressed=true], .track")) == 0
  expect tab.is_focused(css(".prompt")) and tab.stored_keys(:local) == ["game"]
}

fn ink(tab: BrowserTab) -> List<Text?> {
  List.filled_by(
    tab.count(css(".satin path")),
    index => tab.attribute(css(".satin path:nth-child({index + 1})"), "d"),
  )
}

test "the comber gains from each thread, and from a wrong call once its combs have run" {
  set_time_limit(2m)
  tab = open_combed()
  expect comber(tab) == "Ada" and tab.is_visible("Comber")
  sew_from_middle(tab, 1)
  sew_from_middle(tab, 3)
  feathers = drawn(tab, ".band:first-child")
  for is_resumed in [false, true] {
    if is_resumed { come_back(tab) }
    expect tab.texts(css(".clue")) == ["Pass 3: 32 mm left", "Pass 1: 15 mm left"]
    expect scores(tab) == [12, 0] and drawn(tab, ".band:first-child") == feathers
  }

  call(tab, second_secret)
  wait(5s)
  expect scores(tab) == [12, 0]
  wait(4s)
  expect scores(tab) == [15, -3] and tab.is_visible("Pass 3 was wrong, so it snagged at once.")
  tab.click("Back to the feathers")
  call(tab, adas_pattern)
  wait(9s)
  expect headline(tab) == "Perfect circles! Bo won 13 points, and Ada gained 5 for combing"
  expect scores(tab) == [15, 10] and tab.texts(css(".taker")) == ["Ada +10", "Bo +13", "Ada +5"]
}

test "the comber stops gaining when the prize stops falling" {
  set_time_limit(2m)
  tab = open_combed()
  for expected in [11, 12, 13, 14, 15, 16, 17, 18, 19, 20, 21, 21, 21] {
    sew_from_middle(tab, 1)
    expect scores(tab) == [expected, 0]
  }

  call(tab, adas_pattern)
  wait(9s)
  expect scores(tab) == [21, 4]
}

test "a rival waits for the pattern, and then turns and slots skip the comber" {
  set_time_limit(2m)
  tab = resume_game(taking_turns(["Ada", "Bo"], rivals: [:heron], won: 2))
  waiting = tab.stored(:local, "game")
  wait(1m)
  tab.click("Start combing")
  wait(1h)
  expect tab.stored(:local, "game") == waiting and tab.count(css(".banter, .needle")) == 0
  set_pattern(tab, ["Close wave down", "Wide zigzag left", "Wide pull down"])
  expect headline(tab) == "Heron’s turn" and scores(tab) == [10, 15, 0]
  lay(tab, "Wide wave down", 1)
  wait(4s)
  sew_from_middle(tab, 1)
  expect headline(tab) == "Heron’s turn" and tab.is_visible("Pass 1: 30 mm down, swaying")
  wait(4s)
  expect tab.texts(css(".ledger strong")) == ["Heron", "Ada", "Heron"]
  expect tab.texts(css(".draft h2")) == ["Ada’s recipe"]
    and tab.is_visible("Pass 1: Wide wave down")
  expect scores(tab) == [10, 18, 0]
}

test "a lone comber has chalk but no slots, and a rival combs what was dealt" {
  set_time_limit(2m)
  tab = resume_game(taking_turns(["Ada"], rivals: [:heron]))
  expect headline(tab) == "Ada’s turn to comb"
  set_pattern(tab, adas_pattern)
  tab.press_in(css(".hoop"), "enter")
  tab.click("Wide pull up")
  expect tab.count(css(".needle")) == 0 and tab.count(css(".track")) == 3
  while not tab.is_visible("Next round") {
    expect headline(tab).starts_with("Heron")
    expect tab.count(css(".draft, .slot")) == 0 and not tab.is_visible("Sew pass 1")
    wait(2s)
  }

  expect scores(tab).sum() == 25 and scores(tab)[0] > 10
  tab.click("Next round")
  expect comber(tab) == "Heron" and headline(tab) == "Ada’s turn"
  sew_from_middle(tab, 1)
  expect tab.texts(css(".clue")) == ["Pass 1: 30 mm left"]
  call(tab, ["Wide pull left", "Wide wave down", "Close wave left"])
  wait(9s)
  expect tab.texts(css(".gallery li:nth-child(3) .taker")) == ["Ada +14", "Heron +1"]
}

test "each round's comber is marked among the scores" {
  set_time_limit(2m)
  tables: List<(List<Text>, List<Rival>, List<Text>)> = [
    (["Ada", "Bo"], [], ["", "Ada", "Bo", "Ada", "Bo"]),
    (["Ada", "Bo", "Cy"], [], ["", "", "Bo", "Cy", "Ada"]),
    (["Ada"], [:wren, :heron, :magpie], ["", "Ada", "Wren", "Heron", "Magpie"]),
  ]

  (names, rivals, combers) = tables[each(0..3)]
  won = each(0..5)
  expect comber(resume_game(taking_turns(names, rivals: rivals, won: won))) == combers[won]
}

// All that can be read or heard, and how many elements there are apart from the ink.
fn all_but_ink(tab: BrowserTab) -> (Text, Int) {
  (tab.screen().lines()[1..].join("\n"), tab.count(css(":not(.satin *)")))
}

test "once a pattern is set, only its feathers tell it from another, even if a comb was running" {
  set_time_limit(2m)
  pages = [adas_pattern, second_secret].map(recipe => {
    tab = open_tray()
    lay_all(tab, recipe)
    tab.click(recipe[0])
    tab.hover(recipe[1])
    wait(1s)
    expect tab.count(css(".moving-comb")) > 0 and tab.count(css(".track")) > 0
    tab.press_in("Set this pattern", "enter")

    var seen = List<(Text, Int)>()
    for _ in 0..2 {
      expect shows_ink(tab, puzzle_of(:kingfisher).drops, recipe)
      expect tab.count(css(".moving-comb, .track, .slot.comb, [aria-pressed=true]")) == 0
      seen.push(all_but_ink(tab))
      wait(500ms)
    }

    for button in ["Menu", "Practice combing", "Kingfisher", "Menu", "Resume your game"] {
      tab.click(button)
      seen.push(all_but_ink(tab))
    }

    come_back(tab)
    seen.push(all_but_ink(tab))
    tab.close()
    seen
  })

  expect pages[0] == pages[1]
}

test "a pointer that the comber left on a comb chalks nothing until it's moved" {
  set_time_limit(2m)
  tab = open_tray()
  lay_all(tab, adas_pattern)
  tab.hover("Wide pull left")
  under_pointer = tab.bounding_box("Wide pull left")
  tab.press_in("Set this pattern", "enter")
  wait(1s)
  expect tab.bounding_box("Wide pull left") == under_pointer
  expect tab.count(css(".track")) == 0 and tab.is_focused(css(".prompt"))
  tab.hover("Close pull up")
  expect tab.count(css(".track")) == 7
}

test "practice leaves an unfinished game and its storage as they were" {
  set_time_limit(2m)
  tab = open_combed()
  sew_from_middle(tab, 1)
  lay(tab, "Wide pull up", 2)
  stored = tab.stored_keys(:local).map(key => tab.stored(:local, key))
  for button in ["Menu", "Practice combing", "Peacock"] { tab.click(button) }

  expect tab.count(css(".comb")) == 12 and tab.count(css(".slot")) == 4
  expect not tab.is_visible("Set this pattern") and not tab.is_visible("Call it!")
  lay_all(tab, ["Close pull down", "Fine wave down"])
  wait(3s)
  expect shows_ink(tab, practice_drops(), ["Close pull down", "Fine wave down"])
  expect tab.texts(css(".draft .aside")) == ["The ink is combed up to the first empty slot."]
  tab.click("Pass 1: Close pull down")
  expect shows_ink(tab, practice_drops(), [])
  tab.click("Fledgling")
  expect tab.count(css(".comb")) == 8 and tab.count(css(".slot:not(.comb)")) == 2
  expect tab.stored_keys(:local).map(key => tab.stored(:local, key)) == stored

  for button in ["Wide pull down", "Menu", "Resume your game", "Show Bo’s recipe"] {
    tab.click(button)
  }

  expect scores(tab) == [11, 0] and tab.texts(css(".clue")) == ["Pass 1: 15 mm left"]
  expect tab.is_visible("Pass 2: Wide pull up") and tab.count(css(".track")) == 0
}

test "the tray fits a small phone, in practice and at the fullest table" {
  set_time_limit(3m)
  tab = resume_game(taking_turns(["Wilhelmina W", "Bartholomew", "Cy", "Di"], won: 3))
  tab.resize(340, 640)
  for button in ["Start combing", "Menu", "Practice combing"] {
    tab.click(button)
    expect not tab.overflows_horizontally(css("html"))
    expect not tab.overflows_horizontally(css(".panel, .lobby"))
  }
}

test "nothing that's pressed at random breaks a game with combers" {
  set_time_limit(3m)
  tab = resume_game(taking_turns(["Ada"], rivals: [:wren]))
  lay_all(tab, adas_pattern)
  tab.run_random_steps(50)
}
