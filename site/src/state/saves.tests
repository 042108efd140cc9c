import test_tabs { BrowserTab, css, open_tab, wait }
import ../helpers {
  call, come_back, lay, open_game, puzzle_of, second_tab, sew_from_middle, slots, stored_game,
  turned_up,
}
import ../rules/levels { Level }

with test_tabs

const refusal = "Another tab has played since, so that move wasn’t made."

fn while_full(tab: BrowserTab, steps: fn()) {
  tab.set_storage_full(true)
  steps()
  tab.set_storage_full(false)
}

fn resume_from_menu(tab: BrowserTab) {
  tab.click("Menu")
  tab.click("Resume your game")
}

fn win_round(tab: BrowserTab, level: Level) {
  tab.set_frame_rate(1)
  call(tab, puzzle_of(level).secret.map(pass => pass.label()))
  wait(15s)
  tab.click("Next round")
}

fn lobby_for_one() -> BrowserTab {
  tab = open_tab("/")
  tab.click("Wren")
  tab.click("Heron")
  tab
}

test "a tab whose move wasn't saved gives way to another that has played on" {
  set_time_limit(2m)
  failed = open_game(["Ada"])
  while_full(failed, () => sew_from_middle(failed, 1))
  other = second_tab()
  win_round(other, :fledgling)
  win_round(other, :kingfisher)
  if each(true, false) {
    sew_from_middle(failed, 2)
    expect failed.is_visible(refusal)
  } else {
    failed.click("Menu")
  }

  failed.click("Resume your game")
  come_back(other)
  for tab in [failed, other] {
    expect tab.texts(css(".stakes")) == ["Round 3 of 5 · worth 15 points"]
    expect tab.texts(css(".score")) == ["25"]
  }
}

test "if no other tab has played, the next move saves those that weren't saved" {
  tab = open_game(["Ada"])
  while_full(tab, () => sew_from_middle(tab, 1))
  sew_from_middle(tab, 2)
  come_back(tab)
  expect tab.texts(css(".clue")) == ["Pass 2: 32 mm right", "Pass 1: 3 mm down"]
}

test "a tab whose new game wasn't saved doesn't replace another's unasked" {
  failed = lobby_for_one()
  while_full(failed, () => failed.click("Start a new game"))
  other = lobby_for_one()
  other.click("Start a new game")
  sew_from_middle(other, 1)
  played = stored_game(other)
  if each(true, false) {
    failed.click("Menu")
    failed.click("Start a new game")
    expect failed.is_visible("Replace your unfinished game?")
    failed.click("Keep it")
  } else {
    sew_from_middle(failed, 1)
    expect failed.is_visible(refusal)
  }

  expect stored_game(other) == played
}

test "a game that's replaced while storage is full gives way at the new one's first saved move" {
  set_time_limit(2m)
  sew_from_middle(open_game(["Ada"]), 1)
  tab = lobby_for_one()
  while_full(tab, () => {
    tab.click("Start a new game")
    tab.click("Replace it")
    sew_from_middle(tab, 2)
  })

  sew_from_middle(tab, 1)
  come_back(tab)
  expect tab.texts(css(".name")) == ["You"] and tab.texts(css(".number text")) == ["2", "1"]
}

test "a tab whose comb wasn't saved resumes with the recipes of another that has played" {
  failed = open_game(["Ada", "Bo"])
  while_full(failed, () => lay(failed, "Wide pull down", 1))
  other = second_tab()
  sew_from_middle(other, 1)
  lay(other, "Close pull right", 2)
  resume_from_menu(failed)
  expect turned_up(failed, "Bo") == "Bo’s recipe: empty, Close pull right"
  sew_from_middle(failed, 1)
  expect slots(failed) == "Ada’s recipe: empty, empty"
}
