import test_tabs { BrowserTab, css, open_tab, wait }
import ../helpers {
  come_back, drawn, headline, open_game, puzzle_of, resume_game, rounds_won, taking_turns,
  win_round,
}

with test_tabs

test "a game starts with you, Wren and Heron" {
  tab = open_tab("/")
  tab.click("Start a new game")
  expect tab.texts(css(".name")) == ["You", "Wren", "Heron"]
  expect tab.texts(css(".score")) == ["0", "0", "0"]
  expect tab.texts(css(".stakes")) == ["Round 1 of 5 · worth 10 points"]
}

test "friends and rivals share four seats" {
  tab = open_tab("/")
  tab.click("Add a friend")
  expect tab.is_disabled("Add a friend") and tab.is_disabled("Magpie")
  tab.click("Wren")
  tab.click("Add a friend")
  tab.type("Name of marbler 2", "Bo")
  tab.type("Name of marbler 3", " Cy ")
  tab.click("Remove marbler 2")
  tab.click("Magpie")
  tab.click("Start a new game")
  expect tab.texts(css(".name")) == ["Marbler 1", "Cy", "Heron", "Magpie"]
}

test "a game can be resumed after a reload, with the same pattern" {
  tab = open_tab("/")
  expect not tab.is_visible("Resume your game")
  tab.click("Start a new game")
  first_band = tab.attribute(css(".satin .band:first-child"), "d")
  come_back(tab)
  expect first_band is not none
    and tab.attribute(css(".satin .band:first-child"), "d") == first_band
}

test "each new game has a new pattern" {
  tab = open_tab("/")
  tab.click("Start a new game")
  first_band = drawn(tab, ".satin .band:first-child")
  tab.click("Menu")
  tab.click("Start a new game")
  expect drawn(tab, ".satin .band:first-child") != first_band
}

test "an unfinished game is replaced only once the player has agreed" {
  tab = open_game(["Ada"], events: rounds_won(3))
  unfinished = tab.stored(:local, "game")
  tab.reload()
  tab.press_in("Name of marbler 1", "enter")
  expect tab.stored(:local, "game") == unfinished
  tab.click("Keep it")
  expect tab.stored(:local, "game") == unfinished

  tab.click("Start a new game")
  tab.click("Replace it")
  expect tab.texts(css(".name")) == ["You", "Wren", "Heron"]
}

test "starting a game in the middle of the demonstration leaves the ink at rest" {
  tab = open_tab("/")
  tab.set_frame_rate(4)
  wait(5500ms)
  expect tab.count(css(".moving-comb")) == 1
  tab.click("Start a new game")
  wait(1s)
  expect tab.count(css(".moving-comb")) == 0 and tab.count(css(".satin")) == 1
}

test "taking turns to comb is off at first, and needs a second seat" {
  set_time_limit(2m)
  tab = open_tab("/")
  (is_wanted, is_left_alone) = (each(false, true), each(false, true))
  if is_wanted { tab.click("Take turns to comb") }
  tab.click("Wren")
  if is_left_alone { tab.click("Heron") }
  is_on = is_wanted and not is_left_alone
  expect tab.is_checked("Take turns to comb") == is_on
  expect tab.is_disabled("Take turns to comb") == is_left_alone
  tab.click("Start a new game")
  win_round(tab)
  expect tab.is_visible("Comber") == is_on and tab.is_visible("Your turn to comb") == is_on
}

test "the last win gives the comber's gain, and playing again still takes turns" {
  set_time_limit(2m)
  var saved = taking_turns(["Ada"], rivals: [:heron], won: 4)
  saved.events.push(:played(:call(puzzle_of(:peacock).secret)))
  tab = resume_game(saved)
  expect tab.is_visible(
    "Perfect circles! Ada won 20 points, and Heron gained 0 for combing in the last round."
  )
  tab.click("Play again")
  win_round(tab)
  expect headline(tab) == "Ada’s turn to comb"
}
