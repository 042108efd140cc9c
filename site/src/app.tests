import test_tabs { BrowserTab, css, open_tab, wait }
import ./helpers {
  call, come_back, drawn, first_round_miss, first_secret, headline, last_secret, lay, open_game,
  puzzle_of, resume_from_menu, rounds_won, seed, sew_from_middle,
}
import ./rules/game { Game }
import ./rules/record { Event }

with test_tabs

// How far the first drop's drawn edge strays from its circle.
fn wobble(tab: BrowserTab) -> F64 {
  drop = Game(seed, 1).round.puzzle.drops[0]
  var most = 0.0
  for place in drawn(tab, ".band:first-child") {
    most = max(most, (place.distance(drop.center) - F64(drop.radius)).abs())
  }

  most
}

test "README.md's example goes as it says, whatever is dealt" {
  set_time_limit(2m)
  tab = open_tab("/")
  tab.set_frame_rate(1)
  for rival in ["Wren", "Heron"] { tab.click(rival) }

  for deal in 0..5 {
    tab.click("Start a new game")
    if deal > 0 { tab.click("Replace it") }
    expect tab.texts(css(".stakes")) == ["Round 1 of 5 · worth 10 points"]
    tab.click(css(".hoop"))
    tab.click("Sew pass 2")
    expect tab.count(css(".thread")) == 1 and tab.texts(css(".clue"))[0].starts_with("Pass 2: ")
    expect tab.texts(css(".stakes")) == ["Round 1 of 5 · worth 9 points"]
    for slot, comb in ["Wide pull ↓", "Close pull ↓"] {
      tab.click(css(".caption", text: comb))
      tab.click("Pass {slot + 1}: empty")
    }

    expect tab.is_visible("Passes 1 and 2 don’t cross, so this can’t win.")
    tab.click("Call it!")
    wait(10s)
    expect headline(tab) == "A tangle! You lost 3 points"
    for button in ["Back to the feathers", "Menu"] { tab.click(button) }
  }
}

test "the right call runs backward, last pass first, into circles, and only then scores" {
  tab = open_game(["Ada", "Bo"])
  sew_from_middle(tab, 1)
  expect wobble(tab) > 1000.0
  call(tab, first_secret)
  wait(1500ms)
  expect tab.name_of(css(".replay [aria-current=true]")) == "Wide pull right"
  expect tab.count(css(".moving-comb")) == 1
  expect headline(tab) == "Bo called a recipe" and tab.texts(css(".score")) == ["0", "0"]

  wait(5s)
  expect wobble(tab) < 1.0 and tab.count(css(".strand")) == 0
  expect headline(tab) == "Perfect circles! Bo won 9 points"
  expect tab.texts(css(".score")) == ["0", "9"] and tab.texts(css(".taker")) == ["Bo +9"]
  tab.click("Next round")
  expect tab.texts(css(".stakes")) == ["Round 2 of 5 · worth 15 points"]
  expect tab.count(css(".thread")) == 0 and tab.count(css(".slot.comb")) == 0
}

test "a wrong call tangles, costs three points and shows the table where it snagged" {
  tab = open_game(["Ada", "Bo"])
  feathered = wobble(tab)
  call(tab, first_round_miss)
  wait(6s)
  tangled = wobble(tab)
  expect tangled > 400.0 and tangled != feathered and tab.count(css(".strand")) > 0
  expect headline(tab) == "A tangle! Ada lost 3 points" and tab.texts(css(".score")) == ["-3", "0"]
  expect tab.texts(css(".verdict")) == ["Pass 1 snagged", "Pass 2 lifted"]

  tab.click("Back to the feathers")
  expect headline(tab) == "Bo’s turn" and wobble(tab) == feathered
  expect tab.texts(css(".clue"))
    == ["Called close pull down, wide pull right. Pass 2 lifted cleanly, but pass 1 was wrong."]
  tab.click("Look again")
  expect wobble(tab) == tangled and tab.texts(css(".score")) == ["-3", "0"]
}

test "an earlier tangle is shown again with its own caller, call and verdicts" {
  secret = puzzle_of(:kingfisher).secret
  misses = [[secret[1], secret[0], secret[2]], secret.reversed()]
  events = rounds_won(1) + misses.map(miss => Event.played(:call(miss)))
  tab = open_game(["Ada", "Bo", "Cy"], events: events)
  tab.click(css(".ledger .seat-1 button"))
  expect headline(tab) == "A tangle! Bo lost 3 points"
  expect tab.texts(css(".replay .caption")) == ["Wide pull ←", "Close pull ↑", "Wide zigzag ⇅"]
  expect tab.texts(css(".verdict")) == ["Pass 1", "Pass 2 snagged", "Pass 3 lifted"]

  tab.click(css(".ledger .seat-2 button"))
  expect headline(tab) == "A tangle! Cy lost 3 points"
  expect tab.texts(css(".replay .caption")) == ["Wide zigzag ⇅", "Wide pull ←", "Close pull ↑"]
  expect tab.texts(css(".verdict")) == ["Pass 1", "Pass 2", "Pass 3 snagged"]
}

test "half a recipe can't be called" {
  tab = open_game(["Ada"])
  lay(tab, "Wide pull right", 2)
  expect tab.is_disabled("Call it!")
  lay(tab, "Wide pull down", 1)
  expect tab.is_enabled("Call it!")
}

test "leaving in the middle of a call neither takes it back nor counts it twice" {
  tab = open_game(["Ada", "Bo"])
  call(tab, first_round_miss)
  wait(1s)
  if each(true, false) { come_back(tab) } else { resume_from_menu(tab) }
  wait(6s)
  expect headline(tab) == "Bo’s turn" and tab.texts(css(".score")) == ["-3", "0"]
}

test "the slider combs the circles back into feathers" {
  tab = open_game(["Ada"])
  feathered = wobble(tab)
  call(tab, first_secret)
  wait(6s)

  // A fiftieth of the first pass moves no speck more than 64.
  tab.type("Run the combs by hand", "1980")
  wait(1s)
  expect 10.0 < wobble(tab) < 66.0
  tab.type("Run the combs by hand", "0")
  wait(1s)
  expect wobble(tab) == feathered
}

test "a tangle's loose threads show only at the slider's end, and sliding changes no verdict" {
  tab = open_game(["Ada", "Bo"])
  call(tab, first_round_miss)
  wait(6s)
  expect tab.texts(css(".replay h2")) == ["The call"] and tab.count(css(".strand")) == 9
  for (progress, strands) in [(1000, 0), (2000, 9)] {
    tab.type("Run the combs by hand", "{progress}")
    wait(1s)
    expect tab.count(css(".strand")) == strands and tab.texts(css(".score")) == ["-3", "0"]
    expect tab.texts(css(".verdict")) == ["Pass 1 snagged", "Pass 2 lifted"]
  }
}

test "the right call's cards are the recipe, and have no verdicts" {
  tab = open_game(["Ada", "Bo"])
  call(tab, first_secret)
  wait(6s)
  expect tab.is_visible("Every speck is back in its drop.")
  expect tab.texts(css(".replay h2")) == ["The recipe"]
  expect tab.texts(css(".verdict")) == ["Pass 1", "Pass 2"]
}

test "the last round ends the game, and another can begin" {
  set_time_limit(2m)
  tab = open_game(["Ada", "Bo"], events: rounds_won(4))
  tab.set_reduced_motion(true)
  call(tab, last_secret)
  wait(6s)
  expect tab.texts(css(".score")) == ["45", "35"]
  expect tab.is_visible("Ada won the game, with 45 points.")
  expect tab.texts(css(".taker")) == ["Ada +10", "Bo +15", "Ada +15", "Bo +20", "Ada +20"]
  tab.click("Play again")
  expect tab.texts(css(".score")) == ["0", "0"] and headline(tab) == "Ada’s turn"
}

test "the fullest table and rack fit a small phone, with the heading clear of the hoop" {
  set_time_limit(2m)
  tab = open_game(["Wilhelmina W", "Bartholomew", "Cy", "Di"], events: rounds_won(3))
  tab.resize(340, 640)
  resume_from_menu(tab)
  wait(1s)
  expect not tab.overflows_horizontally(css("html"))
    and not tab.overflows_horizontally(css(".panel"))
  hoop = tab.bounding_box(css(".hoop"))
  expect tab.bounding_box(css("h1")).y >= hoop.y + hoop.height
}

test "the tablecloth reaches the bottom of the window, in a game and in the lobby" {
  set_time_limit(2m)
  tab = open_game(["Ada"])
  for button in ["Menu", "Resume your game"] {
    tab.click(button)
    for (width, height) in [(1280, 800), (1024, 1366), (820, 1180)] {
      tab.resize(width, height)
      expect tab.bounding_box(css(".worktable")).height >= F64(height)
    }
  }
}
