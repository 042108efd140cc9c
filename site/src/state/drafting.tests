import test_tabs { css, wait }
import ../helpers {
  call, come_back, first_round_miss, headline, lay, open_game, resume_from_menu, sew_from_middle,
  slots, turned_up,
}

with test_tabs

test "friends each keep their own recipe, through turns and a reload, until the round ends" {
  tab = open_game(["Ada", "Bo"])
  expect slots(tab) == "Ada’s recipe: empty, empty"
  lay(tab, "Wide pull down", 1)
  sew_from_middle(tab, 2)
  expect slots(tab) == "Bo’s recipe: empty, empty"
  lay(tab, "Close pull right", 2)
  sew_from_middle(tab, 1)
  expect turned_up(tab, "Ada") == "Ada’s recipe: Wide pull down, empty"

  come_back(tab)
  expect turned_up(tab, "Ada") == "Ada’s recipe: Wide pull down, empty"
  lay(tab, "Wide pull right", 2)
  tab.click("Call it!")
  wait(6s)
  expect headline(tab) == "Perfect circles! Ada won 8 points"
  tab.click("Next round")
  expect slots(tab) == "Bo’s recipe: empty, empty, empty"
  sew_from_middle(tab, 1)
  expect slots(tab) == "Ada’s recipe: empty, empty, empty"
}

test "a wrong call leaves its recipe as it was" {
  tab = open_game(["Ada", "Bo"])
  call(tab, first_round_miss)
  wait(6s)
  expect tab.texts(css(".score")) == ["-3", "0"]
  tab.click("Back to the feathers")
  expect slots(tab) == "Bo’s recipe: empty, empty"
  sew_from_middle(tab, 1)
  expect turned_up(tab, "Ada") == "Ada’s recipe: Close pull down, Wide pull right"

  // The slots don't change hands while she looks at the tangle.
  tab.click("Look again")
  tab.click("Back to the feathers")
  expect tab.is_enabled("Call it!")
}

test "the next person can work while a rival thinks, and that doesn't change its move" {
  played = [false, true].map(is_busy => {
    tab = open_game(["Ada", "Bo"], rivals: [:heron])
    lay(tab, "Wide pull down", 1)
    sew_from_middle(tab, 1)
    sew_from_middle(tab, 1)
    wait(2s)
    expect headline(tab) == "Heron’s turn" and tab.is_visible("Show Ada’s recipe")
    if is_busy {
      expect turned_up(tab, "Ada") == "Ada’s recipe: Wide pull down, empty"
      lay(tab, "Close pull right", 2)
      expect tab.is_disabled("Call it!")
    }

    wait(1500ms)
    expect headline(tab) == "Ada’s turn" and tab.is_visible("Show Ada’s recipe") != is_busy
    if is_busy {
      expect slots(tab) == "Ada’s recipe: Wide pull down, Close pull right"
    }

    game = tab.stored(:local, "game")
    tab.store(:local, "drafts", none)
    tab.close()
    game
  })

  expect played[0] == played[1]
}

test "a recipe that lies face down leaves the page the same, whatever is in it" {
  is_resumed = each(false, true)
  recipes: List<List<(Text, Int)>> = [
    [("Wide pull down", 1)],
    [("Close zigzag right", 2)],
    [("Wide pull down", 1), ("Close pull down", 2)],
    [("Wide pull down", 1), ("Wide pull right", 2)],
  ]

  pages = recipes.map(combs => {
    tab = open_game(["Ada", "Bo"])
    for (comb, pass) in combs { lay(tab, comb, pass) }

    tab.click(combs[0].0)
    if is_resumed {
      resume_from_menu(tab)
    } else {
      for _ in 0..2 { sew_from_middle(tab, 1) }
    }

    expect tab.is_visible("Show Ada’s recipe")
    expect tab.count(css(".draft:has(svg, .slot, .hopeless, [aria-label], [title])")) == 0
    page = (tab.screen().lines()[1..].join("\n"), tab.count(css("*")))
    tab.store(:local, "drafts", none)
    tab.close()
    page
  })

  expect pages.all(page => page == pages[0])
}

test "chalk works while the recipe is face down, and showing it keeps the keys nearby" {
  tab = open_game(["Ada", "Bo"])
  lay(tab, "Wide pull down", 1)
  for _ in 0..2 { sew_from_middle(tab, 1) }

  tab.click("Close pull down")
  expect tab.count(css(".track")) == 7 and tab.count(css(".ring")) == 2
  tab.press_in("Show Ada’s recipe", "enter")
  tab.press("tab")
  expect tab.is_focused("Pass 1: Wide pull down")
}

test "a new game begins with empty slots" {
  tab = open_game(["You"], rivals: [:wren, :heron])
  for _ in 0..2 {
    lay(tab, "Wide pull down", 1)
    tab.click("Menu")
    tab.click("Start a new game")
    expect slots(tab) == "Your recipe: empty, empty"
  }
}

test "a comb that's taken back stays out of the recipe, and isn't kept in the hand" {
  tab = open_game(["Ada"])
  lay(tab, "Wide pull down", 1)
  lay(tab, "Wide pull right", 2)
  tab.click("Pass 1: Wide pull down")
  come_back(tab)
  expect slots(tab) == "Your recipe: empty, Wide pull right"
  expect tab.attribute("Wide pull down", "aria-pressed") == "false"
}
