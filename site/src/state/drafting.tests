import random
import test_tabs { BrowserTab, css, wait }
import ../helpers {
  call, come_back, first_round_miss, headline, lay, open_game, resume_from_menu, second_tab,
  sew_from_middle, slots, turned_up,
}

with test_tabs

test "friends each keep their own recipe, through turns and a reload, until the round ends" {
  tab = open_game(["Ada", "Bo"])
  expect slots(tab) == "Ada’s recipe: empty, empty"
  lay(tab, "Wide pull down", 1)
  sew_from_middle(tab, 2)
  expect slots(tab) == "Bo’s recipe: empty, empty"
  lay(tab, "Close pull right", 2)
  sew_from_middle(tab, 1)
  expect turned_up(tab, "Ada") == "Ada’s recipe: Wide pull down, empty"

  come_back(tab)
  expect turned_up(tab, "Ada") == "Ada’s recipe: Wide pull down, empty"
  lay(tab, "Wide pull right", 2)
  tab.click("Call it!")
  wait(6s)
  expect headline(tab) == "Perfect circles! Ada won 8 points"
  tab.click("Next round")
  expect slots(tab) == "Bo’s recipe: empty, empty, empty"
  sew_from_middle(tab, 1)
  expect slots(tab) == "Ada’s recipe: empty, empty, empty"
}

test "a wrong call leaves its recipe as it was" {
  tab = open_game(["Ada", "Bo"])
  call(tab, first_round_miss)
  wait(6s)
  expect tab.texts(css(".score")) == ["-3", "0"]
  tab.click("Back to the feathers")
  expect slots(tab) == "Bo’s recipe: empty, empty"
  sew_from_middle(tab, 1)
  expect turned_up(tab, "Ada") == "Ada’s recipe: Close pull down, Wide pull right"

  // The slots don't change hands while she looks at the tangle.
  tab.click("Look again")
  tab.click("Back to the feathers")
  expect tab.is_enabled("Call it!")
}

test "the next person can work while a rival thinks, and that doesn't change its move" {
  played = [false, true].map(is_busy => {
    tab = open_game(["Ada", "Bo"], rivals: [:heron])
    lay(tab, "Wide pull down", 1)
    sew_from_middle(tab, 1)
    sew_from_middle(tab, 1)
    wait(2s)
    expect headline(tab) == "Heron’s turn" and tab.is_visible("Show Ada’s recipe")
    if is_busy {
      expect turned_up(tab, "Ada") == "Ada’s recipe: Wide pull down, empty"
      lay(tab, "Close pull right", 2)
      expect tab.is_disabled("Call it!")
    }

    wait(1500ms)
    expect headline(tab) == "Ada’s turn" and tab.is_visible("Show Ada’s recipe") != is_busy
    if is_busy {
      expect slots(tab) == "Ada’s recipe: Wide pull down, Close pull right"
    }

    game = tab.stored(:local, "game")
    tab.store(:local, "drafts", none)
    tab.close()
    game
  })

  expect played[0] == played[1]
}

test "a recipe that lies face down leaves the page the same, whatever is in it" {
  is_resumed = each(false, true)
  recipes: List<List<(Text, Int)>> = [
    [("Wide pull down", 1)],
    [("Close zigzag right", 2)],
    [("Wide pull down", 1), ("Close pull down", 2)],
    [("Wide pull down", 1), ("Wide pull right", 2)],
  ]

  pages = recipes.map(combs => {
    tab = open_game(["Ada", "Bo"])
    for (comb, pass) in combs { lay(tab, comb, pass) }

    tab.click(combs[0].0)
    if is_resumed {
      resume_from_menu(tab)
    } else {
      for _ in 0..2 { sew_from_middle(tab, 1) }
    }

    expect tab.is_visible("Show Ada’s recipe")
    expect tab.count(css(".draft:has(svg, .slot, .hopeless, [aria-label], [title])")) == 0
    page = (tab.screen().lines()[1..].join("\n"), tab.count(css("*")))
    tab.store(:local, "drafts", none)
    tab.close()
    page
  })

  expect pages.all(page => page == pages[0])
}

test "chalk works while the recipe is face down, and showing it keeps the keys nearby" {
  tab = open_game(["Ada", "Bo"])
  lay(tab, "Wide pull down", 1)
  for _ in 0..2 { sew_from_middle(tab, 1) }

  tab.click("Close pull down")
  expect tab.count(css(".track")) == 7 and tab.count(css(".ring")) == 2
  tab.press_in("Show Ada’s recipe", "enter")
  tab.press("tab")
  expect tab.is_focused("Pass 1: Wide pull down")
}

test "a new game begins with empty slots" {
  tab = open_game(["You"], rivals: [:wren, :heron])
  for _ in 0..2 {
    lay(tab, "Wide pull down", 1)
    tab.click("Menu")
    tab.click("Start a new game")
    expect slots(tab) == "Your recipe: empty, empty"
  }
}

test "a comb that's taken back stays out of the recipe, and isn't kept in the hand" {
  tab = open_game(["Ada"])
  lay(tab, "Wide pull down", 1)
  lay(tab, "Wide pull right", 2)
  tab.click("Pass 1: Wide pull down")
  come_back(tab)
  expect slots(tab) == "Your recipe: empty, Wide pull right"
  expect tab.attribute("Wide pull down", "aria-pressed") == "false"
}

test "a tab that has fallen behind saves no comb, and loses no move" {
  (ahead, behind) = (open_game(["Ada"]), second_tab())
  lay(ahead, "Wide pull down", 1)
  sew_from_middle(ahead, 1)
  lay(behind, "Close pull right", 2)
  for tab in [behind, ahead] {
    come_back(tab)
    expect tab.count(css(".thread")) == 1 and slots(tab) == "Your recipe: Wide pull down, empty"
  }
}

test "once another tab has begun a new game, laying saves nothing, even if this tab never heard" {
  tab = open_game(["Ada"])
  begun = `{"seed":45,"players":[{"name":"Ada"}]}`
  tab.store(:local, "game", begun, is_heard: each(true, false))
  lay(tab, "Wide pull down", 1)
  expect tab.stored(:local, "game") == begun and tab.stored(:local, "drafts") is none
}

test "a comb that's laid in one tab neither blocks another's move, nor is lost by it" {
  (one, other) = (open_game(["Ada", "Bo"]), second_tab())
  lay(one, "Wide pull down", 1)
  sew_from_middle(other, 1)
  lay(other, "Close pull right", 2)
  sew_from_middle(other, 1)
  expect turned_up(other, "Ada") == "Ada’s recipe: Wide pull down, empty"
}

test "pressing an empty slot with empty hands doesn't save over another tab's recipe" {
  (one, other) = (open_game(["Ada"]), second_tab())
  lay(one, "Wide pull down", 1)
  other.click("Pass 2: empty")
  come_back(other)
  expect slots(other) == "Your recipe: Wide pull down, empty"
}

test "a tab that never heard of a comb finds it on resuming" {
  tab = open_game(["Ada"])
  lay(tab, "Close pull down", 1)
  tab.store(
    :local,
    "drafts",
    tab.stored(:local, "drafts")?.replace("close", "wide"),
    is_heard: false,
  )
  resume_from_menu(tab)
  expect slots(tab) == "Your recipe: Wide pull down, empty"
}

test "recipes outlast turns and the menu in a browser that has stopped saving" {
  tab = open_game(["Ada", "Bo"])
  tab.set_storage_full(true)
  lay(tab, "Wide pull down", 1)
  sew_from_middle(tab, 1)
  lay(tab, "Close pull right", 2)
  resume_from_menu(tab)
  sew_from_middle(tab, 1)
  expect tab.count(css(".thread")) == 2
  expect turned_up(tab, "Ada") == "Ada’s recipe: Wide pull down, empty"
}

test "a saved comb that isn't on the rack is left out" {
  tab = open_game(["Ada"])
  lay(tab, "Close pull down", 1)
  lay(tab, "Wide pull right", 2)
  tab.store(:local, "drafts", tab.stored(:local, "drafts")?.replace("close", "fine"))
  come_back(tab)
  expect slots(tab) == "Your recipe: empty, Wide pull right"
}

const no_combs: List<Text> = ["empty", "empty"]

// What a tab should have in its slots, by the rules in README.md.
data Expected { threads: Int = 0, combs: List<Text> = no_combs, is_face_up: Bool = true }

test "however three friends lay, sew and come back in two tabs, each sees only their own recipe" {
  set_time_limit(3m)
  var rng = random.new(each(0..4))
  friends: List<Text> = ["Ada", "Bo", "Cy"]
  combs: List<Text> = ["Wide pull down", "Close pull down", "Wide pull right"]
  tabs = [open_game(friends), second_tab()]
  var expected = [Expected {}, Expected {}], recipes = List.filled(3, no_combs), threads = 0
  var which = 0
  for _ in 0..50 {
    if rng.below(5) == 0 { which = 1 - which }
    tab = tabs[which]
    edit shown = expected[which]
    (act, game) = (rng.below(8), tab.stored(:local, "game"))
    if act < 3 {
      // The tabs sew different passes, so one that's behind is always sent to the menu.
      if act == 0 { tab.reload() } else { sew_from_middle(tab, which + 1) }
      if act > 0 and shown.threads == threads {
        threads += 1
      } else {
        tab.click("Resume your game")
      }

      theirs = recipes[threads % 3]
      shown = Expected { threads, combs: theirs, is_face_up: theirs == no_combs }
    } else if shown.is_face_up {
      change_slot(tab, edit shown.combs, rng.below(2), combs[rng.below(3)])
      if shown.threads == threads { recipes[threads % 3] = shown.combs }
    } else {
      tab.click("Show {friends[shown.threads % 3]}’s recipe")
      shown.is_face_up = true
    }

    name = friends[shown.threads % 3]
    expect slots(tab)
      == "{name}’s recipe: {if shown.is_face_up { shown.combs.join(", ") } else { "" }}"
    expect headline(tab) == "{name}’s turn" and tab.count(css(".thread")) == shown.threads
    expect act < 3 or tab.stored(:local, "game") == game
  }
}

// Lays the comb in this step, or takes it back if it's there already.
fn change_slot(tab: BrowserTab, edit combs: List<Text>, step: Int, comb: Str) {
  is_there = combs[step] == comb
  if combs.find(comb) is some(from) { combs[from] = "empty" }
  if is_there {
    tab.click("Pass {step + 1}: {comb}")
    tab.click(comb)
  } else {
    lay(tab, comb, step + 1)
    combs[step] = comb
  }
}
