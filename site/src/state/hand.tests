import test_tabs { BrowserTab, css, open_tab, wait }
import ../helpers { come_back, headline, lay, open_game, sew_from_middle }

with test_tabs

// The heading, and what a screen reader finds in each slot.
fn slots(tab: BrowserTab) -> Text {
  names =
    List.filled_by(tab.count(css(".slot")), step => tab.name_of(css(".slot:nth-child({step + 1})")))
  combs = names.filter_map(name => name.cut_text(": ").1).join(", ")
  "{tab.texts(css(".draft h2")).join("")}: {combs}"
}

fn second_tab() -> BrowserTab {
  tab = open_tab("/")
  tab.click("Resume your game")
  tab
}

test "friends each keep their own recipe, through turns and a reload, until the round ends" {
  tab = open_game(["Ada", "Bo"])
  expect slots(tab) == "Ada’s recipe: empty, empty"
  lay(tab, "Wide pull down", 1)
  sew_from_middle(tab, 2)
  expect slots(tab) == "Bo’s recipe: empty, empty"
  lay(tab, "Close pull right", 2)
  sew_from_middle(tab, 1)
  expect slots(tab) == "Ada’s recipe: Wide pull down, empty"

  come_back(tab)
  expect slots(tab) == "Ada’s recipe: Wide pull down, empty"
  lay(tab, "Wide pull right", 2)
  tab.click("Call it!")
  wait(6s)
  expect headline(tab) == "Perfect circles! Ada won 8 points"
  tab.click("Next round")
  expect slots(tab) == "Bo’s recipe: empty, empty, empty"
  sew_from_middle(tab, 1)
  expect slots(tab) == "Ada’s recipe: empty, empty, empty"
}

test "a new game begins with empty slots" {
  tab = open_game(["You"], rivals: [:wren, :heron])
  for _ in 0..2 {
    lay(tab, "Wide pull down", 1)
    tab.click("Menu")
    tab.click("Start a new game")
    expect slots(tab) == "Your recipe: empty, empty"
  }
}

test "a comb that's taken back stays out of the recipe, and isn't kept in the hand" {
  tab = open_game(["Ada"])
  lay(tab, "Wide pull down", 1)
  lay(tab, "Wide pull right", 2)
  tab.click("Pass 1: Wide pull down")
  come_back(tab)
  expect slots(tab) == "Your recipe: empty, Wide pull right"
  expect tab.attribute("Wide pull down", "aria-pressed") == "false"
}

test "a tab that has fallen behind saves no comb, and loses no move" {
  (ahead, behind) = (open_game(["Ada"]), second_tab())
  lay(ahead, "Wide pull down", 1)
  sew_from_middle(ahead, 1)
  lay(behind, "Close pull right", 2)
  for tab in [behind, ahead] {
    come_back(tab)
    expect tab.count(css(".thread")) == 1 and slots(tab) == "Your recipe: Wide pull down, empty"
  }
}

test "once another tab has begun a new game, laying saves nothing, even if this tab never heard" {
  tab = open_game(["Ada"])
  begun = `{"seed":45,"players":[{"name":"Ada"}]}`
  tab.store(:local, "game", begun, is_heard: each(true, false))
  lay(tab, "Wide pull down", 1)
  expect tab.stored(:local, "game") == begun and tab.stored(:local, "drafts") is none
}

test "a comb that's laid in one tab neither blocks another's move, nor is lost by it" {
  (one, other) = (open_game(["Ada", "Bo"]), second_tab())
  lay(one, "Wide pull down", 1)
  sew_from_middle(other, 1)
  lay(other, "Close pull right", 2)
  sew_from_middle(other, 1)
  expect slots(other) == "Ada’s recipe: Wide pull down, empty"
}

test "recipes outlast turns and the menu in a browser that has stopped saving" {
  tab = open_game(["Ada", "Bo"])
  tab.set_storage_full(true)
  lay(tab, "Wide pull down", 1)
  sew_from_middle(tab, 1)
  lay(tab, "Close pull right", 2)
  tab.click("Menu")
  tab.click("Resume your game")
  sew_from_middle(tab, 1)
  expect tab.count(css(".thread")) == 2
  expect slots(tab) == "Ada’s recipe: Wide pull down, empty"
}

test "a saved comb that isn't on the rack is left out" {
  tab = open_game(["Ada"])
  lay(tab, "Close pull down", 1)
  lay(tab, "Wide pull right", 2)
  tab.store(:local, "drafts", tab.stored(:local, "drafts")?.replace("close", "fine"))
  come_back(tab)
  expect slots(tab) == "Your recipe: empty, Wide pull right"
}
