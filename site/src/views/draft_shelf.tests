import test_tabs { BrowserTab, css }
import ../helpers { come_back, lay, open_game, rounds_won, sew_from_middle, slots }

with test_tabs

test "a comb can be laid, moved, replaced and taken back" {
  tab = open_game(["Ada"])
  lay(tab, "Wide pull down", 1)
  lay(tab, "Wide pull down", 2)
  expect slots(tab) == "Your recipe: empty, Wide pull down"
  lay(tab, "Close pull right", 2)
  tab.click("Pass 2: Close pull right")
  expect slots(tab) == "Your recipe: empty, empty"
  expect tab.attribute("Close pull right", "aria-pressed") == "true"
}

test "a lone player's draft outlasts a turn, but a friend doesn't inherit it" {
  has_friend = each(false, true)
  tab = if has_friend { open_game(["Ada", "Bo"]) } else { open_game(["Ada"]) }
  lay(tab, "Wide pull down", 1)
  sew_from_middle(tab, 2)
  expect slots(tab)
    == if has_friend { "Bo’s recipe: empty, empty" } else { "Your recipe: Wide pull down, empty" }
}

const plain_hint = "Each pass crosses the last, and none repeats."

fn beside_recipe(tab: BrowserTab) -> Text { tab.texts(css(".draft .aside")).join("") }

test "neighbors that run the same way bring a warning, but can still be called" {
  tab = open_game(["Ada"])
  lay(tab, "Wide pull down", 1)
  lay(tab, "Close pull down", 2)
  expect beside_recipe(tab) == "Passes 1 and 2 don’t cross, so this can’t win."
  come_back(tab)
  expect slots(tab) == "Your recipe: Wide pull down, Close pull down"
  expect beside_recipe(tab) == "Passes 1 and 2 don’t cross, so this can’t win."
  tab.click("Call it!")
  test_tabs.wait(6s)
  expect tab.texts(css(".score")) == ["-3"]
}

test "the warning names the first such pair, and only of neighbors" {
  tab = open_game(["Ada"], events: rounds_won(1))
  lay(tab, "Wide pull up", 1)
  lay(tab, "Close pull up", 3)
  expect beside_recipe(tab) == plain_hint
  lay(tab, "Wide zigzag up", 2)
  expect beside_recipe(tab) == "Passes 1 and 2 don’t cross, so this can’t win."
  lay(tab, "Wide pull left", 1)
  expect beside_recipe(tab) == "Passes 2 and 3 don’t cross, so this can’t win."

  // The recipe needn't be whole.
  tab.click("Pass 1: Wide pull left")
  expect beside_recipe(tab) == "Passes 2 and 3 don’t cross, so this can’t win."
  tab.click("Pass 2: Wide zigzag up")
  expect beside_recipe(tab) == plain_hint
}
