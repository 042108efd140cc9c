import test_tabs { BrowserTab, css }
import ../helpers { drawn, ends, lay, open_game, rounds_won, sew_from_middle }
import ../rules/point { Point }

with test_tabs

test "a comb's chalk shows each tooth's track, and which way it's drawn" {
  tab = open_game(["Ada"])
  tab.hover("Close pull right")
  expect tab.count(css(".track")) == 7
  expect ends(tab, ".track:first-child") == "-10000,-8400 to 10000,-8400"
  tab.hover("Wide zigzag down")
  expect tab.count(css(".track")) == 3
  expect ends(tab, ".track:first-child") == "-5600,10000 to -5600,-10000"
  tab.hover("Menu")
  expect tab.count(css(".track")) == 0
}

test "a wave's chalk swings as its teeth do, and its arrows point the way that they go" {
  tab = open_game(["Ada"], events: rounds_won(2))
  tab.hover("Wide wave down")

  // The first tooth's lane is at -5600. It swings 750 aside at 1800, and 740 at 200 from there.
  places = drawn(tab, ".track:first-child")
  expect places.has(Point { x: -4860, y: 2000 }) and places.has(Point { x: -6340, y: -2000 })
  expect tab.attribute(css(".tracks path:nth-child(4)"), "transform")
    == "translate(-6340 -1600) rotate(90)"
}

test "a comb's swatch shows the stripes drawn to points under its teeth" {
  ink = drawn(open_game(["Ada"]), `[aria-label="Wide pull down"] path:last-child`)
  expect ink.has(Point { y: 2900 }) and ink.has(Point { x: 2800, y: -100 })
}

test "chalk shows where a comb would have taken a thread's speck" {
  tab = open_game(["Ada"])
  sew_from_middle(tab, 1)
  tab.click("Wide pull down")
  expect ends(tab, ".forecast path") == ends(tab, ".floss")

  // The speck is 400 from a tooth of this comb, which would carry it 1100 + 2100 × (10 / 14)².
  tab.click("Close pull down")
  expect ends(tab, ".forecast path") == "-3200,-261 to -3200,1910"
  expect tab.attribute(css(".ring"), "cy") == "1910"
  tab.click("Close pull right")
  expect tab.count(css(".forecast")) == 0 and tab.is_visible("No thread runs this comb’s way yet.")
}

test "a comb that's picked up by the keys is chalked, wherever the pointer rests" {
  tab = open_game(["Ada"])
  tab.hover("Close pull right")
  tab.press_in("Wide pull down", "enter")
  expect tab.count(css(".track")) == 3
}

test "chalk doesn't linger after the rack has gone from under the pointer" {
  tab = open_game(["Ada"])
  lay(tab, "Close pull down", 1)
  lay(tab, "Wide pull right", 2)
  tab.hover("Close pull right")
  tab.press_in("Call it!", "enter")
  test_tabs.wait(6s)
  tab.press_in("Back to the feathers", "enter")
  expect tab.is_visible("Call it!") and tab.count(css(".track")) == 0
}

test "each comb on the rack says which way it's drawn" {
  expect open_game(["Ada"]).texts(css(".caption")) == [
    "Wide pull ↓", "Close pull ↓", "Wide zigzag ⇅", "Close zigzag ⇅",
    "Wide pull →", "Close pull →", "Wide zigzag ⇄", "Close zigzag ⇄",
  ]
}

fn beside_rack(tab: BrowserTab) -> Text {
  tab.texts(css(`[aria-label="The rack"] .aside`)).join("")
}

test "the rack's hint follows the comb in the hand, the threads and practice" {
  first_hint = "Pick up a comb to chalk its tracks on the hoop."
  tab = open_game(["Ada"])
  expect beside_rack(tab) == first_hint
  tab.click("Wide pull down")
  expect beside_rack(tab) == "No thread runs this comb’s way yet."
  sew_from_middle(tab, 1)
  expect tab.attribute("Wide pull down", "aria-pressed") == "true" and tab.count(css(".track")) == 3
  expect beside_rack(tab) == "A thread that fits ends in the middle of its ring."
  tab.click("Wide pull down")
  tab.hover("Menu")
  expect tab.count(css(".track")) == 0 and beside_rack(tab) == first_hint

  for button in ["Menu", "Practice combing", "Wide pull down"] { tab.click(button) }
  expect beside_rack(tab) == "Ink goes furthest under a tooth."
}
