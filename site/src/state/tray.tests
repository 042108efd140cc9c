import test_tabs { BrowserTab, css, open_tab, wait }
import ../helpers { lay, lay_all, shows_ink }
import ../picture/silks
import ../rules/game { Game }

with test_tabs

fn open_practice() -> BrowserTab {
  tab = open_tab("/")
  tab.set_frame_rate(4)
  tab.click("Practice combing")
  tab
}

fn shows(tab: BrowserTab, recipe: [Text]) -> Bool { shows_ink(tab, practice_drops(), recipe) }

test "the ink is combed by the slots in order, up to the first empty one" {
  tab = open_practice()
  tab.click("Kingfisher")
  lay(tab, "Wide pull left", 3)
  expect shows(tab, []) and tab.name_of(css(".hoop")) == "Round drops of ink"
  lay(tab, "Close zigzag left", 1)
  expect shows(tab, ["Close zigzag left"]) and not shows(tab, [])
  lay(tab, "Wide pull up", 2)
  expect shows(tab, ["Close zigzag left", "Wide pull up", "Wide pull left"])
  expect tab.name_of(css(".hoop")) == "Ink combed by 3 passes"

  // There's only one of each comb, so this leaves a gap.
  lay(tab, "Wide pull up", 1)
  expect shows(tab, ["Wide pull up"])
  expect tab.stored_keys(:local).is_empty()
}

test "each round can be practiced with its own rack, slots and silks, and starts empty-handed" {
  tab = open_practice()
  for chosen in Level.all.reversed() {
    tab.click(chosen.title)
    combs = chosen.rack().map(pass => pass.label())
    expect combs.all(comb => tab.is_visible(comb)) and tab.count(css(".comb")) == combs.size
    expect tab.count(css(".slot")) == chosen.passes and tab.count(css(".inviting, .track")) == 0
    silk = silks.for_level(chosen)[practice_drops()[0].silks[0]]
    expect tab.attribute(css(".band:first-child"), "fill")?.starts_with("hsl({silk.hue} ") == true

    lay(tab, combs[0], 2)
    tab.click(combs[1])
    expect tab.count(css(".track")) > 0
  }
}

test "practice starts afresh, even in the middle of the menu's demonstration" {
  tab = open_practice()
  lay_all(tab, ["Wide pull down", "Wide pull right"])
  tab.click("Menu")
  wait(5500ms)
  expect tab.count(css(".moving-comb")) == 1
  tab.click("Practice combing")
  wait(1s)
  expect shows(tab, []) and tab.count(css(".moving-comb, .slot.comb")) == 0
}

test "no round deals any of the practice drops" {
  var played = Game(each(0..10), 1)
  practiced = practice_drops()
  for _ in Level.all {
    expect not played.round.puzzle.drops.any(drop => practiced.has(drop))
    expect played.play(:call(played.round.puzzle.secret))
    _ = played.next_round()
  }
}
