import test_tabs { BrowserTab, css, open_tab, wait }
import ../helpers { drawn, labels_of, lay, lay_all, passes_of, shows_ink }
import ../picture/silks
import ../rules/combs { uncomb, whole }
import ../rules/game { Game }
import ../views/frame { extent }

with test_tabs

fn open_practice() -> BrowserTab {
  tab = open_tab("/")
  tab.set_frame_rate(4)
  tab.click("Practice combing")
  tab
}

fn shows(tab: BrowserTab, recipe: [Text]) -> Bool { shows_ink(tab, practice_drops(), recipe) }

test "the ink is combed by the slots in order, up to the first empty one" {
  tab = open_practice()
  tab.click("Kingfisher")
  lay(tab, "Wide pull left", 3)
  expect shows(tab, []) and tab.name_of(css(".hoop")) == "Round drops of ink"
  lay(tab, "Close zigzag left", 1)
  wait(3s)
  expect shows(tab, ["Close zigzag left"]) and not shows(tab, [])
  lay(tab, "Wide pull up", 2)
  wait(6s)
  expect shows(tab, ["Close zigzag left", "Wide pull up", "Wide pull left"])
  expect tab.name_of(css(".hoop")) == "Ink combed by 3 passes"

  // There's only one of each comb, so this leaves a gap.
  lay(tab, "Wide pull up", 1)
  expect shows(tab, ["Wide pull up"])
  expect tab.stored_keys(:local).is_empty()
}

test "a comb that's next in line runs forward with the ink, and one that was waiting follows it" {
  tab = open_practice()
  tab.click("Peacock")
  recipe: List<Text> = ["Wide zigzag right", "Wide wave down", "Close pull right"]
  for pass in [1, 3, 2] { lay(tab, recipe[pass - 1], pass) }

  (passes, drop) = (passes_of(recipe), practice_drops()[0])
  var seen = List<(Int, Int)>()
  for _ in 0..22 {
    wait(250ms)
    if tab.count(css(".moving-comb")) == 0 { continue }
    spine = drawn(tab, ".spine")
    (step, along) = if spine[0].y == spine[1].y { (1, spine[0].y) } else { (2, spine[0].x) }
    to_go = ((extent - along) * whole).ceil_div(2 * extent)
    for place in drawn(tab, ".flowing path:first-child") {
      home = uncomb(passes[..step + 1], passes[step].slide(place, to_go))
      expect home.distance(drop.center).is_near(F64(drop.radius), 1.0)
    }

    seen.push((step, along))
  }

  expect seen == seen.sorted() and [1, 2].all(step => seen.count(frame => frame.0 == step) >= 5)
  expect shows(tab, recipe)
}

test "with motion reduced, the ink is combed at once" {
  set_time_limit(2m)
  tab = open_practice()
  tab.set_reduced_motion(true)
  lay(tab, "Wide pull down", 1)
  expect shows(tab, ["Wide pull down"])
}

test "a running comb stops if it's taken back or replaced, or the round is changed" {
  tab = open_practice()
  tab.click("Kingfisher")
  lay(tab, "Wide pull up", 1)
  wait(1s)
  lay(tab, "Close pull up", 3)
  expect tab.count(css(".moving-comb")) == 1

  press = each("Pass 1: Wide pull up", "Fledgling", "Wide pull left")
  left: List<Text> = if press == "Wide pull left" { [press] } else { [] }
  if left.is_empty() { tab.click(press) } else { lay(tab, press, 1) }
  for _ in 0..2 {
    expect shows(tab, left) and tab.count(css(".moving-comb")) == 0
    wait(500ms)
  }
}

test "each round can be practiced with its own rack, slots and silks, and starts empty-handed" {
  tab = open_practice()
  for chosen in Level.all.reversed() {
    tab.click(chosen.title)
    combs = labels_of(chosen.rack())
    expect combs.all(comb => tab.is_visible(comb)) and tab.count(css(".comb")) == combs.size
    expect tab.count(css(".slot")) == chosen.passes and tab.count(css(".inviting, .track")) == 0
    silk = silks.for_level(chosen)[practice_drops()[0].silks[0]]
    expect tab.attribute(css(".band:first-child"), "fill")?.starts_with("hsl({silk.hue} ") == true

    lay(tab, combs[0], 2)
    tab.click(combs[1])
    expect tab.count(css(".track")) > 0
  }
}

test "chalk doesn't linger when a change of round takes a comb from under the pointer" {
  tab = open_practice()
  tab.hover("Wide pull down")
  expect tab.count(css(".track")) == 3
  tab.press_in("Kingfisher", "enter")
  expect tab.count(css(".track")) == 0
}

test "practice starts afresh, even in the middle of the menu's demonstration" {
  tab = open_practice()
  lay_all(tab, ["Wide pull down", "Wide pull right"])
  tab.click("Menu")
  wait(5500ms)
  expect tab.count(css(".moving-comb")) == 1
  tab.click("Practice combing")
  wait(1s)
  expect shows(tab, []) and tab.count(css(".moving-comb, .slot.comb")) == 0
}

test "no round deals any of the practice drops" {
  var played = Game(each(0..10), 1)
  practiced = practice_drops()
  for _ in Level.all {
    expect not played.round.puzzle.drops.any(drop => practiced.has(drop))
    expect played.play(:call(played.round.puzzle.secret))
    _ = played.next_round()
  }
}
