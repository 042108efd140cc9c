import test_tabs { css }
import ../helpers { come_back, ends, headline, open_game, sew_from_middle }

with test_tabs

test "a thread shows how the speck moved, costs the prize a point and ends the turn" {
  tab = open_game(["Ada", "Bo"])
  expect headline(tab) == "Ada’s turn" and tab.is_disabled("Sew pass 2")
  sew_from_middle(tab, 2)
  expect ends(tab, ".seat-0 .floss") == "-3200,0 to 0,0"
  expect headline(tab) == "Bo’s turn" and tab.is_disabled("Sew pass 2")
  expect tab.texts(css("[aria-current=true] .name")) == ["Bo"]
  expect tab.attribute(css(".tip"), "transform") == "translate(0 0) rotate(0)"

  sew_from_middle(tab, 1)
  expect ends(tab, ".tether path:first-child") == "-3200,0 to 0,0"
  expect tab.attribute(css(".seat-1 .tip"), "transform") == "translate(-3200 0) rotate(90)"
  expect ends(tab, ".seat-1 .floss") == "-3200,-261 to -3200,0"
  expect tab.texts(css(".number text")) == ["2", "1"]
  expect tab.texts(css(".ledger strong")) == ["Bo", "Ada"]
  expect tab.texts(css(".clue")) == ["Pass 1: 3 mm down", "Pass 2: 32 mm right"]
  expect tab.texts(css(".stakes")) == ["Round 1 of 5 · worth 8 points"]
}

test "the arrow keys move the needle, but not out of the hoop" {
  tab = open_game(["Ada"])
  for _ in 0..20 { tab.press_in(css(".hoop"), "left") }
  tab.press_in(css(".hoop"), "shift+up")
  expect tab.attribute(css(".needle"), "transform") == "translate(-9800 -100)"
}

test "a click puts the needle under the pointer, even once a long thread has shrunk the picture" {
  set_time_limit(2m)
  tab = open_game(["Ada"], events: [:played(:ask(Point { x: -9800 }, 1))])
  expect ends(tab, ".floss") == "-13000,0 to -9800,0"
  test_tabs.wait(1s)
  box = tab.bounding_box(css(".hoop"))
  expect tab.bounding_box(css(".number circle")).x >= box.x

  tab.point_at(css(".hoop"), box.width * 0.7, box.height * 0.4)
  tab.pointer_down()
  tab.pointer_up()
  ring = tab.bounding_box(css(".needle > circle:first-child"))
  expect (ring.x + ring.width / 2.0).is_near(box.x + box.width * 0.7, 2.0)
  expect (ring.y + ring.height / 2.0).is_near(box.y + box.height * 0.4, 2.0)
}

test "threads and the turn survive a reload" {
  tab = open_game(["Ada", "Bo"])
  sew_from_middle(tab, 2)
  come_back(tab)
  expect headline(tab) == "Bo’s turn" and ends(tab, ".floss") == "-3200,0 to 0,0"
}
