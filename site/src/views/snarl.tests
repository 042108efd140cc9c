import test_tabs { css, wait }
import ../helpers { call, open_game, sew_from_middle }

test "a tangle's loose threads stay in the hoop's picture, clear of the call" with test_tabs {
  set_time_limit(2m)
  tab = open_game(["Ada", "Bo"])
  sew_from_middle(tab, 1)
  call(tab, ["Close pull down", "Wide zigzag right"])
  wait(7s)
  for (width, height) in [(1280, 800), (390, 664), (844, 390)] {
    tab.resize(width, height)
    picture = tab.bounding_box(css(".hoop"))
    for loose in tab.bounding_boxes(css(".strand")) {
      expect 0.0 < loose.x - picture.x < picture.width - loose.width
      expect 0.0 < loose.y - picture.y < picture.height - loose.height
    }
  }
}
