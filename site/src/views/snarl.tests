import test_tabs { css, wait }
import ../helpers { call, open_game, parse_point, sew_from_middle }
import ./frame

test "a tangle's loose threads stay in the hoop's picture, clear of the call" with test_tabs {
  set_time_limit(2m)
  tab = open_game(["Ada", "Bo"])
  sew_from_middle(tab, 1)
  call(tab, ["Close pull down", "Wide zigzag right"])
  wait(7s)
  for (width, height) in [(1280, 800), (390, 664), (844, 390)] {
    tab.resize(width, height)
    picture = tab.bounding_box(css(".hoop"))
    for loose in tab.bounding_boxes(css(".strand")) {
      expect 0.0 < loose.x - picture.x < picture.width - loose.width
      expect 0.0 < loose.y - picture.y < picture.height - loose.height
    }
  }
}

// The seed is the caller's seat plus the number of clues.
test "every tangle's threads are whole, and inside the picture" (seed: u16) {
  for path in strands(seed) {
    points = path[2..].split(' ').list().map(pair => parse_point(pair))
    expect points.size == 170

    // A thread is 300 wide, and has no gap or squashed stretch.
    expect points.all(place => max(place.x.abs(), place.y.abs()) + 150 <= frame.extent)
    for step in 1..points.size {
      expect points[step].distance(points[step - 1]).is_near(130.0, 1.0)
    }
  }
}
