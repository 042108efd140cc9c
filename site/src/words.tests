test "a journey is told to the nearest millimeter" {
  start = Point { x: 500, y: 500 }
  expect journey([start, Point { x: 500, y: 3700 }]) == "32 mm down"
  expect journey([start, Point { x: 500, y: 240 }]) == "3 mm up"
  expect journey([start, Point { x: 260, y: 500 }]) == "2 mm left"
  expect journey([start, Point { x: 540, y: 500 }]) == "barely stirred"
}

test "a wave is noticed even if the speck ends in line with its start" {
  expect journey([Point {}, Point { x: 900, y: 300 }, Point { x: 1800 }]) == "18 mm right, swaying"
}
