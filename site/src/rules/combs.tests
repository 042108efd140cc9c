const wide_down = Pass { teeth: :wide, motion: :pull, heading: :down }

test "ink under a tooth goes the whole way, and ink between teeth lags" {
  expect wide_down.forward(Point { x: 5600, y: 100 }) == Point { x: 5600, y: 3300 }
  expect wide_down.forward(Point { x: -1400 }) == Point { x: -1400, y: 950 }
  expect wide_down.forward(Point { x: 2800 }) == Point { x: 2800, y: 200 }
}

test "each heading carries the ink the way that it says" {
  ends = Heading.all.map(heading => Pass { ..wide_down, heading }.forward(Point {}))
  expect ends == [Point { y: 3200 }, Point { y: -3200 }, Point { x: 3200 }, Point { x: -3200 }]
}

test "a zigzag's teeth go opposite ways, and the ink midway stays still" {
  zigzag = Pass { ..wide_down, motion: :zigzag }
  expect [-5600, 0, 2800, 5600].map(lane => zigzag.carry(lane)) == [-3000, 3000, 0, -3000]
}

test "each comb's teeth are half as far apart as the last one's" {
  // These lanes are under a tooth, then a quarter and half of the way to the next, then under that.
  (teeth, gap, pulled, zigzagged) = each(
    (Teeth.wide, 5600, [3200, 950, 200, 3200], [3000, 1125, 0, -3000]),
    (Teeth.close, 2800, [3200, 1625, 1100, 3200], [2100, 787, 0, -2100]),
    (Teeth.fine, 1400, [3200, 2300, 2000, 3200], [1200, 450, 0, -1200]),
  )
  lanes = [0, gap / 4, gap / 2, gap]
  for motion in Motion.all {
    carried = lanes.map(lane => Pass { teeth, motion, heading: :down }.carry(lane))
    expect carried == if motion == :zigzag { zigzagged } else { pulled }
  }
}

test "a wave swings the ink from side to side" {
  wave = Pass { ..wide_down, motion: :wave }
  expect wave.forward(Point { x: -750, y: -1800 }) == Point { x: 712, y: 1400 }
}

test "the order of two crossing passes matters" {
  wide_right = Pass { ..wide_down, heading: :right }
  expect comb([wide_down, wide_right], Point {}) == Point { x: 261, y: 3200 }
  expect comb([wide_right, wide_down], Point {}) == Point { x: 3200, y: 261 }
}
