import ./rules/combs { Pass }

test "a journey is told to the nearest millimeter" {
  start = Point { x: 500, y: 500 }
  expect journey([start, Point { x: 500, y: 3700 }]) == "32 mm down"
  expect journey([start, Point { x: 500, y: 240 }]) == "3 mm up"
  expect journey([start, Point { x: 260, y: 500 }]) == "2 mm left"
  expect journey([start, Point { x: 540, y: 500 }]) == "barely stirred"
}

test "a wave is noticed even if the speck ends in line with its start" {
  expect journey([Point {}, Point { x: 900, y: 300 }, Point { x: 1800 }]) == "18 mm right, swaying"
}

test "a snag names the passes that were right, and the one that wasn't" {
  call = List.filled(4, Pass { teeth: :wide, motion: :pull, heading: :down })
  expect snag(Tangle { call, lifted: 0 }) == "Pass 4 was wrong, so it snagged at once."
  expect snag(Tangle { call, lifted: 3 })
    == "Passes 2, 3 and 4 lifted cleanly, but pass 1 was wrong."
}

test "a tied game is shared" {
  players = ["Ada", "Bo", "Cy"].map(name => Player { name })
  expect outcome(players, [30, 12, 30]) == "Ada and Cy shared the game, with 30 points."
}
