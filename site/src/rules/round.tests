import ./drops { Drop }

const down = Pass { teeth: :wide, motion: :pull, heading: :down }
const right = Pass { ..down, heading: :right }

fn round_for_three(comber: Int? = none) -> Round {
  drop = Drop { center: Point { x: 700, y: -300 }, radius: 4000, silks: [0] }
  Round(
    Puzzle.checked([down, right], [drop], [down, right]) else panic("unfair"),
    3,
    2,
    comber: comber,
  )
}

test "threads shrink the prize, a tangle costs its caller, and the right call wins" {
  var played = round_for_three()
  expect played.play(:ask(Point {}, 1))
  expect played.play(:call([right, down]))
  expect played.play(:call([down, right]))
  expect played.winner == 1
  expect [0, 1, 2].map(seat => played.points(seat)) == [-3, 9, 0]
  expect not played.play(:call([down, right]))
}

test "a wrong call is added under its caller's seat, after the earlier clues" {
  var played = round_for_three()
  expect played.play(:ask(Point {}, 1))
  first = played.log[0]
  expect played.play(:call([right, down])) and played.play(:call([right, right]))
  expect played.log == [
    first,
    Entry { seat: 0, clue: :tangle(Tangle { call: [right, down], lifted: 0 }) },
    Entry { seat: 1, clue: :tangle(Tangle { call: [right, right], lifted: 1 }) },
  ]
}

test "the prize stops shrinking while it's still worth more than a tangle" {
  var played = round_for_three()
  for _ in 0..20 { expect played.play(:ask(Point {}, 0)) }
  expect played.prize() == 4
}

test "a move that makes no sense is refused" {
  var played = round_for_three()
  expect not played.play(:ask(Point { x: 8000, y: 8000 }, 0))
  expect not played.play(:ask(Point {}, 2))
  expect not played.play(:ask(Point {}, -1))
  expect not played.play(:call([down]))
  expect not played.play(:call([down, Pass { ..right, teeth: :fine }]))
}

test "turns skip the comber, who gains what threads and tangles cost the others" {
  var played = round_for_three(comber: 1)
  expect played.play(:ask(Point {}, 1)) and played.turn == 0 and played.points(1) == 1
  expect played.play(:call([right, down])) and played.turn == 2
  expect played.play(:call([down, right]))
  expect [0, 1, 2].map(seat => played.points(seat)) == [-3, 4, 9]
}

test "a thread that no longer lowers the prize gives the comber nothing" {
  var played = round_for_three(comber: 1)
  for gain in [1, 2, 3, 4, 5, 6, 6, 6] {
    expect played.play(:ask(Point {}, 0)) and played.points(1) == gain
  }
}
