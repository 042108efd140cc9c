import ./drops { Drop }

const down = Pass { teeth: :wide, motion: :pull, heading: :down }
const right = Pass { ..down, heading: :right }

fn round_for_three() -> Round {
  drop = Drop { center: Point { x: 700, y: -300 }, radius: 4000, silks: [0] }
  Round(Puzzle.checked([down, right], [drop], [down, right]) else panic("unfair"), 3, 2)
}

test "threads shrink the prize, a tangle costs its caller, and the right call wins" {
  var played = round_for_three()
  expect played.play(:ask(Point {}, 1))
  expect played.play(:call([right, down]))
  expect played.play(:call([down, right]))
  expect played.winner == 1
  expect [0, 1, 2].map(seat => played.points(seat)) == [-3, 9, 0]
  expect not played.play(:call([down, right]))
}

test "a wrong call is added under its caller's seat, after the earlier clues" {
  var played = round_for_three()
  expect played.play(:ask(Point {}, 1))
  first = played.log[0]
  expect played.play(:call([right, down])) and played.play(:call([right, right]))
  expect played.log == [
    first,
    Entry { seat: 0, clue: :tangle(Tangle { call: [right, down], lifted: 0 }) },
    Entry { seat: 1, clue: :tangle(Tangle { call: [right, right], lifted: 1 }) },
  ]
}

test "the prize stops shrinking while it's still worth more than a tangle" {
  var played = round_for_three()
  for _ in 0..20 { expect played.play(:ask(Point {}, 0)) }
  expect played.prize() == 4
}

test "a move that makes no sense is refused" {
  var played = round_for_three()
  expect not played.play(:ask(Point { x: 8000, y: 8000 }, 0))
  expect not played.play(:ask(Point {}, 2))
  expect not played.play(:ask(Point {}, -1))
  expect not played.play(:call([down]))
  expect not played.play(:call([down, Pass { ..right, teeth: :fine }]))
}
