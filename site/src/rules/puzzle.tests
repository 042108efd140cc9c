const down = Pass { teeth: :wide, motion: :pull, heading: :down }
const up = Pass { ..down, heading: :up }
const right = Pass { ..down, heading: :right }
const close_down = Pass { ..down, teeth: :close }
const rack = [down, up, right, close_down]
const one_drop = [Drop { center: Point { x: 700, y: -300 }, radius: 4000, silks: [0] }]

test "the right passes in the wrong order don't undo a pattern" {
  expect undoes([down, right], [down, right], one_drop)
  expect not undoes([right, down], [down, right], one_drop)
  expect Puzzle.checked(rack, one_drop, [down, right]) is not none
}

test "two parallel pulls are refused, since either order undoes them" {
  expect undoes([close_down, down], [down, close_down], one_drop)
  expect Puzzle.checked(rack, one_drop, [down, close_down]) is none
}

test "passes that cancel out are refused" {
  expect Puzzle.checked(rack, one_drop, [right, down, up]) is none
}

test "a secret needs passes from the rack, and ink to show them" {
  expect Puzzle.checked(rack, one_drop, []) is none
  expect Puzzle.checked([down], one_drop, [down, right]) is none
  expect Puzzle.checked(rack, [], [down, right]) is none
}

// The claims about a puzzle all rest on `undoes`, so these tests pin down what that means.
test "a drop is judged by twelve specks, evenly spaced on its rim" {
  expect rim(Drop { center: Point { x: 10, y: 20 }, radius: 1000, silks: [0] })
      .map(speck => (speck.x - 10, speck.y - 20))
    == [
      (1000, 0), (866, 500), (500, 866), (0, 1000), (-500, 866), (-866, 500),
      (-1000, 0), (-866, -500), (-500, -866), (0, -1000), (500, -866), (866, -500),
    ]
}

test "a speck may come back about half a band from its rim, on either side, and no further" {
  drop = Drop { center: Point {}, radius: 4000, silks: [0] }
  verdicts = [3400, 3550, 4450, 4550].map(y => is_as_far_out(drop, Point { y }, Point { x: 4000 }))
  expect verdicts == [false, true, true, false]
}

test "a near miss spoils a puzzle, unless some drop shows it up" {
  // This drop lies on a track that both combs share, so they move it almost alike.
  small = Drop { center: Point {}, radius: 420, silks: [0] }
  expect down.forward(Point { x: 420 }) != close_down.forward(Point { x: 420 })
  expect Puzzle.checked(rack, [small], [down]) is none
  expect Puzzle.checked(rack, [small, one_drop[0]], [down]) is not none
  expect Puzzle.checked(rack, [one_drop[0], small], [down]) is not none
}

test "a drop beyond the hoop can't be all that shows up a near miss" {
  small = Drop { center: Point {}, radius: 420, silks: [0] }
  hidden = Drop { center: Point { x: 13_500 }, radius: 3000, silks: [0] }
  expect Puzzle.checked(rack, [small, hidden], [down]) is none
}
