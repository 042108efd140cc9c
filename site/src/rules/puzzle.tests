const down = Pass { teeth: :wide, motion: :pull, heading: :down }
const up = Pass { ..down, heading: :up }
const right = Pass { ..down, heading: :right }
const close_down = Pass { ..down, teeth: :close }
const rack = [down, up, right, close_down]
const one_drop = [Drop { center: Point { x: 700, y: -300 }, radius: 4000, silks: [0] }]

test "the right passes in the wrong order don't undo a pattern" {
  expect undoes([down, right], [down, right], one_drop)
  expect not undoes([right, down], [down, right], one_drop)
  expect Puzzle.checked(rack, one_drop, [down, right]) is not none
}

test "two parallel pulls are refused, since either order undoes them" {
  expect undoes([close_down, down], [down, close_down], one_drop)
  expect Puzzle.checked(rack, one_drop, [down, close_down]) is none
}

test "passes that cancel out are refused" {
  expect Puzzle.checked(rack, one_drop, [right, down, up]) is none
}

test "a secret needs passes from the rack, and ink to show them" {
  expect Puzzle.checked(rack, one_drop, []) is none
  expect Puzzle.checked([down], one_drop, [down, right]) is none
  expect Puzzle.checked(rack, [], [down, right]) is none
}
