const down = Pass { teeth: :wide, motion: :pull, heading: :down }
const right = Pass { ..down, heading: :right }
const close_down = Pass { ..down, teeth: :close }
const close_right = Pass { ..right, teeth: :close }

// The speck that began in the middle of the hoop ends here, after `down` and then `right`.
const needle = Point { x: 261, y: 3200 }

test "a thread shows one pass, and only the last pass's thread ends at the needle" {
  first = sew([down, right], needle, 0)
  expect first.path == List.filled_by(11, leg => Point { y: 320 * leg })
  second = sew([down, right], needle, 1)
  expect (second.start(), second.end()) == (Point { y: 3200 }, needle)
}

test "combs lift from the last pass back, and stop at the first that's wrong" {
  expect count_lifted([down, right, close_down], [close_down, right, close_down]) == 2
  expect count_lifted([down, right, close_down], [down, close_right, close_down]) == 1
  expect count_lifted([down, right, close_down], [down, right, down]) == 0
}

test "a thread on a track that two combs share doesn't tell them apart" {
  eye = Eye { blur: 0, reads_gaps: false }
  clue = Clue.thread(sew([down, right], needle, 0))
  expect eye.allows(clue, [close_down, right])
  expect not eye.allows(clue, [right, down])
}

test "the gap between a thread and its needle gives away a later pass" {
  clue = Clue.thread(sew([down, right], needle, 0))
  expect Eye { blur: 100, reads_gaps: false }.allows(clue, [down, close_right])
  expect not Eye { blur: 100, reads_gaps: true }.allows(clue, [down, close_right])
}

test "a thread never seems to run across the pass that made it" (pass: Pass, x: i16, y: i16) {
  expect sew([pass], Point { x, y }, 0).could_follow(pass.heading)
}
