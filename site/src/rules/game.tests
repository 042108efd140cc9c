test "scores carry over five rounds, and the first turn goes around the table" {
  var played = Game(7, 3)
  for number in 1..=5 {
    expect not played.is_over() and not played.next_round()
    expect played.play(:call(played.round.puzzle.secret))
    expect played.next_round() == (number < 5)
  }

  expect played.is_over()
  expect played.scores() == [10 + 20, 15 + 20, 15]
}

test "a tie has several leaders" {
  expect leaders([4, 9, -3]) == [1]
  expect leaders([-3, -6, -3]) == [0, 2]
}
