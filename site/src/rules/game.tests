test "scores carry over five rounds, and the first turn goes around the table" {
  var played = Game(7, 3)
  for number in 1..=5 {
    expect not played.is_over() and not played.next_round()
    expect played.play(:call(played.round.puzzle.secret))
    expect played.next_round() == (number < 5)
  }

  expect played.is_over()
  expect played.scores() == [10 + 20, 15 + 20, 15]
}

test "a tie has several leaders" {
  expect leaders([4, 9, -3]) == [1]
  expect leaders([-3, -6, -3]) == [0, 2]
}

test "the combers are the seats before those that go first, and only people are waited for" {
  seats = each(1..=4)
  var played = Game(9, seats, takes_turns: true, people: [0]), combers = ""
  for _ in Level.all {
    combers += played.round.comber.map(seat => "{seat}") else "-"
    dealt = played.round.puzzle.secret
    expect played.set_pattern(dealt) == (played.round.comber == 0)
    expect played.play(:call(dealt))
    _ = played.next_round()
  }

  expect combers == ["-----", "-0101", "--120", "-0123"][seats - 1]
}
