import ../helpers { passes_of }
import ./point { Point }
import ./puzzle { undoes }

test "scores carry over five rounds, and the first turn goes around the table" {
  var played = Game(7, 3)
  for number in 1..=5 {
    expect not played.is_over() and not played.next_round()
    expect played.play(:call(played.round.puzzle.secret))
    expect played.next_round() == (number < 5)
  }

  expect played.is_over()
  expect played.scores() == [10 + 20, 15 + 20, 15]
}

test "a tie has several leaders" {
  expect leaders([4, 9, -3]) == [1]
  expect leaders([-3, -6, -3]) == [0, 2]
}

test "the combers are the seats before those that go first, and only people are waited for" {
  seats = each(1..=4)
  var played = Game(9, seats, takes_turns: true, people: [0]), combers = ""
  for _ in Level.all {
    combers += played.round.comber.map(seat => "{seat}") else "-"
    dealt = played.round.puzzle.secret
    expect played.set_pattern(dealt) == (played.round.comber == 0)
    expect played.play(:call(dealt))
    _ = played.next_round()
  }

  expect combers == ["-----", "-0101", "--120", "-0123"][seats - 1]
}

// No seed is known whose drops let two recipes undo one pattern, so this round is made by hand.
test "a pattern that another recipe undoes too is refused, and the comber can try again" {
  // This drop lies on a track that both pulls share, so they move it almost alike.
  small = [Drop { center: Point { y: 1000 }, radius: 420, silks: [0] }]
  [wide, close, fair] = ["Wide pull up", "Close pull up", "Close zigzag up"].map(
    first => passes_of([first, "Wide pull left", "Wide zigzag up"])
  ) else panic("three recipes")
  dealt = Puzzle.checked(Level.kingfisher.rack(), small, fair) else panic("unfair")
  var played = Game(9, 2, takes_turns: true, people: [0])
  expect played.play(:call(played.round.puzzle.secret)) and played.next_round()
  played = Game { ..played, round: Round(dealt, 2, 1, comber: 0) }
  expect undoes(close, wide, small) and not played.set_pattern(wide) and played.is_combing
  expect played.set_pattern(fair)
}
