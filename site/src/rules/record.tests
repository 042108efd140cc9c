import ../helpers { adas_pattern, passes_of, puzzle_of, rounds_won, seed, taking_turns }
import ./point { Point }

const alone: List<Player> = [Player { name: "Ada" }]

test "a record that's been through JSON plays the same game again" {
  secret = Game(5, 1).round.puzzle.secret
  events: List<Event> = [:played(:ask(Point { x: 9 }, 0)), :played(:call(secret)), :next_round]
  text = json.encode(Record { seed: 5, players: alone, events })
  replayed = json.decode<Record>(text).replay() else panic("it was refused")
  expect replayed.level == :kingfisher and replayed.scores() == [9]
}

test "a record that breaks the rules is refused" {
  far_away = Point { x: Int.max_value() }
  expect Record {}.replay() is none
  expect Record { players: List.filled(5, alone[0]) }.replay() is none
  expect Record { players: alone, events: [:next_round] }.replay() is none
  expect Record { players: alone, events: [:played(:ask(far_away, 0))] }.replay() is none
}

test "a game is unfinished from its first move until its last round is won" {
  whole_game = rounds_won(4) + [:played(:call(puzzle_of(:peacock).secret))]
  made = each(0..=9)
  expect Record { seed, players: alone, events: whole_game[..made] }.is_unfinished()
    == (0 < made < 9)
}

test "a game that doesn't replay isn't taken for a finished one" {
  expect Record { players: alone, events: [:next_round] }.is_unfinished()
}

test "every turn of every game has dice of its own" {
  var throws = Set<Int>()
  for luck in 0..3 {
    for turn in 0..3 {
      var dice = Record { luck, events: List.filled(turn, Event.next_round) }.dice()
      throws.add(dice.below(1_000_000))
    }
  }

  expect throws.size == 9
}

test "a game that was saved with no luck in it can be resumed" {
  text = `{"seed":9,"players":[{"name":"Ada"}],"events":[{"played":{"ask":[{"x":0,"y":0},0]}}]}`
  expect json.decode<Record>(text).replay()?.round.log.size == 1
}

fn after_combing_begins(events: [Event]) -> Game? {
  var saved = taking_turns(["Ada", "Bo"])
  saved.events.extend(events)
  json.decode<Record>(json.encode(saved)).replay()
}

test "a pattern is set once, on the deal's drops, before anyone sews or calls" {
  (dealt, recipe) = (puzzle_of(:kingfisher), passes_of(adas_pattern))
  combed = after_combing_begins([:set_pattern(recipe)]) else panic("it was refused")
  expect combed.round.puzzle.secret == recipe and combed.round.puzzle.drops == dealt.drops
  expect after_combing_begins([:played(:ask(Point {}, 0))]) is none
  expect after_combing_begins([:played(:call(dealt.secret))]) is none
  expect after_combing_begins([:set_pattern(recipe), :set_pattern(dealt.secret)]) is none
}

test "a pattern that couldn't have been dealt can't be set" {
  wrong: List<List<Text>> = [
    [],
    adas_pattern[..2],
    adas_pattern + ["Close pull up"],
    ["Close zigzag left", "Close pull left", "Wide pull up"],
    ["Wide pull left", "Wide pull up", "Wide pull left"],
    ["Close zigzag left", "Wide pull down", "Wide pull left"],
  ]

  expect after_combing_begins([:set_pattern(passes_of(wrong[each(0..6)]))]) is none
}

test "a game that was saved before there were combers has none" {
  events = json.encode(rounds_won(1))
  text = `{"seed":9,"players":[{"name":"Ada"},{"name":"Bo"}],"events":` + events + `}`
  replayed = json.decode<Record>(text).replay() else panic("it was refused")
  expect replayed.round.comber is none and not replayed.is_combing
}
