import ./point { Point }
import ./record { Player }

const alone: List<Player> = [Player { name: "Ada" }]
const one = Event.played(:ask(Point {}, 0))
const other = Event.played(:ask(Point {}, 1))

fn holding(game: Record) -> Saves { Saves { game, drafts: Drafts() } }

fn game_of(events: List<Event>) -> Record { Record { seed: 9, players: alone, events } }

test "a tab is behind unless the saved game is blank, or an earlier part of its own" {
  (played, earlier) = (game_of([one, one]), game_of([one]))
  for saved in [Record {}, earlier, played] { expect not is_behind(played, none, holding(saved)) }
  expect is_behind(earlier, none, holding(played))
  expect is_behind(played, none, holding(game_of([other])))
  expect is_behind(played, none, holding(Record { ..earlier, seed: 10 }))
  expect is_behind(played, none, holding(Record { ..earlier, players: alone + alone }))
}

test "a tab that's behind may repeat just one missed move, and never a pattern" {
  (begun, pattern) = (game_of([]), Event.set_pattern([]))
  expect not is_too_late(pattern, begun, none, holding(begun))
  for move in [one, :played(:call([])), :next_round] {
    expect not is_too_late(move, begun, none, holding(game_of([move])))
    expect is_too_late(move, begun, none, holding(game_of([move, move])))
    expect is_too_late(move, begun, none, holding(game_of([other])))
  }

  expect is_too_late(pattern, begun, none, holding(game_of([pattern])))
}
