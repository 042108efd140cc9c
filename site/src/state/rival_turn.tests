import test_tabs { css, wait }
import ../helpers {
  center, headline, lay_all, open_game, puzzle_of, resume_game, rounds_won, second_secret,
  sew_from_middle,
}
import ../rules/combs { Pass }
import ../rules/game { Game }
import ../rules/point { Point }
import ../rules/record { Event, seating }

with test_tabs

test "rivals take their turns in order, and nobody can move for them" {
  tab = open_game([""], rivals: [:wren, :heron], events: rounds_won(1))
  expect headline(tab) == "Wren’s turn" and tab.count(css(".banter")) == 1
  tab.press_in(css(".hoop"), "enter")
  lay_all(tab, second_secret)
  expect tab.count(css(".needle")) == 0 and tab.is_disabled("Call it!")

  wait(2500ms)
  expect tab.count(css(".needle.seat-1")) == 1 and not tab.is_visible("Sew pass 1")
  wait(20s)
  expect tab.texts(css(".ledger strong")) == ["Heron", "Wren"]
  expect headline(tab) == "Your turn"
    and tab.is_enabled("Call it!")
    and tab.is_visible("Sew pass 1")
}

test "a rival waits while the menu is open, and then moves once" {
  tab = open_game([""], rivals: [:heron], events: rounds_won(1))
  wait(2500ms)
  tab.click("Menu")
  wait(2s)
  tab.click("Resume your game")
  expect headline(tab) == "Heron’s turn" and tab.count(css(".needle")) == 0
  wait(20s)
  expect tab.texts(css(".ledger strong")) == ["Heron"]
}

test "a rival waits while the rules are being read" {
  tab = open_game([""], rivals: [:heron], events: rounds_won(1))
  tab.click("How to play")
  wait(20s)
  tab.click("Got it")
  expect headline(tab) == "Heron’s turn"
  wait(4s)
  expect headline(tab) == "Your turn"
}

test "however its turn is interrupted, a rival sews where it first put its needle" {
  set_time_limit(2m)
  miss = puzzle_of(:kingfisher).secret.reversed()
  events = rounds_won(1) + [:played(:ask(Point {}, 0)), :played(:call(miss))]
  tab = open_game([""], rivals: [Rival.all[each(0..3)]], events: events)
  interruptions: List<List<Text>> = [
    ["How to play", "Got it"],
    ["Look again", "Back to the feathers"],
    ["Menu", "Resume your game"],
    ["reload", "Resume your game"],
  ]

  wait(2500ms)
  pushed = tab.attribute(css(".needle"), "transform")
  for steps in interruptions {
    for step in steps {
      if step == "reload" { tab.reload() } else { tab.click(step) }
    }

    wait(2500ms)
    expect tab.attribute(css(".needle"), "transform") == pushed
  }

  wait(1s)
  spot = center(tab, ".hole")
  expect pushed == "translate({spot.x} {spot.y})"
}

test "a revealing question hands a rival the answer" {
  // These leave one doubt, whether the first pull was wide or close. The next thread settles it.
  asked: List<Event> = [
    :played(:ask(Point { y: 2800 }, 1)),
    :played(:ask(Point { y: 5600 }, 1)),
    :played(:ask(Point { x: 8800 }, 0)),
    :played(:ask(Point { x: 8800 }, 0)),
  ]
  tab = open_game([""], rivals: [:heron], events: asked)
  sew_from_middle(tab, 1)
  wait(9s)
  expect headline(tab) == "Perfect circles! Heron won 5 points"
  expect tab.texts(css(".score")) == ["0", "5"]
}

test "with the same clues and dice, a rival makes the same call whatever the secret is" {
  set_time_limit(2m)

  // These three secrets differ only in their first pass, so this call gives them all one tangle.
  seeds = [9, 45, 47]
  secrets = seeds.map(number => Game(number, 2).round.puzzle.secret)
  miss = [Pass { teeth: :wide, motion: :zigzag, heading: :down }, secrets[0][1]]
  expect Set.of(secrets).size == 3 and secrets.all(secret => secret[1] == miss[1])

  luck = each(1..=4)
  turns = seeds.map(number => watch_wren(number, miss, luck))
  expect turns.all(turn => turn.called == turns[0].called)
  expect turns.map(turn => turn.headline).sorted() == [
    "A tangle! Wren lost 3 points",
    "A tangle! Wren lost 3 points",
    "Perfect circles! Wren won 10 points",
  ]
}

data Turn { called: List<Text>, headline: Text }

// Plays Wren's turn after someone else's wrong call.
fn watch_wren(game_seed: Int, miss: [Pass], luck: Int) -> Turn {
  tab = resume_game(Record {
    seed: game_seed,
    luck,
    players: seating([""], [:wren]),
    events: [:played(:call(miss))],
  })

  wait(9s)
  turn = Turn { called: tab.texts(css(".replay .caption")), headline: headline(tab) }
  tab.close()
  turn
}

test "each rival asks its own questions, and sews where it put the needle" {
  set_time_limit(3m)

  // Two of them may agree on one throw of the dice, so each is given the same four.
  habits = Rival.all.map(rival => [1, 2, 3, 4].map(luck => first_spot(rival, luck)))
  expect Set.of(habits).size == 3
}

fn first_spot(rival: Rival, luck: Int) -> Point {
  tab = resume_game(Record {
    seed: helpers.seed,
    luck,
    players: seating([""], [rival]),
    events: rounds_won(1),
  })

  wait(2500ms)
  pushed = tab.attribute(css(".needle"), "transform")
  wait(1s)
  spot = center(tab, ".hole")
  expect pushed == "translate({spot.x} {spot.y})"
  tab.close()
  spot
}
