import json
import random
import test_tabs { BrowserTab, css, wait }
import ../helpers {
  center, headline, lay, open_game, puzzle_of, resume_game, rounds_won, sew_from_middle,
  stored_game, taking_turns,
}
import ../rules/levels { Level }
import ../rules/record { seating }

with test_tabs

test "rivals take their turns in order, and nobody can move for them" {
  tab = open_game([""], rivals: [:wren, :heron], events: rounds_won(1))
  expect headline(tab) == "Wren’s turn" and tab.count(css(".banter")) == 1
  tab.press_in(css(".hoop"), "enter")
  for step, comb in ["Close pull up", "Wide pull left", "Wide zigzag up"] {
    lay(tab, comb, step + 1)
  }

  expect tab.count(css(".needle")) == 0 and tab.is_disabled("Call it!")

  wait(2500ms)
  expect tab.count(css(".needle.seat-1")) == 1 and not tab.is_visible("Sew pass 1")
  wait(20s)
  expect tab.texts(css(".ledger strong")) == ["Heron", "Wren"]
  expect headline(tab) == "Your turn"
    and tab.is_enabled("Call it!")
    and tab.is_visible("Sew pass 1")
}

test "a rival waits while the menu is open, and then moves once" {
  tab = open_game([""], rivals: [:heron], events: rounds_won(1))
  wait(2500ms)
  tab.click("Menu")
  wait(2s)
  tab.click("Resume your game")
  expect headline(tab) == "Heron’s turn" and tab.count(css(".needle")) == 0
  wait(20s)
  expect tab.texts(css(".ledger strong")) == ["Heron"]
}

test "a rival waits while the rules are being read" {
  tab = open_game([""], rivals: [:heron], events: rounds_won(1))
  tab.click("How to play")
  wait(20s)
  tab.click("Got it")
  expect headline(tab) == "Heron’s turn"
  wait(4s)
  expect headline(tab) == "Your turn"
}

test "however its turn is interrupted, a rival sews where it first put its needle" {
  set_time_limit(2m)
  miss = puzzle_of(:kingfisher).secret.reversed()
  events = rounds_won(1) + [:played(:ask(Point {}, 0)), :played(:call(miss))]
  tab = open_game([""], rivals: [Rival.all[each(0..3)]], events: events)
  interruptions: List<List<Text>> = [
    ["How to play", "Got it"],
    ["Look again", "Back to the feathers"],
    ["Menu", "Resume your game"],
    ["reload", "Resume your game"],
  ]

  wait(2500ms)
  pushed = tab.attribute(css(".needle"), "transform")
  for steps in interruptions {
    for step in steps {
      if step == "reload" { tab.reload() } else { tab.click(step) }
    }

    wait(2500ms)
    expect tab.attribute(css(".needle"), "transform") == pushed
  }

  wait(1s)
  spot = center(tab, ".hole")
  expect pushed == "translate({spot.x} {spot.y})"
}

test "a revealing question hands a rival the answer" {
  // These leave one doubt, whether the first pull was wide or close. The next thread settles it.
  asked: List<Event> = [
    :played(:ask(Point { y: 2800 }, 1)),
    :played(:ask(Point { y: 5600 }, 1)),
    :played(:ask(Point { x: 8800 }, 0)),
    :played(:ask(Point { x: 8800 }, 0)),
  ]
  tab = open_game([""], rivals: [:heron], events: asked)
  sew_from_middle(tab, 1)
  wait(9s)
  expect headline(tab) == "Perfect circles! Heron won 5 points"
  expect tab.texts(css(".score")) == ["0", "5"]
}

test "with the same clues and dice, a rival makes the same call whatever the secret is" {
  set_time_limit(2m)

  // These three secrets differ only in their first pass, so this call gives them all one tangle.
  seeds = [9, 45, 47]
  secrets = seeds.map(number => Game(number, 2).round.puzzle.secret)
  miss = [Pass { teeth: :wide, motion: :zigzag, heading: :down }, secrets[0][1]]
  expect Set.of(secrets).size == 3 and secrets.all(secret => secret[1] == miss[1])

  luck = each(1..=4)
  turns = seeds.map(number => watch_wren(number, miss, luck))
  expect turns.all(turn => turn.called == turns[0].called)
  expect turns.map(turn => turn.headline).sorted() == [
    "A tangle! Wren lost 3 points",
    "A tangle! Wren lost 3 points",
    "Perfect circles! Wren won 10 points",
  ]
}

data Turn { called: List<Text>, headline: Text }

// Plays Wren's turn after someone else's wrong call.
fn watch_wren(game_seed: Int, miss: [Pass], luck: Int) -> Turn {
  tab = resume_game(Record {
    seed: game_seed,
    luck,
    players: seating([""], [:wren]),
    events: [:played(:call(miss))],
  })

  wait(9s)
  turn = Turn { called: tab.texts(css(".replay .caption")), headline: headline(tab) }
  tab.close()
  turn
}

test "each rival asks its own questions, and sews where it put the needle" {
  set_time_limit(3m)

  // Two of them may agree on one throw of the dice, so each is given the same four.
  habits = Rival.all.map(rival => [1, 2, 3, 4].map(luck => first_spot(rival, luck)))
  expect Set.of(habits).size == 3
}

fn first_spot(rival: Rival, luck: Int) -> Point {
  tab = resume_game(Record {
    seed: helpers.seed,
    luck,
    players: seating([""], [rival]),
    events: rounds_won(1),
  })

  wait(2500ms)
  pushed = tab.attribute(css(".needle"), "transform")
  wait(1s)
  spot = center(tab, ".hole")
  expect pushed == "translate({spot.x} {spot.y})"
  tab.close()
  spot
}

test "each new game draws the rivals' luck afresh, and apart from its deal" {
  tab = test_tabs.open_tab("/")
  var drawn = Set<Int>()
  for _ in 0..2 {
    tab.click("Start a new game")
    drawn.add(stored_game(tab).seed)
    drawn.add(stored_game(tab).luck)
    tab.click("Menu")
  }

  expect drawn.size == 4
}

test "a tab that has fallen behind can't undo another's moves, and can catch up" {
  behind = open_game(["Ada", "Bo"])
  ahead = test_tabs.open_tab("/")
  ahead.click("Resume your game")
  sew_from_middle(ahead, 2)
  sew_from_middle(ahead, 2)
  played = ahead.stored(:local, "game")
  sew_from_middle(behind, 1)
  expect behind.stored(:local, "game") == played

  // The move wasn't made, so its thread mustn't show.
  expect behind.count(css(".thread")) == 0
  expect behind.is_visible("Another tab has played since, so that move wasn’t made.")
  behind.click("Resume your game")
  sew_from_middle(behind, 1)
  expect behind.texts(css(".number text")) == ["2", "2", "1"]
}

test "a call in an old tab neither replaces a newer game nor shows how it would end" {
  older = open_game(["Ada"])
  newer = open_game(["Bo"]).stored(:local, "game")
  helpers.call(older, ["Wide pull down", "Wide pull right"])
  expect older.is_visible("Resume your game")
  wait(6s)
  expect older.is_visible("Resume your game") and older.stored(:local, "game") == newer
}

test "a tab that never heard of another's moves neither loses them nor resumes without them" {
  tab = open_game(["Ada"])
  played = json.encode(Record { ..stored_game(tab), events: rounds_won(1) })
  tab.store(:local, "game", played, is_heard: false)
  if each(true, false) { sew_from_middle(tab, 1) } else { tab.click("Menu") }
  if each(true, false) {
    tab.click("Start a new game")
    expect tab.stored(:local, "game") == played
    tab.click("Keep it")
  }

  tab.click("Resume your game")
  expect tab.stored(:local, "game") == played and tab.is_visible("Kingfisher")
}

test "if the browser's storage is cleared, the next move saves the whole game again" {
  tab = open_game(["Ada"], events: rounds_won(1))
  tab.store(:local, "game", none)
  sew_from_middle(tab, 1)
  expect stored_game(tab).events == rounds_won(1) + [:played(:ask(Point {}, 0))]
}

test "however two tabs and their rivals take turns, the saved game only grows" {
  set_time_limit(3m)
  var rng = random.new(each(0..4))
  tabs = [0, 1].map(_ => open_game(["Ada"], rivals: [:magpie]))
  for tab in tabs { tab.set_frame_rate(1) }

  var kept = stored_game(tabs[0])
  for _ in 0..30 {
    tab = tabs[rng.below(2)]
    if tab.is_visible("Resume your game") { tab.click("Resume your game") } else { carry_on(tab) }
    wait(1s * rng.below(4))
    now = stored_game(tab)
    expect now.events.starts_with(kept.events) and Record { ..now, events: kept.events } == kept
    kept = now
  }

  // Refusing every move wouldn't do.
  expect kept.events.has(:next_round)
}

test "someone who only dawdles sees the rivals play a whole game out" {
  set_time_limit(3m)
  tab = open_game([""], rivals: [:wren, :heron, :magpie])
  tab.set_frame_rate(1)
  for _ in 0..200 {
    if tab.is_visible("Play again") { break }
    carry_on(tab)
    wait(5s)
  }

  expect tab.is_visible("Play again") and tab.texts(css(".score"))[0] == "0"
}

fn carry_on(tab: BrowserTab) {
  if tab.is_visible("Sew pass 1") { sew_from_middle(tab, 1) }
  for button in ["Back to the feathers", "Next round"] {
    if tab.is_visible(button) { tab.click(button) }
  }
}

test "nothing that's pressed at random breaks the page" {
  set_time_limit(3m)
  open_game(["Ada", "Bo"], rivals: [:wren]).run_random_steps(80)
}

type Act = sew | miss | win
type Pause = stay | menu | reload

// The score is kept beside the page, by the rules in README.md. The pause comes straight after each
// act, so a call is left while its combs are running.
test "the page agrees with a score sheet, even if the players leave and come back after every move" {
  set_time_limit(3m)
  pause = Pause.all[each(0..3)]
  friends: List<Text> = ["Ada", "Bo", "Cy"]
  takes_turns = each(false, true)
  tab = if takes_turns { resume_game(taking_turns(friends, won: 0)) } else { open_game(friends) }
  tab.set_frame_rate(1)
  var scores = [0, 0, 0], round_index = 0, turn = 0, threads = 0, authors = List<Text>()
  var comber: Int? = none, secret = puzzle_of(:fledgling).secret.map(pass => pass.label())
  var acts: List<Act> = [:sew, :miss, :win, :miss, :miss, :sew, :sew, :win, :sew]
  if takes_turns { acts.extend([:miss, :miss, :win, :sew, :sew]) }
  for act in acts {
    var labels = copy secret
    if act == :miss { labels.swap(0, 1) }
    if tab.count(css(".face-down")) > 0 { tab.click("Show {friends[turn]}’s recipe") }
    if act == :sew { sew_from_middle(tab, 1) } else { helpers.call(tab, labels) }
    if pause != :stay {
      if pause == :menu { tab.click("Menu") } else { tab.reload() }
      tab.click("Resume your game")
    }

    wait(20s)
    if act == :win {
      prize = max(4, 5 * labels.size - threads)
      scores[turn] += prize
      expect tab.texts(css("strong.taker")).last() == "{friends[turn]} +{prize}"
      tab.click("Next round")
      round_index += 1
      turn = round_index % 3
      threads = 0
      authors.clear()
      secret = puzzle_of(Level.all[round_index]).secret.map(pass => pass.label())
      if takes_turns and round_index >= 2 {
        comber = (turn + 2) % 3
        secret.reverse()
        tab.click("Start combing")
        helpers.lay_all(tab, secret)
        tab.click("Set this pattern")
      }
    } else {
      if act == :sew { threads += 1 } else { scores[turn] -= 3 }
      if comber is some(seat) {
        scores[seat] += if act == :sew { 1 } else { 3 }
      }

      if act == :miss and pause == :stay { tab.click("Back to the feathers") }
      authors.insert(0, friends[turn])
      turn = (turn + 1) % 3
      if turn == comber { turn = (turn + 1) % 3 }
    }

    expect headline(tab) == "{friends[turn]}’s turn"
    expect tab.texts(css(".ledger strong")) == authors and tab.count(css(".thread")) == threads
    expect tab.texts(css(".score")) == scores.map(score => "{score}")
  }
}
