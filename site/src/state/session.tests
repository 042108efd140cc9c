import json
import random
import test_tabs { BrowserTab, css, wait }
import ../helpers {
  come_back, first_secret, headline, labels_of, open_game, puzzle_of, refusal, resume_from_menu,
  resume_game, rounds_won, second_tab, sew_from_middle, stored_game, taking_turns,
}
import ../rules/levels { Level }

with test_tabs

test "a tab that has fallen behind can't undo another's moves, and can catch up" {
  behind = open_game(["Ada", "Bo"])
  ahead = second_tab()
  sew_from_middle(ahead, 2)
  sew_from_middle(ahead, 2)
  played = ahead.stored(:local, "game")
  sew_from_middle(behind, 1)
  expect behind.stored(:local, "game") == played

  // The move wasn't made, so its thread mustn't show.
  expect behind.count(css(".thread")) == 0
  expect behind.is_visible(refusal)
  behind.click("Resume your game")
  sew_from_middle(behind, 1)
  expect behind.texts(css(".number text")) == ["2", "2", "1"]
}

test "a call in an old tab neither replaces a newer game nor shows how it would end" {
  older = open_game(["Ada"])
  newer = open_game(["Bo"]).stored(:local, "game")
  helpers.call(older, first_secret)
  expect older.is_visible("Resume your game")
  wait(6s)
  expect older.is_visible("Resume your game") and older.stored(:local, "game") == newer
}

test "a tab that never heard of another's moves neither loses them nor resumes without them" {
  tab = open_game(["Ada"])
  played = json.encode(Record { ..stored_game(tab), events: rounds_won(1) })
  tab.store(:local, "game", played, is_heard: false)
  if each(true, false) { sew_from_middle(tab, 1) } else { tab.click("Menu") }
  if each(true, false) {
    tab.click("Start a new game")
    expect tab.stored(:local, "game") == played
    tab.click("Keep it")
  }

  tab.click("Resume your game")
  expect tab.stored(:local, "game") == played and tab.is_visible("Kingfisher")
}

test "if the browser's storage is cleared, the next move saves the whole game again" {
  tab = open_game(["Ada"], events: rounds_won(1))
  tab.store(:local, "game", none)
  sew_from_middle(tab, 1)
  expect stored_game(tab).events == rounds_won(1) + [:played(:ask(Point {}, 0))]
}

test "however two tabs and their rivals take turns, the saved game only grows" {
  set_time_limit(3m)
  var rng = random.new(each(0..4))
  tabs = [0, 1].map(_ => open_game(["Ada"], rivals: [:magpie]))
  for tab in tabs { tab.set_frame_rate(1) }

  var kept = stored_game(tabs[0])
  for _ in 0..30 {
    tab = tabs[rng.below(2)]
    if tab.is_visible("Resume your game") { tab.click("Resume your game") } else { carry_on(tab) }
    wait(1s * rng.below(4))
    now = stored_game(tab)
    expect now.events.starts_with(kept.events) and Record { ..now, events: kept.events } == kept
    kept = now
  }

  // Refusing every move wouldn't do.
  expect kept.events.has(:next_round)
}

test "someone who only dawdles sees the rivals play a whole game out" {
  set_time_limit(3m)
  tab = open_game([""], rivals: [:wren, :heron, :magpie])
  tab.set_frame_rate(1)
  for _ in 0..200 {
    if tab.is_visible("Play again") { break }
    carry_on(tab)
    wait(5s)
  }

  expect tab.is_visible("Play again") and tab.texts(css(".score"))[0] == "0"
}

fn carry_on(tab: BrowserTab) {
  if tab.is_visible("Sew pass 1") { sew_from_middle(tab, 1) }
  for button in ["Back to the feathers", "Next round"] {
    if tab.is_visible(button) { tab.click(button) }
  }
}

test "nothing that's pressed at random breaks the page" {
  set_time_limit(3m)
  open_game(["Ada", "Bo"], rivals: [:wren]).run_random_steps(80)
}

type Act = sew | miss | win
type Pause = stay | menu | reload

// The score is kept beside the page, by the rules in README.md. The pause comes straight after each
// act, so a call is left while its combs are running.
test "the page agrees with a score sheet, even if the players leave and come back after every move" {
  set_time_limit(3m)
  pause = Pause.all[each(0..3)]
  friends: List<Text> = ["Ada", "Bo", "Cy"]
  takes_turns = each(false, true)
  tab = if takes_turns { resume_game(taking_turns(friends, won: 0)) } else { open_game(friends) }
  tab.set_frame_rate(1)
  var scores = [0, 0, 0], round_index = 0, turn = 0, threads = 0, authors = List<Text>()
  var comber: Int? = none, secret = labels_of(puzzle_of(:fledgling).secret)
  var acts: List<Act> = [:sew, :miss, :win, :miss, :miss, :sew, :sew, :win, :sew]
  if takes_turns { acts.extend([:miss, :miss, :win, :sew, :sew]) }
  for act in acts {
    var labels = copy secret
    if act == :miss { labels.swap(0, 1) }
    if tab.count(css(".face-down")) > 0 { tab.click("Show {friends[turn]}’s recipe") }
    if act == :sew { sew_from_middle(tab, 1) } else { helpers.call(tab, labels) }
    if pause == :menu { resume_from_menu(tab) }
    if pause == :reload { come_back(tab) }
    wait(20s)
    if act == :win {
      prize = max(4, 5 * labels.size - threads)
      scores[turn] += prize
      expect tab.texts(css("strong.taker")).last() == "{friends[turn]} +{prize}"
      tab.click("Next round")
      round_index += 1
      turn = round_index % 3
      threads = 0
      authors.clear()
      secret = labels_of(puzzle_of(Level.all[round_index]).secret)
      if takes_turns and round_index >= 2 {
        comber = (turn + 2) % 3
        secret.reverse()
        tab.click("Start combing")
        helpers.set_pattern(tab, secret)
      }
    } else {
      if act == :sew { threads += 1 } else { scores[turn] -= 3 }
      if comber is some(seat) {
        scores[seat] += if act == :sew { 1 } else { 3 }
      }

      if act == :miss and pause == :stay { tab.click("Back to the feathers") }
      authors.insert(0, friends[turn])
      turn = (turn + 1) % 3
      if turn == comber { turn = (turn + 1) % 3 }
    }

    expect headline(tab) == "{friends[turn]}’s turn"
    expect tab.texts(css(".ledger strong")) == authors and tab.count(css(".thread")) == threads
    expect tab.texts(css(".score")) == scores.map(score => "{score}")
  }
}
