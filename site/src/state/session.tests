import test_tabs { css, wait }
import ../helpers {
  carry_on, come_back, headline, labels_of, open_game, puzzle_of, resume_from_menu, resume_game,
  sew_from_middle, taking_turns,
}
import ../rules/levels { Level }

with test_tabs

test "someone who only dawdles sees the rivals play a whole game out" {
  set_time_limit(3m)
  tab = open_game([""], rivals: [:wren, :heron, :magpie])
  tab.set_frame_rate(1)
  for _ in 0..200 {
    if tab.is_visible("Play again") { break }
    carry_on(tab)
    wait(5s)
  }

  expect tab.is_visible("Play again") and tab.texts(css(".score"))[0] == "0"
}

test "nothing that's pressed at random breaks the page" {
  set_time_limit(3m)
  open_game(["Ada", "Bo"], rivals: [:wren]).run_random_steps(80)
}

type Act = sew | miss | win
type Pause = stay | menu | reload

// The score is kept beside the page, by the rules in README.md. The pause comes straight after each
// act, so a call is left while its combs are running.
test "the page agrees with a score sheet, even if the players leave and come back after every move" {
  set_time_limit(3m)
  pause = Pause.all[each(0..3)]
  friends: List<Text> = ["Ada", "Bo", "Cy"]
  takes_turns = each(false, true)
  tab = if takes_turns { resume_game(taking_turns(friends, won: 0)) } else { open_game(friends) }
  tab.set_frame_rate(1)
  var scores = [0, 0, 0], round_index = 0, turn = 0, threads = 0, authors = List<Text>()
  var comber: Int? = none, secret = labels_of(puzzle_of(:fledgling).secret)
  var acts: List<Act> = [:sew, :miss, :win, :miss, :miss, :sew, :sew, :win, :sew]
  if takes_turns { acts.extend([:miss, :miss, :win, :sew, :sew]) }
  for act in acts {
    var labels = copy secret
    if act == :miss { labels.swap(0, 1) }
    if tab.count(css(".face-down")) > 0 { tab.click("Show {friends[turn]}’s recipe") }
    if act == :sew { sew_from_middle(tab, 1) } else { helpers.call(tab, labels) }
    if pause == :menu { resume_from_menu(tab) }
    if pause == :reload { come_back(tab) }
    wait(20s)
    if act == :win {
      prize = max(4, 5 * labels.size - threads)
      scores[turn] += prize
      expect tab.texts(css("strong.taker")).last() == "{friends[turn]} +{prize}"
      tab.click("Next round")
      round_index += 1
      turn = round_index % 3
      threads = 0
      authors.clear()
      secret = labels_of(puzzle_of(Level.all[round_index]).secret)
      if takes_turns and round_index >= 2 {
        comber = (turn + 2) % 3
        secret.reverse()
        tab.click("Start combing")
        helpers.set_pattern(tab, secret)
      }
    } else {
      if act == :sew { threads += 1 } else { scores[turn] -= 3 }
      if comber is some(seat) {
        scores[seat] += if act == :sew { 1 } else { 3 }
      }

      if act == :miss and pause == :stay { tab.click("Back to the feathers") }
      authors.insert(0, friends[turn])
      turn = (turn + 1) % 3
      if turn == comber { turn = (turn + 1) % 3 }
    }

    expect headline(tab) == "{friends[turn]}’s turn"
    expect tab.texts(css(".ledger strong")) == authors and tab.count(css(".thread")) == threads
    expect tab.texts(css(".score")) == scores.map(score => "{score}")
  }
}
