import test_tabs { BrowserTab, becomes_true, css, role, wait }
import ../helpers {
  headline, lay, open_game, puzzle_of, resume_game, rounds_won, sew_from_middle, taking_turns,
}
import ../rules/rivals { Rival }

with test_tabs

// The text that a screen reader reads out when it changes.
fn announced(tab: BrowserTab) -> Text { tab.texts(role(:status)).join(" ") }

test "a rival's thread is announced, and so is the turn that follows" {
  tab = open_game(["Ada"], rivals: [:heron])
  sew_from_middle(tab, 1)
  expect announced(tab).contains("Ada sewed pass 1: 3 mm down.")
  wait(4s)
  expect announced(tab).contains("Heron sewed pass 2: 20 mm right.")
  expect announced(tab).contains("Ada’s turn Push the needle into any spot")
}

test "a person's thread is announced when they play alone, or with a friend" {
  tab = open_game(if each(true, false) { ["Ada"] } else { ["Ada", "Bo"] })
  sew_from_middle(tab, 1)
  expect announced(tab).contains("Ada sewed pass 1: 3 mm down.")
}

test "at any table, the latest thread is announced just once, beside the turn" {
  set_time_limit(2m)
  tables: List<(List<Text>, List<Rival>)> = [
    (["Ada", "Bo"], []),
    (["Ada"], [:heron]),
    (["Ada"], [:wren, :heron]),
    (["Ada", "Bo"], [:heron, :magpie]),
  ]

  // With a comber, the first two tables have one solver, who moves again after each thread.
  (names, rivals) = tables[each(0..4)]
  var saved = taking_turns(names, rivals: rivals)
  saved.takes_turns = each(false, true)
  if saved.replay()?.is_combing == true {
    saved.events.push(:set_pattern(puzzle_of(:kingfisher).secret))
  }

  tab = resume_game(saved)
  for threads in 1..=3 {
    if tab.is_visible("Sew pass 1") { sew_from_middle(tab, threads) }
    expect becomes_true(4s, () => tab.count(css(".ledger li")) == threads)
    (name, clue) = (tab.texts(css(".ledger strong"))[0], tab.texts(css(".clue"))[0])
    expect announced(tab).contains("{name} sewed {clue.lower_ascii()}.")
    expect announced(tab).split_text(" sewed ").list().size == 2
    expect announced(tab).contains(headline(tab))
  }
}

// The sentences that show under the headline.
fn sentences(tab: BrowserTab) -> List<Text> {
  tab.texts(css(".prompt :not(.sr-only) > p:not(.banter)"))
}

test "the prompt gives advice on a rival's turn until there's a thread to tell of" {
  tab = open_game(["Ada"], rivals: [:heron], events: rounds_won(1))
  expect headline(tab) == "Heron’s turn" and sentences(tab) == ["Try out the combs while you wait."]
  expect tab.texts(css(".banter q")) == ["I can stand here all day."]
  wait(4s)
  tab.press_in(css(".hoop"), "space")
  expect tab.attribute(css(".needle"), "transform") == "translate(0 0)"
  expect sentences(tab) == ["Follow this speck through which pass? Everyone will see."]
  tab.click("Sew pass 1")
  expect sentences(tab) == ["Ada sewed pass 1: 26 mm up."]
  expect tab.texts(css(".banter q")) == ["Measure twice, and comb once."]
}

test "among friends, someone named You is spoken to, in their turn and their recipe" {
  tab = open_game(["You", "Bo"])
  lay(tab, "Wide pull down", 1)
  for _ in 0..2 { sew_from_middle(tab, 1) }
  expect headline(tab) == "Your turn" and tab.texts(css(".draft h2")) == ["Your recipe"]
  expect tab.is_visible("Show your recipe")
}

test "a comber named You is spoken to" {
  tab = resume_game(taking_turns(["You", "Bo"]))
  expect headline(tab) == "You comb this round. Everyone else, look away."
  tab.click("Start combing")
  expect headline(tab) == "Your turn to comb"
}
