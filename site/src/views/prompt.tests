import test_tabs { BrowserTab, becomes_true, css, role, wait }
import ../helpers { headline, open_game, puzzle_of, resume_game, sew_from_middle, taking_turns }
import ../rules/rivals { Rival }

with test_tabs

// The text that a screen reader reads out when it changes.
fn announced(tab: BrowserTab) -> Text { tab.texts(role(:status)).join(" ") }

test "a rival's thread is announced, and so is the turn that follows" {
  tab = open_game(["Ada"], rivals: [:heron])
  sew_from_middle(tab, 1)
  expect announced(tab).contains("Ada sewed pass 1: 3 mm down.")
  wait(4s)
  expect announced(tab).contains("Heron sewed pass 2: 20 mm right.")
  expect announced(tab).contains("Ada’s turn Push the needle into any spot")
}

test "a person's thread is announced when they play alone, or with a friend" {
  tab = open_game(if each(true, false) { ["Ada"] } else { ["Ada", "Bo"] })
  sew_from_middle(tab, 1)
  expect announced(tab).contains("Ada sewed pass 1: 3 mm down.")
}

test "at any table, the latest thread is announced just once, beside the turn" {
  set_time_limit(2m)
  tables: List<(List<Text>, List<Rival>)> = [
    (["Ada", "Bo"], []),
    (["Ada"], [:heron]),
    (["Ada"], [:wren, :heron]),
    (["Ada", "Bo"], [:heron, :magpie]),
  ]

  // With a comber, the first two tables have one solver, who moves again after each thread.
  (names, rivals) = tables[each(0..4)]
  var saved = taking_turns(names, rivals: rivals)
  saved.takes_turns = each(false, true)
  if saved.replay()?.is_combing == true {
    saved.events.push(:set_pattern(puzzle_of(:kingfisher).secret))
  }

  tab = resume_game(saved)
  for threads in 1..=3 {
    if tab.is_visible("Sew pass 1") { sew_from_middle(tab, threads) }
    expect becomes_true(4s, () => tab.count(css(".ledger li")) == threads)
    (name, clue) = (tab.texts(css(".ledger strong"))[0], tab.texts(css(".clue"))[0])
    expect announced(tab).contains("{name} sewed {clue.lower_ascii()}.")
    expect announced(tab).split_text(" sewed ").list().size == 2
    expect announced(tab).contains(headline(tab))
  }
}
