import test_tabs { BrowserTab, css, role, wait }
import ../helpers { open_game, sew_from_middle }

with test_tabs

// The text that a screen reader reads out when it changes.
fn announced(tab: BrowserTab) -> Text { tab.texts(role(:status)).join(" ") }

test "a rival's thread is announced, and so is the turn that follows" {
  tab = open_game(["Ada"], rivals: [:heron])
  sew_from_middle(tab, 1)
  expect announced(tab).contains("Ada sewed pass 1: 3 mm down.")
  wait(4s)
  expect announced(tab).contains("Heron sewed pass 2: 20 mm right.")
  expect announced(tab).contains("Ada’s turn Push the needle into any spot")
}

test "a person's thread is announced when they play alone, or with a friend" {
  tab = open_game(if each(true, false) { ["Ada"] } else { ["Ada", "Bo"] })
  sew_from_middle(tab, 1)
  expect announced(tab).contains("Ada sewed pass 1: 3 mm down.")
}
