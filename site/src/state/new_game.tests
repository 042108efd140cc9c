import test_tabs { open_tab }
import ../helpers { stored_game }

with test_tabs

test "each new game draws the rivals' luck afresh, and apart from its deal" {
  tab = open_tab("/")
  var drawn = Set<Int>()
  for _ in 0..2 {
    tab.click("Start a new game")
    drawn.add(stored_game(tab).seed)
    drawn.add(stored_game(tab).luck)
    tab.click("Menu")
  }

  expect drawn.size == 4
}
