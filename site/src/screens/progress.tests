import test_tabs { css }
import ../player { count_flower, estimate, glimpse, start_game }

test "the score adds up, but doesn't give a count away" with test_tabs {
  tab = start_game()
  count_flower(tab, 21, 14)
  tab.click("Next round")
  glimpse(tab)
  estimate(tab, 19, 11)
  expect tab.texts(css(".round, .score")) == ["Round 2 of 10", "88 points"]
  tab.click("Skip")
  expect tab.texts(css(".score")) == ["188 points"] and tab.count(css(".done")) == 2
}
