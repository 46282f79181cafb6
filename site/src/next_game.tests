// Which field the next game is played on, when no link names one.
import test_tabs { css, open_tab }
import ./player { play_blindly, shared_field, start_game }
import ./rules/deal { Field }
import ./rules/dealt { wild_7 }

with test_tabs

test "each new game is a new field" {
  tab = start_game(Field.classic(1))
  var fields = Set<Int>()
  for _ in 1..=3 {
    play_blindly(tab)
    expect fields.add(shared_field(tab))
    tab.click("Play a new field")
  }
}

test "visitors without a link get different fields" {
  var fields = Set<Int>()
  for visitor in ["ann", "bo"] {
    tab = open_tab("/", browser: visitor)
    tab.click("Play")
    play_blindly(tab)
    expect fields.add(shared_field(tab))
  }
}

test "the garden's switch sets the next game's kind" {
  set_time_limit(120s)
  tab = start_game(wild_7)
  for (is_switched, header) in [(false, "Wild · "), (true, ""), (true, "Wild · ")] {
    play_blindly(tab)
    if is_switched { tab.click("Wild") }
    tab.click("Play a new field")
    expect tab.texts(css(".round")) == ["{header}Round 1 of 10"]
  }
}
