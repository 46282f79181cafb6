import test_tabs { css, open_tab }
import ../player { count_all_flowers, pick_flowers, start_game }

with test_tabs

test "the garden shows each round, and shares a link to the same field" {
  tab = start_game()
  count_all_flowers(tab)
  pick_flowers(tab, ["C", "B", "A", "A"])
  expect tab.texts(css("h2, .points strong")) == ["Botanist", "800 of 1000 points"]
  expect tab.texts(css(".bed strong")).join(" ") == "100 100 100 100 100 100 100 0 100 0"
  expect tab.texts(css(".bed small"))[4..].join(", ")
    == "49 & 30, 55 & 34, spotted, missed, spotted, missed"
  expect tab.count(css(".bloom")) == 8
  expect tab.attribute(css("li:first-child .stem"), "d") == "M0,0Q8,-115 0,-230"
  expect tab.attribute(css("li:last-child .stem"), "d") == "M0,0Q8,-15 0,-30"
  tab.click("Challenge a friend")
  copied = tab.copied() else ""
  expect copied.starts_with("I scored 800 ") and copied.ends_with("/?field=7")
  tab.click("Play a new field")
  expect tab.texts(css(".round, .score")) == ["Round 1 of 10", "0 points"]
}

test "only a better score in a timed game replaces the best" {
  (before, is_timed, after) = each((500, true, 900), (950, true, 950), (500, false, 500))
  tab = open_tab("/?field=7")
  tab.store(:local, "best-score", "{before}")
  tab.reload()
  if not is_timed { tab.click("No timer") }
  tab.click("Play")
  count_all_flowers(tab)
  pick_flowers(tab, ["C", "A", "A", "A"])
  expect tab.texts(css(".points"))
    == ["900 of 1000 points · Your best against the timer is {after}"]
  expect tab.stored(:local, "best-score") == "{after}"
}

test "a game still ends when its score can't be saved" {
  tab = start_game()
  tab.set_storage_full(true)
  count_all_flowers(tab)
  pick_flowers(tab, ["C", "A", "A", "D"])
  expect tab.texts(css("h2, .points strong")) == ["Golden eye", "1000 of 1000 points"]
}

test "a link with a broken field number still starts a game" {
  tab = open_tab("/?field={each("", "0", "-3", "100000", "daisy")}")
  tab.click("Play")
  expect tab.is_visible("Open the flower")
}
