import test_tabs { css, wait }
import ../player { challenge, count_all_flowers, pick_flowers, play_perfectly, start_game }
import ../rules/dealt { lineup_in, wild_7 }
import ../sharing { Sharing }

with test_tabs

test "the garden shows each round, and shares a link to the same field" {
  tab = start_game()
  count_all_flowers(tab)
  pick_flowers(tab, ["C", "B", "A", "A"])
  expect tab.texts(css("h2, .points strong")) == ["Botanist", "800 of 1000 points"]
  expect tab.texts(css(".bed strong")).join(" ") == "100 100 100 100 100 100 100 0 100 0"
  expect tab.texts(css(".bed small"))[4..].join(", ")
    == "49 & 30, 55 & 34, spotted, missed, spotted, missed"
  expect tab.count(css(".bloom")) == 8
  expect tab.attribute(css("li:first-child .stem"), "d") == "M0,0Q8,-115 0,-230"
  expect tab.attribute(css("li:last-child .stem"), "d") == "M0,0Q8,-15 0,-30"
  copied = challenge(tab)
  expect copied.starts_with("I scored 800 ") and copied.ends_with("/?field=7")
  expect tab.is_visible("Copied a link to these flowers.") and tab.count(css("[readonly]")) == 0
  tab.click("Play a new field")
  expect tab.texts(css(".round, .score")) == ["Round 1 of 10", "0 points"]
}

test "a challenge says if its game had no timer, however the garden's switch is set" {
  (is_timed, boast) = each((true, "I scored 900"), (false, "I scored 900 with no timer"))
  tab = start_game(is_timed: is_timed)
  count_all_flowers(tab)
  pick_flowers(tab, ["C", "A", "A", "B"])
  for _ in 1..=2 {
    tab.set_clipboard("")
    copied = challenge(tab)
    expect copied.starts_with("{boast} in Spirals in the Sunflower. Try the same flowers: http")
    expect copied.ends_with("/?field=7")
    tab.click("No timer")
  }
}

test "an untimed wild game is shared as it was played, whatever the switches say" {
  set_time_limit(120s)
  last = lineup_in(wild_7, 10)
  tab = start_game(wild_7, is_timed: false)
  play_perfectly(tab, wild_7, 1, 9)
  tab.click(if last.answer == 0 { "Flower B" } else { "Flower A" })
  tab.click("See your garden")
  tab.click("No timer")
  tab.click("Wild")
  expect not tab.is_checked("No timer") and not tab.is_checked("Wild")
  copied = challenge(tab)
  expect copied.starts_with(
    "I scored 900 on a wild field with no timer in Spirals in the Sunflower."
  )
  expect copied.ends_with("/?wild=7")
}

// Refuses the first time that it's asked.
type BalkyClipboard { has_refused: Bool = false }

BalkyClipboard is Sharing {
  fn copy_text(edit self, _text: Str) -> Sharing.copy_text {
    if replace(edit @has_refused, true) { :copied } else { :refused }
  }
}

test "a challenge that can't be copied is shown, until it can be" with Sharing = BalkyClipboard {} {
  tab = start_game()
  count_all_flowers(tab)
  pick_flowers(tab, ["C", "B", "A", "A"])
  tab.click("Challenge a friend")
  shown = tab.value("This browser wouldn’t copy it, so here it is")
  expect shown.starts_with("I scored 800 ") and shown.ends_with("/?field=7")
  expect not tab.is_visible("Copied a link to these flowers.")
  wait(1s)
  tab.click("Challenge a friend")
  expect tab.is_visible("Copied a link to these flowers.") and tab.count(css("[readonly]")) == 0
}

test "each rank begins at its own score" {
  expect [0, 399, 400, 649].map(total => rank(total))
    == ["Seedling", "Seedling", "Gardener", "Gardener"]
  expect [650, 849, 850].map(total => rank(total)) == ["Botanist", "Botanist", "Golden eye"]
}
