import test_tabs { BrowserTab, css, open_tab, wait }
import ../player { count_all_flowers, pick_flowers, play_blindly, start_game }
import ../rules/deal { Field }
import ../sharing { Sharing }

with test_tabs

test "the garden shows each round, and shares a link to the same field" {
  tab = start_game()
  count_all_flowers(tab)
  pick_flowers(tab, ["C", "B", "A", "A"])
  expect tab.texts(css("h2, .points strong")) == ["Botanist", "800 of 1000 points"]
  expect tab.texts(css(".bed strong")).join(" ") == "100 100 100 100 100 100 100 0 100 0"
  expect tab.texts(css(".bed small"))[4..].join(", ")
    == "49 & 30, 55 & 34, spotted, missed, spotted, missed"
  expect tab.count(css(".bloom")) == 8
  expect tab.attribute(css("li:first-child .stem"), "d") == "M0,0Q8,-115 0,-230"
  expect tab.attribute(css("li:last-child .stem"), "d") == "M0,0Q8,-15 0,-30"
  tab.click("Challenge a friend")
  copied = tab.copied() else ""
  expect copied.starts_with("I scored 800 ") and copied.ends_with("/?field=7")
  expect tab.is_visible("Copied a link to these flowers.") and tab.count(css("[readonly]")) == 0
  tab.click("Play a new field")
  expect tab.texts(css(".round, .score")) == ["Round 1 of 10", "0 points"]
}

test "a challenge says if its game had no timer, however the garden's switch is set" {
  (is_timed, boast) = each((true, "I scored 900"), (false, "I scored 900 with no timer"))
  tab = start_game(is_timed: is_timed)
  count_all_flowers(tab)
  pick_flowers(tab, ["C", "A", "A", "B"])
  for _ in 1..=2 {
    tab.set_clipboard("")
    tab.click("Challenge a friend")
    copied = tab.copied() else ""
    expect copied.starts_with("{boast} in Spirals in the Sunflower. Try the same flowers: http")
    expect copied.ends_with("/?field=7")
    tab.click("No timer")
  }
}

// Refuses the first time that it's asked.
type BalkyClipboard { has_refused: Bool = false }

BalkyClipboard is Sharing {
  fn copy_text(edit self, _text: Str) -> Sharing.copy_text {
    if replace(edit @has_refused, true) { :copied } else { :refused }
  }
}

test "a challenge that can't be copied is shown, until it can be" with Sharing = BalkyClipboard {} {
  tab = start_game()
  count_all_flowers(tab)
  pick_flowers(tab, ["C", "B", "A", "A"])
  tab.click("Challenge a friend")
  shown = tab.value("This browser wouldn’t copy it, so here it is")
  expect shown.starts_with("I scored 800 ") and shown.ends_with("/?field=7")
  expect not tab.is_visible("Copied a link to these flowers.")
  wait(1s)
  tab.click("Challenge a friend")
  expect tab.is_visible("Copied a link to these flowers.") and tab.count(css("[readonly]")) == 0
}

// The field that the challenge links to. The rest of the link differs between test browsers.
fn shared_field(tab: BrowserTab) -> Int {
  tab.click("Challenge a friend")
  copied = tab.copied() else panic("the challenge was copied")
  copied.cut_text("/?field=").1?.to_int() else panic("it ends with a link")
}

test "each new game is a new field" {
  tab = start_game(Field.classic(1))
  var fields = Set<Int>()
  for _ in 1..=3 {
    play_blindly(tab)
    expect fields.add(shared_field(tab))
    tab.click("Play a new field")
  }
}

test "visitors without a link get different fields" {
  var fields = Set<Int>()
  for visitor in ["ann", "bo"] {
    tab = open_tab("/", browser: visitor)
    tab.click("Play")
    play_blindly(tab)
    expect fields.add(shared_field(tab))
  }
}

test "a friend who follows the link gets the same rounds, in a field that was drawn at random" {
  tab = start_game()
  play_blindly(tab)
  tab.click("Play a new field")
  play_blindly(tab)
  friend = start_game(Field.classic(shared_field(tab)), browser: "friend")
  play_blindly(friend)
  expect friend.texts(css(".bed li")) == tab.texts(css(".bed li"))
  expect shared_field(friend) == shared_field(tab)
}

test "each rank begins at its own score" {
  expect [0, 399, 400, 649].map(total => rank(total))
    == ["Seedling", "Seedling", "Gardener", "Gardener"]
  expect [650, 849, 850].map(total => rank(total)) == ["Botanist", "Botanist", "Golden eye"]
}

test "a link names its field, from the first to the last" {
  field = each(1, 99_999)
  expect open_tab("/?field={field}").is_visible("This link deals the flowers of field {field}.")
}

test "a link with a broken field number still starts a game" {
  tab = open_tab("/?field={each("", "0", "-3", "100000", "daisy")}")
  tab.click("Play")
  expect tab.is_visible("Open the flower")
}
