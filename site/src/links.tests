import test_tabs { BrowserTab, css, open_tab }
import ./player { challenge, count_flower, expect_flower, play_blindly, shared_field, start_game }
import ./rules/deal { Field }
import ./rules/dealt { field_7 }

with test_tabs

fn link_lines(tab: BrowserTab) -> List<Text> {
  tab.texts(css("p")).filter(line => line.starts_with("This link"))
}

test "a link names its field, from the first to the last" {
  field = each(1, 99_999)
  expect open_tab("/?field={field}").is_visible("This link deals the flowers of field {field}.")
}

test "a link with a broken field number still starts a game" {
  tab = open_tab("/?field={each("", "0", "-3", "100000", "daisy")}")
  tab.click("Play")
  expect tab.is_visible("Open the flower")
}

test "a valid wild link wins over a classic one, and an invalid one is ignored" {
  (query, field, name) = each(
    ("field=7&wild=9", Field.wild(9), "wild field 9"),
    ("wild=99999&field=7", Field.wild(99_999), "wild field 99999"),
    ("field=x&wild=1", Field.wild(1), "wild field 1"),
    ("field=7&wild=0", field_7, "field 7"),
    ("field=7&wild=100000", field_7, "field 7"),
    ("field=7&wild=x", field_7, "field 7"),
    ("field=7&wild=", field_7, "field 7"),
  )
  tab = open_tab("/?{query}")
  expect link_lines(tab) == ["This link deals the flowers of {name}."]
  expect tab.is_checked("Wild") == (field.kind == :wild)
  tab.click("Play")
  expect_flower(tab, field, 1)
}

test "a friend who follows the link gets the same rounds, in a field that was drawn at random" {
  tab = start_game()
  play_blindly(tab)
  tab.click("Play a new field")
  play_blindly(tab)
  friend = start_game(Field.classic(shared_field(tab)), browser: "friend")
  play_blindly(friend)
  expect friend.texts(css(".bed li")) == tab.texts(css(".bed li"))
  expect shared_field(friend) == shared_field(tab)
}

test "the switch is off without a valid wild link, and says what it means" {
  tab = open_tab(each("/", "/?wild=0"))
  expect not tab.is_checked("Wild") and link_lines(tab).is_empty()
  expect tab.has_text(css("#wild-meaning"), "can’t be learned by heart")
}

test "a switch that's set against the link deals a random field of its own kind" {
  set_time_limit(120s)
  (link, header, parameter) =
    each(("/?field=7", "Wild · Round 1 of 10", "wild"), ("/?wild=7", "Round 1 of 10", "field"))
  tab = open_tab(link)
  tab.click("Wild")
  tab.click("Greenhouse")
  tab.click("Field")
  expect link_lines(tab).is_empty()
  tab.click("Play")
  expect tab.texts(css(".round")) == [header]
  play_blindly(tab)
  copied = challenge(tab)
  expect copied.contains("/?{parameter}=") and not copied.ends_with("=7")
}

test "a switch that's set back takes up the link again" {
  tab = open_tab("/?field=7")
  tab.click("Wild")
  tab.click("Wild")
  expect link_lines(tab) == ["This link deals the flowers of field 7."]
  tab.click("Play")
  count_flower(tab, 10, 10)
  expect tab.texts(css(".round, .count")) == ["Round 1 of 10", "21", "13"]
}
