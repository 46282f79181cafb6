// Choosing, keeping and sharing a game's kind.
import test_tabs { BrowserTab, css, open_tab }
import ./picture { expect_seeds }
import ./player { count_flower, play_blindly, play_perfectly, standing, start_game }
import ./rules/deal { Field }
import ./rules/dealt { field_7, flower_in, lineup_in, wild_7 }
import ./stored { store_game }

with test_tabs

fn challenge(tab: BrowserTab) -> Text {
  tab.click("Challenge a friend")
  tab.copied() else panic("the challenge was copied")
}

fn link_lines(tab: BrowserTab) -> List<Text> {
  tab.texts(css("p")).filter(line => line.starts_with("This link"))
}

// Opens the round's flower, which has to be this field's.
fn expect_flower(tab: BrowserTab, field: Field, round: Int) {
  marked = flower_in(field, round)
  kind = if field.kind == :wild { "Wild · " } else { "" }
  expect tab.texts(css(".round")) == ["{kind}Round {round} of 10"]
  tab.click("Open the flower")
  expect_seeds(tab, ".flower", marked.head)
}

test "an untimed wild game is shared as it was played, whatever the switches say" {
  set_time_limit(120s)
  last = lineup_in(wild_7, 10)
  tab = start_game(wild_7, is_timed: false)
  play_perfectly(tab, wild_7, 1, 9)
  tab.click(if last.answer == 0 { "Flower B" } else { "Flower A" })
  tab.click("See your garden")
  tab.click("No timer")
  tab.click("Wild")
  expect not tab.is_checked("No timer") and not tab.is_checked("Wild")
  copied = challenge(tab)
  expect copied.starts_with(
    "I scored 900 on a wild field with no timer in Spirals in the Sunflower."
  )
  expect copied.ends_with("/?wild=7")
}

test "a wild game carries on as wild from a classic link" {
  tab = start_game(wild_7)
  play_perfectly(tab, wild_7, 1, 2)
  tab.visit("/?field=7")
  expect standing(tab) == "Wild · Round 3 of 10 · 200 points"
  expect not tab.is_checked("Wild")
  tab.click("Carry on")
  expect_flower(tab, wild_7, 3)
}

test "a game that was kept before there were wild fields carries on as classic" {
  tab = open_tab("/")
  store_game(
    tab,
    `{"field":7,"is_timed":true,"answers":[{"counted":[20,13,false]},{"counted":[19,11,false]}],`
      + `"phase":"waiting","looked_twice":false}`,
  )
  tab.visit(each("/", "/?wild=7"))
  expect standing(tab) == "Round 3 of 10 · 190 points"
  tab.click("Carry on")
  count_flower(tab, 10, 10)
  expect tab.texts(css(".round, .count")) == ["Round 3 of 10", "34", "21"]
}

test "a game that's carried on keeps its kind to its garden, whatever the link and the switch said" {
  set_time_limit(120s)
  (link, other_link, field, boast) = each(
    ("/?wild=7", "/?field=7", wild_7, "I scored 1000 on a wild field"),
    ("/?field=7", "/?wild=7", field_7, "I scored 1000"),
  )
  tab = start_game(field)
  tab.visit(other_link)
  tab.click("Carry on")
  always(() => not tab.is_visible(css("[role=switch]")), () => play_perfectly(tab, field, 1, 9))
  play_perfectly(tab, field, 10, 10)
  expect tab.is_checked("Wild") == (field.kind == :wild)
  copied = challenge(tab)
  expect copied.starts_with("{boast} in Spirals in the Sunflower.") and copied.ends_with(link)
}

test "a valid wild link wins over a classic one, and an invalid one is ignored" {
  (query, field, name) = each(
    ("field=7&wild=9", Field.wild(9), "wild field 9"),
    ("wild=99999&field=7", Field.wild(99_999), "wild field 99999"),
    ("field=x&wild=1", Field.wild(1), "wild field 1"),
    ("field=7&wild=0", field_7, "field 7"),
    ("field=7&wild=100000", field_7, "field 7"),
    ("field=7&wild=x", field_7, "field 7"),
    ("field=7&wild=", field_7, "field 7"),
  )
  tab = open_tab("/?{query}")
  expect link_lines(tab) == ["This link deals the flowers of {name}."]
  expect tab.is_checked("Wild") == (field.kind == :wild)
  tab.click("Play")
  expect_flower(tab, field, 1)
}

test "the switch is off without a valid wild link, and says what it means" {
  tab = open_tab(each("/", "/?wild=0"))
  expect not tab.is_checked("Wild") and link_lines(tab).is_empty()
  expect tab.has_text(css("#wild-meaning"), "can’t be learned by heart")
}

test "a switch that's set against the link deals a random field of its own kind" {
  set_time_limit(120s)
  (link, header, parameter) =
    each(("/?field=7", "Wild · Round 1 of 10", "wild"), ("/?wild=7", "Round 1 of 10", "field"))
  tab = open_tab(link)
  tab.click("Wild")
  tab.click("Greenhouse")
  tab.click("Field")
  expect link_lines(tab).is_empty()
  tab.click("Play")
  expect tab.texts(css(".round")) == [header]
  play_blindly(tab)
  copied = challenge(tab)
  expect copied.contains("/?{parameter}=") and not copied.ends_with("=7")
}

test "a switch that's set back takes up the link again" {
  tab = open_tab("/?field=7")
  tab.click("Wild")
  tab.click("Wild")
  expect link_lines(tab) == ["This link deals the flowers of field 7."]
  tab.click("Play")
  count_flower(tab, 10, 10)
  expect tab.texts(css(".round, .count")) == ["Round 1 of 10", "21", "13"]
}

test "the garden's switch sets the next game's kind" {
  set_time_limit(120s)
  tab = start_game(wild_7)
  for (is_switched, header) in [(false, "Wild · "), (true, ""), (true, "Wild · ")] {
    play_blindly(tab)
    if is_switched { tab.click("Wild") }
    tab.click("Play a new field")
    expect tab.texts(css(".round")) == ["{header}Round 1 of 10"]
  }
}
