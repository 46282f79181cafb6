import test_tabs { BrowserTab, css, open_blank_tab, open_tab, role, wait }
import ../picture { expect_arms, expect_ring, expect_seeds, outlined_seeds, shapes_in }
import ../player {
  count_all_flowers, count_flower, play_perfectly, reload_and_carry_on, start_game, start_in,
}
import ../rules/deal { Field }
import ../rules/dealt { field_7, flower_in, wild_7 }
import ../rules/head { Head, Side }
import ../rules/ruler
import ../stored { stored_game }
import ../windows { is_in_window }

with test_tabs

const menu = "From the field"

fn offers(tab: BrowserTab) -> List<Text> {
  tab.click(menu)
  names = tab.texts(role(:menuitem))
  tab.press("escape")
  names
}

fn choose(tab: BrowserTab, flower: Str) {
  tab.click(menu)
  tab.click(role(:menuitem, flower))
}

// The angle, the number of seeds and the ring, as they're written beside their sliders.
fn captions(tab: BrowserTab) -> List<Text> { tab.texts(css(".caption strong")) }

fn counts(tab: BrowserTab) -> Text { tab.texts(css(".count")).join(" & ") }

fn is_on(tab: BrowserTab, button: Str) -> Bool { tab.attribute(button, "aria-pressed") == "true" }

// Every seed's outline and glint, as they're drawn.
fn drawn_seeds(tab: BrowserTab) -> List<Text?> {
  List.filled_by(tab.count(css(".seeds path")), at => {
    tab.attribute(css(".seeds path:nth-child({at + 1})"), "d")
  })
}

test "the first screen has no flowers to offer, even when there's a kept game" {
  tab = open_tab("/?field=7")
  tab.click("Greenhouse")
  expect not tab.is_visible(menu)
  expect captions(tab) == ["137.508°", "450", "11.3 units"] and counts(tab) == "34 & 21"
  tab.click("Field")
  tab.click("Play")
  count_flower(tab, 21, 13)
  tab.click("Greenhouse")
  expect tab.is_visible(menu)
  tab.reload()
  expect tab.is_visible("Carry on")
  tab.click("Greenhouse")
  expect not tab.is_visible(menu)
}

test "a flower to count isn't offered before, during or after a look, until it's answered" {
  tab = start_game()
  for step in ["Open the flower", "I’ve seen enough", "Count the arms"] {
    tab.click("Greenhouse")
    expect tab.is_disabled(menu)
    tab.click("Field")
    tab.click(step)
    wait(1s)
  }

  tab.click("Skip")
  tab.click("Next round")
  tab.click("Open the flower")
  tab.click("Greenhouse")
  expect offers(tab) == ["Round 1"]
}

test "a flower comes as the game showed it, and choosing it again puts it back" {
  tab = start_game()
  count_flower(tab, 21, 13)
  in_the_game = drawn_seeds(tab)
  tab.click("Next round")
  count_flower(tab, 19, 11)
  tab.click("Greenhouse")
  expect captions(tab) == ["137.508°", "450", "11.3 units"]
  expect offers(tab) == ["Round 1", "Round 2"]
  choose(tab, "Round 1")
  expect captions(tab) == ["137.508°", "156", "7.3 units"]
  expect is_on(tab, "Mirror") and counts(tab) == "21 & 13"
  expect drawn_seeds(tab) == in_the_game and shapes_in(tab, css(".glints")) == 156
  tab.click("Mirror")
  expect counts(tab) == "13 & 21"
  choose(tab, "Round 1")
  expect counts(tab) == "21 & 13"

  for button in ["Rotate", "Lucas", "Next clear ring", "Number of seeds: increase", "Seeds"] {
    tab.click(button)
  }

  choose(tab, "Round 1")
  expect captions(tab) == ["137.508°", "156", "7.3 units"]
  expect drawn_seeds(tab) == in_the_game and is_on(tab, "Both")
}

test "the flowers are offered after Carry on, and changing one leaves the game as it was" {
  set_time_limit(120s)
  tab = start_game()
  play_perfectly(tab, field_7, 1, 3)
  count_flower(tab, 19, 31)
  (in_the_game, kept) = (drawn_seeds(tab), stored_game(tab))
  for _ in 1..=2 {
    reload_and_carry_on(tab)
    expect counts(tab) == "19 & 31" and tab.texts(css(".score")) == ["400 points"]
    tab.click("Greenhouse")
    expect offers(tab) == ["Round 1", "Round 2", "Round 3", "Round 4"]
    choose(tab, "Round 4")
    expect captions(tab) == ["151.136°", "262", "10.7 units"] and counts(tab) == "19 & 31"
    tab.click("Golden")
    expect counts(tab) == "34 & 21"
    for button in ["Rotate", "Mirror", "Next clear ring", "Number of seeds: decrease", "Left"] {
      tab.click(button)
    }

    tab.click("Field")
    expect counts(tab) == "19 & 31" and tab.texts(css(".score")) == ["400 points"]
    expect drawn_seeds(tab) == in_the_game and stored_game(tab) == kept
  }
}

test "a wild round 6 brings the head that was asked, even while the regrown one is on show" {
  set_time_limit(120s)
  tab = start_game(wild_7)
  play_perfectly(tab, wild_7, 1, 5)
  count_flower(tab, 13, 60)
  tab.click("At the golden angle")
  tab.click("Greenhouse")
  choose(tab, "Round 6")
  expect captions(tab) == ["138.044°", "556", "17.4 units"] and counts(tab) == "13 & 60"
  choose(tab, "Round 4")
  expect captions(tab) == ["76.268°", "240", "10.0 units"]
  expect is_on(tab, "Mirror") and counts(tab) == "19 & 33"
  tab.click("Field")
  expect is_on(tab, "At the golden angle")
}

test "a lineup's heads come once one is picked, with Squeezed, and leave the ring alone" {
  set_time_limit(120s)
  tab = start_game()
  count_all_flowers(tab)
  tab.click("Greenhouse")
  expect offers(tab).last() == "Round 6"
  tab.click("Field")
  tab.click("Flower C")
  tab.click("Greenhouse")
  expect offers(tab)[6..] == ["7A", "7B", "7C"]
  choose(tab, "Round 6")
  expect captions(tab)[2] == "16.5 units"
  choose(tab, "7A")
  expect captions(tab) == ["136.508°", "240", "13.4 units"]
  expect is_on(tab, "Squeezed") and is_on(tab, "Mirror") and shapes_in(tab, css(".squeezed")) == 201
  choose(tab, "7C")
  expect captions(tab)[0] == "137.508°"
  expect not is_on(tab, "Mirror") and shapes_in(tab, css(".squeezed")) == 0

  // The ring had only given way, and one that fits doesn't move.
  tab.type("Number of seeds", "450")
  expect captions(tab)[2] == "16.5 units"
  choose(tab, "Round 1")
  choose(tab, "7B")
  expect captions(tab)[2] == "7.3 units"
}

const all_twenty: List<Text> = [
  "Round 1", "Round 2", "Round 3", "Round 4", "Round 5", "Round 6", "7A", "7B", "7C", "8A", "8B",
  "8C", "9A", "9B", "9C", "9D", "10A", "10B", "10C", "10D",
]

// Plays a whole game, and goes from its garden to the greenhouse.
fn study_after(tab: BrowserTab, field: Field) {
  start_in(tab, field)
  play_perfectly(tab, field, 1, 10)
  tab.click("Greenhouse")
}

fn heads_of(field: Field) -> List<Head> {
  var heads = List<Head>()
  for round in 1..=10 {
    match deal.puzzle(field, round) {
      :counting(marked) => heads.push(marked.head)
      :spotting(lineup) => heads.extend(lineup.heads)
    }
  }

  heads
}

// A browser keeps a slider within its ends, so this would also see a flower that's out of reach.
fn expect_sliders(tab: BrowserTab, head: Head) {
  angle = min(head.turn, 360_000 - head.turn)
  expect tab.value("Whole degrees") == "{angle / 1000}"
  expect tab.value("Thousandths of a degree") == "{angle % 1000}"
  expect tab.value("Number of seeds") == "{head.seeds}"
  expect "{tab.value("Size of the ring")} units" == captions(tab)[2].replace(".", "")
  expect is_on(tab, "Mirror") == (head.turn > 180_000)
}

test "on a phone, each of a garden's twenty flowers can be chosen by keyboard" {
  set_time_limit(120s)
  tab = open_blank_tab()
  tab.resize(390, 800)
  study_after(tab, field_7)
  for _ in 1..=3 {
    if not tab.is_focused(menu) { tab.press("tab") }
  }

  for at, head in heads_of(field_7) {
    expect tab.is_focused(menu)
    tab.press("enter")
    for _ in 0..at { tab.press("down") }
    expect tab.is_focused(all_twenty[at]) and not tab.overflows_horizontally(css("html"))
    tab.press("enter")
    expect_sliders(tab, head)
    expect not tab.overflows_horizontally(css("html"))
  }
}

test "the open menu shows all twenty inside the window, and clear of the flower if there's room" {
  set_time_limit(120s)
  tab = open_blank_tab()
  tab.add_touch_screen()
  study_after(tab, field_7)
  for (width, height, has_room) in [
    (320, 560, false), (360, 640, true), (390, 660, true), (844, 340, true), (1280, 800, true),
  ] {
    tab.resize(width, height)
    wait(1s)
    tab.tap(menu)
    wait(1s)
    (list, disk) = (tab.bounding_box(role(:menu)), tab.bounding_box(css(".disk")))
    expect is_in_window(list, width, height)
    expect not tab.overflows_horizontally(role(:menu))
      and not tab.overflows_horizontally(css("html"))
    if has_room {
      expect list.y >= disk.y + disk.height or list.x >= disk.x + disk.width
    }

    last = tab.bounding_box("10D")
    expect last.y + last.height <= list.y + list.height
    tab.tap("10D")
  }
}

test "every flower is drawn as it was dealt, with its ring and arms or its squeezed seeds" {
  set_time_limit(120s)
  field = Field { kind: each(:classic, :wild), number: 7 }
  tab = open_blank_tab()
  study_after(tab, field)
  expect offers(tab) == all_twenty
  for at, head in heads_of(field) {
    choose(tab, all_twenty[at])
    expect_seeds(tab, ".flower", head)
    expect_sliders(tab, head)
    if at < 6 {
      marked = flower_in(field, at + 1)
      expect_ring(tab, head, marked.ring)
      for side in Side.all { expect_arms(tab, marked, side, marked.answer.toward(side)) }
      expect counts(tab) == "{marked.answer.left} & {marked.answer.right}"
    } else {
      expect outlined_seeds(tab, ".squeezed", head) == ruler.squeezed_seeds(head)
    }
  }
}

test "a new game replaces the flowers with its own, and leaves the greenhouse's as it was" {
  set_time_limit(120s)
  tab = open_blank_tab()
  study_after(tab, field_7)
  choose(tab, "Round 1")
  from_field_7 = drawn_seeds(tab)
  tab.click("Field")
  expect tab.texts(css(".points strong")) == ["1000 of 1000 points"]
  tab.click("Play a new field")
  count_flower(tab, 10, 10)
  (in_the_game, answer) = (drawn_seeds(tab), counts(tab))
  expect in_the_game != from_field_7
  tab.click("Greenhouse")
  expect offers(tab) == ["Round 1"] and drawn_seeds(tab) == from_field_7
  choose(tab, "Round 1")
  expect drawn_seeds(tab) == in_the_game and counts(tab) == answer
}
