import random
import test_tabs { BrowserTab, css, open_blank_tab, wait }
import ../picture { expect_seeds, outlined_seeds, shapes_in }
import ../player {
  count_all_flowers, count_blindly, count_each, count_flower, play_perfectly, start_game, start_in,
}
import ../rules/dealt { field_7, lineup_in }
import ../rules/deal { Round }
import ../rules/ruler
import ../windows { is_in_window }

with test_tabs

test "a lineup gives nothing away until a head is picked" {
  tab = start_game()
  count_all_flowers(tab)
  expect tab.count(css(".golden, .angle, .squeezed")) == 0
  tab.click("Flower C")
  expect tab.texts(css("h2, .points")) == ["That’s the golden one!", "100 points"]
  expect tab.texts(css(".angle")) == ["136.51°", "136.55°", "137.51° golden"]
  expect tab.is_disabled("Flower B")
}

test "each lineup shows the heads that were dealt, and marks just their squeezed seeds" {
  tab = start_game()
  count_all_flowers(tab)
  for round in 7..=10 {
    lineup = lineup_in(field_7, round)
    expect tab.count(css(".suspect")) == lineup.heads.size
    for at, head in lineup.heads { expect_seeds(tab, ".suspect:nth-child({at + 1})", head) }
    tab.click(css(".suspect:nth-child({lineup.answer + 1}) .pick"))
    expect tab.texts(css("h2, .points")) == ["That’s the golden one!", "100 points"]
    for at, head in lineup.heads {
      expect outlined_seeds(tab, ".suspect:nth-child({at + 1}) .squeezed", head)
        == ruler.squeezed_seeds(head)
    }

    tab.click(if round == 10 { "See your garden" } else { "Next round" })
  }
}

test "before a pick, nothing but its letter and its picture sets the golden head apart" {
  tab = start_game()
  count_all_flowers(tab)
  expect tab.texts(css(".suspect")) == ["A", "B", "C"]
  for at, letter in ["A", "B", "C"] {
    suspect = ".suspect:nth-child({at + 1})"
    expect tab.name_of(css("{suspect} .pick")) == "Flower {letter}"
    expect tab.attribute(css("{suspect} .flower"), "aria-label") == "A sunflower"
    expect not tab.is_focused("Flower {letter}")
  }
}

// The numbers of squeezed seeds were worked out separately, from every pair's coordinates.
test "a wrong pick shows how far off it was, and which seeds are squeezed" {
  tab = start_game()
  count_all_flowers(tab)
  tab.click("Flower C")
  tab.click("Next round")
  tab.click("Flower B")
  expect tab.texts(css("h2, .points")) == ["That one was 0.20° off", "0 points"]
  expect tab.texts(css(".name")) == ["A", "B · your pick", "C"]
  expect tab.texts(css(".golden .name")) == ["A"]
  expect tab.texts(css(".crowding"))
    == ["0 of 280 squeezed", "184 of 280 squeezed", "184 of 280 squeezed"]
  expect shapes_in(tab, css(".chosen .glints")) == 280
  expect shapes_in(tab, css(".chosen .squeezed")) == 184
}

test "a double click on Next round doesn't pick the flower that appears under it" {
  set_time_limit(120s)
  tab = start_game()
  tab.resize(1280, 720)
  count_each(tab, List.filled(5, (10, 10)))
  count_flower(tab, 10, 10)
  tab.double_click("Next round")
  expect tab.is_visible("Which one grew at the golden angle?")
}

// Plays field 7 as far as round 6's result.
fn reach_last_count(tab: BrowserTab) {
  start_in(tab, field_7)
  count_blindly(tab, 5)
  count_flower(tab, 2, 2)
}

test "on a phone, a head is enlarged by touch or by keyboard, and put back without being picked" {
  set_time_limit(120s)
  lineup = lineup_in(field_7, 7)
  (tab, is_by_touch) = (open_blank_tab(), each(true, false))
  tab.add_touch_screen()
  tab.resize(390, 800)
  reach_last_count(tab)
  counting_width = tab.bounding_box(css(".disk")).width
  tab.click("Next round")
  wait(1s)
  if is_by_touch {
    tab.tap("Enlarge B")
  } else {
    for _ in 1..=4 { tab.press("tab") }
    tab.press("enter")
  }

  wait(1s)
  expect tab.bounding_box(css("dialog .disk")).width >= counting_width
  expect_seeds(tab, "dialog", lineup.heads[1])
  expect tab.count(css(".golden, .angle, .squeezed, .chosen, .points")) == 0
  if is_by_touch { tab.tap("Put it back") } else { tab.press("escape") }
  wait(1s)
  expect tab.count(css("dialog, .chosen")) == 0
  if not is_by_touch { expect tab.is_focused("Enlarge B") }
  tab.click("Flower C")
  expect tab.texts(css(".points, .score")) == ["100 points", "100 points"]
}

// Windows to enlarge a head in, and the lineup that it's from.
data Trial { windows: List<(Int, Int)>, round: Round, letter: Text = "A", is_picked: Bool }

fn trials() -> List<Trial> {
  // These are on both sides of the breaks at 50rem across and 34rem down.
  var grid = List<(Int, Int)>()
  for width in [320, 550, 800, 810, 1280] {
    for height in [180, 330, 550, 800] { grid.push((width, height)) }
  }

  var all: List<Trial> = [Trial { windows: grid, round: 7, letter: "C", is_picked: false }]

  // In the first five of these, a lineup's head is already about as large as a counting flower.
  tight: List<(Int, Int)> = [
    (800, 600), (683, 650), (768, 730), (640, 600), (667, 375), (390, 664), (1280, 800),
  ]
  for round in [7, 10] {
    for is_picked in [false, true] { all.push(Trial { windows: tight, round, is_picked }) }
  }

  // A lineup of three has the largest heads, and a pick gives an enlarged one the most words.
  for seed in 1..=4 {
    all.push(Trial { windows: random_windows(seed), round: 7, is_picked: true })
  }

  all
}

// Half of these are small, since that's where the layouts change.
fn random_windows(seed: Int) -> List<(Int, Int)> {
  var chance = random.new(seed), windows = List<(Int, Int)>()
  for at in 0..24 {
    reach = if at % 2 == 0 { 600 } else { 2400 }
    windows.push((320 + chance.below(reach), 180 + chance.below(reach)))
  }

  windows
}

test "in any window, an enlarged flower fits, and outgrows the lineup's and a counting flower" {
  set_time_limit(120s)
  (trial, tab) = (each(trials()), open_blank_tab())
  tab.set_frame_rate(4)
  reach_last_count(tab)
  var counting_widths = Map<(Int, Int), F64>()
  for (width, height) in trial.windows {
    tab.resize(width, height)
    counting_widths[(width, height)] = tab.bounding_box(css(".disk")).width
  }

  tab.click("Next round")
  play_perfectly(tab, field_7, 7, trial.round - 1)
  if trial.is_picked { tab.click("Flower B") }
  for (width, height), counting_width in counting_widths {
    tab.resize(width, height)
    in_lineup = tab.bounding_box(css(".suspect:first-child .disk"))
    tab.click("Enlarge {trial.letter}")
    wait(600ms)
    disk = tab.bounding_box(css("dialog .disk"))
    expect disk.width >= 1.2 * in_lineup.width and disk.width >= counting_width - 0.01
    expect is_in_window(tab.bounding_box(css("dialog .flower")), width, height)
    expect is_in_window(disk, width, height) and not tab.overflows_horizontally(css("dialog"))

    // The second press may land on a head, and mustn't pick it.
    if trial.is_picked { tab.press("escape") } else { tab.double_click("Put it back") }
    expect tab.count(css("dialog")) == 0 and tab.is_visible(css(".chosen")) == trial.is_picked
  }
}

test "an enlarged head gives nothing away before the pick, and shows its squeezed seeds after" {
  set_time_limit(120s)
  lineup = lineup_in(field_7, 7)
  tab = start_game()
  count_all_flowers(tab)
  for at, letter in ["A", "B", "C"] {
    tab.click("Enlarge {letter}")
    expect_seeds(tab, "dialog", lineup.heads[at])
    expect tab.count(css(".golden, .angle, .crowding, .squeezed, .chosen")) == 0
    tab.click("Put it back")
  }

  tab.click("Flower A")
  tab.click("Enlarge B")
  expect tab.texts(css("dialog .angle")) == ["136.55°"]
  expect outlined_seeds(tab, "dialog .squeezed", lineup.heads[1])
    == ruler.squeezed_seeds(lineup.heads[1])
}
