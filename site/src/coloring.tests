// The moment when a flower's coloring ends, and its result takes Skip's place.
import test_tabs { BoundingBox, BrowserTab, becomes_true, css, open_blank_tab, open_tab, wait }
import ./player { estimate, glimpse, reload_and_carry_on, start_in }
import ./rules/dealt { field_7, wild_7 }
import ./rules/keeping { Answer }
import ./stored { game_text, store_game }
import ./windows { is_in_window, scene_heights, scene_widths }

with test_tabs

// Field 7's first round, with the last of its arms just lit.
fn nearly_colored(width: Int, height: Int) -> BrowserTab {
  tab = open_blank_tab()
  tab.add_touch_screen()
  tab.resize(width, height)
  tab.set_frame_rate(4)
  start_in(tab, field_7)
  glimpse(tab)
  estimate(tab, 21, 13)
  expect becomes_true(10s, () => tab.texts(css(".count")) == ["21", "13"])
  tab
}

fn wait_past_end(tab: BrowserTab, lateness: Duration) {
  expect becomes_true(1s, () => not tab.is_visible("Skip"))
  wait(lateness)
}

fn tap_place(tab: BrowserTab, place: BoundingBox) {
  page = tab.bounding_box(css("body"))
  (x, y) = (place.x + place.width / 2.0, place.y + place.height / 2.0)
  tab.finger_down(css("body"), x - page.x, y - page.y)
  tab.finger_up()
}

test "on a phone, the head stays put as its coloring ends, and a late tap on Skip leaves the result" {
  set_time_limit(120s)
  (width, height) = each((375, 553), (390, 664), (360, 640), (320, 480))
  tab = nearly_colored(width, height)
  (head, skip) = (tab.bounding_box(css(".disk")), tab.bounding_box("Skip"))
  expect is_in_window(head, width, height)
  wait_past_end(tab, 200ms)
  expect tab.bounding_box(css(".disk")) == head
  tap_place(tab, skip)
  expect tab.texts(css(".round, .points")) == ["Round 1 of 10", "100 points"]
}

test "a late Enter on Skip leaves the result, and another begins the next round" {
  set_time_limit(120s)
  tab = nearly_colored(1280, 800)
  wait_past_end(tab, 200ms)
  tab.press("enter")
  expect tab.texts(css(".round, .points")) == ["Round 1 of 10", "100 points"]
  wait(1s)
  tab.press("enter")
  expect tab.texts(css(".round")) == ["Round 2 of 10"]
}

// Wild field 7's sixth round, after a second look, where the result is at its tallest.
fn color_in_near_miss(tab: BrowserTab) {
  answers = List.filled(5, Answer.counted(2, 2, false))
  store_game(tab, game_text(wild_7, answers, phase: :answering, looked_twice: true))
  reload_and_carry_on(tab)
  estimate(tab, 60, 13)
}

// The page scrolls by whole pixels, so a flower may be a fraction of one from where it sticks.
fn expect_head_at(tab: BrowserTab, place: BoundingBox) {
  head = tab.bounding_box(css(".disk"))
  expect head.x == place.x and head.y.is_near(place.y, 0.5) and head.width == place.width
}

// The header has a break of its own, between the widths of 810 and 1000.
test "in a window of any shape, the head stays where it is when its coloring ends or is skipped" {
  set_time_limit(120s)
  width = each(scene_widths + [1000, 1280])
  tab = open_tab("/")
  tab.set_frame_rate(4)
  for at, height in scene_heights + [640, 800] {
    tab.resize(width, height)
    color_in_near_miss(tab)
    wait(600ms)
    head = tab.bounding_box(css(".disk"))
    expect is_in_window(head, width, height)
    if at == width / 10 % 6 { wait(10s) } else { tab.press("enter") }
    wait(1s)
    expect tab.is_focused("Next round")
    expect_head_at(tab, head)
  }
}

test "a head that the player has scrolled stays where they left it" {
  set_time_limit(120s)
  (width, height) = each((320, 330), (375, 553), (800, 330), (1280, 530))
  tab = open_tab("/")
  tab.resize(width, height)
  color_in_near_miss(tab)
  tab.scroll_by(css(".flower"), 0.0, 1000.0)
  head = tab.bounding_box(css(".disk"))
  tab.click("Skip")
  wait(1s)
  expect_head_at(tab, head)
}

test "no press that begins within half a second of the coloring's end leaves the result" {
  set_time_limit(120s)
  (lateness, key) = (each(1ms, 250ms, 499ms), each("enter", "space", "pointer"))
  tab = nearly_colored(1280, 800)
  wait_past_end(tab, lateness)
  if key == "pointer" {
    tab.click("Next round")
  } else {
    tab.key_down(key)
    wait(100ms)
    tab.key_up(key)
  }

  expect tab.texts(css(".round, .points")) == ["Round 1 of 10", "100 points"]
  wait(501ms - lateness)
  if key == "pointer" { tab.click("Next round") } else { tab.press(key) }
  expect tab.texts(css(".round")) == ["Round 2 of 10"]
}
