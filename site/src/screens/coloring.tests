// The moment when a flower's coloring ends, and its result takes Skip's place.
import test_tabs { BoundingBox, BrowserTab, css, open_blank_tab, open_tab, wait }
import ../drawing/lighting
import ../player { estimate, glimpse }
import ../rules/spirals { Counts }

with test_tabs

fn coloring_time(answer: Counts) -> Duration {
  Duration.from_ms(lighting.steps(answer).sum(((_, hold)) => hold.ms()))
}

// Field 7's first round, with a tenth of a second of its coloring to go.
fn nearly_colored(width: Int, height: Int) -> BrowserTab {
  tab = open_blank_tab()
  tab.add_touch_screen()
  tab.resize(width, height)
  tab.set_frame_rate(4)
  tab.visit("/?field=7")
  tab.click("Play")
  glimpse(tab)
  estimate(tab, 21, 13)
  wait(coloring_time(Counts { left: 21, right: 13 }) - 100ms)
  tab
}

fn tap_place(tab: BrowserTab, place: BoundingBox) {
  page = tab.bounding_box(css("body"))
  (x, y) = (place.x + place.width / 2.0, place.y + place.height / 2.0)
  tab.finger_down(css("body"), x - page.x, y - page.y)
  tab.finger_up()
}

test "on a phone, the head stays put as its coloring ends, and a late tap on Skip leaves the result" {
  set_time_limit(120s)
  (width, height) = each((375, 553), (390, 664), (360, 640), (320, 480))
  tab = nearly_colored(width, height)
  (head, skip) = (tab.bounding_box(css(".disk")), tab.bounding_box("Skip"))
  expect head.y >= 0.0 and head.y + head.height <= F64(height)
  wait(300ms)
  expect not tab.is_visible("Skip") and tab.bounding_box(css(".disk")) == head
  tap_place(tab, skip)
  expect tab.texts(css(".round, .points")) == ["Round 1 of 10", "100 points"]
}

test "a late Enter on Skip leaves the result, and another begins the next round" {
  set_time_limit(120s)
  tab = nearly_colored(1280, 800)
  wait(300ms)
  tab.press("enter")
  expect tab.texts(css(".round, .points")) == ["Round 1 of 10", "100 points"]
  wait(1s)
  tab.press("enter")
  expect tab.texts(css(".round")) == ["Round 2 of 10"]
}

// Wild field 7's sixth round, after a second look, where the result is at its tallest.
fn color_in_near_miss(tab: BrowserTab) {
  answers = List.filled(5, `{"counted":[2,2,false]}`).join(",")
  tab.store(
    :unsent,
    "kept-game",
    `{"wild":7,"is_timed":true,"answers":[`
      + answers
      + `],"phase":"answering","looked_twice":true}`,
  )
  tab.reload()
  tab.click("Carry on")
  estimate(tab, 60, 13)
}

// The sizes lie on both sides of each break in the layout of the scene and the header.
test "in a window of any shape, the head stays where it is when its coloring ends or is skipped" {
  set_time_limit(120s)
  width = each(320, 540, 550, 800, 810, 1000, 1280)
  tab = open_tab("/")
  tab.set_frame_rate(4)
  for at, height in [180, 330, 540, 550, 640, 800] {
    tab.resize(width, height)
    color_in_near_miss(tab)
    wait(600ms)
    head = tab.bounding_box(css(".disk"))
    expect head.y >= 0.0 and head.y + head.height <= F64(height)
    if at == width / 10 % 6 { wait(10s) } else { tab.press("enter") }
    wait(1s)
    expect tab.is_focused("Next round")
    expect (width, height, tab.bounding_box(css(".disk"))) == (width, height, head)
  }
}

test "no press that begins within half a second of the coloring's end leaves the result" {
  set_time_limit(120s)
  (lateness, key) = (each(1ms, 250ms, 499ms), each("enter", "space", "pointer"))
  tab = nearly_colored(1280, 800)
  wait(100ms + lateness)
  if key == "pointer" {
    tab.click("Next round")
  } else {
    tab.key_down(key)
    wait(100ms)
    tab.key_up(key)
  }

  expect tab.texts(css(".round, .points")) == ["Round 1 of 10", "100 points"]
  wait(501ms - lateness)
  if key == "pointer" { tab.click("Next round") } else { tab.press(key) }
  expect tab.texts(css(".round")) == ["Round 2 of 10"]
}
