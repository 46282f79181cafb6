// The moment when a flower's coloring ends, and its result takes Skip's place.
import test_tabs { BoundingBox, BrowserTab, css, open_blank_tab, wait }
import ../drawing/lighting
import ../player { estimate, glimpse }
import ../rules/spirals { Counts }

with test_tabs

fn coloring_time(answer: Counts) -> Duration {
  Duration.from_ms(lighting.steps(answer).sum(((_, hold)) => hold.ms()))
}

// Field 7's first round, with a tenth of a second of its coloring to go.
fn nearly_colored(width: Int, height: Int) -> BrowserTab {
  tab = open_blank_tab()
  tab.add_touch_screen()
  tab.resize(width, height)
  tab.set_frame_rate(4)
  tab.visit("/?field=7")
  tab.click("Play")
  glimpse(tab)
  estimate(tab, 21, 13)
  wait(coloring_time(Counts { left: 21, right: 13 }) - 100ms)
  tab
}

fn tap_place(tab: BrowserTab, place: BoundingBox) {
  page = tab.bounding_box(css("body"))
  (x, y) = (place.x + place.width / 2.0, place.y + place.height / 2.0)
  tab.finger_down(css("body"), x - page.x, y - page.y)
  tab.finger_up()
}

test "on a phone, the head stays put as its coloring ends, and a late tap on Skip leaves the result" {
  set_time_limit(120s)
  (width, height) = each((375, 553), (390, 664), (360, 640), (320, 480))
  tab = nearly_colored(width, height)
  (head, skip) = (tab.bounding_box(css(".disk")), tab.bounding_box("Skip"))
  expect head.y >= 0.0 and head.y + head.height <= F64(height)
  wait(300ms)
  expect not tab.is_visible("Skip") and tab.bounding_box(css(".disk")) == head
  tap_place(tab, skip)
  expect tab.texts(css(".round, .points")) == ["Round 1 of 10", "100 points"]
}

test "a late Enter on Skip leaves the result, and another begins the next round" {
  set_time_limit(120s)
  tab = nearly_colored(1280, 800)
  wait(300ms)
  tab.press("enter")
  expect tab.texts(css(".round, .points")) == ["Round 1 of 10", "100 points"]
  wait(1s)
  tab.press("enter")
  expect tab.texts(css(".round")) == ["Round 2 of 10"]
}
