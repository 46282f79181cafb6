// The greenhouse's controls scroll under its flower on a phone, and the keyboard has to follow
// them.
import test_tabs { BoundingBox, BrowserTab, css, role, wait }
import ../player { count_flower, start_game }
import ../windows { is_in_window, scene_heights, scene_widths }

with test_tabs

const menu = "From the field"

fn study_first_flower() -> BrowserTab {
  tab = start_game()
  tab.set_frame_rate(4)
  count_flower(tab, 21, 13)
  tab.click("Greenhouse")
  tab
}

// Presses the key until it reaches the control, and expects each one on the way to be in sight.
fn walk_to(tab: BrowserTab, control: Str, key: Str, width: Int, height: Int) {
  for _ in 0..40 {
    tab.press(key)

    // The whole scene is a stop too, flower and all.
    if tab.is_focused(role(:tabpanel)) { continue }
    focused = tab.bounding_box(css(":focus"))
    expect not focused.overlaps(tab.bounding_box(css(".specimen")))

    // The page scrolls by whole pixels, so it may stop a fraction of one short.
    expect is_in_window(focused, width, height, slack: 0.99)
    if tab.is_focused(control) { return }
  }

  panic("the key never reached it")
}

test "on a phone, Shift+Tab stays in sight from Mirror back to the menu, which opens clear" {
  set_time_limit(120s)
  (width, height) = each((390, 844), (390, 664), (360, 640))
  tab = study_first_flower()
  tab.resize(width, height)
  walk_to(tab, "Mirror", "tab", width, height)
  tab.press("enter")
  walk_to(tab, menu, "shift+tab", width, height)
  tab.press("enter")
  wait(1s)
  expect not tab.bounding_box(role(:menu)).overlaps(tab.bounding_box(css(".flower")))
}

test "in a window of any shape, whatever Tab or Shift+Tab reaches is in sight" {
  set_time_limit(120s)
  width = each(scene_widths)
  tab = study_first_flower()
  for height in scene_heights + [700, 900] {
    tab.resize(width, height)
    walk_to(tab, "Next clear ring", "tab", width, height)
    walk_to(tab, "Greenhouse", "shift+tab", width, height)
  }
}

test "however far the page has been scrolled, the menu opens in the same place" {
  set_time_limit(120s)
  (width, height) = each((320, 480), (360, 640), (390, 844), (844, 340), (1280, 600))
  tab = study_first_flower()
  tab.resize(width, height)
  var places = List<BoundingBox>()
  for (distance, is_by_touch) in [(0.0, true), (40.0, true), (40.0, false), (2000.0, false)] {
    tab.focus(menu)
    tab.scroll_by(css(".flower"), 0.0, -2000.0)
    tab.scroll_by(css(".flower"), 0.0, distance)
    wait(1s)
    if is_by_touch { tab.tap(menu) } else { tab.press("enter") }
    wait(1s)
    places.push(tab.bounding_box(role(:menu)))
    tab.press("escape")
  }

  expect places == List.filled(4, places[0])
}
