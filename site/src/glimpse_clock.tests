import test_tabs { css, wait }
import ./player { glimpse, look_again, start_game }

with test_tabs

test "the seeds show for six seconds, and not before or after" {
  tab = start_game()
  expect not tab.is_visible(css(".seeds"))
  tab.click("Open the flower")
  wait(5900ms)
  expect tab.is_visible(css(".seeds"))
  wait(600ms)
  expect not tab.is_visible(css(".seeds")) and tab.is_focused("Arms curving left")
}

test "the bar shows the time that's left" {
  tab = start_game()
  tab.click("Open the flower")
  wait(2050ms)
  expect tab.attribute(css("progress"), "max") == "6000" and tab.value(css("progress")) == "4000"
}

test "with no timer, the flower waits to be closed" {
  tab = start_game(is_timed: false)
  tab.click("Open the flower")
  wait(5m)
  tab.click("I’ve seen enough")
  expect tab.is_visible("How many arms?")
}

test "a second look is a full one, keeps the guess, and is the last" {
  tab = start_game()
  glimpse(tab)
  tab.type("Arms curving left", "17")
  tab.click(look_again)
  wait(5900ms)
  expect tab.is_visible("Look!")
  wait(200ms)
  expect tab.texts(css(".guess")) == ["17", "10"] and tab.is_disabled(look_again)
}

test "neither a double press nor a hidden window wastes the glimpse" {
  tab = start_game()
  tab.press("enter")
  tab.press("enter")
  tab.hide()
  wait(20s)
  tab.show()
  wait(4s)
  expect tab.is_visible("Look!")
}

test "a visit to the greenhouse pauses a glimpse, and doesn't renew it" {
  tab = start_game()
  tab.click("Open the flower")
  wait(4s)
  tab.click("Greenhouse")
  wait(1m)
  tab.click("Field")
  wait(1s)
  expect tab.is_visible("Look!")
  wait(1500ms)
  expect tab.is_visible("How many arms?")
}

test "flicking to the greenhouse and back doesn't stop a glimpse's clock" {
  tab = start_game()
  tab.click("Open the flower")
  for _ in 1..=70 {
    wait(90ms)
    tab.click("Greenhouse")
    tab.click("Field")
  }

  expect tab.is_visible("How many arms?")
}

type Milliseconds = Int where 1 <= it <= 1999
type Absence = greenhouse | hidden_window

// The player watches for a while, is away for a while, and comes back.
test "however a glimpse is broken up, the flower is on show for six seconds in all" (
  breaks: [(Milliseconds, Absence, Milliseconds); 3],
) {
  set_time_limit(120s)
  tab = start_game()
  tab.click("Open the flower")
  var watched = 0
  for (watching, absence, away) in breaks {
    wait(Duration.from_ms(watching))
    watched += watching
    if absence == :greenhouse { tab.click("Greenhouse") } else { tab.hide() }
    wait(Duration.from_ms(away))
    if absence == :greenhouse { tab.click("Field") } else { tab.show() }
  }

  wait(Duration.from_ms(5999 - watched))
  expect tab.is_visible(css(".seeds"))
  wait(1ms)
  expect not tab.is_visible(css(".seeds"))
}
