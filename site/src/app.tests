import test_tabs { css, open_blank_tab, open_tab, wait }

with test_tabs

test "the first screen counts out an example" {
  tab = open_tab("/")
  expect tab.texts(css(".count")) == ["1", "0"]
  wait(20s)
  expect tab.texts(css(".count")) == ["34", "21"]
  expect (tab.count(css(".left .arm")), tab.count(css(".right .arm"))) == (34, 21)
}

test "the example holds still for someone who asks for less motion" {
  tab = open_blank_tab()
  tab.set_reduced_motion(true)
  tab.visit("/")
  expect tab.texts(css(".count")) == ["34", "21"]
}

test "no run of presses makes the page panic" {
  set_time_limit(120s)
  tab = open_tab("/")
  tab.click(each("Play", "Greenhouse"))
  tab.run_random_steps(150)
}
