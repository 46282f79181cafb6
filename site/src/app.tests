import test_tabs { css, open_tab }

test "the page draws every seed of a sunflower" with test_tabs {
  tab = open_tab("/")
  expect (tab.attribute(css(".glints"), "d") else "").bytes.count(byte => byte == 'M') == 300
}
