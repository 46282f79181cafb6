import test_tabs { css }
import ../picture { expect_seeds, outlined_seeds }
import ../rules/deal
import ../rules/ruler
import ../player { count_all_flowers, count_flower, shapes_in, start_game }

with test_tabs

test "a lineup gives nothing away until a head is picked" {
  tab = start_game()
  count_all_flowers(tab)
  expect tab.count(css(".golden, .angle, .squeezed")) == 0
  tab.click("Flower C")
  expect tab.texts(css("h2, .points")) == ["That’s the golden one!", "100 points"]
  expect tab.texts(css(".angle")) == ["136.51°", "136.55°", "137.51° golden"]
  expect tab.is_disabled("Flower B")
}

test "each lineup shows the heads that were dealt, and marks just their squeezed seeds" {
  tab = start_game()
  count_all_flowers(tab)
  for round in 7..=10 {
    :spotting(lineup) = deal.puzzle(7, round) else panic("it's a spotting round")
    expect tab.count(css(".suspect")) == lineup.heads.size
    for at, head in lineup.heads { expect_seeds(tab, ".suspect:nth-child({at + 1})", head) }
    tab.click(css(".suspect:nth-child({lineup.answer + 1}) button"))
    expect tab.texts(css("h2, .points")) == ["That’s the golden one!", "100 points"]
    for at, head in lineup.heads {
      expect outlined_seeds(tab, ".suspect:nth-child({at + 1}) .squeezed", head)
        == ruler.squeezed_seeds(head)
    }

    tab.click(if round == 10 { "See your garden" } else { "Next round" })
  }
}

test "before a pick, nothing but its letter and its picture sets the golden head apart" {
  tab = start_game()
  count_all_flowers(tab)
  expect tab.texts(css(".suspect")) == ["A", "B", "C"]
  for at, letter in ["A", "B", "C"] {
    suspect = ".suspect:nth-child({at + 1})"
    expect tab.name_of(css("{suspect} button")) == "Flower {letter}"
    expect tab.attribute(css("{suspect} svg"), "aria-label") == "A sunflower"
    expect not tab.is_focused("Flower {letter}")
  }
}

// The numbers of squeezed seeds were worked out separately, from every pair's coordinates.
test "a wrong pick shows how far off it was, and which seeds are squeezed" {
  tab = start_game()
  count_all_flowers(tab)
  tab.click("Flower C")
  tab.click("Next round")
  tab.click("Flower B")
  expect tab.texts(css("h2, .points")) == ["That one was 0.20° off", "0 points"]
  expect tab.texts(css(".name")) == ["A", "B · your pick", "C"]
  expect tab.texts(css(".golden .name")) == ["A"]
  expect tab.texts(css(".crowding"))
    == ["0 of 280 squeezed", "184 of 280 squeezed", "184 of 280 squeezed"]
  expect shapes_in(tab, css(".chosen .glints")) == 280
  expect shapes_in(tab, css(".chosen .squeezed")) == 184
}

test "a double click on Next round doesn't pick the flower that appears under it" {
  set_time_limit(120s)
  tab = start_game()
  tab.resize(1280, 720)
  for round in 1..=6 {
    count_flower(tab, 10, 10)
    if round < 6 { tab.click("Next round") } else { tab.double_click("Next round") }
  }

  expect tab.is_visible("Which one grew at the golden angle?")
}
