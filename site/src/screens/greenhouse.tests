import test_tabs { BrowserTab, css, open_tab }
import ../picture {
  expect_arms, expect_ring, expect_seeds, outlined_seeds, runs_clockwise, shapes_in,
}
import ../rules/head { Head }
import ../rules/puzzles
import ../rules/ruler

with test_tabs

fn open_greenhouse() -> BrowserTab {
  tab = open_tab("/")
  tab.click("Greenhouse")
  tab
}

test "rotating keeps the counts, and mirroring swaps them" {
  tab = open_greenhouse()
  before = tab.attribute(css(".glints"), "d")
  tab.click("Rotate")
  expect tab.attribute(css(".glints"), "d") != before
  expect tab.texts(css(".count")) == ["34", "21"]
  tab.click("Mirror")
  expect tab.texts(css(".angle, .count")) == ["137.508°", "21", "34"]
  expect tab.count(css(".left .arm")) == 21
  expect runs_clockwise(tab, css(".left .arm:first-child .arm-line")) == false
}

test "both angle sliders work on a mirrored head, which stays mirrored" {
  tab = open_greenhouse()
  tab.click("Mirror")
  tab.type("Whole degrees", "99")
  tab.type("Thousandths of a degree", "502")
  tab.type("Size of the ring", "150")
  expect tab.texts(css(".angle, .count")) == ["99.502°", "29", "47"]
}

test "the head and the ring on show are the ones that the controls describe" {
  tab = open_greenhouse()
  tab.click("Lucas")
  tab.type("Number of seeds", "300")
  tab.type("Size of the ring", "150")
  tab.click("Rotate")
  tab.click("Mirror")
  head = Head { turn: 360_000 - 99_502, seeds: 300, rotation: 335_000 }
  marked = puzzles.mark(head, 150) else panic("the ring is clear")
  expect_seeds(tab, ".flower", head)
  for (lens, left, right) in [
    ("Both", 29, 47), ("Left", 29, 0), ("Right", 0, 47), ("Seeds", 0, 0),
  ] {
    tab.click(lens)
    expect_ring(tab, head, 150)
    expect_arms(tab, marked, :left, left)
    expect_arms(tab, marked, :right, right)
  }
}

test "the smallest and the largest heads can be grown, at both ends of the angles" {
  (whole, fraction, angle) = each(("20", "0", "20.000°"), ("179", "999", "179.999°"))
  seeds = each(50, 1000)
  tab = open_greenhouse()
  tab.type("Whole degrees", whole)
  tab.type("Thousandths of a degree", fraction)
  tab.type("Number of seeds", "{seeds}")
  expect tab.texts(css(".angle")) == [angle] and shapes_in(tab, css(".glints")) == seeds
}

test "the clear rings are visited in turn, starting from an unclear one" {
  tab = open_greenhouse()
  tab.type("Size of the ring", "88")
  expect tab.is_visible("No clear count here.") and tab.count(css(".arm")) == 0
  for counts in ["34 21", "34 55", "13 8", "13 21"] {
    tab.click("Next clear ring")
    expect tab.texts(css(".count")).join(" ") == counts
  }
}

test "spokes squeeze their seeds, and have no clear ring" {
  tab = open_greenhouse()
  tab.click("Squeezed")
  expect shapes_in(tab, css(".squeezed")) == 0
  tab.click("Spokes")

  // Seed 4 is the first that's within 1.5 of the next on its spoke, as √12 - √4 is 1.46.
  // Seed 1 is 1.47 from seed 4, which leaves only seeds 2 and 3 with room.
  expect shapes_in(tab, css(".squeezed")) == 448
  tab.click("Next clear ring")
  expect tab.is_visible("This head has no clear ring. Try another angle.")
}

test "a near miss has just its squeezed seeds marked" {
  tab = open_greenhouse()
  tab.click("Near miss")
  tab.click("Squeezed")
  head = Head { turn: 137_300, seeds: 450 }
  expect outlined_seeds(tab, ".squeezed", head) == ruler.squeezed_seeds(head)
}

test "the ring stays inside a head that shrinks" {
  tab = open_greenhouse()
  tab.type("Number of seeds", "81")

  // The last seed is 9 units out, the disk's edge 10, and so the ring 7.
  expect shapes_in(tab, css(".glints")) == 81
  expect tab.attribute(css(".ring"), "r")?.to_float() == 700.0
  expect tab.texts(css(".count")) == ["13", "21"]
}

test "the ring's size is shown as it's moved, as it gives way, and as it goes back" {
  tab = open_greenhouse()
  expect tab.texts(css(".ring-size, .count")) == ["11.3 units", "34", "21"]
  tab.type("Size of the ring", "150")
  expect tab.texts(css(".ring-size")) == ["15.0 units"]
  tab.type("Number of seeds", "81")
  expect tab.texts(css(".ring-size")) == ["7.0 units"]
  tab.type("Number of seeds", "450")
  expect tab.texts(css(".ring-size")) == ["15.0 units"]
}
