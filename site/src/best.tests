import random
import test_tabs { BrowserTab, css, open_tab }
import ./rules/deal { Field, Kind }

with test_tabs

// Finishes field 7 with this many hundreds of points, and returns the best that its garden shows.
fn finish_game(tab: BrowserTab, kind: Kind, hundreds: Int, is_timed: Bool = true) -> Int {
  var answers = List<Text>()
  for round in 1..=10 {
    is_right = round <= hundreds
    answers.push(match deal.puzzle(Field { kind, number: 7 }, round) {
      :counting(marked) => {
        counts = if is_right { "{marked.answer.left},{marked.answer.right}" } else { "2,2" }
        "\{\"counted\":[{counts},false]}"
      }
      :spotting(lineup) =>
        "\{\"picked\":{if is_right { lineup.answer } else { (lineup.answer + 1) % 3 }}}"
    })
  }

  name = if kind == :wild { "wild" } else { "field" }
  tab.store(
    :unsent,
    "kept-game",
    "\{\"{name}\":7,\"is_timed\":{is_timed},\"answers\":[{answers.join(",")}],"
      + `"phase":"revealed","looked_twice":false}`,
  )
  tab.reload()
  tab.click("Carry on")
  tab.click("See your garden")
  expect tab.texts(css(".points strong")) == ["{100 * hundreds} of 1000 points"]
  tab.texts(css(".points"))[0].cut_text(" is ").1?.to_int() else 0
}

fn open_with_older_bests(classic: Int, wild: Int) -> BrowserTab {
  tab = open_tab("/")
  put_back_local(tab, classic, wild)
  tab
}

// A killed browser keeps `:unsent`, and may lose all of the recent writes to `:local`.
fn put_back_local(tab: BrowserTab, classic: Int, wild: Int) {
  for key in tab.stored_keys(:local) { tab.store(:local, key, none, is_heard: false) }
  if classic > 0 {
    tab.store(:local, "best-score", "{classic}", is_heard: false)
  }

  if wild > 0 {
    tab.store(:local, "best-wild-score", "{wild}", is_heard: false)
  }

  tab.reload()
}

test "the best scores that an older page stored still stand" {
  tab = open_with_older_bests(900, 750)
  expect (finish_game(tab, :classic, 8), finish_game(tab, :wild, 7)) == (900, 750)
}

test "whenever the browser is killed, a garden shows the best of its kind so far" {
  set_time_limit(120s)
  (classic, wild) = each((0, 0), (650, 450))
  tab = open_with_older_bests(classic, wild)
  var chance = random.new(each(1..=4)), bests = [classic, wild]
  for _ in 0..8 {
    (kind, hundreds, is_timed) = (Kind.all[chance.below(2)], chance.below(11), chance.below(4) > 0)
    if is_timed { bests[Int(kind)] = max(bests[Int(kind)], 100 * hundreds) }
    expect finish_game(tab, kind, hundreds, is_timed: is_timed) == bests[Int(kind)]
    if chance.below(2) == 0 { put_back_local(tab, classic, wild) }
  }
}
