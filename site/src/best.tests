import random
import test_tabs { BrowserTab, css, open_tab }
import ./player { reload_and_carry_on }
import ./rules/deal { Field, Kind, Round }
import ./rules/keeping { Answer }
import ./stored { game_text, store_game }

with test_tabs

fn answer_to(field: Field, round: Round, is_right: Bool) -> Answer {
  match deal.puzzle(field, round) {
    :counting(marked) if is_right => :counted(marked.answer.left, marked.answer.right, false)
    :counting(_) => :counted(2, 2, false)
    :spotting(lineup) => :picked(if is_right { lineup.answer } else { (lineup.answer + 1) % 3 })
  }
}

// Finishes field 7 with this many hundreds of points, and returns the best that its garden shows.
fn finish_game(tab: BrowserTab, kind: Kind, hundreds: Int, is_timed: Bool = true) -> Int {
  field = Field { kind, number: 7 }
  answers = List.filled_by(10, at => answer_to(field, at + 1, at < hundreds))
  store_game(tab, game_text(field, answers, is_timed: is_timed))
  reload_and_carry_on(tab)
  tab.click("See your garden")
  expect tab.texts(css(".points strong")) == ["{100 * hundreds} of 1000 points"]
  tab.texts(css(".points"))[0].cut_text(" is ").1?.to_int() else 0
}

fn open_with_older_bests(classic: Int, wild: Int) -> BrowserTab {
  tab = open_tab("/")
  put_back_local(tab, classic, wild)
  tab
}

// A killed browser keeps `:unsent`, and may lose all of the recent writes to `:local`.
fn put_back_local(tab: BrowserTab, classic: Int, wild: Int) {
  for key in tab.stored_keys(:local) { tab.store(:local, key, none, is_heard: false) }
  if classic > 0 {
    tab.store(:local, "best-score", "{classic}", is_heard: false)
  }

  if wild > 0 {
    tab.store(:local, "best-wild-score", "{wild}", is_heard: false)
  }

  tab.reload()
}

test "the best scores that an older page stored still stand" {
  tab = open_with_older_bests(900, 750)
  expect (finish_game(tab, :classic, 8), finish_game(tab, :wild, 7)) == (900, 750)
}

test "whenever the browser is killed, a garden shows the best of its kind so far" {
  set_time_limit(120s)
  (classic, wild) = each((0, 0), (650, 450))
  tab = open_with_older_bests(classic, wild)
  var chance = random.new(each(1..=4)), bests = [classic, wild]
  for _ in 0..8 {
    (kind, hundreds, is_timed) = (Kind.all[chance.below(2)], chance.below(11), chance.below(4) > 0)
    if is_timed { bests[Int(kind)] = max(bests[Int(kind)], 100 * hundreds) }
    expect finish_game(tab, kind, hundreds, is_timed: is_timed) == bests[Int(kind)]
    if chance.below(2) == 0 { put_back_local(tab, classic, wild) }
  }
}
