import random
import test_tabs { BrowserTab, css, open_tab }
import ./player {
  count_all_flowers, count_each, count_flower, field_7_counts, game_at_round_3, pick_flowers,
  play_perfectly, reload_and_carry_on, standing, start_game, start_in,
}
import ./rules/deal { Field, Kind, Round }
import ./rules/dealt { field_7, wild_7 }
import ./rules/keeping { Answer }
import ./stored { damaged_games, game_text, older_perfect_game, store_game }

with test_tabs

// What a kind's two keys hold: the one that older pages know, and then the lasting one.
type Saved = (Text?, Text?)

const nothing: Saved = (none, none)

table Keys | older: Str        | lasting: Str {
  classic  | "best-score"      | "lasting-best-score"
  wild     | "best-wild-score" | "lasting-best-wild-score"
}

fn saved(tab: BrowserTab, keys: Keys = :classic) -> Saved {
  (tab.stored(:local, keys.older), tab.stored(:unsent, keys.lasting))
}

// A tab whose browser has these for its classic best.
fn open_with_bests(bests: Saved) -> BrowserTab {
  tab = open_tab("/")
  tab.store(:local, Keys.classic.older, bests.0)
  tab.store(:unsent, Keys.classic.lasting, bests.1)
  tab
}

test "only a better score in a timed game replaces the best" {
  (before, is_timed, after) = each((500, true, 900), (950, true, 950), (500, false, 500))
  tab = open_with_bests(("{before}", none))
  start_in(tab, field_7, is_timed: is_timed)
  count_all_flowers(tab)
  pick_flowers(tab, ["C", "A", "A", "A"])
  expect tab.texts(css(".points"))
    == ["900 of 1000 points · Your best against the timer is {after}"]
  expect saved(tab) == ("{after}", if is_timed { some("{after}") } else { none })
}

test "the higher of the two keys stands, and only a timed game writes it to both" {
  (before, is_timed, best) = each(
    (("950", "900"), true, "950"),
    (("900", "950"), true, "950"),
    (("900", "daisy"), true, "900"),
    (("900", "1001"), true, "900"),
    (("daisy", "900"), true, "900"),
    (("500", "600"), false, "600"),
  )
  tab = open_with_bests((before.0, before.1))
  start_in(tab, field_7, is_timed: is_timed)
  count_all_flowers(tab)
  pick_flowers(tab, ["C", "B", "A", "A"])
  expect tab.texts(css(".points")) == ["800 of 1000 points · Your best against the timer is {best}"]
  expect saved(tab) == if is_timed { (best, best) } else { ("500", "600") }
}

test "the best score is kept for someone who leaves without seeing the garden" {
  tab = start_game()
  count_all_flowers(tab)
  pick_flowers(tab, ["C", "A", "A"])
  tab.click("Flower D")
  tab.reload()
  expect saved(tab) == ("1000", "1000")
}

// The page can be closed at any moment, so this holds after every step.
test "what's saved is always the best timed game that has had all ten answers" {
  set_time_limit(120s)
  (before, is_timed) = (each(0, 850, 1000), each(true, false))
  (picks, score) = each((["C", "A", "A", "A"], 900), (["A", "B", "A", "D"], 800))
  tab = start_game(is_timed: is_timed)
  tab.store(:local, Keys.classic.older, "{before}")
  always(
    () => {
      is_over = tab.count(css(".done")) == 10 or tab.is_visible(css(".garden"))
      best = "{max(before, score)}"
      saved(tab) == if is_over and is_timed { (best, best) } else { ("{before}", none) }
    },
    () => {
      count_all_flowers(tab)
      pick_flowers(tab, picks)
    },
  )
}

test "the timer can't be switched during a game, and switching it afterward sets no best score" {
  tab = start_game(is_timed: false)
  always(() => not tab.is_visible("No timer"), () => count_all_flowers(tab))
  expect not tab.is_visible("No timer")
  pick_flowers(tab, ["C", "A", "A", "D"])
  expect tab.is_visible("No timer")
  tab.click("No timer")
  expect tab.texts(css(".points")) == ["1000 of 1000 points"]
  expect saved(tab) == nothing
}

test "of two games that are played at once, the better one is kept" {
  (better, worse) = (start_game(), start_game())
  count_all_flowers(better)
  count_all_flowers(worse)
  pick_flowers(better, ["C", "A", "A", "A"])
  pick_flowers(worse, ["A", "B", "B", "A"])
  expect worse.texts(css(".points")) == ["600 of 1000 points · Your best against the timer is 900"]
  expect saved(better) == ("900", "900")
}

test "a best score that can't be read, or that no game could give, is replaced" {
  damaged = each("daisy", "-1", "1001", "99999")
  tab = open_with_bests((damaged, each(none, some(damaged))))
  start_in(tab, field_7)
  count_all_flowers(tab)
  pick_flowers(tab, ["C", "A", "A", "A"])
  expect saved(tab) == ("900", "900")
}

test "a game still ends when its score can't be saved" {
  tab = start_game()
  tab.set_storage_full(true)
  count_all_flowers(tab)
  pick_flowers(tab, ["C", "A", "A", "D"])
  expect tab.texts(css("h2, .points strong")) == ["Golden eye", "1000 of 1000 points"]
}

test "a best that can't be saved is still shown, with a notice, and the garden doesn't try again" {
  tab = start_game()
  count_all_flowers(tab)
  pick_flowers(tab, ["C", "A", "A"])
  tab.set_storage_full(true)
  tab.click("Flower D")
  tab.set_storage_full(each(true, false))
  tab.click("See your garden")
  expect tab.texts(css(".points")) == ["1000 of 1000 points · Your best against the timer is 1000"]
  expect tab.is_visible("Your changes couldn't be saved on this device.") and saved(tab) == nothing
}

test "each kind has its own best score, and the one from before wild fields is classic" {
  set_time_limit(120s)
  tab = open_with_bests(("700", none))
  tab.visit("/?wild=7")
  expect tab.is_checked("Wild")
  tab.click("Play")
  play_perfectly(tab, wild_7, 1, 10)
  expect tab.texts(css(".points"))
    == ["1000 of 1000 points · Your best against the timer on a wild field is 1000"]
  expect saved(tab) == ("700", none)
  start_in(tab, field_7)
  count_all_flowers(tab)
  pick_flowers(tab, ["A", "B", "B", "A"])
  for _ in 1..=2 {
    expect tab.texts(css(".points")) == ["600 of 1000 points · Your best against the timer is 700"]
    tab.click("Wild")
  }

  expect saved(tab) == ("700", "700") and saved(tab, keys: :wild) == ("1000", "1000")
}

test "games of both kinds in two tabs keep their own bests, and the one that moved last is kept" {
  set_time_limit(120s)
  (wild, classic) = (start_game(wild_7), start_game(field_7))
  play_perfectly(wild, wild_7, 1, 9)
  count_all_flowers(classic)
  expect standing(open_tab("/")) == "Round 7 of 10 · 600 points"
  pick_flowers(classic, ["C", "A", "A", "A"])
  play_perfectly(wild, wild_7, 10, 10)
  expect saved(wild) == ("900", "900") and saved(wild, keys: :wild) == ("1000", "1000")
  expect classic.texts(css(".points"))
    == ["900 of 1000 points · Your best against the timer is 900"]
}

test "a game that's carried on can set the best score" {
  tab = game_at_round_3()
  reload_and_carry_on(tab)
  count_each(tab, field_7_counts[2..])
  pick_flowers(tab, ["C", "A", "A", "D"])
  expect tab.texts(css(".points")) == ["990 of 1000 points · Your best against the timer is 990"]
  expect saved(tab) == ("990", "990")
}

test "a game that's carried on from the other kind's link sets its own kind's best, if it's timed" {
  set_time_limit(120s)
  (field, other_link, keys, other_keys) = each(
    (wild_7, "/?field=7", Keys.wild, Keys.classic),
    (field_7, "/?wild=7", Keys.classic, Keys.wild),
  )
  is_timed = each(true, false)
  tab = start_game(field, is_timed: is_timed)
  tab.visit(other_link)
  tab.click("Carry on")
  play_perfectly(tab, field, 1, 10)
  tab.click("No timer")
  tab.click("Wild")
  expect saved(tab, keys: keys) == if is_timed { ("1000", "1000") } else { nothing }
  expect saved(tab, keys: other_keys) == nothing
}

test "a kept game's last answer sets the best score that a crash lost, if it was timed" {
  is_timed = each(true, false)
  tab = open_with_bests(("700", none))
  store_game(tab, older_perfect_game.replace("true", "{is_timed}"))
  tab.visit("/?field=7")
  tab.click("Carry on")
  expect saved(tab) == if is_timed { ("1000", "1000") } else { ("700", none) }
}

test "a kept game that's unreadable, or couldn't have been played, leaves the best alone" {
  tab = open_with_bests(("700", none))
  store_game(tab, each(damaged_games))
  start_in(tab, field_7)
  count_flower(tab, 21, 13)
  tab.reload()
  expect saved(tab) == ("700", none)
}

fn answer_to(field: Field, round: Round, is_right: Bool) -> Answer {
  match deal.puzzle(field, round) {
    :counting(marked) if is_right => :counted(marked.answer.left, marked.answer.right, false)
    :counting(_) => :counted(2, 2, false)
    :spotting(lineup) => :picked(if is_right { lineup.answer } else { (lineup.answer + 1) % 3 })
  }
}

// Finishes field 7 with this many hundreds of points, and returns the best that its garden shows.
fn finish_game(tab: BrowserTab, kind: Kind, hundreds: Int, is_timed: Bool = true) -> Int {
  field = Field { kind, number: 7 }
  answers = List.filled_by(10, at => answer_to(field, at + 1, at < hundreds))
  store_game(tab, game_text(field, answers, is_timed: is_timed))
  reload_and_carry_on(tab)
  tab.click("See your garden")
  expect tab.texts(css(".points strong")) == ["{100 * hundreds} of 1000 points"]
  tab.texts(css(".points"))[0].cut_text(" is ").1?.to_int() else 0
}

fn open_with_older_bests(classic: Int, wild: Int) -> BrowserTab {
  tab = open_tab("/")
  put_back_local(tab, classic, wild)
  tab
}

// A killed browser keeps `:unsent`, and may lose all of the recent writes to `:local`.
fn put_back_local(tab: BrowserTab, classic: Int, wild: Int) {
  for key in tab.stored_keys(:local) { tab.store(:local, key, none, is_heard: false) }
  for (keys, best) in [(Keys.classic, classic), (Keys.wild, wild)] {
    if best > 0 { tab.store(:local, keys.older, "{best}", is_heard: false) }
  }

  tab.reload()
}

test "the best scores that an older page stored still stand" {
  tab = open_with_older_bests(900, 750)
  expect (finish_game(tab, :classic, 8), finish_game(tab, :wild, 7)) == (900, 750)
}

test "whenever the browser is killed, a garden shows the best of its kind so far" {
  set_time_limit(120s)
  (classic, wild) = each((0, 0), (650, 450))
  tab = open_with_older_bests(classic, wild)
  var chance = random.new(each(1..=4)), bests = [classic, wild]
  for _ in 0..8 {
    (kind, hundreds, is_timed) = (Kind.all[chance.below(2)], chance.below(11), chance.below(4) > 0)
    if is_timed { bests[Int(kind)] = max(bests[Int(kind)], 100 * hundreds) }
    expect finish_game(tab, kind, hundreds, is_timed: is_timed) == bests[Int(kind)]
    if chance.below(2) == 0 { put_back_local(tab, classic, wild) }
  }
}
