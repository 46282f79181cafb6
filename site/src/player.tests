// Steps that the page tests share.
import test_tabs { BrowserTab, css, open_blank_tab, wait }
import ./picture { expect_seeds }
import ./rules/deal { Field, Round }
import ./rules/dealt { field_7, flower_in }

pub const look_again = "Look again (−10)"

// Field 7's answers, by hand. Its golden heads are C, A, A and D.
pub const field_7_counts: List<(Int, Int)> = [
  (21, 13), (19, 11), (34, 21), (19, 31), (49, 30), (55, 34),
]

// Starts a game in a new tab.
pub fn start_game(
  field: Field = field_7,
  is_timed: Bool = true,
  browser: Str = "tab",
) -> BrowserTab {
  tab = open_blank_tab(browser: browser)
  start_in(tab, field, is_timed: is_timed)
  tab
}

// Follows the field's link in a tab that the test has set up, and presses Play.
pub fn start_in(tab: BrowserTab, field: Field, is_timed: Bool = true) {
  tab.visit("/?{if field.kind == :wild { "wild" } else { "field" }}={field.number}")
  if not is_timed { tab.click("No timer") }
  tab.click("Play")
}

pub fn reload_and_carry_on(tab: BrowserTab) {
  tab.reload()
  tab.click("Carry on")
}

// The round and the points that are shown beside Carry on, if it's offered.
pub fn standing(tab: BrowserTab) -> Text? {
  if not tab.is_visible("Carry on") { return none }
  tab.texts(css("#standing")).join("")
}

pub fn glimpse(tab: BrowserTab) {
  tab.click("Open the flower")
  wait(1s)
  tab.click("I’ve seen enough")
}

pub fn estimate(tab: BrowserTab, left: Int, right: Int) {
  tab.type("Arms curving left", "{left}")
  tab.type("Arms curving right", "{right}")
  tab.click("Count the arms")
}

pub fn count_flower(tab: BrowserTab, left: Int, right: Int) {
  glimpse(tab)
  estimate(tab, left, right)
  tab.click("Skip")
}

// Plays a round for each guess, and moves on from it. Returns the counts that their results showed.
pub fn count_each(tab: BrowserTab, guesses: [(Int, Int)]) -> ignorable List<Text> {
  var shown = List<Text>()
  for (left, right) in guesses {
    count_flower(tab, left, right)
    shown.push(tab.texts(css(".count")).join(" & "))
    tab.click("Next round")
  }

  shown
}

// Field 7, with 190 points.
pub fn game_at_round_3() -> BrowserTab {
  tab = start_game()
  count_each(tab, [(20, 13), (19, 11)])
  tab
}

// Gives the right answer for each of field 7's flowers.
pub fn count_all_flowers(tab: BrowserTab) {
  expect count_each(tab, field_7_counts)
    == field_7_counts.map(((left, right)) => "{left} & {right}")
}

// Gives the lowest guess in each of so many rounds.
pub fn count_blindly(tab: BrowserTab, rounds: Size) { count_each(tab, List.filled(rounds, (2, 2))) }

// Picks from round 7 on, and moves on from each pick.
pub fn pick_flowers(tab: BrowserTab, letters: [Str]) {
  for at, letter in letters {
    tab.click("Flower {letter}")
    tab.click(if at == 3 { "See your garden" } else { "Next round" })
  }
}

// Gives the dealt answer to each of these rounds, and moves on from it.
pub fn play_perfectly(tab: BrowserTab, field: Field, first: Round, last: Round) {
  for round in first..=last {
    match deal.puzzle(field, round) {
      :counting(marked) => count_flower(tab, marked.answer.left, marked.answer.right)
      :spotting(lineup) => tab.click("Flower {["A", "B", "C", "D"][lineup.answer]}")
    }

    tab.click(if round == 10 { "See your garden" } else { "Next round" })
  }
}

// Plays any field to its end, with the same answers every time.
pub fn play_blindly(tab: BrowserTab) {
  count_blindly(tab, 6)
  pick_flowers(tab, ["A", "A", "A", "A"])
}

// Opens the round's flower, which has to be this field's.
pub fn expect_flower(tab: BrowserTab, field: Field, round: Int) {
  marked = flower_in(field, round)
  kind = if field.kind == :wild { "Wild · " } else { "" }
  expect tab.texts(css(".round")) == ["{kind}Round {round} of 10"]
  tab.click("Open the flower")
  expect_seeds(tab, ".flower", marked.head)
}

// The text that Challenge a friend copies.
pub fn challenge(tab: BrowserTab) -> Text {
  tab.click("Challenge a friend")
  tab.copied() else panic("the challenge was copied")
}

// The classic field that the challenge links to. The rest of the link differs between test
// browsers.
pub fn shared_field(tab: BrowserTab) -> Int {
  challenge(tab).cut_text("/?field=").1?.to_int() else panic("it ends with a link")
}
