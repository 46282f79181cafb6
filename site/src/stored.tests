// The kept game, as the tests find it in a browser's storage and put it there.
import json
import test_tabs { BrowserTab }
import ./rules/deal { Field }
import ./rules/game { Phase }
import ./rules/keeping { Answer, KeptGame }

pub fn stored_game(tab: BrowserTab) -> Text {
  tab.stored(:unsent, "kept-game") else panic("a game has been kept")
}

// The page hears of this as another tab's move, unless `is_heard` is false.
pub fn store_game(tab: BrowserTab, text: Str, is_heard: Bool = true) {
  tab.store(:unsent, "kept-game", text, is_heard: is_heard)
}

// The text of a game with these answers, and no id.
pub fn game_text(
  field: Field,
  answers: [Answer],
  phase: Phase = :revealed,
  looked_twice: Bool = false,
  is_timed: Bool = true,
) -> Text {
  (classic, wild) = (field.number_if(:classic), field.number_if(:wild))
  json.encode(KeptGame { field: classic, wild, is_timed, answers, phase, looked_twice })
}

// A perfect game as pages stored it before games had ids, which later ones have to read too.
pub const older_perfect_game = `{"field":7,"is_timed":true,"answers":[`
  + `{"counted":[21,13,false]},{"counted":[19,11,false]},{"counted":[34,21,false]},`
  + `{"counted":[19,31,false]},{"counted":[49,30,false]},{"counted":[55,34,false]},`
  + `{"picked":2},{"picked":0},{"picked":0},{"picked":3}`
  + `],"phase":"revealed","looked_twice":false}`

// Each of these is unreadable, or couldn't have been played.
pub const damaged_games: List<Text> = [
  "daisy",
  "",
  "[]",
  older_perfect_game[..100],
  older_perfect_game.replace(`"is_timed":true,`, ""),
  older_perfect_game.replace(`"field":7`, `"field":0`),
  older_perfect_game.replace(`{"picked":3}`, `{"picked":3},{"picked":3}`),
  older_perfect_game.replace(`{"picked":3}`, `{"picked":4}`),
  older_perfect_game.replace("[21,13,", "[81,13,"),
  older_perfect_game.replace("revealed", "finished"),
]
