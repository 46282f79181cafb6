// The kept game, as the tests find it in a browser's storage and put it there.
import json
import test_tabs { BrowserTab }
import ./rules/deal { Field }
import ./rules/game { Phase }
import ./rules/keeping { Answer, KeptGame }

pub fn stored_game(tab: BrowserTab) -> Text {
  tab.stored(:unsent, "kept-game") else panic("a game has been kept")
}

// The page hears of this as another tab's move, unless `is_heard` is false.
pub fn store_game(tab: BrowserTab, text: Str, is_heard: Bool = true) {
  tab.store(:unsent, "kept-game", text, is_heard: is_heard)
}

// The text of a game with these answers, and no id.
pub fn game_text(
  field: Field,
  answers: [Answer],
  phase: Phase = :revealed,
  looked_twice: Bool = false,
  is_timed: Bool = true,
) -> Text {
  (classic, wild) = (field.number_if(:classic), field.number_if(:wild))
  json.encode(KeptGame { field: classic, wild, is_timed, answers, phase, looked_twice })
}
