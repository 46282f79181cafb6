# Spirals in the Sunflower

A game of ten rounds. In the first six, a sunflower opens for six seconds, and you estimate how many arms curve left and right where they cross a white ring. The arms then color themselves in, one by one. In the last four, you pick the head that grew at the golden angle from among some near misses. A game is played on a *classic* field or on a [*wild*](#wild-fields) one, whose counts can't be learned by heart.

- An exact count is worth 50 points for its direction. A near miss gets 45 × (1 − 2 × miss ÷ count), rounded down, which falls to nothing when you're off by half. A second look costs 10, or all that you won if that's less. A lineup is worth 100 or nothing.
- A flower's six seconds only run while it's on show, and not while you're in the greenhouse or another tab.
- **No timer** keeps a flower open until you close it. A game keeps the setting that it began with, whatever the switch says later.
- The head stays where it is when its coloring ends or is skipped. Next round takes the focus without scrolling, so on a phone it may be below the window. For half a second after the coloring ends by itself, Next round ignores a press, which was probably meant for Skip.
- A lineup's heads can each be enlarged, and put back, without being picked. That's so after the pick too, when an enlarged head shows its angle and its squeezed seeds. In any window from 320 × 180 up, an enlarged flower fits whole, is at least a fifth wider than in the lineup, and is no smaller than a counting flower.
- The browser keeps your best timed score for each kind of field, from the moment of the tenth answer. The garden shows the one for the kind that was played. A replayed field may still set it, since it's only your own. A game with no timer never does. **A best score that you've been shown never goes down,** even if the browser is killed, unless the browser refused to store it, which the page then says.
- **Carry on** takes up a game after a reload, [as set out below](#a-kept-game).
- **Challenge a friend** copies your score and a link that deals the same ten rounds, or shows them if the browser won't copy. It says "on a wild field" and "with no timer" if the game was played that way. **Play a new field** deals any field but the one just played.
- The **Greenhouse** grows a head at any angle from 20° to just under 180°, for you to count, rotate and mirror. It shows its ring's size, as in "11.3 units", and can grow the game's own flowers, [as set out below](#from-the-field). Whatever Tab or Shift+Tab reaches there is in sight.

It's HTML and SVG, written in Stet, whose pages are experimental. It has only been tried in Chromium. With a very large browser font, a phone may scroll sideways, and the owner has settled that this stays. In a window 320 pixels wide with a desktop's scroll bar, round 10's header is 5 pixels too wide. If that window is short too, the sideways bar trims the tips of an enlarged flower's petals, though its seeds are all in view.

    stet run --watch       # serves it at http://127.0.0.1:8080
    stet test --scripts    # runs the tests, some of which need Chromium
    slow/wild_fields.sh    # deals every wild field's six flowers, in a few minutes
    stet prove             # proves the claims
    stet release           # writes the site to site/dist

## The rules that it keeps

### Counting

Seed n lies √n units from the center, and neighbors are about 1.8 units apart. Distances are kept to a thousandth of a unit, and angles to a thousandth of a degree, so the golden angle is 137.508°. A seed is *on a ring* if its center is on the line or at most one unit inside it. It's *squeezed* if it's under 1.5 units from another.

A ring has L arms left and R right when all of these hold, and otherwise it has no count and is never used:

1. For every seed n on it, the two nearest seeds farther out are n + L, on its left, and n + R, on its right.
2. Every other seed farther out is over 15% farther away than both.
3. Both of those steps lean at least 12° from running straight out, or they'd look like spokes. Exactly, neither gains over 0.978 of its length in radius.
4. The ring is at least two units inside the outermost seed.
5. It has at least as many seeds inside it as either count, so that every arm crosses it.

- Left is counterclockwise, going outward.
- The two families that mustn't be almost equally prominent are a counted one and an uncounted rival. Left and right may be as prominent as each other.
- Rivals are only sought farther out, which is the way that arms cross the ring. The owner has settled this.
- The greenhouse keeps the same five rules as the game, and no stricter ones.
- The ring is white, left arms are blue and right arms pink like their labels and sliders, and squeezed seeds are red.
- Points are written without a comma, as in 1000.

### Wild fields

Each kind has fields numbered 1 to 99999, and a number always deals the same ten rounds. Looks, timing and points are the same in both.

| Wild round | Grows at | Ring, in units | Counts |
|-|-|-|-|
| 1 and 2 | 60° to 160°, over a degree from golden | 5.5 to 8 | The larger is 1.3 to 3 times the smaller |
| 3 and 4 | The same | 8.5 to 12.5 | The same |
| 5 | The same | 13.5 to 17 | The same |
| 6 | At most a degree from golden | 16.5 to 19.5 | Not 34 and 55, which a golden head has there |

Heads are rotated and mirrored at random. Lineups keep the classic rules, but are dealt independently of the classic field with that number. These always hold:

- **Wild counts can't be learned by heart.** Taking a pair either way round, none comes twice in a game, or answers any one of rounds 1 to 5 in over a tenth of the fields, or round 6 in over a quarter.
- **Every wild field can be dealt and played for 1000.** Each ring keeps the five rules, and each answer is within the sliders' reach.
- **The kinds never mix,** through a link, a reload or a best score, and every classic field deals what it did before there were wild ones. A best score or a kept game from that time is classic. A page from that time, in a tab that's still open, takes a kept wild game for no game.

What the player sees:

- The **Wild** switch, on the first screen and in the garden, sets the next game's kind. It starts on in a wild link's first screen and a wild game's garden, and otherwise off. A game keeps its kind, and the header and Carry on say when it's wild.
- A wild link ends `?wild=7`. A valid one wins over `field`, and an invalid one is ignored. While the switch is set against the link's kind, the line about the link goes, and Play deals a random field of the chosen kind.
- A wild count's result gives its angle to a thousandth of a degree, and says nothing of a series.
- Once round 6 is colored in, its result also says how far off golden it was, and offers **At the golden angle**. That regrows the head with the same number of seeds, ring, rotation and mirroring, and shows that head's arms and counts. The player's guess, the word on it and the round's points are put away until it's pressed again. A reload returns to the head that was asked.

### A kept game

The browser keeps the game after every move. **Carrying on never takes back an answer, changes the points, or gives more looks or more timed seconds than playing straight through. While a game is the kept one, no reload, Back, Forward or other tab takes back its answers or gives it more looks.**

- When there's a kept game, the first screen's main button is **Carry on**, beside the game's round and points. It returns to the same field and round, with the same answers, points and looks used. An answered round comes back at its result, fully colored in. A guess that wasn't submitted isn't kept.
- A timed look that was under way is over, so you come back to the sliders with the flower shut. An untimed one is still open.
- **Play** always begins a different game, even on the same field. That replaces the kept game, and the page says so. Merely opening a link to another field replaces nothing.
- Once the garden has been reached, there's nothing to carry on. Reaching it is a move, so it clears whichever game is kept, even another tab's. The owner has settled this.
- One game is kept, of either kind. Different games in two tabs are undisturbed, and the one that moved last is kept. A timer that runs out isn't a move.
- When the kept game is a page's own, further on, that page catches up as Carry on would, and takes no move from its old place. That goes for another tab, and for a page that Back or Forward returns to.
- **The limit:** if the kept game is another one, or is gone, a page has nothing to catch up with. It plays on from where it was, even in a round that was answered elsewhere, and its next move is kept. If two pages of one game come to differ that way, the kept one stands, and the other takes it up, even if that's a round or more back.
- A game that was kept before games had ids still carries on. A page knows it by its field, its timer setting and its moves so far. An older copy of the page, in a tab that's still open, never catches up, and can replace or clear the kept game.
- Kept data that's unreadable, or that no real play could have led to, counts as no game, and leaves the best score alone.
- If the browser won't store a move, the game still plays, and the page says once that a reload would lose it. What was kept before is dropped, since carrying on from it would take that move back.

### From the field

The greenhouse's **From the field** offers this game's flowers so far, classic or wild. A flower to count is named for its round, as in "Round 3", and a lineup's head for its round and letter, as in "7B". These always hold:

- **A flower from the field is the very head that the game showed,** seed for seed, and at its own ring it has the same counts.
- **Nothing that's done in the greenhouse changes a game's flowers, answers or points, or the kept game.**
- **A round's flowers are offered once it has been answered, and no sooner,** since the greenhouse would give the answer away.

What the player sees:

- From the field is a menu, laid out in columns. Up and Down run through all of its flowers. Opening it scrolls the page back, so that it opens where it does on a page that hasn't been scrolled. On the smallest phones it covers the flower while it's open.
- Mirror is gold while it's on.
- Choosing a flower grows it with its own angle, number of seeds, rotation and mirroring, and all of the controls then work on it as usual. Choosing it again puts it back as it was.
- A flower to count brings its ring, and is shown with Both. A wild round 6 brings the head that was asked, even while At the golden angle is pressed.
- A lineup's head is shown with Squeezed. It leaves the ring alone, except that the ring gives way to a head that's too small for it, and goes back when there's room again.
- The flowers are still offered in the garden and after Carry on, and a new game replaces them with its own. From the field is disabled until a game's first answer, and isn't shown on the first screen, even if there's a kept game.
- Merely opening the greenhouse, or starting a new game, leaves the greenhouse's flower as it was.

### Proved

- **A ring is counted if it keeps the [five rules](#counting), and refused if it doesn't,** for every head and ring. A round can only ask about a ring that keeps them, and its answer is that ring's counts.
- **Rotating a head keeps its counts, and mirroring swaps them,** for every head, ring and angle. Neither changes whether a ring can be used.
- **The squeezed seeds are found,** all of them and no others.
- **A lineup has exactly one golden head, which is its answer.** There's at least one other, and all have the same number of seeds. The others are wrong by a degree at most, and a fifth or more of their seeds are squeezed. Any heads that meet this are accepted as a lineup.
- **A wild flower keeps its round's limits** in the table above, and both of its counts are from 2 to 80, as the sliders are.
- **No wild game asks a pair twice,** either way round.
- **A regrown head is golden, with the same number of seeds, ring, rotation and mirroring.** A game offers one only at the result of a wild round 6. That it always offers one there, regrown from that round's flower and with 34 and 55 arms, is only tested.
- **A round's points are as given above.** A closer estimate never scores less, and a second look never scores more. A round gives 100 just for the golden head, or for both exact counts after one look.
- **A game asks its field's ten puzzles in order,** six to count and then four lineups. An answer that's given in turn is recorded once, against the puzzle that was asked, and a move that's out of turn does nothing. A counting round allows one second look, which no other round pays for. The game ends after the tenth round and no sooner, with 0 to 1000 points.
- **The score is the sum of the rounds' points,** and is 1000 only if every round gave 100. It's final just when the tenth answer is in.
- **Carrying on from a kept game gives that game back,** with the same id, field and kind, timer setting, round, answers, points and looks used. It's at the same point in its round, except that a timed look is over. No timed flower comes back open, whatever was stored. That the kept game holds your latest move isn't proved, and an older copy of the page can replace it.
- **A page is told to catch up whenever its own kept game has an answer, a look or a round that it lacks.** That's for a game with an id. It's never told to for another game, for its own move, in its garden, or if it's in a later round and has all of the kept answers and looks. That Play gives each game a new id, and that a page asks before every move and does as it's told, are only tested.
- **A kept game is accepted just when it could have been played:** it names one field of one kind, it has ten answers at most, each is one that its round's controls can give, and its looks and its place in the round agree with them. So a real game is always accepted, up to its garden, as long as its guesses are from 2 to 80.
- **No move changes a game's timer setting, and only a timed game with all ten answers qualifies for the best score.** Saving the best score is only tested.
- **The flowers listed for the greenhouse are just those of the answered rounds,** each as its field dealt it, and with its own round and place in the lineup. None is from a round that's still to answer. Their order and names are only tested.
- **The greenhouse's ring gives way only if it doesn't fit,** and then to the widest that does. A flower to count always has room for its own ring, and has the same counts at it. That choosing a flower grows that head and sets that ring is only tested.
- **The plan for coloring lights one more arm at each step,** the left ones first, and ends at the two counts.

### Where the proofs stop

- They take the formula for the distance between two seeds as given, since the prover can't follow a cosine. Which side one seed is on is proved from the turn between them.
- What they say of a game assumes that its rounds get dealt. The dealer searches for a fair puzzle, and it's checked at run time that it found one, with three heads in rounds 7 and 8 and four after that. If it hadn't, the move would fail, and nothing unfair would be asked. For a wild flower it draws until one keeps the limits and is no repeat, and only a test shows that this ends.
- They end at the rules. None says what a screen draws, which move a button makes, how long a look lasts, or what goes to the browser's storage and when.
- Carry on plays the kept answers again, and checks every time that they lead to the kept game. It's proved that this check never refuses a game that could have been played.

### Only tested

- **Distances,** against plain coordinates. Code that shares no geometry with the game's also counts every angle and ring that can be dealt, and agrees on which rings are refused at angles all round the circle.
- **The deal.** Every classic level has fair puzzles, every answer is within the sliders' reach, no two rounds of a game share their counts, and a golden head has no squeezed seeds.
- **That every wild field can be dealt, and that no pair is too common.** The tests deal the flowers of fields 1 to 1000 and 99999, and slow/wild_fields.sh those of all 99999. A lineup needs only its level's decoys, which are the same in every field. The golden head's letters are compared between the kinds in the first 1000.
- **That a field deals what it always has,** by a checksum of 101 fields of each kind. The classic one was taken before there were wild fields.
- **That the kinds don't mix** through a link, the switch or a best score, and that the header, Carry on and a challenge say when a game is wild. That an older page ignores a kept wild game was tried by hand, and a test holds the stored form that it depends on.
- **That what's shown is what's scored.** The page tests measure each seed, ring and arm in the picture against the puzzle that was dealt, in all ten classic rounds and the six wild counts. They do the same for a regrown head and an enlarged one, on the first screen and in the greenhouse. No answer shows before the player has given theirs.
- **From the field.** All twenty flowers of classic and wild field 7 are chosen by name, and their seeds, sliders, and arms or squeezed seeds are measured against the deal. Classic field 7's are also chosen by keyboard, 390 pixels wide, and the open menu is measured in five sizes of window. The game's flower, counts, score and kept data are compared before and after its flower is changed in the greenhouse.
- **The timer, the best score and the links.** A glimpse lasts six seconds in all, however it's broken up. The saved best is checked after every step of a game, and the garden's after random runs of games and lost writes. test/killed.mjs kills Chromium three seconds after a best of each kind. A new game is a new field. The step from one field to another is proved never to stay put.
- **Keeping a game.** One that's reloaded after every move shows the same screens as one that's played straight through. The tests also try two tabs, a tab that slept through another's moves, damaged data and full storage. A browser that's killed during a game, and one that refuses all storage, have only been tried by hand.
- **Catching up.** Three pages move, reload, press Play and miss each other's moves at random, and the kept game may only grow. Games with no id have a test of their own. test/back.mjs goes Back and Forward to pages that Chromium has kept asleep. Two moves within a few milliseconds of each other can still cross, since a browser has no lock on its storage.
- **That a challenge says "with no timer"** just when its game had none.
- **The colors,** in field 7's rounds 1 and 7. test/colors.mjs reads the screen's pixels for the ring, the guess sliders, every arm as a line and filled in, and the squeezed seeds, and asks the browser for the color of the labels and counts. It only runs with `--scripts`.
- **That the head is in view** for each look and while it's colored in, in 36 sizes of window, from 320 × 180 to 1280 × 800. It's measured before and after its coloring ends in 42, and test/scroll_bar.mjs does that with a desktop's scroll bar.
- **A late Skip,** by tap, click, Enter and Space, up to the last millisecond of the half second.
- **An enlarged flower,** against the window, the lineup and a counting flower, in 96 random sizes of window.
- **The greenhouse's focus,** by Tab and Shift+Tab through every control in 30 sizes of window, and its menu's place after scrolling in five.
- **That a verdict's figures add up,** and that each direction has its own arrow.
- **A refused copy,** with a fake in place of the clipboard, since a test can't make the browser refuse.

Still unseen are the exact shades, since any clear white, blue, pink or red passes, and the colors of everything else: the sketch, the greenhouse's sliders, the arms' numbers, the seeds and petals, a lineup's borders, the garden, and the page's text and buttons. The first screen, the greenhouse and the sample arms share the game's styles, but their pixels aren't read.

## The code

| In site/src | What it has |
|-|-|
| rules/ | Heads, counting, dealing, scoring, the game's phases, what's kept of it, when a page catches up and which of its flowers the greenhouse may grow, with nearly all of the claims |
| play.stet, specimen.stet | The state of the game and of the greenhouse |
| kept.stet, best.stet | The places of the kept game and the best scores in the browser's storage |
| links.stet | Reading and writing a field's link |
| sharing.stet | The clipboard, behind a port that tests can fake |
| drawing/ | The flower and what's drawn over it, in SVG |
| screens/ | Each screen, with its styles and page tests |
| rules/ruler.tests, picture.tests | The tests' own ways to count a head and to measure its picture |

The page uses Stet's look, icons, tabs, menus, dialog and toasts. It leaves three parts that might have fitted:

- extra/data_table, since the results are a row of plants and not a table.
- extra/zoomable, since the game is to take in a whole ring at a glance. An enlarged head is shown whole too, in a dialog.
- widgets/shortcuts, since the focus moves to each next step, so Tab, Enter and the arrows play the whole game.
