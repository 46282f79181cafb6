# Spirals in the Sunflower

This is a game that teaches you to see the spirals in a sunflower. A head grows by placing each seed a fixed turn from the last, and the seeds line up in arms that curve left and right. The *golden angle*, about 137.5°, packs them most evenly, and a slightly different turn makes very different arms.

A game has ten rounds, worth 100 points each. In the first six, you glimpse a flower and estimate how many arms cross a white ring each way. In the last four, you pick the head that grew at the golden angle from a lineup of near misses. At the end, your rounds grow into a garden. There's also a greenhouse, where you can grow any head and study it.

## Play a round

The game is a web page of HTML and SVG, written in Stet. With Stet installed, run this in the project's folder:

    stet run --watch

1. Open <http://127.0.0.1:8080/?field=7> and press **Play**. A *field* is a set of ten rounds, and field 7 is the same for everyone.
2. Press **Open the flower**. You have six seconds to look at the ring.
3. When the flower shuts, set **Curving left** to 20 and **Curving right** to 13, and press **Count the arms**.
4. The arms color themselves in, one by one. There are 21 to the left and 13 to the right, so you get 40 points for the near miss and 50 for the exact count. The page says "A sharp eye" and "90 points".

Press **Next round** to go on, or leave `?field=7` off the address to play a random field.

## What is proved, and what is only tested

Stet proves these for every input:

- **The counts are right.** A ring is counted just when it keeps the [five rules](#counting-arms), and a round only asks about such a ring. Rotating a head keeps its counts, and mirroring swaps them. The [squeezed seeds](#lineups) are found, all of them and no others.
- **The puzzles are fair.** A lineup has exactly one golden head, among [fair decoys](#lineups). A wild flower keeps its round's limits, and no wild game asks a pair twice. A regrown head differs from the asked one only in being golden.
- **The points are right.** They follow [the formula](#points), so a closer estimate never scores less and a second look never scores more. Each of a field's ten puzzles is asked in order and scored once, and the score is their sum. Only a timed game with all ten answers qualifies as a best.
- **A kept game comes back as it was,** except that a timed look is over, and it's accepted just when it could have been played. A page is told to catch up whenever its own kept game has an answer, a look or a round that it lacks, if that game has an id.
- **The greenhouse is offered just the answered rounds' flowers,** as they were dealt, and a flower to count has the same counts there.

The proofs take the formula for the distance between two seeds as given, since the prover can't follow a cosine. They also assume that a round gets dealt. Every deal checks that it found a fair puzzle, and would fail sooner than ask an unfair one. In the same way, Carry on checks every time that the kept answers lead to the kept game.

Everything else is only tested:

- **The deal.** Separate geometry checks the distances, and counts every classic angle and ring. The tests and slow/wild_fields.sh show that each field can be dealt, that the sliders reach each classic answer, that no wild pair is too common, and that 101 fields of each kind deal what they always have.
- **What the page shows.** The tests measure each seed, ring and arm in the picture against the puzzle, and check that no answer shows early. That includes growing a chosen flower in the greenhouse, and offering a regrown head with 34 and 55 arms.
- **What the page does.** This covers each button, the timer, the links, saving the game and the best score, giving each game a new id, and catching up when told to. Three pages move at random, and scripts go Back and Forward in Chromium and kill it.
- **The layout and the focus,** in many windows from 320 × 180 up, and the colors of the ring, the arms, their labels and sliders, and the squeezed seeds.

No test sees exact shades or any other color, and pixels are only read in field 7's rounds 1 and 7. A refused copy is tested with a fake clipboard. Killing the browser during a game, refusing all storage, and showing a kept wild game to an older page have only been tried by hand.

## The rules

### Counting arms

Seed n lies √n units from the center, and neighbors are about 1.8 units apart. Distances are kept to a thousandth of a unit, and angles to a thousandth of a degree, so the golden angle is 137.508°. A seed is *on a ring* if its center is on the line or at most one unit inside it. Left is counterclockwise, going outward.

A ring has L arms left and R right when all of these hold. Otherwise it has no count, and is never used.

1. For every seed n on it, the two nearest seeds farther out are n + L, on its left, and n + R, on its right.
2. Every other seed farther out is over 15% farther away than both.
3. Both of those steps lean at least 12° from running straight out, or they'd look like spokes. Exactly, neither gains over 0.978 of its length in radius.
4. The ring is at least two units inside the outermost seed.
5. It has at least as many seeds inside it as either count, so that every arm crosses it.

So the two families that mustn't be almost equally prominent are a counted one and an uncounted rival. Left and right may be as prominent as each other. Rivals are only sought farther out, which is the way that arms cross the ring.

The ring is white. Left arms are blue and right arms are pink, like their labels and sliders.

### Looks and results

- A flower stays open for six seconds. They only run while it's on show, and not while you're in the greenhouse or another tab. A round allows one second look.
- **No timer** keeps a flower open until you close it. A game keeps the setting that it began with, whatever the switch says later.
- A guess is from 2 to 80 each way, and so is every answer.
- The head is in view for each look and while it's colored in, and stays where it is when the coloring ends or is skipped. Next round takes the focus without scrolling, so on a phone it may be below the window.
- For half a second after the coloring ends by itself, Next round ignores a press, which was probably meant for Skip.

### Lineups

- A lineup has three heads in rounds 7 and 8, and four after that, all with the same number of seeds. One is golden. The others are wrong by a degree at most, and a fifth or more of their seeds are squeezed.
- A seed is *squeezed* if it's under 1.5 units from another, which none is on a golden head. Squeezed seeds turn red after the pick.
- Each head can be enlarged, and put back, without being picked. After the pick, an enlarged head shows its angle and its squeezed seeds.
- In any window from 320 × 180 up, an enlarged flower fits whole, is at least a fifth wider than in the lineup, and is no smaller than a counting flower. There's one exception, under [Limits](#limits).

### Points

- An exact count is worth 50 points for its direction. A near miss gets 45 × (1 − 2 × miss ÷ count), rounded down, which falls to nothing when you're off by half.
- A second look costs 10 of that round's points, or all that you won if that's less.
- A lineup is worth 100 or nothing.
- Points are written without a comma, as in 1000.

### The best score

- The browser keeps your best timed score for each kind of field, from the moment of the tenth answer. The garden shows the one for the kind that was played.
- A replayed field may set it, since it's only your own. A game with no timer never does.
- **A best score that you've been shown never goes down,** even if the browser is killed, unless the browser refused to store it, which the page then says.
- It's stored under two keys, one of which older pages read. The higher stands, and a timed game writes both.

### Fields and links

A field is *classic* or *wild*. Each kind has fields numbered 1 to 99999, and a number always deals the same ten rounds. No two rounds of a game share a pair of counts, either way round. Looks, timing and points are the same in both kinds.

- **The kinds never mix,** through a link, a reload or a best score. A best score or a kept game that names no kind is classic.
- The **Wild** switch, on the first screen and in the garden, sets the next game's kind. It starts on in a wild link's first screen and a wild game's garden, and otherwise off. A game keeps its kind, and the header and Carry on say when it's wild.
- A link ends `?field=7` or `?wild=7`. A valid `wild` wins over `field`, and an invalid one is ignored. While the switch is set against the link's kind, the line about the link goes, and Play deals a random field of the chosen kind.
- **Challenge a friend** copies your score and a link to the same field, or shows them if the browser won't copy. It says "on a wild field" and "with no timer" if the game was played that way.
- **Play a new field** deals any field but the one just played.

### Wild flowers

| Wild round | Grows at | Ring, in units | Counts |
|-|-|-|-|
| 1 and 2 | 60° to 160°, over a degree from golden | 5.5 to 8 | The larger is 1.3 to 3 times the smaller |
| 3 and 4 | The same | 8.5 to 12.5 | The same |
| 5 | The same | 13.5 to 17 | The same |
| 6 | At most a degree from golden | 16.5 to 19.5 | Not 34 and 55, which a golden head has there |

- **Wild counts can't be learned by heart.** Taking a pair either way round, none answers any one of rounds 1 to 5 in over a tenth of the fields, or round 6 in over a quarter.
- **Every wild field can be dealt and played for 1000.**
- Heads are rotated and mirrored at random. Lineups are dealt independently of the classic field with that number.
- A wild count's result gives its angle to a thousandth of a degree, and says nothing of a series.
- Once round 6 is colored in, its result also says how far off golden it was, and offers **At the golden angle**. That regrows the head with the same number of seeds, ring, rotation and mirroring, and shows that head's arms and counts. The player's guess, the word on it and the round's points are put away until it's pressed again. A reload returns to the head that was asked.

### A kept game

The browser keeps one game, of either kind, after every move. **Carrying on never takes back an answer, changes the points, or gives more looks or more timed seconds than playing straight through.**

- When there's a kept game, the first screen's main button is **Carry on**, beside the game's round and points. It returns to the same field and round, with the same answers, points and looks used. An answered round comes back at its result, fully colored in. A guess that wasn't submitted isn't kept.
- A timed look that was under way is over, so you come back to the sliders with the flower shut. An untimed one is still open.
- **Play** always begins a different game, even on the same field. That replaces the kept game, and the page says so. Merely opening a link to another field replaces nothing.
- Reaching the garden leaves nothing to carry on. It's a move, so it clears whichever game is kept, even another tab's.
- Kept data that's unreadable, or that no real play could have led to, counts as no game, and leaves the best score alone.
- If the browser won't store a move, the game still plays, and the page says once that a reload would lose it. What was kept before is dropped, since carrying on from it would take that move back.

### Several tabs

**While a game is the kept one, no reload, Back, Forward or other tab takes back its answers or gives it more looks.**

- Different games in two tabs are undisturbed, and the one that moved last is kept. A timer that runs out isn't a move.
- When the kept game is a page's own, further on, that page catches up as Carry on would, and takes no move from its old place. That goes for another tab, and for a page that Back or Forward returns to. A page in its garden stays there.
- A game is known by its id. One that was kept with no id still carries on, and is known by its field, its timer setting and its moves so far.

### The greenhouse

The greenhouse grows a head at any angle from 20° to just under 180°, for you to count, rotate and mirror. It keeps the same five rules as the game, and no stricter ones. **Nothing that's done in it changes a game's flowers, answers or points, or the kept game.**

- It shows its ring's size, as in "11.3 units". The ring gives way to a head that's too small for it, to the widest that fits, and goes back when there's room again.
- Mirror is gold while it's on.
- Whatever Tab or Shift+Tab reaches is in sight.
- Merely opening the greenhouse, or starting a new game, leaves its flower as it was.

Its **From the field** menu offers this game's flowers, classic or wild. A flower to count is named for its round, as in "Round 3", and a lineup's head for its round and letter, as in "7B".

- **A round's flowers are offered once it has been answered, and no sooner,** since the greenhouse would give the answer away. They're still offered in the garden and after Carry on, and a new game replaces them with its own. The menu is disabled until a game's first answer, and isn't shown on the first screen, even if there's a kept game.
- **A flower from the field is the very head that the game showed,** seed for seed, with its own angle, rotation and mirroring. All of the controls then work on it as usual, and choosing it again puts it back as it was.
- A flower to count brings its ring, has the same counts at it, and is shown with Both. A wild round 6 brings the head that was asked, even while At the golden angle is pressed.
- A lineup's head leaves the ring alone, and is shown with Squeezed.
- The menu is laid out in columns, and Up and Down run through all of its flowers. Opening it scrolls the page back, so that it opens where it does on a page that hasn't been scrolled.

## Limits

- Stet's pages are experimental, and this one has only been tried in Chromium.
- With a very large browser font, a phone may scroll sideways. That is to stay as it is.
- In a window 320 pixels wide with a desktop's scroll bar, round 10's header is 5 pixels too wide. If that window is short too, the sideways bar trims the tips of an enlarged flower's petals, though its seeds are all in view. That is to stay too.
- On the smallest phones, From the field covers the flower while it's open.
- If the kept game is another one, or is gone, a page has nothing to catch up with. It plays on from where it was, even in a round that was answered elsewhere, and its next move is kept. If two pages of one game come to differ that way, the kept one stands, and the other takes it up, even if that's a round or more back.
- Two moves within a few milliseconds of each other can cross, since a browser has no lock on its storage.
- An older copy of the page, in a tab that's still open, never catches up, and can replace or clear the kept game. One that knows no wild fields takes a kept wild game for no game.

## The code

    stet test --scripts    # runs the tests, some of which need Chromium
    stet prove             # proves the claims
    slow/wild_fields.sh    # deals all 99999 wild fields' flowers, where the tests deal 1001
    stet release           # writes the site to site/dist

| In site/src | What it has |
|-|-|
| rules/ | Heads, counting, dealing, scoring, the game's phases, what's kept of it, when a page catches up and which flowers the greenhouse may grow, with nearly all of the claims |
| play.stet | The game that's being played, its moves, and what a round begins with |
| next_game.stet, glimpse_clock.stet | The switches, and the clock of a look |
| coloring.stet, on_show.stet | Which arms are lit, and whether the asked head or the regrown one is on show |
| specimen.stet | The greenhouse's flower |
| kept.stet, best.stet | The kept game and the best scores, in the browser's storage |
| links.stet, sharing.stet | A field's link, and the clipboard, behind a port that tests can fake |
| drawing/ | The flower and what's drawn over it, in SVG |
| screens/ | Each screen, with its styles. site/style.css lists the sizes at which the layout changes |

A file's tests are beside it, and tabs.tests has those of several tabs and of catching up. The page tests share their steps in player.tests, their stored games in stored.tests, their sizes of window in windows.tests, and their puzzles in rules/dealt.tests. The scripts in test/ share test/player.mjs.

Some code is repeated on purpose, as a second opinion, and mustn't be merged with what it checks. That goes for the spec functions, the numbers in claims, rules/ruler.tests, picture.tests, the limits in rules/wild.tests and the count of looks in tabs.tests. Field 7's answers and the forms that older pages stored are written out by hand for the same reason.

The page uses Stet's look, icons, tabs, menus, dialog and toasts. It leaves three parts that might have fitted:

- extra/data_table, since the results are a row of plants and not a table.
- extra/zoomable, since the game is to take in a whole ring at a glance. An enlarged head is shown whole too, in a dialog.
- widgets/shortcuts, since the focus moves to each next step, so Tab, Enter and the arrows play the whole game.
