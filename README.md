# Spirals in the Sunflower

A game of ten rounds. In the first six, a sunflower opens for six seconds, and you estimate how many arms curve left and right where they cross a white ring. The arms then color themselves in, one by one. In the last four, you pick the head that grew at the golden angle from among some near misses.

- Each direction is worth up to 50 points, which fall to nothing when you're off by half. A second look costs 10. A lineup is worth 100 or nothing.
- **No timer** keeps a flower open until you close it. The browser keeps your best timed score, but not a game in progress.
- **Challenge a friend** copies a link that deals the same ten rounds.
- The **Greenhouse** grows a head at any angle from 20° to 180°, for you to count, rotate and mirror.

It's HTML and SVG, written in Stet, whose pages are experimental. It has only been tried in Chromium.

    stet run --watch    # serves it at http://127.0.0.1:8080
    stet test           # runs the tests, some of which need Chromium
    stet prove          # proves the claims
    stet release        # writes the site to site/dist

## Open questions about the spec

- **Which "two families" mustn't be almost equally prominent?** We take it to mean one that's counted and a rival that isn't. The left and right families may be as prominent as each other, since that's where a head is easiest to read.
- **Which way is left?** An arm curves left if it bends counterclockwise as you follow it out from the center.

## The rules that it keeps

Seed n lies √n units from the center. It's on a ring if its center is at most one unit inside the line, and neighbors are about 1.8 units apart. Angles are kept to a thousandth of a degree, so the golden angle is 137.508°.

### Proved

- **Counts are whole numbers that come from nearest neighbors.** If a ring has L arms left and R right, then for every seed n on it, the two nearest seeds farther out are n + L, on its left, and n + R, on its right.
- **A ring with a close rival is never used.** For each of those seeds, every other seed farther out is over 15% farther away than both. A counting puzzle can only hold such a ring, with those counts as its answer.
- **Rotating a head keeps its counts, and mirroring swaps them,** for every head, ring and angle. Neither changes whether a ring can be used.
- **A lineup has exactly one golden head, which is its answer.** The others are wrong by a degree at most, and a fifth or more of their seeds were found to be squeezed. Finding those is only tested.
- **Scoring is fair.** A closer estimate never scores less. A round gives 100 just for the golden head, or for both exact counts after one look. A game has one result for each round that's been answered, and can't end before the tenth.

### Only tested

- The formulas for how far one seed is from another, and on which side, which the proofs take as given, and that any ring is clear at all. Every angle and ring that can be dealt is counted again from plain coordinates, by code that shares no geometry with the game's.
- That every round can be dealt, and that a golden head has no squeezed seeds.
- The points for a near miss, the timer, the best score and the links.
- All that's drawn. The page tests read back the figures, the number of arms and the way that they curve.

## The code

| In site/src | What it has |
|-|-|
| rules/ | Heads, counting, dealing, scoring and the game's phases, with all of the claims |
| play.stet, specimen.stet | The state of the game and of the greenhouse |
| drawing/ | The flower and what's drawn over it, in SVG |
| screens/ | Each screen, with its styles and page tests |

The page uses Stet's look, icons, tabs and toasts. It leaves three parts that might have fitted:

- extra/data_table, since the results are a row of plants and not a table.
- extra/zoomable, since the game is to take in a whole ring at a glance.
- widgets/shortcuts, since the focus moves to each next step, so Tab, Enter and the arrows play the whole game.
