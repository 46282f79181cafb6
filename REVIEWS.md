# Reviews

## 2027-01-09, at 46fcd4e

I played the built site in headless Chromium, by mouse, touch and keyboard. I found three bugs, and no wrong count or points.

### Bugs, worst first

**1. The browser's Back button takes back answers and loses later rounds, in a single tab.**

- Input: open `?field=7`, press Play, and take round 1's look. In the same tab, go to the page's address without the `?field=7`, and press Carry on. Answer 10 & 10, for 24 points, and then answer rounds 2 and 3 exactly, for 224. Press the browser's Back button, and answer 21 & 13. Reload.
- Right answer: round 1 stays at 24 points, and Carry on offers round 3 with 224. README.md says that carrying on never takes back an answer or changes the points, and its only exception is for two tabs.
- What it did: Back showed round 1's sliders again, with 0 points and no warning. It took the second answer, though the first had already revealed the counts. Carry on then offered "Round 1 of 10 · 100 points", and rounds 2 and 3 were gone. Played on, that game set a best score of 1000.

**2. A new best score is lost if the browser is killed soon after the garden is reached.**

- Input: in a new browser profile, play `?field=7` for 1000 against the timer, and press See your garden, which says "Your best against the timer is 1000". Wait 20 seconds, kill the browser with SIGKILL, and open the page again.
- Right answer: the best score is 1000. README.md says that it's kept "from the moment of the tenth answer".
- What it did: no best score was stored, and there was no game to carry on, so the score was gone for good. It was the same after 3 seconds. It survived a kill after 75 seconds, and a normal quit. After a kill at round 10's result, Carry on brought it back.

**3. In a phone-sized window, the greenhouse's keyboard focus goes out of sight behind the flower.**

- Input: at 390 × 844, answer round 1 of `?field=7`, and open the greenhouse. By keyboard, choose Round 1, Tab to Mirror and press it, and then Shift+Tab back to From the field to choose it again. Press Enter.
- Right answer: the control that has the focus can be seen, and the menu opens clear of the flower. The ticket says "It should work by keyboard, and fit a phone, without crowding the flower", and README.md lets the menu cover it only on the smallest phones.
- What it did: the page stayed scrolled down, with From the field and the four varieties wholly hidden behind the flower, so nothing showed where the focus was. The menu then opened over the flower. At 390 × 664 and 360 × 640, both angle sliders and their buttons are hidden too, and the menu of twenty lies across the middle of the head.

### For the owner to decide

README.md allows both of these, but they could hurt a player.

- **Should a tab that's behind be able to replace its own game?** With round 1 at its sliders in one tab, I carried on in a second and scored 24. The first tab then took the revealed answer, and the kept game had 100. A forgotten tab can wipe out later rounds in the same way, without warning.
- **Should finishing one game erase another?** I left a classic game at round 10's result, and answered a round of a wild game in a second tab. Pressing See your garden in the first tab left nothing to carry on, so reloading the second lost its game, without warning.

### Tried, and found right

- All 20 flowers from the field in classic field 99999 and wild fields 1, 4242 and 99999. Each had the game's own seeds, and each flower to count had the game's counts. Changing them left the garden as it was.
- Those flowers and 126 other greenhouse heads, rotated and mirrored, against a counter that I wrote from README.md's five rules. They included 20° and 179.999°, spokes, and 50 and 1000 seeds. Every count and refusal agreed, and no press that I timed took over 0.2 seconds.
- Double clicks and double taps on Next round where a lineup's head appears under it, and a held Enter. None gave an answer.
- Going to the greenhouse and back during a look, in five small windows.
- Ten odd links, eight kinds of damaged or impossible kept game, and storage that was really full.

## 2027-01-09, at 30b9f3e

A second review, of the built site in headless Chromium, that looks where the first didn't. I found two small bugs, and no wrong count or points. The code hasn't changed since the first review, so its three bugs are still open.

### Bugs, worst first

**1. When the coloring ends on a phone, the page jumps and puts Next round where Skip was, so a late Skip throws the result away.**

- Input: on a touch screen at 375 × 553, open `?field=7`, take round 1's look, and press Count the arms. Watch the arms color in, and tap the middle of Skip's place 0.2 seconds after the coloring ends.
- Right answer: round 1's result is on show, with its colored head, its points and its lesson. That's all that Skip asks for, and there's no way back to a result.
- What it did: as the coloring ended, the page scrolled 179 pixels by itself, which took over half of the head out of the window and put Next round under the finger. The tap began round 2. It began round 2 at 390 × 664, 360 × 640 and 360 × 560 too, and so did a late Enter on Skip at 1280 × 800. At 320 × 480 the tap missed, but the jump hid the whole head.

**2. Enlarge makes a lineup's head smaller, in a window such as half of a laptop's screen.**

- Input: in a window of 683 × 650, play `?field=7` to round 7, and press Enlarge A.
- Right answer: the head is larger than it is in the lineup. README.md says that it's "enlarged to a counting flower's size", and the button is there for a closer look.
- What it did: the disk of seeds shrank from 219 pixels across to 204. It went from 269 to 189 at 800 × 600, from 257 to 230 at 768 × 730, and from 203 to 189 at 640 × 600. On a phone that's held sideways, at 667 × 375, it only went from 213 to 214.

### For the owner to decide

- **Should a rival family count if it's only close on the inner side?** SPEC.md rules out rings where two families are almost equally prominent, and README.md's rule 2 only looks at seeds farther out. In classic field 113's round 2, whose answer is 11 & 19, a seed on the ring has a neighbor of the 8 family that's just 2% farther away than its nearest of the 19 family, where rule 2 asks for 15%. Of the 7200 flowers to count in fields 1 to 600 of both kinds, 112 have such a rival within 5%. None has one that's nearer, so no answer is wrong.
- **Should the page fit a phone when the browser's font is set very large?** With a default font of 24 pixels, at 360 × 640, a wild game scrolls sideways by 24 pixels at round 6's result and in the greenhouse, and by 78 at round 10's result. The first screen does so by 56. With 20 pixels, only round 10's result does, by 5.

### Tried, and found right

- Killing the browser during a timed look, just after an answer, just after starting a new game, and twice running, and then opening two tabs. Carry on had the latest move each time, and the look was spent.
- 900 random presses in the greenhouse, by mouse, touch and keyboard, among flowers from the field. After each, the sliders matched their captions, and the seeds and arms that were drawn matched their numbers.
- The rings that Next clear ring visits, at 403 angles with 1000 seeds. All were clear and in order.
- A look in a hidden tab, which paused. A press on "I've seen enough" after time is up can move a slider, but no button that answers or costs points lay under it, in 11 sizes of window.
- Arrow keys between Field and Greenhouse at each stage of a round, and the switches after a reload and after Back.
- The site in a subfolder and over plain HTTP, the greenhouse in high contrast, and the arms' numbers on wild field 12's 73 arms.
- A processor slowed six times. The longest waits were 0.7 seconds to carry on a wild game at round 10, and 1.1 for Next clear ring with 1000 seeds.
