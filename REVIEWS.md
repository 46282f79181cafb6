# Reviews

## 2027-01-09, at 46fcd4e

I played the built site in headless Chromium, by mouse, touch and keyboard. I found three bugs, and no wrong count or points.

### Bugs, worst first

**1. The browser's Back button takes back answers and loses later rounds, in a single tab.**

- Input: open `?field=7`, press Play, and take round 1's look. In the same tab, go to the page's address without the `?field=7`, and press Carry on. Answer 10 & 10, for 24 points, and then answer rounds 2 and 3 exactly, for 224. Press the browser's Back button, and answer 21 & 13. Reload.
- Right answer: round 1 stays at 24 points, and Carry on offers round 3 with 224. README.md says that carrying on never takes back an answer or changes the points, and its only exception is for two tabs.
- What it did: Back showed round 1's sliders again, with 0 points and no warning. It took the second answer, though the first had already revealed the counts. Carry on then offered "Round 1 of 10 · 100 points", and rounds 2 and 3 were gone. Played on, that game set a best score of 1000.

**2. A new best score is lost if the browser is killed soon after the garden is reached.**

- Input: in a new browser profile, play `?field=7` for 1000 against the timer, and press See your garden, which says "Your best against the timer is 1000". Wait 20 seconds, kill the browser with SIGKILL, and open the page again.
- Right answer: the best score is 1000. README.md says that it's kept "from the moment of the tenth answer".
- What it did: no best score was stored, and there was no game to carry on, so the score was gone for good. It was the same after 3 seconds. It survived a kill after 75 seconds, and a normal quit. After a kill at round 10's result, Carry on brought it back.

**3. In a phone-sized window, the greenhouse's keyboard focus goes out of sight behind the flower.**

- Input: at 390 × 844, answer round 1 of `?field=7`, and open the greenhouse. By keyboard, choose Round 1, Tab to Mirror and press it, and then Shift+Tab back to From the field to choose it again. Press Enter.
- Right answer: the control that has the focus can be seen, and the menu opens clear of the flower. The ticket says "It should work by keyboard, and fit a phone, without crowding the flower", and README.md lets the menu cover it only on the smallest phones.
- What it did: the page stayed scrolled down, with From the field and the four varieties wholly hidden behind the flower, so nothing showed where the focus was. The menu then opened over the flower. At 390 × 664 and 360 × 640, both angle sliders and their buttons are hidden too, and the menu of twenty lies across the middle of the head.

### For the owner to decide

README.md allows both of these, but they could hurt a player.

- **Should a tab that's behind be able to replace its own game?** With round 1 at its sliders in one tab, I carried on in a second and scored 24. The first tab then took the revealed answer, and the kept game had 100. A forgotten tab can wipe out later rounds in the same way, without warning.
- **Should finishing one game erase another?** I left a classic game at round 10's result, and answered a round of a wild game in a second tab. Pressing See your garden in the first tab left nothing to carry on, so reloading the second lost its game, without warning.

### Tried, and found right

- All 20 flowers from the field in classic field 99999 and wild fields 1, 4242 and 99999. Each had the game's own seeds, and each flower to count had the game's counts. Changing them left the garden as it was.
- Those flowers and 126 other greenhouse heads, rotated and mirrored, against a counter that I wrote from README.md's five rules. They included 20° and 179.999°, spokes, and 50 and 1000 seeds. Every count and refusal agreed, and no press that I timed took over 0.2 seconds.
- Double clicks and double taps on Next round where a lineup's head appears under it, and a held Enter. None gave an answer.
- Going to the greenhouse and back during a look, in five small windows.
- Ten odd links, eight kinds of damaged or impossible kept game, and storage that was really full.
