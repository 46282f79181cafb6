#!/usr/bin/env node
// Kills the browser soon after a best score is set, which a page test can't do.
import { setTimeout as sleep } from "node:timers/promises"
import { withBrowser } from "./chromium.mjs"
import { countEach, expectTexts, press } from "./player.mjs"

const classic = [[21, 13], [19, 11], [34, 21], [19, 31], [49, 30], [55, 34]]
const wild = [[9, 23], [25, 16], [17, 47], [19, 33], [24, 55], [13, 60]]

async function finish(tab, guesses, letters) {
  await countEach(tab, guesses)
  for (const [at, letter] of [...letters].entries()) {
    await press(tab, `Flower ${letter}`)
    await press(tab, at === 3 ? "See your garden" : "Next round")
  }
}

for (const [address, guesses, golden, lesser, place] of [
  ["/?field=7", classic, "CAAD", 800, ""],
  ["/?wild=7", wild, "CCAB", 700, " on a wild field"],
]) {
  await withBrowser(async browser => {
    async function expectGarden(letters, points) {
      const tab = await browser.open(address)
      await press(tab, "Play")

      // Chromium writes out its storage after five seconds, and from then on only once a minute.
      if (points === 1000) await sleep(6000)
      await finish(tab, guesses, letters)
      await expectTexts(tab, ".points", [
        `${points} of 1000 points · Your best against the timer${place} is 1000`,
      ])
    }

    await expectGarden(golden, 1000)
    await sleep(3000)
    await browser.killAndRestart()
    await expectGarden("AAAA", lesser)
  })
}
