#!/usr/bin/env node
// Goes Back and Forward to pages that the browser has kept asleep, where a page test would reload.
import { withBrowser } from "./chromium.mjs"
import { estimate, expectTexts, glimpse, go, press } from "./player.mjs"

await withBrowser(async browser => {
  const tab = await browser.open("/?field=7")
  await press(tab, "Play")
  await glimpse(tab)
  await tab.visit("/")
  await press(tab, "Carry on")
  await expectTexts(tab, "h2", ["How many arms?"])
  await estimate(tab, [10, 10])
  for (const counts of [[19, 11], [34, 21]]) {
    await press(tab, "Next round")
    await glimpse(tab)
    await estimate(tab, counts)
  }

  await go(tab, -1)
  await expectTexts(tab, ".round, .score, h2", ["Round 3 of 10", "224 points", "Exactly right!"])
  await tab.send("Page.reload")
  await expectTexts(tab, "#standing", ["Round 3 of 10 · 224 points"])
  await press(tab, "Carry on")
  await press(tab, "Next round")
  await go(tab, 1)
  await expectTexts(tab, ".round, .score", ["Round 4 of 10", "224 points"])
})
