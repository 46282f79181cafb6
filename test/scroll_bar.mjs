#!/usr/bin/env node
// A desktop's scroll bar takes up room, which it doesn't in a page test.
import assert from "node:assert/strict"
import { withBrowser } from "./chromium.mjs"
import { expectTexts, glimpse, press } from "./player.mjs"

await withBrowser(async browser => {
  const tab = await browser.open("/?field=7")
  const measure = () => tab.run(() => ({
    head: document.querySelector(".disk").getBoundingClientRect().toJSON(),
    scrolls: document.documentElement.scrollHeight > innerHeight,
  }))

  // This window has room for the coloring, and not for its result.
  await tab.resize(700, 760)
  await press(tab, "Play")
  await glimpse(tab)
  await press(tab, "Count the arms")
  await expectTexts(tab, "h2", ["Counting…"])
  const { head, scrolls } = await measure()
  assert.equal(scrolls, false)
  await expectTexts(tab, ".points", ["24 points"])
  assert.deepEqual(await measure(), { head, scrolls: true })
})
