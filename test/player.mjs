// Steps that the scripts share.
import assert from "node:assert/strict"
import { setTimeout as sleep } from "node:timers/promises"
import { isDeepStrictEqual } from "node:util"

// Asks again until the page gives this answer. One that's still loading may give none.
async function until(expected, ask) {
  let answer
  for (let tries = 0; tries < 400; tries++) {
    answer = await ask().catch(error => error.message)
    if (isDeepStrictEqual(answer, expected)) return
    await sleep(50)
  }

  assert.deepEqual(answer, expected)
}

export function expectTexts(tab, selector, expected) {
  const textsOf = selector => [...document.querySelectorAll(selector)].map(it => it.textContent)
  return until(expected, () => tab.run(textsOf, selector))
}

export function press(tab, label) {
  return until(label, () => tab.run(label => {
    const button = [...document.querySelectorAll("button:enabled")]
      .find(button => (button.ariaLabel ?? button.textContent) === label)
    button?.click()
    return button ? label : "no such button"
  }, label))
}

export async function glimpse(tab) {
  await press(tab, "Open the flower")
  await closeFlower(tab)
}

// A flower that has just opened ignores the press, and one whose time is up has no button.
export function closeFlower(tab) {
  return until(2, async () => {
    await tab.run(() => document.querySelector("progress ~ button")?.click())
    return tab.run(() => document.querySelectorAll("[type=range]").length)
  })
}

export async function estimate(tab, counts) {
  await tab.run(counts => document.querySelectorAll("[type=range]").forEach((slider, at) => {
    slider.value = counts[at]
    slider.dispatchEvent(new Event("input", { bubbles: true }))
  }), counts)
  await press(tab, "Count the arms")
  await press(tab, "Skip")
}

// Plays a round for each guess, and moves on from it.
export async function countEach(tab, guesses) {
  for (const counts of guesses) {
    await glimpse(tab)
    await estimate(tab, counts)
    await press(tab, "Next round")
  }
}

// Goes Back or Forward, to a page at another address.
export async function go(tab, steps) {
  const { currentIndex, entries } = await tab.send("Page.getNavigationHistory")
  const { id, url } = entries[currentIndex + steps]
  await tab.send("Page.navigateToHistoryEntry", { entryId: id })
  await until(url, () => tab.run(() => location.href))
}
