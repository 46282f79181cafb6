#!/usr/bin/env node
// Plays field 7, and reads its colors from the pixels on the screen.
import assert from "node:assert/strict"
import { withBrowser } from "./chromium.mjs"
import { closeFlower, countEach, estimate, expectTexts, press } from "./player.mjs"

// These are wide enough for any shade, but leave out the seeds' browns and the petals' yellows.
function nameOf([red, green, blue]) {
  if (Math.min(red, green, blue) > 225) return "white"
  if (blue > 190 && blue > red + 50 && green > red) return "blue"
  if (red > 200 && red > green + 40 && blue > green + 10) return "pink"
  if (red > 200 && green < 110 && blue < 90) return "red"
  return "other"
}

// In the page: for each match, the pixels at some spots that it should paint.
async function pixelsOf(selector, screenshot) {
  const bytes = Uint8Array.from(atob(screenshot), letter => letter.charCodeAt(0))
  const picture = await createImageBitmap(new Blob([bytes]))
  const pen = new OffscreenCanvas(picture.width, picture.height).getContext("2d")
  pen.drawImage(picture, 0, 0)
  const pixel = ({ x, y }) =>
    [...pen.getImageData(x * devicePixelRatio, y * devicePixelRatio, 1, 1).data]

  const alongLine = line =>
    Array.from({ length: 60 }, (_, at) => line.getPointAtLength(line.getTotalLength() * at / 60))
  // These are halfway from each seed's middle to its corners, so an arm's line misses most.
  const insideSeeds = path => path.getAttribute("d").split("Z").filter(Boolean).flatMap(outline => {
    const corners = [...outline.matchAll(/(-?\d+),(-?\d+)/g)].map(([, x, y]) => ({ x: +x, y: +y }))
    const middle = axis => corners.reduce((sum, corner) => sum + corner[axis], 0) / corners.length
    return corners.map(({ x, y }) => new DOMPoint((x + middle("x")) / 2, (y + middle("y")) / 2))
  })

  // These are on the part of a slider's track that's filled, up to its thumb.
  const alongSlider = slider => {
    const { left, top, width, height } = slider.getBoundingClientRect()
    const filled = width * (slider.value - slider.min) / (slider.max - slider.min)
    return Array.from({ length: 20 }, (_, at) => ({ x: left + filled * at / 19, y: top + height / 2 }))
  }

  return [...document.querySelectorAll(selector)].map(element => {
    if (element instanceof HTMLInputElement) return alongSlider(element).map(pixel)
    if (element instanceof HTMLElement) {
      // Text is too thin to aim at, so this is the color that it's written in.
      const [red, green, blue, opacity = 1] = getComputedStyle(element).color.match(/[\d.]+/g)
      return [[red * opacity, green * opacity, blue * opacity]]
    }

    const spots = (element.matches(".squeezed, .arm-seeds") ? insideSeeds : alongLine)(element)
    return spots.map(spot => pixel(spot.matrixTransform(element.getScreenCTM())))
  })
}

// The color of over half of these pixels. Lines cross each other, so it can't be all of them.
function mainColor(pixels) {
  if (pixels.length === 0) return "nothing"
  const names = pixels.map(nameOf)
  return names.find(name => 2 * names.filter(it => it === name).length > names.length) ?? "mixed"
}

await withBrowser(async browser => {
  const tab = await browser.open("/?field=7")

  async function expectColors(selector, expected) {
    await tab.run(() => Promise.allSettled(document.getAnimations().map(it => it.finished)))
    const colors = (await tab.run(pixelsOf, selector, await tab.screenshot())).map(mainColor)
    assert.deepEqual(colors, expected, `${selector} should be ${expected}, but is ${colors}`)
  }

  for (const [button, heading] of [["Play", "Keep your eye on the ring"], ["Open the flower", "Look!"]]) {
    await press(tab, button)
    await expectTexts(tab, "h2", [heading])
    await expectColors(".ring", ["white"])
  }

  await closeFlower(tab)
  await expectColors("[aria-label='Arms curving left']", ["blue"])
  await expectColors("[aria-label='Arms curving right']", ["pink"])
  await estimate(tab, [21, 13])
  await expectTexts(tab, "[aria-pressed=true]", ["Both"])
  await expectColors(".ring", ["white"])

  const families = [["left", "Left arms", 21, "blue"], ["right", "Right arms", 13, "pink"]]
  for (const [side, , arms, color] of families) {
    await expectColors(`.family.${side} .arm-line`, Array(arms).fill(color))
    await expectColors(`.direction.${side}, .count.${side}`, [color, color])
  }

  // A family that's shown alone has its seeds filled in, as it does while it's being counted.
  for (const [side, button, arms, color] of families) {
    await press(tab, button)
    await expectTexts(tab, "[aria-pressed=true]", [button])
    await expectColors(`.family.${side} .arm-seeds`, Array(arms).fill(color))
  }

  // In round 7, C is the golden head, which has no squeezed seeds.
  await press(tab, "Next round")
  await countEach(tab, Array(5).fill([10, 10]))
  await press(tab, "Flower B")
  await expectTexts(tab, ".chosen .name", ["B · your pick"])
  await expectColors(".squeezed", ["red", "red", "nothing"])
})
