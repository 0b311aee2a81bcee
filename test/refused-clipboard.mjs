#!/usr/bin/env node
// Asks for a band's link in a Chromium that refuses the clipboard. The page tests can't, since
// their browser always allows it.
import assert from "node:assert/strict"
import { test } from "node:test"
import { withPage } from "./chromium.mjs"
import { bandKey, takes } from "./song.mjs"

const finishedBand = takes.map(take => take.join(".")).join("_")

test("a browser that won't copy the link says so, and the game still waits", () =>
  withPage(process.env.SITE, async ({ send, evaluate, waitFor, url }) => {
    const shows = text => `document.body?.innerText.includes("${text}")`
    const screen = { width: 1000, height: 700, deviceScaleFactor: 1, mobile: false }
    const refusal = { permission: { name: "clipboard-write" }, setting: "denied" }

    // This is where an earlier version kept its band, which is simpler to fill than today's place.
    const source = `localStorage["${bandKey}"] = '"${finishedBand}"'`
    await send("Emulation.setDeviceMetricsOverride", screen)
    await send("Browser.setPermission", refusal)
    await send("Page.enable")
    await send("Page.addScriptToEvaluateOnNewDocument", { source })
    await send("Page.navigate", { url })
    await waitFor(shows("Copy a link to your band"))

    // Chromium drops any click that comes before the page is painted.
    await waitFor(`performance.getEntriesByName("first-contentful-paint").length > 0`)
    const { x, y } = await evaluate(`[...document.querySelectorAll("button")]
      .find(button => button.textContent.startsWith("Copy")).getBoundingClientRect().toJSON()`)
    const click = { x: x + 10, y: y + 10, button: "left", clickCount: 1 }
    for (const type of ["mousePressed", "mouseReleased"]) {
      await send("Input.dispatchMouseEvent", { type, ...click })
    }

    await waitFor(shows("This browser wouldn't copy the link."))
    assert.ok(await evaluate(shows("Strike up the band")))
  }))
