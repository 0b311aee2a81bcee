#!/usr/bin/env node
// Touches the built site once, as on a phone, and checks that Chromium lets its sound start. The
// page tests can't, since their speaker is a fake that needs no permission.
import assert from "node:assert/strict"
import { test } from "node:test"
import { setTimeout as sleep } from "node:timers/promises"
import { withPage } from "./chromium.mjs"

// This runs in the page.
function watchAudio() {
  window.untouched = new AudioContext()
  window.AudioContext = class extends AudioContext {
    constructor() {
      super()
      window.speaker = this
      window.wasAllowed = navigator.userActivation.isActive
    }
  }
}

// A browser sends no click after the longer of these.
for (const heldMs of [50, 1500]) {
  test(`a first touch of ${heldMs} ms starts the sound and the count-in`, () =>
    withPage(process.env.SITE, async ({ send, evaluate, waitFor, url }) => {
      const heading = `document.querySelector("h2")?.textContent`
      const phone = { width: 390, height: 800, deviceScaleFactor: 1, mobile: true }
      await send("Emulation.setDeviceMetricsOverride", phone)
      await send("Emulation.setTouchEmulationEnabled", { enabled: true })
      await send("Page.enable")
      await send("Page.addScriptToEvaluateOnNewDocument", { source: `(${watchAudio})()` })
      await send("Page.navigate", { url })
      await waitFor(`${heading}?.startsWith("You are the kudzu")`)

      // Chromium drops any touch that comes before the page is painted.
      await waitFor(`performance.getEntriesByName("first-contentful-paint").length > 0`)
      const bus = { x: 195, y: 380 }
      await send("Input.dispatchTouchEvent", { type: "touchStart", touchPoints: [bus] })
      await sleep(heldMs)
      assert.equal(await evaluate("untouched.state"), "suspended", "this browser needs no touch")
      await send("Input.dispatchTouchEvent", { type: "touchEnd", touchPoints: [] })

      // The song follows the speaker's clock, so the count-in ends only if the sound is running.
      await waitFor(`${heading} === "Tap along with the loose mirror"`)
      assert.deepEqual(await evaluate("[wasAllowed, speaker.state]"), [true, "running"])
    }))
}
