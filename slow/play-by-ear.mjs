#!/usr/bin/env node
// Plays the whole game against real Web Audio, which the page tests replace with a fake. It takes
// its timing from the first knock in the samples that the page puts out. Run `stet build` first.
import assert from "node:assert/strict"
import { setTimeout as sleep } from "node:timers/promises"
import { withPage } from "../test/chromium.mjs"
import { arrowPresses, bandKey, firstPhrase, phraseMs, savedCode, takes } from "../test/song.mjs"

// This runs in the page, and listens in on whatever is connected to the speakers.
function eavesdrop() {
  const connect = AudioNode.prototype.connect
  const ear = (window.ear = { peak: 0 })
  AudioNode.prototype.connect = function (target, ...rest) {
    if (target instanceof AudioDestinationNode) listen(this)
    return connect.call(this, target, ...rest)
  }

  async function listen(node) {
    const meter = `registerProcessor("meter", class extends AudioWorkletProcessor {
      process([channels]) {
        const peak = Math.max(...channels.flatMap(samples => [...samples].map(Math.abs)))
        if (peak > 0.2) this.port.postMessage({ peak, time: currentTime })
        return true
      }
    })`
    const script = URL.createObjectURL(new Blob([meter], { type: "text/javascript" }))
    await node.context.audioWorklet.addModule(script)
    node.connect(new AudioWorkletNode(node.context, "meter")).port.onmessage = ({ data }) => {
      ear.firstKnock ??= data.time
      ear.peak = Math.max(ear.peak, data.peak)
    }

    ear.firstKnockOnWallClock = () => {
      const { contextTime, performanceTime } = node.context.getOutputTimestamp()
      return performance.timeOrigin + performanceTime + 1000 * (ear.firstKnock - contextTime)
    }
  }
}

await withPage(process.env.SITE ?? "site/tmp/site", async ({ send, evaluate, url }) => {
  async function pressSpace(time) {
    await sleep(Math.max(time - Date.now(), 0))
    const key = { key: " ", code: "Space", windowsVirtualKeyCode: 32, timestamp: time / 1000 }
    for (const type of ["keyDown", "keyUp"]) send("Input.dispatchKeyEvent", { type, ...key })
  }

  // The audio clock can slip against the wall clock during a wait, so this asks again after each.
  async function waitToHear(songTime) {
    for (;;) {
      const time = await evaluate("ear.firstKnockOnWallClock()") + songTime
      if (!(time > Date.now())) return time
      await sleep(time - Date.now())
    }
  }

  await send("Page.enable")
  await send("Page.setBypassCSP", { enabled: true })
  await send("Page.addScriptToEvaluateOnNewDocument", { source: `(${eavesdrop})()` })
  await send("Page.navigate", { url })
  await sleep(2000)
  for (let press = 0; press < arrowPresses; press++) {
    await send("Input.dispatchKeyEvent", { type: "keyDown", key: "ArrowRight" })
  }

  await pressSpace(Date.now())
  await sleep(2000)

  for (const [index, take] of takes.entries()) {
    for (let phrase = firstPhrase(index); phrase < firstPhrase(index) + 4; phrase++) {
      for (const onset of take) await pressSpace(await waitToHear(phrase * phraseMs + onset))
    }
  }

  await sleep(5 * phraseMs)
  assert.equal(await evaluate(`document.querySelector("h2").textContent`), "The bus is yours")
  const sung = (await evaluate(`(${savedCode})("${bandKey}")`)).split(/[._]/).map(Number)
  const error = Math.max(...takes.flat().map((onset, note) => Math.abs(sung[note] - onset)))
  const peak = await evaluate("ear.peak")
  console.log(`The band is within ${error} ms of the taps, and peaks at ${peak.toFixed(2)}.`)
  assert.ok(error <= 15 && peak < 1)
})
