#!/usr/bin/env node
// Plays a whole game on the built site, and checks the samples that Web Audio puts out. The player
// takes their timing from the first knock that they hear, through a speaker that's 180 ms late.
import assert from "node:assert/strict"
import { test } from "node:test"
import { setTimeout as sleep } from "node:timers/promises"
import { withPage } from "./chromium.mjs"
import { noteStarts } from "./ear.mjs"
import { firstPhrase, phraseMs, rhythms, takes } from "./song.mjs"
import { openStudio } from "./studio.mjs"

const latencyMs = 180

// A voice's own track is taken ahead of the limiter, so it's this much earlier than the output.
const limiterMs = 6

const hornPhrase = firstPhrase(8)
const pausePhrase = hornPhrase + 4
const resumePhrase = pausePhrase + 2

const { firstKnock, saved, output, voices } = await withPage(process.env.SITE, playWholeGame)

// The desk's channels are in the order of `all_voices`.
const [rattles, creatures, horn] = [voices.slice(0, 8), voices.slice(8, 16), voices[21]]

async function playWholeGame({ send, evaluate, url }) {
  const studio = (method, ...values) => evaluate(`studio.${method}(...${JSON.stringify(values)})`)
  const source = `(${openStudio})(${JSON.stringify({ latencyMs, limiterMs })})`
  await send("Page.enable")
  await send("Page.addScriptToEvaluateOnNewDocument", { source })
  await send("Page.navigate", { url })
  while (!await evaluate(`!!document.querySelector("main")`)) await sleep(50)

  // Nobody is looking, and painting is slow.
  await evaluate(`document.body.style.display = "none"`)
  await studio("press", " ")
  await studio("listenUntil", 1000)
  const firstKnock = (await studio("output")).energy.findIndex(energy => energy > 0.5)
  const heardAt = phrase => firstKnock + phrase * phraseMs
  for (const [index, take] of takes.entries()) {
    for (let phrase = firstPhrase(index); phrase < firstPhrase(index) + 4; phrase++) {
      for (const onset of take) await studio("press", " ", heardAt(phrase) + onset)
    }
  }

  await studio("press", "Escape", heardAt(pausePhrase))
  await studio("listenUntil", heardAt(resumePhrase) + 333)
  await studio("interrupt")
  await studio("press", " ")
  await studio("listenUntil", heardAt(resumePhrase + 4))

  const voices = []
  for (let index = 0; index < 23; index++) voices.push(await studio("voice", index))
  const saved = await evaluate(`JSON.parse(localStorage["kudzu-band"] ?? '""')`)
  return { firstKnock, saved, output: await studio("output"), voices }
}

// When a phrase starts, on a voice's own track.
const startOf = phrase => firstKnock - limiterMs + phrase * phraseMs

// The track has these notes in each of `count` phrases from `start`, and no others. A note may take
// 10 ms to speak, and each clock is rounded to the millisecond.
function assertPlays(track, onsets, start, count, name) {
  const due = Array.from({ length: count }, (_, phrase) => start + phrase * phraseMs)
    .flatMap(time => onsets.map(onset => time + onset))
  const heard = noteStarts(track, start - 100, start - 100 + count * phraseMs)
  assert.equal(heard.length, due.length, `${name} has ${heard.length} of ${due.length} notes`)
  for (const [note, time] of due.entries()) {
    const late = heard[note] - time
    assert.ok(-2 <= late && late <= 10, `note ${note} of ${name} is ${late} ms late`)
  }
}

test("each rattle sounds on its notes while it's being wound", () => {
  assertPlays(rattles[0], rhythms[0], startOf(0), 1, "the count-in")
  for (const [index, rattle] of rattles.entries()) {
    assertPlays(rattle, rhythms[index], startOf(firstPhrase(index)), 3, `rattle ${index}`)
  }
})

test("taps are timed by what was heard, to within the clocks' rounding", () => {
  const onsets = saved.split(/[._]/).map(Number)
  assert.equal(onsets.length, takes.flat().length, saved)
  assert.ok(takes.flat().every((tapped, note) => Math.abs(onsets[note] - tapped) <= 2), saved)
})

test("each creature sings at the times that were tapped, for the rest of the game", () => {
  for (const [index, creature] of creatures.entries()) {
    const first = firstPhrase(index) + 5
    assertPlays(creature, takes[index], startOf(first), pausePhrase - first, `creature ${index}`)
    assert.deepEqual(noteStarts(creature, 0, startOf(first - 1) - 100), [])
  }
})

test("after a pause and a phone call, the creatures come back together", () => {
  // Of the katydid's three notes, the first follows the longest gap.
  const notes = noteStarts(creatures[1], startOf(resumePhrase), startOf(resumePhrase + 2))
  const start = notes.find((time, note) => time - notes[note - 1] > 1100) - takes[1][0]
  for (const [index, creature] of creatures.entries()) {
    assertPlays(creature, takes[index], start, 2, `creature ${index}`)
  }
})

test("the horn toots once, after the last solo", () => {
  assertPlays(horn, [0], startOf(hornPhrase), 1, "the horn")
  assert.equal(noteStarts(horn, 0, horn.energy.length).length, 1)
})

test("nothing clips, and the page reports no error", () => {
  assert.ok(output.peak < 1, `the peak is ${output.peak}`)
  assert.deepEqual(output.errors, [])
})
