#!/usr/bin/env node
// Plays a whole game with Loud band on, pausing on each rattle, and checks its count-ins in the
// samples that Web Audio puts out. This speaker is hardly late, so a hit can muffle its own note.
import assert from "node:assert/strict"
import { test } from "node:test"
import { withPage } from "./chromium.mjs"
import { excessOver, volumeAt, whileAudible } from "./ear.mjs"
import { phraseMs, rhythms, stepMs, takes } from "./song.mjs"
import { castTracks, enterStudio, limiterMs } from "./studio.mjs"

const latencyMs = 20

// For each rattle, these have the times of the notes that were played in one way or another.
const [countedIn, wound, held] = [0, 1, 2].map(() => rhythms.map(() => []))
const { rattles, creatures } = await withPage(process.env.SITE, playWithPauses)

async function playWithPauses(page) {
  const studio = await enterStudio(page, { latencyMs, longestMs: 260_000 })

  // Returns when the count-in's first note sounds.
  async function carryOn() {
    await studio("press", " ")
    return Math.round(await studio("written")) + 400
  }

  await studio("press", "ArrowUp")
  let start = await carryOn() + phraseMs
  for (const [index, onsets] of rhythms.entries()) {
    const count = onsets.length
    const timeOf = note => start + Math.floor(note / count) * phraseMs + onsets[note % count]

    // The spring plays a phrase before it's tapped.
    if (index === 7) {
      wound[index].push(...onsets.map(onset => start + onset))
      start += phraseMs
    }

    // There's a pause half way, one when it's tight, and one between any notes a step apart.
    const isPausedBefore = note => note === Math.ceil(1.5 * count) || note === 3 * count
      || (note > 3 * count && timeOf(note) - timeOf(note - 1) === stepMs)
    for (let note = 0; note < 4 * count; note++) {
      if (index > 0 && isPausedBefore(note)) {
        await studio("press", "Escape")
        await studio("listenUntil", await studio("written") + 500)
        const firstNote = await carryOn()

        // The frame after this is just in time to cue that note.
        if (note === 3 * count) await studio("freezeFor", 300)
        start += firstNote - timeOf(note - count)
        for (let ago = count; ago > 0; ago--) countedIn[index].push(timeOf(note - ago))
      }

      // The hit that silences a rattle may do so before its note has sounded.
      if (note < 3 * count - 1) wound[index].push(timeOf(note))
      if (note >= 3 * count) held[index].push(timeOf(note))
      const wobble = takes[index][note % count] - onsets[note % count]
      await studio("press", " ", timeOf(note) + wobble + limiterMs)
    }

    start += 6 * phraseMs
  }

  await studio("listenUntil", await studio("written") + 500)
  return castTracks(studio)
}

// `earliest` gives the time before which the band may be louder.
function assertLoudest(notes, earliest = () => 0) {
  for (const [index, lead] of rattles.entries()) {
    for (const [singer, creature] of creatures.slice(0, index).entries()) {
      const sung = whileAudible(lead, creature)
      for (const time of notes[index]) {
        const excess = excessOver(lead, time, sung, earliest(index))
        assert.ok(excess < 0, `creature ${singer} is ${excess} dB over ${index} at ${time}`)
      }
    }
  }
}

test("each note of a count-in is louder than any creature around it", () => {
  assert.ok(countedIn.slice(1).every(notes => notes.length >= 6))
  assertLoudest(countedIn)
})

test("so is each note that's wound, or left to play, once the solo is over", () => {
  assertLoudest(wound, index => wound[index][0] - rhythms[index][0])
})

test("the band is at 15 or more in a count-in, and back at 60 for a note from memory", () => {
  for (let index = 1; index < 8; index++) {
    for (const time of countedIn[index]) assert.ok(volumeAt(creatures[0], time) >= 15)

    // The last hit swallows the rattle, and may be early.
    for (const time of held[index].slice(0, -1)) {
      assert.deepEqual([rattles[index], creatures[0]].map(voice => volumeAt(voice, time)), [0, 60])
    }
  }
})
