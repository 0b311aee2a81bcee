#!/usr/bin/env node
// Plays a whole game on the built site, and checks the samples that Web Audio puts out. The player
// takes their timing from the first knock that they hear, through a speaker that's 180 ms late.
import assert from "node:assert/strict"
import { test } from "node:test"
import { withPage } from "./chromium.mjs"
import { brightness, decibels, excessOver, loudness, noteStarts, whileAudible } from "./ear.mjs"
import { bandKey, firstPhrase, phraseMs, quirks, rhythms, savedCode, takes } from "./song.mjs"
import { castTracks, effectTracks, enterStudio, limiterMs } from "./studio.mjs"

const latencyMs = 180
const isBandLoud = process.env.LOUD_BAND === "on"
const { hornMs, hasSwells, leadDecibels, behindDecibels, marker, markerGapMs } = quirks

const hornPhrase = firstPhrase(8)
const partyPhrase = hornPhrase + 1
const pausePhrase = partyPhrase + 4
const resumePhrase = pausePhrase + 2
const atParty = phrase => phrase + 4 * Math.ceil((partyPhrase - phrase) / 4)

const { firstKnock, saved, output, rattles, creatures, effects } =
  await withPage(process.env.SITE, playWholeGame)

async function playWholeGame(page) {
  const studio = await enterStudio(page, { latencyMs })
  if (isBandLoud) await studio("press", "ArrowUp")
  await studio("press", " ")
  await studio("listenUntil", 1000)
  const firstKnock = (await studio("output")).energy.findIndex(energy => energy > 0.5)
  const heardAt = phrase => firstKnock + phrase * phraseMs
  for (const [index, take] of takes.entries()) {
    for (let phrase = firstPhrase(index); phrase < firstPhrase(index) + 4; phrase++) {
      for (const onset of take) await studio("press", " ", heardAt(phrase) + onset)
    }
  }

  await studio("press", "Escape", heardAt(pausePhrase))
  await studio("listenUntil", heardAt(resumePhrase) + 333)
  await studio("interrupt")
  await studio("press", " ")
  await studio("listenUntil", heardAt(resumePhrase + 4))

  const [cast, effects] = [await castTracks(studio), await effectTracks(studio)]
  const saved = await page.evaluate(`(${savedCode})("${bandKey}")`)
  return { firstKnock, saved, output: await studio("output"), ...cast, effects }
}

// When a phrase starts, on a voice's own track.
const startOf = phrase => firstKnock - limiterMs + phrase * phraseMs
const during = phrase => [startOf(phrase), startOf(phrase + 1)]

function assertNear(actual, expected, tolerance, name) {
  assert.ok(Math.abs(actual - expected) <= tolerance, `${name} is ${actual}, and not ${expected}`)
}

// The track has these notes in each of `count` phrases from `start`, and no others. A note may take
// 10 ms to speak, and each clock is rounded to the millisecond.
function assertPlays(track, onsets, start, count, name) {
  const due = Array.from({ length: count }, (_, phrase) => start + phrase * phraseMs)
    .flatMap(time => onsets.map(onset => time + onset))
  const isSwell = time => hasSwells
    && output.faderJumps.some(jump => jump <= time && time <= jump + 70)
    && !due.some(note => note - 2 <= time && time <= note + 10)
  const heard = noteStarts(track, start - 100, start - 100 + count * phraseMs, isSwell)
  assert.equal(heard.length, due.length, `${name} has ${heard.length} of ${due.length} notes`)
  for (const [note, time] of due.entries()) {
    const late = heard[note] - time
    assert.ok(-2 <= late && late <= 10, `note ${note} of ${name} is ${late} ms late`)
  }
}

test("each rattle sounds on its notes while it's being wound", () => {
  assertPlays(rattles[0], rhythms[0], startOf(0), 1, "the count-in")
  for (const [index, rattle] of rattles.entries()) {
    assertPlays(rattle, rhythms[index], startOf(firstPhrase(index)), 3, `rattle ${index}`)
  }
})

test("taps are timed by what was heard, to within the clocks' rounding", () => {
  const onsets = saved.split(/[._]/).map(Number)
  assert.equal(onsets.length, takes.flat().length, saved)
  assert.ok(takes.flat().every((tapped, note) => Math.abs(onsets[note] - tapped) <= 2), saved)
})

test("each creature sings at the times that were tapped, for the rest of the game", () => {
  for (const [index, creature] of creatures.entries()) {
    const first = firstPhrase(index) + 4
    assertPlays(creature, takes[index], startOf(first), pausePhrase - first, `creature ${index}`)
    assert.deepEqual(noteStarts(creature, 0, startOf(first) - 100), [])
  }
})

test("after a pause and a phone call, the creatures come back together", () => {
  const notes = noteStarts(creatures[marker], startOf(resumePhrase), startOf(resumePhrase + 2))
  const start = notes.find((time, note) => time - notes[note - 1] > markerGapMs) - takes[marker][0]
  for (const [index, creature] of creatures.entries()) {
    assertPlays(creature, takes[index], start, 2, `creature ${index}`)
  }
})

test("the horn toots once, after the last solo", () => {
  assertPlays(effects.horn, [0], startOf(hornPhrase), 1, "the horn")
  assert.equal(noteStarts(effects.horn, 0, effects.horn.energy.length).length, 1)
})

test("each note of the lead is louder than any voice around it", () => {
  for (const [index, lead] of rattles.entries()) {
    // A loud band goes up to 60 at the hit that silences the lead.
    const band = isBandLoud ? creatures.map(creature => whileAudible(lead, creature)) : creatures
    for (let phrase = firstPhrase(index); phrase < firstPhrase(index) + 3; phrase++) {
      for (const time of rhythms[index].map(onset => startOf(phrase) + onset)) {
        for (const [other, voice] of [...rattles, ...band].entries()) {
          // The solo that came before is allowed to be louder.
          const excess = excessOver(lead, time, voice, startOf(firstPhrase(index)))
          assert.ok(voice === lead || excess < 0, `voice ${other} is ${excess} dB over ${index}`)
        }
      }
    }
  }
})

test("each rattle starts at its own loudness, with the next coming through behind it", () => {
  for (const [index, percent] of [100, 95, 90, 86, 82, 78, 74, 70].entries()) {
    const time = startOf(firstPhrase(index)) + rhythms[index][0]
    const expected = decibels(0.2 * percent / 100)
    assertNear(loudness(rattles[index], time, time + 30), expected, leadDecibels, `rattle ${index}`)
    if (index === 7) continue
    const next = loudness(rattles[index + 1], ...during(firstPhrase(index)))
    assertNear(next, expected + decibels(1 / 3), behindDecibels, `the rattle behind ${index}`)
  }
})

test("each phrase of hits leaves the rattle quieter and duller", () => {
  for (const [index, rattle] of rattles.entries()) {
    for (const phrase of [firstPhrase(index), firstPhrase(index) + 1]) {
      const [before, after] = [during(phrase), during(phrase + 1)]
      assert.ok(loudness(rattle, ...after) < loudness(rattle, ...before) - 2, `rattle ${index}`)
      const dulling = brightness(rattle, ...after) / brightness(rattle, ...before)
      assert.ok(dulling < 0.95, `rattle ${index} keeps ${dulling} of its brightness`)
    }
  }
})

test("a rattle is silent from when its tendril is tight", () => {
  for (const [index, rattle] of rattles.entries()) {
    // The tap that tightens it is late by the latency and a frame, and then the fader has to close.
    const tap = startOf(firstPhrase(index) + 2) + takes[index].at(-1)
    const level = loudness(rattle, tap + latencyMs + 250, rattle.energy.length)
    assert.ok(level < -75, `rattle ${index} is still at ${level} dB`)
  }
})

test("each creature sings out in its solo, and is hushed for the horn", () => {
  // The chords come round every four phrases, so these compare a creature with the same notes at
  // the party. They leave out the ends of a phrase, where faders move.
  const end = hornMs - 320
  const level = (track, phrase) => loudness(track, startOf(phrase) + 100, startOf(phrase) + end)
  for (const [index, creature] of creatures.entries()) {
    for (const [phrase, volume] of [[firstPhrase(index) + 5, 100], [hornPhrase, 15]]) {
      const change = level(creature, phrase) - level(creature, atParty(phrase))
      assertNear(change, decibels(volume / 75), 0.5, `creature ${index} in phrase ${phrase}`)
    }
  }
})

test("each creature is at 15 in the phrase that's held from memory, or at 60 if it's loud", () => {
  for (const [index, creature] of creatures.entries()) {
    for (let lead = index + 1; lead < 8; lead++) {
      // The faders may still be moving as the phrase starts, and a swallow may come at 1200 ms.
      const level = phrase => loudness(creature, startOf(phrase) + 300, startOf(phrase) + 1150)
      const phrase = firstPhrase(lead) + 3
      const change = level(phrase) - level(atParty(phrase))
      assertNear(change, decibels((isBandLoud ? 60 : 15) / 75), 0.5, `creature ${index}`)
    }
  }
})

test("a hit twangs at once, and a tight tendril 19 semitones above a slack one", () => {
  const [slack, tight] = [1, 4].map(phrase => {
    const soonest = startOf(phrase) + takes[0][0] + latencyMs
    assert.equal(noteStarts(effects.pluck, soonest, soonest + 60).length, 1)
    return brightness(effects.pluck, soonest, soonest + 500)
  })
  assertNear(12 * Math.log2(tight / slack), 19, 0.5, "the rise")
})

test("every voice reaches the speakers, about as strongly as every other", () => {
  const { pluck, chime, gulp, horn } = effects
  for (const [index, voice] of [...rattles, ...creatures, pluck, chime, gulp, horn].entries()) {
    assertNear(decibels(voice.gain / rattles[0].gain), 0, 2, `voice ${index}`)
  }
})

test("a pause is silent, once the wind has died down", () => {
  assert.ok(loudness(output, ...during(pausePhrase - 1)) > -20)
  assert.ok(loudness(output, startOf(resumePhrase) - 1000, startOf(resumePhrase)) < -75)
})

test("nothing clips, and the page reports no error", () => {
  assert.ok(output.peak < 1, `the peak is ${output.peak}`)
  assert.deepEqual(output.errors, [])
})
