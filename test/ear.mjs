// Measures the tracks that the studio records. Times are in milliseconds.

function sum(values, from, to) {
  let total = 0
  for (let time = from; time < to; time++) total += values[time] ?? 0
  return total
}

// A note starts where the sound jumps to twice the energy of anything just before it.
export function noteStarts({ energy }, from, to, isSwell = () => false) {
  const upTo = time => sum(energy, time - 3, time + 1)
  const starts = []
  for (let time = from; time < to; time++) {
    let before = 0.00005
    for (let ago = 10; ago < 50; ago++) before = Math.max(before, upTo(time - ago))
    if (upTo(time) > 2 * before && !isSwell(time)) {
      starts.push(time)

      // A trill or a bounce belongs to the same note.
      time += 130
    }
  }

  return starts
}

export const decibels = amplitude => 20 * Math.log10(amplitude)

// The loudest twentieth of a second that begins in this stretch, in decibels.
export function loudness({ energy, sampleRate }, from, to) {
  let most = 0
  for (let time = from; time < to; time++) most = Math.max(most, sum(energy, time, time + 50))
  return decibels(Math.sqrt(most / (sampleRate / 20)))
}

// How many decibels a voice gets over the lead's note at `time`, within 320 ms of it. That's below
// zero if the note stands out. Whatever the voice played before `earliest` is left out.
export function excessOver(lead, time, voice, earliest) {
  const from = Math.max(time - 320, earliest)
  return loudness(voice, from, time + 320) - loudness(lead, time, time + 30)
}

// What a track's fader was set to at this time, as a percentage.
export const volumeAt = ({ faderMoves }, time) =>
  faderMoves.findLast(move => move.time <= time).volume

// A track without whatever it played while the lead was silenced.
export function whileAudible(lead, track) {
  const energy = [...track.energy]
  for (const [index, { time, volume }] of lead.faderMoves.entries()) {
    if (volume === 0) energy.fill(0, time, lead.faderMoves[index + 1]?.time)
  }

  return { ...track, energy }
}

// This doubles if a sound goes up an octave, and doesn't depend on its volume.
export function brightness({ energy, treble }, from, to) {
  return Math.sqrt(sum(treble, from, to) / sum(energy, from, to))
}
