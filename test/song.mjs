// A whole game, as a player who never misses would tap it, on the bus that $BUS names.
const bus = process.env.BUS ?? "school"

// All that differs from bus to bus. The wobbles spread out the closest notes, so that each call can
// be told from the one before it. The spring peeper's call is long, and needs the most room.
//
// The quirks are what real-sound.mjs has to know about a bus's recording:
// - hornMs: the horn hushes the band for three beats.
// - hasSwells: a fader that jumps up while a note is dying away makes a swell, which isn't a note.
// - leadDecibels: by how the studio's long frames fall, a fader may be this far short at a rattle's
//   first note.
// - behindDecibels: the first hit takes some off the rattle behind the lead, and more on the tour
//   bus, whose mirror has few notes.
// - marker, markerGapMs: only the first note of this creature's phrase follows such a long gap.
const buses = {
  school: {
    key: "kudzu-band",
    stepMs: 160,
    stepCount: 16,
    wobbles: [-25, -60, 45, -25, -60, 45],
    springWobbles: [-25, -60, 45, -25, -60, 45, -25],
    grids: [
      [0, 4, 8, 12], [4, 6, 12], [2, 6, 10, 14], [0, 3, 6, 12, 14],
      [0, 3, 6, 10, 13], [2, 5, 8, 11, 13], [0, 3, 4, 7, 9, 11], [0, 2, 3, 5, 9, 11, 14],
    ],
    quirks: {
      hornMs: 1920, hasSwells: false, leadDecibels: 0.15, behindDecibels: 1,
      marker: 1, markerGapMs: 1100,
    },
  },
  church: {
    key: "kudzu-church-band",
    stepMs: 170,
    stepCount: 18,
    wobbles: [-10, -60, -5, 50, 25, -30],
    springWobbles: [25, -30, -60, 45, 10, -20, -75],
    grids: [
      [0, 6, 9, 15], [3, 6, 12, 15], [0, 3, 5, 9, 12], [0, 2, 6, 9, 14],
      [0, 5, 8, 12, 14], [2, 5, 11, 14, 17], [0, 2, 3, 8, 11, 14], [0, 2, 5, 6, 11, 14, 17],
    ],
    quirks: {
      hornMs: 1530, hasSwells: true, leadDecibels: 0.25, behindDecibels: 1,
      marker: 2, markerGapMs: 900,
    },
  },
  tour: {
    key: "kudzu-tour-band",
    stepMs: 150,
    stepCount: 14,
    wobbles: [10, -60, 20, -70, -10, 45],
    springWobbles: [0, -30, 85, 55, -60, 55, -115],
    grids: [
      [0, 4, 8], [4, 10, 12], [2, 6, 10, 12], [0, 3, 6, 8],
      [0, 2, 5, 7, 12], [1, 4, 6, 11, 13], [0, 3, 4, 9, 10, 12], [0, 2, 3, 5, 9, 10, 13],
    ],
    quirks: {
      hornMs: 2100, hasSwells: true, leadDecibels: 0.15, behindDecibels: 1.25,
      marker: 0, markerGapMs: 800,
    },
  },
}

const { key, stepCount, wobbles, springWobbles, grids } = buses[bus]

export const { stepMs, quirks } = buses[bus]
export const bandKey = key
export const arrowPresses = Object.keys(buses).indexOf(bus)
export const phraseMs = stepCount * stepMs
export const rhythms = grids.map(steps => steps.map(step => step * stepMs))
export const takes = rhythms.map((onsets, rattle) =>
  onsets.map((onset, note) => onset + (rattle === 7 ? springWobbles : wobbles)[note]))

// There's a phrase of count-in. Then each rattle takes four phrases, and its solo two.
export const firstPhrase = rattle => 1 + 6 * rattle

// This runs in the page. Stet puts a prefix of its own on the key.
export function savedCode(name) {
  const key = Object.keys(localStorage).find(key => key.endsWith(`/${name}`))
  return JSON.parse(localStorage[key] ?? '""')
}
