// A whole game, as a player who never misses would tap it, on the bus that $BUS names.
export const bus = process.env.BUS ?? "school"

// The wobbles spread out the closest notes, so that each call can be told from the one before it.
// The spring peeper's call is long, and needs the most room.
const buses = {
  school: {
    key: "kudzu-band",
    stepMs: 160,
    stepCount: 16,
    wobbles: [-25, -60, 45, -25, -60, 45],
    springWobbles: [-25, -60, 45, -25, -60, 45, -25],
    grids: [
      [0, 4, 8, 12], [4, 6, 12], [2, 6, 10, 14], [0, 3, 6, 12, 14],
      [0, 3, 6, 10, 13], [2, 5, 8, 11, 13], [0, 3, 4, 7, 9, 11], [0, 2, 3, 5, 9, 11, 14],
    ],
  },
  church: {
    key: "kudzu-church-band",
    stepMs: 170,
    stepCount: 18,
    wobbles: [-10, -60, -5, 50, 25, -30],
    springWobbles: [25, -30, -60, 45, 10, -20, -75],
    grids: [
      [0, 6, 9, 15], [3, 6, 12, 15], [0, 3, 5, 9, 12], [0, 2, 6, 9, 14],
      [0, 5, 8, 12, 14], [2, 5, 11, 14, 17], [0, 2, 3, 8, 11, 14], [0, 2, 5, 6, 11, 14, 17],
    ],
  },
  tour: {
    key: "kudzu-tour-band",
    stepMs: 150,
    stepCount: 14,
    wobbles: [10, -60, 20, -70, -10, 45],
    springWobbles: [0, -30, 85, 55, -60, 55, -115],
    grids: [
      [0, 4, 8], [4, 10, 12], [2, 6, 10, 12], [0, 3, 6, 8],
      [0, 2, 5, 7, 12], [1, 4, 6, 11, 13], [0, 3, 4, 9, 10, 12], [0, 2, 3, 5, 9, 10, 13],
    ],
  },
}

const { key, stepCount, wobbles, springWobbles, grids } = buses[bus]

export const { stepMs } = buses[bus]
export const bandKey = key
export const arrowPresses = Object.keys(buses).indexOf(bus)
export const phraseMs = stepCount * stepMs
export const rhythms = grids.map(steps => steps.map(step => step * stepMs))
export const takes = rhythms.map((onsets, rattle) =>
  onsets.map((onset, note) => onset + (rattle === 7 ? springWobbles : wobbles)[note]))

// There's a phrase of count-in. Then each rattle takes four phrases, and its solo two.
export const firstPhrase = rattle => 1 + 6 * rattle

// This runs in the page. Stet puts a prefix of its own on the key.
export function savedCode(name) {
  const key = Object.keys(localStorage).find(key => key.endsWith(`/${name}`))
  return JSON.parse(localStorage[key] ?? '""')
}
