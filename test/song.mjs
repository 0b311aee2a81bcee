// A whole game, as a player who never misses would tap it.
const stepMs = 160

// These spread out the closest notes, so that each call can be told from the one before it.
const wobbles = [-25, -60, 45]

export const phraseMs = 16 * stepMs

export const rhythms = [
  [0, 4, 8, 12], [4, 6, 12], [2, 6, 10, 14], [0, 3, 6, 12, 14],
  [0, 3, 6, 10, 13], [2, 5, 8, 11, 13], [0, 3, 4, 7, 9, 11], [0, 2, 3, 5, 9, 11, 14],
].map(steps => steps.map(step => step * stepMs))

export const takes = rhythms.map(onsets => onsets.map((onset, note) => onset + wobbles[note % 3]))

// There's a phrase of count-in. Then each rattle takes four phrases, and its solo two.
export const firstPhrase = rattle => 1 + 6 * rattle

// This runs in the page. Stet puts a prefix of its own on the key.
export function savedCode() {
  const key = Object.keys(localStorage).find(key => key.endsWith("/kudzu-band"))
  return JSON.parse(localStorage[key] ?? '""')
}
