// Records the built site's sound, for real-sound.mjs and count-in-sound.mjs.
//
// Each recording takes about half a minute of one core. `stet test --scripts` runs the scripts in
// test/ side by side, and can give one no arguments. So each bus and setting has a small script of
// its own, which names them and imports one of those two.
import { arrowPresses, rhythms } from "./song.mjs"

// A voice's own track is taken ahead of the limiter, so it's this much earlier than the output.
export const limiterMs = 6

// The desk has a channel for each of these, in the order of `all_voices` in rules/score.stet.
const effectNames = ["pluck", "slip", "chime", "gulp", "rustle", "horn", "knock"]
const firstCreature = rhythms.length
const firstEffect = firstCreature + rhythms.length

// Opens the song's bus in the studio. Returns a function that calls the studio's methods.
export async function enterStudio({ send, evaluate, waitFor, url }, settings) {
  const studio = (method, ...values) => evaluate(`studio.${method}(...${JSON.stringify(values)})`)
  const source = `(${openStudio})(${JSON.stringify({ ...settings, limiterMs })})`
  await send("Page.enable")
  await send("Page.addScriptToEvaluateOnNewDocument", { source })
  await send("Page.navigate", { url })
  await waitFor(`!!document.querySelector("main")`)

  // Nobody is looking, and painting is slow.
  await evaluate(`document.body.style.display = "none"`)
  for (let press = 0; press < arrowPresses; press++) await studio("press", "ArrowRight")
  return studio
}

// The track of each rattle and each creature, in the order that they're won.
export async function castTracks(studio) {
  const [rattles, creatures] = [[], []]
  for (const index of rhythms.keys()) {
    rattles.push(await studio("voice", index))
    creatures.push(await studio("voice", firstCreature + index))
  }

  return { rattles, creatures }
}

// The track of each effect, by its name.
export async function effectTracks(studio) {
  const effects = {}
  for (const [index, name] of effectNames.entries()) {
    effects[name] = await studio("voice", firstEffect + index)
  }

  return effects
}

// This runs in the page, before the game does. It gives the game an AudioContext that renders real
// sound offline, a frame at a time, and has the page's clock follow that. So a slow machine records
// the same samples as a fast one. Times are in milliseconds of the recording.
function openStudio({ latencyMs, limiterMs, longestMs = 200_000 }) {
  // The game's own waves are at another rate.
  const sampleRate = 44_100
  const frameSamples = 2048
  const limiterSamples = Math.floor(limiterMs * sampleRate / 1000)

  const voices = []
  const errors = []
  const faderJumps = []
  const faders = []
  let context, output, isRunning = false, peak = 0

  // The page's clock started first, and runs a little fast.
  const written = () => 1000 * (context?.currentTime ?? 0)
  const pageTimeOfHearing = time => 5000 + 1.001 * (time + latencyMs)
  performance.now = () => pageTimeOfHearing(written() - latencyMs)

  window.AudioContext = class extends OfflineAudioContext {
    constructor() {
      super(2, longestMs * sampleRate / 1000, sampleRate)
      context = this
    }

    get state() { return isRunning ? "running" : "suspended" }
    get baseLatency() { return 0.01 }
    async resume() { isRunning = true }

    // As in a browser, the stamp is a little old, and is zero until some sound has come out.
    getOutputTimestamp() {
      const heard = written() - latencyMs - 25
      if (heard <= 0) return { contextTime: 0, performanceTime: 0 }
      return { contextTime: heard / 1000, performanceTime: pageTimeOfHearing(heard) }
    }
  }

  const timers = new Map()
  let lastTimer = 0
  window.setTimeout = (run, delay = 0) => {
    timers.set(++lastTimer, { run, due: performance.now() + delay })
    return lastTimer
  }
  window.requestAnimationFrame = run => setTimeout(() => run(performance.now()))
  window.clearTimeout = window.cancelAnimationFrame = id => timers.delete(id)
  console.error = (...parts) => errors.push(parts.join(" "))
  addEventListener("error", event => errors.push(event.message))

  // A voice's channel ends in its panner, so that's where it can be heard alone.
  const connect = AudioNode.prototype.connect
  AudioNode.prototype.connect = function (target, ...rest) {
    if (target instanceof StereoPannerNode) faders.push({ gain: this.gain, moves: [] })
    if (this instanceof StereoPannerNode) voices.push(trackOf(this))
    if (target instanceof AudioDestinationNode) output = trackOf(this)
    return connect.call(this, target, ...rest)
  }

  const setTarget = AudioParam.prototype.setTargetAtTime
  AudioParam.prototype.setTargetAtTime = function (target, ...rest) {
    if (this.value > 0 && target > 2 * this.value) faderJumps.push(written())
    faders.find(({ gain }) => gain === this)?.moves
      .push({ time: Math.round(written()), volume: Math.round(100 * target) })
    return setTarget.call(this, target, ...rest)
  }

  // Each side holds the latest two frames of samples.
  function trackOf(node) {
    const splitter = connect.call(node, new ChannelSplitterNode(context, { numberOfOutputs: 2 }))
    const sides = [0, 1].map(side => ({
      meter: connect.call(splitter, new AnalyserNode(context, { fftSize: 2 * frameSamples }), side),
      samples: new Float32Array(2 * frameSamples),
    }))
    const [energy, treble] = [new Float64Array(longestMs), new Float64Array(longestMs)]
    return { sides, energy, treble, inOutput: 0 }
  }

  function record(track, firstSample) {
    track.sides.forEach(({ meter, samples }, side) => {
      meter.getFloatTimeDomainData(samples)
      const mixed = output.sides[side].samples
      for (let at = frameSamples; at < samples.length; at++) {
        const time = Math.floor((firstSample + at - frameSamples) * 1000 / sampleRate)
        track.energy[time] += samples[at] * samples[at]
        track.treble[time] += (samples[at] - samples[at - 1]) ** 2
        track.inOutput += samples[at - limiterSamples] * mixed[at]
        if (track === output) peak = Math.max(peak, Math.abs(samples[at]))
      }
    })
  }

  let frames = 0
  async function runFrame({ isFrozen = false } = {}) {
    if (!isRunning) throw new Error("the game hasn't woken the speaker")

    // Web Audio rounds this time up to a whole block of samples.
    const rendered = context.suspend(((frames + 1) * frameSamples - 1) / sampleRate)
    if (frames === 0) context.startRendering()
    else OfflineAudioContext.prototype.resume.call(context)
    await rendered
    for (const track of [output, ...voices]) record(track, frames * frameSamples)
    frames++
    if (isFrozen) return

    for (const [id, { run, due }] of [...timers]) {
      if (due <= performance.now() && timers.delete(id)) run()
    }
    await settle()
  }

  const settle = () => scheduler.postTask(() => {}, { priority: "background" })

  window.studio = {
    async listenUntil(time) {
      while (written() - latencyMs < time) await runFrame()
    },

    // The key goes down as `time` reaches the ear, and the page learns of it after the next frame.
    async press(key, time = written() - latencyMs) {
      await this.listenUntil(time)
      const event = new KeyboardEvent("keydown", { key, bubbles: true, cancelable: true })
      Object.defineProperty(event, "timeStamp", { value: pageTimeOfHearing(time) })
      document.querySelector("main").dispatchEvent(event)
      await settle()
    },

    // The sound goes on, but the page gets no frame.
    async freezeFor(duration) {
      const end = written() + duration
      while (written() < end) await runFrame({ isFrozen: true })
    },

    written,

    // A phone does this to the sound when a call comes.
    interrupt() { isRunning = false },

    output: () => ({ ...tapeOf(output), peak, errors, faderJumps }),
    voice: index => ({ ...tapeOf(voices[index]), faderMoves: faders[index].moves }),
  }

  // For each millisecond, `energy` has the sum of the squared samples, and `treble` that of the
  // steps between them. `gain` is how strongly the track's own samples turn up in the output.
  function tapeOf({ energy, treble, inOutput }) {
    return {
      energy: [...energy.subarray(0, written())],
      treble: [...treble.subarray(0, written())],
      gain: inOutput / energy.reduce((sum, part) => sum + part),
      sampleRate,
    }
  }
}
