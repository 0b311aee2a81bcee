// A mixing desk in Web Audio, with a channel for each voice.
import browser
import ../rules/mix { Level }
import ../rules/score { Cue, Voice, all_voices }
import ./voices { wave_of }
import ./wave { Wave, decay, noise, sample_rate }

// Web Audio's compressor looks this many seconds ahead, so everything comes out that much later.
pub const limiter_delay = 0.006

// A tight tendril takes this many decibels off a rattle's top, which is all above this frequency.
const deepest_muffle = 14.0
const muffled_above = 1100.0

// A fader or a muffler goes about two thirds of the way to its new setting in this many seconds.
const glide = 0.03

data Channel { buffer: AudioBuffer, muffler: BiquadFilterNode, fader: GainNode }

pub type Desk { pub readonly context: AudioContext, channels: Map<Voice, Channel>, wind: GainNode }

pub fn Desk.new() -> Desk {
  context = AudioContext()
  output = open_air(context)
  channels = Map.of(all_voices, voice => (voice, channel_for(voice, context, output)))
  Desk { context, channels, wind: wind(context, output) }
}

pub fn Desk.play(self, cue: Cue) {
  channel = @channel(cue.voice)
  rate = (F64(cue.pitch) / 12.0).exp2()
  source = AudioBufferSourceNode(@context, buffer: channel.buffer, playback_rate: rate)
  source.connect(channel.muffler)
  source.start(F64(cue.at) / 1000.0)
}

pub fn Desk.set_level(self, voice: Voice, level: Level) {
  (channel, now) = (@channel(voice), @context.current_time)
  channel.fader.gain.set_target_at_time(F64(level.volume) / 100.0, now, glide)
  channel.muffler.gain.set_target_at_time(-deepest_muffle * F64(level.muffling) / 100.0, now, glide)
}

pub fn Desk.gust(self) {
  now = @context.current_time
  @wind.gain.cancel_scheduled_values(now)
  @wind.gain.set_target_at_time(0.1, now, 0.3)
  @wind.gain.set_target_at_time(0.0, now + 1.2, 0.3)
}

fn Desk.channel(self, voice: Voice) -> Channel {
  @channels.get(voice) else panic("every voice has a channel")
}

fn channel_for(voice: Voice, context: AudioContext, output: AudioNode) -> Channel {
  muffler = BiquadFilterNode(context, type: :highshelf, frequency: muffled_above)
  fader = GainNode(context)
  muffler.connect(fader).connect(StereoPannerNode(context, pan: pan_of(voice))).connect(output)
  Channel { buffer: buffer_of([wave_of(voice)]), muffler, fader }
}

// The bus faces left, and each creature is heard where its rattle was.
const pans = [-0.2, 0.15, -0.6, -0.35, -0.1, 0.25, 0.45, 0.6]

fn pan_of(voice: Voice) -> F64 {
  match voice {
    :rattle(rattle) => pans[Int(rattle)]
    :creature(creature) => pans[Int(creature)]
    :effect(_) => 0.0
  }
}

// The way out, which adds a little echo off the trees and keeps the full band from clipping.
fn open_air(context: AudioContext) -> AudioNode {
  tails = [11_111, 77_777].map(seed => {
    noise(1.2, seed: seed).resonating(1800.0, 0.5).shaped(time => decay(time, 0.25))
  })

  input = GainNode(context)
  limiter = DynamicsCompressorNode(context, threshold: -7, knee: 4, ratio: 14, attack: 0.002)

  // Unlike a voice, an echo isn't resampled, and has to be at the device's own rate.
  echo = ConvolverNode(context, buffer: buffer_of(tails, rate: context.sample_rate))
  input.connect(echo).connect(GainNode(context, gain: 0.16)).connect(limiter)
  input.connect(limiter).connect(GainNode(context, gain: 0.8)).connect(context.destination)
  input
}

// The wind is noise through a filter that wanders. This returns its fader.
fn wind(context: AudioContext, output: AudioNode) -> GainNode {
  air = AudioBufferSourceNode(context, buffer: buffer_of([noise(3.1)]), loop_value: true)
  howl = BiquadFilterNode(context, type: :bandpass, frequency: 430, q: 2.5)
  for rate in [0.11, 0.29] {
    gust = OscillatorNode(context, frequency: rate)
    gust.connect(GainNode(context, gain: 110)).connect(howl.frequency)
    gust.start()
  }

  fader = GainNode(context, gain: 0)
  air.connect(howl).connect(fader).connect(output)
  air.start()
  fader
}

fn buffer_of(channels: [Wave], rate: F64 = sample_rate) -> AudioBuffer {
  length = channels[0].samples.size
  buffer = AudioBuffer(length: length, number_of_channels: channels.size, sample_rate: rate)
  for index, channel in channels {
    buffer.copy_to_channel(channel.samples.map(sample => F32(sample)), index)
  }

  buffer
}
