// A small kit for building sounds sample by sample. Times are in seconds, and frequencies in hertz.
import math { tau }

pub const sample_rate = 48_000.0

pub data Wave { samples: List<F64> }

pub fn sample_count(seconds: F64) -> Int { (seconds * sample_rate).to_int_clamped(0) }

fn time_of(index: Int) -> F64 { F64(index) / sample_rate }

// An envelope that dies away, to about a third in each `life`.
pub fn decay(time: F64, life: F64) -> F64 { (-time / life).exp() }

// An envelope that swells and falls `rate` times a second, as an insect's wings do.
pub fn trill(time: F64, rate: F64) -> F64 { 0.5 - 0.5 * (tau * rate * time).cos() }

// A note whose pitch may glide. `harmonics` has the strength of each, from the fundamental up.
pub fn tone(seconds: F64, harmonics: [F64], frequency: fn(F64) -> F64) -> Wave {
  var samples = List<F64>(), phase = 0.0
  for index in 0..sample_count(seconds) {
    var sample = 0.0
    for below, strength in harmonics { sample += strength * (phase * F64(below + 1)).sin() }
    samples.push(sample)
    phase += tau * frequency(time_of(index)) / sample_rate
  }

  Wave { samples }
}

// A struck object, which rings at each of these frequencies. The higher ones die sooner.
pub fn struck(frequencies: [F64], life: F64) -> Wave {
  var samples = List.filled(sample_count(6.0 * life), 0.0)
  for rank, frequency in frequencies {
    share = 1.0 / (1.0 + 0.4 * F64(rank))
    for index in 0..samples.size {
      time = time_of(index)
      samples[index] += share * decay(time, life * share) * (tau * frequency * time).sin()
    }
  }

  Wave { samples }
}

// White noise, from Park and Miller's generator, so that it's the same each time.
pub fn noise(seconds: F64, seed: Int = 20_260_704) -> Wave {
  modulus = 2_147_483_647
  var samples = List<F64>(), state = seed
  for _ in 0..sample_count(seconds) {
    state = state * 16_807 % modulus
    samples.push(2.0 * F64(state) / F64(modulus) - 1.0)
  }

  Wave { samples }
}

pub fn Wave.shaped(self, envelope: fn(F64) -> F64) -> Wave {
  Wave { samples: List.filled_by(@samples.size, at => @samples[at] * envelope(time_of(at))) }
}

// A band-pass filter, which does the job of a throat or a sheet of metal.
pub fn Wave.resonating(self, frequency: F64, sharpness: F64) -> Wave {
  angle = tau * frequency / sample_rate
  (width, feedback) = (angle.sin() / (2.0 * sharpness), 2.0 * angle.cos())
  var samples = List<F64>(), last = 0.0, before_last = 0.0
  for input in @samples {
    next = (input + feedback * last - (1.0 - width) * before_last) / (1.0 + width)
    samples.push(width * (next - before_last))
    before_last = last
    last = next
  }

  Wave { samples }
}

pub fn Wave.peak(self) -> F64 {
  var peak = 0.0
  for sample in @samples { peak = max(peak, sample.abs()) }
  peak
}

// Layers another wave on this one, with a peak that's `share` of this one's.
pub fn Wave.plus(self, other: Wave, share: F64, after: F64 = 0.0) -> Wave {
  (gain, start) = (share * @peak() / other.peak(), sample_count(after))
  var samples = @samples
  samples.grow_by(max(start + other.samples.size - samples.size, 0), 0.0)
  for index, sample in other.samples { samples[start + index] += gain * sample }
  Wave { samples }
}

// The root mean square of the loudest twentieth of a second, which is roughly how loud it seems.
pub fn Wave.loudness(self) -> F64 {
  length = sample_count(0.05)
  var most = 0.0
  for part in @samples.chunks(length) { most = max(most, part.sum(sample => sample * sample)) }
  (most / F64(length)).sqrt()
}

// Sets the loudness, and fades out the end so that it doesn't click.
pub fn Wave.finished(self, loudness: F64) -> Wave {
  (gain, end) = (loudness / @loudness(), time_of(@samples.size - 1))
  @shaped(time => gain * min((end - time) / 0.03, 1.0))
}
