// The recipe for each sound. Each one speaks at once, since a slow attack would be heard as late.
import math { tau }
import ../rules/cast { Creature, Rattle }
import ../rules/score { Effect, Voice }
import ./wave { Wave, decay, noise, struck, tone, trill }

const middle_c = 261.63
const buzz: List<F64> = List.filled_by(24, below => 1.0 / F64(below + 1))

pub fn wave_of(voice: Voice) -> Wave {
  match voice {
    // The rattles are all equally loud here, so that the mix alone decides which one stands out.
    :rattle(rattle) => clatter(rattle).finished(0.2)
    :creature(creature) => call(creature)
    :effect(effect) => effect_wave(effect)
  }
}

fn clatter(rattle: Rattle) -> Wave {
  match rattle {
    :mirror => loose(knocked([440.0, 1130.0, 1870.0, 2950.0], 0.04))
    :stop_arm => creak()
    :drip => plink().plus(knocked([262.0, 415.0, 655.0, 1010.0], 0.05), 0.7)
    :fan => loose(loose(knocked([620.0, 1500.0, 2330.0, 3900.0], 0.022)))
    :lunchbox => loose(knocked([330.0, 545.0, 810.0, 1270.0, 2100.0], 0.05))
    :bottle => knocked([587.0, 1568.0, 2760.0, 4430.0], 0.08)
    :buckle => loose(knocked([784.0, 2100.0, 3170.0, 4700.0], 0.035))
    :spring => boing()
  }
}

fn knocked(frequencies: [F64], life: F64) -> Wave {
  struck(frequencies, life).plus(hiss(2500.0, 0.006), 0.4)
}

// Something loose bounces once, too soon to be taken for another note.
fn loose(knock: Wave) -> Wave { knock.plus(knock, 0.45, after: 0.019) }

fn hiss(frequency: F64, life: F64) -> Wave {
  noise(6.0 * life).resonating(frequency, 1.2).shaped(time => decay(time, life))
}

// A dry hinge sticks and slips many times a second, and each slip rings the sign.
fn creak() -> Wave {
  slips = tone(0.22, [1.0; 24], time => 85.0 + 420.0 * time)
  sign = slips.resonating(880.0, 9.0).plus(slips.resonating(1560.0, 12.0), 0.7)
  sign.shaped(time => decay(time, 0.12)).plus(knocked([350.0, 930.0], 0.02), 0.7)
}

fn plink() -> Wave {
  tone(0.14, [1.0], time => 750.0 + 9000.0 * time).shaped(time => decay(time, 0.03))
}

fn boing() -> Wave {
  coil = tone(0.3, buzz[..7], time => {
    392.0 - 150.0 * decay(time, 0.04) + 35.0 * (tau * 27.0 * time).sin()
  })

  coil.shaped(time => decay(time, 0.06)).plus(hiss(2000.0, 0.005), 0.6)
}

// The ear is keenest in a cricket's range, so the high voices are set lower. At its own pitch, none
// is louder than a rattle. The bullfrog's low notes are, and the mix leaves room for them.
fn call(creature: Creature) -> Wave {
  match creature {
    // At 0.2, its lowest note would tie with a tight buckle in a count-in.
    :bullfrog => rum().finished(0.198)
    :katydid => rasp().finished(0.1)
    :field_cricket => chirp().finished(0.06)
    :green_frog => gunk().finished(0.17)
    :cricket_frog => loose(struck([8.0 * middle_c, 3350.0], 0.014)).finished(0.07)
    :barking_frog => bark(2.0 * middle_c).plus(bark(1.5 * middle_c), 0.8).finished(0.12)
    :tree_cricket => shimmer().finished(0.06)
    :spring_peeper => peep().finished(0.1)
  }
}

// The growl is a flutter at half the pitch, and the thump under it is the band's kick drum.
fn rum() -> Wave {
  pitch = middle_c / 2.0
  cords = tone(0.42, buzz, time => pitch * (1.0 - 0.12 * decay(time, 0.03)))
    .shaped(time => (0.4 + trill(time, pitch / 2.0)) * decay(time, 0.2))
  thump =
    tone(0.2, [1.0], time => 55.0 + 130.0 * decay(time, 0.02)).shaped(time => decay(time, 0.06))
  cords.resonating(190.0, 1.2).plus(cords.resonating(950.0, 4.0), 0.5).plus(thump, 0.7)
}

fn rasp() -> Wave {
  hiss(4200.0, 0.06)
    .plus(hiss(1700.0, 0.04), 0.7)
    .shaped(time => decay(time.floor_mod(0.016), 0.007))
}

fn chirp() -> Wave {
  tone(0.12, [1.0, 0.08], time => 16.0 * middle_c - 300.0 * time)
    .shaped(time => trill(time, 36.0) * decay(time, 0.1))
}

// A green frog really does sound like a slack banjo string.
fn gunk() -> Wave {
  string = tone(0.3, buzz[..12], time => middle_c * (1.0 + 0.3 * decay(time, 0.012)))
  twang = string.resonating(1400.0, 3.0).shaped(time => decay(time, 0.04))
  string.resonating(380.0, 1.5).shaped(time => decay(time, 0.09)).plus(twang, 0.9)
}

fn bark(pitch: F64) -> Wave {
  tone(0.17, [1.0, 0.5, 0.6, 0.15, 0.1], time => pitch * (1.0 - 0.25 * decay(time, 0.014)))
    .shaped(time => (decay(time, 0.09) - decay(time, 0.004)) * (1.5 + trill(time, 70.0)))
}

fn shimmer() -> Wave {
  tone(0.3, [1.0, 0.45], _ => 4.0 * middle_c).shaped(time => trill(time, 48.0) * decay(time, 0.13))
}

fn peep() -> Wave {
  tone(0.19, [0.6, 1.0, 0.05], time => 4.0 * middle_c * (1.0 - 0.16 * decay(time, 0.02)))
    .shaped(time => decay(time, 0.3) - decay(time, 0.006))
}

fn effect_wave(effect: Effect) -> Wave {
  match effect {
    :pluck => pluck(2.0 * middle_c).finished(0.06)
    :slip => slip().finished(0.06)
    :chime => chime().finished(0.08)
    :gulp => gulp().finished(0.2)
    :rustle => loose(hiss(5200.0, 0.035)).finished(0.04)
    :horn => toot().finished(0.26)
    :knock => knocked([880.0, 1410.0], 0.025).finished(0.18)
  }
}

fn pluck(pitch: F64) -> Wave {
  struck([pitch], 0.06).plus(struck([4.0 * pitch], 0.012), 0.3)
}

fn slip() -> Wave {
  tone(0.2, buzz[..5], time => 90.0 + 170.0 * decay(time, 0.06)).shaped(time => decay(time, 0.07))
}

fn chime() -> Wave {
  pluck(3.0 * middle_c).plus(struck([4.0 * middle_c, 6.0 * middle_c, 8.0 * middle_c], 0.22), 0.9)
}

// A throat drops and comes back up, and then the leaves close over.
fn gulp() -> Wave {
  throat = tone(0.3, [1.0, 0.4, 0.15], time => 110.0 + 18_000.0 * (time - 0.13) * (time - 0.13))
  leaves = hiss(3800.0, 0.18).shaped(time => 0.5 + trill(time, 17.0))
  throat.shaped(time => 1.1 - trill(time, 3.9)).plus(leaves, 0.4, after: 0.1)
}

// The horn starts out brassy, but the leaves choke off its top, and it sags flat.
fn toot() -> Wave {
  reeds = reed(1.26 * middle_c).plus(reed(1.5 * middle_c), 0.9)
  brass = reeds.resonating(1700.0, 2.0).shaped(time => decay(time, 0.06))
  reeds.resonating(380.0, 1.3).resonating(450.0, 1.0).plus(brass, 0.5)
}

fn reed(pitch: F64) -> Wave {
  tone(0.85, buzz[..12], time => pitch * (1.0 - 0.7 * time.powi(6)))
    .shaped(time => min((0.85 - time) / 0.3, 1.0))
}
