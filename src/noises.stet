// The sounds of the town. Each function fills a silent track.
import random
import ./procession { musician_count }
import ./sound { Partial, ring, rustle }

// A church bell, from its hum upward. The third partial is the minor third that makes it solemn.
const bell: List<Partial> = [
  Partial { hertz: 147.0, level: 0.25, decay: 0.6 },
  Partial { hertz: 294.0, level: 0.6, decay: 0.4 },
  Partial { hertz: 350.0, level: 0.6, decay: 0.35 },
  Partial { hertz: 442.0, level: 0.2, decay: 0.25 },
  Partial { hertz: 588.0, level: 1.0, decay: 0.3 },
  Partial { hertz: 590.0, level: 0.3, decay: 0.3 },
  Partial { hertz: 736.0, level: 0.3, decay: 0.15 },
  Partial { hertz: 884.0, level: 0.6, decay: 0.16 },
  Partial { hertz: 1214.0, level: 0.45, decay: 0.1 },
  Partial { hertz: 1582.0, level: 0.3, decay: 0.06 },
  Partial { hertz: 1996.0, level: 0.2, decay: 0.04 },
]

pub fn midnight(edit out: [F64]) {
  for stroke in 0..12 {
    for partial in bell { ring(edit out, 0.5 * F64(stroke), 4.0, partial) }
  }

  sound.echo(edit out)
  sound.finish(edit out, 0.2, 0.1)
}

const boot: List<Partial> = [
  Partial { hertz: 95.0, level: 1.0, decay: 0.04 },
  Partial { hertz: 170.0, level: 0.9, decay: 0.03 },
  Partial { hertz: 410.0, level: 0.7, decay: 0.018 },
  Partial { hertz: 930.0, level: 0.6, decay: 0.012 },
  Partial { hertz: 1720.0, level: 0.4, decay: 0.009 },
]

const boots_loudness = 0.025
const slippers_loudness = 0.006  // For one pair. A crowd's grows as the root of its size.

// The band's boots land very nearly as one, and the left has a lower note than the right.
fn boots(edit out: [F64], is_left: Bool, edit rng: random.Rng) {
  for musician in 0..musician_count {
    size = (if is_left { 0.8 } else { 1.0 }) + 0.2 * rng.float()
    for partial in boot {
      ring(edit out, 0.004 * F64(musician), 0.3, Partial { ..partial, hertz: partial.hertz * size })
    }
  }

  rustle(edit out, 0.0, 0.09, 1800.0, edit rng)
  sound.echo(edit out)
  sound.set_loudness(edit out, boots_loudness)
}

// The slippers trail after the beat. Past a dozen, more pairs only make it louder.
fn slippers(edit out: [F64], pairs: Int, edit rng: random.Rng) {
  for _ in 0..min(pairs, 12) {
    start = 0.08 + 0.2 * rng.float()
    center = 600.0 + 1400.0 * rng.float()
    rustle(edit out, start, 0.2, center, edit rng)
  }

  sound.set_loudness(edit out, slippers_loudness * F64(pairs).sqrt())
}

// A block is one stride. Its `position` in the night only makes it a little unlike the last.
pub fn block(edit out: [F64], heads: Int, position: Int) {
  var rng = random.new(position)
  boots(edit out, position % 2 == 0, edit rng)

  pairs = heads - musician_count
  if pairs > 0 {
    var shuffle = List.filled(out.size, 0.0)
    slippers(edit shuffle, pairs, edit rng)
    for i, sample in shuffle { out[i] += sample }
  }

  sound.finish(edit out, 0.03, boots_loudness.hypot(slippers_loudness * F64(pairs).sqrt()))
}
