// The sounds of the town. Each function fills a silent track.
import ./sound { Partial, ring }

// A church bell, from its hum upward. The third partial is the minor third that makes it solemn.
const bell: List<Partial> = [
  Partial { hertz: 147.0, level: 0.25, decay: 0.6 },
  Partial { hertz: 294.0, level: 0.6, decay: 0.4 },
  Partial { hertz: 350.0, level: 0.6, decay: 0.35 },
  Partial { hertz: 442.0, level: 0.2, decay: 0.25 },
  Partial { hertz: 588.0, level: 1.0, decay: 0.3 },
  Partial { hertz: 590.0, level: 0.3, decay: 0.3 },
  Partial { hertz: 736.0, level: 0.3, decay: 0.15 },
  Partial { hertz: 884.0, level: 0.6, decay: 0.16 },
  Partial { hertz: 1214.0, level: 0.45, decay: 0.1 },
  Partial { hertz: 1582.0, level: 0.3, decay: 0.06 },
  Partial { hertz: 1996.0, level: 0.2, decay: 0.04 },
]

pub fn midnight(edit out: [F64]) {
  for stroke in 0..12 {
    for partial in bell { ring(edit out, 0.5 * F64(stroke), 4.0, partial) }
  }

  sound.echo(edit out)
  sound.finish(edit out, 0.2, 0.1)
}
