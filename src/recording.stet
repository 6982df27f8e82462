// Turns the night's cues into sound. Each is made by itself, so none can spill into the next.
import ./cues { Cue }
import ./noises
import ./sound { half_second }

fn render(cue: Cue) -> List<F64> {
  var out = List.filled(cue.half_seconds() * half_second, 0.0)
  match cue {
    :bells => noises.midnight(edit out)
    else => {}
  }

  out
}

pub fn make(heard: [Cue]) -> List<F64> uses nothing {
  var samples = List<F64>()
  for cue in heard { samples.extend(render(cue)) }
  samples
}
