// Turns the night's cues into sound. Each is made by itself, so none can spill into the next.
import ./band
import ./cues { Cue }
import ./noises
import ./sound { half_second, rate }
import ./voices

fn render(cue: Cue, position: Int) -> List<F64> {
  var out = List.filled(cue.half_seconds() * half_second, 0.0)
  match cue {
    :serenade(played, _) => band.play_serenade(edit out, played)
    :directions(speakers) => for i, voice in speakers {
      voices.speak(edit out[i * rate..(i + 1) * rate], voice)
    }
    :block(heads) => noises.block(edit out, heads, position)
    :jam(_) => voices.mutter(edit out, position)
    :bells => noises.midnight(edit out)
    :clients_song(job) => band.play_clients_song(edit out, job.song.tune)
  }

  out
}

// The cues are made side by side, on all cores.
pub fn make(heard: [Cue]) -> List<F64> uses nothing {
  var sounds = List.filled(heard.size, List<F64>())
  sounds.parallel_each((position, edit samples) => { samples = render(heard[position], position) })
  sounds.flat_map(samples => samples)
}
