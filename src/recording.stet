// Turns the night's cues into sound. Each is made by itself, so none can spill into the next.
import ./band
import ./cues { Cue }
import ./noises
import ./running_order { length_of, samples_in }
import ./sound { half_second, rate }
import ./voices

fn render(cue: Cue, position: Int) -> List<F64> {
  claim result.size == length_of(cue)

  var out = List.filled(cue.half_seconds() * half_second, 0.0)
  match cue {
    :serenade(played, _) => band.play_serenade(edit out, played)
    :directions(speakers) => for i, voice in speakers {
      voices.speak(edit out[i * rate..(i + 1) * rate], voice)
    }
    :block(heads) => noises.block(edit out, heads, position)
    :jam(_) => voices.mutter(edit out, position)
    :bells => noises.midnight(edit out)
    :clients_song(job) => band.play_clients_song(edit out, job.song.tune)
  }

  out
}

fn end_to_end(heard: [Cue], sounds: [List<F64>]) -> List<F64> {
  proved require sounds.size == heard.size
  proved require every i, cue in heard { sounds[i].size == length_of(cue) }

  // Each sound starts at the very sample that its cue does, and nothing comes after the last.
  claim result.size == samples_in(heard)
  claim every i, made in sounds { is_at(result, samples_in(heard[..i]), made) }

  var samples = List<F64>()
  for made in sounds { samples.extend(made) }

  samples
}

spec fn is_at(samples: [F64], start: Int, made: [F64]) -> Bool {
  0 <= start <= samples.size - made.size and identical(samples[start..start + made.size], made)
}

// The cues are made side by side, on all cores.
pub fn make(heard: [Cue]) -> List<F64> uses nothing {
  claim result.size == samples_in(heard)

  var sounds = List.filled(heard.size, List<F64>())
  sounds.parallel_each((position, edit made) => { made = render(heard[position], position) })
  end_to_end(heard, sounds)
}
