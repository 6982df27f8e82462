// The recording's track list.
import ./cues { Cue, time_after }

// "1:02.5"
fn timestamp(half_seconds: Int) -> Text {
  "{half_seconds / 120}:{(half_seconds / 2 % 60).zero_pad(2)}.{5 * (half_seconds % 2)}"
}

// Names the track that these cues begin with.
fn track_name(rest: [Cue]) -> Text {
  match rest[0] {
    :serenade(played, neighbor) => "\"{played.song.title}\", for {neighbor.title}"
    :directions(voices) => "Directions, {voices.size.with_noun("voice", "voices")}"
    :block(_) => {
      blocks = rest.find_where(cue => cue is not :block(_)) else rest.size
      "Walk, {blocks.with_noun("block", "blocks")}"
    }
    :jam(jam) => "Jam in {jam.alley.name}"
    :bells => "Midnight"
    :clients_song(job) => "\"{job.song.title}\", for {job.sweetheart.name}"
  }
}

pub fn write(heard: [Cue]) -> Text uses nothing {
  var text = ""
  for i, cue in heard {
    continues_walk = cue is :block(_) and i > 0 and heard[i - 1] is :block(_)
    if not continues_walk {
      text.add("{timestamp(time_after(heard[..i]))}  {track_name(heard[i..])}\n")
    }
  }

  "{text}{timestamp(time_after(heard))}  End\n"
}
