import ./ear { between, silence, strokes }
import ./night
import ./songbook
import ./story { Story }
import ./touches

test "each cue takes its own stretch of the recording, to the sample" {
  samples = make([:block(5), :bells, :block(5)])
  expect samples.size == 7 * 22050
  expect between(samples, 0.5, 6.5) == render(:bells, 1)
  expect strokes(between(samples, 0.5, 6.5)) == 12
}

test "the voices take a second each, in turn" {
  speakers: List<cues.Voice> = [:neighbor(:ulloa), :low_g, :neighbor(:chonita), :neighbor(:petra)]
  expect make([:directions(speakers)]) == speakers.flat_map(voices.spoken_by)
}

test "each song, block and jam is played as it was cued" {
  played = touches.Performance { song: songbook.repertoire[1], touch: :in_g }
  tale = Story(1)
  jam = night.Jam { alley: tale.town.alleys[0], heads: 12, woken: [] }
  var muttering = silence(2.0), finale = silence(32.0)
  voices.mutter(edit muttering, 1)
  band.play_clients_song(edit finale, tale.commission.song.tune)

  samples = make([:serenade(played, :petra), :jam(jam), :block(30), :clients_song(tale.commission)])
  expect samples == band.heard(played) + muttering + noises.stride(30, 2) + finale
}
