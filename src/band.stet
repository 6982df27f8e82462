// The band, as the street hears it. Each function fills a silent track.
import ./arrangement
import ./instruments
import ./serenade { Performance }
import ./sound

const loudness = 0.15

pub fn play_serenade(edit out: [F64], played: Performance) {
  for note in arrangement.serenade(played) { instruments.play(edit out, note) }
  sound.echo(edit out)
  sound.finish(edit out, 0.2, loudness)
}
