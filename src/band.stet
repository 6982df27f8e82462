// The band, as the street hears it. Each function fills a silent track.
import ./arrangement
import ./instruments
import ./sound
import ./touches { Performance }
import ./tune { Tune }
import ./voices

const loudness = 0.15

pub fn play_serenade(edit out: [F64], played: Performance) {
  for note in arrangement.serenade(played) { instruments.play(edit out, note) }
  sound.echo(edit out)
  sound.finish(edit out, 0.2, loudness)
}

pub fn play_clients_song(edit out: [F64], tune: Tune) {
  finale = arrangement.clients_song(tune)
  for note in finale.notes { instruments.play(edit out, note) }
  voices.sing(edit out, finale.refrain)
  sound.echo(edit out)
  sound.finish(edit out, 0.2, 1.1 * loudness)
}
