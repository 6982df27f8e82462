// Holds the cues against a replay of the night from its text, a minute at a time.
import ./chapters { song_title_in }
import ./chronicle
import ./night { Start }
import ./replay { Pace, Replay, Stop }

pub fn of_seed(seed: Int, start: Start = 0) -> List<Cue> {
  tale = Story(seed).starting_at(start)
  of_night(tale, chronicle.compose(tale).performances)
}

fn describe(cue: Cue) -> Text {
  match cue {
    :serenade(played, neighbor) => "\"{played.song.title}\" to {neighbor.title}"
    :directions(speakers) => speakers
      .map(voice => if voice is :neighbor(neighbor) { "{neighbor.title}" } else { "G" })
      .join(", ")
    :block(heads) => "{heads} walk"
    :jam(jam) => "{jam.heads} stick in {jam.alley.name}"
    :bells => "bells"
    :clients_song(job) => "\"{job.song.title}\" to {job.sweetheart.name}"
  }
}

data Listener { heard: List<Text> = [], clock: Int }

fn Listener.hear(edit self, what: Str, minutes: Int) {
  @heard.push(what)
  for _ in 0..minutes {
    @clock += 1
    if @clock == 120 { @heard.push("bells") }
  }
}

fn Listener.follow(edit self, night: Replay, paces: [Pace]) {
  for pace in paces {
    if pace.crush is some(crush) { @hear("{crush.heads} stick in {crush.alley}", 7) }
    heads = night.roll.filter(joiner => joiner.minute <= @clock).sum(joiner => joiner.heads)
    @hear("{heads} walk", 2)
  }
}

fn Listener.attend(edit self, stop: Stop) {
  @hear("{song_title_in(stop.chapter)} to {stop.resident.title}", 22)
  var speakers: List<Text> = [stop.resident.title]
  if stop.planted is not none { speakers.push("G") }
  @hear((speakers + stop.amendments.map(turn => turn.who)).join(", "), 2 * stop.amendments.size)
}

fn check_cues(seed: Int, start: Start = 0) {
  night = Replay(seed, start)
  var listener = Listener { clock: start }
  listener.follow(night, night.opening)
  for stop in night.stops {
    listener.attend(stop)
    listener.follow(night, stop.paces())
  }

  song = song_title_in(night.chapters.right_balcony)
  listener.hear("{song} to {night.tale.commission.sweetheart.name}", 5)
  expect of_seed(seed, start).map(describe) == listener.heard
}

test "every song, voice, block and jam is cued once and in order, and so are the bells" (
  seed: Int,
  start: Start,
) {
  check_cues(seed, start)
}

test "the bells can follow a serenade, a block, a jam or directions" {
  (seed, half_seconds) = each((1, 32), (2, 1), (55, 4), (96, 8))
  cues = of_seed(seed)
  at = cues.find(:bells) else panic("no bells")
  expect cues[at - 1].half_seconds() == half_seconds
  check_cues(seed)
}

test "the bells follow what ends on the stroke of midnight, and not what begins then" {
  (first_end, at) = each((119, 2), (120, 1), (121, 1))
  events = [Event { cue: :block(5), ended: first_end }, Event { cue: :block(6), ended: 123 }]
  expect with_bells(events).find(:bells) == at
}
