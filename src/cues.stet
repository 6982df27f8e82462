// Everything that's heard in a night, in order. The sleeve and the recording both come from this.
import ./commission { Commission }
import ./neighbors { Neighbor }
import ./night { Jam, Step, Visit, block_minutes, last_song_minutes, midnight, serenade_minutes }
import ./procession { Procession }
import ./serenade { Performance }
import ./story { Story }

pub type Voice = neighbor(Neighbor) | low_g

// A block has its head count, which includes the band.
pub type Cue =
  | serenade(Performance, Neighbor)
  | directions(List<Voice>)
  | block(Int)
  | jam(Jam)
  | bells
  | clients_song(Commission)

pub fn Cue.half_seconds(self) -> Int {
  match self {
    :serenade(_, _) => 32
    :directions(voices) => 2 * voices.size
    :block(_) => 1
    :jam(_) => 4
    :bells => 12
    :clients_song(_) => 64
  }
}

// A cue, and the time by the town's clock when it was over.
data Event { cue: Cue, ended: Int }

fn voices(visit: Visit) -> List<Voice> {
  var heard: List<Voice> = [:neighbor(visit.neighbor)]
  if visit.planted is not none { heard.push(:low_g) }
  heard + visit.amendments.map(each => Voice.neighbor(each.helper))
}

fn walk(steps: [Step], crowd: Procession) -> List<Event> {
  var events = List<Event>()
  for step in steps {
    began = step.minute - block_minutes
    if step.jam is some(jam) { events.push(Event { cue: :jam(jam), ended: began }) }
    events.push(Event { cue: :block(crowd.heads_by(began)), ended: step.minute })
  }

  events
}

fn wrong_balcony(visit: Visit, played: Performance, crowd: Procession) -> List<Event> {
  standing: List<Event> = [
    Event { cue: :serenade(played, visit.neighbor), ended: visit.arrived + serenade_minutes },
    Event { cue: :directions(voices(visit)), ended: visit.departed },
  ]

  standing + walk(visit.steps, crowd)
}

// The bells wait for the end of whatever midnight finds going on.
fn with_bells(events: [Event]) -> List<Cue> {
  var cues = events.map(event => event.cue)
  if events.find_where(event => event.ended >= midnight) is some(at) { cues.insert(at + 1, :bells) }
  cues
}

// `performances` are the chronicle's, one for each wrong balcony.
pub fn of_night(tale: Story, performances: [Performance]) -> List<Cue> uses nothing {
  require performances.size == tale.night.visits.size

  crowd = tale.night.crowd
  var events = walk(tale.night.opening, crowd)
  for i, visit in tale.night.visits { events += wrong_balcony(visit, performances[i], crowd) }
  events.push(Event {
    cue: :clients_song(tale.commission),
    ended: tale.night.clock + last_song_minutes,
  })

  with_bells(events)
}

// When the cue after these begins, in half seconds.
pub fn time_after(cues: [Cue]) -> Int { cues.sum(cue => cue.half_seconds()) }
