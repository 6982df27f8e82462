// Everything that's heard in a night, in order. The sleeve and the recording both come from this.
import ./commission { Commission }
import ./neighbors { Neighbor }
import ./night { Jam, Night, Step, Visit, block_minutes, midnight, serenade_minutes }
import ./procession { Procession }
import ./running_order { Heard, heard_in }
import ./story { Story }
import ./touches { Performance }

pub type Voice = neighbor(Neighbor) | low_g

// A block has its head count, which includes the band.
pub type Cue =
  | serenade(Performance, Neighbor)
  | directions(List<Voice>)
  | block(Int)
  | jam(Jam)
  | bells
  | clients_song(Commission)

pub fn Cue.half_seconds(self) -> Int {
  match self {
    :serenade(_, _) => 32
    :directions(voices) => 2 * voices.size
    :block(_) => 1
    :jam(_) => 4
    :bells => 12
    :clients_song(_) => 64
  }
}

// A cue, and the time by the town's clock when it was over.
data Event { cue: Cue, ended: Int }

spec fn sounded(events: [Event]) -> [Heard] { events.flat_map(event => heard_in(event.cue)) }

spec fn saves_clients_song(events: [Event]) -> Bool {
  every event in events { event.cue is not :clients_song(_) }
}

fn voices(visit: Visit) -> List<Voice> {
  var heard: List<Voice> = [:neighbor(visit.neighbor)]
  if visit.planted is not none { heard.push(:low_g) }
  heard + visit.amendments.map(each => Voice.neighbor(each.helper))
}

fn walk(steps: [Step], crowd: Procession) -> List<Event> {
  claim sounded(result) == running_order.of_walk(steps)
  claim saves_clients_song(result)

  var events = List<Event>()
  for done, step in steps {
    invariant sounded(events) == running_order.of_walk(steps[..done])

    began = step.minute - block_minutes
    if step.jam is some(jam) { events.push(Event { cue: :jam(jam), ended: began }) }
    events.push(Event { cue: :block(crowd.heads_by(began)), ended: step.minute })
  }

  events
}

fn wrong_balcony(visit: Visit, played: Performance, crowd: Procession) -> List<Event> {
  claim sounded(result) == running_order.of_visit(visit, played)
  claim saves_clients_song(result)

  standing: List<Event> = [
    Event { cue: :serenade(played, visit.neighbor), ended: visit.arrived + serenade_minutes },
    Event { cue: :directions(voices(visit)), ended: visit.departed },
  ]

  standing + walk(visit.steps, crowd)
}

// The bells wait for the end of whatever midnight finds going on.
fn with_bells(events: [Event]) -> List<Cue> {
  claim result.flat_map(cue => heard_in(cue)) == sounded(events)
  claim if saves_clients_song(events) {
    every cue in result { cue is not :clients_song(_) }
  }

  spec plain = events.map(event => event.cue)
  claim if events.all(event => event.ended < 120) { result == plain }
  claim every i, event in events {
    if event.ended >= 120 and events[..i].all(earlier => earlier.ended < 120) {
      result == plain[..i + 1] + [:bells] + plain[i + 1..]
    }
  }

  var cues = events.map(event => event.cue)
  prove cues.flat_map(cue => heard_in(cue)) == sounded(events)
  if events.find_where(event => event.ended >= midnight) is some(at) {
    proof bells_change_nothing_else(cues, at + 1)
    cues.insert(at + 1, :bells)
  }

  cues
}

proof fn bells_change_nothing_else(cues: [Cue], at: Int) {
  require 0 <= at <= cues.size
  claim (cues[..at] + [:bells] + cues[at..]).flat_map(cue => heard_in(cue))
    == cues.flat_map(cue => heard_in(cue))
}

fn events_of(night: Night, performances: [Performance]) -> List<Event> {
  require performances.size == night.visits.size
  claim sounded(result) == running_order.of_night(night, performances, night.visits.size)
  claim saves_clients_song(result)

  var events = walk(night.opening, night.crowd)
  for i, visit in night.visits { events += wrong_balcony(visit, performances[i], night.crowd) }

  events
}

// `performances` are the chronicle's, one for each wrong balcony.
pub fn of_night(tale: Story, performances: [Performance]) -> List<Cue> uses nothing {
  require performances.size == tale.night.visits.size

  // No song, voice, block or jam is lost, repeated or out of turn.
  claim result.flat_map(cue => heard_in(cue))
    == running_order.of_night(tale.night, performances, performances.size)

  // The client's song is heard once, and last.
  claim result.last() == some(:clients_song(tale.commission))
  claim every cue in result[..result.size - 1] { cue is not :clients_song(_) }

  with_bells(events_of(tale.night, performances)) + [:clients_song(tale.commission)]
}

// When the cue after these begins, in half seconds.
pub fn time_after(cues: [Cue]) -> Int {
  claim 11_025 * result == running_order.samples_in(cues)

  var total = 0
  for cue in cues { total += cue.half_seconds() }

  total
}
