// What a recording has to hold, as its owner listed it, for the claims to cite. It uses none of the
// code that makes the cues, so that one slip can't change both.
import ./cues { Cue, Voice }
import ./neighbors { Neighbor }
import ./night { Jam, Night, Step, Visit }
import ./touches { Performance }

// In samples, of which there are 22,050 to a second.
pub spec fn length_of(cue: Cue) -> Int {
  match cue {
    :serenade(_, _) => 16 * 22_050
    :directions(voices) => voices.size * 22_050
    :block(_) => 11_025
    :jam(_) => 2 * 22_050
    :bells => 6 * 22_050
    :clients_song(_) => 32 * 22_050
  }
}

pub spec fn samples_in(heard: [Cue]) -> Int { heard.sum(cue => length_of(cue)) }

// One thing that a listener can pick out.
pub spec type Heard = song(Performance, Neighbor) | voice(Voice) | block | jam(Jam)

// The bells and the client's song come once a night, and have claims of their own.
pub spec fn heard_in(cue: Cue) -> [Heard] {
  match cue {
    :serenade(played, neighbor) => [:song(played, neighbor)]
    :directions(voices) => voices.map(voice => Heard.voice(voice))
    :block(_) => [:block]
    :jam(jam) => [:jam(jam)]
    :bells | :clients_song(_) => []
  }
}

// Each block, after its jam if it has one.
pub spec fn of_walk(steps: [Step]) -> [Heard] {
  last = steps.last() else return []
  earlier = of_walk(steps[..steps.size - 1])
  if last.jam is some(jam) { earlier + [:jam(jam), :block] } else { earlier + [:block] }
}

// The song, the resident, the low G if the guitarrón player speaks up, the helpers and the walk.
pub spec fn of_visit(visit: Visit, played: Performance) -> [Heard] {
  low_g: [Heard] = if visit.planted is none { [] } else { [:voice(:low_g)] }
  opening: [Heard] = [:song(played, visit.neighbor), :voice(:neighbor(visit.neighbor))]
  opening
    + low_g
    + visit.amendments.map(each => Heard.voice(:neighbor(each.helper)))
    + of_walk(visit.steps)
}

// The opening walk, and then the first `count` wrong balconies.
pub spec fn of_night(night: Night, performances: [Performance], count: Int) -> [Heard] {
  decreases count

  if not (0 < count <= min(night.visits.size, performances.size)) { return of_walk(night.opening) }
  of_night(night, performances, count - 1)
    + of_visit(night.visits[count - 1], performances[count - 1])
}
