// Finds a night that's worth writing up. It only chooses among towns, and never alters what
// happens in one.
import random
import ./commission { Commission }
import ./night { Ending, Night, Start }
import ./rules
import ./town { Town }

const earliest_finish = 5 * 60  // Three in the morning.
const most_encores = 1

pub type Story {
  pub readonly seed: Int,
  pub readonly town: Town,
  pub readonly night: Night,
  pub readonly commission: Commission,
}
  claim @night.corner == @town.address and rules.is_in_time(@night.clock)
  claim @night.keeps_the_rules(@town) and @night.has_everyone()
  claim @night.has_sweetheart_if_heard(@town)

// Luck is rare this late in a night, so the seed chooses an ending to look for.
const endings: List<Ending> = [:canceled, :stumbled, :steered, :steered]

// Some towns let the band arrive by eleven, and some send it back to one balcony until dawn.
fn is_worth_telling(played: Night) -> Bool {
  played.clock >= earliest_finish
    and played.visits.count(visit => visit.found is :already_serenaded) <= most_encores
}

// It can reach no clock and no chance but the seed, so the same seed finds the same night.
pub fn Story.new(seed: Int) -> Story uses nothing {
  var rng = random.new(seed)
  wanted = endings[rng.below(endings.size)]
  loop {
    place = town.invent(edit rng)
    played = night.play(place)
    if is_worth_telling(played) and played.ending() == wanted {
      return Story { seed, town: place, night: played, commission: commission.invent(edit rng) }
    }
  }
}

// The town and the commission are always those of the night that began at ten.
pub fn Story.starting_at(take self, start: Start) -> Story uses nothing {
  claim result.seed == @seed and result.night.start == start
  claim identical(result.town, @town) and identical(result.commission, @commission)

  Story { ..self, night: night.play(@town, start) }
}
