// Writes up a night, in the voice of the guitarrón player.
import ./conference { Gossip }
import ./finale
import ./march
import ./prologue
import ./prose { Pen, number, time }
import ./serenade
import ./story { Story }
import ./touches { Performance }

// The songs are chosen along with the wording, so this is the only record of what was played.
pub data Chronicle {
  text: Text,
  performances: List<Performance>,  // One for each wrong balcony.
}

pub fn compose(tale: Story) -> Chronicle uses nothing {
  var pen = Pen(tale.seed), gossip = Gossip {}, performances = List<Performance>()
  prologue.write(edit pen, tale)
  for index, visit in tale.night.visits {
    pen.heading(
      "Wrong balcony number {number(index + 1)}",
      "{time(visit.arrived)}, at {tale.town.corner_name(visit.corner)}",
    )
    performances.push(serenade.write(edit pen, tale, index))
    conference.write(edit pen, edit gossip, tale, index)
    march.write(edit pen, tale, index)
  }

  finale.write(edit pen, tale, gossip)
  Chronicle { text: pen.text(), performances }
}
