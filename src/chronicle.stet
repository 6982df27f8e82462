// Writes up a night, in the voice of the guitarrón player.
import ./conference { Gossip }
import ./finale
import ./march
import ./prologue
import ./prose { Pen, number, time }
import ./serenade
import ./story { Story }

pub fn write(tale: Story) -> Text uses nothing {
  var pen = Pen(tale.seed), gossip = Gossip {}
  prologue.write(edit pen, tale)
  for index, visit in tale.night.visits {
    pen.heading(
      "Wrong balcony number {number(index + 1)}",
      "{time(visit.arrived)}, at {tale.town.corner_name(visit.corner)}",
    )
    serenade.write(edit pen, tale, index)
    conference.write(edit pen, edit gossip, tale, index)
    march.write(edit pen, tale, index)
  }

  finale.write(edit pen, tale, gossip)
  pen.text()
}
