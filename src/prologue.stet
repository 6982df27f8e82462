// The title, the napkin, and all that a reader needs to know about the town.
import ./march
import ./night { alley_capacity }
import ./prose { Pen, counted, number, time }
import ./story { Story }
import ./text_map
import ./town { boundary }

pub fn write(edit pen: Pen, tale: Story) {
  pen.verbatim("ONE MORE WRONG BALCONY\n{"=".repeat(prose.page_width)}")
  pen.paragraph("""
    Being a true account of night no. {tale.seed} in {tale.town.name}, set down by the guitarrón
    player of {tale.commission.band}, since nobody else was taking notes.
    """)

  pen.heading("The napkin", "{time(tale.night.start)}, at the cantina")
  write_engagement(edit pen, tale)
  write_town(edit pen, tale)
  pen.paragraph("""
    As for the napkin, Don Refugio has one rule for a smudged part, and in forty years he has never
    departed from it. He studied the blot, folded it into his breast pocket, and raised his bow.
    "Avenida {tale.town.avenues[tale.town.address.column]}," he said. "From the top."
    """)

  pen.paragraph("""
    We took {counted(tale.night.opening.size, "block")} to get there, five musicians in silver
    buttons, with the whole night before us.
    """)

  march.write_opening_bells(edit pen, tale)
}

fn write_engagement(edit pen: Pen, tale: Story) {
  job = tale.commission
  beloved = job.sweetheart
  pen.paragraph(pen.pick("opening", [
    """
      I want it understood that we played beautifully. Whatever else is said about that night, and I
      know that things are said, there has never been a complaint about the music.
      """,
    """
      Several versions of that night are in circulation. Mine is the one with the times in it. All
      of them agree that we played beautifully, and I ask you to hold on to that.
      """,
    """
      People ask how five grown musicians could take a whole night to find one balcony in a town of
      thirty. We played beautifully, and we had help.
      """,
  ]))

  pen.paragraph("""
    The band is Don Refugio, who leads, on first violin; young Beto on second; Chema on trumpet; La
    Nena on vihuela; and myself. I play the guitarrón, which is the size of a calf, and I am not
    consulted. Chema also owns a spare trumpet. It has never been needed. He asked me to hold it for
    a moment nine years ago.
    """)

  pen.paragraph("""
    We were engaged by {job.client}, to sing "{job.song.title}" before dawn to one {beloved.name}.
    Our client {job.excuse}. From a description lasting most of an hour I retained that
    {beloved.name} has {job.mark}, and that {beloved.pronoun.they} sleeps through everything on earth
    but the midnight bells and {beloved.pronoun.their} own song. That song we would therefore save
    until we were sure of the house.
    """)

  pen.paragraph("The address was written on a napkin. {job.spill} What remained was this:")
  pen.verse(["Avenida {tale.town.avenues[tale.town.address.column]}, at the corner of ~~~~~~~~"])
}

fn write_town(edit pen: Pen, tale: Story) {
  pen.paragraph("""
    Here is the town. There is a balcony on every corner. I have marked the right one, which gives
    you an advantage that we did not enjoy.
    """)

  pen.verbatim(text_map.draw(tale.town))
  pen.paragraph("""
    You should know three things. First, everybody here knows perfectly well where everybody lives,
    and it is only in the telling that it goes wrong. Second, the streets run out: at
    {boundary(:north)} to the north, {boundary(:east)} to the east, {boundary(:south)} to the south
    and {boundary(:west)} to the west. A professional does not drop beats, so when we meet the edge
    of town with blocks still owing, we turn about and walk them. Third, the alleys will pass
    {number(alley_capacity)} people. They will not pass {number(alley_capacity + 1)}.
    """)
}
