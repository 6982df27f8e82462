// The right balcony, the song, and the roll call.
import unicode
import ./conference { Gossip }
import ./neighbors { company }
import ./night { dawn, last_song_minutes }
import ./procession { Cause, Member, musician_count }
import ./prose { Pen, capitalized, counted, number, time }
import ./story { Story }

pub fn write(edit pen: Pen, tale: Story, gossip: Gossip) {
  Story { town, night, commission, .. } = tale
  pen.heading("The right balcony", "{time(night.clock)}, at {town.corner_name(night.corner)}")
  pen.paragraph("{arrival(tale)} {proof_of_address(edit pen)}")
  if night.crowd.has(:sweetheart) {
    write_discovery(edit pen, tale)
  } else {
    write_waking(edit pen, tale)
  }

  pen.verse(["\"{commission.song.title}\""] + commission.song.lines.map(line => "  {line}"))
  write_answer(edit pen, tale)
  pen.paragraph(reconciliation(gossip))

  pen.heading("The roll", "After sunup, on the steps of the bakery (the present one)")
  pen.paragraph("Don Refugio will not dismiss a company without counting it.")
  pen.verbatim(roll(tale))
  write_farewell(edit pen, tale)
}

// Whether the last directions went straight from their landmark to the house, as they may by going
// the other way round the block.
fn were_directions_good(tale: Story) -> Bool {
  last = tale.night.visits[tale.night.visits.size - 1]
  way = last.followed
  way.first >= 0
    and way.second >= 0
    and last.steps.all(step => step.stride.edge is none)
    and way.first + way.second == tale.town.site_of(way.from).blocks_to(tale.town.address)
}

fn arrival(tale: Story) -> Text {
  match tale.night.ending() {
    :canceled => """
      And so we arrived, by the shortest way from the landmark, like people who knew what they were
      doing. Each of our helpers privately takes the credit.
      """
    :stumbled if were_directions_good(tale) => """
      Those were not the directions that had been meant: you have seen the accounts. They were
      another set altogether, arrived at entirely by error, and there was nothing the matter with
      them.
      """
    :stumbled => """
      Those directions were wrong. I want that on record: you have seen the accounts. But the town
      is only so big, and we had used up so many of the wrong places that this time they led to the
      right one.
      """
    :steered => "It came out exactly. I do not expect to be thanked, and I have not been."
  }
}

fn proof_of_address(edit pen: Pen) -> Text {
  pen.pick("proof", [
    "Don Refugio held the napkin up to the street sign, and the blot was just the right length.",
    "The name was on a tile beside the door, in large, dry letters.",
    "It was a plain little balcony with one geranium. I would not have looked at it twice.",
  ])
}

fn write_waking(edit pen: Pen, tale: Story) {
  beloved = tale.commission.sweetheart
  minutes_out = tale.night.clock - tale.night.start
  over = if minutes_out % 60 == 0 { "" } else { "over " }
  pen.paragraph("""
    {capitalized(number(tale.night.crowd.heads() - musician_count))} people in slippers fell silent
    without being asked. We had been on our feet for {over}{counted(minutes_out / 60, "hour")},
    and there was not a button undone among us. Don Refugio lifted his bow, and we played the song
    that we had carried all night without spilling. At the second line a lamp was lit. At the third
    there was somebody at the rail, with {tale.commission.mark}, and it was {beloved.name}.
    """)
}

fn write_discovery(edit pen: Pen, tale: Story) {
  beloved = tale.commission.sweetheart
  they = beloved.pronoun.they
  pen.paragraph("""
    The balcony was dark, and the shutters stood open on an empty bed. "{beloved.name}!" called Don
    Refugio, and there was a silence in which I felt my whole age.
    """)

  pen.paragraph("\"Yes?\" said the person with the spare trumpet.")
  pen.paragraph("""
    I took my first proper look, and there stood somebody with
    {tale.commission.mark}. It was put to the helpers that they must have known. They said that of
    course they had, now that they looked, but that we had only ever asked where {they} lived. It
    was put to {beloved.name} that {they} might have spoken. {capitalized(they)} said that {they} had
    been thinking all night how lucky that other {beloved.name} must be.
    """)

  pen.paragraph("""
    Don Refugio observed, with no change of expression, that the engagement specified a balcony.
    {capitalized(they)} went upstairs. We gave {beloved.pronoun.them} time to light the lamp and be
    surprised, and then we played the song that we had carried all night without spilling.
    """)
}

fn write_answer(edit pen: Pen, tale: Story) {
  beloved = tale.commission.sweetheart
  they = beloved.pronoun.they
  spare = dawn - tale.night.clock - last_song_minutes
  margin = if spare == 0 {
    "The sun came up on the last chord, and I believe that it had been waiting."
  } else if spare < 60 {
    "We finished with {counted(spare, "minute")} of night to spare."
  } else if tale.night.ending() is :steered {
    "We finished with {counted(spare, "minute")} of night to spare, and I know who saved them."
  } else {
    "We finished with so much night in hand that there was talk of our having hurried."
  }

  pen.paragraph("""
    {capitalized(counted(tale.night.visits.size, "rehearsal"))} had done it no harm. The whole street
    came in on the refrain, each in a dependable key of their own, and the errors canceled. {margin}
    """)

  pen.paragraph(pen.pick("answer", [
    """
      {beloved.name} was the only person we sang to all night who did not cry. "Tell that coward
      yes," {they} said, and then cried.
      """,
    """
      {beloved.name} listened to the end, and a little past it. "Yes," {they} said. "It has been yes
      for two years. Did nobody think of knocking?"
      """,
    """
      {beloved.name} wrote an answer for our client, and dropped it down to us. It was one word, and
      a good one. Don Refugio asked for it again, on something waterproof.
      """,
  ]))
}

fn reconciliation(gossip: Gossip) -> Text {
  first = gossip.grudges.first() else return ""
  peace = """
    In the general emotion {first.holder.title} embraced {first.against.title}, and no more will be
    said about {first.cause}.
    """
  if gossip.grudges.size == 1 { return peace }

  last = gossip.grudges[gossip.grudges.size - 1]
  "{peace} {last.holder.title} and {last.against.title} wish it known that they merely stood close together."
}

table woken_by(cause: Cause) -> Str {
  :serenade => "sung to"
  :jam      => "a jam"
  :bells    => "bells"
}

fn roll_line(since: Str, name: Str, cause: Str, with_whom: Str, heads: Str) -> Text {
  middle = unicode.pad_end(name, 18) + unicode.pad_end(cause, 9) + unicode.pad_end(with_whom, 34)
  "  {since.pad_start(5)}  {middle}{heads.pad_start(5)}"
}

fn member_line(tale: Story, member: Member) -> Text {
  (name, with_whom): (Text, Text) = match member.person {
    :neighbor(neighbor) => (neighbor.title, company(neighbor).who)
    :sweetheart => (tale.commission.sweetheart.name, "the spare trumpet")
  }

  roll_line(time(member.minute), name, woken_by(member.cause), with_whom, "{member.person.heads()}")
}

fn roll(tale: Story) -> Text {
  crowd = tale.night.crowd
  var lines: List<Text> = [
    roll_line("since", "who", "why", "with", "heads"),
    roll_line(time(tale.night.start), "The band", "paid", "our dignity", "{musician_count}"),
  ]

  lines += crowd.members.map(member => member_line(tale, member))
  lines.push(roll_line("", "All present", "", "", "{crowd.heads()}"))
  lines.join("\n")
}

fn write_farewell(edit pen: Pen, tale: Story) {
  blocks = tale.night.opening.size + tale.night.visits.sum(visit => visit.steps.size)
  direct = tale.town.site_of(:cantina).blocks_to(tale.town.address)
  trumpet = if tale.night.crowd.has(:sweetheart) {
    "{tale.commission.sweetheart.name} has given me back the spare trumpet. It was not needed."
  } else {
    "The spare trumpet was not needed."
  }

  pen.paragraph("""
    Nobody was lost, apart from in the obvious sense. We had walked {counted(blocks, "block")} to
    reach the house, which is {number(direct)} from the cantina. {trumpet}
    """)

  pen.paragraph(pen.pick("farewell", [
    "Several people then offered to show us the way home. We thanked them, and took the bus.",
    "We have been asked to play at the wedding. I have requested the address in ink.",
    "The wedding is in June, at the church, which can be seen from everywhere. I am leaving early.",
  ]))

  pen.paragraph("We played beautifully.")
}
