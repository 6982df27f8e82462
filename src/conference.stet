// The scene on the pavement: the directions, the amendments, and the grudges behind them.
import ./directions { Directions }
import ./ledger { Change, place_name }
import ./neighbors { Neighbor, company }
import ./night { Visit }
import ./portraits
import ./prose { Pen, capitalized, counted, number }
import ./story { Story }

pub data Grudge { holder: Neighbor, against: Neighbor, cause: Text }

// What the reader has been told so far about the helpers.
pub data Gossip { quoted: Set<Neighbor> = Set(), grudges: List<Grudge> = [] }

const grievances: List<Text> = [
  "a ladder lent in the year of the flood",
  "a lemon tree that stands in one yard and fruits in the other",
  "a remark made at a christening",
  "a casserole dish that came back washed, but not dried",
  "the casting of Herod in the Christmas play",
  "a hen of disputed loyalties",
  "a game of dominoes that is technically still in progress",
  "a pew",
  "a recipe for mole, handed over with one thing left out",
  "a funeral at which one of them looked too well",
  "a rooster that keeps Madrid time",
  "something that neither can remember, and neither will forgive",
]

pub fn write(edit pen: Pen, edit gossip: Gossip, tale: Story, index: Int) {
  visit = tale.night.visits[index]
  pen.paragraph("{offer(edit pen, visit)} {descent(edit pen, visit)}")
  if visit.planted is some(planted) {
    write_rescue(edit pen, visit, planted)
  } else if not visit.amendments.is_empty() {
    debuts = debuts(edit pen, edit gossip, visit)
    pen.paragraph("{convening(edit pen, visit)} {debuts}")
    pen.paragraph(quarrel(edit pen, edit gossip, visit))
  } else if visit.found is not :already_serenaded {
    pen.paragraph("""
      I have since paced out what was meant, and I give the accounts as I kept them all night, in
      pencil, on the back of the guitarrón. A dot means that nothing was touched.
      """)
  }

  pen.verbatim(ledger.draw(visit))
  pen.paragraph(verdict(edit pen, visit, is_last: index == tale.night.visits.size - 1))
}

// "two blocks north, turn left, three blocks"
fn legs(way: Directions) -> Text {
  """
    {counted(way.first, "block")} {way.heading.name}, turn {way.turn.name}, and
    {counted(way.second, "block")}
    """
}

fn offer(edit pen: Pen, visit: Visit) -> Text {
  they = visit.neighbor.pronoun.they
  (preamble, assurance) = pen.pick("offer", [
    ("But you are nowhere near", "You can't miss it"),
    ("I know the house well", "A child could find it"),
    ("Nothing simpler", "I could walk it in my sleep"),
    ("Whoever sent you here is a fool", "Don't ask anyone else"),
    ("You poor things", "You'll be there in five minutes"),
    ("Now listen carefully", "I have never been wrong about this"),
    ("It's a common mistake", "There is a flowerpot outside"),
    ("I pass it every day", "If you see a dog, ignore it"),
    ("Love must not be kept waiting", "I would stake my life on it"),
    ("It is the least I can do", "After that it's obvious"),
    ("Write this down", "Not on the napkin"),
  ])

  """
    "{preamble}," {they} said. "From the {place_name(visit.said.from)}, {legs(visit.said)}.
    {assurance}."
    """
}

fn descent(edit pen: Pen, visit: Visit) -> Text {
  they = visit.neighbor.pronoun.they
  if visit.found is not :in_bed {
    return pen.pick("second descent", [
      "Then {they} locked up and came down again.",
      "{capitalized(they)} then rejoined us, having taken the opportunity to change slippers.",
      "And down {they} came again, with a cushion this time.",
    ])
  }

  with_whom = company(visit.neighbor).who
  pen.pick("descent", [
    "Then {they} thought it safer to show us, and came down in slippers with {with_whom}.",
    """
      We thanked {visit.neighbor.pronoun.them}, but {they} was already on the stairs, with
      {with_whom}.
      """,
    "A bolt was drawn, and there {they} stood in a dressing gown, with {with_whom}.",
    "We said that there was no need to come down. {capitalized(they)} came down, with {with_whom}.",
    "{capitalized(they)} would not hear of our going alone, and brought {with_whom}.",
    """
      There followed the sound, which I now hear in dreams, of slippers on a staircase.
      {capitalized(they)} had with {visit.neighbor.pronoun.them} {with_whom}.
      """,
    "{capitalized(they)} would just see us to the corner, {they} said, and so would {with_whom}.",
    "Sleep being now out of the question, {they} joined us, along with {with_whom}.",
  ])
}

fn everyone_objects(visit: Visit) -> Bool {
  ledger.amendments(visit).all(change => change.before != change.after)
}

fn convening(edit pen: Pen, visit: Visit) -> Text {
  if visit.amendments.size == 1 {
    return "We had picked up our feet to go when a throat was cleared."
  }

  helpers = counted(visit.amendments.size, "helper")
  pen.pick("convening", [
    "The directions then went to committee.",
    if visit.followed == visit.said {
      "They were not bad directions, as they stood, and after due process they still stood."
    } else {
      "They were not bad directions, as they stood, but they were not left standing."
    },
    "Our {helpers} had been listening with their heads on one side.",
    "There was a short silence, of the kind that comes before help.",
    "This was now put before our {helpers}, in order of seniority.",
    "I put down the guitarrón. I had learned to, at this stage.",
    if everyone_objects(visit) {
      "Everyone agreed with this entirely, apart from one small point each."
    } else {
      "Everyone agreed with this entirely, and would only like to go over it."
    },
    "The floor was thrown open, though nobody had asked for it to be.",
    "Under the streetlamp, {helpers} drew breath.",
  ])
}

// Quotes each helper the first time that they change anything.
fn debuts(edit pen: Pen, edit gossip: Gossip, visit: Visit) -> Text {
  var sentences = List<Text>()
  for change in ledger.amendments(visit) {
    if change.before == change.after or gossip.quoted.has(change.who) { continue }
    gossip.quoted.add(change.who)
    sentences.push(
      "\"{portraits.of(change.who).motto},\" said {change.who.title}, and {deed(change)}."
    )
  }

  if sentences.is_empty() {
    return pen.pick("no debut", [
      "Nobody said anything that we had not heard before.",
      if visit.amendments.size == 1 { "It was true to form." } else { "All were true to form." },
      "It went as you would expect.",
    ])
  }

  sentences.join(" ")
}

fn deed(change: Change) -> Text {
  Change { before, after, .. } = change
  match change.who.habit {
    :mirror => "made the {before.turn.name} a {after.turn.name}"
    :old_bakery => if before.from is :bakery {
      "undertook to lead us to the bakery personally, by which was meant the dentist's"
    } else {
      "had the dentist's struck out, and the bakery put in its place"
    }
    :about_face | :weathercock => "{before.heading.name} became {after.heading.name}"
    :transposer => "the {number(before.first)} and the {number(before.second)} changed places"
    :overshoot => "let out the last stretch from {number(before.second)} to {number(after.second)}"
    :shortcut => "cut the first stretch from {number(before.first)} to {number(after.first)}"
  }
}

fn Gossip.is_feuding(self, one: Neighbor, other: Neighbor) -> Bool {
  @grudges.any(grudge => [one, other].has(grudge.holder) and [one, other].has(grudge.against))
}

// Finds a cause for a new grudge, and remembers it for the finale.
fn Gossip.add_grudge(edit self, edit pen: Pen, holder: Neighbor, against: Neighbor) -> Grudge {
  grudge = Grudge { holder, against, cause: pen.pick("grievance", grievances) }
  @grudges.push(grudge)
  grudge
}

// Tells of a grudge that's new to the reader, between two whose errors cancel if there are any.
fn quarrel(edit pen: Pen, edit gossip: Gossip, visit: Visit) -> Text {
  cancellations = ledger.cancellations(visit)
  fresh = cancellations.last_where(each => not gossip.is_feuding(each.change.who, each.culprit))
  if fresh is some(cancellation) {
    grudge = gossip.add_grudge(edit pen, cancellation.change.who, cancellation.culprit)
    return useful_grudge(edit pen, grudge)
  }

  // Otherwise the latest arrival has a history with the one before, about every other time.
  latest = visit.amendments[visit.amendments.size - 1].helper
  if visit.amendments.size % 2 == 0 or gossip.is_feuding(latest, visit.neighbor) { return "" }

  grudge = gossip.add_grudge(edit pen, latest, visit.neighbor)
  idle_grudge(edit pen, grudge)
}

// Its holder has just undone the other's error.
fn useful_grudge(edit pen: Pen, grudge: Grudge) -> Text {
  (holder, culprit, cause) = (grudge.holder.title, grudge.against.title, grudge.cause)
  pen.pick("cancellation", [
    """
      {holder} happened to undo the damage done by {culprit}. The two have not agreed on anything
      since the matter of {cause}, and it was good to see this put to use.
      """,
    """
      You will see that {culprit} and {holder} cancel out. They have been doing so for years, on
      account of {cause}.
      """,
    """
      Between {holder} and {culprit} lies the question of {cause}. Whatever one says, the other
      unsays, and this time it left something correct.
      """,
    """
      {holder}, who has never forgiven {culprit} in the matter of {cause}, seized the chance to
      contradict, and was accidentally right.
      """,
    """
      Two wrongs do make a right, provided that they are {culprit} and {holder}. I am told that it
      goes back to {cause}.
      """,
  ])
}

// A helper holds it against the resident, and nothing comes of it.
fn idle_grudge(edit pen: Pen, grudge: Grudge) -> Text {
  (helper, resident, cause) = (grudge.holder.title, grudge.against.title, grudge.cause)
  pen.pick("grudge", [
    """
      {helper} and {resident} are not on speaking terms, owing to {cause}, so all this had to be
      relayed through me.
      """,
    """
      {resident} took the opportunity to raise with {helper} the matter of {cause}. La Nena tuned
      until it was over.
      """,
    """
      It emerged that {helper} will not walk next to {resident}, because of {cause}. We put Beto
      between them.
      """,
    """
      {helper} bowed coldly to {resident}. I asked, and was told about {cause}, and was sorry that I
      had.
      """,
  ])
}

fn write_rescue(edit pen: Pen, visit: Visit, planted: Directions) {
  pen.paragraph("""
    Now, a bass player listens. It is most of the job. I had every one of these people written on
    the back of my instrument, I could see just which way they were about to send us, and I could
    see that if it were left to them, from here on, the song would never be sung by dawn.
    """)

  pen.paragraph("""
    It seemed useless to announce the right directions, since they would only be
    corrected. So I took what {visit.neighbor.title} had said, and subtracted
    {visit.neighbor.title}. That gave me the truth. Then I ran the truth backward through
    {counted(visit.amendments.size, "helper")}, last to first, spoiling it by exactly as much as
    each of them would improve it. I played a low G for silence.
    """)

  var outcome = "they put me right"
  if planted == visit.meant {
    outcome = "they went over it, and it came to the same thing"
    pen.paragraph("""
      It came out unchanged. Between them they had arrived at perfect balance, and there was nothing
      for it but to tell the truth.
      """)
  }

  pen.paragraph("""
    "Forgive me," I said, "but surely it's from the {place_name(planted.from)}, {legs(planted)}."
    """)

  pen.paragraph("""
    It was the first opinion I had offered in nine years. They looked at me with pity, and then,
    one after another, {outcome}.
    """)
}

// Remarks on directions that were right for a moment, or came out right in the end.
fn verdict(edit pen: Pen, visit: Visit, is_last: Bool) -> Text {
  if visit.planted is not none {
    return "Don Refugio looked at me for some time, and touched his hat."
  }

  if visit.followed == visit.meant {
    is_unanimous = visit.said != visit.meant and everyone_objects(visit)
    credit = if is_unanimous { ", and not one of our advisers had failed to make one" } else { "" }
    return """
      Compare the top line with the bottom. I have checked it many times. Every single error had met
      another coming the opposite way{credit}.
      """
  }

  // The last directions get there anyway, so there's nothing to mourn.
  if is_last { return "" }

  changes = ledger.amendments(visit)
  spoiler = changes.last_where(
    change => change.before == visit.meant and change.after != visit.meant
  ) else return ""
  pen.pick("near miss", [
    """
      Observe that until {spoiler.who.title} spoke, we were in possession of the correct directions.
      """,
    """
      For a moment there, just before {spoiler.who.title}, it was perfectly right. I did not feel a
      thing.
      """,
    "Had {spoiler.who.title} and everyone after stayed in bed, this account would end here.",
  ])
}
