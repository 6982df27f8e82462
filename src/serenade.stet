// The scene under a wrong balcony: the song, the tears, and the habit.
import ./night { Visit }
import ./portraits
import ./prose { Pen, time }
import ./songbook { Song, repertoire }
import ./story { Story }
import ./touches { Performance, Touch }

// Tells of the serenade in `tale.night.visits[index]`, and returns what it says was played.
pub fn write(edit pen: Pen, tale: Story, index: Int) -> Performance {
  visit = tale.night.visits[index]
  earlier = tale.night.visits[..index]
  scene = arrival(edit pen, tale, visit, earlier)
  touch = pen.pick("playing", Touch.all)
  pen.paragraph("{scene} {touch.remark}")
  song = pen.pick("song", repertoire)
  pen.verse(["\"{song.title}\""] + song.lines.map(line => "  {line}"))
  write_tears(edit pen, tale, visit, earlier, song)
  Performance { song, touch }
}

fn write_tears(edit pen: Pen, tale: Story, visit: Visit, earlier: [Visit], song: Song) {
  if visit.found is :already_serenaded {
    respite = if has_stayed_put(earlier) { "a moment" } else { "a good walk" }

    // There are only two ways round the block, so a third visit hears the first one's directions.
    is_second = earlier.count(each => each.neighbor == visit.neighbor) == 1
    occasion = if is_second { "the second time" } else { "every time" }
    offer = if is_second { "fresh directions" } else { "directions that had failed us already" }
    pen.paragraph("""
      {visit.neighbor.title} wept again, harder if anything, and said that one catches so much more
      {occasion}. Having had {respite} to think it over, {visit.neighbor.pronoun.they} was
      also ready with {offer}. As before, {visit.neighbor.pronoun.they}
      {portraits.rule(visit.neighbor.habit)}.
      """)
    return
  }

  portrait = portraits.of(visit.neighbor, song.tune.rhythm)
  pen.paragraph("{weeping(edit pen, tale, visit)} {portrait.tears}")
  pen.paragraph("{portrait.history} {diagnosis(edit pen, visit, earlier)}")
}

// Whether the latest directions came to no blocks at all.
fn has_stayed_put(earlier: [Visit]) -> Bool {
  earlier.last() is some(last) and last.steps.is_empty()
}

fn arrival(edit pen: Pen, tale: Story, visit: Visit, earlier: [Visit]) -> Text {
  who = visit.neighbor
  match visit.found {
    :in_bed => pen.pick("arrival", [
      "There were geraniums, and a lamp, and every reason for confidence.",
      "It looked exactly like the balcony of somebody who is loved. They all do.",
      "We formed our half circle, and Don Refugio shot his cuffs.",
      "It had wrought iron, a birdcage with a cloth over it, and excellent acoustics.",
      "A curtain stirred. Beto, who is young, said that he had a good feeling.",
      "I will say for this balcony that it was exactly where we had been sent.",
      "The moon was on it. We have been fooled by that before.",
      "We tuned, though we did not need to, and straightened our hats, though they were straight.",
      "There was washing on the rail that should have told us something.",
      "Jasmine grew up one side of it, and I leaned on the other.",
      "A cat was sitting on the rail with the air of having expected us.",
      "La Nena looked up at it, and then at me, and tuned without a word.",
    ])
    :in_procession => {
      member = tale.night.crowd.members.first_where(each => each.person == :neighbor(who))
        else panic("this neighbor was found in the procession")
      excuse = pen.pick("own house", [
        "remarked that it was a handsome house, looked again, and asked us to wait",
        "was the first to call for silence, and the last to recognize the curtains",
        "threw a pebble at the shutters to save us time, then felt in a pocket and found the key",
        "said that whoever lived there ought to water those ferns, and then went rather quiet",
      ])
      """
        Nobody was home. {who.title}, who had been with us since {time(member.minute)}, {excuse}.
        We gave {who.pronoun.them} time to get upstairs. A serenade is a serenade.
        """
    }
    :already_serenaded => {
      before = earlier.first_where(each => each.neighbor == who)
        else panic("this neighbor has been serenaded")
      service = if has_stayed_put(earlier) { "keep us here" } else { "lead us back" }
      """
        I knew the geraniums. We had been here at {time(before.arrived)}, and {who.title}, who had
        helped to {service}, went upstairs without being asked. Don Refugio does not repeat a
        song in one night, nor acknowledge a balcony twice.
        """
    }
  }
}

fn weeping(edit pen: Pen, tale: Story, visit: Visit) -> Text {
  beloved = tale.commission.sweetheart.name
  who = "{visit.neighbor.title}, {visit.neighbor.trade}"
  if visit.found is :in_procession {
    return pen.pick("known tears", [
      "Out came {who}, a little short of breath, and burst into tears.",
      "It is different when it is your own balcony. {who}, wept like a gutter.",
      "We knew who it would be, and still it was affecting to see {who}, come out in tears.",
    ])
  }

  pen.pick("tears", [
    "The shutters opened on {who}, in tears.",
    "It was not {beloved}. It was {who}, weeping openly.",
    "Something dripped on my hat. Above it was {who}.",
    "A sob came from overhead, and after it {who}.",
    "\"{beloved}?\" called Don Refugio. \"No,\" wept {who}, \"but go on.\"",
    "We had reduced to tears, at some expense of talent, {who}.",
    "A handkerchief appeared, and then, by stages, {who}.",
    "The person crying into the flowerpots proved to be {who}.",
    "Nobody could have mistaken {who}, for {beloved}, even through so many tears.",
    "The lamp was lifted, and shone on the wet face of {who}.",
  ])
}

// Spells the habit out, and points to anyone we've met who shares it.
fn diagnosis(edit pen: Pen, visit: Visit, earlier: [Visit]) -> Text {
  habit = visit.neighbor.habit
  fault = "{visit.neighbor.pronoun.they} {portraits.rule(habit)}"
  if earlier.last_where(each => each.neighbor.habit == habit) is some(other) {
    return pen.pick("shared habit", [
      "Like {other.neighbor.title}, then, {fault}.",
      "So {fault}. We already had {other.neighbor.title} for that.",
      "The result is that {fault}, just as {other.neighbor.title} does. Each thinks the other unreliable.",
      "In short, {fault}. You will remember {other.neighbor.title}. I did.",
    ])
  }

  pen.pick("habit", [
    "In consequence {fault}.",
    "It follows that {fault}. Kindly remember this, as we did not.",
    "And so, without fail, {fault}.",
    "When it comes to directions, {fault}. You could set a watch by it.",
    "The whole town knows that {fault}, and the whole town is too polite to say so.",
    "That is why {fault}.",
    "I know now that {fault}.",
  ])
}
