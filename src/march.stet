// The walk from one balcony to the next, with its jams, its bells and its near misses.
import ./ledger { place_name }
import ./neighbors { company }
import ./night { Jam, Step, Visit, block_minutes, midnight }
import ./prose { Pen, capitalized, counted, number, series, time }
import ./story { Story }
import ./streets { Heading, Stage }
import ./town { boundary }

// How the band stood to the corner that it's counted from, when midnight struck. A jam in an alley
// has just been told.
table Whereabouts | phrase: Str {
  at_corner       | "at"
  mid_block       | "coming up to"
  in_jam          | "stuck in that alley, just off"
}

pub fn write(edit pen: Pen, tale: Story, index: Int) {
  visit = tale.night.visits[index]
  if visit.arrived < midnight <= visit.departed { write_midnight(edit pen, tale, :at_corner) }
  pen.paragraph("{setting_off(edit pen, visit)} {route(edit pen, visit)}")

  midnight_step = find_midnight(visit.departed, visit.steps)
  var asides = List<Text>()
  for i, step in visit.steps {
    if step.jam is some(jam) { asides.push(jammed(edit pen, jam, visit.steps[..i])) }
    if i == midnight_step {
      pen.paragraph(asides.take().join(" "))
      write_midnight(edit pen, tale, whereabouts(step))
    }

    if is_near_miss(tale, visit, i) { asides.push(near_miss(edit pen, tale, step)) }
  }

  // The stranger is glimpsed on every other walk, once there's a stranger to glimpse.
  if tale.night.crowd.has(:sweetheart) and visit.arrived > midnight and index % 2 == 0 {
    asides.push(glimpse(edit pen, tale))
  }

  pen.paragraph(asides.join(" "))
}

// Tells of midnight, if it finds a late band still on its way to the first balcony.
pub fn write_opening_bells(edit pen: Pen, tale: Story) {
  at = find_midnight(tale.night.start, tale.night.opening) else return
  write_midnight(edit pen, tale, whereabouts(tale.night.opening[at]))
}

fn setting_off(edit pen: Pen, visit: Visit) -> Text {
  heads = number(visit.heads)
  pen.pick("setting off", [
    "We set off, {heads} of us.",
    "We were now {heads}.",
    "Don Refugio gave the downbeat, and {heads} people stepped off on the same foot.",
    "{capitalized(heads)} of us moved out, with a noise like a long sweeping.",
    "I counted {heads} heads, and we went.",
    "That made {heads}, of whom five had shoes on.",
    "We marched, {heads} strong, the band in front and perfectly in line.",
    "There were {heads} of us by now, and somebody had brought coffee.",
    "Off we went, {heads} in all, playing something light for the road.",
    "The company stood at {heads}. Morale was, regrettably, high.",
    "We proceeded as a body of {heads}.",
  ])
}

fn route(edit pen: Pen, visit: Visit) -> Text {
  way = visit.followed
  landmark = "the {place_name(way.from)}"
  distance = visit.steps.count(step => step.stride.stage is :approach)
  approach = if distance == 0 {
    "We were at {landmark} already, which felt like progress."
  } else {
    pen.pick("approach", [
      "It was {counted(distance, "block")} to {landmark}.",
      "We found {landmark} without difficulty, {counted(distance, "block")} off.",
      "First, {counted(distance, "block")} to {landmark}, in order to begin.",
      "{capitalized(landmark)} was {counted(distance, "block")} away, and shut.",
    ])
  }

  first = stretch(edit pen, visit, :first, way.first)
  second = stretch(edit pen, visit, :second, way.second)
  "{approach} From there we faced {way.heading.name} and {first}. We turned {way.turn.name} and {second}."
}

fn stretch(edit pen: Pen, visit: Visit, stage: Stage, blocks: Int) -> Text {
  if blocks == 0 {
    return pen.pick("no blocks", [
      "went no blocks at all, which we did in step",
      "marked time for no blocks",
      "covered the no blocks required",
    ])
  }

  strides = visit.steps.map(step => step.stride).filter(stride => stride.stage == stage)
  walked = if blocks > 0 {
    "walked {counted(blocks, "block")}"
  } else {
    "walked {counted(blocks, "block")}, that is to say backward, without fluffing a note"
  }

  edges = strides.filter_map(stride => stride.edge)
  at = strides.find_where(stride => stride.edge is not none) else return walked
  walked + turnabout(edit pen, edges, at)
}

// `edges` are the sides of town that we met, the first of them after `blocks_before` blocks.
fn turnabout(edit pen: Pen, edges: [Heading], blocks_before: Int) -> Text {
  wall = boundary(edges[0])
  when = if blocks_before == 0 { "at once" } else { "after {number(blocks_before)}" }
  if edges.size > 1 {
    return ", turning about at {wall} {when}, and again at {series(edges[1..].map(edge => "{boundary(edge)}"))}"
  }

  pen.pick("edge", [
    ", meeting {wall} {when} and wheeling about like cavalry",
    ", though {wall} intervened {when}, and we had to take the balance in the other direction",
    ", with an about-turn at {wall}, which came {when}",
    " (we reached {wall} {when}, bared our heads, and turned about)",
  ])
}

fn jammed(edit pen: Pen, jam: Jam, earlier: [Step]) -> Text {
  alley = jam.alley.name
  if earlier.any(step => step.jam?.alley == jam.alley) {
    return pen.pick("same jam", [
      "Our route then took us through {alley} again, with the same result.",
      "We stuck in {alley} once more, in much the same positions.",
      "Then back into {alley}, which had not grown.",
    ])
  }

  heads = number(jam.heads)
  stuck = pen.pick("jam", [
    "On the way, {heads} of us entered {alley}, and for some time none of us left it.",
    "In {alley} we set solid, all {heads}, like a flan.",
    "{capitalized(alley)} took {heads} of us the way a bottle takes a cork.",
    "We jammed in {alley}, where I learned a good deal about the person behind me.",
    "At {alley}, {heads} people said \"after you\" and then all went.",
    "We stuck fast in {alley}. The violins played on with short bows.",
    "{capitalized(alley)} was not built for {heads} and a guitarrón.",
    "There was a stoppage in {alley}, where someone turned round to look for a slipper.",
    "In {alley} I traveled some distance without touching the ground, and then stopped.",
    "We lodged in {alley}, and had to breathe out on Don Refugio's count.",
  ])

  if jam.woken.is_empty() { return stuck }
  woken =
    jam.woken.map(each => "{each.title}, {each.trade} (with {company(each).who})").join(", and ")
  joined = pen.pick("woken", [
    "The noise brought down {woken}.",
    "We came out richer by {woken}.",
    "This woke {woken}, who came down to complain and could not get back against the current.",
    "Shutters banged, and we acquired {woken}.",
    "We were pulled free by {woken}, who then wanted to see how it ended.",
    "When we moved again, so did {woken}.",
  ])

  "{stuck} {joined}"
}

// Whether this step is the walk's first to pass under the right balcony without stopping there.
fn is_near_miss(tale: Story, visit: Visit, index: Int) -> Bool {
  index < visit.steps.size - 1
    and visit.steps.find_where(step => step.stride.to == tale.town.address) == index
}

fn near_miss(edit pen: Pen, tale: Story, step: Step) -> Text {
  at = time(step.minute)
  pen.pick("passing", [
    "At {at} we passed directly beneath the right balcony.",
    "At {at} we went by {tale.commission.sweetheart.name}'s door. Somebody admired the knocker.",
    "The map will show you where we were at {at}. I rested the guitarrón against that very wall.",
    "We crossed the right corner at {at}, on tiptoe, so as not to disturb anyone.",
    "At {at} Chema's hat actually brushed the right balcony.",
    "We were at the correct address at {at}, but we had directions, so we kept going.",
  ])
}

// The step during which midnight strikes, if it does on a walk that begins at `set_off`.
fn find_midnight(set_off: Int, steps: [Step]) -> Int? {
  if set_off >= midnight { return none }
  steps.find_where(step => step.minute >= midnight)
}

// Where midnight finds the band during that step. Its jam, if it has one, comes before the walking.
fn whereabouts(step: Step) -> Whereabouts {
  if step.minute == midnight {
    :at_corner
  } else if step.minute - block_minutes < midnight {
    :mid_block
  } else {
    :in_jam
  }
}

fn write_midnight(edit pen: Pen, tale: Story, found: Whereabouts) {
  corner = tale.night.corner_at_midnight else panic("midnight has struck")
  bells = "The church struck midnight while we were {found.phrase} {tale.town.corner_name(corner)}."
  if not tale.night.crowd.has(:sweetheart) {
    pen.paragraph("""
      {bells} {capitalized(counted(corner.blocks_to(tale.town.address), "block"))} away, I am told,
      somebody woke, listened, was too far off to hear anything, and turned over. I moved the
      spare trumpet to my other arm.
      """)
    return
  }

  pen.paragraph("""
    {bells} A door opened somewhere close by, and a person with {tale.commission.mark} came to see
    what the music was, and asked if there was anything that needed carrying. I handed over the
    spare trumpet without looking round. It was the best moment of my night so far.
    """)
}

fn glimpse(edit pen: Pen, tale: Story) -> Text {
  pen.pick("glimpse", [
    """
      The person with the spare trumpet asked me what this {tale.commission.sweetheart.name} was
      like. I said, on the evidence, a great deal of trouble.
      """,
    "The spare trumpet was keeping up well, and had begun to hum the second violin part.",
    "At the back I could make out the spare trumpet, and {tale.commission.mark}.",
    """
      Whoever had the spare trumpet offered to suggest a route, and was told that we had plenty of
      help.
      """,
    """
      I noticed that people kept saying good evening to the spare trumpet, and then frowning, as at
      a word on the tip of the tongue.
      """,
  ])
}
