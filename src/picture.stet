// Draws the town from above as an SVG, with every walk of the night on it.
import markup
import ./directions { Landmark }
import ./ledger { place_name }
import ./night { Step, Visit }
import ./prose { time }
import ./story { Story }
import ./streets { Corner, column_count, row_count }
import ./text_map
import ./town { Town }

const spacing = 150  // From one corner to the next.
const street_width = 46
const half_street = street_width / 2
const left = 190
const top = 220
const right = left + (column_count - 1) * spacing
const bottom = top + (row_count - 1) * spacing
const legend_left = right + 150
const width = legend_left + 330
const height = bottom + 130
const baseline_drop = 6  // Words look centered on a point if their baseline is this far below it.

const night_sky = "#141a33"
const paving = "#262e52"
const moonlight = "#f4ead2"
const faint = "#9aa3c7"
const rose = "#ff4f81"
const adobe = "#a5714f"
const roof_colors: List<Text> = ["#4a3548", "#523a45", "#3f3a55", "#56413f", "#39405a"]

fn x_of(corner: Corner) -> Int { left + corner.column * spacing }
fn y_of(corner: Corner) -> Int { top + corner.row * spacing }

// The walks run through the colors from the evening's gold to the dawn's blue.
fn walk_color(walk: Int, walk_count: Int) -> Text {
  "hsl({(410 - 230 * walk / (walk_count - 1)) % 360}, 90%, 70%)"
}

fn label(x: Int, y: Int, size: Int, color: Str, text: Str, anchor: Str = "middle") -> Html {
  """
    <text x="{x}" y="{y}" font-size="{size}" fill="{color}" text-anchor="{anchor}">{text}</text>
    """
}

fn box(x: Int, y: Int, across: Int, down: Int, color: Str) -> Html {
  """
    <rect x="{x}" y="{y}" width="{across}" height="{down}" rx="4" fill="{color}"/>
    """
}

fn line(path: Str, color: Str, thickness: Int) -> Html {
  """
    <path d="{path}" fill="none" stroke="{color}" stroke-width="{thickness}"/>
    """
}

// The cemetery, the railway, the river and the agave fields.
fn outskirts() -> List<Html> {
  var parts = List<Html>()
  for x in left..=right by 30 {
    parts.push(line("M{x} {top - 58}v-22m-7 7h14", "#596184", 3))
    for y in [bottom + 58, bottom + 74, bottom + 90] {
      parts.push(line("M{x - 15} {y}q7.5 -8 15 0t15 0", "#35619c", 3))
    }
  }

  for y in top - 30..=bottom + 30 by 15 { parts.push(line("M{right + 56} {y}h28", "#4d4457", 4)) }
  for x in [right + 62, right + 78] { parts.push(line("M{x} {top - 38}V{bottom + 38}", faint, 2)) }
  for y in top + spacing / 3..bottom by spacing / 3 {
    if (y - top) % spacing == 0 { continue }  // The calle's name goes here.
    for x in [left - 120, left - 70] {
      parts.push(
        line("M{x - 17} {y}l17 12l-10 -22l10 22v-27v27l10 -22l-10 22l17 -12", "#3f7d72", 3)
      )
    }
  }

  parts
}

// The whole town is paved, and the streets are what the roofs leave bare.
fn pavement() -> Html {
  (across, down) = (right - left + street_width, bottom - top + street_width)
  box(left - half_street, top - half_street, across, down, paving)
}

// There are four houses to a block, with a little room around each.
fn roofs() -> List<Html> {
  house = (spacing - street_width) / 2
  margin = 1
  side = house - 2 * margin
  var parts = List<Html>()
  for corner in streets.all_corners() {
    if corner.column == column_count - 1 or corner.row == row_count - 1 { continue }
    for quarter in 0..4 {
      x = x_of(corner) + half_street + quarter % 2 * house
      y = y_of(corner) + half_street + quarter / 2 * house

      // Any mixture will do that keeps the colors from falling into stripes.
      color = roof_colors[(corner.index() * 3 + corner.row + quarter * 2) % roof_colors.size]
      parts.push(box(x + margin, y + margin, side, side, color))
    }
  }

  parts
}

// An alley is a street with a wall built out from each side.
fn alley_walls(place: Town) -> List<Html> {
  thickness = 14
  setback = 45  // From the corner at each end.
  length = spacing - 2 * setback
  var parts = List<Html>()
  for alley in place.alleys {
    (x, y) = (x_of(alley.from), y_of(alley.from))
    for side in [-half_street, half_street - thickness] {
      parts.push(
        if alley.from.row == alley.to.row {
          box(x + setback, y + side, length, thickness, adobe)
        } else {
          box(x + side, y + setback, thickness, length, adobe)
        }
      )
    }
  }

  parts
}

// The avenues are named along the top, and the calles down the left.
fn street_names(place: Town) -> List<Html> {
  size = 17
  gap = 34  // From the street's last corner.
  var parts = List<Html>()
  for i, name in place.avenues {
    parts.push(label(left + i * spacing, top - gap, size, moonlight, name))
  }

  for i, name in place.calles {
    parts.push(label(left - gap, top + i * spacing + baseline_drop, size, moonlight, name, "end"))
  }

  parts
}

// Each walk keeps to a lane of its own, and the lanes are squeezed together in an alley.
fn walk_line(place: Town, steps: [Step], walk: Int, walk_count: Int) -> Html {
  lane = 17 - 34 * walk / (walk_count - 1)
  var path = ""
  for step in steps {
    (x, y) = (x_of(step.stride.from), y_of(step.stride.from))
    (dx, dy) = (x_of(step.stride.to) - x, y_of(step.stride.to) - y)
    if path.is_empty() { path.add("M{x + lane} {y + lane}") }
    if place.alley_between(step.stride.from, step.stride.to) is not none {
      for (percent, offset) in [(16, lane), (30, lane / 3), (70, lane / 3), (84, lane)] {
        (shift_x, shift_y) = if dx == 0 { (offset, 0) } else { (0, offset) }
        path.add("L{x + dx * percent / 100 + shift_x} {y + dy * percent / 100 + shift_y}")
      }
    }

    path.add("L{x + dx + lane} {y + dy + lane}")
  }

  line(path, walk_color(walk, walk_count), 2)
}

fn badge(x: Int, y: Int, color: Str, text: Str, radius: Int = 17) -> Html {
  size = if text.size > 5 { 10 } else if text.size > 2 { 12 } else { 18 }
  """
    <circle cx="{x}" cy="{y}" r="{radius}" fill="{color}" stroke="{night_sky}" stroke-width="3"/>
    {label(x, y + baseline_drop, size, night_sky, text)}
    """
}

fn heart(x: Int, y: Int) -> Html {
  shape = "M{x} {y + 20}c-42 -28 -14 -54 0 -30c14 -24 42 2 0 30z"
  """
    <path d="{shape}" fill="{rose}" stroke="{moonlight}" stroke-width="2"/>
    """
}

// Whether there's no roof for a sign to the east, because the town ends there or because the next
// landmark's sign has been crowded onto it.
fn is_crowded_west(place: Town, site: Corner) -> Bool {
  next = site.ahead(:east, 1) else return true
  place.landmark_at(next) is not none and is_crowded_west(place, next)
}

fn landmarks(place: Town) -> List<Html> {
  var parts = List<Html>()
  for landmark in Landmark.all {
    site = place.site_of(landmark)

    // The sign hangs on the nearest roof to the southeast, or failing that, toward the middle.
    x = x_of(site) + if is_crowded_west(place, site) { -62 } else { 62 }
    y = y_of(site) + if site.row == row_count - 1 { -37 } else { 37 }
    parts.push(line("M{x_of(site)} {y_of(site)}L{(x + x_of(site)) / 2} {y}", moonlight, 3))
    parts.push(badge(x_of(site), y_of(site), moonlight, text_map.symbol(landmark)))
    parts.push(box(x - 40, y - 12, 80, 24, moonlight))
    parts.push(label(x, y + 5, 15, night_sky, place_name(landmark)))
  }

  parts
}

fn wrong_balconies(visits: [Visit]) -> List<Html> {
  var parts = List<Html>()
  for i, visit in visits {
    numbers = List.filled_by(visits.size, j => j).filter(j => visits[j].corner == visit.corner)
    text = numbers.map(j => "{j + 1}").join(",")
    color = walk_color(i + 1, visits.size + 1)

    // A first visit shows as a ring around a later one, so that each walk's color can be found.
    radius = 17 + 8 * numbers.count(j => j > i)
    parts.push(badge(x_of(visit.corner), y_of(visit.corner), color, text, radius))
  }

  parts
}

fn right_balcony(place: Town) -> Html { heart(x_of(place.address), y_of(place.address)) }

fn legend(tale: Story) -> List<Html> {
  visits = tale.night.visits
  gap = (bottom - top + 90) / (visits.size + 1)
  x = legend_left
  var parts = List<Html>(), y = top - 40
  entry(edit parts, y, "{time(tale.night.start)}  The napkin", "from the cantina to the top")
  parts.push(badge(x, y, walk_color(0, visits.size + 1), "C"))
  for i, visit in visits {
    y += gap
    note = if visit.planted is none {
      visit.neighbor.habit.summary
    } else {
      "the guitarrón player speaks up"
    }

    entry(edit parts, y, "{time(visit.arrived)}  {visit.neighbor.title}", note)
    parts.push(badge(x, y, walk_color(i + 1, visits.size + 1), "{i + 1}"))
  }

  y += gap
  whereabouts = if tale.night.crowd.has(:sweetheart) {
    "had the spare trumpet"
  } else {
    "was at home all along"
  }

  entry(edit parts, y, "{time(tale.night.clock)}  {tale.commission.sweetheart.name}", whereabouts)
  parts.push(heart(x, y))
  parts
}

fn entry(edit parts: List<Html>, y: Int, title: Str, note: Str) {
  parts.push(label(legend_left + 32, y - 2, 18, moonlight, title, "start"))
  parts.push(label(legend_left + 32, y + 17, 14, faint, note, "start"))
}

pub fn draw(tale: Story) -> Text uses nothing {
  walks = [copy tale.night.opening].list() + tale.night.visits.map(visit => visit.steps)

  // Each of these is drawn over those before it.
  var parts = outskirts()
  parts.push(pavement())
  parts += roofs() + alley_walls(tale.town) + street_names(tale.town)
  for i, steps in walks { parts.push(walk_line(tale.town, steps, i, walks.size)) }
  parts += landmarks(tale.town) + wrong_balconies(tale.night.visits)
  parts.push(right_balcony(tale.town))
  parts += legend(tale)
  parts.push(label(width / 2, 62, 40, moonlight, "One More Wrong Balcony"))
  caption = "Night no. {tale.seed} in {tale.town.name}. "
    + "Each line leaves the balcony of its own color. Brown walls are alleys."
  parts.push(label(width / 2, 96, 18, faint, caption))

  picture: Html = """
    <svg xmlns="http://www.w3.org/2000/svg" viewBox="0 0 {width} {height}" font-family="Georgia, serif"
      stroke-linejoin="round" stroke-linecap="round">
    <rect width="{width}" height="{height}" fill="{night_sky}"/>
    {parts}
    </svg>
    """
  "{picture.xml()}\n"
}
