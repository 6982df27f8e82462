import ./audit
import ./chapters { after }
import ./night { Start }
import ./reader { Spot }
import ./replay { Pace, Replay }

test "a walk is drawn through each corner that it passes" {
  start = Corner { column: 0, row: 0 }
  walk = streets.shortest_walk(start, Corner { column: 1, row: 1 })
  steps = walk.strides.map(stride => Step { stride, minute: 0, jam: none })
  expect walk_line(town.plain_town(), steps, 1, 3).text().contains("d=\"M190 220L340 220L340 370\"")
}

test "the picture names every street and everyone who was sung to" {
  tale = Story(each(0..20))
  svg = draw(tale)
  for name in tale.town.avenues + tale.town.calles { expect svg.contains(">{name}<") }
  for helper in tale.night.crowd.helpers { expect svg.contains("{helper.title}<") }
  expect svg.contains("{tale.commission.sweetheart.name}<")
}

// The rest of these tests read the SVG as a person would, who finds each corner by the names of its
// streets, and compare what they see with a replay of the chronicle.
data Point { x: Int, y: Int }
data Element { source: Text }
data Drawing { elements: List<Element>, avenues: List<Int>, calles: List<Int> }

fn Element.get(self, attribute: Str) -> Str {
  (@source.cut_text(" {attribute}=\"").1 else "").cut('"').0
}

fn Element.number(self, attribute: Str) -> Int {
  @get(attribute).to_int() else panic("not a number")
}

fn Element.words(self) -> Text { after(@source, ">").replace("&#39;", "'") }

// A text's is a little above its baseline, and a path's is where it begins.
fn Element.center(self) -> Point {
  match @source.cut(' ').0 {
    "circle" => Point { x: @number("cx"), y: @number("cy") }
    "rect" => Point {
      x: @number("x") + @number("width") / 2,
      y: @number("y") + @number("height") / 2,
    }
    "text" => Point { x: @number("x"), y: @number("y") - 6 }
    else => point(@get("d")[1..].cut('c').0)
  }
}

fn point(text: Str) -> Point {
  [x, y] = text.words().filter_map(word => word.to_int()) else panic("not a point")
  Point { x, y }
}

fn Element.points(self) -> List<Point> {
  if @get("d").is_empty() { [] } else { @get("d")[1..].split('L').map(point) }
}

fn Drawing.new(night: Replay) -> Drawing {
  elements = draw(night.tale).split('<').map(source => Element { source })
  texts = elements.filter(each => each.source.starts_with("text "))
  Drawing {
    avenues: night.atlas.avenues.map(name => labeled(texts, name).x),
    calles: night.atlas.calles.map(name => labeled(texts, name).y),
    elements,
  }
}

fn labeled(texts: [Element], words: Str) -> Point {
  [text] = texts.filter(each => each.words() == words) else panic("not labeled once")
  text.center()
}

fn Drawing.all(self, tag: Str) -> List<Element> {
  @elements.filter(each => each.source.starts_with("{tag} "))
}

fn Drawing.point_of(self, spot: Spot) -> Point { Point { x: @avenues[spot.x], y: @calles[spot.y] } }

const to_curb = 23  // From the middle of a street.

// The crossing that this point is in, if any.
fn Drawing.spot_at(self, at: Point) -> Spot? {
  Spot {
    x: try @avenues.find_where(x => (x - at.x).abs() <= to_curb),
    y: try @calles.find_where(y => (y - at.y).abs() <= to_curb),
  }
}

fn Drawing.is_on_block(self, at: Point, from: Spot, to: Spot) -> Bool {
  (a, b) = (@point_of(from), @point_of(to))
  min(a.x, b.x) - to_curb <= at.x <= max(a.x, b.x) + to_curb
    and min(a.y, b.y) - to_curb <= at.y <= max(a.y, b.y) + to_curb
}

fn Drawing.walks(self) -> List<Element> {
  @all("path").filter(path => path.get("stroke").starts_with("hsl("))
}

// The circles at a corner that no later one covers, from the largest inward.
fn Drawing.rings_at(self, spot: Spot) -> List<Element> {
  var rings = List<Element>()
  for circle in @all("circle").filter(each => each.center() == @point_of(spot)) {
    rings.retain(ring => ring.number("r") > circle.number("r") + circle.number("stroke-width"))
    rings.push(circle)
  }

  rings
}

// The text that's on top at a point.
fn Drawing.words_at(self, at: Point) -> Text? {
  @all("text").last_where(text => text.center() == at).map(text => text.words())
}

fn check_walk(drawing: Drawing, line: Element, paces: [Pace]) {
  points = line.points()
  corners = points.filter_map(at => drawing.spot_at(at))
  expect corners == paces.first_items(1).map(pace => pace.from) + paces.map(pace => pace.to)

  var corners_passed = 0
  for at in points {
    if drawing.spot_at(at) is not none {
      corners_passed += 1
    } else {
      expect drawing.is_on_block(at, paces[corners_passed - 1].from, paces[corners_passed - 1].to)
    }
  }
}

test "every walk is drawn through just its own corners, and keeps to the streets" (
  seed: Int,
  start: Start,
) {
  night = Replay(seed, start)
  drawing = Drawing(night)
  expect drawing.avenues.is_sorted() and drawing.calles.is_sorted()

  lines = drawing.walks()
  expect lines.size == night.stops.size + 1
  check_walk(drawing, lines[0], night.opening)
  for i, stop in night.stops { check_walk(drawing, lines[i + 1], stop.paces()) }
}

test "there's a wall on each side of every alley, and nowhere else" (seed: Int, start: Start) {
  night = Replay(seed, start)
  drawing = Drawing(night)
  walls = drawing.all("rect").filter(rect => rect.get("fill") == "#a5714f")
  expect walls.size == 2 * night.atlas.alleys.size
  for (from, to) in night.atlas.alleys {
    (a, b) = (drawing.point_of(from), drawing.point_of(to))
    [one, other] =
      walls.filter(wall => drawing.is_on_block(wall.center(), from, to)) else panic("not two walls")
    expect one.center() != other.center()
    expect one.center().x + other.center().x == a.x + b.x
    expect one.center().y + other.center().y == a.y + b.y
    expect [one, other].all(wall => (wall.number("width") > wall.number("height")) == (a.y == b.y))
  }
}

test "each balcony has its number, and the color of the walk that leaves it" (
  seed: Int,
  start: Start,
) {
  night = Replay(seed, start)
  drawing = Drawing(night)
  colors = drawing.walks().map(line => "{line.get("stroke")}")
  expect Set.of(colors).size == colors.size
  for stop in night.stops {
    numbers =
      List.filled_by(night.stops.size, i => i + 1).filter(n => night.stops[n - 1].home == stop.home)
    expect drawing.words_at(drawing.point_of(stop.home)) == numbers.map(n => "{n}").join(",")
    expect drawing.rings_at(stop.home).map(ring => "{ring.get("fill")}")
      == numbers.map(n => colors[n])
  }

  on_the_map = drawing.all("circle").filter(circle => drawing.spot_at(circle.center()) is not none)
  expect on_the_map.size == night.stops.size + 4
}

test "the landmarks and the heart are where the chronicle's map has them" (
  seed: Int,
  start: Start,
) {
  night = Replay(seed, start)
  drawing = Drawing(night)
  for sign in ["C", "+", "B", "D"] {
    spot = night.atlas.mark(sign)
    at = drawing.point_of(spot)
    if night.stops.all(stop => stop.home != spot) { expect drawing.words_at(at) == sign }

    // Its name is nearer to this corner than to any other.
    name = labeled(drawing.all("text"), reader.place_of(sign))
    expect 2 * max((name.x - at.x).abs(), (name.y - at.y).abs())
      < drawing.calles[1] - drawing.calles[0]
  }

  hearts = drawing.all("path").filter(path => path.get("fill") == "#ff4f81")
  expect hearts.filter_map(heart => drawing.spot_at(heart.center())) == [night.atlas.mark("*")]
}

test "the legend says when each balcony was reached, and whose it was" (seed: Int, start: Start) {
  night = Replay(seed, start)
  drawing = Drawing(night)
  colors = drawing.walks().map(line => "{line.get("stroke")}")
  badges = drawing.all("circle").filter(circle => drawing.spot_at(circle.center()) is none)
  expect badges.map(badge => "{badge.get("fill")}") == colors

  entries = drawing.all("text").filter(text => text.get("text-anchor") == "start").chunks(2).list()
  expect entries.size == night.stops.size + 2
  expect entries[0][0].words() == "{time(start)}  The napkin"
  for i, stop in night.stops {
    [title, note] = entries[i + 1] else panic("half an entry")
    badge = badges[i + 1].center()
    expect drawing.words_at(badge) == "{i + 1}" and (title.center().y - badge.y).abs() < 17
    expect title.words() == "{time(stop.arrived)}  {stop.resident.title}"
    expect note.words()
      == if stop.planted is none {
        audit.margin_note(stop.quirk)
      } else {
        "the guitarrón player speaks up"
      }
  }

  expect entries[entries.size - 1].map(text => text.words()) == [
    "{time(night.clock)}  {night.tale.commission.sweetheart.name}",
    if night.has_sweetheart() { "had the spare trumpet" } else { "was at home all along" },
  ]
}

test "night 6 has landmarks side by side at the edge of town, and their signs are apart" {
  texts = Drawing(Replay(6)).all("text")
  (church, bakery) = (labeled(texts, "church"), labeled(texts, "bakery"))
  expect (church.x - bakery.x).abs() >= 80 or (church.y - bakery.y).abs() >= 24
}

data Bounds { left: Int, top: Int, right: Int, bottom: Int }

fn Bounds.overlaps(self, other: Bounds) -> Bool {
  @left < other.right and other.left < @right and @top < other.bottom and other.top < @bottom
}

// A text's are a guess, which is on the wide side for a serif font.
fn Element.bounds(self) -> Bounds {
  Point { x, y } = @center()
  (across, down) = match @source.cut(' ').0 {
    "circle" => (2 * @number("r"), 2 * @number("r"))
    "rect" => (@number("width"), @number("height"))
    else => (@words().char_count() * @number("font-size") * 55 / 100, @number("font-size"))
  }

  start = match @get("text-anchor") {
    "start" => x
    "end" => x - across
    else => x - across / 2
  }

  Bounds { left: start, top: y - down / 2, right: start + across, bottom: y + down / 2 }
}

// The words that run off the page, or have a box, a circle or other words drawn over them.
fn Drawing.spoiled_words(self) -> List<Text> {
  [page, ..] = @all("svg") else panic("no picture")
  [_, _, page_width, page_height] =
    page.get("viewBox").words().filter_map(word => word.to_int()) else panic("no size")
  shapes = @elements
    .filter(each => each.source.cut(' ').0 is "text" | "rect" | "circle")[1..]
    .map(each => (each, each.bounds()))

  var spoiled = List<Text>()
  for i, (text, bounds) in shapes {
    if not text.source.starts_with("text ") { continue }
    covers = shapes[i + 1..].filter(((_, other)) => other.overlaps(bounds))

    // A corner's badge is meant to give way to a later one.
    if covers.any(((cover, _)) => cover.center() == text.center()) {
      if @spot_at(text.center()) is not none { continue }
    }

    is_on_page = 0 <= bounds.left
      and bounds.right <= page_width
      and 0 <= bounds.top
      and bounds.bottom <= page_height
    if not is_on_page or not covers.is_empty() { spoiled.push(text.words()) }
  }

  spoiled
}

test "every word on the map can be read" (seed: Int, start: Start) {
  expect Drawing(Replay(seed, start)).spoiled_words() == []
}

test "a balcony that's visited three times has three colors, and covers no word" {
  (seed, start) = each(replay.third_visits)
  night = Replay(seed, start)
  drawing = Drawing(night)
  expect night.stops.any(stop => drawing.rings_at(stop.home).size == 3)
  expect drawing.spoiled_words() == []
}
