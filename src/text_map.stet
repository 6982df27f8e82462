// Draws the town in plain characters, for the top of the chronicle.
import unicode
import ./directions { Landmark }
import ./streets { Corner }
import ./town { Town, boundary }

const margin = 12  // The characters to the left of the first avenue.
const block_width = 11

pub table symbol(landmark: Landmark) -> Str {
  :cantina => "C"
  :church  => "+"
  :bakery  => "B"
  :dentist => "D"
}

type Canvas { rows: List<List<Char>> = [] }

fn Canvas.write(edit self, x: Int, y: Int, text: Str) {
  @rows.grow_to(y + 1, [])
  for i, letter in text.char_list() {
    @rows[y].grow_to(x + i + 1, ' ')
    @rows[y][x + i] = letter
  }
}

fn Canvas.center(edit self, x: Int, y: Int, text: Str) {
  @write(x - unicode.display_width(text) / 2, y, text)
}

fn x_of(corner: Corner) -> Int { margin + corner.column * block_width }
fn y_of(corner: Corner) -> Int { 1 + corner.row * 3 }

pub fn draw(town: Town) -> Text {
  var canvas = Canvas {}
  for corner in streets.all_corners() {
    x = x_of(corner)
    y = y_of(corner)
    if corner.row == 0 { canvas.center(x, 0, town.avenues[corner.column]) }
    if corner.column == 0 { canvas.write(1, y, town.calles[corner.row]) }
    canvas.write(x, y, "o")

    if corner.ahead(:east, 1) is some(next) {
      paving = if town.alley_between(corner, next) is none { "-" } else { "." }
      canvas.write(x + 1, y, paving.repeat(block_width - 1))
    }

    if corner.ahead(:south, 1) is some(next) {
      paving = if town.alley_between(corner, next) is none { "|" } else { ":" }
      for line in y + 1..y_of(next) { canvas.write(x, line, paving) }
    }
  }

  for landmark in Landmark.all {
    site = town.site_of(landmark)
    canvas.center(x_of(site), y_of(site), "[{symbol(landmark)}]")
  }

  canvas.center(x_of(town.address), y_of(town.address), "[*]")
  grid = canvas.rows.map(row => Text.from_chars(row)).join("\n")
  """
    {grid}

      [C] the cantina   [+] the church   [*] the right balcony
      [B] the bakery    [D] the dentist's, where the bakery used to be
      Dotted blocks are alleys. North is up, toward {boundary(:north)}.
    """
}
