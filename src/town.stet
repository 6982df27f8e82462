// One invented town: its streets, landmarks and alleys, and who lives on each corner.
import random
import ./directions { Landmark }
import ./neighbors { Neighbor }
import ./streets { Corner, Heading, column_count, row_count }

const alley_count = 7

// A narrow block. `from` is its northern or western end.
pub data Alley { name: Text, from: Corner, to: Corner }

// The band begins at the top of the right avenue, which has to be the wrong balcony.
pub type Address = Corner where it.row > 0

pub data Town {
  name: Text,
  avenues: List<Text>,      // These run north and south, one to a column.
  calles: List<Text>,       // These run east and west, one to a row.
  address: Address,         // The sweetheart's corner.
  landmarks: List<Corner>,  // In the order of `Landmark.all`.
  alleys: List<Alley>,
  neighbors: List<Neighbor>,  // One to a corner. Whoever is drawn for the address isn't used.
}

pub fn Town.site_of(self, landmark: Landmark) -> Corner { @landmarks[Int(landmark)] }

pub fn Town.landmark_at(self, corner: Corner) -> Landmark? {
  Landmark.all.filter(landmark => @site_of(landmark) == corner).first()
}

pub fn Town.neighbor_at(self, corner: Corner) -> Neighbor {
  require corner != @address

  @neighbors[corner.index()]
}

pub fn Town.alley_between(self, one: Corner, other: Corner) -> Alley? {
  @alleys.first_where(alley => [one, other].has(alley.from) and [one, other].has(alley.to))
}

pub fn Town.corner_name(self, corner: Corner) -> Text {
  "{@avenues[corner.column]} and {@calles[corner.row]}"
}

// What stops the streets on each side of town.
pub table boundary(side: Heading) -> Str {
  :north => "the cemetery"
  :east  => "the railway"
  :south => "the river"
  :west  => "the agave fields"
}

const saints: List<Text> = [
  "San Telmo", "Santa Brígida", "San Pascual", "Santa Rita", "San Cosme", "Santa Úrsula",
  "San Dimas", "Santa Inés", "San Cleto",
]

const epithets: List<Text> = [
  "de las Vueltas", "del Desvío", "de los Rodeos", "del Extravío", "de Más Allá", "de Casi Llegar",
  "de la Otra Esquina", "de Aquí Nomás",
]

// The map has room for nine letters.
const avenue_names: List<Text> = [
  "Olvido", "Esperanza", "Paciencia", "Porvenir", "Amargura", "Desengaño", "Consuelo", "Progreso",
  "Soledad", "Concordia", "Reforma", "Victoria",
]

const calle_names: List<Text> = [
  "Naranjos", "Palomas", "Faroles", "Geranios", "Gallos", "Limones", "Nogales", "Grillos",
  "Jazmines", "Cántaros", "Higueras",
]

const alley_names: List<Text> = [
  "Elbow Alley",
  "Thin Man's Alley",
  "the Alley of the Kiss",
  "Pardon-Me Passage",
  "the Needle's Eye",
  "Stuck Bishop Alley",
  "One Donkey Lane",
  "the Corset",
  "After-You Alley",
  "Wardrobe Lane",
  "the Alley of the Held Breath",
]

// Every block in town, by its two ends.
fn all_blocks() -> List<(Corner, Corner)> {
  var blocks = List<(Corner, Corner)>()
  for from in streets.all_corners() {
    for heading in [Heading.east, Heading.south] {
      if from.ahead(heading, 1) is some(to) { blocks.push((from, to)) }
    }
  }

  blocks
}

pub fn invent(edit rng: random.Rng) -> Town {
  address = Corner { column: rng.below(column_count), row: rng.between(1, row_count - 1) }

  // No landmark is on either of the sweetheart's streets, so the right directions have a turn.
  sites = streets.all_corners()
    .filter(site => { site.column != address.column and site.row != address.row })

  names = rng.sample(alley_names, alley_count)
  var alleys = List<Alley>()
  for i, (from, to) in rng.sample(all_blocks(), alley_count) {
    alleys.push(Alley { name: names[i], from, to })
  }

  Town {
    name: "{saints[rng.below(saints.size)]} {epithets[rng.below(epithets.size)]}",
    avenues: rng.sample(avenue_names, column_count),
    calles: rng.sample(calle_names, row_count),
    address,
    landmarks: rng.sample(sites, Landmark.all.size),
    alleys,
    neighbors: rng.sample(Neighbor.all, column_count * row_count),
  }
}
