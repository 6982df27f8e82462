// A town with its landmarks at the four outer corners, and no alleys.
pub fn plain_town() -> Town {
  Town {
    name: "San Test",
    avenues: ["A", "B", "C", "D", "E", "F"],
    calles: ["Uno", "Dos", "Tres", "Cuatro", "Cinco"],
    address: Corner { column: 2, row: 3 },
    landmarks: [
      Corner { column: 0, row: 0 },
      Corner { column: 5, row: 0 },
      Corner { column: 0, row: 4 },
      Corner { column: 5, row: 4 },
    ],
    alleys: [],
    neighbors: Neighbor.all.list(),
  }
}

pub fn invented(seed: Int) -> Town {
  var rng = random.new(seed)
  invent(edit rng)
}

test "every corner has a neighbor of its own" (seed: Int) {
  expect Set.of(invented(seed).neighbors).size == streets.all_corners().size
}

test "the landmarks are apart, and off the sweetheart's streets" (seed: Int) {
  town = invented(seed)
  expect town.address.row != 0
  for landmark in Landmark.all {
    site = town.site_of(landmark)
    expect town.landmark_at(site) == landmark
    expect site.column != town.address.column and site.row != town.address.row
  }
}

test "an alley is one block long, and is the same from either end" (seed: Int) {
  town = invented(seed)
  expect town.alleys.size == 7
  for alley in town.alleys {
    expect alley.from.blocks_to(alley.to) == 1
    expect town.alley_between(alley.from, alley.to) == alley
    expect town.alley_between(alley.to, alley.from) == alley
  }
}

test "a corner is named for its avenue and its calle" {
  expect plain_town().corner_name(Corner { column: 2, row: 3 }) == "C and Cuatro"
}
