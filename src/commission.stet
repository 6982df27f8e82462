// Who hired whom to sing what to whom. None of this affects where the band goes.
import random
import ./neighbors { Pronoun }
import ./songbook { Song, love_songs }

pub data Character { name: Text, pronoun: Pronoun }

pub data Commission {
  band: Text,
  client: Text,
  excuse: Text,  // Why the client isn't coming along.
  sweetheart: Character,
  mark: Text,  // How the sweetheart can be recognized.
  spill: Text,
  song: Song,
}

const bands: List<Text> = [
  "Los Infalibles",
  "Estrella del Norte",
  "Los Puntuales",
  "Rosa de los Vientos",
  "Camino Real",
  "Brújula de Oro",
]

const clients: List<Text> = [
  "Anselmo, the pharmacist's assistant",
  "Joaquín, who winds the town clock",
  "Marisol, the stationmaster's daughter",
  "Teodoro, a beekeeper",
  "Inocencia, the librarian",
  "Wenceslao, who repairs umbrellas",
]

const excuses: List<Text> = [
  "was too nervous to stand, and proposed to wait under the table for news",
  "had tried saying it in person for six years, and had got as far as the weather",
  "could not come along, having fainted twice merely in placing the order",
  "was leaving on the morning train unless given a reason not to",
]

const sweethearts: List<Character> = [
  Character { name: "Rosalinda", pronoun: :she },
  Character { name: "Maricela", pronoun: :she },
  Character { name: "Azucena", pronoun: :she },
  Character { name: "Itzel", pronoun: :she },
  Character { name: "Graciela", pronoun: :she },
  Character { name: "Valentín", pronoun: :he },
  Character { name: "Leandro", pronoun: :he },
  Character { name: "Maximino", pronoun: :he },
]

const marks: List<Text> = [
  "a yellow scarf",
  "a pencil behind each ear",
  "spectacles mended with blue thread",
  "one white eyebrow",
  "green paint on one elbow",
  "a sprig of basil in the hair",
]

const spills: List<Text> = [
  "A pitcher of horchata was then set down on it, and not gently.",
  "Our client then thought of something else to say about love, and wept on it.",
  "The barman, who is thorough, then wiped the counter with it.",
  "We then drank to the success of the enterprise, and the napkin had most of mine.",
  "The cantina's roof leaks in only one place. I need not go on.",
]

fn one_of<T: Copy>(edit rng: random.Rng, options: [T]) -> T {
  rng.choice(options) else panic("there's always something to choose from")
}

pub fn invent(edit rng: random.Rng) -> Commission {
  Commission {
    band: "Mariachi {one_of(edit rng, bands)}",
    client: one_of(edit rng, clients),
    excuse: one_of(edit rng, excuses),
    sweetheart: one_of(edit rng, sweethearts),
    mark: one_of(edit rng, marks),
    spill: one_of(edit rng, spills),
    song: one_of(edit rng, love_songs),
  }
}
