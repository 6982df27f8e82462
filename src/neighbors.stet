// The people who live behind the balconies. There's one for each corner of town.
import ./directions { Habit }

pub table Pronoun | they: Str | them: Str | their: Str {
  she             | "she"     | "her"     | "her"
  he              | "he"      | "him"     | "his"
}

pub table Neighbor | title: Str         | trade: Str               | pronoun: Pronoun | habit: Habit {
  fulgencio        | "Don Fulgencio"    | "the barber"             | :he              | :mirror
  imelda           | "Maestra Imelda"   | "the dancing teacher"    | :she             | :mirror
  baltasar         | "Señor Baltasar"   | "the typesetter"         | :he              | :mirror
  chayo            | "Doña Chayo"       | "the photographer"       | :she             | :mirror
  ponce            | "Sergeant Ponce"   | "the traffic policeman"  | :he              | :mirror
  evaristo         | "Don Evaristo"     | "the retired tragedian"  | :he              | :mirror
  eufrosina        | "Doña Eufrosina"   | "the oldest inhabitant"  | :she             | :old_bakery
  meliton          | "Don Melitón"      | "the flour carter"       | :he              | :old_bakery
  socorro          | "Tía Socorro"      | "everybody's aunt"       | :she             | :old_bakery
  bravo            | "Licenciado Bravo" | "the lawyer"             | :he              | :old_bakery
  nicanor          | "Don Nicanor"      | "the ferryman"           | :he              | :about_face
  petra            | "Doña Petra"       | "the postmistress"       | :she             | :about_face
  zamudio          | "Regidor Zamudio"  | "the town's opposition"  | :he              | :about_face
  herminia         | "Doña Herminia"    | "the mule driver"        | :she             | :about_face
  casimiro         | "Don Casimiro"     | "the sacristan"          | :he              | :weathercock
  ulloa            | "Captain Ulloa"    | "the retired mariner"    | :he              | :weathercock
  robles           | "Ingeniera Robles" | "the town surveyor"      | :she             | :weathercock
  zoraida          | "Madame Zoraida"   | "the astrologer"         | :she             | :weathercock
  fortunata        | "Doña Fortunata"   | "the lottery seller"     | :she             | :transposer
  ibarra           | "Señor Ibarra"     | "the bookkeeper"         | :he              | :transposer
  quiroga          | "Doctora Quiroga"  | "the physician"          | :she             | :transposer
  pilar            | "Señorita Pilar"   | "the telephone operator" | :she             | :transposer
  aurelio          | "Don Aurelio"      | "the tailor"             | :he              | :overshoot
  chonita          | "Doña Chonita"     | "the fruit seller"       | :she             | :overshoot
  lalo             | "Güero Lalo"       | "the taxi driver"        | :he              | :overshoot
  tiburcio         | "Don Tiburcio"     | "the angler"             | :he              | :overshoot
  montano          | "Señora Montaño"   | "the house agent"        | :she             | :shortcut
  abundio          | "Don Abundio"      | "the butcher"            | :he              | :shortcut
  cifuentes        | "Señor Cifuentes"  | "the tax collector"      | :he              | :shortcut
  remedios         | "Doña Remedios"    | "the midwife"            | :she             | :shortcut
}

// Who comes downstairs with a neighbor. `people` counts them, leaving out animals.
pub data Company { who: Text, people: CompanySize }
pub type CompanySize = Int where 0 <= it <= 4

pub table company(neighbor: Neighbor) -> Company {
  :fulgencio => Company { who: "his two apprentices", people: 2 }
  :imelda    => Company { who: "her pianist", people: 1 }
  :baltasar  => Company { who: "his wife, who proofreads him", people: 1 }
  :chayo     => Company { who: "three sons in order of height", people: 3 }
  :ponce     => Company { who: "his mother", people: 1 }
  :evaristo  => Company { who: "his understudy", people: 1 }
  :eufrosina => Company { who: "two impatient heirs", people: 2 }
  :meliton   => Company { who: "a white dog, formerly brown", people: 0 }
  :socorro   => Company { who: "four nieces", people: 4 }
  :bravo     => Company { who: "two witnesses", people: 2 }
  :nicanor   => Company { who: "his wife and an oar", people: 1 }
  :petra     => Company { who: "a lodger nobody has signed for", people: 1 }
  :zamudio   => Company { who: "both of his voters", people: 2 }
  :herminia  => Company { who: "a mule named Prudencia", people: 0 }
  :casimiro  => Company { who: "two altar boys", people: 2 }
  :ulloa     => Company { who: "a parrot", people: 0 }
  :robles    => Company { who: "a husband, to hold the tape", people: 1 }
  :zoraida   => Company { who: "her twins", people: 2 }
  :fortunata => Company { who: "three brothers-in-law", people: 3 }
  :ibarra    => Company { who: "his two dependents", people: 2 }
  :quiroga   => Company { who: "a patient, much improved", people: 1 }
  :pilar     => Company { who: "two sisters, listening in", people: 2 }
  :aurelio   => Company { who: "a customer, still pinned", people: 1 }
  :chonita   => Company { who: "two grandchildren, and one extra", people: 3 }
  :lalo      => Company { who: "a fare from Tuesday", people: 1 }
  :tiburcio  => Company { who: "a cat who has heard it all", people: 0 }
  :montano   => Company { who: "a young couple, just looking", people: 2 }
  :abundio   => Company { who: "his wife and several hopeful dogs", people: 1 }
  :cifuentes => Company { who: "a goat, held against arrears", people: 0 }
  :remedios  => Company { who: "an expectant father", people: 1 }
}
