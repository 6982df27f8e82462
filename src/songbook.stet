// The band's songs, words and tunes. Each line of a song comes to rest on a long note that another
// instrument can answer. Two more bars bring the tune home.
import ./tune { Tune, read }

pub data Song { title: Text, lines: List<Text>, tune: Tune }

pub const line_bars = 4

// The songs that bring a person to the window. They have two lines, and their highest note is in
// the second.
pub const repertoire: List<Song> = [
  Song {
    title: "Open, If Only an Inch",
    lines: [
      "I don't ask for the door, I don't ask for the key,",
      "only leave me the width of a sigh.",
    ],
    tune: read(:d, :waltz, """
      I g-C-D- | I E---DC | I E-D-C- | V D-----
      V b-D-F- | V A---GF | V F-E-D- | I E-----
      V G-F-b- | I C-----
      """),
  },
  Song {
    title: "The Ungrateful Dove",
    lines: [
      "I fed you all winter, my dove, from my hand,",
      "and you nest on the roof of my cousin.",
    ],
    tune: read(:a, :waltz, """
      I E--FE- | I C-g-C- | IV a--CF- | I E-----
      I7 E--FG- | IV A---F- | V D--EF- | I G-----
      V F-D-b- | I C-----
      """),
  },
  Song {
    title: "Four Walls and Your Absence",
    lines: ["I have set two cups on the table again,", "and I drink from them both, to be fair."],
    tune: read(:b_flat, :waltz, """
      I C-C-C- | vi C--ba- | ii D-D-C- | V b-----
      IV F-F-F- | I G---E- | II D--Ca- | V D-----
      V g-a-b- | I C-----
      """),
  },
  Song {
    title: "Lie to Me Slower",
    lines: [
      "I know that it's false that you love me, my own,",
      "but you say it too fast to enjoy.",
    ],
    tune: read(:c, :waltz, """
      I G---FE | V F---ED | I E---DC | V g-----
      I C-E-G- | ii A---FD | V b-D-F- | I E-----
      V D--ED- | I C-----
      """),
  },
  Song {
    title: "The Horse Knows the Way",
    lines: ["I swore that I'd never come back to your street,", "but nobody swore in the horse."],
    tune: read(:g, :corrido, """
      I g-CCC-E- | I G-E-C-E- | V D-DED-b- | V g-------
      V g-bbb-D- | IV F-A---F- | V G-F-E-D- | I E-------
      V DEF-a-b- | I C-------
      """),
  },
  Song {
    title: "Little Green Lime",
    lines: ["So small and so bitter, so hard to get at,", "and nothing tastes right without you."],
    tune: read(:d, :son, """
      I EEEE-C | V DDDD-b | I CDEG-E | V D-----
      IV FFFF-E | ii DEFA-- | V GFED-F | I E-----
      V DEDgab | I C-----
      """),
  },
  Song {
    title: "I Am Perfectly Well",
    lines: [
      "I have not thought of you once since the spring,",
      "as I tell the whole bar every night.",
    ],
    tune: read(:c, :corrido, """
      I C--CE-C- | IV a--aC-a- | I g-C-E-DC | V D-------
      I E--EG-E- | IV A---G-F- | I E-G-E-C- | V D-------
      V F-E-D-b- | I C-------
      """),
  },
  Song {
    title: "Moon, Mind Your Business",
    lines: ["Moon, you have seen me here seven nights running.", "Moon, have you nowhere to be?"],
    tune: read(:g, :waltz, """
      I G---E- | I C-DEFE | V D---b- | V g-----
      V F---D- | V B---AG | V F-GFED | I E-----
      V D-g-b- | I C-----
      """),
  },
  Song {
    title: "Bury Me Near the Bus Stop",
    lines: [
      "Lay me down where the six-fifteen passes, my friends,",
      "for she sometimes gets off with her shopping.",
    ],
    tune: read(:a, :corrido, """
      I E-D-C-g- | I e-g-C--- | V b-C-D-E- | V F-------
      V F-E-D-b- | I C-E-G--- | IV F-E-D-C- | I g-------
      V g-F-E-D- | I C-------
      """),
  },
  Song {
    title: "Your Mother Was Right",
    lines: ["She said I was idle, she said I was poor,", "she said I'd be back. Here I am."],
    tune: read(:b_flat, :son, """
      I C-gC-g | V D-gD-g | I E-DCDE | V D-----
      I E-CE-C | IV F-GA-- | V G-FD-b | I C-----
      V g--D-b | I C-----
      """),
  },
  Song {
    title: "The Well",
    lines: ["I let down my heart on a very long rope,", "and I'm listening still for the splash."],
    tune: read(:d, :waltz, """
      I G-E-C- | IV F-C-a- | I E-C-g- | V b-----
      V g-b-D- | IV A---F- | ii F-D-a- | I g-----
      V a-b-D- | I C-----
      """),
  },
  Song {
    title: "Half a Tortilla",
    lines: ["I had little enough, and I tore it in two,", "and I found I had more than before."],
    tune: read(:a, :son, """
      I gCEG-E | IV F-Ca-- | V gbDF-D | I E-----
      I7 gCEG-G | IV A--F-C | I E-CD-E | V D-----
      V FEDb-D | I C-----
      """),
  },
  Song {
    title: "Ashes of Tuesday",
    lines: [
      "You left on a Monday. I bore it quite well.",
      "It's the rest of the week that I mind.",
    ],
    tune: read(:c, :waltz, """
      I E--DC- | vi a---C- | IV F--EC- | I g-----
      ii D--EF- | IV A---G- | II F--ED- | V G-----
      V F--ED- | I C-----
      """),
  },
  Song {
    title: "Sleep, Then",
    lines: [
      "If you're dreaming of someone, dream on, I can wait,",
      "and I hope he is kind, and looks like me.",
    ],
    tune: read(:g, :son, """
      I E--g-E | I E--g-- | V F-ED-C | V b-----
      ii D--a-D | ii F--A-- | V G-Fb-D | I E-----
      V D--b-g | I C-----
      """),
  },
  Song {
    title: "The Swallow's Forwarding Address",
    lines: [
      "Every year she comes back to the very same eave.",
      "Who tells her? And would he tell me?",
    ],
    tune: read(:b_flat, :waltz, """
      I gCEGE- | IV F---a- | V gbDFD- | I E-----
      I CDEFG- | II A---D- | V GFEDCb | I C-----
      V DEF-b- | I C-----
      """),
  },
  Song {
    title: "Rain on the Other Roof",
    lines: [
      "It is raining on your house and raining on mine,",
      "so we still have that much in common.",
    ],
    tune: read(:d, :corrido, """
      I EgEgE-D- | vi C-a-a--- | ii FaFaF-E- | V D-------
      I GEGEG-C- | IV A---F-C- | V b-D-G-F- | I E-------
      V DgDgE-D- | I C-------
      """),
  },
]

// The client's song is one of these, and is saved for the right house. They have four lines, of
// which the last two are the refrain.
pub const love_songs: List<Song> = [
  Song {
    title: "The Long Way Round",
    lines: [
      "I have asked for you at every door,",
      "and been told, at every door, not here.",
      "There is no place left to be wrong any more,",
      "so I must, my love, be near.",
    ],
    tune: read(:d, :waltz, """
      I g-C-E- | I E--DC- | IV a-C-F- | I E-----
      V D--EF- | V F-E-D- | II C-a-C- | V D-----
      I G---E- | I7 C-E-G- | IV A---F- | I G-----
      ii F--ED- | I E-G-E- | V D--EF- | I E-----
      V G-F-D- | I C-----
      """),
  },
  Song {
    title: "Before the Roosters",
    lines: [
      "The moon has gone home, and the lamp's burning low,",
      "and I've worn through the soles of my pride.",
      "There is one thing on earth I am sure that I know,",
      "and it's sleeping just inside.",
    ],
    tune: read(:c, :son, """
      I C-CE-C | IV a-CF-C | I E-DC-a | I g-----
      I C-CE-G | vi E-DC-E | II D-Ca-C | V b-----
      I E--G-- | IV A-GF-A | I G-EC-E | V D-----
      I7 E--G-- | IV A-GF-D | V b-DG-F | I E-----
      V F-ED-b | I C-----
      """),
  },
  Song {
    title: "No Other Window",
    lines: [
      "There are other windows, I am told,",
      "and other hands that draw the blind.",
      "I have stood beneath them in the cold",
      "with no one else in mind.",
    ],
    tune: read(:a, :waltz, """
      I E---E- | V F-E-D- | I C---g- | IV a-----
      ii D---D- | I E-D-C- | II a-C-D- | V g-----
      I C--DE- | I G---G- | IV A-G-F- | I E-----
      IV F--GA- | I G-E-C- | ii D-F-A- | V G-----
      V F-E-D- | I C-----
      """),
  },
  Song {
    title: "What the Water Left",
    lines: [
      "I wrote you a letter, the rain read it first,",
      "and it carried away every line.",
      "So I've come with what's left, which is only a thirst,",
      "and your name, and a little of mine.",
    ],
    tune: read(:b_flat, :waltz, """
      I G-FEDC | V b---g- | V F-EDCb | I C-----
      vi a-C-E- | ii F---D- | II D-E-F- | V G-----
      IV A---A- | I G--EC- | V F--Db- | I E-----
      IV A--GF- | I G--FE- | V D-G-F- | I E-----
      V D--Cb- | I C-----
      """),
  },
]
