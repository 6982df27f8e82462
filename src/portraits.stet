// What the chronicle says of each neighbor, and of each habit.
import ./directions { Habit }
import ./neighbors { Neighbor }
import ./tune { Rhythm }

// States exactly what a habit does, to follow "she" or "he". A reader's predictions rest on these.
pub table rule(habit: Habit) -> Str {
  :mirror      => "says left for right and right for left"
  :old_bakery  => "calls the dentist's the bakery, and takes anyone bound for the bakery to the dentist's"
  :about_face  => "sets off in exactly the opposite direction"
  :weathercock => "is a quarter turn out: east for north, south for east, and so on round"
  :transposer  => "gives both numbers faithfully, each in the other's place"
  :overshoot   => "adds one block after the turn"
  :shortcut    => "takes off one block before the turn"
}

pub data Portrait {
  tears: Text,    // Why the song went home. It has to be true whatever is played, and however.
  history: Text,  // How they came by their habit.
  motto: Text,    // What they say when they first correct someone, with no final punctuation.
}

// `rhythm` is that of the song that they've just heard, for whoever can tell.
pub fn of(neighbor: Neighbor, rhythm: Rhythm? = none) -> Portrait {
  match neighbor {
    :fulgencio => Portrait {
      tears: """
        He said that he had listened to other men's troubles for thirty years, and this was the
        first time that any of them had rhymed.
        """,
      history: "Don Fulgencio has conducted every conversation of his adult life in a mirror.",
      motto: "A little more off the other side",
    }
    :imelda => Portrait {
      tears: """
        She said that it was the first {if rhythm == :waltz { "waltz" } else { "tune" }} she had
        ever heard all the way through without somebody standing on her.
        """,
      history: """
        Maestra Imelda teaches facing the class, and has not used her own left since she was
        nineteen.
        """,
      motto: "The other foot, dear",
    }
    :baltasar => Portrait {
      tears: """
        He said that he had set ten thousand wedding announcements, and had never until now
        understood what they were about.
        """,
      history: """
        Señor Baltasar composes the weekly paper in lead, in reverse, and finds the printed copy
        hard going.
        """,
      motto: "You have it the wrong way round",
    }
    :chayo => Portrait {
      tears: """
        She said that her late husband had moved during the only picture she ever took of him, and
        that for three minutes he had come into focus.
        """,
      history: """
        Doña Chayo knows the town chiefly from her plates, which she holds up to the light by the
        wrong side.
        """,
      motto: "Not as I have it on the negative",
    }
    :ponce => Portrait {
      tears: """
        He held up one white glove to stop the tears, and they ignored him, as everybody does.
        """,
      history: """
        Sergeant Ponce has spent his career facing the oncoming traffic and, out of courtesy, using
        its point of view.
        """,
      motto: "Move along, the other side",
    }
    :evaristo => Portrait {
      tears: """
        He had wept professionally in eleven states, and was alarmed to find how different it feels.
        """,
      history: """
        Don Evaristo takes all his bearings from the stage, looking out, and regards the rest of us
        as the stalls.
        """,
      motto: "One exits on the other side",
    }
    :eufrosina => Portrait {
      tears: """
        She said that a boy had sung her that very song, and that she had told him to come back on
        Thursday, and that she would still be in on Thursday.
        """,
      history: """
        The bakery moved thirty-one years ago. Doña Eufrosina considers it too early to say whether
        this will last.
        """,
      motto: "I was buying bread before you had teeth",
    }
    :meliton => Portrait {
      tears: """
        The tears cut two clean tracks through the flour, and his neighbors saw for the first time
        what color he is.
        """,
      history: """
        Don Melitón's horse was never told that the bakery had moved, and he has not had the heart.
        The dentist has a great deal of flour.
        """,
      motto: "Ask the horse",
    }
    :socorro => Portrait {
      tears: """
        She said that we all looked thin, and that it was a beautiful song, and that she could not
        tell which was making her cry.
        """,
      history: """
        Tía Socorro goes every morning to where the bakery used to be, and waits her turn. She has
        no bread, and the finest teeth in the district.
        """,
      motto: "Listen to your aunt",
    }
    :bravo => Portrait {
      tears: """
        He asked that the record show that he had something in his eye, and then, on reflection,
        changed his plea.
        """,
      history: """
        Licenciado Bravo has been contesting the bakery's change of address for thirty-one years,
        and cannot be seen to recognize it.
        """,
      motto: "The matter is still before the court",
    }
    :nicanor => Portrait {
      tears: """
        He said that he had been to the other side of the river forty thousand times, and that she
        had never once been waiting there.
        """,
      history: """
        Don Nicanor rows, and has reached every place he ever went to by turning his back on it.
        """,
      motto: "You'll never get there by facing it",
    }
    :petra => Portrait {
      tears: """
        She said that it was lovelier than any love letter in town, and that she was in a position
        to know.
        """,
      history: """
        Doña Petra has dealt for so long in undeliverable mail that her first instinct with anything
        is to send it back the way it came.
        """,
      motto: "Return to sender",
    }
    :zamudio => Portrait {
      tears: """
        He rose to speak against the song, got as far as the second verse, and for the first time in
        his public life abstained.
        """,
      history: """
        Regidor Zamudio has opposed every direction that this town has ever taken, including his
        own.
        """,
      motto: "I must oppose the motion",
    }
    :herminia => Portrait {
      tears: """
        She said that nobody had ever before asked her for anything nicely, and she blew her nose
        like a barge.
        """,
      history: """
        Doña Herminia has learned that the only way to get a mule to go north is to insist on south,
        and she sees no reason to treat people differently.
        """,
      motto: "That's just what they want you to think",
    }
    :casimiro => Portrait {
      tears: """
        He said that he had been promised something of the kind in the next life, and had not
        expected to get it in his nightshirt.
        """,
      history: """
        Don Casimiro goes by the church weathercock, whose N was knocked round to the west by a
        festival rocket. He does not feel that it is his place to question it.
        """,
      motto: "That is not the teaching of the weathercock",
    }
    :ulloa => Portrait {
      tears: "He blamed the spray. We are six hundred kilometers from the sea.",
      history: """
        Captain Ulloa steers by a fine brass compass, which he keeps in the same pocket as a magnet
        of sentimental value.
        """,
      motto: "Hard over, helmsman",
    }
    :robles => Portrait {
      tears: """
        She said that she had measured every inch of this town and had not known that there was room
        in it for a thing like that.
        """,
      history: """
        Ingeniera Robles drew the official map, which would only fit on her wall sideways. She has
        since come to feel that the error is the town's.
        """,
      motto: "Not according to the survey",
    }
    :zoraida => Portrait {
      tears: """
        She said that she had foreseen five dark strangers, but that nothing had been said about the
        harmony.
        """,
      history: """
        Madame Zoraida has cast every horoscope in town by the Pole Star, which is in fact the lamp
        on a distillery, due west.
        """,
      motto: "The heavens suggest otherwise",
    }
    :fortunata => Portrait {
      tears: """
        She said that she had sold the winning ticket twice, and had always wondered how it felt
        when it was your own door they came to.
        """,
      history: """
        Doña Fortunata once missed the grand prize by holding 47 when they drew 74, and has been
        determined ever since not to be caught that way again.
        """,
      motto: "Good numbers, but try them the other way",
    }
    :ibarra => Portrait {
      tears: """
        He said that he had gone over his life several times and it had always balanced, and that he
        saw now that he had left something out.
        """,
      history: """
        Señor Ibarra keeps his books by double entry, and cannot see two figures without posting
        each to the opposite column.
        """,
      motto: "It comes to the same total",
    }
    :quiroga => Portrait {
      tears: """
        She took her own pulse, diagnosed the second verse, and said that there was nothing to be
        done.
        """,
      history: """
        Doctora Quiroga prescribes two pills every eight hours, or eight every two. Her patients are
        very hardy.
        """,
      motto: "I am adjusting the dose",
    }
    :pilar => Portrait {
      tears: """
        She said that she had heard a great many people say such things, but never on her own line.
        """,
      history: """
        Señorita Pilar has been connecting callers for 12 to 21 since the exchange opened. Three
        marriages have come of it.
        """,
      motto: "One moment, I'm reconnecting you",
    }
    :aurelio => Portrait {
      tears: """
        He wept through a mouthful of pins, which is dangerous, and afterward we had him count them.
        """,
      history: """
        Don Aurelio has never finished anything without leaving a little at the bottom to let down
        later.
        """,
      motto: "You'll grow into it",
    }
    :chonita => Portrait {
      tears: """
        She said that it was like the first mango of the year, and threw down five, and then a
        sixth.
        """,
      history: """
        Doña Chonita has never in her life handed over what was asked for without dropping in one
        more at the end.
        """,
      motto: "And one more, because it is you",
    }
    :lalo => Portrait {
      tears: "He was so overcome that he reached back into the bedroom and turned off the meter.",
      history: "Güero Lalo is paid by the block, and it no longer takes any conscious effort.",
      motto: "It's a little farther than that, chief",
    }
    :tiburcio => Portrait {
      tears: """
        He said that it reminded him of the one that got away, and it was some time before we
        understood that she was called Dolores.
        """,
      history: """
        Don Tiburcio begins every story truthfully, but his hands drift apart toward the end.
        """,
      motto: "It was longer than that",
    }
    :montano => Portrait {
      tears: """
        She described herself as lightly weathered, with running water, and then could not go on.
        """,
      history: """
        Señora Montaño has never listed a property that was not a block closer than it is.
        """,
      motto: "It's really just steps away",
    }
    :abundio => Portrait {
      tears: """
        He said that he had handled a great many hearts, and had always assumed that the songs were
        exaggerating.
        """,
      history: """
        Don Abundio's kilo is known throughout the region, and he measures distance on the same
        scale.
        """,
      motto: "Let me just trim that for you",
    }
    :cifuentes => Portrait {
      tears: """
        He said that nobody had ever come to his house voluntarily, and asked if he might have a
        receipt.
        """,
      history: """
        Señor Cifuentes cannot let any sum pass through his hands without withholding something at
        the source.
        """,
      motto: "Less deductions",
    }
    :remedios => Portrait {
      tears: """
        She had delivered three of the five of us, and said that we had all been just as loud then,
        but that this was much better.
        """,
      history: """
        Doña Remedios has found that people do better if they are told that they are nearly there.
        """,
      motto: "Nearly there, my love",
    }
  }
}
