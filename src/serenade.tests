// Holds what's said under a wrong balcony against what the band played there.
import ./arrangement { part }
import ./chapters { on_one_line, scene_in }
import ./chronicle
import ./instruments { Note }
import ./neighbors { Neighbor }
import ./night { Start }
import ./replay { Replay }
import ./tune { Rhythm }

// Words for what a listener could check. A scene may only use one as part of a Report.
const musical_words = """
  waltz polka corrido son bolero ranchera huapango tango march lullaby rhythm beat beats tempo
  chorus refrain verse verses bar bars chord chords note notes major minor harmony unison solo
  gentle gently soft softly softer quietly loud loudly louder slow slowly slower fast faster briskly
  violin violins trumpet vihuela played playing
  """

// All that may be said of the music, apart from the touches, which touches.tests listens for.
table Report   | cue: Str {
  waltz        | "waltz"
  second_verse | "the second verse"
  harmony      | "about the harmony"
  loud         | "just as loud then"  // Of the musicians as babies, so no track can deny it.
  low_g        | "I played a low G"   // It comes after the song, and is a cue of its own.
}

// The guitarrón has one note to a bar, and the vihuela has the second and third beats. A bar lasts
// between one second and two, and nobody lingers in the first three.
fn is_in_three(notes: [Note]) -> Bool {
  bass = part(notes, :guitarron)
  [0, 1, 2].all(bar => {
    beat = (bass[bar + 1].start - bass[bar].start) / 3.0
    3.0 * beat > 1.0 and [1.0, 2.0].all(count => {
      part(notes, :vihuela).any(note => note.start.is_near(bass[bar].start + count * beat, 0.001))
    })
  })
}

fn Report.is_true(self, played: Performance) -> Bool {
  notes = arrangement.serenade(played)
  match self {
    :waltz => is_in_three(notes)
    :second_verse => played.song.tune.bars.size >= 8
    :harmony => part(notes, :second_violin).any(second => {
      part(notes, :first_violin)
        .any(first => { first.start == second.start and first.pitch != second.pitch })
    })
    :loud | :low_g => true
  }
}

fn words_in(text: Str) -> List<Text> {
  breaks = ascii_set(" \n.,:;?!\"()")
  text.lower_ascii().split_in(breaks).filter(word => not word.is_empty()).map(word => "{word}")
}

// Describes whatever is said of a serenade that's false of its track, or that nothing checks.
fn misreports(night: Replay) -> List<Text> {
  musical = Set.of(words_in(musical_words))
  var faults = List<Text>()
  for index, played in chronicle.compose(night.tale).performances {
    place = "night {night.tale.seed}, balcony {index + 1}"
    var rest = scene_in(night.stops[index].chapter).replace(played.touch.remark, "")
    for report in Report.all {
      if rest.contains(report.cue) and not report.is_true(played) {
        faults.push("{place}: {report} is false")
      }

      rest = rest.replace(report.cue, "")
    }

    faults += words_in(rest)
      .filter(word => musical.has(word))
      .map(word => "{place}: {word} is unchecked")
  }

  faults
}

test "whatever anyone says of a serenade is true of its track" (seed: Int, start: Start) {
  expect misreports(Replay(seed, start)) == []
}

test "every neighbor weeps truthfully at a song in every rhythm" {
  var wept = Set<(Neighbor, Rhythm)>(), faults = List<Text>()
  for seed in 0..150 {
    night = Replay(seed)
    faults += misreports(night)
    for index, played in chronicle.compose(night.tale).performances {
      visit = night.tale.night.visits[index]
      if visit.found is not :already_serenaded {
        wept.add((visit.neighbor, played.song.tune.rhythm))
      }
    }
  }

  expect faults == []
  expect wept.size == Neighbor.all.size * Rhythm.all.size
}

test "the waltzes are played in three, whatever the touch, and no other song is" {
  played = Performance { song: each(repertoire), touch: each(Touch.all) }
  expect is_in_three(arrangement.serenade(played)) == (played.song.tune.rhythm is :waltz)
}

test "nobody takes a chorus gently for Don Aurelio, whose track is like any other" {
  scene = on_one_line(Replay(9).stops[3].chapter)
  expect scene.contains("a mouthful of pins") and not scene.contains("chorus gently")
}

test "the dancing teacher doesn't call a song in two a waltz" {
  scene = on_one_line(Replay(0).stops[4].chapter)
  expect scene.contains("\"The Horse Knows the Way\"") and scene.contains("standing on her")
  expect not scene.contains("waltz")
}

test "she still knows a waltz when she hears one" {
  scene = on_one_line(Replay(11).stops[4].chapter)
  expect scene.contains("\"Moon, Mind Your Business\"") and scene.contains("the first waltz")
}
