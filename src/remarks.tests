// Holds each remark that states a fact against a replay of the night. A new remark of that kind
// needs a row here.
import ./audit { meant_at }
import ./chapters { on_one_line, paragraphs_in }
import ./march
import ./neighbors
import ./night { Start, left_to_the_helpers }
import ./prose { counted, number, time }
import ./reader { ways }
import ./replay { Replay, Stop, Turn }

// The remarks at a wrong balcony, each by some words that only it has.
table Remark       | cue: Str {
  ledger_explained | "I have since paced out"
  own_house        | "Nobody was home"
  encore           | "so much more the second time"
  fresh_directions | "fresh directions"
  further_encore   | "so much more every time"
  stale_directions | "had failed us already"
  good_walk        | "a good walk"
  led_back         | "lead us back"
  same_habit_like  | ", then, "
  same_habit_had   | "We already had"
  same_habit_as    | "Each thinks the other unreliable"
  same_habit_too   | "You will remember"
  one_helper       | "a throat was cleared"
  helper_count     | " helpers"
  not_standing     | "were not left standing"
  still_stood      | "they still stood"
  a_point_each     | "one small point each"
  nothing_new      | "we had not heard before"
  all_true         | "All were true to form"
  undid            | "happened to undo the damage"
  unsaid           | "the other unsays"
  contradicted     | "was accidentally right"
  cancel_out       | "cancel out."
  two_wrongs       | "Two wrongs do make a right"
  all_canceled     | "Every single error had met"
  all_erred        | "not one of our advisers"
  was_correct      | "in possession of the correct directions"
  right_a_moment   | "it was perfectly right"
  stayed_in_bed    | "stayed in bed"
  too_late         | "never be sung by dawn"
  unchanged        | "It came out unchanged"
  put_right        | "they put me right"
  same_thing       | "it came to the same thing"
  backward         | "that is to say backward"
  trumpet_seen     | "pare trumpet"
}

// Every turn at the directions, beginning with the resident's own slip.
fn Stop.turns(self) -> List<Turn> {
  slip = Turn { who: @resident.title, quirk: @quirk, before: meant_at(self), after: @said }
  [slip].list() + @amendments
}

fn Turn.touched(self) -> List<Int> {
  List.filled_by(5, i => i).filter(i => @before.cells()[i] != @after.cells()[i])
}

// Whether `mender` put back just what `culprit` had put wrong, with nobody touching it in between.
fn Stop.has_cancellation(self, culprit: Str, mender: Str) -> Bool {
  turns = @turns()
  meant = meant_at(self).cells()
  first = turns.find_where(turn => turn.who == culprit) else return false
  last = turns.find_where(turn => turn.who == mender) else return false
  touched = turns[first].touched()
  first < last
    and not touched.is_empty()
    and turns[last].touched() == touched
    and turns[first + 1..last].all(turn => turn.touched().all(i => not touched.has(i)))
    and touched.all(i => turns[first].before.cells()[i] == meant[i] == turns[last].after.cells()[i])
}

// The helpers who change something for the first time tonight.
fn debuts(night: Replay, index: Int) -> List<Turn> {
  earlier = night.stops[..index].flat_map(stop => stop.amendments)
  night.stops[index].amendments.filter(turn => {
    turn.before != turn.after
      and earlier.all(old_turn => old_turn.who != turn.who or old_turn.before == old_turn.after)
  })
}

// The neighbors who are named, in the order that they first come up.
fn named_in(text: Str) -> List<Text> {
  neighbors.Neighbor.all
    .map(each => "{each.title}")
    .filter(title => text.contains(title))
    .sorted_by(title => text.cut_text(title).0.size)
}

fn Remark.is_true(self, paragraph: Str, night: Replay, index: Int) -> Bool {
  stop = night.stops[index]
  earlier = night.stops[..index]
  visits_before = earlier.filter(each => each.home == stop.home)
  meant = meant_at(stop)
  names = named_in(paragraph)
  match self {
    :ledger_explained => index == 0
    :own_house => night.roll.any(joiner => {
      joiner.who == stop.resident.title
        and joiner.why == "a jam"
        and visits_before.is_empty()
        and paragraph.contains("{joiner.who}, who had been with us since {time(joiner.minute)},")
    })
    :encore => visits_before is [before]
      and before.said != stop.said
      and on_one_line(stop.chapter)
        .contains("been here at {time(before.arrived)}, and {stop.resident.title},")
    :fresh_directions => visits_before.all(before => before.said != stop.said)
    :further_encore => visits_before.size > 1
    :stale_directions => visits_before.any(before => before.said == stop.said)
    :good_walk | :led_back => not earlier[index - 1].paces().is_empty()
    :same_habit_like | :same_habit_had | :same_habit_as | :same_habit_too => {
      names.filter(name => name != stop.resident.title) is [other]
        and earlier.any(each => each.resident.title == other and each.quirk == stop.quirk)
    }
    :one_helper => stop.amendments.size == 1
    :helper_count => paragraph.contains(" {counted(stop.amendments.size, "helper")}")
    :not_standing => stop.followed != stop.said
    :still_stood => stop.followed == stop.said
    :a_point_each => stop.amendments.all(turn => turn.before != turn.after)
    :nothing_new => debuts(night, index).is_empty()
    :all_true => stop.amendments.size > 1
    :undid | :unsaid | :contradicted =>
      names is [mender, culprit] and stop.has_cancellation(culprit, mender)
    :cancel_out | :two_wrongs =>
      names is [culprit, mender] and stop.has_cancellation(culprit, mender)
    :all_canceled => stop.planted is none and stop.followed == meant
    :all_erred => stop.turns().all(turn => turn.before != turn.after)
    :was_correct | :right_a_moment | :stayed_in_bed => stop.followed != meant
      and night.atlas.destination(stop.followed) != night.atlas.mark("*")
      and stop.amendments.any(
        turn => names == [turn.who] and turn.before == meant and turn.after != meant
      )
    :too_late => stop.planted is not none
      and left_to_the_helpers(night.tale.town, night.tale.night.start).clock + 5 > 8 * 60
    :unchanged | :same_thing => stop.planted == meant
    :put_right => stop.planted != meant and stop.followed == meant
    :backward => paragraph.count(@cue)
      == [stop.followed.first, stop.followed.second].count(blocks => blocks < 0)
    :trumpet_seen => paragraph.starts_with("The church struck midnight")
      or (night.has_sweetheart() and stop.departed > 120)
  }
}

// Returns the remarks that were made, and describes those that were false.
fn judge(night: Replay) -> (Set<Remark>, List<Text>) {
  var made = Set<Remark>(), lies = List<Text>()
  for index, stop in night.stops {
    for paragraph in paragraphs_in(stop.chapter) {
      for remark in Remark.all.filter(each => paragraph.contains(each.cue)) {
        made.add(remark)
        if not remark.is_true(paragraph, night, index) {
          lies.push("night {night.tale.seed}, balcony {index + 1}: {remark}")
        }
      }
    }
  }

  (made, lies)
}

// Each of these once had a false remark.
const known_nights: List<Int> = [5, 11, 18, 21, 39, 55, 117, 410, 504, 3831]

test "no remark at a wrong balcony is false" (seed: Int, start: Start) {
  expect judge(Replay(seed, start)).1 == []
}

test "every remark is put to the test, so none has been reworded out of its check" {
  var made = Set<Remark>()
  at_ten: List<(Int, Start)> =
    (known_nights + List.filled_by(100, seed => seed)).map(seed => (seed, 0))
  for (seed, start) in at_ten + replay.third_visits {
    (remarks, lies) = judge(Replay(seed, start))
    expect lies == []
    made.add_all(remarks)
  }

  expect Remark.all.filter(remark => not made.has(remark)) == []
}

test "he gives dawn as his reason just when, left to the helpers, the song would miss it" (
  seed: Int,
  start: Start,
) {
  night = Replay(seed, start)
  is_in_danger = left_to_the_helpers(night.tale.town, start).clock + 5 > 8 * 60
  for index, stop in night.stops {
    chapter = on_one_line(stop.chapter)
    is_turning_point = is_in_danger and index == night.stops.size - 1
    expect chapter.contains("Forgive me") == is_turning_point
    expect chapter.contains("dawn") == is_turning_point
  }
}

fn deed(turn: Turn) -> Text {
  Turn { before, after, .. } = turn
  match turn.quirk {
    :sides => if before.turn == 1 { "made the right a left" } else { "made the left a right" }
    :bakery => if after.sign == "D" {
      "undertook to lead us to the bakery"
    } else {
      "had the dentist's struck out"
    }
    :opposite | :quarter => "{ways[before.way]} became {ways[after.way]}"
    :numbers => "the {number(before.first)} and the {number(before.second)} changed places"
    :more => "let out the last stretch from {number(before.second)} to {number(after.second)}."
    :less => "cut the first stretch from {number(before.first)} to {number(after.first)}."
  }
}

test "a helper's first correction is quoted, with what it did" (seed: Int, start: Start) {
  night = Replay(seed, start)
  for index, stop in night.stops {
    if stop.planted is not none { continue }
    chapter = on_one_line(stop.chapter)
    quoted = stop.amendments.filter(turn => chapter.contains(",\" said {turn.who}, and "))
    expect quoted == debuts(night, index)
    for turn in quoted { expect chapter.contains("said {turn.who}, and {deed(turn)}") }
  }
}

fn check_repeated_jams(night: Replay) {
  for stop in night.stops {
    var jammed = List<Text>()
    for sentence in march.sentences_of_walk(stop) {
      lower = sentence.lower_ascii()
      alley = night.tale.town.alleys.first_where(each => lower.contains(each.name.lower_ascii()))
        else continue
      is_told_as_repeat = [" again", "once more", "back into"].any(cue => lower.contains(cue))
      expect is_told_as_repeat == jammed.has(alley.name)
      jammed.push(alley.name)
    }
  }
}

test "a jam is told as a repeat only if it is one" (seed: Int, start: Start) {
  check_repeated_jams(Replay(seed, start))
}

test "night 18 jams three times in one alley" { check_repeated_jams(Replay(18)) }

test "nobody has a walk of no blocks, misses a house that's reached, or is several helpers" {
  (seed, balcony, phrase) = each(
    (3831, 10, "a good walk"),
    (3831, 10, "lead us back"),
    (117, 8, "this account would end here"),
    (55, 10, "in possession of the correct directions"),
    (11, 2, "All were true to form"),
  )

  expect not on_one_line(Replay(seed).stops[balcony - 1].chapter).contains(phrase)
}
