// Holds what the ending says against a replay of the night.
import ./audit { meant_at }
import ./chapters { on_one_line, paragraphs_in }
import ./night { Start }
import ./replay { Replay }

fn last_scene(night: Replay) -> Text { on_one_line(night.chapters.right_balcony) }

fn check_arrival(night: Replay) {
  scene = last_scene(night)
  stop = night.stops[night.stops.size - 1]
  is_aided = stop.planted is not none
  is_as_meant = stop.followed == meant_at(stop)

  // Nobody could fault directions that go forward all the way, and waste no block.
  legs = stop.first + stop.second
  are_good = stop.followed.first >= 0
    and stop.followed.second >= 0
    and legs.all(pace => pace.wall is none)
    and legs.size == night.atlas.mark(stop.followed.sign).blocks_to(night.here)

  expect scene.contains("It came out exactly") == is_aided
  expect scene.contains("by the shortest way") == (is_as_meant and not is_aided)
  expect scene.contains("Those directions were wrong") == not are_good
  expect scene.contains("nothing the matter with them") == (are_good and not is_as_meant)
}

fn check_figures(night: Replay) {
  scene = last_scene(night)
  spare = 8 * 60 - 5 - night.clock
  expect scene.contains("{capitalized(number(night.stops.size))} rehearsals")
  expect scene.contains("The sun came up on the last chord") == (spare == 0)

  // A night that had to be rescued was never an easy one, however early it ends.
  was_easy = spare >= 60 and night.stops.all(stop => stop.planted is none)
  expect scene.contains("with {counted(spare, "minute")} of night to spare")
    == (spare > 0 and not was_easy)
  expect scene.contains("so much night in hand") == was_easy
  expect scene.contains("an empty bed") == night.has_sweetheart()
  if night.has_sweetheart() { return }

  minutes = night.clock - night.start
  over = if minutes % 60 == 0 { "" } else { "over " }
  expect scene.contains("{capitalized(number(night.heads() - 5))} people in slippers")
  expect scene.contains("on our feet for {over}{number(minutes / 60)} hours")
}

// Whether one paragraph of the story so far has all of these.
fn was_told(night: Replay, phrases: [Str]) -> Bool {
  night.stops.any(stop => {
    paragraphs_in(stop.chapter).any(paragraph => phrases.all(phrase => paragraph.contains(phrase)))
  })
}

fn check_reconciliation(night: Replay) {
  (_, some(peace)) = last_scene(night).cut_text("In the general emotion ") else panic("no grudges")
  (one, some(rest)) = peace.cut_text(" embraced ") else panic("no embrace")
  (other, some(cause)) = rest.cut_text(", and no more will be said about ") else panic("no cause")
  expect was_told(night, [one, other, cause.cut('.').0])
}

fn check_ending(night: Replay) {
  check_arrival(night)
  check_figures(night)
  check_reconciliation(night)
}

test "the ending says how the band got there, and when, and who made peace" (
  seed: Int,
  start: Start,
) {
  check_ending(Replay(seed, start))
}

test "a night may end on the hour, on the last chord, or by good directions that nobody meant" {
  (seed, phrase) = each(
    (253, "on our feet for seven hours"),
    (14, "The sun came up on the last chord"),
    (1216, "nothing the matter with them"),
  )

  night = Replay(seed)
  expect last_scene(night).contains(phrase)
  check_ending(night)
}

test "on night 63 the next balcony was within reach, and the night was still nearly lost" {
  night = Replay(63)
  rescue = on_one_line(night.stops[7].chapter)
  expect rescue.contains("Forgive me") and not rescue.contains("not enough night left for it")
  expect not last_scene(night).contains("talk of our having hurried")
}
