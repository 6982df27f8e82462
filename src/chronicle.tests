import unicode
import ./ledger
import ./neighbors
import ./night { Start }
import ./portraits

test "every line fits the page, with no stray spaces" (seed: Int, start: Start) {
  for line in write(Story(seed).starting_at(start)).lines() {
    expect unicode.display_width(line) <= prose.page_width
    expect line == line.trim_end()
  }
}

test "the napkin keeps the right avenue" (seed: Int, start: Start) {
  tale = Story(seed).starting_at(start)
  avenue = tale.town.avenues[tale.town.address.column]
  expect write(tale).contains("Avenida {avenue}, at the corner of ~")
}

// Splits the chronicle at its headings. Part 0 is the title, and part 1 the napkin.
fn chapters(tale: Story) -> List<Text> { write(tale).split_text("\n\n\n").map(part => "{part}") }

fn on_one_line(text: Str) -> Text { text.words().list().join(" ") }

test "each wrong balcony has its tears and its habit, and no song is played twice" (
  seed: Int,
  start: Start,
) {
  tale = Story(seed).starting_at(start)
  parts = chapters(tale)
  performances = compose(tale).performances
  var songs = Set<Text>()
  for index, visit in tale.night.visits {
    chapter = on_one_line(parts[index + 2])
    tears = if visit.found is :already_serenaded {
      "{visit.neighbor.title} wept again"
    } else {
      on_one_line(portraits.of(visit.neighbor).tears_at(performances[index].song.tune.rhythm))
    }

    expect chapter.contains(tears) and chapter.contains(portraits.rule(visit.neighbor.habit))
    song = parts[index + 2].lines().first_where(line => line.starts_with("      \""))
      else panic("no song")
    expect not songs.has(song)
    songs.add(song)
  }
}

test "each resident gives directions aloud, and comes down with their household" (
  seed: Int,
  start: Start,
) {
  tale = Story(seed).starting_at(start)
  parts = chapters(tale)
  for index, visit in tale.night.visits {
    chapter = on_one_line(parts[index + 2])
    said = visit.said
    expect chapter.contains("From the {ledger.place_name(said.from)}, ")
    expect chapter.contains(
      "{prose.counted(said.first, "block")} {said.heading.name}, turn {said.turn.name}"
    )
    expect chapter.contains("Forgive me") == (visit.planted is not none)
    if visit.found is :in_bed {
      expect chapter.contains(neighbors.company(visit.neighbor).who)
    }
  }
}

test "everyone who's woken by a jam is seen to join, on that walk" (seed: Int, start: Start) {
  tale = Story(seed).starting_at(start)
  parts = chapters(tale)
  for index, visit in tale.night.visits {
    chapter = on_one_line(parts[index + 2]).lower_ascii()
    for jam in visit.steps.filter_map(step => step.jam) {
      expect chapter.contains(jam.alley.name.lower_ascii())
      for each in jam.woken {
        expect chapter.contains("{each.title}, {each.trade} (with".lower_ascii())
      }
    }
  }
}

test "midnight strikes once, and the trumpet changes hands only if the sweetheart came" (
  seed: Int,
  start: Start,
) {
  tale = Story(seed).starting_at(start)
  text = on_one_line(write(tale))
  expect text.count("The church struck midnight") == 1
  expect text.contains("I handed over the spare trumpet") == tale.night.crowd.has(:sweetheart)
}

test "the client's song is sung once, at the right balcony" (seed: Int, start: Start) {
  tale = Story(seed).starting_at(start)
  parts = chapters(tale)
  last_scene = parts[parts.size - 2]
  expect last_scene.lines()[1].ends_with(tale.town.corner_name(tale.town.address))
  for line in tale.commission.song.lines {
    expect last_scene.contains(line) and parts.count(part => part.contains(line)) == 1
  }

  expect last_scene.contains("\"Yes?\" said the person") == tale.night.crowd.has(:sweetheart)
}

test "the roll names everyone once, and adds up" (seed: Int, start: Start) {
  tale = Story(seed).starting_at(start)
  parts = chapters(tale)
  rows = parts[parts.size - 1].lines().filter(line => line.starts_with("  "))
  story_so_far = on_one_line(parts[..parts.size - 1].join(" "))
  for neighbor in neighbors.Neighbor.all {
    times_listed = rows.count(row => row.contains(neighbor.title))
    expect times_listed == if story_so_far.contains(neighbor.title) { 1 } else { 0 }
  }

  expect rows.any(row => row.contains(tale.commission.sweetheart.name))
    == story_so_far.contains("I handed over the spare trumpet")
  heads = rows[1..].map(row => row.last_bytes(3).trim().to_int() else panic("no count"))
  expect heads[..heads.size - 1].sum() == heads[heads.size - 1]
}

test "each performance is the one that its chapter tells of" (seed: Int, start: Start) {
  tale = Story(seed).starting_at(start)
  parts = chapters(tale)
  performances = compose(tale).performances
  expect performances.size == tale.night.visits.size
  for index, played in performances {
    expect on_one_line(parts[index + 2]).contains("{played.touch.remark} \"{played.song.title}\"")
  }
}

test "while the sweetheart stays in bed, each balcony gets the song that it got at ten" (
  seed: Int,
  start: Start,
) {
  early = Story(seed)
  late = early.starting_at(start)
  if early.night.crowd.has(:sweetheart) or late.night.crowd.has(:sweetheart) { return }
  expect compose(early).performances.starts_with(compose(late).performances)
}
