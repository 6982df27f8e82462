import unicode
import ./chapters { Chapters, on_one_line, song_title_in, time_and_place }
import ./ledger
import ./neighbors
import ./night { Start }
import ./portraits

test "every line fits the page, with no stray spaces" (seed: Int, start: Start) {
  for line in compose(Story(seed).starting_at(start)).text.lines() {
    expect unicode.display_width(line) <= prose.page_width
    expect line == line.trim_end()
  }
}

test "the napkin keeps the right avenue" (seed: Int, start: Start) {
  tale = Story(seed).starting_at(start)
  avenue = tale.town.avenues[tale.town.address.column]
  expect compose(tale).text.contains("Avenida {avenue}, at the corner of ~")
}

test "each wrong balcony has its tears and its habit, and no song is played twice" (
  seed: Int,
  start: Start,
) {
  tale = Story(seed).starting_at(start)
  Chronicle { text, performances } = compose(tale)
  printed = Chapters(text)
  var songs = Set<Text>()
  for index, visit in tale.night.visits {
    chapter = on_one_line(printed.wrong_balconies[index])
    tears = if visit.found is :already_serenaded {
      "{visit.neighbor.title} wept again"
    } else {
      on_one_line(portraits.of(visit.neighbor, performances[index].song.tune.rhythm).tears)
    }

    expect chapter.contains(tears) and chapter.contains(portraits.rule(visit.neighbor.habit))
    song = song_title_in(printed.wrong_balconies[index])
    expect not songs.has(song)
    songs.add(song)
  }
}

test "each resident gives directions aloud, and comes down with their household" (
  seed: Int,
  start: Start,
) {
  tale = Story(seed).starting_at(start)
  printed = Chapters(compose(tale).text)
  for index, visit in tale.night.visits {
    chapter = on_one_line(printed.wrong_balconies[index])
    said = visit.said
    expect chapter.contains("From the {ledger.place_name(said.from)}, ")
    expect chapter.contains(
      "{prose.counted(said.first, "block")} {said.heading.name}, turn {said.turn.name}"
    )
    expect chapter.contains("Forgive me") == (visit.planted is not none)
    if visit.found is :in_bed {
      expect chapter.contains(neighbors.company(visit.neighbor).who)
    }
  }
}

test "everyone who's woken by a jam is seen to join, on that walk" (seed: Int, start: Start) {
  tale = Story(seed).starting_at(start)
  printed = Chapters(compose(tale).text)
  for index, visit in tale.night.visits {
    chapter = on_one_line(printed.wrong_balconies[index]).lower_ascii()
    for jam in visit.steps.filter_map(step => step.jam) {
      expect chapter.contains(jam.alley.name.lower_ascii())
      for each in jam.woken {
        expect chapter.contains("{each.title}, {each.trade} (with".lower_ascii())
      }
    }
  }
}

test "midnight strikes once, and the trumpet changes hands only if the sweetheart came" (
  seed: Int,
  start: Start,
) {
  tale = Story(seed).starting_at(start)
  text = on_one_line(compose(tale).text)
  expect text.count("The church struck midnight") == 1
  expect text.contains("I handed over the spare trumpet") == tale.night.crowd.has(:sweetheart)
}

test "the client's song is sung once, at the right balcony" (seed: Int, start: Start) {
  tale = Story(seed).starting_at(start)
  printed = Chapters(compose(tale).text)
  last_scene = printed.right_balcony
  expect time_and_place(last_scene).ends_with(tale.town.corner_name(tale.town.address))
  for line in tale.commission.song.lines {
    expect last_scene.contains(line) and printed.all().count(chapter => chapter.contains(line)) == 1
  }

  expect last_scene.contains("\"Yes?\" said the person") == tale.night.crowd.has(:sweetheart)
}

test "the roll names everyone once, and adds up" (seed: Int, start: Start) {
  tale = Story(seed).starting_at(start)
  printed = Chapters(compose(tale).text)
  rows = printed.roll_rows()
  story_so_far = on_one_line(printed.before_roll().join(" "))
  for neighbor in neighbors.Neighbor.all {
    times_listed = rows.count(row => row.contains(neighbor.title))
    expect times_listed == if story_so_far.contains(neighbor.title) { 1 } else { 0 }
  }

  expect rows.any(row => row.contains(tale.commission.sweetheart.name))
    == story_so_far.contains("I handed over the spare trumpet")
  heads = rows[1..].map(row => row.cut_last(' ').1?.to_int() else panic("no count"))
  expect heads[..heads.size - 1].sum() == heads[heads.size - 1]
}

test "each performance is the one that its chapter tells of" (seed: Int, start: Start) {
  tale = Story(seed).starting_at(start)
  Chronicle { text, performances } = compose(tale)
  printed = Chapters(text)
  expect performances.size == tale.night.visits.size
  for index, played in performances {
    expect on_one_line(printed.wrong_balconies[index])
      .contains("{played.touch.remark} \"{played.song.title}\"")
  }
}

test "while the sweetheart stays in bed, each balcony gets the song that it got at ten" (
  seed: Int,
  start: Start,
) {
  early = Story(seed)
  late = early.starting_at(start)
  if early.night.crowd.has(:sweetheart) or late.night.crowd.has(:sweetheart) { return }
  expect compose(early).performances.starts_with(compose(late).performances)
}
