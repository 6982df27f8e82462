import ./tune { Bar }

fn degrees(bars: [Bar]) -> List<Int> { bars.flat_map(bar => bar.melody.map(note => note.degree)) }

test "every title can be known by its first two bars, in any key" {
  songs = repertoire + love_songs
  openings = songs.map(song => song.tune.bars[..2].map(bar => bar.melody))
  expect songs.size == 20 and Set.of(openings).size == 20
}

test "every tune keeps to its chords, rests after each line, and comes home" {
  bars = each(repertoire + love_songs).tune.bars
  for i, bar in bars {
    is_rest = i % 4 == 3 or i == bars.size - 1
    expect (bar.melody.size == 1) == is_rest

    // At least a third of each bar is on the chord, and so all of a long note.
    on_chord = bar.melody.sum(note => if bar.chord.has(note.degree) { note.steps } else { 0 })
    expect 3 * on_chord >= bar.melody.sum(note => note.steps)
  }

  expect bars.last_items(2).map(bar => bar.chord) == [:dominant, :tonic]
  expect degrees(bars).last() == 0
  expect Set.of(bars.map(bar => bar.chord)).size >= 2
}

test "a serenade has ten bars and climbs highest in its second line, and a client's song has eighteen" {
  for song in repertoire {
    bars = song.tune.bars
    expect bars.size == 10 and degrees(bars[4..8]).max() == degrees(bars).max()
  }

  expect love_songs.all(song => song.tune.bars.size == 18)
}
