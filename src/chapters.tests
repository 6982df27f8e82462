// Takes a printed chronicle apart, for the other tests. It goes by the page alone, and uses none of
// the code that wrote it.

pub data Chapters {
  title: Text,
  napkin: Text,
  wrong_balconies: List<Text>,
  right_balcony: Text,
  roll: Text,
}

pub fn Chapters.new(text: Str) -> Chapters {
  all = text.split_text("\n\n\n").map(chapter => "{chapter}")
  [title, napkin, .., right_balcony, roll] = all else panic("too few chapters")
  Chapters { title, napkin, wrong_balconies: all[2..all.size - 2], right_balcony, roll }
}

pub fn Chapters.before_roll(self) -> List<Text> {
  [@title, @napkin].list() + @wrong_balconies + [@right_balcony]
}

pub fn Chapters.all(self) -> List<Text> { @before_roll() + [@roll] }

// The roll's table, from its column headings to its total.
pub fn Chapters.roll_rows(self) -> List<Text> {
  @roll.lines().filter(line => line.starts_with("  ")).map(on_one_line)
}

pub fn on_one_line(text: Str) -> Text { text.words().list().join(" ") }

pub fn after(text: Str, cue: Str) -> Str { text.cut_text(cue).1 else panic("a cue is missing") }

// The line below a chapter's heading, such as "10:00, at the cantina".
pub fn time_and_place(chapter: Str) -> Str { chapter.lines()[1] }

fn blocks_in(chapter: Str) -> List<Str> { chapter.split_text("\n\n") }

pub fn paragraphs_in(chapter: Str) -> List<Text> { blocks_in(chapter).map(on_one_line) }

fn is_song(block: Str) -> Bool { block.starts_with("      \"") }

// The title above a chapter's verse, in its quotes.
pub fn song_title_in(chapter: Str) -> Str {
  song = blocks_in(chapter).first_where(is_song) else panic("no song")
  song.cut('\n').0.trim()
}

// A wrong balcony's chapter is a scene, a ledger and a walk.
fn find_ledger(blocks: [Str]) -> Int {
  blocks.find_where(block => block.contains("  What was meant")) else panic("no ledger")
}

// Everything before the ledger, but for the song's own words.
pub fn scene_in(chapter: Str) -> Text {
  blocks = blocks_in(chapter)
  on_one_line(blocks[..find_ledger(blocks)].filter(block => not is_song(block)).join(" "))
}

// The ledger's rows, below its column headings.
pub fn ledger_in(chapter: Str) -> List<Text> {
  blocks = blocks_in(chapter)
  blocks[find_ledger(blocks)].lines()[1..].map(on_one_line)
}

// Everything after the ledger.
pub fn walk_in(chapter: Str) -> Text {
  blocks = blocks_in(chapter)
  on_one_line(blocks[find_ledger(blocks) + 1..].join(" "))
}
