// The mechanics of writing: numbers, times, paragraphs, and not saying the same thing twice.
import random
import unicode
import unicode/wrapping

pub const page_width = 76

const small_numbers: List<Text> = [
  "zero", "one", "two", "three", "four", "five", "six", "seven", "eight", "nine", "ten", "eleven",
  "twelve", "thirteen", "fourteen", "fifteen", "sixteen", "seventeen", "eighteen", "nineteen",
]

const tens: List<Text> = [
  "twenty", "thirty", "forty", "fifty", "sixty", "seventy", "eighty", "ninety",
]

// Spells out a number of up to two digits.
pub fn number(n: Int) -> Text {
  if n <= -100 or n >= 100 { return "{n}" }
  if n < 0 { return "minus {number(-n)}" }
  if n < 20 { return small_numbers[n] }
  if n % 10 == 0 { tens[n / 10 - 2] } else { "{tens[n / 10 - 2]}-{small_numbers[n % 10]}" }
}

// "no blocks", "one block", "minus two blocks".
pub fn counted(n: Int, noun: Str) -> Text {
  amount = if n == 0 { "no" } else { number(n) }
  if n.abs() == 1 { "{amount} {noun}" } else { "{amount} {noun}s" }
}

// The time on the church clock, this many minutes after ten.
pub fn time(minute: Int) -> Text { "{(9 + minute / 60) % 12 + 1}:{(minute % 60).zero_pad(2)}" }

pub fn capitalized(text: Str) -> Text {
  first = text.first_chars(1)
  "{unicode.upper(first)}{text[first.size..]}"
}

// "a", "a and b", "a, b and c".
pub fn series(items: [Text]) -> Text {
  last = items.last() else return ""
  if items.size == 1 { last } else { "{items[..items.size - 1].join(", ")} and {last}" }
}

pub fn wrapped(text: Str, width: Int) -> List<Text> {
  wrapping.at_spaces(text.replace("\n", " "), F64(width), word => F64(unicode.display_width(word)))
}

pub type Pen {
  rng: random.Rng,
  unused: Map<Text, List<Int>> = Map(),  // For each topic, the wordings that are still fresh.
  blocks: List<Text> = [],
}

pub fn Pen.new(seed: Int) -> Pen { Pen { rng: random.stream(seed, 1) } }

// Chooses a wording, and doesn't use it again until the topic's others have had their turn. Each
// topic has to come with the same number of options every time.
pub fn Pen.pick<T: Copy>(edit self, topic: Str, options: [T]) -> T {
  require not options.is_empty()

  edit fresh = @unused.get_or_insert(topic, [])
  if fresh.is_empty() { fresh = List.filled_by(options.size, i => i) }
  options[fresh.swap_remove(@rng.below(fresh.size))]
}

// Adds lines exactly as they are.
pub fn Pen.verbatim(edit self, text: Str) { @blocks.push(text) }

// Adds a paragraph, refilling its lines. It adds nothing if there's nothing to say.
pub fn Pen.paragraph(edit self, text: Str) {
  if not text.is_blank() { @verbatim(wrapped(text, page_width).join("\n")) }
}

pub fn Pen.verse(edit self, lines: [Text]) {
  @verbatim(lines.map(line => "      {line}").join("\n"))
}

pub fn Pen.heading(edit self, title: Str, place: Str) {
  @verbatim("\n{unicode.upper(title)}\n{place}\n{"-".repeat(page_width)}")
}

pub fn Pen.text(self) -> Text { "{@blocks.join("\n\n")}\n" }
