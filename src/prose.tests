expect [0, 13, 20, 42, 99, 100, -1].map(number)
  == ["zero", "thirteen", "twenty", "forty-two", "ninety-nine", "100", "minus one"]

expect [0, 1, 2, -1].map(n => counted(n, "block"))
  == ["no blocks", "one block", "two blocks", "minus one block"]

expect [0, 119, 120, 185, 480].map(time) == ["10:00", "11:59", "12:00", "1:05", "6:00"]
expect capitalized("ésta") == "Ésta" and capitalized("") == ""
expect series(["a"]) == "a" and series(["a", "b", "c"]) == "a, b and c"

test "a paragraph is refilled by letters and not by bytes" {
  expect wrapped("ñoño\nñoño  ñoño", 9) == ["ñoño ñoño", "ñoño"]
}

test "no wording comes back until all have been used" (seed: Int) {
  var pen = Pen(seed)
  for _ in 0..2 {
    expect List.filled_by(4, _ => pen.pick("topic", [1, 2, 3, 4])).sorted() == [1, 2, 3, 4]
  }
}
