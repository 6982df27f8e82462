import ./ear { between, expect_clean, silence, strokes, volume }

test "midnight is twelve strokes" {
  var out = silence(6.0)
  midnight(edit out)
  expect strokes(out) == 12
  expect_clean(out)
}

// From the band alone to more than the whole town.
type Heads = Int where 5 <= it <= 120

pub fn stride(heads: Int, position: Int) -> List<F64> {
  var out = silence(0.5)
  block(edit out, heads, position)
  out
}

test "the feet grow louder with every head" (heads: Heads, position: u8) {
  fewer = stride(heads, position)
  expect volume(stride(heads + 1, Int(position) + 1)) > volume(fewer)
  expect_clean(fewer)
}

test "the band alone is one stamp of the boots, and slippers come after it" (position: u8) {
  (band, crowd) = (stride(5, position), stride(40, position))
  expect strokes(band) == 1
  expect volume(between(crowd, 0.2, 0.4)) > 5.0 * volume(between(band, 0.2, 0.4))
  expect volume(between(crowd, 0.0, 0.08)).is_near(volume(between(band, 0.0, 0.08)), 0.005)
}
