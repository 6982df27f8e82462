import ./cues { of_seed }

// The owner's own track lists, each in a file that's named for its seed, and its start if that's
// late.
const sleeves = embed "sleeves/"

pub fn expected(seed: Int, start: Str = "10:00") -> Text {
  file = if start == "10:00" { "{seed}.txt" } else { "{seed}-at-{start.replace(":", "")}.txt" }
  (_, bytes) = sleeves.first_where(((name, _)) => name == file) else panic("no such sleeve")
  bytes.utf8_lossy()
}

test "the sleeve is worded and timed as the owner asked" {
  seed = each(0, 1, 2, 9, 55, 63, 96, 139, 3831)
  expect write(of_seed(seed)) == expected(seed)
}

test timestamp {
  0    => "0:00.0"
  119  => "0:59.5"
  120  => "1:00.0"
  1201 => "10:00.5"
}
