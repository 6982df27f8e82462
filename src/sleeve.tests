import ./cues { of_seed }

// The owner's own track lists, each in a file that's named for its seed.
const sleeves = embed "sleeves/"

pub fn expected(seed: Int) -> Text {
  (_, bytes) = sleeves.first_where(((name, _)) => name == "{seed}.txt") else panic("no such sleeve")
  bytes.utf8_lossy()
}

test "the sleeve is worded and timed as the owner asked" {
  seed = each(1, 2, 55, 96, 139, 3831)
  expect write(of_seed(seed)) == expected(seed)
}

test timestamp {
  0    => "0:00.0"
  119  => "0:59.5"
  120  => "1:00.0"
  1201 => "10:00.5"
}
