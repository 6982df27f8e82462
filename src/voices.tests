import ./ear { between, cents_off, expect_clean, pitch_of, silence, strength, volume }
import ./neighbors { Neighbor }

pub fn spoken_by(voice: Voice) -> List<F64> {
  var out = silence(1.0)
  speak(edit out, voice)
  out
}

fn someone_with(habit: Habit) -> Voice {
  :neighbor(Neighbor.all.first_where(each => each.habit == habit) else panic("nobody has it"))
}

test "everyone with a habit has the same phrase" {
  neighbor = each(Neighbor.all)
  samples = spoken_by(:neighbor(neighbor))
  expect samples == spoken_by(someone_with(neighbor.habit))
  expect_clean(samples)
}

test "no two habits sound alike, or have the same tune in another key" {
  sounds = Habit.all.map(habit => spoken_by(someone_with(habit)))
  for i, one in sounds {
    for other in sounds[..i] {
      product = List.filled_by(one.size, at => one[at] * other[at]).sum() / F64(one.size)
      expect product.abs() < 0.3 * volume(one) * volume(other)
    }
  }

  contours = Habit.all.map(habit => phrase(habit).map(each => each.1 - phrase(habit)[0].1))
  expect Set.of(contours).size == 7
}

test "the guitarrón player speaks up with a low G" {
  samples = spoken_by(:low_g)
  expect pitch_of(samples, 28, 72) == 43
  expect_clean(samples)
}

test "a crowd mutters all through a jam, on no one note" (position: u8) {
  var out = silence(2.0)
  mutter(edit out, position)
  for quarter in 0..7 {
    expect volume(between(out, 0.25 * F64(quarter), 0.25 * F64(quarter + 1))) > 0.02
  }

  expect strength(out, F64(pitch_of(out, 45, 72))) < 0.5 * volume(out)
  expect_clean(out)
}

test "the street's errors cancel" {
  var out = silence(4.2)
  sing(edit out, [Tone { start: 0.0, seconds: 4.0, pitch: 74.0, level: 1.0 }])
  expect cents_off(out, each(50, 62, 74)).abs() < 5.0
}
