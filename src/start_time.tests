test "of all pairs of two digits, just the times from 10:00 to 11:59 are read" {
  for hour in 0..100 {
    for minute in 0..100 {
      start = StartTime.read("{hour.zero_pad(2)}:{minute.zero_pad(2)}")
      if (hour == 10 or hour == 11) and minute < 60 {
        expect start?.minute == 60 * (hour - 10) + minute
      } else {
        expect start is none
      }
    }
  }
}

test "no other way of writing a time is read" {
  text = each(
    "",
    "10",
    "1030",
    "10:",
    "10:5",
    "10:005",
    "010:05",
    "10:+5",
    "11:-1",
    "+10:30",
    "10.30",
    " 10:30",
    "10:30 ",
    "10:30\n",
    "10:30:00",
    "10:30pm",
    "１０:３０",
  )

  expect StartTime.read(text) is none
}
