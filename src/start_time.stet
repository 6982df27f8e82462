// The time that the band sets out, as it's written on the command line.
import ./night { Start }
import ./prose { time }

pub data StartTime { minute: Start }

pub StartTime is Shown {
  fn text(self) -> Text { time(@minute) }
}

pub StartTime is FromText {
  misfit = "must be a time from 10:00 to 11:59"

  fn read(text: Str) -> StartTime? {
    for minute in 0..night.midnight {
      if time(minute) == text { return StartTime { minute } }
    }

    none
  }
}
