import cli
import io
import ./chronicle
import ./clashes { Clash }
import ./cues
import ./outputs { Output }
import ./picture
import ./recording
import ./sleeve
import ./start_time { StartTime }
import ./story { Story }
import ./wav

// Tells of one night in the life of a superb mariachi band with terrible directions.
data Options {
  seed: Int?,         // which night to tell (default: any)
  start: StartTime?,  // when the band sets out, from 10:00 to 11:59 (default: 10:00)
  out: cli.File?,     // save the chronicle here, and don't print it
  map: cli.File?,     // also save a map of the night's walking here, as SVG
  record: cli.File?,  // also save a recording of the night here, as WAV
  sleeve: Bool,       // give the recording's track list in place of the chronicle
}

Options is cli.Cli {
  seed as "-s --seed N",
  start as "--start TIME",
  out as "-o --out FILE",
  map as "-m --map FILE",
  record as "--record FILE"
}

// What was asked for, in the order that it's written.
fn Options.wanted(self) -> List<Output> {
  var wanted: List<Output> = [Output { part: :text, file: @out?.path() }]
  if @map is some(map) { wanted.push(Output { part: :map, file: map.path() }) }
  if @record is some(record) {
    wanted.push(Output { part: :recording, file: record.path() })
  }

  wanted
}

fn tell(options: Options) {
  var tale = Story(options.seed else Random.below(1_000_000))
  if options.start is some(start) { tale = tale.starting_at(start.minute) }
  account = chronicle.compose(tale)
  heard = cues.of_night(tale, account.performances)

  outputs.write_all(options.wanted(), part => match part {
    :text => (if options.sleeve { sleeve.write(heard) } else { account.text }).into_bytes()
    :map => picture.draw(tale).into_bytes()
    :recording => wav.encode(recording.make(heard))
  })
}

fn refusal(clash: Clash, options: Options) -> LogLine {
  kept = match clash.earlier {
    :text => if options.sleeve { "sleeve" } else { "chronicle" }
    :map => "map"
    :recording => panic("the recording is written last")
  }

  match clash.later {
    :text => panic("the text is written first")
    :map => "--map names the {kept}'s file, so only the {kept} was saved"
    :recording => "--record names the {kept}'s file, so the recording wasn't saved"
  }
}

fn main() -> u8 {
  options = cli.read<Options>("balcony") catch e { return cli.report(e) }
  tell(options) catch e {
    return match e {
      io.Error(reason) => io.report(1, "balcony: {reason}")
      Clash(clash) => io.report(2, "balcony: {refusal(clash, options)}")
    }
  }

  0
}
