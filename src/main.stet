import cli
import io
import ./chronicle
import ./cues
import ./picture
import ./recording
import ./sleeve
import ./start_time { StartTime }
import ./story { Story }
import ./wav

// Tells of one night in the life of a superb mariachi band with terrible directions.
data Options {
  seed: Int?,         // which night to tell (default: any)
  start: StartTime?,  // when the band sets out, from 10:00 to 11:59 (default: 10:00)
  out: cli.File?,     // save the chronicle here, and don't print it
  map: cli.File?,     // also save a map of the night's walking here, as SVG
  record: cli.File?,  // also save a recording of the night here, as WAV
  sleeve: Bool,       // give the recording's track list in place of the chronicle
}

Options is cli.Cli {
  seed as "-s --seed N",
  start as "--start TIME",
  out as "-o --out FILE",
  map as "-m --map FILE",
  record as "--record FILE"
}

type Clash = map_on_text | record_on_text | record_on_map

// Whether the chronicle or sleeve has gone to `map`, by --out or by a shell's redirection. Two
// names can only be compared once the file exists.
fn holds_text(map: Path, out: Path?) -> Bool {
  if out is some(path) { return io.is_same_file(path, map) }
  io.stat(map)?.kind == :file and io.is_same_file("/dev/stdout", map)
}

// Whether saving to `record` would replace `other`. A pipe or a device can't be replaced.
fn would_replace(record: Path, other: Path) -> Bool {
  io.stat(record)?.kind == :file and io.is_same_file(other, record)
}

fn record_clash(options: Options) -> Clash? {
  record = (try options.record).path()
  if would_replace(record, options.out?.path() else "/dev/stdout") { return :record_on_text }
  if options.map is some(map) and would_replace(record, map.path()) { return :record_on_map }
  none
}

fn tell(options: Options) {
  // Saving puts a new file in an old one's place, after which a name such as /dev/stdout still
  // leads to the old one. So look before saving too. Any trouble is met again in its turn.
  clash_at_start = record_clash(options) catch _ { none }

  var tale = Story(options.seed else Random.below(1_000_000))
  if options.start is some(start) { tale = tale.starting_at(start.minute) }
  account = chronicle.compose(tale)
  heard = cues.of_night(tale, account.performances)
  text = if options.sleeve { sleeve.write(heard) } else { account.text }
  io.save_or_print(options.out?.path(), add => add(text))

  if options.map is some(map) {
    if holds_text(map.path(), options.out?.path()) { fail Clash.map_on_text }
    io.save_or_print(map.path(), add => add(picture.draw(tale)))
  }

  record = options.record else return
  if (clash_at_start else record_clash(options)) is some(clash) { fail clash }
  io.save_or_print(record.path(), add => add(wav.encode(recording.make(heard))))
}

fn main() -> u8 {
  options = cli.read<Options>("balcony") catch e { return cli.report(e) }
  text = if options.sleeve { "sleeve" } else { "chronicle" }
  tell(options) catch e {
    return match e {
      io.Error(reason) => io.report(1, "balcony: {reason}")
      Clash(:map_on_text) => {
        io.report(2, "balcony: --map names the {text}'s file, so only the {text} was saved")
      }
      Clash(:record_on_text) => {
        io.report(2, "balcony: --record names the {text}'s file, so the recording wasn't saved")
      }
      Clash(:record_on_map) => {
        io.report(2, "balcony: --record names the map's file, so the recording wasn't saved")
      }
    }
  }

  0
}
