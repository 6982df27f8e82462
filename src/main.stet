import cli
import io
import ./chronicle
import ./cues
import ./picture
import ./sleeve
import ./story { Story }

// Tells of one night in the life of a superb mariachi band with terrible directions.
data Options {
  seed: Int?,      // which night to tell (default: any)
  out: cli.File?,  // save the chronicle here, and don't print it
  map: cli.File?,  // also save a map of the night's walking here, as SVG
  sleeve: Bool,    // give the recording's track list in place of the chronicle
}

Options is cli.Cli {
  seed as "-s --seed N", out as "-o --out FILE", map as "-m --map FILE"
}

type MapWouldReplaceText {}

// Whether the chronicle or sleeve has gone to `map`, by --out or by a shell's redirection. Two
// names can only be compared once the file exists.
fn holds_text(map: Path, out: Path?) -> Bool {
  if out is some(path) { return io.is_same_file(path, map) }
  io.stat(map)?.kind == :file and io.is_same_file("/dev/stdout", map)
}

fn tell(options: Options) {
  tale = Story(options.seed else Random.below(1_000_000))
  account = chronicle.compose(tale)
  heard = cues.of_night(tale, account.performances)
  text = if options.sleeve { sleeve.write(heard) } else { account.text }
  io.save_or_print(options.out?.path(), add => add(text))

  map = options.map else return
  if holds_text(map.path(), options.out?.path()) { fail MapWouldReplaceText {} }
  io.save_or_print(map.path(), add => add(picture.draw(tale)))
}

fn main() -> u8 {
  options = cli.read<Options>("balcony") catch e { return cli.report(e) }
  text = if options.sleeve { "sleeve" } else { "chronicle" }
  tell(options) catch e {
    return match e {
      io.Error(reason) => io.report(1, "balcony: {reason}")
      MapWouldReplaceText(_) => {
        io.report(2, "balcony: --map names the {text}'s file, so only the {text} was saved")
      }
    }
  }

  0
}
