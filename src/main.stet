import cli
import io
import ./chronicle
import ./picture
import ./story { Story }

// Tells of one night in the life of a superb mariachi band with terrible directions.
data Options {
  seed: Int?,      // which night to tell (default: any)
  out: cli.File?,  // save the chronicle here, and don't print it
  map: cli.File?,  // also save a map of the night's walking here, as SVG
}

Options is cli.Cli {
  seed as "-s --seed N", out as "-o --out FILE", map as "-m --map FILE"
}

type MapWouldReplaceChronicle {}

// Whether the chronicle has gone to `map`, by --out or by a shell's redirection. Two names can only
// be compared once the file exists.
fn holds_chronicle(map: Path, out: Path?) -> Bool {
  if out is some(path) { return io.is_same_file(path, map) }
  io.stat(map)?.kind == :file and io.is_same_file("/dev/stdout", map)
}

fn tell(options: Options) {
  tale = Story(options.seed else Random.below(1_000_000))
  io.save_or_print(options.out?.path(), add => add(chronicle.write(tale)))

  map = options.map else return
  if holds_chronicle(map.path(), options.out?.path()) { fail MapWouldReplaceChronicle {} }
  io.save_or_print(map.path(), add => add(picture.draw(tale)))
}

fn main() -> u8 {
  options = cli.read<Options>("balcony") catch e { return cli.report(e) }
  tell(options) catch e {
    return match e {
      io.Error(reason) => io.report(1, "balcony: {reason}")
      MapWouldReplaceChronicle(_) => {
        io.report(2, "balcony: --map names the chronicle's file, so only the chronicle was saved")
      }
    }
  }

  0
}
