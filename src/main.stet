import cli
import io
import ./chronicle
import ./story { Story }

// Tells of one night in the life of a superb mariachi band with terrible directions.
data Options {
  seed: Int?,      // which night to tell (default: any)
  out: cli.File?,  // save the chronicle here, and don't print it
}

Options is cli.Cli { seed as "-s --seed N", out as "-o --out FILE" }

fn main() -> u8 {
  options = cli.read<Options>("balcony") catch e { return cli.report(e) }
  tale = Story(options.seed else Random.below(1_000_000))
  io.save_or_print(options.out?.path(), add => add(chronicle.write(tale))) catch e {
    return io.report(1, "balcony: {e}")
  }

  0
}
