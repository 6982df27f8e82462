import cli
import file_changes
import file_details
import io
import ./chronicle
import ./cues
import ./picture
import ./recording
import ./sleeve
import ./start_time { StartTime }
import ./story { Story }
import ./wav

// Tells of one night in the life of a superb mariachi band with terrible directions.
data Options {
  seed: Int?,         // which night to tell (default: any)
  start: StartTime?,  // when the band sets out, from 10:00 to 11:59 (default: 10:00)
  out: cli.File?,     // save the chronicle here, and don't print it
  map: cli.File?,     // also save a map of the night's walking here, as SVG
  record: cli.File?,  // also save a recording of the night here, as WAV
  sleeve: Bool,       // give the recording's track list in place of the chronicle
}

Options is cli.Cli {
  seed as "-s --seed N",
  start as "--start TIME",
  out as "-o --out FILE",
  map as "-m --map FILE",
  record as "--record FILE"
}

type Part = text | map | recording

// One thing to be written. With no file, it's printed.
data Output { part: Part, file: Path? }

// The `later` part would replace the `earlier`, or be lost with the file that that replaced.
data Clash { earlier: Part, later: Part }

// What was asked for, in the order that it's written.
fn Options.outputs(self) -> List<Output> {
  var outputs: List<Output> = [Output { part: :text, file: @out?.path() }]
  if @map is some(map) { outputs.push(Output { part: :map, file: map.path() }) }
  if @record is some(record) {
    outputs.push(Output { part: :recording, file: record.path() })
  }

  outputs
}

fn Output.path(self) -> Path { @file else "/dev/stdout" }

// Whether both lead to one file that can be replaced, as a pipe or a device can't.
fn is_one_file(earlier: Path, later: Path) -> Bool {
  io.stat(later)?.kind == :file and io.is_same_file(earlier, later)
}

// Whether they also lead there by one name, and not by two hard links, which saving would separate.
fn is_one_name(earlier: Path, later: Path) -> Bool {
  is_one_file(earlier, later)
    and (file_details.metadata(later, follow: true)?.links == 1 or io.is_within(later, earlier))
}

// Saving puts a new file in an old one's place, after which a name such as /dev/stdout still leads
// to the old one. So these clashes only show before anything is saved.
fn foresee_clashes(outputs: [Output]) -> List<Clash> {
  var clashes = List<Clash>()
  for i, later in outputs {
    for earlier in outputs[..i] {
      // Any trouble is met again in its turn.
      is_clash = is_one_name(earlier.path(), later.path()) catch _ { false }
      if is_clash {
        clashes.push(Clash { earlier: earlier.part, later: later.part })
      }
    }
  }

  clashes
}

// The next of the `later` parts that goes to this named pipe, if it is one. Standard output needs
// no help to stay open.
fn next_in_pipe(path: Path, later: [Output]) -> Part? {
  if io.stat(path)?.kind != :pipe or io.is_same_file(path, "/dev/stdout") { return none }
  later.first_where(each => io.is_same_file(path, each.path()) catch _ { false })?.part
}

// A named pipe's reader leaves when it's closed. So one that has more to come is kept in
// `open_pipes`, under the part that it's waiting for.
fn write(output: Output, contents: [u8], later: [Output], edit open_pipes: Map<Part, io.File>) {
  path = output.file else return io.save_or_print(none, add => add(contents))
  next = next_in_pipe(path, later)
  if next is none and not open_pipes.has(output.part) {
    return io.save_or_print(path, add => add(contents))
  }

  pipe = open_pipes.swap_remove(output.part) else file_changes.create(path)
  pipe.add(contents)
  if next is some(part) { open_pipes[part] = pipe }
}

fn tell(options: Options) {
  var tale = Story(options.seed else Random.below(1_000_000))
  if options.start is some(start) { tale = tale.starting_at(start.minute) }
  account = chronicle.compose(tale)
  heard = cues.of_night(tale, account.performances)

  outputs = options.outputs()
  foreseen = foresee_clashes(outputs)
  var open_pipes = Map<Part, io.File>()
  for i, output in outputs {
    // A file that's new can only be compared once it has been saved.
    for earlier in outputs[..i] {
      clash = Clash { earlier: earlier.part, later: output.part }
      if foreseen.has(clash) or is_one_file(earlier.path(), output.path()) { fail clash }
    }

    contents = match output.part {
      :text => (if options.sleeve { sleeve.write(heard) } else { account.text }).into_bytes()
      :map => picture.draw(tale).into_bytes()
      :recording => wav.encode(recording.make(heard))
    }

    write(output, contents, outputs[i + 1..], edit open_pipes)
  }
}

fn main() -> u8 {
  options = cli.read<Options>("balcony") catch e { return cli.report(e) }
  text = if options.sleeve { "sleeve" } else { "chronicle" }
  tell(options) catch e {
    return match e {
      io.Error(reason) => io.report(1, "balcony: {reason}")
      Clash(Clash { later: :map, .. }) => {
        io.report(2, "balcony: --map names the {text}'s file, so only the {text} was saved")
      }
      Clash(Clash { earlier: :text, .. }) => {
        io.report(2, "balcony: --record names the {text}'s file, so the recording wasn't saved")
      }
      Clash(_) => {
        io.report(2, "balcony: --record names the map's file, so the recording wasn't saved")
      }
    }
  }

  0
}
