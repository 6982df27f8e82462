// Writes the parts that were asked for, each to its own file, pipe or device.
import file_changes
import io
import ./clashes { Lookout }

pub type Part = text | map | recording

// One thing to be written. With no file, it's printed.
pub data Output { part: Part, file: Path? }

pub fn Output.path(self) -> Path { @file else "/dev/stdout" }

// Makes and writes each part in turn, and stops at the first clash or failure.
pub fn write_all(outputs: [Output], make: fn(Part) -> List<u8>) {
  lookout = Lookout(outputs)
  var open_pipes = Map<Part, io.File>()
  for i, output in outputs {
    if lookout.clash_of(output.part) is some(clash) { fail clash }
    write(output, make(output.part), outputs[i + 1..], edit open_pipes)
  }
}

// A named pipe's reader leaves when it's closed. So one that has more to come is kept in
// `open_pipes`, under the part that it's waiting for.
fn write(output: Output, contents: [u8], later: [Output], edit open_pipes: Map<Part, io.File>) {
  path = output.file else return io.save_or_print(none, add => add(contents))
  next = next_in_pipe(path, later)
  if next is none and not open_pipes.has(output.part) {
    return io.save_or_print(path, add => add(contents))
  }

  pipe = open_pipes.swap_remove(output.part) else file_changes.create(path)
  pipe.add(contents)
  if next is some(part) { open_pipes[part] = pipe }
}

// The next of the `later` parts that goes to this named pipe, if it is one. Standard output needs
// no help to stay open.
fn next_in_pipe(path: Path, later: [Output]) -> Part? {
  if io.stat(path)?.kind != :pipe or io.is_same_file(path, "/dev/stdout") { return none }
  later.first_where(each => io.is_same_file(path, each.path()) catch _ { false })?.part
}
