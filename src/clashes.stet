// Keeps one part from replacing another. The rule is `Pair.is_clash`.
import file_details
import io
import ./outputs { Output, Part }

// The `later` part would replace the `earlier`, or be lost with the file that that replaced.
pub data Clash { earlier: Part, later: Part }

// `had_one_name` says how things stood before anything was saved.
data Pair { earlier: Output, later: Output, had_one_name: Bool }

// Two parts clash if they lead to one file when the later's turn comes, or did so by one name at
// the outset. Neither test is enough alone. A new file isn't there to compare until it's saved. And
// saving puts a new file in an old one's place, while a stream still leads to the old one.
fn Pair.is_clash(self) -> Bool { @had_one_name or is_one_file(@earlier.path(), @later.path()) }

// Whether both lead to one file that can be replaced, as a pipe or a device can't.
fn is_one_file(earlier: Path, later: Path) -> Bool {
  io.stat(later)?.kind == :file and io.is_same_file(earlier, later)
}

// Whether they also lead there by one name, and not by two hard links, which saving would separate.
fn is_one_name(earlier: Path, later: Path) -> Bool {
  is_one_file(earlier, later)
    and (file_details.metadata(later, follow: true)?.links == 1 or io.is_within(later, earlier))
}

// Watches every two of the outputs. It has to be made before anything is saved.
pub type Lookout { pairs: List<Pair> }

pub fn Lookout.new(outputs: [Output]) -> Lookout {
  var pairs = List<Pair>()
  for i, later in outputs {
    for earlier in outputs[..i] {
      // Any trouble is met again in its turn.
      had_one_name = is_one_name(earlier.path(), later.path()) catch _ { false }
      pairs.push(Pair { earlier, later, had_one_name })
    }
  }

  Lookout { pairs }
}

// The first clash that writing this part now would cause.
pub fn Lookout.clash_of(self, part: Part) -> Clash? {
  pair = try @pairs.first_where(each => each.later.part == part and each.is_clash())
  Clash { earlier: pair.earlier.part, later: part }
}
