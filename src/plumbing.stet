// Finds out which names lead to one pipe or file, however they're spelled.
import io

// The streams that the command writes to.
table Written | role: LogLine {
  output      | "the output"
  errors      | "standard error"
}

// An input leads to a file or a pipe that the command writes to.
pub type WouldReadBack { name: Text, stream: Written }

pub WouldReadBack is Shown {
  fn text(self) -> LogLine { "the input {@name} is also {@stream.role}" }
}

// Returns none if it can't tell. If that's an input, its producer reports why.
fn look_up(path: Path) -> io.Stat? {
  io.stat(path) catch _ { none }
}

// An input, and what it led to at the start. Standard input has no path.
pub data Input { path: Path?, stat: io.Stat? }

fn Input.at(path: Path?) -> Input { Input { path, stat: look_up(path else "/dev/stdin") } }

// Returns what the input leads to by now.
pub fn Input.stat_now(self) -> io.Stat? { io.stat(@path else "/dev/stdin") }

// What one reader takes from a stream, no other gets.
fn is_stream(stat: io.Stat) -> Bool { stat.kind is :pipe | :socket | :char_device }

// A terminal or a socket can be both read and written, since it doesn't give back what it's given.
fn reads_back(input: io.Stat, written: io.Stat?) -> Bool {
  input.kind is :file | :pipe and written is some(stat) and input.is_same_file(stat)
}

// Returns the inputs that need a producer, where none stands for standard input. A stream gets only
// one, since two would each read parts of its lines. Fails if messages or reports would be read
// back in.
pub fn inputs_to_read(named: [Path?]) -> List<Input> {
  output = look_up("/dev/stdout")
  errors = look_up("/dev/stderr")
  var inputs = List<Input>(), streams = Set<(Int, Int)>()
  for path in named {
    input = Input.at(path)
    if input.stat is some(stat) {
      if reads_back(stat, output) or reads_back(stat, errors) {
        // The shell has just emptied it, as in `*.log > merged.log`.
        if stat.kind is :file and stat.size == 0 { continue }
        stream = if reads_back(stat, output) { Written.output } else { :errors }
        fail WouldReadBack { name: path?.display() else "-", stream }
      }

      if is_stream(stat) and not streams.add((stat.device, stat.inode)) { continue }
    }

    inputs.push(input)
  }

  inputs
}

// Returns true if standard error leads to the same place as standard output, as after `2>&1`.
pub fn errors_share_output() -> Bool {
  look_up("/dev/stdout") is some(output)
    and look_up("/dev/stderr") is some(errors)
    and errors.is_same_file(output)
}

pub fn errors_may_stall() -> Bool { look_up("/dev/stderr") is some(errors) and is_stream(errors) }
