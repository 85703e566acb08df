// Finds out which names lead to one pipe or file, however they're spelled.
import io

// Returns none if it can't tell. If that's an input, its producer reports why.
fn look_up(path: Path) -> io.Stat? {
  io.stat(path) catch _ { none }
}

// What one reader takes from a stream, no other gets.
fn is_stream(stat: io.Stat) -> Bool { stat.kind is :pipe | :socket | :char_device }

// Returns the inputs that need a producer, where none stands for standard input. A stream gets only
// one, since two would each read parts of its lines.
pub fn inputs_to_read(named: [Path?]) -> List<Path?> {
  var inputs = List<Path?>(), streams = Set<(Int, Int)>()
  for input in named {
    if look_up(input else "/dev/stdin") is some(stat) {
      if is_stream(stat) and not streams.add((stat.device, stat.inode)) { continue }
    }

    inputs.push(input)
  }

  inputs
}
