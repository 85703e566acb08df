// Gives the lines of a standard input whose every read has to be checked.
import io
import ../plumbing { Input }
import ../ring { Message }
import ./packets { Packets }
import ./rest_of_file { RestOfFile }
import ./splitter { Splitter }

type Source = file(RestOfFile) | socket(Packets)

pub type CheckedStdin {
  source: Source,
  buffer: List<u8>,
  lines: Splitter = Splitter(),
  has_ended: Bool = false,
}

pub fn CheckedStdin.of_file(input: Input, opened: io.Stat) -> CheckedStdin {
  source = Source.file(RestOfFile(input, opened.size))
  CheckedStdin { source, buffer: List.filled(rest_of_file.buffer_size, 0) }
}

pub fn CheckedStdin.of_packets(opened: io.Stat) -> CheckedStdin {
  source = Source.socket(Packets(opened.inode))
  CheckedStdin { source, buffer: List.filled(packets.buffer_size, 0) }
}

// Returns the next line without its line feed, or none at the end.
pub fn CheckedStdin.next(edit self) -> Message? {
  while not @lines.has_line() and not @has_ended {
    count = match edit @source {
      :file(file) => file.read(edit @buffer)
      :socket(socket) => socket.read(edit @buffer)
    }

    @lines.add(@buffer[..count])
    @has_ended = count == 0
    if @has_ended { @lines.finish() }
  }

  @lines.take_line()
}
