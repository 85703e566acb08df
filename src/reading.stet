// Reads an input line by line. An `io.Reader` does that for most inputs, but not for two kinds of
// standard input. It would miss a change in the size of a file that's partly read or writable, and
// its small reads would cut packets short.
import io
import system
import ./plumbing { Input }
import ./reading/checked_stdin { CheckedStdin }
import ./reading/faults { fail_if_shorter }
import ./reading/packets
import ./ring { Message }

pub type Lines = buffered(io.Reader, Input) | checked(CheckedStdin)

pub fn open(input: Input) -> Lines {
  claim before io.reader_or_stdin(path) { identical(path, input.path) }

  reader = io.reader_or_stdin(input.path)
  if input.path is none and input.stat is some(opened) {
    // A Reader that has a size stops at it, and notices if the file gets shorter. It has none if
    // the file is partly read or writable, since it then takes the file for a stream.
    if opened.kind is :file and reader.size() is none {
      return :checked(CheckedStdin.of_file(input, opened))
    }

    if opened.kind is :socket and packets.are_on_stdin() {
      return :checked(CheckedStdin.of_packets(opened))
    }
  }

  :buffered(reader, input)
}

// Returns the next line without its line feed, or none at the end. A failure drops an unfinished
// line.
pub fn Lines.next(edit self) -> Message? {
  // It passes on just what one read of a line gave.
  claim io.Reader.read_until.calls.size + CheckedStdin.next.calls.size == 1
  claim every io.Reader.read_until returned line { succeeds and result == line }
  claim every CheckedStdin.next returned line { succeeds and result == line }
  claim fails == (io.Reader.read_until failed _ or CheckedStdin.next failed _)
  claim before io.Reader.read_until(_, delimiter, max_bytes) {
    delimiter == '\n' and max_bytes == system.no_limit
  }

  match edit self {
    :checked(stdin) => stdin.next()
    :buffered(reader, input) => reader.read_until('\n') catch e {
      if e.reason is :busy { fail_if_shorter(input, e.path) }
      fail e
    }
  }
}
