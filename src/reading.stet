// Reads an input line by line. An `io.Reader` does that for most inputs, but not for two kinds of
// standard input. It would miss a change in the size of a file that's partly read or writable, and
// its small reads would cut packets short.
import exec
import io
import system
import tasks
import ./plumbing { Input }
import ./ring { Message }

table Fault       | message: LogLine {
  shorter         | "the file got shorter while it was being read"
  no_offset       | "the system doesn't say how much of the file has been read"
  large_packet    | "a packet of 1 MiB or more can't be read whole"
  empty_packet    | "an empty packet ended it"
  dropped_packets | "the system dropped packets, so lines were lost or joined"
}

pub type BadInput { name: Text, fault: Fault }

pub BadInput is Shown {
  fn text(self) -> LogLine { "{@name}: {@fault.message}" }
}

const stdin_name = "standard input"

fn bad_stdin(fault: Fault) -> BadInput { BadInput { name: stdin_name, fault } }

// Call this when a file's bytes run out before its first size. That needn't be a fault: a file in
// /sys overstates its size, and an `io.Reader` fails in the same way if a read times out.
fn fail_if_shorter(input: Input, name: Str) {
  now = input.stat_now() catch _ { none }
  if now != input.stat { fail BadInput { name, fault: :shorter } }
}

// Returns how many bytes were read, which is 0 at the end of the input.
fn read_stdin(edit buffer: [u8]) -> Size {
  match Stdin.read_into(edit buffer) {
    :ok(count) => count
    :closed => 0
    :failed(reason) => fail io.Error { path: stdin_name, reason }
    :canceled => fail io.Error { path: stdin_name, reason: :canceled }
    :timed_out => fail io.Error { path: stdin_name, reason: :busy }
    :malformed => fail io.Error { path: stdin_name, reason: :other }
  }
}

// Returns where the next read of standard input will start. No port tells that.
fn stdin_offset() -> Int {
  for line in io.read_text("/proc/self/fdinfo/0").lines() {
    if line.strip_prefix("pos:")?.trim().to_int() is some(offset) { return offset }
  }

  fail bad_stdin(:no_offset)
}

// The file on standard input, from where it stood at the start to where it ended then.
type RestOfFile { input: Input, first_size: Int, offset: Int }

fn RestOfFile.read(edit self, edit buffer: [u8]) -> Size {
  // A file in /proc has a size of 0 whatever it holds. An empty one that has grown doesn't.
  if @first_size == 0 {
    count = read_stdin(edit buffer)
    return if @input.stat_now()?.size == 0 { count } else { 0 }
  }

  if @offset >= @first_size { return 0 }
  wanted = min(@first_size - @offset, buffer.size)
  count = read_stdin(edit buffer[..wanted])
  if count == 0 { fail_if_shorter(@input, stdin_name) }
  @offset += count
  count
}

// This is the most that one read can give. A read discards the part of a packet that doesn't fit.
const packet_buffer_size = 1 << 20

// A socket that gives one packet at each read.
type Packets { inode: Int, dropped_before: Int }

// Takes standard input to be a socket. Only one that carries a stream of bytes can be a connection.
pub fn has_packets() -> Bool {
  claim before Exec.standard_stream(stream) { stream == :input }

  Exec.standard_stream(:input) is :failed(:invalid)
}

// Returns how many packets a UDP socket has had no room for, or 0 if it's another kind.
fn dropped_by(inode: Int) -> Int {
  tables: List<Path> = ["/proc/self/net/udp", "/proc/self/net/udp6"]
  for path in tables {
    rows = io.read_text(path) catch io.Error { reason: :missing, .. } { continue }
    for row in rows.lines() {
      columns = row.words().list()
      if columns.get(9)?.to_int() == inode and columns.get(12)?.to_int() is some(count) {
        return count
      }
    }
  }

  0
}

// A read gives nothing both at the end and for an empty packet, but the end repeats at once and for
// ever. This many is far more than the usual buffer holds.
fn is_real_end(edit buffer: [u8]) -> Bool {
  for _ in 0..10_000 {
    if tasks.uncanceled(1s, () => Stdin.read_into(edit buffer)) is not :closed { return false }
  }

  true
}

fn Packets.read(self, edit buffer: [u8]) -> Size {
  count = read_stdin(edit buffer) catch e {
    // A UDP socket has no end but this. It would be too slow to look after each packet.
    if tasks.uncanceled(forever, () => dropped_by(@inode)) > @dropped_before {
      fail bad_stdin(:dropped_packets)
    }

    fail e
  }

  if count == buffer.size { fail bad_stdin(:large_packet) }
  if count == 0 and not is_real_end(edit buffer) { fail bad_stdin(:empty_packet) }
  count
}

// Puts lines together from bytes that may be split anywhere.
type Splitter { whole: Deque<Message> = Deque(), unfinished: Message = [] }

fn Splitter.add(edit self, bytes: [u8]) {
  var rest = bytes
  while rest.cut('\n') is (line, some(after)) {
    @unfinished.extend(line)
    @whole.push_back(replace(edit @unfinished, []))
    rest = after
  }

  @unfinished.extend(rest)
}

type Source = file(RestOfFile) | packets(Packets)

type CheckedStdin {
  source: Source,
  buffer: List<u8>,
  lines: Splitter = Splitter {},
  has_ended: Bool = false,
}

fn CheckedStdin.next(edit self) -> Message? {
  while @lines.whole.is_empty() and not @has_ended {
    count = match edit @source {
      :file(file) => file.read(edit @buffer)
      :packets(packets) => packets.read(edit @buffer)
    }

    @lines.add(@buffer[..count])
    @has_ended = count == 0

    // A last line needs no line feed.
    if @has_ended and not @lines.unfinished.is_empty() { @lines.add("\n") }
  }

  @lines.whole.pop_front()
}

pub type Lines = buffered(io.Reader, Input) | checked(CheckedStdin)

pub fn open(input: Input) -> Lines {
  claim before io.reader_or_stdin(path) { identical(path, input.path) }

  reader = io.reader_or_stdin(input.path)
  if input.path is none and input.stat is some(opened) {
    if opened.kind is :file and reader.size() is none {
      source = Source.file(RestOfFile { input, first_size: opened.size, offset: stdin_offset() })
      return :checked(CheckedStdin { source, buffer: List.filled(65_536, 0) })
    }

    if opened.kind is :socket and has_packets() {
      source =
        Source.packets(Packets { inode: opened.inode, dropped_before: dropped_by(opened.inode) })
      return :checked(CheckedStdin { source, buffer: List.filled(packet_buffer_size, 0) })
    }
  }

  :buffered(reader, input)
}

// Returns the next line without its line feed, or none at the end. A failure drops an unfinished
// line.
pub fn Lines.next(edit self) -> Message? {
  // It passes on just what one read of a line gave.
  claim io.Reader.read_until.calls.size + CheckedStdin.next.calls.size == 1
  claim every io.Reader.read_until returned line { succeeds and result == line }
  claim every CheckedStdin.next returned line { succeeds and result == line }
  claim fails == (io.Reader.read_until failed _ or CheckedStdin.next failed _)
  claim before io.Reader.read_until(_, delimiter, max_bytes) {
    delimiter == '\n' and max_bytes == system.no_limit
  }

  match edit self {
    :checked(stdin) => stdin.next()
    :buffered(reader, input) => reader.read_until('\n') catch e {
      if e.reason is :busy { fail_if_shorter(input, e.path) }
      fail e
    }
  }
}
