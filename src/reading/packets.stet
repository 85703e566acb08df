// Reads a socket on standard input that gives one packet at each read.
import exec
import tasks
import ./proc
import ./stdin

// This is the most that one read can give. A read discards the part of a packet that doesn't fit.
internal const buffer_size = 1 << 20

// Takes standard input to be a socket. Only one that carries a stream of bytes can be a connection.
pub fn are_on_stdin() -> Bool {
  claim before Exec.standard_stream(stream) { stream == :input }

  Exec.standard_stream(:input) is :failed(:invalid)
}

internal type Packets { inode: Int, dropped_before: Int }

internal fn Packets.new(inode: Int) -> Packets {
  Packets { inode, dropped_before: proc.dropped_by(inode) }
}

// A read gives nothing both at the end and for an empty packet, but the end repeats at once and for
// ever. This many is far more than the usual buffer holds.
fn is_real_end(edit buffer: [u8]) -> Bool {
  for _ in 0..10_000 {
    if tasks.uncanceled(1s, () => Stdin.read_into(edit buffer)) is not :closed { return false }
  }

  true
}

// Reads one whole packet, and returns its size, or 0 at the end.
internal fn Packets.read(self, edit buffer: [u8]) -> Size {
  count = stdin.read(edit buffer) catch e {
    // A UDP socket has no end but this. It would be too slow to look after each packet.
    if tasks.uncanceled(forever, () => proc.dropped_by(@inode)) > @dropped_before {
      fail stdin.error(:dropped_packets)
    }

    fail e
  }

  if count == buffer.size { fail stdin.error(:large_packet) }
  if count == 0 and not is_real_end(edit buffer) { fail stdin.error(:empty_packet) }
  count
}
