// Reads standard input with no buffer in between.
import io
import ./faults { BadInput, Fault }

internal const name = "standard input"

internal fn error(fault: Fault) -> BadInput { BadInput { name, fault } }

// Returns how many bytes were read, which is 0 at the end of the input.
internal fn read(edit buffer: [u8]) -> Size {
  match Stdin.read_into(edit buffer) {
    :ok(count) => count
    :closed => 0
    :failed(reason) => fail io.Error { path: name, reason }
    :canceled => fail io.Error { path: name, reason: :canceled }
    :timed_out => fail io.Error { path: name, reason: :busy }
    :malformed => fail io.Error { path: name, reason: :other }
  }
}
