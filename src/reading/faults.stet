// What can be wrong with an input, beyond the errors that the system gives.
import ../plumbing { Input }

pub table Fault   | message: LogLine {
  shorter         | "the file got shorter while it was being read"
  no_offset       | "the system doesn't say how much of the file has been read"
  large_packet    | "a packet of 1 MiB or more can't be read whole"
  empty_packet    | "an empty packet ended it"
  dropped_packets | "the system dropped packets, so lines were lost or joined"
}

pub data BadInput { name: Text, fault: Fault }

pub BadInput is Shown {
  fn text(self) -> LogLine { "{@name}: {@fault.message}" }
}

// Call this when a file's bytes run out before its first size. That needn't be a fault: a file in
// /sys overstates its size, and an `io.Reader` fails in the same way if a read times out.
pub fn fail_if_shorter(input: Input, name: Str) {
  now = input.stat_now() catch _ { none }
  if now != input.stat { fail BadInput { name, fault: :shorter } }
}
