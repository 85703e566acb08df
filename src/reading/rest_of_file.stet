// Reads the file on standard input, from where it stood at the start to where it ended then.
import ../plumbing { Input }
import ./faults { fail_if_shorter }
import ./proc
import ./stdin

internal const buffer_size = 65_536

internal type RestOfFile { input: Input, first_size: Int, offset: Int }

internal fn RestOfFile.new(input: Input, first_size: Int) -> RestOfFile {
  offset = proc.stdin_offset() else fail stdin.error(:no_offset)
  RestOfFile { input, first_size, offset }
}

// Returns how many bytes were read, which is 0 at the end.
internal fn RestOfFile.read(edit self, edit buffer: [u8]) -> Size {
  // A file in /proc has a size of 0 whatever it holds. An empty one that has grown doesn't.
  if @first_size == 0 {
    count = stdin.read(edit buffer)
    return if @input.stat_now()?.size == 0 { count } else { 0 }
  }

  if @offset >= @first_size { return 0 }
  wanted = min(@first_size - @offset, buffer.size)
  count = stdin.read(edit buffer[..wanted])
  if count == 0 { fail_if_shorter(@input, stdin.name) }
  @offset += count
  count
}
