// Puts lines together from bytes that may be split anywhere.
import ../ring { Message }

internal type Splitter { whole: Deque<Message> = Deque(), unfinished: Message = [] }

internal fn Splitter.new() -> Splitter { Splitter {} }

internal fn Splitter.add(edit self, bytes: [u8]) {
  var rest = bytes
  while rest.cut('\n') is (line, some(after)) {
    @unfinished.extend(line)
    @whole.push_back(replace(edit @unfinished, []))
    rest = after
  }

  @unfinished.extend(rest)
}

// Call this at the end of the input, since a last line needs no line feed.
internal fn Splitter.finish(edit self) {
  if not @unfinished.is_empty() { @add("\n") }
}

internal fn Splitter.has_line(self) -> Bool { not @whole.is_empty() }

internal fn Splitter.take_line(edit self) -> Message? { @whole.pop_front() }
