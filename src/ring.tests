import ./helpers { messages }

test "a post spends credit, and only a grant brings it back" {
  var ring = RingBuffer(4)
  ring.post(messages("a b c"))
  expect ring.credit() == 1

  _ = ring.receive()
  expect ring.credit() == 1

  ring.grant(2)
  expect ring.credit() == 3
}

test "each message is received once, in order" {
  var ring = RingBuffer(3)
  ring.post(messages("a b"))
  ring.post(messages("c"))
  expect ring.receive() == messages("a b c")
  expect ring.receive().is_empty()

  ring.grant(3)
  ring.post(messages("d e f"))
  expect ring.receive() == messages("d e f")
}

test "a closed ring isn't finished until it has been read" {
  var ring = RingBuffer(2)
  expect not ring.is_finished()

  ring.post(messages("a"))
  ring.close()
  expect not ring.is_finished()

  _ = ring.receive()
  expect ring.is_finished()
}
