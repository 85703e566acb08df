import ./helpers { messages }

test "a post spends credit, and only a grant brings it back" {
  var ring = RingBuffer(4)
  ring.post(messages("a b c"))
  expect ring.credit() == 1

  _ = ring.receive()
  expect ring.credit() == 1

  ring.grant(2)
  expect ring.credit() == 3
}

test "each message is received once, in order" {
  var ring = RingBuffer(3)
  ring.post(messages("a b"))
  ring.post(messages("c"))
  expect ring.receive() == messages("a b c")
  expect ring.receive().is_empty()

  ring.grant(3)
  ring.post(messages("d e f"))
  expect ring.receive() == messages("d e f")
}

test "more slots are credit at once" {
  var ring = RingBuffer(2)
  ring.post(messages("a b"))
  ring.resize(5)
  expect ring.credit() == 3

  ring.resize(1 << 56)
  expect ring.credit() == (1 << 56) - 2
}

test "fewer slots lose no message, and leave no credit until the messages fit" {
  var ring = RingBuffer(6)
  ring.post(messages("a b c d"))
  ring.resize(5)
  expect ring.credit() == 1

  ring.resize(2)
  expect ring.credit() == 0 and ring.receive() == messages("a b c d")
  for credit in [0, 0, 1, 2] {
    ring.grant(1)
    expect ring.credit() == credit and ring.free_slots() == credit
  }
}

test "lowering the slots and raising them again makes up no credit" {
  var ring = RingBuffer(4)
  ring.post(messages("a b c"))
  ring.resize(1)
  ring.resize(4)
  expect ring.credit() == 1
}

test "a closed ring isn't finished until it has been read" {
  var ring = RingBuffer(2)
  expect not ring.is_finished()

  ring.post(messages("a"))
  ring.close()
  expect not ring.is_finished()

  _ = ring.receive()
  expect ring.is_finished()
}
