import ./ring { Message, Ring }

// Returns a message for each word.
pub fn messages(words: Str) -> List<Message> { words.words().map(word => copy word.bytes) }

pub fn posted_batches() -> List<List<Message>> { Ring.post.calls.map(call => call.args.batch) }

// Expects that before each post, the credit was read again since the previous one, and covered it.
pub fn expect_fresh_credit_reads() {
  expect before Ring.post(batch) { last Ring.credit returned credit and batch.size <= credit }
  expect before Ring.post(_) {
    after Ring.post(_) returned _ { Ring.credit called }
  }
}
