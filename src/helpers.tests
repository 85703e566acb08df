import ./ring { Message }

// Returns a message for each word.
pub fn messages(words: Str) -> List<Message> { words.words().map(word => copy word.bytes) }
