type Piece = letter | line_feed | next_read

test "the lines are the same wherever the reads end" (pieces: List<Piece>) {
  var splitter = Splitter {}, all_bytes = List<u8>(), read_from = 0
  for at, piece in pieces {
    match piece {
      :letter => all_bytes.push(u8(97 + at % 26))
      :line_feed => all_bytes.push('\n')
      :next_read => {
        splitter.add(all_bytes[read_from..])
        read_from = all_bytes.size
      }
    }
  }

  splitter.add(all_bytes[read_from..])
  expect splitter.whole.map(line => copy line) + [splitter.unfinished]
    == all_bytes.split('\n').map(line => copy line)
}
