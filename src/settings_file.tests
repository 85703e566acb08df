const fallback = Policy { threshold: 32, max_wait: 100ms, slots: 64 }

fn parsed(contents: [u8]) -> Policy { parse("tune.conf", contents, fallback, slots: 64) }

test "a setting that's omitted keeps its fallback" {
  expect parsed("") == fallback
  expect parsed("threshold 64\n") == Policy { ..fallback, threshold: 64 }
  expect parsed("max-wait 0s") == Policy { ..fallback, max_wait: 0s }
  expect parsed("max-wait 1h\nthreshold 1\n") == Policy { threshold: 1, max_wait: 1h, slots: 64 }
}

test "blanks and comments are ignored" {
  expect parsed(" \t\n\t# max-wait 0s\n\n \tthreshold \t 4\t \n#")
    == Policy { ..fallback, threshold: 4 }
  expect parsed(['#', 0xff, 0, '\r', '\n']) == fallback
}

test "values are written as the options' are" {
  expect parsed("threshold +04\nmax-wait 1min 30s")
    == Policy { threshold: 4, max_wait: 90s, slots: 64 }
}

table BadFile     | contents: Str                          | number: Int | mistake: Mistake {
  other_name      | "slots 64\nthreshold 8"                | 1           | :unknown_line
  capital         | "\nThreshold 8"                        | 2           | :unknown_line
  equals          | "threshold=8"                          | 1           | :unknown_line
  form_feed       | "threshold\u{c}8"                      | 1           | :unknown_line
  byte_order_mark | "\u{feff}threshold 8"                  | 1           | :unknown_line
  windows         | "threshold 8\r\n"                      | 1           | :carriage_return
  threshold_twice | "threshold 8\n# again\nthreshold 8\nx" | 3           | :repeated
  wait_twice      | "max-wait 1s\nmax-wait 2s"             | 2           | :repeated
  no_threshold    | "threshold"                            | 1           | :bad_threshold
  zero            | "threshold 0"                          | 1           | :bad_threshold
  huge            | "threshold 99999999999999999999"       | 1           | :bad_threshold
  comment_after   | "threshold 8 # eight"                  | 1           | :bad_threshold
  two_settings    | "threshold 8 --max-wait 1s"            | 1           | :bad_threshold
  no_wait         | "max-wait "                            | 1           | :bad_wait
  no_unit         | "max-wait 10"                          | 1           | :bad_wait
  negative        | "max-wait -1s"                         | 1           | :bad_wait
  too_fine        | "max-wait 1ns"                         | 1           | :bad_wait
  above_slots     | "threshold 65\nnonsense"               | 1           | :above_slots
}

test "a bad file is refused at its first wrong line" {
  bad = each(BadFile.all)
  expect parsed(bad.contents) fails WrongLine {
    file: "tune.conf",
    number: bad.number,
    mistake: bad.mistake,
  }
}

test "any bytes as a value give a valid pair, or an error on one of their lines" (value: List<u8>) {
  contents = concat([each("threshold ", "max-wait "), value])
  expect (parsed(contents).threshold <= 64) catch e {
    1 <= e.number <= contents.split('\n').count()
  }
}
