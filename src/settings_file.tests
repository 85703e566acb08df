const fallback = Settings { threshold: 32, max_wait: 100ms, slots: 64 }

fn parsed(contents: [u8]) -> Settings { parse("tune.conf", contents, fallback) }

test "a setting that's omitted keeps its fallback" {
  expect parsed("") == fallback
  expect parsed("threshold 64\n") == Settings { ..fallback, threshold: 64 }
  expect parsed("slots 32") == Settings { ..fallback, slots: 32 }
  expect parsed("max-wait 0s") == Settings { ..fallback, max_wait: 0s }
  expect parsed("max-wait 1h\nthreshold 1\n") == Settings { threshold: 1, max_wait: 1h, slots: 64 }
}

test "blanks and comments are ignored" {
  expect parsed(" \t\n\t# max-wait 0s\n\n \tthreshold \t 4\t \n#")
    == Settings { ..fallback, threshold: 4 }
  expect parsed(['#', 0xff, 0, '\r', '\n']) == fallback
}

test "values are written as the options' are" {
  expect parsed("threshold +04\nmax-wait 1min 30s")
    == Settings { threshold: 4, max_wait: 90s, slots: 64 }
}

test "the slots are written and limited as --slots is" {
  expect parsed("\tslots  +040 \n").slots == 40
  expect parsed("slots {1 << 56}").slots == 1 << 56
  expect parsed("slots {(1 << 56) + 1}") fails WrongLine { mistake: :bad_slots, .. }
}

test "the threshold is checked against the same file's slots, in either order" {
  size = each(1, 1000)
  contents = each("threshold {size}\nslots {size}", "slots {size}\nthreshold {size}")
  expect parsed(contents) == Settings { ..fallback, threshold: size, slots: size }
}

table BadFile     | contents: Str                          | number: Int | mistake: Mistake {
  other_name      | "credit 64\nthreshold 8"               | 1           | :unknown_line
  capital         | "\nThreshold 8"                        | 2           | :unknown_line
  equals          | "threshold=8"                          | 1           | :unknown_line
  form_feed       | "threshold\u{c}8"                      | 1           | :unknown_line
  byte_order_mark | "\u{feff}threshold 8"                  | 1           | :unknown_line
  windows         | "threshold 8\r\n"                      | 1           | :carriage_return
  threshold_twice | "threshold 8\n# again\nthreshold 8\nx" | 3           | :repeated
  wait_twice      | "max-wait 1s\nmax-wait 2s"             | 2           | :repeated
  no_threshold    | "threshold"                            | 1           | :bad_threshold
  zero            | "threshold 0"                          | 1           | :bad_threshold
  huge            | "threshold 99999999999999999999"       | 1           | :bad_threshold
  comment_after   | "threshold 8 # eight"                  | 1           | :bad_threshold
  two_settings    | "threshold 8 --max-wait 1s"            | 1           | :bad_threshold
  no_wait         | "max-wait "                            | 1           | :bad_wait
  no_unit         | "max-wait 10"                          | 1           | :bad_wait
  negative        | "max-wait -1s"                         | 1           | :bad_wait
  too_fine        | "max-wait 1ns"                         | 1           | :bad_wait
  slots_twice     | "slots 64\nslots 64"                   | 2           | :repeated
  no_slots        | "slots"                                | 1           | :bad_slots
  zero_slots      | "slots 0"                              | 1           | :bad_slots
  with_commas     | "slots 1,024"                          | 1           | :bad_slots
  above_fallback  | "threshold 65\nmax-wait 1s"            | 1           | :above_slots
  above_later     | "threshold 9\nslots 8"                 | 1           | :above_slots
  above_earlier   | "slots 8\n\nthreshold 9\n#"            | 3           | :above_slots
  below_fallback  | "#\nslots 31\nmax-wait 1s"             | 2           | :below_threshold
  above_and_wrong | "threshold 65\nnonsense"               | 2           | :unknown_line
  below_and_wrong | "slots 8\nmax-wait 10"                 | 2           | :bad_wait
}

test "a bad file is refused at the first line that's wrong in itself, or else for its threshold" {
  bad = each(BadFile.all)
  expect parsed(bad.contents) fails WrongLine {
    file: "tune.conf",
    number: bad.number,
    mistake: bad.mistake,
  }
}

test "any bytes as a value give valid settings, or an error on one of their lines" (
  value: List<u8>,
) {
  contents = concat([each("threshold ", "max-wait ", "slots "), value])
  settings = parsed(contents) catch e {
    expect 1 <= e.number <= contents.split('\n').count()
    return
  }

  expect settings.threshold <= settings.slots
}
