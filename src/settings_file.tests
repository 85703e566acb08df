import ./bad_files { BadFile, fallback }

fn parsed(contents: [u8]) -> Settings { parse("tune.conf", contents, fallback) }

test "a setting that's omitted keeps its fallback" {
  expect parsed("") == fallback
  expect parsed("threshold 64\n") == Settings { ..fallback, threshold: 64 }
  expect parsed("slots 32") == Settings { ..fallback, slots: 32 }
  expect parsed("max-wait 0s") == Settings { ..fallback, max_wait: 0s }
  expect parsed("max-wait 1h\nthreshold 1\n") == Settings { threshold: 1, max_wait: 1h, slots: 64 }
}

test "blanks and comments are ignored" {
  expect parsed(" \t\n\t# max-wait 0s\n\n \tthreshold \t 4\t \n#")
    == Settings { ..fallback, threshold: 4 }
  expect parsed(['#', 0xff, 0, '\r', '\n']) == fallback
}

test "values are written as the options' are" {
  expect parsed("threshold +04\nmax-wait 1min 30s")
    == Settings { threshold: 4, max_wait: 90s, slots: 64 }
}

test "the slots are written and limited as --slots is" {
  expect parsed("\tslots  +040 \n").slots == 40
  expect parsed("slots {1 << 56}").slots == 1 << 56
  expect parsed("slots {(1 << 56) + 1}") fails WrongLine { mistake: :bad_slots, .. }
}

test "the threshold is checked against the same file's slots, in either order" {
  size = each(1, 1000)
  contents = each("threshold {size}\nslots {size}", "slots {size}\nthreshold {size}")
  expect parsed(contents) == Settings { ..fallback, threshold: size, slots: size }
}

test "a bad file is refused at the first line that's wrong in itself, or else for its threshold" {
  bad = each(BadFile.all)
  expect parsed(bad.contents) fails WrongLine {
    file: "tune.conf",
    number: bad.number,
    mistake: bad.mistake,
  }
}

test "an error says what's wrong with its line" {
  expect "{Mistake.unknown_line.message}"
    == "expected threshold VALUE, max-wait VALUE or slots VALUE"
  expect "{Mistake.carriage_return.message}" == "it ends with a carriage return"
  expect "{Mistake.below_threshold.message}".starts_with("slots is below --threshold")
}

test "any bytes as a value give valid settings, or an error on one of their lines" (
  value: List<u8>,
) {
  contents = concat([each("threshold ", "max-wait ", "slots "), value])
  settings = parsed(contents) catch e {
    expect 1 <= e.number <= contents.split('\n').count()
    return
  }

  expect settings.threshold <= settings.slots
}
