// Reads the threshold and the wait from the file that --settings names.
import cli
import io
import system
import ./batches { MaxWait, Policy, Threshold }

table Mistake     | message: LogLine {
  unknown_line    | "expected threshold VALUE or max-wait VALUE"
  repeated        | "this setting is given twice"
  carriage_return | "it ends with a carriage return"
  bad_threshold   | "threshold has to be an integer of at least 1"
  bad_wait        | "max-wait has to be a length of time, such as 250ms, 30s or 1h30m"
  above_slots     | "threshold is above --slots, so the credit could never reach it"
}

pub type WrongLine { file: Text, number: Int, mistake: Mistake }

pub WrongLine is Shown {
  fn text(self) -> LogLine { "{@file}: line {@number}: {@mistake.message}" }
}

pub type NotRegular { file: Text }

pub NotRegular is Shown {
  fn text(self) -> LogLine { "{@file}: it isn't a regular file" }
}

// The settings that a file gives.
data Given { threshold: Threshold? = none, max_wait: MaxWait? = none }

Given is cli.Cli

spec fn Given.fits(self, slots: Size) -> Bool {
  if @threshold is some(threshold) { threshold <= slots }
}

// This uses the options' own parser, so that the two accept just the same values.
fn parse_as_option(name: Str, value: [u8]) -> Given? {
  option = "--{name}={try value.utf8()}"
  cli.parse<Given>("credit-ring", [option]) catch _ { none }
}

const blanks = ascii_set(" \t")

// Takes a line that has no blanks around it.
fn Given.add(edit self, line: [u8], slots: Size) {
  claim if (old self).fits(slots) { @fits(slots) }

  if line.ends_with("\r") { fail Mistake.carriage_return }
  gap = line.find_in(blanks) else line.size
  name = line[..gap]
  value = line[gap..].trim_chars(blanks)
  if name == "threshold".bytes {
    if @threshold is not none { fail Mistake.repeated }
    threshold = parse_as_option("threshold", value)?.threshold else fail Mistake.bad_threshold
    if threshold > slots { fail Mistake.above_slots }
    @threshold = threshold
  } else if name == "max-wait".bytes {
    if @max_wait is not none { fail Mistake.repeated }
    @max_wait = parse_as_option("max-wait", value)?.max_wait else fail Mistake.bad_wait
  } else {
    fail Mistake.unknown_line
  }
}

fn parse(file: Str, contents: [u8], fallback: Policy, slots: Size) -> Policy {
  claim if succeeds and fallback.threshold <= slots { result.threshold <= slots }

  var given = Given {}, number = 0
  for whole_line in contents.split('\n') {
    number += 1
    line = whole_line.trim_chars(blanks)
    if line.is_empty() or line.starts_with("#") { continue }
    given.add(line, slots) catch mistake { fail WrongLine { file, number, mistake } }
  }

  Policy {
    threshold: given.threshold else fallback.threshold,
    max_wait: given.max_wait else fallback.max_wait,
    slots: fallback.slots,
  }
}

// Returns the file's settings, and those of `fallback` for any that it omits.
pub fn read(path: Path, fallback: Policy, slots: Size) -> Policy {
  claim if succeeds and fallback.threshold <= slots { result.threshold <= slots }

  // Just opening a named pipe would let its writer start, and then break it.
  if io.stat(path) is some(stat) and stat.kind is not :file {
    fail NotRegular { file: path.display() }
  }

  // It may have been replaced since then, and reading a pipe could wait forever.
  file = io.open(path)
  if file.stat().kind is not :file { fail NotRegular { file: file.name } }
  parse(file.name, file.read_all(), fallback, slots)
}
