// Reads the threshold, the wait and the slots from the file that --settings names.
import cli
import io
import system
import ./batches { MaxWait, Policy, Slots, Threshold }
import ./notices { command_name }

table Mistake     | message: LogLine {
  unknown_line    | "expected threshold VALUE, max-wait VALUE or slots VALUE"
  repeated        | "this setting is given twice"
  carriage_return | "it ends with a carriage return"
  bad_threshold   | "threshold has to be an integer of at least 1"
  bad_wait        | "max-wait has to be a length of time, such as 250ms, 30s or 1h30m"
  bad_slots       | "slots has to be an integer of at least 1, and not too large"
  above_slots     | "threshold is above the slots, so the credit could never reach it"
  below_threshold | "slots is below --threshold, so the credit could never reach that"
}

pub type WrongLine { file: Text, number: Int, mistake: Mistake }

pub WrongLine is Shown {
  fn text(self) -> LogLine { "{@file}: line {@number}: {@mistake.message}" }
}

pub type NotRegular { file: Text }

pub NotRegular is Shown {
  fn text(self) -> LogLine { "{@file}: it isn't a regular file" }
}

// The settings that a file gives.
data Given { threshold: Threshold? = none, max_wait: MaxWait? = none, slots: Slots? = none }

Given is cli.Cli

type Name = threshold | max_wait | slots

// This uses the options' own parser, so that the two accept just the same values.
fn parse_as_option(name: Str, value: [u8]) -> Given? {
  option = "--{name}={try value.utf8()}"
  cli.parse<Given>(command_name, [option]) catch _ { none }
}

const blanks = ascii_set(" \t")

// Takes a line that has no blanks around it, and returns which setting it gives.
fn Given.add(edit self, line: [u8]) -> Name {
  if line.ends_with("\r") { fail Mistake.carriage_return }
  gap = line.find_in(blanks) else line.size
  name = line[..gap]
  value = line[gap..].trim_chars(blanks)
  if name == "threshold".bytes {
    if @threshold is not none { fail Mistake.repeated }
    @threshold = parse_as_option("threshold", value)?.threshold else fail Mistake.bad_threshold
    :threshold
  } else if name == "max-wait".bytes {
    if @max_wait is not none { fail Mistake.repeated }
    @max_wait = parse_as_option("max-wait", value)?.max_wait else fail Mistake.bad_wait
    :max_wait
  } else if name == "slots".bytes {
    if @slots is not none { fail Mistake.repeated }
    @slots = parse_as_option("slots", value)?.slots else fail Mistake.bad_slots
    :slots
  } else {
    fail Mistake.unknown_line
  }
}

fn parse(file: Str, contents: [u8], fallback: Policy) -> Policy {
  claim if succeeds { result.threshold <= result.slots }

  var given = Given {}, line_of = Map<Name, Int>(), number = 0
  for whole_line in contents.split('\n') {
    number += 1
    line = whole_line.trim_chars(blanks)
    if line.is_empty() or line.starts_with("#") { continue }
    name = given.add(line) catch mistake { fail WrongLine { file, number, mistake } }
    line_of[name] = number
  }

  policy = Policy {
    threshold: given.threshold else fallback.threshold,
    max_wait: given.max_wait else fallback.max_wait,
    slots: given.slots else fallback.slots,
  }

  // This comes last, so that a line that's wrong in itself is named in preference.
  if policy.threshold > policy.slots {
    if line_of.get(:threshold) is some(at) {
      fail WrongLine { file, number: at, mistake: :above_slots }
    }

    at = line_of.get(:slots) else panic("the fallback is valid by itself")
    fail WrongLine { file, number: at, mistake: :below_threshold }
  }

  policy
}

// Returns the file's settings, and those of `fallback` for any that it omits.
pub fn read(path: Path, fallback: Policy) -> Policy {
  proved require fallback.threshold <= fallback.slots
  claim if succeeds { result.threshold <= result.slots }

  // Just opening a named pipe would let its writer start, and then break it.
  if io.stat(path) is some(stat) and stat.kind is not :file {
    fail NotRegular { file: path.display() }
  }

  // It may have been replaced since then, and reading a pipe could wait forever.
  file = io.open(path)
  if file.stat().kind is not :file { fail NotRegular { file: file.name } }
  parse(file.name, file.read_all(), fallback)
}
