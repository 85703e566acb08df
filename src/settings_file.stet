// Reads the threshold, the wait and the slots from the file that --settings names.
import cli
import io
import system
import ./batches { MaxWait, Settings, Slots, Threshold }
import ./notices { command_name }

pub table Mistake | message: LogLine {
  unknown_line    | "expected threshold VALUE, max-wait VALUE or slots VALUE"
  repeated        | "this setting is given twice"
  carriage_return | "it ends with a carriage return"
  bad_threshold   | "threshold has to be an integer of at least 1"
  bad_wait        | "max-wait has to be a length of time, such as 250ms, 30s or 1h30m"
  bad_slots       | "slots has to be an integer of at least 1, and not too large"
  above_slots     | "threshold is above the slots, so the credit could never reach it"
  below_threshold | "slots is below --threshold, so the credit could never reach that"
}

pub type WrongLine { file: Text, number: Int, mistake: Mistake }

pub WrongLine is Shown {
  fn text(self) -> LogLine { "{@file}: line {@number}: {@mistake.message}" }
}

pub type NotRegular { file: Text }

pub NotRegular is Shown {
  fn text(self) -> LogLine { "{@file}: it isn't a regular file" }
}

table Name  | word: Str   | bad_value: Mistake {
  threshold | "threshold" | :bad_threshold
  max_wait  | "max-wait"  | :bad_wait
  slots     | "slots"     | :bad_slots
}

// One line's setting, read as if it were an option. The other two fields are none.
data AsOption { threshold: Threshold?, max_wait: MaxWait?, slots: Slots? }

AsOption is cli.Cli

// Returns the settings with one of them replaced, or none if the value is wrong. This uses the
// options' own parser, so that the two accept just the same values.
fn replaced(settings: Settings, name: Name, value: [u8]) -> Settings? {
  option = "--{name.word}={try value.utf8()}"
  given = cli.parse<AsOption>(command_name, [option]) catch _ { return none }
  Settings {
    threshold: given.threshold else settings.threshold,
    max_wait: given.max_wait else settings.max_wait,
    slots: given.slots else settings.slots,
  }
}

const blanks = ascii_set(" \t")

// The settings as the lines so far leave them, and which line gave each one that the file has.
type Given { settings: Settings, line_of: Map<Name, Int> = Map() }

// Takes a line that has no blanks around it.
fn Given.add(edit self, line: [u8], number: Int) {
  if line.ends_with("\r") { fail Mistake.carriage_return }
  gap = line.find_in(blanks) else line.size
  name =
    Name.all.first_where(known => known.word.bytes == line[..gap]) else fail Mistake.unknown_line
  if @line_of.has(name) { fail Mistake.repeated }
  @settings = replaced(@settings, name, line[gap..].trim_chars(blanks)) else fail name.bad_value
  @line_of[name] = number
}

fn parse(file: Str, contents: [u8], fallback: Settings) -> Settings {
  claim if succeeds { result.threshold <= result.slots }

  var given = Given { settings: fallback }, number = 0
  for whole_line in contents.split('\n') {
    number += 1
    line = whole_line.trim_chars(blanks)
    if line.is_empty() or line.starts_with("#") { continue }
    given.add(line, number) catch mistake { fail WrongLine { file, number, mistake } }
  }

  // This comes last, so that a line that's wrong in itself is named in preference.
  if given.settings.threshold > given.settings.slots {
    if given.line_of.get(:threshold) is some(at) {
      fail WrongLine { file, number: at, mistake: :above_slots }
    }

    at = given.line_of.get(:slots) else panic("the fallback is valid by itself")
    fail WrongLine { file, number: at, mistake: :below_threshold }
  }

  given.settings
}

// Returns the file's settings, and those of `fallback` for any that it omits.
pub fn read(path: Path, fallback: Settings) -> Settings {
  proved require fallback.threshold <= fallback.slots
  claim if succeeds { result.threshold <= result.slots }

  // Just opening a named pipe would let its writer start, and then break it.
  if io.stat(path) is some(stat) and stat.kind is not :file {
    fail NotRegular { file: path.display() }
  }

  // It may have been replaced since then, and reading a pipe could wait forever.
  file = io.open(path)
  if file.stat().kind is not :file { fail NotRegular { file: file.name } }
  parse(file.name, file.read_all(), fallback)
}
