// The command line. The comments on `Options` are the text of --help.
import cli
import ./batches { MaxWait, Settings, Slots, Threshold }
import ./settings_file

// Reads lines from all inputs at once, and passes them to standard output in batches.
pub data Options {
  inputs: List<cli.FileOrDash>,  // files or named pipes; - or none at all means standard input
  threshold: Threshold = 32,     // post once there are this many messages and this much credit
  max_wait: MaxWait = 100ms,     // post a smaller batch once a message has waited this long
  slots: Slots = 256,            // how many messages the ring holds, and each input may have queued
  settings_file: cli.File?,      // a file that outranks -t, -w and -s, and is read again at SIGUSR2
}
  where threshold <= slots, "--threshold is above --slots, so the credit could never reach it",
    inputs.count(input => input.file() is none) <= 1, "only one input can be -"

pub Options is cli.Cli {
  inputs as "INPUT",
  threshold as "-t --threshold",
  max_wait as "-w --max-wait",
  slots as "-s --slots",
  settings_file as "-c --settings FILE"
}

// Returns the settings that the options give, as any settings file now overrides them.
pub fn Options.read_settings(self) -> Settings {
  claim if succeeds { result.threshold <= result.slots }
  claim if @settings_file is none {
    succeeds
      and result.threshold == @threshold
      and result.max_wait == @max_wait
      and result.slots == @slots
  } else if succeeds {
    last settings_file.read returned read and result == read
  }

  claim before settings_file.read(_, fallback) {
    fallback.threshold == @threshold and fallback.max_wait == @max_wait and fallback.slots == @slots
  }

  given = Settings { threshold: @threshold, max_wait: @max_wait, slots: @slots }
  file = @settings_file else return given
  settings_file.read(file.path(), fallback: given)
}

// Returns the path of each input, where none stands for standard input.
pub fn Options.input_paths(self) -> List<Path?> {
  if @inputs.is_empty() { [none] } else { @inputs.map(input => input.path()) }
}
