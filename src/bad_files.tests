// Settings files that have to be refused, for the tests of the parser and of the whole command.
import ./batches { Settings }
import ./settings_file { Mistake }

// What the options give.
pub const fallback = Settings { threshold: 32, max_wait: 100ms, slots: 64 }

pub table BadFile | contents: Str                          | number: Int | mistake: Mistake {
  other_name      | "credit 64\nthreshold 8"               | 1           | :unknown_line
  capital         | "\nThreshold 8"                        | 2           | :unknown_line
  equals          | "threshold=8"                          | 1           | :unknown_line
  form_feed       | "threshold\u{c}8"                      | 1           | :unknown_line
  byte_order_mark | "\u{feff}threshold 8"                  | 1           | :unknown_line
  windows         | "threshold 8\r\n"                      | 1           | :carriage_return
  windows_comment | "# night\r\nthreshold 8\r\n"           | 2           | :carriage_return
  threshold_twice | "threshold 8\n# again\nthreshold 8\nx" | 3           | :repeated
  wait_twice      | "max-wait 1s\nmax-wait 2s"             | 2           | :repeated
  no_threshold    | "threshold"                            | 1           | :bad_threshold
  zero            | "threshold 0"                          | 1           | :bad_threshold
  huge            | "threshold 99999999999999999999"       | 1           | :bad_threshold
  comment_after   | "threshold 8 # eight"                  | 1           | :bad_threshold
  two_settings    | "threshold 8 --max-wait 1s"            | 1           | :bad_threshold
  no_wait         | "max-wait "                            | 1           | :bad_wait
  no_unit         | "max-wait 10"                          | 1           | :bad_wait
  negative        | "max-wait -1s"                         | 1           | :bad_wait
  too_fine        | "max-wait 1ns"                         | 1           | :bad_wait
  slots_twice     | "slots 64\nslots 64"                   | 2           | :repeated
  no_slots        | "slots"                                | 1           | :bad_slots
  zero_slots      | "slots 0"                              | 1           | :bad_slots
  with_commas     | "slots 1,024"                          | 1           | :bad_slots
  above_fallback  | "threshold 65\nmax-wait 1s"            | 1           | :above_slots
  above_last      | "max-wait 5ms\nthreshold 65\n"         | 2           | :above_slots
  above_later     | "threshold 9\nslots 8"                 | 1           | :above_slots
  above_earlier   | "slots 8\n\nthreshold 9\n#"            | 3           | :above_slots
  below_fallback  | "#\nslots 31\nmax-wait 1s"             | 2           | :below_threshold
  above_and_zero  | "threshold 300\n\nslots 0\n"           | 3           | :bad_slots
  above_and_wrong | "threshold 65\nnonsense"               | 2           | :unknown_line
  below_and_wrong | "slots 8\nmax-wait 10"                 | 2           | :bad_wait
}
