// These tests run the real main on a simulated machine.
import sim
import tasks
import unix
import server/scenarios { CommandResult, HostProcess, run_command, start_command, write_file }
import ./bad_files { BadFile, fallback }

fn with_tool(scene: fn()) {
  scenarios.run(main, autostart: false, files: [("a", "a1\na2\na3\n"), ("b", "b1\nb2\n")], scene)
}

fn lines_from(output: Str, producer: Str) -> Text {
  output.lines().filter(line => line.starts_with(producer)).join(" ")
}

// Returns this many lines, as in "a0\na1\n".
fn numbered_lines(producer: Str, count: Size) -> Text {
  List.filled_by(count, number => "{producer}{number}\n").join("")
}

// Returns a run that has two messages queued, which won't be flushed for 59 seconds.
fn start_with_backlog(inputs: Str) -> HostProcess {
  process = start_command("--max-wait 1m {inputs}")
  process.type_text("1\n2\nunfinished")
  _ = tasks.sleep(1s)
  process
}

// ---- Messages

test "every input's lines come out once, in their own order" with scenarios {
  with_tool(() => {
    outcome = run_command("-t 2 -s 2 a - b", input: "c1\nc2\n")
    expect outcome.exit_code == 0 and outcome.stdout.lines().size == 7
    expect lines_from(outcome.stdout, "a") == "a1 a2 a3"
    expect lines_from(outcome.stdout, "b") == "b1 b2"
    expect lines_from(outcome.stdout, "c") == "c1 c2"
  })
}

type LineCount = Size where it <= 30
type SmallSize = Size where 1 <= it <= 4

test "with any options, every line comes out once and no batch is larger than --slots" (
  counts: [LineCount; 3],
  threshold: SmallSize,
  slots: SmallSize,
  has_wait: Bool,
) with scenarios {
  with_tool(() => {
    inputs = ["a", "b", "c"]
    for at, name in inputs { write_file(name, numbered_lines(name, counts[at])) }
    max_wait = if has_wait { "1s" } else { "0s" }
    outcome = run_command("-t {min(threshold, slots)} -s {slots} -w {max_wait} a b c")
    total = counts.sum()
    expect outcome.exit_code == 0 and outcome.stdout.lines().size == total
    for at, name in inputs {
      expect lines_from(outcome.stdout, name) == numbered_lines(name, counts[at]).lines().join(" ")
    }

    // The report begins as "7 messages in 3 batches" does.
    if total > 0 {
      words = outcome.stderr.words().list()
      expect words[0] == "{total}"
      expect words[3].to_int() is some(batches) and batches * slots >= total
    }
  })
}

test "a message's bytes aren't changed" with scenarios {
  with_tool(() => {
    expect run_command("", input: "").stdout == ""
    expect run_command("", input: "x\r\n\n\nx\nlast").stdout == "x\r\n\n\nx\nlast\n"

    outcome = run_command("-w 0s", input: "x\r\n\r\n\ty \nx\r\n")
    expect outcome.exit_code == 0 and outcome.stdout == "x\r\n\r\n\ty \nx\r\n"
    expect outcome.stderr.contains("max-wait 0.0 ms")
  })
}

test "lines come out whole from standard input, however many reads they take" with scenarios {
  temperatures = List.filled_by(500, number => "temp={1000 + number}\n").join("")
  (arguments, input, output_end, count) = each(
    ("", temperatures + "load=7\n", "", 501),
    ("-", "x".repeat(4095) + "\n" + "y".repeat(4097) + "\nz\n", "", 3),
    ("", "16187\n\n16", "\n", 3),
  )

  with_tool(() => {
    outcome = run_command(arguments, input)
    expect outcome.exit_code == 0 and outcome.stdout == input + output_end
    expect outcome.stderr.contains("whole run: {count} messages")
  })
}

test "a file is read once for each of its names" with scenarios {
  with_tool(() => {
    write_file("a.log", "up\n")
    outcome = run_command("-t 3 -w 1h a.log ./a.log a.log")
    expect outcome.exit_code == 0 and outcome.stdout == "up\nup\nup\n"
    expect outcome.stderr.contains("whole run: 3 messages in 1 batch")
  })
}

test "an old report is an input like any other if standard error leads elsewhere" with scenarios {
  with_tool(() => {
    write_file("a.log", "")
    write_file("err.log", "held for credit: 0.0 ms\n")
    outcome = run_command("a.log err.log")
    expect outcome.exit_code == 0 and outcome.stdout == "held for credit: 0.0 ms\n"
    expect outcome.stderr.contains("whole run: 1 message in 1 batch")
  })
}

// ---- Batches

test "the defaults are 32 messages, 100ms and 256 slots" with scenarios {
  with_tool(() => {
    sim.set_max_delay(0ms)
    process = start_command("")
    process.type_text(numbered_lines("a", 31))
    _ = tasks.sleep(10ms)
    expect process.stdout() == ""

    process.type_text("a31\n")
    _ = tasks.sleep(10ms)
    expect process.stdout() == numbered_lines("a", 32)

    process.type_text("a32\n")
    _ = tasks.sleep(99ms)
    expect process.stdout() == numbered_lines("a", 32)
    _ = tasks.sleep(2ms)
    expect process.stdout() == numbered_lines("a", 33)

    expect run_command("-t 256").exit_code == 0 and run_command("-t 257").exit_code == 2
  })
}

test "the threshold and the wait decide when live input comes out" with scenarios {
  with_tool(() => {
    process = start_command("--threshold 3 --max-wait 1m")
    process.type_text("1\n2\n")
    _ = tasks.sleep(10s)
    expect process.stdout() == ""

    process.type_text("3\n")
    _ = tasks.sleep(1s)
    expect process.stdout() == "1\n2\n3\n"

    process.type_text("4\n")
    _ = tasks.sleep(59s)
    expect process.stdout() == "1\n2\n3\n"
    _ = tasks.sleep(2s)
    expect process.stdout() == "1\n2\n3\n4\n"
  })
}

test "one input can fill a batch as large as the ring" with scenarios {
  with_tool(() => {
    process = start_command("-t 1000 -s 1000 -w 1h")
    process.type_text(numbered_lines("a", 1000))
    _ = tasks.sleep(1s)
    expect process.stdout() == numbered_lines("a", 1000)
  })
}

// ---- Failed inputs and output

table Unreadable | arguments: Str           | output: Str | complaint: Str {
  missing        | "missing b"              | "b1\nb2\n"  | `"missing": no such file or folder`
  after_stdin    | "-c tune.conf - missing" | "a\n"       | `"missing": no such file or folder`
  folder         | "logs a.log"             | "a1\na2\n"  | `"logs": it's a folder`
  folder_last    | "a.log logs"             | "a1\na2\n"  | `"logs": it's a folder`
}

test "an input that can't be read fails the run, but not the others or the report" with scenarios {
  row = each(Unreadable.all)
  with_tool(() => {
    write_file("tune.conf", "slots 128\n")
    write_file("logs/x.log", "x\n")
    write_file("a.log", "a1\na2\n")
    outcome = run_command(row.arguments, input: "a\n")
    expect outcome.exit_code == 1 and outcome.stdout == row.output
    expect outcome.stderr.starts_with("credit-ring: {row.complaint}\n")
    messages = row.output.lines().size.with_noun("message", "messages")
    expect outcome.stderr.ends_with("whole run: {messages} in 1 batch\n")
  })
}

test "a closed output ends the run, even while an input is open" with scenarios {
  with_tool(() => {
    process = start_command("")
    process.close_output()
    process.type_text("1\n")
    expect process.wait_for_exit(1m) == 3
    expect process.stderr().starts_with("credit-ring: messages were lost: ")
  })
}

// ---- Stop signals

table Stop  | signal: unix.SignalKind | exit_code: Int {
  hangup    | :hup                    | 129
  interrupt | :int                    | 130
  terminate | :term                   | 143
}

test "a signal stops the reading, and what was queued still goes out" with scenarios {
  stop = each(Stop.all)
  with_tool(() => {
    process = start_with_backlog("-")
    process.signal(stop.signal)
    expect process.wait_for_exit(1s) is none
    process.type_text("\ntoo late\n")
    expect process.wait_for_exit(49s) is none and process.stdout() == ""
    expect process.wait_for_exit(10s) == stop.exit_code and process.stdout() == "1\n2\n"
    expect process.stderr().starts_with("2 messages in 1 batch")
  })
}

test "the drain after a signal has no time limit" with scenarios {
  with_tool(() => {
    process = start_command("--max-wait 1000h")
    process.type_text("1\n")
    _ = tasks.sleep(1s)
    process.signal(:term)
    expect process.wait_for_exit(1000h) == 143 and process.stdout() == "1\n"
  })
}

test "only Ctrl-C cuts short the drain after a signal" with scenarios {
  first = each(Stop.all)
  with_tool(() => {
    sim.set_max_delay(0ms)
    process = start_with_backlog("-")
    process.signal(first.signal)
    _ = tasks.sleep(1s)
    process.signal(:term)
    process.signal(:hup)
    process.signal(:usr1)
    expect process.wait_for_exit(1s) is none and process.stderr() == """
      no batches were posted
      period 1: threshold 32, max-wait 60000.0 ms, lasted 2000.0 ms
      slots: 256
      held for credit: 0.0 ms
      queued now: 2
      whole run: 0 messages in 0 batches

      """

    process.signal(:int)
    expect process.wait_for_exit(1s) == 130 and process.stdout() == ""
  })
}

test "a signal doesn't hide an input that couldn't be read" with scenarios {
  with_tool(() => {
    process = start_with_backlog("missing -")
    expect process.stderr() == "credit-ring: \"missing\": no such file or folder\n"
    process.signal(:term)
    expect process.wait_for_exit(1m) == 1 and process.stdout() == "1\n2\n"
  })
}

test "a signal doesn't hide messages that were lost in the drain" with scenarios {
  with_tool(() => {
    process = start_with_backlog("-")
    process.signal(:term)
    process.close_output()
    expect process.wait_for_exit(1m) == 3
    expect process.stderr().contains("\n2 messages in 1 batch")
  })
}

// ---- The report

test "a run ends with a report of its batches" with scenarios {
  with_tool(() => {
    sim.set_max_delay(0ms)
    expect run_command("") == CommandResult {
      stderr: """
        no batches were posted
        period 1: threshold 32, max-wait 100.0 ms, lasted 0.0 ms
        slots: 256
        held for credit: 0.0 ms
        queued now: 0
        whole run: 0 messages in 0 batches

        """,
    }

    expect run_command("-t 2 -s 2 a").stderr == """
      3 messages in 2 batches, 1.5 on average
      timed flushes: 1 short of messages, 0 short of credit
      batches by size, as a share of the threshold (2):
        under 25%    0
        25-49%       0
        50-74%       1
        75-99%       0
        100-199%     1
        200% or more 0
      period 1: threshold 2, max-wait 100.0 ms, lasted 100.0 ms
      slots: 2
      waits: 33.3 ms on average, 100.0 ms at most
      held for credit: 0.0 ms
      queued now: 0
      whole run: 3 messages in 2 batches

      """
  })
}

table Figure   | arguments: Str    | input: Str        | shown: Str {
  average_size | "-t 2 -s 2 -w 1s" | "a\nb\nc\nd\ne\n" | "5 messages in 3 batches, 1.7 on average"
  tied_time    | "-t 1 -w 250us"   | "a\n"             | "max-wait 0.3 ms"
  many_slots   | "-s 2000"         | ""                | "\nslots: 2000\n"
  file_slots   | "-c tune.conf"    | "a\n"             | "\nslots: 64\n"
}

test "the report rounds its figures, and gives the slots in force without commas" with scenarios {
  figure = each(Figure.all)
  with_tool(() => {
    write_file("tune.conf", "slots 64\nthreshold 8\n")
    outcome = run_command(figure.arguments, figure.input)
    expect outcome.exit_code == 0 and outcome.stdout == figure.input
    expect outcome.stderr.contains(figure.shown)
  })
}

test "SIGUSR1 prints the report so far, and the run goes on" with scenarios {
  with_tool(() => {
    process = start_command("--threshold 2")
    process.type_text("1\n2\n")
    _ = tasks.sleep(1s)
    process.signal(:usr1)
    _ = tasks.sleep(1s)
    expect process.stderr().starts_with("2 messages in 1 batch")

    process.signal(:usr1)
    _ = tasks.sleep(1s)
    expect process.stderr().count("2 messages in 1 batch, ") == 2

    process.type_text("3\n")
    process.close_input()
    expect process.wait_for_exit(1s) == 0 and process.stdout() == "1\n2\n3\n"
    expect process.stderr().contains("3 messages in 2 batches")
  })
}

// ---- The options and the settings file at the start

table Mistake   | arguments: Str | complaint: Str {
  no_threshold  | "-t 0"         | "--threshold must be at least 1"
  small_ring    | "-t 5 -s 4"    | "--threshold is above --slots"
  no_ring       | "-t 1 -s 0"    | "--slots must be at least 1"
  negative_wait | "-w -1s"       | "--max-wait has to be a length of time"
  stdin_twice   | "- -"          | "only one input can be -"
}

test "options that can't work are refused" with scenarios {
  with_tool(
    () => for mistake in Mistake.all {
      outcome = run_command(mistake.arguments, input: "a\n")
      expect outcome.exit_code == 2 and outcome.stdout == ""
      expect outcome.stderr.contains(mistake.complaint)
    }
  )
}

test "the settings file outranks the options, and leaves them what it omits" with scenarios {
  with_tool(() => {
    write_file("tune.conf", "max-wait 20ms\n")
    short_wait = run_command("-w 1h --settings tune.conf", input: "a\nb\nc\n")
    expect short_wait.exit_code == 0 and short_wait.stdout == "a\nb\nc\n"
    expect short_wait.stderr.contains("period 1: threshold 32, max-wait 20.0 ms, lasted ")

    write_file("tune.conf", "# night\n\n  # max-wait 0s\n  threshold\t4  ")
    write_file("a.log", "1\n2\n3\n4\n")
    low_threshold = run_command("-t 100 -w 1h -c tune.conf a.log")
    expect low_threshold.exit_code == 0 and low_threshold.stdout == "1\n2\n3\n4\n"
    expect low_threshold.stderr.contains("threshold (4):")

    write_file("tune.conf", "")
    empty = run_command("-t 2 -w 1h -c tune.conf", input: "x\ny\n")
    expect empty.exit_code == 0 and empty.stdout == "x\ny\n"
    expect empty.stderr.contains("period 1: threshold 2, max-wait 3600000.0 ms, lasted ")

    write_file("tune.conf", "max-wait 1min 30s\nthreshold 2\n")
    two_words = run_command("-c tune.conf", input: "a\nb\n")
    expect two_words.exit_code == 0 and two_words.stdout == "a\nb\n"
    expect two_words.stderr.contains("period 1: threshold 2, max-wait 90000.0 ms")
  })
}

test "the file's slots outrank the option, for the ring and for the queue" with scenarios {
  with_tool(() => {
    write_file("tune.conf", "threshold 6\n\tslots  8 \n")
    larger = run_command("-t 2 -s 4 -w 1h -c tune.conf", input: "1\n2\n3\n4\n5\n6\n")
    expect larger.exit_code == 0 and larger.stdout == "1\n2\n3\n4\n5\n6\n"
    expect larger.stderr.contains("whole run: 6 messages in 1 batch")

    write_file("tune.conf", "slots 1\nthreshold 1\n")
    smaller = run_command("-w 1h -c tune.conf", input: "a\nb\nc\n")
    expect smaller.exit_code == 0 and smaller.stdout == "a\nb\nc\n"
    expect smaller.stderr.contains("whole run: 3 messages in 3 batches")
  })
}

// Expects that the run ends before any input is read, with one line that has the complaint.
fn expect_refusal(arguments: Str, contents: Str, complaint: Str) {
  with_tool(() => {
    write_file("tune.conf", contents)
    write_file("folder/file", "")
    outcome = run_command(arguments, input: "a\n")
    expect outcome.exit_code == 2 and outcome.stdout == ""
    expect outcome.stderr.contains(complaint) and outcome.stderr.lines().size == 1
  })
}

test "a settings file with a wrong line is refused at the start, by that line" with scenarios {
  bad = each(BadFile.all)
  complaint = "\"tune.conf\": line {bad.number}: {bad.mistake.message}"
  expect_refusal("-s {fallback.slots} -c tune.conf", bad.contents, complaint)
}

table BadStart | arguments: Str        | contents: Str   | complaint: Str {
  missing      | "-c missing.conf a"   | ""              | `"missing.conf": no such file`
  folder       | "-c folder"           | ""              | `"folder": it isn't a regular file`
  high_option  | "-t 300 -c tune.conf" | "slots 512\n"   | "--threshold is above --slots"
  low_option   | "-s 8 -c tune.conf"   | "threshold 4\n" | "--threshold is above --slots"
}

test "the settings file has to be readable, and the options valid without it" with scenarios {
  bad = each(BadStart.all)
  expect_refusal(bad.arguments, bad.contents, bad.complaint)
}

// ---- Changes in mid-run

// Returns a run whose three messages have been queued for two seconds.
fn start_tunable(options: Str) -> HostProcess {
  sim.set_max_delay(0ms)
  write_file("tune.conf", "")
  process = start_command("-c tune.conf {options}")
  process.type_text("1\n2\n3\n")
  _ = tasks.sleep(2s)
  process
}

// Returns what the reading printed within a millisecond.
fn retune(process: HostProcess, contents: Str) -> Text {
  printed = process.stderr().size
  write_file("tune.conf", contents)
  process.signal(:usr2)
  _ = tasks.sleep(1ms)
  process.stderr()[printed..]
}

test "a change applies at once to what's queued, which counts in the new period" with scenarios {
  (contents, settings) = each(
    ("threshold 3", "threshold 3, max-wait 3600000.0 ms"),
    ("max-wait 1s", "threshold 32, max-wait 1000.0 ms"),
  )

  with_tool(() => {
    process = start_tunable("-w 1h")
    expect retune(process, contents) == """
      no batches were posted
      period 1: threshold 32, max-wait 3600000.0 ms, lasted 2000.0 ms
      slots: 256
      held for credit: 0.0 ms
      queued now: 3
      whole run: 0 messages in 0 batches

      """
    expect process.stdout() == "1\n2\n3\n"

    process.close_input()
    expect process.wait_for_exit(1s) == 0
    expect process.stderr().ends_with("""
      period 2: {settings}, lasted 1.0 ms
      slots: 256
      waits: 2000.0 ms on average, 2000.0 ms at most
      held for credit: 0.0 ms
      queued now: 0
      whole run: 3 messages in 1 batch

      """)
  })
}

test "a new wait moves a pending flush, and counts from the queueing" with scenarios {
  seconds = each(3, 9)
  with_tool(() => {
    process = start_tunable("-w 5s")
    _ = retune(process, "max-wait {seconds}s")
    _ = tasks.sleep(1s * seconds - 2s - 2ms)
    expect process.stdout() == ""
    _ = tasks.sleep(2ms)
    expect process.stdout() == "1\n2\n3\n"
  })
}

test "a change can hurry the last batch out after a stop signal" with scenarios {
  stop = each(Stop.all)
  with_tool(() => {
    process = start_tunable("-w 1h")
    process.signal(stop.signal)
    expect process.wait_for_exit(1m) is none
    _ = retune(process, "max-wait 0s")
    expect process.exit_code() == stop.exit_code and process.stdout() == "1\n2\n3\n"
  })
}

test "fewer slots apply to what's queued, even after a stop signal" with scenarios {
  with_tool(() => {
    process = start_tunable("-w 1h")
    process.signal(:term)
    expect process.wait_for_exit(1m) is none
    _ = retune(process, "slots 1\nthreshold 1")
    expect process.exit_code() == 143 and process.stdout() == "1\n2\n3\n"
    expect process.stderr().ends_with("whole run: 3 messages in 3 batches\n")
  })
}

test "a setting that's no longer in the file goes back to its option" with scenarios {
  with_tool(() => {
    process = start_tunable("-w 1h")
    _ = retune(process, "threshold 9\nmax-wait 1m")
    expect retune(process, "threshold 8").contains("period 2: threshold 9, max-wait 60000.0 ms")
    expect retune(process, "").contains("period 3: threshold 8, max-wait 3600000.0 ms")
    expect retune(process, "threshold 7").contains("period 4: threshold 32, max-wait 3600000.0 ms")
  })
}

test "a change of the slots alone starts a period, and omitting them restores the option"
    with scenarios {
  with_tool(() => {
    process = start_tunable("-w 1h -s 100")
    expect retune(process, "slots 100") == "settings unchanged\n"
    expect retune(process, "slots 1024").contains("\nslots: 100\n")
    expect retune(process, "")
      .contains("period 2: threshold 32, max-wait 3600000.0 ms, lasted 1.0 ms\nslots: 1024\n")

    expect retune(process, "slots 32").contains("\nslots: 100\n")
  })
}

test "a bad or unchanged file leaves the period as it was" with scenarios {
  with_tool(() => {
    process = start_tunable("-w 1h")
    _ = retune(process, "max-wait 1m")
    expect retune(process, "threshold 32\nmax-wait 60s") == "settings unchanged\n"
    expect retune(process, "max-wait 0s\nthreshold 257")
      == "credit-ring: \"tune.conf\": line 2: threshold is above the slots, so the credit could never reach it\n"
    expect process.stdout() == ""

    process.close_input()
    expect process.wait_for_exit(1m) == 0 and process.stdout() == "1\n2\n3\n"
    expect process.stderr()
      .contains("period 2: threshold 32, max-wait 60000.0 ms, lasted 58000.0 ms")
  })
}

test "a reading is checked by itself, and a bad one changes none of the three" with scenarios {
  bad = each("threshold 300", "slots 8", "threshold 1\nslots 2\nmax-wait 0s\nnonsense")
  with_tool(() => {
    good = "threshold 4\nmax-wait 1m\nslots 512"
    process = start_tunable("-w 1h")
    _ = retune(process, good)
    expect retune(process, bad).starts_with("credit-ring: \"tune.conf\": line ")
    expect retune(process, good) == "settings unchanged\n" and process.stdout() == ""
  })
}

test "without a settings file, SIGUSR2 says so and the run goes on" with scenarios {
  with_tool(() => {
    process = start_with_backlog("-")
    process.signal(:usr2)
    expect process.wait_for_exit(1s) is none and process.stderr() == "no settings file\n"
    process.close_input()
    expect process.wait_for_exit(1m) == 0 and process.stdout() == "1\n2\nunfinished\n"
  })
}
