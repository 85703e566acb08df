// The command. Each input is a producer, each line is a message, and the consumer writes the
// messages to standard output.
import cli
import io
import sockets
import tasks
import unix
import ./batches { MaxWait, Policy, Slots, Threshold }
import ./notices { Notices }
import ./outbox { MessageQueue, Outbox, Producer }
import ./periods { CurrentPeriod, Period }
import ./plumbing { Input }
import ./reading { Lines }
import ./reading/packets
import ./relay
import ./ring { Message, Ring, RingBuffer }
import ./sender
import ./settings_file
import ./side_task
import ./unprinted { AnswerQueue, Unprinted }

// Only the sender moves messages, so its claims cover every batch.
claim never uses Ring.post except [sender.run]
claim never uses Outbox.take_oldest except [sender.run]
claim never uses Ring.close except [sender.run]
claim never uses CurrentPeriod.record except [sender.run]

// The same goes for the producers and the consumer.
claim never uses Outbox.add except [relay.queue]
claim never uses relay.queue except [produce]
claim never uses Ring.receive except [relay.consume]
claim never uses Ring.grant except [relay.consume]

// Nothing but messages and --help goes to standard output, unless standard error leads there too.
claim never uses Stdout except [write_lines, Notices.print, cli.read, cli.report]
claim before write_lines inside relay.hand_over { true }  // Only a delivery may call it.

// After the options, only notices go to standard error. This covers `Stderr` as well as the log.
claim never uses Log except [Notices.print, cli.read, cli.report]
claim never uses Exec except [Notices.new, packets.are_on_stdin]
claim never uses Net except [Notices.print]

// Reports wait to be printed only while the stop signals are caught, so that those can't lose one.
claim before unprinted.with_printer inside sockets.until_signal { true }

claim before sockets.until_signal(stops, grace, _) {
  stops.has(:int) and stops.has(:term) and stops.has(:hup) and grace == forever
}

// The settings are read by the options that were given.
claim before Options.read_policy(used) {
  any cli.read<Options> returned options { identical(used, options) }
}

// Each period and the ring go by the three values that one reading returned.
claim never uses CurrentPeriod.start_next except [periods.change]
claim never uses Ring.resize except [periods.change]
claim never uses periods.change except [reload]

claim before Period.first(policy, _) { last Options.read_policy returned read and policy == read }

claim before RingBuffer.new(slots) {
  last Options.read_policy returned read and slots == read.slots
}

// The credit can reach each period's threshold.
claim before Period.first(policy, _) { policy.threshold <= policy.slots }
claim before CurrentPeriod.start_next(policy, _) { policy.threshold <= policy.slots }

// Reads lines from all inputs at once, and passes them to standard output in batches.
data Options {
  inputs: List<cli.FileOrDash>,  // files or named pipes; - or none at all means standard input
  threshold: Threshold = 32,     // post once there are this many messages and this much credit
  max_wait: MaxWait = 100ms,     // post a smaller batch once a message has waited this long
  slots: Slots = 256,            // how many messages the ring holds, and each input may have queued
  settings: cli.File?,           // a file that outranks -t, -w and -s, and is read again at SIGUSR2
}
  where threshold <= slots, "--threshold is above --slots, so the credit could never reach it",
    inputs.count(input => input.file() is none) <= 1, "only one input can be -"

Options is cli.Cli {
  inputs as "INPUT",
  threshold as "-t --threshold",
  max_wait as "-w --max-wait",
  slots as "-s --slots",
  settings as "-c --settings FILE"
}

// Returns the settings that the options give, as any settings file now overrides them.
fn Options.read_policy(self) -> Policy {
  claim if succeeds { result.threshold <= result.slots }
  claim if @settings is none {
    succeeds
      and result.threshold == @threshold
      and result.max_wait == @max_wait
      and result.slots == @slots
  } else if succeeds {
    last settings_file.read returned read and result == read
  }

  claim before settings_file.read(_, fallback) {
    fallback.threshold == @threshold and fallback.max_wait == @max_wait and fallback.slots == @slots
  }

  given = Policy { threshold: @threshold, max_wait: @max_wait, slots: @slots }
  file = @settings else return given
  settings_file.read(file.path(), fallback: given)
}

// Queues each line of the input. Returns false if it couldn't be read, which doesn't stop the other
// producers.
fn produce(producer: Producer, input: Input, notices: Notices) -> Bool {
  // Each line that's read is queued once and unchanged, before the next is read.
  claim before relay.queue(owner, message) {
    owner == producer and last Lines.next returned some(line) and message == line
  }

  claim before relay.queue {
    after relay.queue returned _ { Lines.next called }
  }

  claim before Lines.next {
    after Lines.next returned some(_) { relay.queue called }
  }

  claim after Lines.next returned some(_) { relay.queue called }

  // It gives up on its input only if opening or reading that failed.
  claim before reading.open(opened) { identical(opened, input) }
  claim result or reading.open failed _ or Lines.next failed _

  // Only a cancel excuses an input that wasn't read to its end.
  claim result
    == (last Lines.next returned none
      or Lines.next failed io.Error { reason: :canceled, .. }
      or reading.open failed io.Error { reason: :canceled, .. })

  {
    var reader = reading.open(input)
    while reader.next() is some(line) { relay.queue(producer, line) }
  } catch e {
    if e is io.Error { reason: :canceled, .. } { return true }
    notices.print("credit-ring: {e}")
    return false
  }

  true
}

fn write_lines(messages: [Message]) {
  claim if succeeds {
    io.printed() == messages.flat_map(message => message + ['\n'])
  }

  var lines = List<u8>()
  for message in messages {
    lines.extend(message)
    lines.push('\n')
  }

  io.write_stdout(lines)
}

// Relays every input to its end, and returns the exit code.
fn relay_inputs(inputs: [Input], notices: Notices) -> u8 {
  // Each input has a producer, and so a share of the queue, of its own.
  claim before produce(producer, input, _) {
    producer < inputs.size and identical(input, inputs[producer])
  }

  were_read = relay.run(
    () => tasks.map_index(inputs.size, at => produce(at, inputs[at], notices)),
    write_lines,
  ) catch e {
    notices.print("credit-ring: messages were lost: {e}")
    return 3
  }

  if were_read.has(false) { 1 } else { 0 }
}

// Reads the settings file again and applies it. Returns what to tell the operator.
fn reload(options: Options) -> Text {
  // A good reading is applied whole, and a bad one not at all.
  claim before periods.change(policy) { last Options.read_policy returned read and policy == read }
  claim after Options.read_policy returned _ { periods.change called }
  claim options.settings is none or Options.read_policy called

  // The report of a period that ends is passed on.
  claim every periods.change returned ended {
    if ended is some(report) { result == report }
  }

  if options.settings is none { return "no settings file" }

  // The end of the run would otherwise cut the reading short, and that would look like a bad file.
  policy = tasks.uncanceled(forever, () => options.read_policy()) catch e {
    return "credit-ring: {e}"
  }

  periods.change(policy) else "settings unchanged"
}

fn answer_signals(options: Options, signals: sockets.SignalQueue) {
  while signals.next() is some(signal) {
    unprinted.queue(
      if signal is :usr2 { :lasting(reload(options)) } else { :interim(periods.report()) }
    )
  }
}

// Runs `work`, and returns its result and any stop signal, which cancels `work` and nothing else.
// It reloads at each SIGUSR2, and prints the report at each SIGUSR1 and at the end.
fn with_controls<R: Owned>(
  options: Options,
  notices: Notices,
  work: fn() -> R,
) -> (R, unix.SignalKind?) {
  with Unprinted = AnswerQueue() {
    sockets.receive_signals([:usr1, :usr2], signals => {
      sockets.until_signal([:int, :term, :hup], forever, () => {
        unprinted.with_printer(
          text => notices.print(text),
          () => {
            outcome = side_task.run_during(work, () => answer_signals(options, signals))
            unprinted.queue(:lasting(periods.report()))
            outcome
          },
        )
      })
    })
  }
}

fn main() -> u8 {
  options = cli.read<Options>("credit-ring") catch e { return cli.report(e) }
  notices = Notices()
  policy = options.read_policy() catch e {
    notices.print("credit-ring: {e}")
    return 2
  }

  var named = options.inputs.map(input => input.path())
  if named.is_empty() { named.push(none) }
  inputs = plumbing.inputs_to_read(named) catch e {
    notices.print("credit-ring: {e}")
    return 2
  }

  (exit_code, stopped_by) = with Ring = RingBuffer(policy.slots),
      Outbox = MessageQueue(producers: inputs.size),
      CurrentPeriod = Period.first(policy, Clock.monotonic()) {
    // A stop signal ends the reading, and what has been read still goes out.
    with_controls(options, notices, () => relay_inputs(inputs, notices))
  }

  if exit_code == 0 and stopped_by is some(signal) { Signals.exit_with_signal(signal) }
  exit_code
}
