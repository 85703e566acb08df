// The command. Each input is a producer, each line is a message, and the consumer writes the
// messages to standard output.
import cli
import io
import sockets
import tasks
import ./controls
import ./notices { Notices, command_name, error_notice }
import ./options { Options }
import ./outbox { MessageQueue, Outbox }
import ./periods { CurrentPeriod, Period }
import ./plumbing { Input }
import ./producers { produce }
import ./reading/packets
import ./relay
import ./ring { Message, Ring, RingBuffer }
import ./sender
import ./unprinted

// Only the sender moves messages, so its claims cover every batch.
claim never uses Ring.post except [sender.run]
claim never uses Outbox.take_oldest except [sender.run]
claim never uses Ring.close except [sender.run]
claim never uses CurrentPeriod.record except [sender.run]

// The same goes for the producers and the consumer.
claim never uses Outbox.add except [relay.queue]
claim never uses relay.queue except [produce]
claim never uses Ring.receive except [relay.consume]
claim never uses Ring.grant except [relay.consume]

// Nothing but messages and --help goes to standard output, unless standard error leads there too.
claim never uses Stdout except [write_lines, Notices.print, cli.read, cli.report]
claim before write_lines inside relay.hand_over { true }  // Only a delivery may call it.

// After the options, only notices go to standard error. This covers `Stderr` as well as the log.
claim never uses Log except [Notices.print, cli.read, cli.report]
claim never uses Exec except [Notices.new, packets.are_on_stdin]
claim never uses Net except [Notices.print]

// Reports wait to be printed only while the stop signals are caught, so that those can't lose one.
claim before unprinted.with_printer inside sockets.until_signal { true }

claim before sockets.until_signal(stops, grace, _) {
  stops.has(:int) and stops.has(:term) and stops.has(:hup) and grace == forever
}

// The settings are read by the options that were given.
claim before Options.read_settings(used) {
  any cli.read<Options> returned options { identical(used, options) }
}

// Each period and the ring go by the three values that one reading returned.
claim never uses CurrentPeriod.start_next except [periods.change]
claim never uses Ring.resize except [periods.change]
claim never uses periods.change except [controls.reload]

claim before Period.first(settings, _) {
  last Options.read_settings returned read and settings == read
}

claim before RingBuffer.new(slots) {
  last Options.read_settings returned read and slots == read.slots
}

// The credit can reach each period's threshold.
claim before Period.first(settings, _) { settings.threshold <= settings.slots }
claim before CurrentPeriod.start_next(settings, _) { settings.threshold <= settings.slots }

fn write_lines(messages: [Message]) {
  claim if succeeds {
    io.printed() == messages.flat_map(message => message + ['\n'])
  }

  var lines = List<u8>()
  for message in messages {
    lines.extend(message)
    lines.push('\n')
  }

  io.write_stdout(lines)
}

// Relays every input to its end, and returns the exit code.
fn relay_inputs(inputs: [Input], notices: Notices) -> u8 {
  // Each input has a producer, and so a share of the queue, of its own.
  claim before produce(producer, input, _) {
    producer < inputs.size and identical(input, inputs[producer])
  }

  were_read = relay.run(
    () => tasks.map_index(inputs.size, at => produce(at, inputs[at], notices)),
    write_lines,
  ) catch e {
    notices.print(error_notice("messages were lost: {e}"))
    return 3
  }

  if were_read.has(false) { 1 } else { 0 }
}

fn main() -> u8 {
  options = cli.read<Options>(command_name) catch e { return cli.report(e) }
  notices = Notices()
  settings = options.read_settings() catch e {
    notices.print(error_notice("{e}"))
    return 2
  }

  inputs = plumbing.inputs_to_read(options.input_paths()) catch e {
    notices.print(error_notice("{e}"))
    return 2
  }

  (exit_code, stopped_by) = with Ring = RingBuffer(settings.slots),
      Outbox = MessageQueue(producers: inputs.size),
      CurrentPeriod = Period.first(settings, Clock.monotonic()) {
    // A stop signal ends the reading, and what has been read still goes out.
    controls.run(options, notices, () => relay_inputs(inputs, notices))
  }

  if exit_code == 0 and stopped_by is some(signal) { Signals.exit_with_signal(signal) }
  exit_code
}
