// What the operator's signals do. SIGUSR1 asks for a report, SIGUSR2 for a reading of the settings
// file, and SIGINT, SIGTERM and SIGHUP for a stop.
import sockets { SignalQueue }
import tasks
import unix
import ./notices { Notices, error_notice }
import ./options { Options }
import ./periods
import ./side_task
import ./unprinted { NoticeQueue, Unprinted }

// Reads the settings file again and applies it. Returns the notice for the operator.
fn reload(options: Options) -> Text {
  // A good reading is applied whole, and a bad one not at all.
  claim before periods.change(settings) {
    last Options.read_settings returned read and settings == read
  }

  claim after Options.read_settings returned _ { periods.change called }
  claim options.settings_file is none or Options.read_settings called

  // The report of a period that ends is passed on.
  claim every periods.change returned ended {
    if ended is some(report) { result == report }
  }

  if options.settings_file is none { return "no settings file" }

  // The end of the run would otherwise cut the reading short, and that would look like a bad file.
  settings = tasks.uncanceled(forever, () => options.read_settings()) catch e {
    return error_notice("{e}")
  }

  periods.change(settings) else "settings unchanged"
}

fn handle_signals(options: Options, signals: SignalQueue) {
  while signals.next() is some(signal) {
    if signal is :usr2 {
      unprinted.queue(:lasting(reload(options)))
    } else {
      unprinted.queue(:interim(periods.report_so_far()))
    }
  }
}

// Handles SIGUSR1 and SIGUSR2 until `work` returns, and then queues the last period's report.
fn handle_during<R: Owned>(work: fn() -> R, options: Options, signals: SignalQueue) -> R {
  outcome = side_task.run_during(work, () => handle_signals(options, signals))
  unprinted.queue(:lasting(periods.report_so_far()))
  outcome
}

// A stop signal cancels `work`, which may then take as long as it needs. The other two are queued
// for it to read.
fn with_signals_caught<R: Owned>(work: fn(SignalQueue) -> R) -> (R, unix.SignalKind?) {
  sockets.receive_signals([:usr1, :usr2], signals => {
    sockets.until_signal([:int, :term, :hup], forever, () => work(signals))
  })
}

// Runs `work`, and returns its result and any stop signal, which cancels `work` and nothing else.
// It reloads at each SIGUSR2, and prints the report at each SIGUSR1 and at the end.
pub fn run<R: Owned>(options: Options, notices: Notices, work: fn() -> R) -> (R, unix.SignalKind?) {
  with Unprinted = NoticeQueue() {
    // The signals stay caught until the last report has been printed.
    with_signals_caught(signals => {
      unprinted.with_printer(
        text => notices.print(text),
        () => handle_during(work, options, signals),
      )
    })
  }
}
