// Prints reports and errors to standard error, without disturbing the messages.
import io
import tasks
import ./plumbing

pub type Notices { shares_output: Bool }

pub fn Notices.new() -> Notices { Notices { shares_output: plumbing.errors_share_output() } }

// Prints the text and a line feed, even after a stop signal. A failure has nowhere to be reported.
pub fn Notices.print(self, text: Str) {
  // A notice goes by standard output just when that's where standard error leads.
  claim if @shares_output { io.print_error never called } else { io.write_stdout never called }

  if @shares_output {
    // This takes turns with the consumer's writes, so it can't land inside a message.
    tasks.uncanceled(forever, () => io.write_stdout("{text}\n") catch _ {})
  } else {
    io.print_error(text)
  }
}
