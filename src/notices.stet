// A notice is any text for standard error, such as a report or an error. This prints notices
// without disturbing the messages.
import exec
import io
import net
import tasks
import ./plumbing

pub const command_name = "credit-ring"

// Returns the notice for an error, which begins with the command's name.
pub fn error_notice(problem: Str) -> Text { "{command_name}: {problem}" }

type Route =
  | with_output         // Standard error leads to the same place as standard output.
  | stream(net.ConnId)  // Its reader may stall, and a write to this holds up only its own task.
  | direct              // A write blocks every task, which is fine for a file.

pub type Notices { route: Route }

// Make only one, since each may open a descriptor.
pub fn Notices.new() -> Notices {
  claim (result.route is :with_output) == plumbing.errors_share_output returned true
  claim before Exec.standard_stream(stream) { stream == :error }

  if plumbing.errors_share_output() { return Notices { route: :with_output } }
  if plumbing.errors_may_stall() and Exec.standard_stream(:error) is :ok(errors) {
    return Notices { route: :stream(errors) }
  }

  Notices { route: :direct }
}

// Prints the text and a line feed, even after a stop signal. A failure has nowhere to be reported.
pub fn Notices.print(self, text: Str) {
  // A notice goes by standard output just when that's where standard error leads.
  claim if @route is :with_output {
    io.print_error never called and Net.write never called
  } else {
    io.write_stdout never called
  }

  tasks.uncanceled(forever, () => match @route {
    // This takes turns with the consumer's writes, so it can't land inside a message.
    :with_output => io.write_stdout("{text}\n") catch _ {}
    // A plain `Net.write` would give up on a TCP connection after 30 seconds.
    :stream(errors) => _ = net.write_counted(errors, "{text}\n", idle: forever)
    :direct => io.print_error(text)
  })
}
