// Speaks to the coordinator while a run is under way.
import io
import system

pub fn warn(message: Str) { Log.line("delay-notifier: {system.unquoted_line(message)}") }

// Writes to standard output at once. Unlike `Console.print`, this doesn't end the program if the
// reader has gone, as after `| head`, so the rest of the mail still goes out.
pub fn show(text: Str) {
  io.write_stdout(text) catch e {
    if e.reason is not :closed { warn("{e}") }
  }
}
