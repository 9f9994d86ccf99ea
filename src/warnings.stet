// Speaks to the coordinator, on standard error.
import system

pub fn warn(message: Str) { Log.line("delay-notifier: {system.unquoted_line(message)}") }
