// What a run says to the coordinator. A mistake that stops one is worded where it's found.
import io
import system
import ./alerts { Alert, find_alerts }
import ./entries { Attempt, Outcome }
import ./history { History }
import ./messages
import ./network { Network }
import ./notices { Notice }
import ./relay { Reply }

pub fn warn(message: Str) { Log.line("delay-notifier: {system.unquoted_line(message)}") }

// Writes to standard output at once. Unlike `Console.print`, this doesn't end the program if the
// reader has gone, as after `| head`, so the rest of the mail still goes out.
fn show(text: Str) {
  io.write_stdout(text) catch e {
    if e.reason is not :closed { warn("{e}") }
  }
}

// ## Before the mail

pub fn warn_of_torn_entry(line_number: Int) {
  warn(
    "journal.jsonl, line {line_number}: the entry is unfinished, and is left out. Unless a crash "
      + "or a full disk did that, messages may be repeated."
  )
}

// Lists the rebookings, and warns of stranded goods and of messages in doubt.
pub fn brief(network: Network, history: History) { show_briefing(find_alerts(network), history) }

// A dry run records no findings, so its rebookings aren't yet safe to write back.
pub fn brief_dry_run(network: Network, history: History) {
  alerts = find_alerts(network)
  show_briefing(alerts, history)
  if alerts.any(alert => alert.broken.any(broken => broken.rebooked is not none)) {
    warn("send before you write these rebookings back")
  }
}

fn show_briefing(alerts: [Alert], history: History) {
  rebookings = alerts.map(rebooking_lines).join("")
  if not rebookings.is_empty() { show("{rebookings}\n") }

  for warning in alerts.filter_map(stranded_warning) { warn(warning) }
  for attempt in history.unconfirmed() { warn_unconfirmed(attempt) }
}

// A line for each lost leg that has a replacement.
fn rebooking_lines(alert: Alert) -> Text {
  var lines = ""
  for broken in alert.broken {
    leg = broken.rebooked else continue
    lines.add("Rebook {alert.consignment} at {broken.hub}: {broken.cause()}, take {leg}\n")
  }

  lines
}

// Returns none unless the goods are stranded.
pub fn stranded_warning(alert: Alert) -> Text? {
  broken = try alert.broken.first_where(each => each.rebooked is none)
  reason = if broken.is_cancelled {
    "{broken.cause()}, and no departure follows in time"
  } else {
    "no departure follows {broken.lost} in time"
  }

  "{alert.consignment} is stranded at {broken.hub}: {reason}"
}

fn warn_unconfirmed(attempt: Attempt) {
  warn(
    "message {attempt.number} to {attempt.email} may not have been sent. Look for "
      + "{attempt.message_id} in the relay's log, and record the answer with `settle`."
  )
}

// ## The mail

fn count_messages(count: Int) -> Text { count.with_noun("message", "messages") }

pub fn show_previews(due: [Notice]) {
  for notice in due { Console.print(messages.preview(notice)) }
  Console.print("Dry run: {count_messages(due.size)} would be sent.")
}

pub fn show_result(attempt: Attempt, reply: Reply) {
  message = "message {attempt.number} to {attempt.email}"
  match reply {
    :accepted => show("Sent {message}\n")
    :refused(reason) | :unavailable(reason) => warn("{message} failed: {reason}")
    :unconfirmed(reason) => {
      warn("{message} wasn't confirmed: {reason}")
      warn_unconfirmed(attempt)
    }
  }
}

pub fn show_total(sent_count: Int, due_count: Int) {
  Console.print("Sent {sent_count.with_commas()} of {count_messages(due_count)}.")
}

pub fn show_settlement(number: Int, outcome: Outcome) {
  Console.print("Message {number} is recorded as {outcome.name}.")
}
