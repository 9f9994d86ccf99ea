// The words of a consignee's message.
import ./notices { BrokenConnection, Change, Notice }
import ./times

pub fn subject(notice: Notice) -> Text {
  if notice.changes is [change] {
    return "Revised arrival for consignment {change.forecast.revision.consignment}"
  }

  "Revised arrivals for {notice.changes.size} consignments"
}

fn describe_connection(broken: BrokenConnection) -> Text {
  outcome = match broken.rebooked {
    some(leg) => "rebooked on {leg}"
    none => "and the route has no later departure"
  }

  "Connection broken at {broken.hub}: missed {broken.missed}, {outcome}"
}

fn describe_change(change: Change) -> Text {
  forecast = change.forecast
  revision = forecast.revision
  revised =
    revision.revised.map(minute => times.format(minute, forecast.offset)) else "not known yet"
  var lines: List<Text> = [
    "Consignment {revision.consignment} to {forecast.destination}",
    "Scheduled arrival: {times.format(revision.scheduled, forecast.offset)}",
    "Revised arrival:   {revised}",
  ]

  for broken in forecast.broken { lines.push(describe_connection(broken)) }
  if forecast.late_last_leg is some(leg) {
    lines.push("The last leg, {leg.name}, is {leg.delay.with_noun("minute", "minutes")} late")
  }

  lines.join("\n  ")
}

pub fn body(notice: Notice) -> Text {
  count = if notice.changes.size == 1 { "this consignment" } else { "these consignments" }
  """
    Dear {notice.consignee.mailbox.name},

    A delay has changed the arrival of {count}.

    {notice.changes.map(describe_change).join("\n\n")}

    """
}

// The message as a dry run shows it.
pub fn preview(notice: Notice) -> Text {
  to = notice.consignee.mailbox
  "To: {to.name} <{to.address.as_str()}>\nSubject: {subject(notice)}\n\n{body(notice)}"
}
