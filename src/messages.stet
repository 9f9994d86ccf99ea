// The words of a consignee's message.
import time
import ./notices { BrokenConnection, Change, Notice }
import ./times { Minute }

pub fn subject(notice: Notice) -> Text {
  if notice.changes is [change] {
    return "Revised arrival for consignment {change.forecast.revision.consignment}"
  }

  "Revised arrivals for {notice.changes.size} consignments"
}

fn describe_connection(broken: BrokenConnection) -> Text {
  outcome = match broken.rebooked {
    some(leg) => "rebooked on {leg}"
    none => "and the route has no later departure"
  }

  "Connection broken at {broken.hub}: {broken.cause()}, {outcome}"
}

fn describe_arrival(arrival: Minute?, offset: time.Offset) -> Text {
  arrival.map(minute => times.format(minute, offset)) else "not known yet"
}

fn describe_change(change: Change) -> Text {
  forecast = change.forecast
  revision = forecast.revision
  var lines: List<Text> = [
    "Consignment {revision.consignment} to {forecast.destination}",
    match change.corrects {
      some(expected) => "Last advised:      {describe_arrival(expected.arrival(), forecast.offset)}"
      none => "Scheduled arrival: {times.format(revision.scheduled, forecast.offset)}"
    },
    "Revised arrival:   {describe_arrival(revision.revised, forecast.offset)}",
  ]

  for broken in forecast.broken { lines.push(describe_connection(broken)) }
  if change.corrects is none and forecast.unpunctual_last_leg is some(leg) {
    minutes = leg.report.delay().abs().with_noun("minute", "minutes")
    direction = if leg.report.delay() < 0 { "early" } else { "late" }
    lines.push("The last leg, {leg.name}, is {minutes} {direction}")
  }

  lines.join("\n  ")
}

fn can_blame_delay(change: Change) -> Bool {
  change.corrects is none and not change.forecast.broken.any(broken => broken.is_cancelled)
}

fn opening(changes: [Change]) -> Text {
  goods = if changes.size == 1 { "this consignment" } else { "these consignments" }
  if changes.all(can_blame_delay) {
    "A delay has changed the arrival of {goods}."
  } else {
    "The arrival of {goods} has changed."
  }
}

pub fn body(notice: Notice) -> Text {
  """
    Dear {notice.consignee.mailbox.name},

    {opening(notice.changes)}

    {notice.changes.map(describe_change).join("\n\n")}

    """
}

// The message as a dry run shows it.
pub fn preview(notice: Notice) -> Text {
  to = notice.consignee.mailbox
  "To: {to.name} <{to.address.as_str()}>\nSubject: {subject(notice)}\n\n{body(notice)}"
}
