import ./notices
import ./samples { book, cancelled, corridor, delay, report }

fn bolts_at(arrival: Minute?) -> Revision { notices.revise("bolts", 100, arrival) }

fn sending(number: Int, revision: Revision) -> Entry {
  :sending(Attempt {
    number,
    at: Moment.epoch(),
    consignee: "ann",
    email: "ann@example.com",
    message_id: "id",
    revisions: [revision],
  })
}

fn settled(number: Int, outcome: Outcome) -> Entry { :settled(Settlement { number, outcome }) }

fn history_of(entries: [Entry]) -> History {
  var history = History.new()
  for entry in entries { expect history.add(entry) }
  history
}

test "a revision that was sent is no longer news to that consignee" {
  history = history_of([sending(1, bolts_at(200)), settled(1, :sent)])
  expect not history.is_news("ann", bolts_at(200))
  expect history.is_news("ann", bolts_at(each(201, none)))
  expect history.is_news("bo", bolts_at(200))
  expect history.unconfirmed().is_empty()
}

test "an unconfirmed message counts as told, and is listed" {
  history = history_of([sending(1, bolts_at(200))])
  expect not history.is_news("ann", bolts_at(200))
  expect history.unconfirmed().map(attempt => attempt.number) == [1]
}

test "a message that wasn't sent leaves the one before it as the last word" {
  history = history_of([
    sending(1, bolts_at(200)),
    settled(1, :sent),
    sending(2, bolts_at(300)),
    settled(2, :unsent),
  ])
  expect history.is_news("ann", bolts_at(300))
  expect not history.is_news("ann", bolts_at(200))
}

test "an arrival that moves back to an earlier estimate is news" {
  history = history_of([sending(1, bolts_at(200)), sending(2, bolts_at(300))])
  expect history.is_news("ann", bolts_at(200))
}

fn found(consignee: Str, scheduled: Minute) -> Entry {
  :found(Findings { findings: [Finding { consignee, consignment: "bolts", scheduled }] })
}

test "an untold consignee expects the schedule of their first finding or message" {
  unsent = sending(1, notices.revise("bolts", 150, 900))
  history = history_of(
    each(
      [found("bo", 120), found("ann", 150), found("ann", 120)],
      [found("ann", 150), sending(1, bolts_at(900)), settled(1, :unsent)],
      [unsent, settled(1, :unsent), found("ann", 120)],
    )
  )
  expect not history.is_news("ann", bolts_at(each(100, 149, 150)))
  expect history.is_news("ann", bolts_at(each(151, none)))
  expect history.is_news("ann", notices.revise("bolts", 151, 151))
  expect history.is_news("cy", bolts_at(101))
}

test "goods are found once, if they're late, stranded or rebooked" {
  var network = corridor()
  for (name, legs) in [
    ("late", "ab1"),
    ("punctual", "ab2"),
    ("rebooked", "ab1 bc1 cd3"),
    ("stranded", "ab3"),
  ] {
    _ = book(edit network, name, "ann", legs)
  }

  delay(edit network, "ab1", 21)
  report(edit network, "ab3", cancelled)
  findings = History.new().new_findings(network)
  expect findings.map(finding => "{finding.consignee}: {finding.consignment} {finding.scheduled}")
    == ["ann: late 100", "ann: rebooked 780", "ann: stranded 500"]
  expect history_of([:found(Findings { findings })]).new_findings(network).is_empty()
}

test "an entry that's out of order is refused" {
  var history = history_of([sending(1, bolts_at(200))])
  expect not history.add(sending(each(1, 3), bolts_at(300)))
  expect not history.add(settled(each(0, 2), :sent))
}
