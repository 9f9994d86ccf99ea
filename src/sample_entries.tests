// Short ways to build a history in a test. Its messages tell ann of her bolts.
import ./entries { Attempt, Entry, Finding, Findings, Outcome, Settlement }
import ./history { History }
import ./notices { Revision }
import ./times { Minute }

pub fn bolts_at(arrival: Minute?) -> Revision { notices.revise("bolts", 100, arrival) }

pub fn sending(number: Int, revision: Revision) -> Entry {
  :sending(Attempt {
    number,
    at: Moment.epoch(),
    consignee: "ann",
    email: "ann@example.com",
    message_id: "id",
    revisions: [revision],
  })
}

pub fn settled(number: Int, outcome: Outcome) -> Entry { :settled(Settlement { number, outcome }) }

pub fn found(consignee: Str, scheduled: Minute) -> Entry {
  :found(Findings { findings: [Finding { consignee, consignment: "bolts", scheduled }] })
}

pub fn history_of(entries: [Entry]) -> History {
  var history = History.new()
  for entry in entries { expect history.add(entry) }
  history
}
