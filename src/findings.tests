import ./entries { Findings }
import ./samples { book, cancelled, corridor, delay, report }

test "goods are found once, if they're late, stranded or rebooked" {
  var network = corridor()
  for (name, legs) in [
    ("late", "ab1"),
    ("punctual", "ab2"),
    ("rebooked", "ab1 bc1 cd3"),
    ("stranded", "ab3"),
  ] {
    _ = book(edit network, name, "ann", legs)
  }

  delay(edit network, "ab1", 21)
  report(edit network, "ab3", cancelled)
  findings = new_findings(History.new(), network)
  expect findings.map(finding => "{finding.consignee}: {finding.consignment} {finding.scheduled}")
    == ["ann: late 100", "ann: rebooked 780", "ann: stranded 500"]

  var history = History.new()
  expect history.add(:found(Findings { findings }))
  expect new_findings(history, network).is_empty()
}
