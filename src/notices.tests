import ./samples { book, corridor, delay, first_notices, leg, network_of }

fn summary(network: Network) -> Text {
  lines = first_notices(network).map(notice => {
    arrivals = notice.changes.map(change => {
      revision = change.forecast.revision
      revised = revision.revised.map(minute => "{minute}") else "stranded"
      "{revision.consignment} {revision.scheduled}>{revised}"
    })

    "{notice.consignee.code}: {arrivals.join(", ")}"
  })

  lines.join("; ")
}

test "each consignee gets one notice, of their own changed consignments" {
  var network = corridor()
  _ = book(edit network, "bolts", "ann", "ab1 bc1 cd1")
  _ = book(edit network, "tea", "bo", "ab1 bc1")
  _ = book(edit network, "nuts", "ann", "ab1")
  _ = book(edit network, "nails", "ann", "ab2")
  _ = book(edit network, "rice", "cy", "ab1 bc1 cd3")
  expect summary(network) == ""

  delay(edit network, "ab1", 21)
  expect summary(network) == "ann: bolts 380>580, nuts 100>121; bo: tea 250>450"
}

test "a forecast names every hub where a connection broke" {
  var network = corridor()
  bolts = book(edit network, "bolts", "ann", "ab1 bc1 cd1")
  delay(edit network, "ab1", 21)
  expect forecast_of(network, bolts).broken == [
    BrokenConnection { hub: "B", lost: "bc1", is_cancelled: false, rebooked: "bc2" },
    BrokenConnection { hub: "C", lost: "cd1", is_cancelled: false, rebooked: "cd2" },
  ]
}

test "stranded goods have no arrival, and no broken connections beyond their hub" {
  var network = corridor()
  bolts = book(edit network, "bolts", "ann", "ab1 bc1 cd1")
  delay(edit network, "ab1", 500)
  expect summary(network) == "ann: bolts 380>stranded"
  expect forecast_of(network, bolts).broken
    == [BrokenConnection { hub: "B", lost: "bc1", is_cancelled: false, rebooked: none }]
}

test "a replacement that overtakes the booked leg leaves the arrival as scheduled" {
  var network =
    network_of([leg("in", "AB", 0, 100), leg("slow", "BC", 130, 900), leg("fast", "BC", 200, 300)])
  _ = book(edit network, "bolts", "ann", "in slow")
  delay(edit network, "in", 1)
  expect summary(network) == ""
}
