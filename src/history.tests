import ./sample_entries { bolts_at, history_of, sending, settled }

test "an entry that's out of order is refused" {
  var history = history_of([sending(1, bolts_at(200))])
  expect not history.add(sending(each(1, 3), bolts_at(300)))
  expect not history.add(settled(each(0, 2), :sent))
}
