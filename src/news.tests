import ./sample_entries { bolts_at, found, history_of, sending, settled }

test "a revision that was sent is no longer news to that consignee" {
  history = history_of([sending(1, bolts_at(200)), settled(1, :sent)])
  expect not is_news(history, "ann", bolts_at(200))
  expect is_news(history, "ann", bolts_at(each(201, none)))
  expect is_news(history, "bo", bolts_at(200))
  expect history.unconfirmed().is_empty()
}

test "an unconfirmed message counts as told, and is listed" {
  history = history_of([sending(1, bolts_at(200))])
  expect not is_news(history, "ann", bolts_at(200))
  expect history.unconfirmed().map(attempt => attempt.number) == [1]
}

test "a message that wasn't sent leaves the one before it as the last word" {
  history = history_of([
    sending(1, bolts_at(200)),
    settled(1, :sent),
    sending(2, bolts_at(300)),
    settled(2, :unsent),
  ])
  expect is_news(history, "ann", bolts_at(300))
  expect not is_news(history, "ann", bolts_at(200))
}

test "an arrival that moves back to an earlier estimate is news" {
  history = history_of([sending(1, bolts_at(200)), sending(2, bolts_at(300))])
  expect is_news(history, "ann", bolts_at(200))
}

test "an untold consignee expects the schedule of their first finding or message" {
  unsent = sending(1, notices.revise("bolts", 150, 900))
  history = history_of(
    each(
      [found("bo", 120), found("ann", 150), found("ann", 120)],
      [found("ann", 150), sending(1, bolts_at(900)), settled(1, :unsent)],
      [unsent, settled(1, :unsent), found("ann", 120)],
    )
  )
  expect not is_news(history, "ann", bolts_at(each(100, 149, 150)))
  expect is_news(history, "ann", bolts_at(each(151, none)))
  expect is_news(history, "ann", notices.revise("bolts", 151, 151))
  expect is_news(history, "cy", bolts_at(101))
}
