// What follows for reruns and write-backs from the rule for news.
part of news

// Anything that has been found of this outlook's goods since `earlier` has the schedule that they
// have now, as it does while the files stay the same.
spec fn has_same_schedules(earlier: History, later: History, outlook: Outlook) -> Bool {
  every forecast in outlook.forecasts {
    key = (outlook.consignee.code, forecast.revision.consignment)
    later.findings.get(key) == earlier.findings.get(key)
      or (not earlier.findings.has(key) and later.findings.get(key) == forecast.revision.scheduled)
  }
}

// Nobody is mailed twice. Once a run has recorded the news in an outlook, a rerun finds nothing
// more in it, whether the message was confirmed or the run was cut off, and whoever else was
// mailed.
pub proof fn recorded_news_is_not_repeated(
  earlier: History,
  later: History,
  outlook: Outlook,
  news: Notice,
  at: Int,
) {
  require outlook.has_no_repeats(), news_in(earlier, outlook) == news
  require has_same_schedules(earlier, later, outlook)
  require earlier.messages.is_prefix_of(later.messages),
    earlier.messages.size <= at < later.messages.size
  require later.messages[at].reaches(news.consignee.code)
  require later.messages[at].attempt.revisions
    == news.changes.map(change => change.forecast.revision)
  require every other in earlier.messages.size..later.messages.size {
    other == at or not later.messages[other].reaches(outlook.consignee.code)
  }

  claim news_in(later, outlook) is none

  // Nobody is left with a wrong arrival, even of goods that the message didn't list.
  claim every forecast in outlook.forecasts {
    if last_word(later.messages, outlook.consignee.code, forecast.revision.consignment)
        is some(told) {
      told.revised == forecast.revision.revised
    }
  }

  spec code = outlook.consignee.code
  others_leave_last_word(later.messages, earlier.messages.size, at, code)
  others_leave_last_word(later.messages, at + 1, later.messages.size, code)
  prove every change in news.changes {
    revision = change.forecast.revision
    last_word(later.messages[..at + 1], code, revision.consignment) == revision
  }
}

// Nobody is forgotten. News stays due while the only messages since are unsent, or someone else's.
pub proof fn unsent_news_stays_due(
  earlier: History,
  later: History,
  outlook: Outlook,
  change: Change,
) {
  require earlier.messages.is_prefix_of(later.messages), has_same_schedules(earlier, later, outlook)
  require every at in earlier.messages.size..later.messages.size {
    not later.messages[at].reaches(outlook.consignee.code)
  }

  claim if news_in(earlier, outlook) is some(news) and news.changes.has(change) {
    news_in(later, outlook) is some(still) and still.changes.has(change)
  }

  others_leave_last_word(
    later.messages, earlier.messages.size, later.messages.size, outlook.consignee.code,
  )
}

// Once goods have been found, no new booking hides their delay from a consignee who has been told
// nothing of them. Nor does it make one up, unless its own schedule is later than they expect.
pub proof fn write_backs_leave_delays(
  history: History,
  consignee: Text,
  consignment: Text,
  expected: Minute,
  new_schedule: Minute,
  real_arrival: Minute?,
) {
  require history.findings.get((consignee, consignment)) == expected
  require last_word(history.messages, consignee, consignment) is none

  claim {
    is_mailed = is_news(history, consignee, notices.revise(consignment, new_schedule, real_arrival))
    match real_arrival {
      some(arrival) if arrival <= expected => is_mailed == (new_schedule > expected)
      else => is_mailed
    }
  }
}

proof fn others_leave_last_word(messages: [Message], from: Int, to: Int, consignee: Text) {
  require 0 <= from <= to <= messages.size,
    every at in from..to { not messages[at].reaches(consignee) }
  claim every consignment: Text {
    last_word(messages[..to], consignee, consignment)
      == last_word(messages[..from], consignee, consignment)
  }

  if from < to { others_leave_last_word(messages, from, to - 1, consignee) }
}

// If no two of these optionals have the same key, then nor do the values that are in them.
proof fn distinct_values<T: Exact>(optionals: [T?], values: [T], key: fn(T) -> Text) {
  require identical(values, optionals.filter_map(optional => optional))
  require every later in 0..optionals.size {
    every earlier in 0..later {
      if optionals[earlier] is some(a) and optionals[later] is some(b) { key(a) != key(b) }
    }
  }

  claim values.all_distinct(key)

  if optionals.size > 0 {
    rest = optionals[..optionals.size - 1]
    distinct_values(rest, rest.filter_map(optional => optional), key)
  }
}
