// Decides what's news to each consignee, by comparing each forecast with what they expect.
import idmap { Id }
import ./history { History, Message, last_word }
import ./network { Consignee, Network }
import ./notices { Change, Expectation, Forecast, Notice, Outlook, Revision }
import ./times { Minute }

part proofs/news

// The arrival that the consignee was last given, whatever the schedule was then, or else the one
// that was scheduled when the goods were first found, or else the one that's scheduled now. It's
// none if they were told that it isn't known.
spec fn expected_arrival(history: History, consignee: Text, revision: Revision) -> Minute? {
  if last_word(history.messages, consignee, revision.consignment) is some(told) {
    return told.revised
  }

  history.findings.get((consignee, revision.consignment)) else revision.scheduled
}

// A consignee who has been told of the goods is owed any other arrival. One who hasn't is owed only
// a later one, or that the goods are stranded.
spec fn is_owed(history: History, consignee: Text, revision: Revision) -> Bool {
  expected = expected_arrival(history, consignee, revision)
  if last_word(history.messages, consignee, revision.consignment) is not none {
    return revision.revised != expected
  }

  arrival = revision.revised else return true
  expected is some(minute) and arrival > minute
}

fn expectation(history: History, consignee: Text, revision: Revision) -> Expectation {
  if history.last_told(consignee, revision.consignment) is some(told) { return :told(told.revised) }
  :scheduled(history.findings.get((consignee, revision.consignment)) else revision.scheduled)
}

pub fn is_news(history: History, consignee: Text, revision: Revision) -> Bool {
  match (expectation(history, consignee, revision), revision.revised) {
    (:told(last), revised) => revised != last
    (:scheduled(expected), some(revised)) => revised > expected
    (:scheduled(_), none) => true
  }
}

fn change_for(history: History, consignee: Text, forecast: Forecast) -> Change {
  if not forecast.revision.is_on_schedule() { return Change { forecast, corrects: none } }
  Change { forecast, corrects: expectation(history, consignee, forecast.revision) }
}

// Returns the part of an outlook that its consignee hasn't been told, or none if nothing is new.
pub fn news_in(history: History, outlook: Outlook) -> Notice? {
  // A consignee hears just what they're owed, which is never the arrival that they expect. A
  // message in doubt counts as told.
  claim if result is some(news) {
    news.consignee == outlook.consignee
      and not news.changes.is_empty()
      and every change in news.changes {
        revision = change.forecast.revision
        outlook.forecasts.has(change.forecast)
          and is_owed(history, outlook.consignee.code, revision)
          and expected_arrival(history, outlook.consignee.code, revision) != revision.revised
      }
  }

  claim every forecast in outlook.forecasts {
    if is_owed(history, outlook.consignee.code, forecast.revision) {
      result is some(news) and any change in news.changes { change.forecast == forecast }
    }
  }

  // News of goods that are on schedule, and no other, quotes the arrival that it corrects.
  claim if result is some(news) {
    every change in news.changes {
      revision = change.forecast.revision
      if revision.revised == revision.scheduled {
        change.corrects is some(expected)
          and expected.arrival() == expected_arrival(history, outlook.consignee.code, revision)
      } else {
        change.corrects is none
      }
    }
  }

  claim if outlook.has_no_repeats() and result is some(news) { news.has_no_repeats() }

  changes = outlook.forecasts
    .filter(forecast => is_news(history, outlook.consignee.code, forecast.revision))
    .map(forecast => change_for(history, outlook.consignee.code, forecast))
  if changes.is_empty() { return none }
  Notice { consignee: outlook.consignee, changes }
}

fn notice_for(history: History, network: Network, owner: Id<Consignee>) -> Notice? {
  require network.consignees.has(owner)
  claim result == news_in(history, notices.outlook_for(network, owner))

  news_in(history, notices.outlook_for(network, owner))
}

pub fn due_notices(history: History, network: Network) -> List<Notice> {
  // What's due is the news in each consignee's outlook, no more and no less.
  claim every due in result {
    any owner in network.consignees.by_id.ids() { notice_for(history, network, owner) == due }
  }

  claim every owner: Id<Consignee> {
    if network.consignees.has(owner) and notice_for(history, network, owner) is some(due) {
      result.has(due)
    }
  }

  claim notices.is_one_each(result)

  ids = network.consignees.by_id.ids()
  due = ids.filter_map(id => notice_for(history, network, id))
  proof distinct_values(
    ids.map(id => notice_for(history, network, id)),
    due,
    notice => notice.consignee.code,
  )
  due
}
