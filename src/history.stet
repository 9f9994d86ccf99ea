// What the journal's entries say that each consignee has been told, and still expects.
import idmap { Id }
import ./entries { Attempt, Entry, Finding, Findings, Outcome, Settlement }
import ./network { Consignee, Consignment, Network }
import ./notices { Change, Expectation, Forecast, Notice, Outlook, Revision }
import ./times { Minute }

part proofs/history

// A message with no outcome is unconfirmed: the run or the relay stopped at the wrong moment.
data Message { attempt: Attempt, outcome: Outcome? = none }

// The consignee has this message, or may have.
spec fn Message.reaches(self, consignee: Text) -> Bool {
  @attempt.consignee == consignee and @outcome != :unsent
}

data Mention { message: Size, revision: Revision }

pub type History {
  messages: List<Message> = [],
  mentions: Map<(Text, Text), List<Mention>> = Map(),  // by consignee and consignment, oldest first
  findings: Map<(Text, Text), Minute> = Map(),  // likewise, the schedule in the first of each
}
  claim every at, message in @messages { message.attempt.number == at + 1 }
  // `mentions` is an exact index of the messages.
  claim every key: (Text, Text) {
    (@mentions.get(key) else []) == mentions_in(@messages, key.0, key.1)
  }

// The revision of this consignment in the consignee's latest message that has one, leaving out the
// messages that are known to be unsent.
spec fn last_word(messages: [Message], consignee: Text, consignment: Text) -> Revision? {
  latest = messages.last() else return none
  if latest.reaches(consignee)
      and latest.attempt.revisions.last_where(each => each.consignment == consignment)
        is some(revision) {
    return revision
  }

  last_word(messages[..messages.size - 1], consignee, consignment)
}

// The scheduled arrival that this entry first gives for a consignee and a consignment, if any.
spec fn schedule_in(entry: Entry, key: (Text, Text)) -> Minute? {
  match entry {
    :sending(attempt) => if attempt.consignee == key.0 {
      attempt.revisions.first_where(each => each.consignment == key.1)?.scheduled
    } else {
      none
    }
    :settled(_) => none
    :found(Findings { findings }) => findings.first_where(each => each.is_of(key))?.scheduled
  }
}

pub fn History.new() -> History {
  claim result.messages.is_empty() and result.findings.is_empty()

  History {}
}

pub fn History.next_number(self) -> Int { @messages.size + 1 }

pub fn History.has_message(self, number: Int) -> Bool { 1 <= number <= @messages.size }

// Returns false if the entry's number doesn't fit the entries before it.
pub fn History.add(edit self, entry: Entry) -> Bool {
  claim result == match entry {
    :sending(attempt) => attempt.number == old @messages.size + 1
    :settled(settlement) => 1 <= settlement.number <= old @messages.size
    :found(_) => true
  }

  // An entry adds one message or settles one, and no other is changed or forgotten.
  claim @messages
    == if not result {
      old @messages
    } else {
      match entry {
        :sending(attempt) => old @messages + [Message { attempt, outcome: none }]
        :settled(Settlement { number, outcome }) => (old @messages).with_item_at(
          number - 1,
          Message { attempt: (old @messages)[number - 1].attempt, outcome },
        )
        :found(_) => old @messages
      }
    }

  // The first finding or message of some goods fixes their schedule, and nothing changes it.
  claim every key: (Text, Text) {
    @findings.get(key)
      == ((old @findings).get(key) else if result { schedule_in(entry, key) } else { none })
  }

  match entry {
    :sending(attempt) => {
      if attempt.number != @next_number() { return false }
      @add_message(attempt)
      @add_findings(attempt.findings())
    }
    :settled(settlement) => {
      if not @has_message(settlement.number) { return false }
      @messages[settlement.number - 1].outcome = settlement.outcome
      proof outcomes_leave_mentions(old @messages, @messages)
    }
    :found(Findings { findings }) => @add_findings(findings)
  }

  true
}

fn History.add_message(edit self, attempt: Attempt) {
  proved require attempt.number == @next_number()

  for at, revision in attempt.revisions {
    invariant every key: (Text, Text) {
      (@mentions.get(key) else [])
        == mentions_in(@messages, key.0, key.1)
          + if key.0 == attempt.consignee {
            mentions_of(attempt.revisions[..at], @messages.size, key.1)
          } else {
            []
          }
    }

    mention = Mention { message: @messages.size, revision }
    @mentions.get_or_insert((attempt.consignee, revision.consignment), []).push(mention)
  }

  @messages.push(Message { attempt })
}

// Only the first finding of some goods is kept.
fn History.add_findings(edit self, findings: [Finding]) {
  for at, finding in findings {
    invariant every key: (Text, Text) {
      given = findings[..at].first_where(each => each.is_of(key))?.scheduled
      @findings.get(key) == ((old @findings).get(key) else given)
    }

    _ = @findings.get_or_insert((finding.consignee, finding.consignment), finding.scheduled)
  }
}

fn History.finding_for(self, network: Network, id: Id<Consignment>) -> Finding? {
  require network.consignments.has(id)

  // Goods are found if they're late, stranded or rebooked, unless they've been found before as
  // this consignee's.
  claim if notices.forecast_of(network, id) returns forecast {
    Revision { consignment, scheduled, revised } = forecast.revision
    is_affected = revised != scheduled or forecast.broken.size > 0
    network.owners.owner_of(id) is some(owner) and {
      consignee = network.consignees.at(owner).code
      is_new = is_affected and not @findings.has((consignee, consignment))
      result == if is_new { Finding { consignee, consignment, scheduled } } else { none }
    }
  }

  owner = network.owners.owner_of(id) else panic("every consignment has an owner")
  consignee = network.consignees.at(owner).code
  consignment = network.consignments.at(id).name
  if @findings.has((consignee, consignment)) { return none }

  forecast = notices.forecast_of(network, id)
  if forecast.revision.is_on_schedule() and forecast.broken.is_empty() { return none }
  Finding { consignee, consignment, scheduled: forecast.revision.scheduled }
}

// Returns the findings that the journal doesn't have yet.
pub fn History.new_findings(self, network: Network) -> List<Finding> {
  // No consignment is passed over, and no finding is made up.
  claim every finding in result {
    any id in network.consignments.by_id.ids() { @finding_for(network, id) == finding }
  }

  claim every id: Id<Consignment> {
    if network.consignments.has(id) and @finding_for(network, id) is some(finding) {
      result.has(finding)
    }
  }

  network.consignments.by_id.ids().filter_map(id => @finding_for(network, id))
}

// An unconfirmed message counts as told, because sending it again could mail someone twice.
pub fn History.last_told(self, consignee: Text, consignment: Text) -> Revision? {
  claim result == last_word(@messages, consignee, consignment)

  proof last_mention_is_last_word(@messages, @messages.size, consignee, consignment)
  mentions = try @mentions.get((consignee, consignment))
  mentions.last_where(mention => @messages[mention.message].outcome != :unsent)?.revision
}

// The arrival that the consignee was last given, whatever the schedule was then, or else the one
// that was scheduled when the goods were first found, or else the one that's scheduled now. It's
// none if they were told that it isn't known.
spec fn History.expected_arrival(self, consignee: Text, revision: Revision) -> Minute? {
  if last_word(@messages, consignee, revision.consignment) is some(told) { return told.revised }
  @findings.get((consignee, revision.consignment)) else revision.scheduled
}

// A consignee who has been told of the goods is owed any other arrival. One who hasn't is owed only
// a later one, or that the goods are stranded.
spec fn History.is_owed(self, consignee: Text, revision: Revision) -> Bool {
  expected = @expected_arrival(consignee, revision)
  if last_word(@messages, consignee, revision.consignment) is not none {
    return revision.revised != expected
  }

  arrival = revision.revised else return true
  expected is some(minute) and arrival > minute
}

// Returns the arrival that the consignee expects until they've been told of the goods.
fn History.first_schedule(self, consignee: Text, revision: Revision) -> Minute {
  @findings.get((consignee, revision.consignment)) else revision.scheduled
}

pub fn History.is_news(self, consignee: Text, revision: Revision) -> Bool {
  if @last_told(consignee, revision.consignment) is some(told) {
    return told.revised != revision.revised
  }

  arrival = revision.revised else return true
  arrival > @first_schedule(consignee, revision)
}

fn History.expectation(self, consignee: Text, revision: Revision) -> Expectation {
  match @last_told(consignee, revision.consignment) {
    some(told) => Expectation { arrival: told.revised }
    none => Expectation { arrival: @first_schedule(consignee, revision) }
  }
}

fn History.change_for(self, consignee: Text, forecast: Forecast) -> Change {
  revision = forecast.revision
  Change {
    forecast,
    corrects: if revision.is_on_schedule() { @expectation(consignee, revision) } else { none },
  }
}

// Returns the part of an outlook that its consignee hasn't been told, or none if nothing is new.
pub fn History.news_in(self, outlook: Outlook) -> Notice? {
  // A consignee hears just what they're owed, which is never the arrival that they expect. A
  // message in doubt counts as told.
  claim if result is some(news) {
    news.consignee == outlook.consignee
      and not news.changes.is_empty()
      and every change in news.changes {
        revision = change.forecast.revision
        outlook.forecasts.has(change.forecast)
          and @is_owed(outlook.consignee.code, revision)
          and @expected_arrival(outlook.consignee.code, revision) != revision.revised
      }
  }

  claim every forecast in outlook.forecasts {
    if @is_owed(outlook.consignee.code, forecast.revision) {
      result is some(news) and any change in news.changes { change.forecast == forecast }
    }
  }

  // News of goods that are on schedule, and no other, quotes the arrival that it corrects.
  claim if result is some(news) {
    every change in news.changes {
      revision = change.forecast.revision
      if revision.revised == revision.scheduled {
        change.corrects is some(expected)
          and expected.arrival == @expected_arrival(outlook.consignee.code, revision)
      } else {
        change.corrects is none
      }
    }
  }

  claim if outlook.has_no_repeats() and result is some(news) { news.has_no_repeats() }

  changes = outlook.forecasts
    .filter(forecast => @is_news(outlook.consignee.code, forecast.revision))
    .map(forecast => @change_for(outlook.consignee.code, forecast))
  if changes.is_empty() { return none }
  Notice { consignee: outlook.consignee, changes }
}

fn History.notice_for(self, network: Network, owner: Id<Consignee>) -> Notice? {
  require network.consignees.has(owner)
  claim result == @news_in(notices.outlook_for(network, owner))

  @news_in(notices.outlook_for(network, owner))
}

pub fn History.due_notices(self, network: Network) -> List<Notice> {
  // What's due is the news in each consignee's outlook, no more and no less.
  claim every due in result {
    any owner in network.consignees.by_id.ids() { @notice_for(network, owner) == due }
  }

  claim every owner: Id<Consignee> {
    if network.consignees.has(owner) and @notice_for(network, owner) is some(due) {
      result.has(due)
    }
  }

  claim notices.is_one_each(result)

  ids = network.consignees.by_id.ids()
  due = ids.filter_map(id => @notice_for(network, id))
  proof distinct_values(
    ids.map(id => @notice_for(network, id)),
    due,
    notice => notice.consignee.code,
  )
  due
}

pub fn History.unconfirmed(self) -> List<Attempt> {
  claim every message in @messages { result.has(message.attempt) == (message.outcome is none) }

  @messages.filter(message => message.outcome is none).map(message => message.attempt)
}

// Anything that has been found of this outlook's goods since `earlier` has the schedule that they
// have now, as it does while the files stay the same.
spec fn has_same_schedules(earlier: History, later: History, outlook: Outlook) -> Bool {
  every forecast in outlook.forecasts {
    key = (outlook.consignee.code, forecast.revision.consignment)
    later.findings.get(key) == earlier.findings.get(key)
      or (not earlier.findings.has(key) and later.findings.get(key) == forecast.revision.scheduled)
  }
}

// Nobody is mailed twice. Once a run has recorded the news in an outlook, a rerun finds nothing
// more in it, whether the message was confirmed or the run was cut off, and whoever else was
// mailed.
pub proof fn recorded_news_is_not_repeated(
  earlier: History,
  later: History,
  outlook: Outlook,
  news: Notice,
  at: Int,
) {
  require outlook.has_no_repeats(), earlier.news_in(outlook) == news
  require has_same_schedules(earlier, later, outlook)
  require earlier.messages.is_prefix_of(later.messages),
    earlier.messages.size <= at < later.messages.size
  require later.messages[at].reaches(news.consignee.code)
  require later.messages[at].attempt.revisions
    == news.changes.map(change => change.forecast.revision)
  require every other in earlier.messages.size..later.messages.size {
    other == at or not later.messages[other].reaches(outlook.consignee.code)
  }

  claim later.news_in(outlook) is none

  // Nobody is left with a wrong arrival, even of goods that the message didn't list.
  claim every forecast in outlook.forecasts {
    if last_word(later.messages, outlook.consignee.code, forecast.revision.consignment)
        is some(told) {
      told.revised == forecast.revision.revised
    }
  }

  spec code = outlook.consignee.code
  others_leave_last_word(later.messages, earlier.messages.size, at, code)
  others_leave_last_word(later.messages, at + 1, later.messages.size, code)
  prove every change in news.changes {
    revision = change.forecast.revision
    last_word(later.messages[..at + 1], code, revision.consignment) == revision
  }
}

// Nobody is forgotten. News stays due while the only messages since are unsent, or someone else's.
pub proof fn unsent_news_stays_due(
  earlier: History,
  later: History,
  outlook: Outlook,
  change: Change,
) {
  require earlier.messages.is_prefix_of(later.messages), has_same_schedules(earlier, later, outlook)
  require every at in earlier.messages.size..later.messages.size {
    not later.messages[at].reaches(outlook.consignee.code)
  }

  claim if earlier.news_in(outlook) is some(news) and news.changes.has(change) {
    later.news_in(outlook) is some(still) and still.changes.has(change)
  }

  others_leave_last_word(
    later.messages, earlier.messages.size, later.messages.size, outlook.consignee.code,
  )
}

// Once goods have been found, no new booking hides their delay from a consignee who has been told
// nothing of them. Nor does it make one up, unless its own schedule is later than they expect.
pub proof fn write_backs_leave_delays(
  history: History,
  consignee: Text,
  consignment: Text,
  expected: Minute,
  new_schedule: Minute,
  real_arrival: Minute?,
) {
  require history.findings.get((consignee, consignment)) == expected
  require last_word(history.messages, consignee, consignment) is none

  claim {
    is_news = history.is_news(consignee, notices.revise(consignment, new_schedule, real_arrival))
    match real_arrival {
      some(arrival) if arrival <= expected => is_news == (new_schedule > expected)
      else => is_news
    }
  }
}
