// What the journal's entries say that each consignee has been told.
import idmap { Id }
import json { Json }
import ./network { Consignee, Network }
import ./notices { Change, Forecast, Notice, Outlook, Revision }
import ./times { Minute }

part proofs/history

// A message that's about to be handed to the relay. Messages are numbered from 1.
pub data Attempt {
  number: Int,
  at: Moment,
  consignee: Text,
  email: Text,
  message_id: Text,
  revisions: List<Revision>,
}

pub type Outcome = sent | unsent
pub data Settlement { number: Int, outcome: Outcome }

pub type Entry = sending(Attempt) | settled(Settlement)

pub Entry is Json {
  tag = :member("entry")
  is_saved = true
}

// A message with no outcome is unconfirmed: the run or the relay stopped at the wrong moment.
data Message { attempt: Attempt, outcome: Outcome? = none }

// The consignee has this message, or may have.
spec fn Message.reaches(self, consignee: Text) -> Bool {
  @attempt.consignee == consignee and @outcome != :unsent
}

data Mention { message: Size, revision: Revision }

pub type History {
  messages: List<Message> = [],
  mentions: Map<(Text, Text), List<Mention>> = Map(),  // by consignee and consignment, oldest first
}
  claim every at, message in @messages { message.attempt.number == at + 1 }
  // `mentions` is an exact index of the messages.
  claim every key: (Text, Text) {
    (@mentions.get(key) else []) == mentions_in(@messages, key.0, key.1)
  }

// The revision of this consignment in the consignee's latest message that has one, leaving out the
// messages that are known to be unsent.
spec fn last_word(messages: [Message], consignee: Text, consignment: Text) -> Revision? {
  latest = messages.last() else return none
  if latest.reaches(consignee)
      and latest.attempt.revisions.last_where(each => each.consignment == consignment)
        is some(revision) {
    return revision
  }

  last_word(messages[..messages.size - 1], consignee, consignment)
}

pub fn History.new() -> History {
  claim result.messages.is_empty()

  History {}
}

pub fn History.next_number(self) -> Int { @messages.size + 1 }

pub fn History.has_message(self, number: Int) -> Bool { 1 <= number <= @messages.size }

// Returns false if the entry's number doesn't fit the entries before it.
pub fn History.add(edit self, entry: Entry) -> Bool {
  claim result == match entry {
    :sending(attempt) => attempt.number == old @messages.size + 1
    :settled(settlement) => 1 <= settlement.number <= old @messages.size
  }

  // An entry adds one message or settles one, and no other is changed or forgotten.
  claim @messages
    == if not result {
      old @messages
    } else {
      match entry {
        :sending(attempt) => old @messages + [Message { attempt, outcome: none }]
        :settled(Settlement { number, outcome }) => (old @messages).with_item_at(
          number - 1,
          Message { attempt: (old @messages)[number - 1].attempt, outcome },
        )
      }
    }

  match entry {
    :sending(attempt) => {
      if attempt.number != @next_number() { return false }
      for at, revision in attempt.revisions {
        invariant every key: (Text, Text) {
          (@mentions.get(key) else [])
            == mentions_in(@messages, key.0, key.1)
              + if key.0 == attempt.consignee {
                mentions_of(attempt.revisions[..at], @messages.size, key.1)
              } else {
                []
              }
        }

        mention = Mention { message: @messages.size, revision }
        @mentions.get_or_insert((attempt.consignee, revision.consignment), []).push(mention)
      }

      @messages.push(Message { attempt })
    }
    :settled(settlement) => {
      if not @has_message(settlement.number) { return false }
      @messages[settlement.number - 1].outcome = settlement.outcome
      proof outcomes_leave_mentions(old @messages, @messages)
    }
  }

  true
}

// An unconfirmed message counts as told, because sending it again could mail someone twice.
pub fn History.last_told(self, consignee: Text, consignment: Text) -> Revision? {
  claim result == last_word(@messages, consignee, consignment)

  proof last_mention_is_last_word(@messages, @messages.size, consignee, consignment)
  mentions = try @mentions.get((consignee, consignment))
  mentions.last_where(mention => @messages[mention.message].outcome != :unsent)?.revision
}

// The arrival that the consignee was last given, whatever the schedule was then, or else the
// scheduled one. It's none if they were told that it isn't known.
spec fn History.expected_arrival(self, consignee: Text, revision: Revision) -> Minute? {
  told = last_word(@messages, consignee, revision.consignment) else return revision.scheduled
  told.revised
}

pub fn History.is_news(self, consignee: Text, revision: Revision) -> Bool {
  told = @last_told(consignee, revision.consignment) else return not revision.is_on_schedule()
  told.revised != revision.revised
}

fn History.change_for(self, consignee: Text, forecast: Forecast) -> Change {
  revision = forecast.revision
  Change {
    forecast,
    corrects: if revision.is_on_schedule() {
      @last_told(consignee, revision.consignment)
    } else {
      none
    },
  }
}

// Returns the part of an outlook that its consignee hasn't been told, or none if nothing is new.
pub fn History.news_in(self, outlook: Outlook) -> Notice? {
  // Nobody is told the same arrival twice running, and any other arrival is news. A message in
  // doubt counts as told.
  claim if result is some(news) {
    news.consignee == outlook.consignee
      and not news.changes.is_empty()
      and every change in news.changes {
        revision = change.forecast.revision
        outlook.forecasts.has(change.forecast)
          and @expected_arrival(outlook.consignee.code, revision) != revision.revised
      }
  }

  claim every forecast in outlook.forecasts {
    if @expected_arrival(outlook.consignee.code, forecast.revision) != forecast.revision.revised {
      result is some(news) and any change in news.changes { change.forecast == forecast }
    }
  }

  // News of goods that are on schedule, and no other, quotes the last word that it corrects.
  claim if result is some(news) {
    every change in news.changes {
      revision = change.forecast.revision
      if revision.revised == revision.scheduled {
        change.corrects is some(told)
          and told == last_word(@messages, outlook.consignee.code, revision.consignment)
      } else {
        change.corrects is none
      }
    }
  }

  claim if outlook.has_no_repeats() and result is some(news) { news.has_no_repeats() }

  changes = outlook.forecasts
    .filter(forecast => @is_news(outlook.consignee.code, forecast.revision))
    .map(forecast => @change_for(outlook.consignee.code, forecast))
  if changes.is_empty() { return none }
  Notice { consignee: outlook.consignee, changes }
}

fn History.notice_for(self, network: Network, owner: Id<Consignee>) -> Notice? {
  require network.consignees.has(owner)
  claim result == @news_in(notices.outlook_for(network, owner))

  @news_in(notices.outlook_for(network, owner))
}

pub fn History.due_notices(self, network: Network) -> List<Notice> {
  // What's due is the news in each consignee's outlook, no more and no less.
  claim every due in result {
    any owner in network.consignees.by_id.ids() { @notice_for(network, owner) == due }
  }

  claim every owner: Id<Consignee> {
    if network.consignees.has(owner) and @notice_for(network, owner) is some(due) {
      result.has(due)
    }
  }

  claim notices.is_one_each(result)

  ids = network.consignees.by_id.ids()
  due = ids.filter_map(id => @notice_for(network, id))
  proof distinct_values(
    ids.map(id => @notice_for(network, id)),
    due,
    notice => notice.consignee.code,
  )
  due
}

pub fn History.unconfirmed(self) -> List<Attempt> {
  claim every message in @messages { result.has(message.attempt) == (message.outcome is none) }

  @messages.filter(message => message.outcome is none).map(message => message.attempt)
}

// Nobody is mailed twice. Once a run has recorded the news in an outlook, a rerun finds nothing
// more in it, whether the message was confirmed or the run was cut off, and whoever else was
// mailed.
pub proof fn recorded_news_is_not_repeated(
  earlier: History,
  later: History,
  outlook: Outlook,
  news: Notice,
  at: Int,
) {
  require outlook.has_no_repeats(), earlier.news_in(outlook) == news
  require earlier.messages.is_prefix_of(later.messages),
    earlier.messages.size <= at < later.messages.size
  require later.messages[at].reaches(news.consignee.code)
  require later.messages[at].attempt.revisions
    == news.changes.map(change => change.forecast.revision)
  require every other in earlier.messages.size..later.messages.size {
    other == at or not later.messages[other].reaches(outlook.consignee.code)
  }

  claim later.news_in(outlook) is none

  // Nobody is left with a wrong arrival, even of goods that the message didn't list.
  claim every forecast in outlook.forecasts {
    if last_word(later.messages, outlook.consignee.code, forecast.revision.consignment)
        is some(told) {
      told.revised == forecast.revision.revised
    }
  }

  spec code = outlook.consignee.code
  others_leave_last_word(later.messages, earlier.messages.size, at, code)
  others_leave_last_word(later.messages, at + 1, later.messages.size, code)
  prove every change in news.changes {
    revision = change.forecast.revision
    last_word(later.messages[..at + 1], code, revision.consignment) == revision
  }
}

// Nobody is forgotten. News stays due while the only messages since are unsent, or someone else's.
pub proof fn unsent_news_stays_due(
  earlier: History,
  later: History,
  outlook: Outlook,
  change: Change,
) {
  require earlier.messages.is_prefix_of(later.messages)
  require every at in earlier.messages.size..later.messages.size {
    not later.messages[at].reaches(outlook.consignee.code)
  }

  claim if earlier.news_in(outlook) is some(news) and news.changes.has(change) {
    later.news_in(outlook) is some(still) and still.changes.has(change)
  }

  others_leave_last_word(
    later.messages, earlier.messages.size, later.messages.size, outlook.consignee.code,
  )
}
