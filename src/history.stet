// What the journal's entries add up to: the messages, an index of them, and the findings.
import ./entries { Attempt, Entry, Finding, Findings, Outcome, Settlement }
import ./notices { Revision }
import ./times { Minute }

part proofs/history

// A message with no outcome is unconfirmed: the run or the relay stopped at the wrong moment.
pub data Message { attempt: Attempt, outcome: Outcome? = none }

// The consignee has this message, or may have.
pub spec fn Message.reaches(self, consignee: Text) -> Bool {
  @attempt.consignee == consignee and @outcome != :unsent
}

data Mention { message: Size, revision: Revision }

// Both maps are by consignee and consignment.
pub type History {
  pub readonly messages: List<Message> = [],
  pub readonly findings: Map<(Text, Text), Minute> = Map(),  // the schedule in the first of each
  mentions: Map<(Text, Text), List<Mention>> = Map(),        // oldest first
}
  claim every at, message in @messages { message.attempt.number == at + 1 }
  // `mentions` is an exact index of the messages.
  claim every key: (Text, Text) {
    (@mentions.get(key) else []) == mentions_in(@messages, key.0, key.1)
  }

// The revision of this consignment in the consignee's latest message that has one, leaving out the
// messages that are known to be unsent.
pub spec fn last_word(messages: [Message], consignee: Text, consignment: Text) -> Revision? {
  latest = messages.last() else return none
  if latest.reaches(consignee)
      and latest.attempt.revisions.last_where(each => each.consignment == consignment)
        is some(revision) {
    return revision
  }

  last_word(messages[..messages.size - 1], consignee, consignment)
}

// The scheduled arrival that this entry first gives for a consignee and a consignment, if any.
spec fn schedule_in(entry: Entry, key: (Text, Text)) -> Minute? {
  match entry {
    :sending(attempt) => if attempt.consignee == key.0 {
      attempt.revisions.first_where(each => each.consignment == key.1)?.scheduled
    } else {
      none
    }
    :settled(_) => none
    :found(Findings { findings }) => findings.first_where(each => each.is_of(key))?.scheduled
  }
}

pub fn History.new() -> History {
  claim result.messages.is_empty() and result.findings.is_empty()

  History {}
}

pub fn History.next_number(self) -> Int { @messages.size + 1 }

pub fn History.has_message(self, number: Int) -> Bool { 1 <= number <= @messages.size }

// Returns false if the entry's number doesn't fit the entries before it.
pub fn History.add(edit self, take entry: Entry) -> Bool {
  claim result == match entry {
    :sending(attempt) => attempt.number == old @messages.size + 1
    :settled(settlement) => 1 <= settlement.number <= old @messages.size
    :found(_) => true
  }

  // An entry adds one message or settles one, and no other is changed or forgotten.
  claim @messages
    == if not result {
      old @messages
    } else {
      match entry {
        :sending(attempt) => old @messages + [Message { attempt, outcome: none }]
        :settled(Settlement { number, outcome }) => (old @messages).with_item_at(
          number - 1,
          Message { attempt: (old @messages)[number - 1].attempt, outcome },
        )
        :found(_) => old @messages
      }
    }

  // The first finding or message of some goods fixes their schedule, and nothing changes it.
  claim every key: (Text, Text) {
    @findings.get(key)
      == ((old @findings).get(key) else if result { schedule_in(entry, key) } else { none })
  }

  match take entry {
    :sending(attempt) => {
      if attempt.number != @next_number() { return false }
      @add_findings(attempt.findings())
      @add_message(attempt)
    }
    :settled(settlement) => {
      if not @has_message(settlement.number) { return false }
      @messages[settlement.number - 1].outcome = settlement.outcome
      proof outcomes_leave_mentions(old @messages, @messages)
    }
    :found(Findings { findings }) => @add_findings(findings)
  }

  true
}

fn History.add_message(edit self, take attempt: Attempt) {
  proved require attempt.number == @next_number()

  for at, revision in attempt.revisions {
    invariant every key: (Text, Text) {
      (@mentions.get(key) else [])
        == mentions_in(@messages, key.0, key.1)
          + if key.0 == attempt.consignee {
            mentions_of(attempt.revisions[..at], @messages.size, key.1)
          } else {
            []
          }
    }

    mention = Mention { message: @messages.size, revision }
    @mentions.get_or_insert((attempt.consignee, revision.consignment), []).push(mention)
  }

  @messages.push(Message { attempt })
}

// Only the first finding of some goods is kept.
fn History.add_findings(edit self, take findings: List<Finding>) {
  for at, finding in take findings {
    invariant every key: (Text, Text) {
      given = (old findings)[..at].first_where(each => each.is_of(key))?.scheduled
      @findings.get(key) == ((old @findings).get(key) else given)
    }

    _ = @findings.get_or_insert((finding.consignee, finding.consignment), finding.scheduled)
  }
}

// An unconfirmed message counts as told, because sending it again could mail someone twice.
pub fn History.last_told(self, consignee: Text, consignment: Text) -> Revision? {
  claim result == last_word(@messages, consignee, consignment)

  proof last_mention_is_last_word(@messages, @messages.size, consignee, consignment)
  mentions = try @mentions.get((consignee, consignment))
  mentions.last_where(mention => @messages[mention.message].outcome != :unsent)?.revision
}

pub fn History.unconfirmed(self) -> List<Attempt> {
  claim every message in @messages { result.has(message.attempt) == (message.outcome is none) }

  @messages.filter(message => message.outcome is none).map(message => message.attempt)
}
