// Sends the notices, writing each to the journal first, so that none can be sent twice.
import uuid
import ./history { Attempt, Entry, Outcome, Settlement }
import ./journal { Journal }
import ./notices { Notice }

// The last three hold the reason.
pub type Reply =
  | accepted
  | refused(Text)      // This message wasn't sent, but others may be.
  | unavailable(Text)  // No message can be sent for now.
  | unconfirmed(Text)  // The relay may or may not have taken the message.

pub port Relay {
  send(notice: Notice, message_id: Str) within forever -> ok(Reply)
}

pub data Delivery { attempt: Attempt, reply: Reply }

// There's a delivery for each notice, unless the run had to stop early.
pub data Report { deliveries: List<Delivery> = [], journal_failure: Text? = none }

pub data JournalFailure { reason: Text }

JournalFailure is Shown {
  fn text(self) -> Text { "couldn't write to the journal: {@reason}" }
}

pub fn record(entry: Entry) {
  match Journal.record(entry) {
    :ok => {}
    :failed(reason) => fail JournalFailure { reason }
    :timed_out | :canceled | :malformed => fail JournalFailure { reason: "it was interrupted" }
  }
}

table outcome_of(reply: Reply) -> Outcome? {
  :accepted                      => :sent
  :refused(_) or :unavailable(_) => :unsent
  :unconfirmed(_)                => none
}

fn deliver(notice: Notice, number: Int) -> Delivery {
  attempt = Attempt {
    number,
    at: Clock.now(),
    consignee: notice.consignee.code,
    email: notice.consignee.mailbox.address.as_str(),
    message_id: "{uuid.v4(Random.bytes(16))}",
    revisions: notice.changes.map(change => change.revision),
  }

  record(:sending(attempt))
  reply: Reply = match Relay.send(notice, attempt.message_id) {
    :ok(reply) => reply
    :timed_out | :canceled | :malformed => :unconfirmed("the call was interrupted")
  }

  Delivery { attempt, reply }
}

pub fn deliver_all(due: [Notice], first_number: Int) -> Report {
  // No message is sent unless the journal has just recorded it, with all of its revisions.
  claim before Relay.send(notice, message_id) {
    last Journal.record(entry) returned :ok
      and entry is :sending(attempt)
      and attempt.message_id == message_id
      and attempt.consignee == notice.consignee.code
      and attempt.revisions == notice.changes.map(change => change.revision)
  }

  var report = Report {}
  {
    for at, notice in due {
      delivery = deliver(notice, first_number + at)
      report.deliveries.push(delivery)
      if outcome_of(delivery.reply) is some(outcome) {
        record(:settled(Settlement { number: delivery.attempt.number, outcome }))
      }

      // A relay that has stopped confirming could leave every remaining message in doubt.
      if delivery.reply is :unavailable(_) | :unconfirmed(_) { break }
    }
  } catch e {
    report.journal_failure = "{e}"
  }

  report
}
