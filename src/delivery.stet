// Sends the notices, writing each to the journal first, so that none can be sent twice.
import uuid
import ./coordinator { show, warn }
import ./entries { Attempt, Entry, Outcome, Settlement }
import ./journal { Journal }
import ./notices { Notice }

// The last three hold the reason.
pub type Reply =
  | accepted
  | refused(Text)      // This message wasn't sent, but others may be.
  | unavailable(Text)  // No message can be sent for now.
  | unconfirmed(Text)  // The relay may or may not have taken the message.

pub port Relay {
  send(notice: Notice, message_id: Str) within forever -> ok(Reply)
}

pub data Delivery { attempt: Attempt, reply: Reply }

// There's a delivery for each notice, unless the run had to stop early.
pub data Summary { deliveries: List<Delivery> = [], journal_failure: Text? = none }

pub data JournalFailure { reason: Text }

JournalFailure is Shown {
  fn text(self) -> Text { "couldn't write to the journal: {@reason}" }
}

pub fn record(entry: Entry) {
  match Journal.record(entry) {
    :ok => {}
    :failed(reason) => fail JournalFailure { reason }
    :timed_out | :canceled | :malformed => fail JournalFailure { reason: "it was interrupted" }
  }
}

table outcome_of(reply: Reply) -> Outcome? {
  :accepted                      => :sent
  :refused(_) or :unavailable(_) => :unsent
  :unconfirmed(_)                => none
}

fn deliver(notice: Notice, number: Int) -> Delivery {
  attempt = Attempt {
    number,
    at: Clock.now(),
    consignee: notice.consignee.code,
    email: notice.consignee.mailbox.address.as_str(),
    message_id: "{uuid.v4(Random.bytes(16))}",
    revisions: notice.changes.map(change => change.forecast.revision),
  }

  record(:sending(attempt))
  reply: Reply = match Relay.send(notice, attempt.message_id) {
    :ok(reply) => reply
    :timed_out | :canceled | :malformed => :unconfirmed("the call was interrupted")
  }

  Delivery { attempt, reply }
}

pub fn warn_unconfirmed(attempt: Attempt) {
  warn(
    "message {attempt.number} to {attempt.email} may not have been sent. Look for "
      + "{attempt.message_id} in the relay's log, and record the answer with `settle`."
  )
}

fn report_delivery(delivery: Delivery) {
  message = "message {delivery.attempt.number} to {delivery.attempt.email}"
  match delivery.reply {
    :accepted => show("Sent {message}\n")
    :refused(reason) | :unavailable(reason) => warn("{message} failed: {reason}")
    :unconfirmed(reason) => {
      warn("{message} wasn't confirmed: {reason}")
      warn_unconfirmed(delivery.attempt)
    }
  }
}

pub fn deliver_all(due: [Notice], first_number: Int) -> Summary {
  // No message is sent unless the journal has just recorded it, with all of its revisions.
  claim before Relay.send(notice, message_id) {
    last Journal.record(entry) returned :ok
      and entry is :sending(attempt)
      and attempt.message_id == message_id
      and attempt.consignee == notice.consignee.code
      and attempt.revisions == notice.changes.map(change => change.forecast.revision)
  }

  // The notices go to the relay in order, each at most once, and the report has its replies.
  claim before Relay.send(notice, _) { due.get(Relay.send.calls.size) == notice }
  claim result.deliveries.size == Relay.send.calls.size
  claim every at, call in Relay.send.calls {
    result.deliveries[at].attempt.number == first_number + at
      and (result.deliveries[at].reply is :accepted) == (call.result is some(:ok(:accepted)))
  }

  // The coordinator is shown each message's result once, and before the next message is started.
  claim report_delivery.calls.size == Relay.send.calls.size
  claim before deliver(_, _) { report_delivery.calls.size == Relay.send.calls.size }
  claim before report_delivery(delivery) {
    delivery.attempt.number == first_number + report_delivery.calls.size
      and last Relay.send returned answer
      and (delivery.reply is :accepted) == (answer is :ok(:accepted))
  }

  // None is left out, unless the journal or the relay has stopped working.
  claim result.deliveries.size == due.size
    or result.journal_failure is not none
    or Relay.send.calls.last() is some(call)
      and call.result is not some(:ok(:accepted | :refused(_)))
  claim (result.journal_failure is none)
    == every Journal.record(_) returned answer { answer is :ok }

  // Once a message may have gone out, the journal never hears that it's unsent.
  claim before Journal.record(entry) {
    match entry {
      :sending(attempt) => attempt.number == first_number + Relay.send.calls.size
      :settled(settlement) => settlement.number == first_number + Relay.send.calls.size - 1
        and last Relay.send returned :ok(reply)
        and match settlement.outcome {
          :sent => reply is :accepted
          :unsent => reply is :refused(_) | :unavailable(_)
        }
      :found(_) => false
    }
  }

  // The journal hears of every clear reply, so a refused message is due again.
  claim Journal.record.calls.count(call => call.args.entry is :settled(_))
    == Relay.send.calls.count(
      call => call.result is some(:ok(reply)) and reply is not :unconfirmed(_)
    )

  var report = Summary {}
  for at, notice in due {
    delivery = deliver(notice, first_number + at) catch e {
      report.journal_failure = "{e}"
      break
    }

    report.deliveries.push(delivery)
    if outcome_of(delivery.reply) is some(outcome) {
      record(:settled(Settlement { number: delivery.attempt.number, outcome })) catch e {
        report.journal_failure = "{e}"
      }
    }

    // Printing can wait on its reader, so it comes once the message is no longer in doubt.
    report_delivery(delivery)
    if report.journal_failure is not none { break }

    // A relay that has stopped confirming could leave every remaining message in doubt.
    if delivery.reply is :unavailable(_) | :unconfirmed(_) { break }
  }

  report
}
