// Sends the notices, writing each to the journal first, so that none can be sent twice.
import uuid
import ./coordinator { show_result }
import ./entries { Attempt, Outcome, Settlement }
import ./journal { Journal, record }
import ./notices { Notice }
import ./relay { Relay, Reply }

pub data Delivery { attempt: Attempt, reply: Reply }

// There's a delivery for each notice, unless the run had to stop early.
pub data Summary { deliveries: List<Delivery> = [], journal_failure: Text? = none }

table outcome_of(reply: Reply) -> Outcome? {
  :accepted                      => :sent
  :refused(_) or :unavailable(_) => :unsent
  :unconfirmed(_)                => none
}

fn deliver(notice: Notice, number: Int) -> Delivery {
  attempt = Attempt {
    number,
    at: Clock.now(),
    consignee: notice.consignee.code,
    email: notice.consignee.mailbox.address.as_str(),
    message_id: "{uuid.v4(Random.bytes(16))}",
    revisions: notice.changes.map(change => change.forecast.revision),
  }

  record(:sending(attempt))
  reply: Reply = match Relay.send(notice, attempt.message_id) {
    :ok(reply) => reply
    :timed_out | :canceled | :malformed => :unconfirmed("the call was interrupted")
  }

  Delivery { attempt, reply }
}

pub fn deliver_all(due: [Notice], first_number: Int) -> Summary {
  // No message is sent unless the journal has just recorded it, with all of its revisions.
  claim before Relay.send(notice, message_id) {
    last Journal.record(entry) returned :ok
      and entry is :sending(attempt)
      and attempt.message_id == message_id
      and attempt.consignee == notice.consignee.code
      and attempt.revisions == notice.changes.map(change => change.forecast.revision)
  }

  // The notices go to the relay in order, each at most once, and the summary has its replies.
  claim before Relay.send(notice, _) { due.get(Relay.send.calls.size) == notice }
  claim result.deliveries.size == Relay.send.calls.size
  claim every at, call in Relay.send.calls {
    result.deliveries[at].attempt.number == first_number + at
      and (result.deliveries[at].reply is :accepted) == (call.result is some(:ok(:accepted)))
  }

  // The coordinator is shown each message's result once, and before the next message is started.
  claim show_result.calls.size == Relay.send.calls.size
  claim before deliver(_, _) { show_result.calls.size == Relay.send.calls.size }
  claim before show_result(attempt, reply) {
    attempt.number == first_number + show_result.calls.size
      and last Relay.send returned answer
      and (reply is :accepted) == (answer is :ok(:accepted))
  }

  // None is left out, unless the journal or the relay has stopped working.
  claim result.deliveries.size == due.size
    or result.journal_failure is not none
    or Relay.send.calls.last() is some(call)
      and call.result is not some(:ok(:accepted | :refused(_)))
  claim (result.journal_failure is none)
    == every Journal.record(_) returned answer { answer is :ok }

  // Once a message may have gone out, the journal never hears that it's unsent.
  claim before Journal.record(entry) {
    match entry {
      :sending(attempt) => attempt.number == first_number + Relay.send.calls.size
      :settled(settlement) => settlement.number == first_number + Relay.send.calls.size - 1
        and last Relay.send returned :ok(reply)
        and match settlement.outcome {
          :sent => reply is :accepted
          :unsent => reply is :refused(_) | :unavailable(_)
        }
      :found(_) => false
    }
  }

  // The journal hears of every clear reply, so a refused message is due again.
  claim Journal.record.calls.count(call => call.args.entry is :settled(_))
    == Relay.send.calls.count(
      call => call.result is some(:ok(reply)) and reply is not :unconfirmed(_)
    )

  var summary = Summary {}
  for at, notice in due {
    delivery = deliver(notice, first_number + at) catch e {
      summary.journal_failure = "{e}"
      break
    }

    summary.deliveries.push(delivery)
    if outcome_of(delivery.reply) is some(outcome) {
      record(:settled(Settlement { number: delivery.attempt.number, outcome })) catch e {
        summary.journal_failure = "{e}"
      }
    }

    // Printing can wait on its reader, so it comes once the message is no longer in doubt.
    show_result(delivery.attempt, delivery.reply)
    if summary.journal_failure is not none { break }

    // A relay that has stopped confirming could leave every remaining message in doubt.
    if delivery.reply is :unavailable(_) | :unconfirmed(_) { break }
  }

  summary
}
