import system { FakeStdout }
import ./entries { Entry }
import ./history { History }
import ./news { due_notices }
import ./samples { book, corridor, delay }

type FakeJournal { history: History = History.new(), room: Int? = none }

FakeJournal is Journal {
  fn record(edit self, entry: Entry) -> Journal.record {
    if @room == 0 { return :failed("the disk is full") }
    @room = @room.map(entries => entries - 1)
    expect @history.add(entry)
    :ok
  }
}

type FakeRelay {}

FakeRelay is Relay {
  fn send(self, _notice: Notice, _message_id: Str) -> Relay.send { :ok(:accepted) }
}

with Journal = FakeJournal {}, Relay = FakeRelay {}, Stdout = FakeStdout.new()

// Sends what's still due to ann, bo and cy.
fn run() -> Summary {
  var network = corridor()
  for owner in ["ann", "bo", "cy"] { _ = book(edit network, "goods of {owner}", owner, "ab1 bc1") }
  delay(edit network, "ab1", 60)
  history = copy Journal.history
  deliver_all(due_notices(history, network), history.next_number())
}

fn tried() -> Text {
  Relay.send.calls.map(call => call.args.notice.consignee.code).join(" ")
}

test "each journal entry is written before its message is sent" (
  replies: List<Reply>,
  fails_first: Bool,
) {
  for reply in replies.first_items(3) { Relay.send.answer_next(:ok(reply)) }
  if fails_first { Journal.record.answer_next(:failed("the disk is full")) }
  for _ in 0..5 { _ = run() }

  expect Relay.send.calls.size >= 3
  expect before Relay.send(notice, message_id) {
    last Journal.record(entry) returned :ok
      and entry is :sending(attempt)
      and attempt.message_id == message_id
      and attempt.consignee == notice.consignee.code
      and attempt.revisions == notice.changes.map(change => change.forecast.revision)
  }
}

test "a rerun sends nothing" {
  _ = run()
  expect run() == Summary {}
  expect tried() == "ann bo cy"
}

test "a refused message doesn't hold up the others, and is tried again" {
  Relay.send.answer_next(:ok(:refused("no such user")))
  _ = run()
  _ = run()
  expect tried() == "ann bo cy ann"
}

test "a relay that's down ends the run, and the next run sends everything" {
  Relay.send.answer_next(:ok(:unavailable("connection refused")))
  expect run().deliveries.size == 1
  _ = run()
  expect tried() == "ann ann bo cy"
}

test "an unconfirmed message ends the run, and is never repeated" {
  Relay.send.answer_next(each(:ok(:unconfirmed("no reply")), :malformed))
  expect run().deliveries.size == 1
  _ = run()
  expect tried() == "ann bo cy"
  expect Journal.history.unconfirmed().map(attempt => attempt.consignee) == ["ann"]
}

test "nothing is sent while the journal can't be written" {
  Journal.record.answer_next(:failed("the disk is full"))
  expect run() == Summary { journal_failure: "couldn't write to the journal: the disk is full" }
  expect Relay.send never called
}

test "nothing is sent after a write to the journal that was interrupted" {
  Journal.record.answer_next(:malformed)
  expect run() == Summary { journal_failure: "couldn't write to the journal: it was interrupted" }
  expect Relay.send never called
}

test "a message whose outcome couldn't be recorded ends the run, and is never repeated" {
  Journal.room = 1
  expect run().journal_failure == "couldn't write to the journal: the disk is full"
  expect tried() == "ann"
  expect Stdout.out.utf8() == "Sent message 1 to ann@example.com\n"

  Journal.room = none
  _ = run()
  expect tried() == "ann bo cy"
  expect Journal.history.unconfirmed().map(attempt => attempt.consignee) == ["ann"]
}
