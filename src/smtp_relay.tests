import fake_net
import streams
import ./samples { book, corridor, delay, first_notices }

with fake_net

test "any sender that's accepted can greet the relay" {
  domain = each(
    "a.example",
    "a_b.example",
    "-a.example",
    "a..example",
    "a.",
    "1",
    "[1.2]",
    "[IPv6:::1]",
    "[]",
    "a".repeat(70),
    "a+b",
    "a/b",
  )
  sender = parse_sender("desk@{domain}") else return
  peer = settings.parse_peer("relay.example:25") else panic("it has a host and a port")
  relay = SmtpRelay { peer, security: :off, login: none, sender }
  expect relay.new_client(sender).stage() is :greeting
}

test may_have_arrived {
  0, :sent, :off           => true
  0, :timed_out, :off      => true
  1, :timed_out, :off      => false
  5, :closed, :off         => false
  5, :malformed, :off      => true
  5, :closed, :starttls    => true
  1, :timed_out, :implicit => true
}

// What a relay may do partway through a message.
table Mishap       | silence: Duration | refuses: Bool | reads_on: Bool {
  short_pause      | 299s              | false         | true
  long_pause       | 6m                | false         | true
  hang_up          | 0s                | false         | false
  stall            | 1h                | false         | false
  refusal          | 1s                | true          | false
  refusal_and_wait | 1h                | true          | false
  refusal_and_read | 0s                | true          | true
}

const message_id = "00000000-0000-4000-8000-000000000001"
const message_end = "\r\n.\r\n"

// Reads up to `size` bytes of the message, and stops early at its end or the connection's.
fn read_message(client: net.Conn, edit message: List<u8>, size: Int) {
  while message.size < size and not message.ends_with(message_end) {
    if Net.read(client, edit message, size - message.size) is not :ok(_) { return }
  }
}

// Plays the relay, whose mishap comes after `position` bytes. Returns whether it took the message.
fn serve(listener: net.Conn, mishap: Mishap, position: Int) -> Bool {
  :ok(client) = Net.accept(listener) else panic("the test connects")
  client.add("220 ready\r\n")
  var lines = streams.LineReader.new(1000)
  while client.next_line(edit lines) and not lines.line().starts_with("DATA") {
    client.add("250 ok\r\n")
  }

  client.add("354 go ahead\r\n")
  var message = List<u8>()
  read_message(client, edit message, position)
  if mishap.refuses { client.add("552 message too big\r\n") }
  _ = tasks.sleep(mishap.silence)
  if not mishap.reads_on { return false }

  read_message(client, edit message, 1_000_000)
  if mishap.refuses or not message.ends_with(message_end) { return false }
  client.add("250 queued\r\n")
  true
}

// `handed_over` is all that the network took from the program.
data Trial { reply: Reply, time: Duration, was_taken: Bool, handed_over: List<u8> }

// Sends a message of about 800 bytes, over a network that holds `room` of them at once.
fn try_relay(mishap: Mishap, position: Int, room: Int) -> Trial {
  var network = corridor()
  for name in ["bolts", "nuts"] { _ = book(edit network, name, "ann", "ab1 bc1") }
  delay(edit network, "ab1", 60)

  fake_net.Network.set_faults(fake_net.Faults { ..fake_net.no_faults, buffer_bytes: room })
  fake_net.Network.set_recording(true)
  listener = net.listen("127.0.0.1", 2525)
  peer = settings.parse_peer("127.0.0.1:2525") else panic("it has a host and a port")
  sender = parse_sender("desk@a.example") else panic("it's an address")
  relay = SmtpRelay { peer, security: :off, login: none, sender }

  start = Clock.monotonic()
  ((answer, time), was_taken) = tasks.all(
    () => (relay.send(first_notices(network)[0], message_id), Clock.monotonic() - start),
    () => serve(listener, mishap, position),
  )

  :ok(reply) = answer else panic("nothing interrupts it")
  var handed_over = List<u8>()
  for event in fake_net.Network.recorded_events() {
    if event.side is :client and event.kind is :sent(bytes) { handed_over.extend(bytes) }
  }

  Trial { reply, time, was_taken, handed_over }
}

fn check_relay(mishap: Mishap, position: Int, room: Int) {
  trial = try_relay(mishap, position, room)
  has_ended = trial.handed_over.contains(message_end)

  // A message that the relay took is never due again, and one that it can't have is never in doubt.
  expect (trial.reply is :accepted) == trial.was_taken
  expect has_ended or trial.reply is :refused(_)

  match mishap {
    :short_pause => expect trial.reply is :accepted
    :long_pause => expect trial.was_taken == has_ended
    :hang_up | :stall => expect (trial.reply is :unconfirmed(_)) == has_ended
    :refusal | :refusal_and_wait | :refusal_and_read => {
      expect trial.reply == :refused(`the relay answered 552 "message too big"`)
      expect trial.time < 1s
    }
  }

  expect trial.time < if has_ended { 601s } else { 301s }
}

type Position = Int where 0 <= it <= 1000
type Room = Int where 100 <= it <= 1000

test "a message is in doubt only if its end was handed over, whatever the relay does" (
  mishap: Mishap,
  position: Position,
  room: Room,
) {
  check_relay(mishap, position, room)
}

test "the same holds where the network fills up just at the message's end" {
  whole = try_relay(:short_pause, 0, 1000).handed_over.cut_bytes("DATA\r\n").1
    else panic("the message follows DATA")
  check_relay(each(Mishap.all), 0, whole.size - each(0..=6))
}
