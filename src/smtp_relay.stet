// Hands a message to a mail relay, over a connection of its own.
import error
import net
import settings
import smtp
import tasks
import tls { Tls }
import ./messages
import ./notices { Notice }
import ./relay { Relay, Reply }

// RFC 5321 asks a client to wait this long for a command's reply, and for the message's.
const command_timeout = 5m
const confirmation_timeout = 10m

// A relay may stop reading a message for this long.
const pause_timeout = 5m

pub type Security = starttls | implicit | off

pub data Login { user: Text, password: settings.Secret }

pub data SmtpRelay { peer: settings.Peer, security: Security, login: Login?, sender: smtp.Address }

// `has_ended_body` is set if the body's end may have been handed over. Until then, the relay can't
// have taken the message.
type Conversation { client: smtp.Client, has_ended_body: Bool = false }

fn domain_of(address: smtp.Address) -> Str {
  address.as_str().cut_last('@').1 else panic("an address has a domain")
}

// The client greets the relay with the sender's domain, so that has to be a host name as well.
pub fn parse_sender(text: Str) -> smtp.Address? {
  address = try smtp.Address.parse(text)
  _ = try smtp.Client.new(domain_of(address), address, [address], smtp.Options {})
  address
}

fn SmtpRelay.new_client(self, recipient: smtp.Address) -> smtp.Client {
  options = smtp.Options {
    start_tls: if @security is :starttls { :required } else { :never },
    implicit_tls: @security is :implicit,
    sign_in: if @login is none { :never } else { :password },
  }

  smtp.Client.new(domain_of(@sender), @sender, [recipient], options)
    else panic("parse_sender has checked the domain")
}

fn SmtpRelay.compose(self, notice: Notice, message_id: Str) -> Text {
  mail = smtp.Mail {
    sender: smtp.Mailbox { name: "", address: @sender },
    to: [notice.consignee.mailbox],
    subject: messages.subject(notice),
    text: messages.body(notice),
  }

  var text = ""
  mail.write(Clock.now(), message_id, edit text) catch _ { panic("names are checked on loading") }
  text
}

fn SmtpRelay.secure(self, connection: net.Conn) {
  match Tls.connect(connection, @peer.host, [], none, none) {
    :secured => {}
    :refused(problem) => fail error.other("TLS failed: {problem.message()}")
    :timed_out | :canceled | :malformed => fail error.other("TLS didn't finish")
  }
}

fn explain(failure: smtp.Failure, client: smtp.Client) -> LogLine {
  match failure {
    // The reply's text is left out, because it could repeat the password.
    :refused if client.stage() is :sign_in => "the relay refused the login with {client.code}"
    :refused => "the relay answered {client.code} {client.last_reply_text}"
    :malformed => "the relay's answer isn't SMTP"
    :no_tls => "the relay doesn't offer STARTTLS"
    :no_auth_method => "the relay doesn't take a password"
    :no_eight_bit | :no_utf8 | :wrong_state => panic("mail is ASCII, and steps are taken in order")
  }
}

// Returns how the write ended, and anything that the relay has said meanwhile. A relay that refuses
// a message may never read the rest, so its answer or its hanging up stops the write.
fn write_while_listening(connection: net.Conn, bytes: [u8]) -> (Net.write, List<u8>) {
  ((written, _), (heard, answer)) = tasks.race(
    () => net.write_counted(connection, bytes, pause_timeout),
    () => {
      var input = List<u8>()
      (Net.read(connection, edit input, 4096), input)
    },
  )

  (if heard is :closed | :malformed { :closed } else { written }, answer)
}

fn fail_if_stalled(written: Net.write) {
  if written is :timed_out { fail error.other("the relay stopped reading the message") }
}

// Writes all of the body but its end, and returns none if that went well. Otherwise it returns the
// next step, which after a write to a closed connection is to read any reason for it.
fn write_text(connection: net.Conn, edit client: smtp.Client, text: Str) -> smtp.Step? {
  var body = List<u8>()
  if not client.write_data(text, edit body) { panic("the client asked for the body") }
  (written, answer) = write_while_listening(connection, body)
  if not answer.is_empty() {
    var unsent_commands = List<u8>()  // No command can follow a body that's cut off.
    return client.read(answer, edit unsent_commands)
  }

  fail_if_stalled(written)
  if written is :sent { none } else { :need_input }
}

// Whether the relay may have all of some bytes, after a write that left `unwritten` of them.
table may_have_arrived(unwritten: Int, written: Net.write, security: Security) -> Bool {
  0 | _          | _                      => true  // The network took them all.
  _ | :malformed | _                      => true  // The call broke, so its count can't be trusted.
  _ | _          | :starttls or :implicit => true  // TLS may deliver more than it has counted.
  _ | _          | :off                   => false
}

// Returns the next step. The body's end has a write of its own, so that a failure before it leaves
// no doubt.
fn SmtpRelay.send_body(
  self,
  connection: net.Conn,
  edit talk: Conversation,
  text: Str,
) -> smtp.Step {
  if write_text(connection, edit talk.client, text) is some(step) { return step }

  var end = List<u8>()
  step = talk.client.end_data(edit end)
  (written, count) = net.write_counted(connection, end, pause_timeout)

  // This has to come before any failure, or a message that the relay took could be sent again.
  talk.has_ended_body = may_have_arrived(end.size - count, written, @security)
  fail_if_stalled(written)
  step
}

// Returns once the relay has accepted the message.
fn SmtpRelay.converse(self, edit talk: Conversation, text: Str) fails error.Error {
  connection = net.connect(@peer.host, @peer.port)
  if @security is :implicit { @secure(connection) }

  var step = smtp.Step.need_input, out = List<u8>()
  loop {
    match step {
      :need_input => {
        timeout = if talk.has_ended_body { confirmation_timeout } else { command_timeout }
        reply = tasks.limit_waits(timeout, () => {
          if not out.is_empty() { connection.add(out) }
          connection.next()
        }) else fail error.other("the relay closed the connection")

        out.clear()
        step = talk.client.read(reply, edit out)
      }
      :start_tls => {
        @secure(connection)
        step = talk.client.confirm_tls(edit out)
      }
      :sign_in => {
        login = @login else panic("the client only signs in if there's a login")
        step = talk.client.sign_in(login.user, login.password.expose(), edit out)
      }
      :send_body => step = @send_body(connection, edit talk, text)
      :sent => {
        // This is the QUIT. The message has been accepted, whether or not that gets through.
        tasks.limit_waits(5s, () => connection.add(out)) catch _ {}
        return
      }
      :partly_sent => panic("a message has one recipient")
      :failed(failure) => fail error.other(explain(failure, talk.client))
    }
  }
}

// Once the body has ended, only an outright refusal shows that the relay didn't take the message.
fn Conversation.reply_after(self, reason: Str) -> Reply {
  if @has_ended_body and not 400 <= @client.code <= 599 { return :unconfirmed(reason) }
  if @client.has_sent_mail_command { :refused(reason) } else { :unavailable(reason) }
}

pub SmtpRelay is Relay {
  fn send(self, notice: Notice, message_id: Str) -> Relay.send {
    // The message goes to its consignee alone, and only once.
    claim before smtp.Client.new(_, _, to, _) { to == [notice.consignee.mailbox.address] }
    claim smtp.Client.new.calls.size <= 1

    var talk = Conversation { client: @new_client(notice.consignee.mailbox.address) }
    @converse(edit talk, @compose(notice, message_id)) catch e {
      return :ok(talk.reply_after("{e}"))
    }

    :ok(:accepted)
  }
}
