// The command line: reads the coordinator's folder, and runs each command's steps in order.
import cli
import error
import io
import settings
import ./coordinator { brief, warn }
import ./delivery { deliver_all }
import ./entries { Findings, Outcome, Settlement }
import ./findings { new_findings }
import ./journal { Journal, record }
import ./loading
import ./network { Network }
import ./news { due_notices }
import ./relay { Relay }
import ./sheets
import ./smtp_relay { Login, Security, SmtpRelay }

// This is the only way to send, so the claims of `send` and `deliver_all` cover every message.
claim never uses Relay except [deliver_all]
claim never uses network except [deliver_all]
claim never uses deliver_all except [send]

// Tells consignees when the arrival of their goods changes.
data Options { command: Command }

type Command =
  | notify(folder: cli.File, Notify)  // mail each consignee whose arrivals have changed
  | settle(folder: cli.File, number: Int, Settle)  // record whether a message went out

data Notify {
  dry_run: Bool,              // print the messages instead of sending them
  relay: settings.Peer?,      // the mail relay
  from: Text?,                // the sender's email address
  tls: Security = :starttls,  // how to secure the connection to the relay
  user: Text?,                // sign in to the relay, with the password in SMTP_PASSWORD
}

data Settle {
  outcome: Outcome,  // a message that's unsent is sent again by the next run
}

Options is cli.Cli { command as "COMMAND" }

Notify is cli.Cli {
  relay as "--relay HOST:PORT", from as "--from EMAIL", tls as "--tls", user as "--user NAME"
}

Settle is cli.Cli { outcome as "--as" }

table Exit   | code: u8 {
  done       | 0
  unfinished | 1  // Some consignee hasn't been told, or may not have been.
  not_run    | 2  // Nothing was sent, because of a mistake in the options or the files, or a
                  // journal that's damaged, is held by another run or can't be written.
}

fn read_csv(folder: Path, file: Str) -> Text { sheets.decode(file, io.read("{folder}/{file}")) }

fn read_network(folder: Path) -> Network {
  loading.load(loading.Files {
    hubs: read_csv(folder, "hubs.csv"),
    legs: read_csv(folder, "legs.csv"),
    consignees: read_csv(folder, "consignees.csv"),
    consignments: read_csv(folder, "consignments.csv"),
    delays: read_csv(folder, "delays.csv"),
  })
}

fn read_login(user: Text?) -> Login? {
  Login {
    user: try user,
    password: settings.secret("SMTP_PASSWORD") else fail error.other("--user needs SMTP_PASSWORD"),
  }
}

fn read_relay(options: Notify) -> SmtpRelay {
  peer = options.relay else fail error.other("give --relay and --from, or --dry-run")
  from = options.from else fail error.other("give --from with --relay")
  sender = smtp_relay.parse_sender(from) else fail error.other("--from isn't an email address")
  if options.user is not none and options.tls is :off { fail error.other("--user needs TLS") }
  SmtpRelay { peer, security: options.tls, login: read_login(options.user), sender }
}

fn dry_run(folder: Path) -> Exit {
  claim never uses network
  claim never uses files except [io.read]

  network = read_network(folder)
  history = journal.peek(folder)
  coordinator.brief_dry_run(network, history)
  coordinator.show_previews(due_notices(history, network))
  :done
}

fn send(folder: Path, relay: SmtpRelay) -> Exit {
  // The journal's lock comes first. Otherwise a run that's held up could mail the delays that it
  // read after another run has mailed newer ones, and the next run would mail the newer ones again.
  claim before read_network(_) { journal.open returned _ }

  // No rebooking is listed until the journal has everything that this run is the first to find.
  claim before brief(briefed, _) {
    any journal.open(opened) returned (_, history) {
      opened == folder
        and (new_findings(history, briefed).is_empty()
          or last journal.JournalFile.record(_, entry) returned :ok
            and entry is :found(recorded)
            and recorded.findings == new_findings(history, briefed))
    }
  }

  // The coordinator has this folder's rebookings before anything is sent.
  claim before deliver_all(_, _) {
    last read_network(folder) returned network
      and any brief(briefed, _) returned _ { identical(briefed, network) }
  }

  // A run delivers once, and delivers just what's due by this folder's files and journal.
  claim deliver_all.calls.size <= 1
  claim if succeeds { deliver_all called }
  claim before deliver_all(due, first_number) {
    last read_network(folder) returned network and any journal.open(opened) returned (_, history) {
      opened == folder
        and due == due_notices(history, network)
        and first_number == history.next_number()
    }
  }

  // Its exit code is 0 only if the relay has accepted everything that was due.
  claim every deliver_all(due, _) returned summary {
    if succeeds and result.code == 0 {
      summary.deliveries.size == due.size
        and every delivery in summary.deliveries { delivery.reply is :accepted }
    }
  }

  var (file, history) = journal.open(folder)
  network = read_network(folder)

  // Rebookings may be written back as soon as they're listed, however this run ends. New findings
  // hold the present schedule, so `history` gives the same mail without them.
  findings = new_findings(history, network)
  if not findings.is_empty() {
    with Journal = edit file { record(:found(Findings { findings })) }
  }

  brief(network, history)

  due = due_notices(history, network)
  summary = with Journal = take file, Relay = relay { deliver_all(due, history.next_number()) }

  if summary.journal_failure is some(reason) { warn(reason) }
  sent_count = summary.deliveries.count(delivery => delivery.reply is :accepted)
  coordinator.show_total(sent_count, due.size)
  is_all_sent = sent_count == due.size and history.unconfirmed().is_empty()
  if is_all_sent and summary.journal_failure is none { :done } else { :unfinished }
}

fn settle(folder: Path, number: Int, outcome: Outcome) -> Exit {
  (file, history) = journal.open(folder)
  if not history.has_message(number) { fail error.other("the journal has no message {number}") }
  with Journal = take file { record(:settled(Settlement { number, outcome })) }
  coordinator.show_settlement(number, outcome)
  :done
}

fn run(command: Command) -> Exit {
  claim if command is :notify(_, options) and options.dry_run {
    send never called and settle never called
  }

  // Any other `notify` sends once, from the folder that it was given, and ends as that did.
  claim send.calls.size <= 1
  claim if succeeds and command is :notify(folder, options) and not options.dry_run {
    last send(sent_from, _) returned exit and sent_from == folder.path() and exit == result
  }

  match command {
    :notify(folder, options) if options.dry_run => dry_run(folder.path())
    :notify(folder, options) => send(folder.path(), read_relay(options))
    :settle(folder, number, options) => settle(folder.path(), number, options.outcome)
  }
}

fn main() -> u8 {
  // A command that has started exits with 0 only if it's done.
  claim if result == 0 and run called { run returned :done }

  options = cli.read<Options>("delay-notifier") catch e { return cli.report(e) }
  exit = run(options.command) catch e {
    warn("{e}")
    Exit.not_run
  }

  exit.code
}
