// Runs the real main on a simulated machine, which has a mail relay and the folder "work".
import server/scenarios {
  Checkpoint, CommandResult, OutgoingCall, mail_relay_address, read_file, run_command, write_file,
}
import ./loading { Files }
import ./main
import ./samples { example_files, holds_header }

pub fn with_folder(sheets: Files, scene: fn()) {
  files: [(Str, [u8])] = [
    ("work/hubs.csv", sheets.hubs),
    ("work/legs.csv", sheets.legs),
    ("work/consignees.csv", sheets.consignees),
    ("work/consignments.csv", sheets.consignments),
    ("work/delays.csv", sheets.delays),
  ]

  _ = mail_relay_address("smtp")
  scenarios.run(main.main, autostart: false, files: files, scene)
}

pub fn with_example(scene: fn()) { with_folder(example_files(), scene) }

// ## The folder

pub fn set_delays(rows: Str) { write_file("work/delays.csv", "leg,minutes_late\n{rows}\n") }

pub fn set_holds(rows: Str) { write_file("work/delays.csv", "{holds_header}{rows}\n") }

pub fn set_consignments(rows: Str) {
  write_file("work/consignments.csv", "consignment,consignee,legs\n{rows}\n")
}

pub fn set_addresses(alpen: Str, ruhr: Str) {
  write_file(
    "work/consignees.csv",
    "consignee,name,email\nalpen,Alpen,{alpen}\nruhr,Ruhr,{ruhr}\njura,Jura,orders@jura.example\n",
  )
}

pub fn set_journal(entries: [Text]) {
  write_file("work/journal.jsonl", entries.map(entry => "{entry}\n").join(""))
}

pub fn journal_text() -> Text {
  read_file("work/journal.jsonl") else panic("a run has made it")
}

// ## Commands

pub const dry = "notify work --dry-run"

pub fn notify_command() -> Text {
  "notify work --relay {mail_relay_address("smtp")} --from desk@carrier.example"
}

pub fn notify(more: Str = "") -> CommandResult { run_command("{notify_command()} {more}") }

// A line of standard error.
pub fn warning(text: Str) -> Text { "delay-notifier: {text}\n" }

// ## The mail

// Every mail that the relay has taken.
pub fn mails() -> List<OutgoingCall> { Checkpoint {}.outgoing_calls("MAIL") }

pub fn recipient(mail: OutgoingCall) -> Text {
  mail.text.words().get(1) else panic("it follows MAIL")
}

pub fn recipients() -> Text { mails().map(recipient).join(" ") }

pub fn body_of(mail: OutgoingCall) -> Text { mail.body.replace("\r\n", "\n") }

// `count` is how many times the news has been mailed, by a run with faults and then by `rerun`.
pub fn check_mailed_once_or_in_doubt(address: Str, count: Int, rerun: CommandResult) {
  expect count == 1
    or (count == 0
      and rerun.exit_code == 1
      and rerun.stderr.contains("{address} may not have been sent"))
}

// ## What the example gives

// The consignees who are mailed, in order.
pub const both = "goods@alpen.example lager@ruhr.example"

// Every `notify` starts with these.
pub const rebookings = """
  Rebook C-101 at Rotterdam: missed R7a, take R7b
  Rebook C-101 at Duisburg: missed T7, take T8
  Rebook C-103 at Rotterdam: missed R7a, take R7b
  Rebook C-104 at Rotterdam: missed R7a, take R7b


  """

// The rows of consignments.csv once those are written back.
pub const written_back =
  "C-101,alpen,V7 R7b T8\nC-102,alpen,V7\nC-103,ruhr,V7 R7b\nC-104,jura,V7 R7b T8"

// A dry run that lists any rebooking ends its warnings with this.
pub const send_first = "send before you write these rebookings back"
