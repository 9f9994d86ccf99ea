// Ways to change the example and its journal, and to check all that a dry run then prints.
import server/scenarios { CommandResult, run_command }
import ../loading { Files }
import ../machine { dry, set_journal, warning, with_folder }
import ../samples { example_files, holds_header }

// These entries are as the release before corrections wrote them. They hold what the example mails.
pub const to_alpen = `{"entry":"sending","number":1,"at":"2027-01-07T06:00:00Z","consignee":"alpen","email":"goods@alpen.example","message_id":"a","revisions":[{"consignment":"C-101","scheduled":29989320,"revised":29990760},{"consignment":"C-102","scheduled":29988300,"revised":29988390}]}`
pub const to_ruhr = `{"entry":"sending","number":2,"at":"2027-01-07T06:00:00Z","consignee":"ruhr","email":"lager@ruhr.example","message_id":"b","revisions":[{"consignment":"C-103","scheduled":29988780,"revised":29989140}]}`

pub fn settled(number: Int, outcome: Str) -> Text {
  "\{\"entry\":\"settled\",\"number\":{number},\"outcome\":\"{outcome}\"\}"
}

pub fn all_sent(first: Str, second: Str) -> List<Text> {
  [first, settled(1, "sent"), second, settled(2, "sent")]
}

pub fn only_ruhr_told() -> List<Text> {
  [to_ruhr.replace(`"number":2`, `"number":1`), settled(1, "sent")]
}

// `legs` and `delays` are added to the example's rows, and `consignments` replaces them.
pub fn changed(legs: Str = "", consignments: Str? = none, delays: Str = "") -> Files {
  example = example_files()
  Files {
    ..example,
    legs: example.legs + legs,
    consignments: consignments.map(rows => "consignment,consignee,legs\n{rows}")
      else example.consignments,
    delays: example.delays + delays,
  }
}

// The example, with a delays.csv that has holds and just these rows.
pub fn with_holds(rows: Str, legs: Str = "", consignments: Str? = none) -> Files {
  Files { ..changed(legs, consignments), delays: holds_header + rows }
}

pub table Firm | title: Str          | address: Str {
  alpen        | "Alpen Werkzeug AG" | "goods@alpen.example"
  ruhr         | "Ruhr Bürobedarf"   | "lager@ruhr.example"
  jura         | "Jura Tea"          | "orders@jura.example"
}

// A message as a dry run shows it, with a paragraph for each consignment.
fn letter(to: Firm, opening: Str, paragraphs: [Str]) -> Text {
  subject = if paragraphs is [only] {
    "Revised arrival for consignment {only.words().list()[1]}"
  } else {
    "Revised arrivals for {paragraphs.size} consignments"
  }

  """
    To: {to.title} <{to.address}>
    Subject: {subject}

    Dear {to.title},

    {opening}

    {paragraphs.join("\n\n")}

    """
}

fn goods(paragraphs: [Str]) -> Str {
  if paragraphs.size == 1 { "this consignment" } else { "these consignments" }
}

pub fn delay_letter(to: Firm, paragraphs: [Str]) -> Text {
  letter(to, "A delay has changed the arrival of {goods(paragraphs)}.", paragraphs)
}

pub fn change_letter(to: Firm, paragraphs: [Str]) -> Text {
  letter(to, "The arrival of {goods(paragraphs)} has changed.", paragraphs)
}

// Several cases have these paragraphs.
pub const c101_misses_both = """
  Consignment C-101 to Basel
    Scheduled arrival: Thu 2027-01-07 23:00 UTC+01:00
    Revised arrival:   Fri 2027-01-08 23:00 UTC+01:00
    Connection broken at Rotterdam: missed R7a, rebooked on R7b
    Connection broken at Duisburg: missed T7, rebooked on T8
  """

pub const c101_misses_t7 = """
  Consignment C-101 to Basel
    Scheduled arrival: Thu 2027-01-07 23:00 UTC+01:00
    Revised arrival:   Fri 2027-01-08 23:00 UTC+01:00
    Connection broken at Duisburg: missed T7, rebooked on T8
  """

pub const c102_late = """
  Consignment C-102 to Rotterdam
    Scheduled arrival: Thu 2027-01-07 06:00 UTC+01:00
    Revised arrival:   Thu 2027-01-07 07:30 UTC+01:00
    The last leg, V7, is 90 minutes late
  """

pub const c103_corrected = """
  Consignment C-103 to Duisburg
    Last advised:      Thu 2027-01-07 20:00 UTC+01:00
    Revised arrival:   Thu 2027-01-07 14:00 UTC+01:00
  """

// All that a dry run prints.
pub fn preview(rebookings: [Str], letters: [Text], warnings: [Str]) -> CommandResult {
  var stdout = ""
  if not rebookings.is_empty() { stdout.add("{rebookings.join("\n")}\n\n") }
  for text in letters { stdout.add("{text}\n") }
  stdout.add("Dry run: {letters.size.with_noun("message", "messages")} would be sent.\n")
  CommandResult { stdout, stderr: warnings.map(warning).join("") }
}

// A list that's left out has to be empty.
pub fn check_dry_run(
  sheets: Files,
  journal: [Text] = [],
  rebookings: [Str] = [],
  letters: [Text] = [],
  warnings: [Str] = [],
) {
  with_folder(sheets, () => {
    set_journal(journal)
    expect run_command(dry) == preview(rebookings, letters, warnings)
  })
}

pub fn check_refusal(sheets: Files, reason: Str) {
  with_folder(sheets, () => {
    expect run_command(dry) == CommandResult { exit_code: 2, stderr: warning(reason) }
  })
}
