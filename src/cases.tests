// Dry runs of changed copies of example/, on the journal that a run before the change has left.
import server/scenarios { CommandResult, run_command, write_file }
import ./loading { Files }
import ./machine { dry, send_first, warning, with_folder, written_back }
import ./samples { example_files, holds_header }

// These entries are as the release before corrections wrote them. They hold what the example mails.
const to_alpen = `{"entry":"sending","number":1,"at":"2027-01-07T06:00:00Z","consignee":"alpen","email":"goods@alpen.example","message_id":"a","revisions":[{"consignment":"C-101","scheduled":29989320,"revised":29990760},{"consignment":"C-102","scheduled":29988300,"revised":29988390}]}`
const to_ruhr = `{"entry":"sending","number":2,"at":"2027-01-07T06:00:00Z","consignee":"ruhr","email":"lager@ruhr.example","message_id":"b","revisions":[{"consignment":"C-103","scheduled":29988780,"revised":29989140}]}`

fn settled(number: Int, outcome: Str) -> Text {
  "\{\"entry\":\"settled\",\"number\":{number},\"outcome\":\"{outcome}\"\}"
}

fn all_sent(first: Str, second: Str) -> List<Text> {
  [first, settled(1, "sent"), second, settled(2, "sent")]
}

fn only_ruhr_told() -> List<Text> {
  [to_ruhr.replace(`"number":2`, `"number":1`), settled(1, "sent")]
}

// `legs` and `delays` are added to the example's rows, and `consignments` replaces them.
fn changed(legs: Str = "", consignments: Str? = none, delays: Str = "") -> Files {
  example = example_files()
  Files {
    ..example,
    legs: example.legs + legs,
    consignments: consignments.map(rows => "consignment,consignee,legs\n{rows}")
      else example.consignments,
    delays: example.delays + delays,
  }
}

// The example, with a delays.csv that has holds and just these rows.
fn with_holds(rows: Str, legs: Str = "", consignments: Str? = none) -> Files {
  Files { ..changed(legs, consignments), delays: holds_header + rows }
}

table Firm | title: Str          | address: Str {
  alpen    | "Alpen Werkzeug AG" | "goods@alpen.example"
  ruhr     | "Ruhr Bürobedarf"   | "lager@ruhr.example"
  jura     | "Jura Tea"          | "orders@jura.example"
}

// A message as a dry run shows it, with a paragraph for each consignment.
fn letter(to: Firm, opening: Str, paragraphs: [Str]) -> Text {
  subject = if paragraphs is [only] {
    "Revised arrival for consignment {only.words().list()[1]}"
  } else {
    "Revised arrivals for {paragraphs.size} consignments"
  }

  """
    To: {to.title} <{to.address}>
    Subject: {subject}

    Dear {to.title},

    {opening}

    {paragraphs.join("\n\n")}

    """
}

fn goods(paragraphs: [Str]) -> Str {
  if paragraphs.size == 1 { "this consignment" } else { "these consignments" }
}

fn delay_letter(to: Firm, paragraphs: [Str]) -> Text {
  letter(to, "A delay has changed the arrival of {goods(paragraphs)}.", paragraphs)
}

fn change_letter(to: Firm, paragraphs: [Str]) -> Text {
  letter(to, "The arrival of {goods(paragraphs)} has changed.", paragraphs)
}

// Several cases have these paragraphs.
const c101_misses_t7 = """
  Consignment C-101 to Basel
    Scheduled arrival: Thu 2027-01-07 23:00 UTC+01:00
    Revised arrival:   Fri 2027-01-08 23:00 UTC+01:00
    Connection broken at Duisburg: missed T7, rebooked on T8
  """

const c102_late = """
  Consignment C-102 to Rotterdam
    Scheduled arrival: Thu 2027-01-07 06:00 UTC+01:00
    Revised arrival:   Thu 2027-01-07 07:30 UTC+01:00
    The last leg, V7, is 90 minutes late
  """

const c103_corrected = """
  Consignment C-103 to Duisburg
    Last advised:      Thu 2027-01-07 20:00 UTC+01:00
    Revised arrival:   Thu 2027-01-07 14:00 UTC+01:00
  """

// Checks all that a dry run prints, so a list that's left out has to be empty.
fn check_dry_run(
  sheets: Files,
  journal: [Text] = [],
  rebookings: [Str] = [],
  letters: [Text] = [],
  warnings: [Str] = [],
) {
  var stdout = ""
  if not rebookings.is_empty() { stdout.add("{rebookings.join("\n")}\n\n") }
  for text in letters { stdout.add("{text}\n") }
  stdout.add("Dry run: {letters.size.with_noun("message", "messages")} would be sent.\n")

  with_folder(sheets, () => {
    write_file("work/journal.jsonl", journal.map(entry => "{entry}\n").join(""))
    expect run_command(dry) == CommandResult { stdout, stderr: warnings.map(warning).join("") }
  })
}

fn check_refusal(sheets: Files, reason: Str) {
  with_folder(sheets, () => {
    expect run_command(dry) == CommandResult { exit_code: 2, stderr: warning(reason) }
  })
}

test "a changed schedule alone isn't news" with scenarios {
  consignments = "C-101,alpen,V7 R7a T7\nC-102,alpen,V7\nC-103,ruhr,V7 R7b\nC-104,jura,V7 R7a T8\n"
  check_dry_run(
    changed(consignments: consignments, delays: "R7b,30\n"),
    journal: all_sent(to_alpen, to_ruhr.replace("29989140", "29989170")),
    rebookings: [
      "Rebook C-101 at Rotterdam: missed R7a, take R7b",
      "Rebook C-101 at Duisburg: missed T7, take T8",
      "Rebook C-104 at Rotterdam: missed R7a, take R7b",
    ],
    warnings: [send_first],
  )
}

test "a correction and a late arrival share a message" with scenarios {
  c101 = """
    Consignment C-101 to Basel
      Last advised:      Fri 2027-01-08 23:00 UTC+01:00
      Revised arrival:   Thu 2027-01-07 23:00 UTC+01:00
    """
  c102 = """
    Consignment C-102 to Rotterdam
      Scheduled arrival: Thu 2027-01-07 06:00 UTC+01:00
      Revised arrival:   Thu 2027-01-07 07:00 UTC+01:00
      The last leg, V7, is 60 minutes late
    """
  check_dry_run(changed(delays: "V7,60\n"), journal: all_sent(to_alpen, to_ruhr), letters: [
    change_letter(:alpen, [c101, c102]),
    change_letter(:ruhr, [c103_corrected]),
  ])
}

test "a message in doubt is corrected, and one that's unsent isn't" with scenarios {
  check_dry_run(
    changed(delays: "V7,0\n"),
    journal: [to_alpen, settled(1, "unsent"), to_ruhr],
    letters: [change_letter(:ruhr, [c103_corrected])],
    warnings: [
      "message 2 to lager@ruhr.example may not have been sent. Look for b in the "
        + "relay's log, and record the answer with `settle`.",
    ],
  )
}

test "stranded goods have their earlier rebookings, and aren't news twice" with scenarios {
  stranded_alpen = `{"entry":"sending","number":1,"at":"2027-01-07T06:00:00Z","consignee":"alpen","email":"goods@alpen.example","message_id":"a","revisions":[{"consignment":"C-101","scheduled":29989320,"revised":null}]}`
  stranded_jura = `{"entry":"sending","number":2,"at":"2027-01-07T06:00:00Z","consignee":"jura","email":"orders@jura.example","message_id":"b","revisions":[{"consignment":"C-104","scheduled":29990760,"revised":null}]}`
  c104 = """
    Consignment C-104 to Basel
      Last advised:      not known yet
      Revised arrival:   Sat 2027-01-09 15:00 UTC+01:00
      Connection broken at Rotterdam: missed R7a, rebooked on R7b
    """
  check_dry_run(
    changed(
      legs: "X9,Charter,Duisburg,Basel,2027-01-09 08:00+01:00,2027-01-09 15:00+01:00\n",
      consignments: "C-101,alpen,V7 R7a T8\nC-104,jura,V7 R7a X9\n",
      delays: "R7b,1200\n",
    ),
    journal: all_sent(stranded_alpen, stranded_jura),
    rebookings: [
      "Rebook C-101 at Rotterdam: missed R7a, take R7b",
      "Rebook C-104 at Rotterdam: missed R7a, take R7b",
    ],
    letters: [change_letter(:jura, [c104])],
    warnings: ["C-101 is stranded at Duisburg: no departure follows T8 in time", send_first],
  )
}

test "a faster replacement is corrected to the scheduled arrival, without its own delay"
    with scenarios {
  c103 = """
    Consignment C-103 to Duisburg
      Last advised:      Thu 2027-01-07 20:00 UTC+01:00
      Revised arrival:   Thu 2027-01-07 14:00 UTC+01:00
      Connection broken at Rotterdam: missed R7a, rebooked on R7x
    """
  check_dry_run(
    changed(
      legs: "R7x,Rhine shuttle,Rotterdam,Duisburg,2027-01-07 11:00+01:00,2027-01-07 13:30+01:00\n",
      consignments: "C-104,jura,V7 R7a\nC-103,ruhr,V7 R7a\n",
      delays: "R7x,10\n",
    ),
    journal: only_ruhr_told(),
    rebookings: [
      "Rebook C-104 at Rotterdam: missed R7a, take R7x",
      "Rebook C-103 at Rotterdam: missed R7a, take R7x",
    ],
    letters: [change_letter(:ruhr, [c103])],
    warnings: [send_first],
  )
}

test "rebookings that are all written back leave nothing to say" with scenarios {
  check_dry_run(changed(consignments: written_back), journal: all_sent(to_alpen, to_ruhr))
}

test "goods stay on a train that's held for them" with scenarios {
  c102 = """
    Consignment C-102 to Rotterdam
      Scheduled arrival: Thu 2027-01-07 06:00 UTC+01:00
      Revised arrival:   Thu 2027-01-07 07:01 UTC+01:00
      The last leg, V7, is 61 minutes late
    """
  c103 = """
    Consignment C-103 to Duisburg
      Scheduled arrival: Thu 2027-01-07 14:00 UTC+01:00
      Revised arrival:   Thu 2027-01-07 18:00 UTC+01:00
      The last leg, R7a, is 240 minutes late
    """
  check_dry_run(
    with_holds("V7,61,\nR7a,,240\n"),
    rebookings: ["Rebook C-101 at Duisburg: missed T7, take T8"],
    letters: [delay_letter(:alpen, [c101_misses_t7, c102]), delay_letter(:ruhr, [c103])],
    warnings: [send_first],
  )
}

test "a later row shortens one hold and withdraws another" with scenarios {
  c103 = """
    Consignment C-103 to Duisburg
      Scheduled arrival: Thu 2027-01-07 14:00 UTC+01:00
      Revised arrival:   Thu 2027-01-07 14:31 UTC+01:00
      The last leg, R7a, is 31 minutes late
    """
  check_dry_run(
    with_holds("V7,90,\nR7a,,300\nR7a,31,30\nT7,0,60\nT7,0,\n"),
    rebookings: ["Rebook C-101 at Duisburg: missed T7, take T8"],
    letters: [delay_letter(:alpen, [c101_misses_t7, c102_late]), delay_letter(:ruhr, [c103])],
    warnings: [send_first],
  )
}

test "a leg that would arrive as it leaves stops the run" with scenarios {
  check_refusal(
    with_holds("V7,90,\nR7a,0,240\n"),
    "delays.csv, line 3: leg R7a has to arrive after it really leaves",
  )
}

test "a booking that needed a hold is missed once that shrinks" with scenarios {
  told_of_hold = `{"entry":"sending","number":1,"at":"2027-01-07T06:00:00Z","consignee":"alpen","email":"goods@alpen.example","message_id":"00000000-0000-4000-8000-000000000001","revisions":[{"consignment":"C-101","scheduled":29989320,"revised":29989650}]}`
  check_dry_run(
    with_holds("V7,90,\nT7,,330\nT7,,329\n", consignments: "C-101,alpen,V7 R7b T7\n"),
    journal: [told_of_hold, settled(1, "sent")],
    rebookings: ["Rebook C-101 at Duisburg: missed T7, take T8"],
    letters: [delay_letter(:alpen, [c101_misses_t7])],
    warnings: [send_first],
  )
}

test "a cancelled leg is named, and a message that names one blames no delay" with scenarios {
  c101 = """
    Consignment C-101 to Basel
      Scheduled arrival: Thu 2027-01-07 23:00 UTC+01:00
      Revised arrival:   not known yet
      Connection broken at Rotterdam: R7a is cancelled, rebooked on R7b
      Connection broken at Duisburg: missed T7, and the route has no later departure
    """
  c103 = """
    Consignment C-103 to Duisburg
      Scheduled arrival: Thu 2027-01-07 14:00 UTC+01:00
      Revised arrival:   Thu 2027-01-07 20:00 UTC+01:00
      Connection broken at Rotterdam: R7a is cancelled, rebooked on R7b
    """
  c104 = """
    Consignment C-104 to Basel
      Scheduled arrival: Fri 2027-01-08 23:00 UTC+01:00
      Revised arrival:   not known yet
      Connection broken at Rotterdam: R7a is cancelled, rebooked on R7b
      Connection broken at Duisburg: T8 is cancelled, and the route has no later departure
    """
  check_dry_run(
    changed(delays: "R7a,cancelled\nT8,Cancelled\n"),
    rebookings: [
      "Rebook C-101 at Rotterdam: R7a is cancelled, take R7b",
      "Rebook C-103 at Rotterdam: R7a is cancelled, take R7b",
      "Rebook C-104 at Rotterdam: R7a is cancelled, take R7b",
    ],
    letters: [
      change_letter(:alpen, [c101, c102_late]),
      change_letter(:ruhr, [c103]),
      change_letter(:jura, [c104]),
    ],
    warnings: [
      "C-101 is stranded at Duisburg: no departure follows T7 in time",
      "C-104 is stranded at Duisburg: T8 is cancelled, and no departure follows in time",
      send_first,
    ],
  )
}

test "a cancelled first leg is replaced at the origin" with scenarios {
  legs = """
    V6,North Sea ferry,Felixstowe,Rotterdam,2027-01-06 21:00+01:00,2027-01-07 05:00+01:00
    V8,North Sea ferry,Felixstowe,Rotterdam,2027-01-06 22:30+01:00,2027-01-07 06:30+01:00
    V9,North Sea ferry,Felixstowe,Rotterdam,2027-01-06 23:00+01:00,2027-01-07 07:00+01:00

    """
  c102 = """
    Consignment C-102 to Rotterdam
      Scheduled arrival: Thu 2027-01-07 06:00 UTC+01:00
      Revised arrival:   Thu 2027-01-07 07:00 UTC+01:00
      Connection broken at Felixstowe: V7 is cancelled, rebooked on V9
    """
  check_dry_run(
    changed(legs, delays: "V7,cancelled\nV8,cancelled\n"),
    rebookings: [
      "Rebook C-101 at Felixstowe: V7 is cancelled, take V9",
      "Rebook C-102 at Felixstowe: V7 is cancelled, take V9",
      "Rebook C-103 at Felixstowe: V7 is cancelled, take V9",
      "Rebook C-104 at Felixstowe: V7 is cancelled, take V9",
    ],
    letters: [change_letter(:alpen, [c102])],
    warnings: [send_first],
  )
}

test "an earlier service that's running late replaces a cancelled leg" with scenarios {
  legs = """
    R7x,Rhine shuttle,Rotterdam,Duisburg,2027-01-07 12:00+01:00,2027-01-07 16:00+01:00
    R7c,Rhine shuttle,Rotterdam,Duisburg,2027-01-07 17:00+01:00,2027-01-07 21:00+01:00

    """
  consignments = "C-103,ruhr,V7 R7a\nC-105,jura,V7 R7b\n"
  c103 = """
    Consignment C-103 to Duisburg
      Scheduled arrival: Thu 2027-01-07 14:00 UTC+01:00
      Revised arrival:   Thu 2027-01-07 20:40 UTC+01:00
      The last leg, R7a, is 400 minutes late
    """
  c105 = """
    Consignment C-105 to Duisburg
      Scheduled arrival: Thu 2027-01-07 20:00 UTC+01:00
      Revised arrival:   Thu 2027-01-07 20:40 UTC+01:00
      Connection broken at Rotterdam: R7b is cancelled, rebooked on R7a
      The last leg, R7a, is 400 minutes late
    """
  check_dry_run(
    with_holds("R7a,,400\nR7b,cancelled,\n", legs, consignments),
    rebookings: ["Rebook C-105 at Rotterdam: R7b is cancelled, take R7a"],
    letters: [delay_letter(:ruhr, [c103]), change_letter(:jura, [c105])],
    warnings: [send_first],
  )
}

test "a reinstated leg is corrected, and a new reason to be stranded isn't news" with scenarios {
  stranded_alpen = `{"entry":"sending","number":1,"at":"2027-01-07T06:00:00Z","consignee":"alpen","email":"goods@alpen.example","message_id":"00000000-0000-4000-8000-000000000001","revisions":[{"consignment":"C-102","scheduled":29988300,"revised":null}]}`
  stranded_ruhr = `{"entry":"sending","number":2,"at":"2027-01-07T06:00:00Z","consignee":"ruhr","email":"lager@ruhr.example","message_id":"00000000-0000-4000-8000-000000000002","revisions":[{"consignment":"C-103","scheduled":29988780,"revised":null}]}`
  c102 = """
    Consignment C-102 to Rotterdam
      Last advised:      not known yet
      Revised arrival:   Thu 2027-01-07 06:00 UTC+01:00
    """
  check_dry_run(
    changed(
      consignments: "C-102,alpen,V7\nC-103,ruhr,V7 R7a\n",
      delays: "V7,cancelled\nV7,0\nR7a,cancelled\nR7b,cancelled\n",
    ),
    journal: all_sent(stranded_alpen, stranded_ruhr),
    letters: [change_letter(:alpen, [c102])],
    warnings: [
      "C-103 is stranded at Rotterdam: R7a is cancelled, and no departure follows in time",
    ],
  )
}

test "goods are stranded at their origin if their first leg has no replacement" with scenarios {
  c103 = """
    Consignment C-103 to Duisburg
      Scheduled arrival: Thu 2027-01-07 14:00 UTC+01:00
      Revised arrival:   not known yet
      Connection broken at Felixstowe: V7 is cancelled, and the route has no later departure
    """
  check_dry_run(
    changed(consignments: "C-103,ruhr,V7 R7a\n", delays: "V7,cancelled\n"),
    letters: [change_letter(:ruhr, [c103])],
    warnings: [
      "C-103 is stranded at Felixstowe: V7 is cancelled, and no departure follows in time",
    ],
  )
}

test "an early replacement brings the revised arrival forward" with scenarios {
  c101 = """
    Consignment C-101 to Basel
      Scheduled arrival: Thu 2027-01-07 23:00 UTC+01:00
      Revised arrival:   Fri 2027-01-08 23:00 UTC+01:00
      Connection broken at Rotterdam: missed R7a, rebooked on R7b
      Connection broken at Duisburg: missed T7, rebooked on T8
    """
  c103 = """
    Consignment C-103 to Duisburg
      Scheduled arrival: Thu 2027-01-07 14:00 UTC+01:00
      Revised arrival:   Thu 2027-01-07 19:15 UTC+01:00
      Connection broken at Rotterdam: missed R7a, rebooked on R7b
      The last leg, R7b, is 45 minutes early
    """
  check_dry_run(
    changed(delays: "R7b,-45\n"),
    rebookings: [
      "Rebook C-101 at Rotterdam: missed R7a, take R7b",
      "Rebook C-101 at Duisburg: missed T7, take T8",
      "Rebook C-103 at Rotterdam: missed R7a, take R7b",
      "Rebook C-104 at Rotterdam: missed R7a, take R7b",
    ],
    letters: [delay_letter(:alpen, [c101, c102_late]), delay_letter(:ruhr, [c103])],
    warnings: [send_first],
  )
}

test "a later row replaces an early arrival, and the change is mailed" with scenarios {
  c103 = """
    Consignment C-103 to Duisburg
      Scheduled arrival: Thu 2027-01-07 14:00 UTC+01:00
      Revised arrival:   Thu 2027-01-07 19:59 UTC+01:00
      Connection broken at Rotterdam: missed R7a, rebooked on R7b
      The last leg, R7b, is 1 minute early
    """
  check_dry_run(
    with_holds("V7,90,\nR7b,-45,\nR7b,-1,30\n", consignments: "C-103,ruhr,V7 R7a\n"),
    journal: only_ruhr_told(),
    rebookings: ["Rebook C-103 at Rotterdam: missed R7a, take R7b"],
    letters: [delay_letter(:ruhr, [c103])],
    warnings: [send_first],
  )
}

test "early goods keep their booked legs" with scenarios {
  legs = "R7z,Rhine shuttle,Rotterdam,Duisburg,2027-01-07 07:30+01:00,2027-01-07 11:30+01:00\n"
  consignments = "C-101,alpen,V7 R7a T7\nC-104,jura,V7 R7a T8\n"
  check_dry_run(Files {
    ..changed(legs, consignments),
    delays: "leg,minutes_late\nV7,-120\nR7a,-30\n",
  })
}

test "an early leg saves a connection" with scenarios {
  sheets = with_holds("T7,,330\nT7,,300\nR7b,-30,\n", consignments: "C-101,alpen,V7 R7b T7\n")
  c101 = """
    Consignment C-101 to Basel
      Scheduled arrival: Thu 2027-01-07 23:00 UTC+01:00
      Revised arrival:   Fri 2027-01-08 04:00 UTC+01:00
      The last leg, T7, is 300 minutes late
    """
  check_dry_run(sheets, letters: [delay_letter(:alpen, [c101])])
}

test "a leg that's a minute less early doesn't save it" with scenarios {
  sheets = with_holds("T7,,330\nT7,,300\nR7b,-29,\n", consignments: "C-101,alpen,V7 R7b T7\n")
  check_dry_run(
    sheets,
    rebookings: ["Rebook C-101 at Duisburg: missed T7, take T8"],
    letters: [delay_letter(:alpen, [c101_misses_t7])],
    warnings: [send_first],
  )
}

test "of two replacements that leave together, an early one may arrive first" with scenarios {
  legs = "R7c,Rhine shuttle,Rotterdam,Duisburg,2027-01-07 16:00+01:00,2027-01-07 21:00+01:00\n"
  c103 = """
    Consignment C-103 to Duisburg
      Scheduled arrival: Thu 2027-01-07 14:00 UTC+01:00
      Revised arrival:   Thu 2027-01-07 19:59 UTC+01:00
      Connection broken at Rotterdam: missed R7a, rebooked on R7c
      The last leg, R7c, is 61 minutes early
    """
  check_dry_run(
    changed(legs, "C-103,ruhr,V7 R7a\n", "R7c,-61\n"),
    rebookings: ["Rebook C-103 at Rotterdam: missed R7a, take R7c"],
    letters: [delay_letter(:ruhr, [c103])],
    warnings: [send_first],
  )
}

test "a leg that's too early, or that would leave early, stops the run" with scenarios {
  (rows, reason) = each(
    ("R7b,-209,30\nR7b,-210,30\n", "leg R7b has to arrive after it really leaves"),
    ("V7,-10,\nR7b,-10,-10\n", "minutes can't be negative in leaves_late"),
  )
  check_refusal(with_holds(rows), "delays.csv, line 3: {reason}")
}

test "goods that beat their schedule on an early leg aren't news" with scenarios {
  check_dry_run(changed(delays: "V7,-45\nR7a,-45\n"))
}

test "a correction gives the scheduled arrival, though the last leg is early" with scenarios {
  check_dry_run(
    changed(consignments: "C-103,ruhr,V7 R7a\n", delays: "V7,0\nR7a,-45\n"),
    journal: only_ruhr_told(),
    letters: [change_letter(:ruhr, [c103_corrected])],
  )
}

// Goods that miss R7a take R7b, which has to be 30 minutes early for T9.
const evening_truck =
  "T9,Basel truck,Duisburg,Basel,2027-01-07 20:30+01:00,2027-01-08 04:00+01:00\n"

test "an early leg makes a sooner replacement" with scenarios {
  c101 = """
    Consignment C-101 to Basel
      Scheduled arrival: Thu 2027-01-07 23:00 UTC+01:00
      Revised arrival:   Fri 2027-01-08 04:00 UTC+01:00
      Connection broken at Rotterdam: missed R7a, rebooked on R7b
      Connection broken at Duisburg: missed T7, rebooked on T9
    """
  check_dry_run(
    changed(evening_truck, "C-101,alpen,V7 R7a T7\n", "R7b,-30\n"),
    rebookings: [
      "Rebook C-101 at Rotterdam: missed R7a, take R7b",
      "Rebook C-101 at Duisburg: missed T7, take T9",
    ],
    letters: [delay_letter(:alpen, [c101])],
    warnings: [send_first],
  )
}

test "a rebooking that needs an early leg can be written back" with scenarios {
  check_dry_run(changed(evening_truck, "C-101,alpen,V7 R7b T9\n", "R7b,-30\n"))
}

test "a booking that needed an early leg is missed once that's less early" with scenarios {
  c101 = """
    Consignment C-101 to Basel
      Scheduled arrival: Fri 2027-01-08 04:00 UTC+01:00
      Revised arrival:   Fri 2027-01-08 23:00 UTC+01:00
      Connection broken at Duisburg: missed T9, rebooked on T8
    """
  check_dry_run(
    changed(evening_truck, "C-101,alpen,V7 R7b T9\n", "R7b,-30\nR7b,-29\n"),
    rebookings: ["Rebook C-101 at Duisburg: missed T9, take T8"],
    letters: [delay_letter(:alpen, [c101])],
    warnings: [send_first],
  )
}

test "a write-back doesn't lose a message that an older journal has as unsent" with scenarios {
  c103 = """
    Consignment C-103 to Duisburg
      Last advised:      Thu 2027-01-07 14:00 UTC+01:00
      Revised arrival:   Thu 2027-01-07 20:00 UTC+01:00
    """
  check_dry_run(
    changed(consignments: written_back),
    journal: [to_alpen, settled(1, "sent"), to_ruhr, settled(2, "unsent")],
    letters: [change_letter(:ruhr, [c103])],
  )
}

test "an arrival report that leaves out its leg's hold stops the run" with scenarios {
  check_refusal(
    with_holds("V7,90,\nR7a,,240\n{each("R7a,250,", "R7a,250")}\n"),
    "delays.csv, line 4: leg R7a is held for 240 minutes, so repeat the hold or "
      + "put 0 in leaves_late",
  )
}

test "an arrival report that repeats the hold keeps the goods on their train" with scenarios {
  c103 = """
    Consignment C-103 to Duisburg
      Scheduled arrival: Thu 2027-01-07 14:00 UTC+01:00
      Revised arrival:   Thu 2027-01-07 18:10 UTC+01:00
      The last leg, R7a, is 250 minutes late
    """
  check_dry_run(
    with_holds("V7,90,\nR7a,,240\nR7a,250,240\n"),
    rebookings: ["Rebook C-101 at Duisburg: missed T7, take T8"],
    letters: [delay_letter(:alpen, [c101_misses_t7, c102_late]), delay_letter(:ruhr, [c103])],
    warnings: [send_first],
  )
}

test "a misspelt column of holds stops the run" with scenarios {
  check_refusal(
    Files { ..example_files(), delays: "leg,minutes_late,Leaves_late\nV7,61,\nR7a,240,240\n" },
    "delays.csv, line 1: there's a column called Leaves_late, but none called leaves_late",
  )
}
