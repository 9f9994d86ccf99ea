// These tests run the real main on a simulated machine, with the example in the folder "work".
import sim
import tasks
import server/scenarios {
  CommandResult, check_all_or_nothing, check_concurrent, power_loss, read_file, remove_file,
  run_command, set_disk_fault, set_peer, start_command, write_file,
}
import ./machine {
  body_of, both, check_mailed_once_or_in_doubt, dry, journal_text, mails, notify, notify_command,
  rebookings, recipient, recipients, send_first, set_addresses, set_consignments, set_delays,
  set_holds, warning, with_example, written_back,
}
import ./samples { example_files }

test "a dry run prints each affected consignee's message" with scenarios {
  with_example(() => {
    expect run_command(dry) == CommandResult {
      stdout: rebookings + """
        To: Alpen Werkzeug AG <goods@alpen.example>
        Subject: Revised arrivals for 2 consignments

        Dear Alpen Werkzeug AG,

        A delay has changed the arrival of these consignments.

        Consignment C-101 to Basel
          Scheduled arrival: Thu 2027-01-07 23:00 UTC+01:00
          Revised arrival:   Fri 2027-01-08 23:00 UTC+01:00
          Connection broken at Rotterdam: missed R7a, rebooked on R7b
          Connection broken at Duisburg: missed T7, rebooked on T8

        Consignment C-102 to Rotterdam
          Scheduled arrival: Thu 2027-01-07 06:00 UTC+01:00
          Revised arrival:   Thu 2027-01-07 07:30 UTC+01:00
          The last leg, V7, is 90 minutes late

        To: Ruhr Bürobedarf <lager@ruhr.example>
        Subject: Revised arrival for consignment C-103

        Dear Ruhr Bürobedarf,

        A delay has changed the arrival of this consignment.

        Consignment C-103 to Duisburg
          Scheduled arrival: Thu 2027-01-07 14:00 UTC+01:00
          Revised arrival:   Thu 2027-01-07 20:00 UTC+01:00
          Connection broken at Rotterdam: missed R7a, rebooked on R7b

        Dry run: 2 messages would be sent.

        """,
      stderr: warning(send_first),
    }
  })
}

test "a stranded consignment's message gives no arrival" with scenarios {
  with_example(() => {
    set_delays("R7a,2000")
    expect run_command(dry).stdout.contains("""
      Consignment C-104 to Basel
        Scheduled arrival: Fri 2027-01-08 23:00 UTC+01:00
        Revised arrival:   not known yet
        Connection broken at Duisburg: missed T8, and the route has no later departure
      """)
  })
}

test "a bad or missing file stops the run" with scenarios {
  with_example(() => {
    set_delays("V9,5")
    expect run_command(dry) == CommandResult {
      exit_code: 2,
      stderr: "delay-notifier: delays.csv, line 2: leg V9 isn't in legs.csv\n",
    }

    remove_file("work/hubs.csv")
    expect run_command(dry) == CommandResult {
      exit_code: 2,
      stderr: "delay-notifier: \"work/hubs.csv\": no such file or folder\n",
    }
  })
}

test "a letter that isn't UTF-8 is reported with its line" with scenarios {
  with_example(() => {
    u_umlaut_in_windows_1252: [u8; 1] = [0xfc]
    write_file("work/consignees.csv", concat([
      "consignee,name,email\nalpen,Alpen,a@b.example\nruhr,B",
      u_umlaut_in_windows_1252,
      "ro,c@d.example\n",
    ]))

    expect run_command(dry) == CommandResult {
      exit_code: 2,
      stderr: "delay-notifier: consignees.csv, line 3: the text isn't UTF-8\n",
    }
  })
}

test "the mail is what the dry run showed, and a rerun sends no more" with scenarios {
  with_example(() => {
    preview = notify("--dry-run").stdout
    expect recipients() == "" and read_file("work/journal.jsonl") is none

    expect notify() == CommandResult {
      stdout: rebookings + """
        Sent message 1 to goods@alpen.example
        Sent message 2 to lager@ruhr.example
        Sent 2 of 2 messages.

        """,
    }

    for mail in mails() {
      subject = mail.header("subject")
      expect preview.contains("<{recipient(mail)}>\nSubject: {subject}\n\n{body_of(mail)}")
    }

    expect notify() == CommandResult { stdout: "{rebookings}Sent 0 of 0 messages.\n" }
    expect run_command(dry) == CommandResult {
      stdout: "{rebookings}Dry run: 0 messages would be sent.\n",
      stderr: warning(send_first),
    }

    expect recipients() == both
  })
}

test "a longer delay is mailed only for the arrivals that it moves again" with scenarios {
  with_example(() => {
    _ = notify()
    set_delays("V7,90\nV7,100")
    expect notify().exit_code == 0
    expect recipients() == "{both} goods@alpen.example"
    expect mails()[2].body.contains("C-102") and not mails()[2].body.contains("C-101")
  })
}

test "a rebooking that's written back doesn't repeat its arrival" with scenarios {
  with_example(() => {
    set_delays("V7,90\nR7b,30")
    _ = notify()
    expect mails()[1].body.contains("Revised arrival:   Thu 2027-01-07 20:30")

    set_consignments("C-103,ruhr,V7 R7b")
    expect notify() == CommandResult { stdout: "Sent 0 of 0 messages.\n" }
    expect recipients() == both
  })
}

test "a write-back doesn't lose a message that hasn't gone out" with scenarios {
  with_example(() => {
    set_peer("smtp", each(:down, :status(451)))
    expect notify().stdout == "{rebookings}Sent 0 of 2 messages.\n"

    set_peer("smtp", :ok)
    set_consignments(written_back)
    expect notify().exit_code == 0
    expect recipients() == both
    expect mails().map(body_of) == [
      """
        Dear Alpen Werkzeug AG,

        The arrival of these consignments has changed.

        Consignment C-101 to Basel
          Last advised:      Thu 2027-01-07 23:00 UTC+01:00
          Revised arrival:   Fri 2027-01-08 23:00 UTC+01:00

        Consignment C-102 to Rotterdam
          Scheduled arrival: Thu 2027-01-07 06:00 UTC+01:00
          Revised arrival:   Thu 2027-01-07 07:30 UTC+01:00
          The last leg, V7, is 90 minutes late

        """,
      """
        Dear Ruhr Bürobedarf,

        The arrival of this consignment has changed.

        Consignment C-103 to Duisburg
          Last advised:      Thu 2027-01-07 14:00 UTC+01:00
          Revised arrival:   Thu 2027-01-07 20:00 UTC+01:00

        """,
    ]
  })
}

test "whatever fails, rebookings that were listed can be written back" with scenarios {
  with_example(() => {
    if not simulate(() => notify()).stdout.contains("Rebook") { return }
    power_loss()
    set_consignments(written_back)
    rerun = notify()
    for (address, name) in [("goods@alpen.example", "C-101"), ("lager@ruhr.example", "C-103")] {
      count = mails().count(mail => mail.body.contains(name))
      check_mailed_once_or_in_doubt(address, count, rerun)
    }
  })
}

test "a send that can't record what it found lists no rebookings" with scenarios {
  with_example(() => {
    write_file("work/journal.jsonl", "")
    set_disk_fault(:full)
    result = notify()
    expect result.exit_code == 2 and result.stdout == "" and recipients() == ""
    expect result.stderr.starts_with("delay-notifier: couldn't write to the journal: ")
  })
}

test "a write-back doesn't lose a message that bounces" with scenarios {
  with_example(() => {
    _ = notify()
    set_consignments(written_back)
    expect run_command("settle work 2 --as unsent").exit_code == 0
    expect notify().exit_code == 0
    expect recipients() == "{both} lager@ruhr.example"
    expect mails()[2].body.contains("Revised arrival:   Thu 2027-01-07 20:00")
  })
}

// Ruhr's goods are due at 20:00 on R7b, and still come then on R7a, which is written back.
fn write_back_held_train() {
  set_consignments("C-103,ruhr,V7 R7b")
  set_holds("R7b,cancelled,\nR7a,,360")
  expect notify() == CommandResult {
    stdout: "Rebook C-103 at Rotterdam: R7b is cancelled, take R7a\n\nSent 0 of 0 messages.\n",
  }

  set_consignments("C-103,ruhr,V7 R7a")
}

test "a write-back doesn't mail an arrival that's no later than expected" with scenarios {
  with_example(() => {
    write_back_held_train()
    set_holds("R7b,cancelled,\nR7a,,360\n{each("", "R7a,,359", "R7a,0,")}")
    expect run_command(dry) == CommandResult { stdout: "Dry run: 0 messages would be sent.\n" }
    expect notify() == CommandResult { stdout: "Sent 0 of 0 messages.\n" }
  })
}

test "goods that then come later than expected are mailed, with their present schedule"
    with scenarios {
  with_example(() => {
    write_back_held_train()
    set_holds("R7b,cancelled,\nR7a,,361")
    expect notify().exit_code == 0
    expect body_of(mails()[0]).ends_with("""
      Consignment C-103 to Duisburg
        Scheduled arrival: Thu 2027-01-07 14:00 UTC+01:00
        Revised arrival:   Thu 2027-01-07 20:01 UTC+01:00
        The last leg, R7a, is 361 minutes late

      """)
  })
}

test "an early leg that's written back counts as arriving on its schedule" with scenarios {
  with_example(() => {
    set_consignments("C-103,ruhr,V7 R7a")
    write_file("work/legs.csv", example_files().legs.replace("07 14:00", "07 19:30"))
    set_delays("V7,90\nR7b,-45")
    expect notify().stdout.ends_with("take R7b\n\nSent 0 of 0 messages.\n")

    set_consignments("C-103,ruhr,V7 R7b")
    expect notify().exit_code == 0
    expect body_of(mails()[0]).ends_with("""
      Consignment C-103 to Duisburg
        Last advised:      Thu 2027-01-07 19:30 UTC+01:00
        Revised arrival:   Thu 2027-01-07 20:00 UTC+01:00

      """)
  })
}

test "goods that are still stranded on a new booking aren't mailed again" with scenarios {
  with_example(() => {
    set_delays("R7a,2000")
    _ = notify()
    set_consignments("C-101,alpen,V7 R7a T8")
    expect notify().stdout == "Sent 0 of 0 messages.\n"
  })
}

test "consignees who share an address get a message each, and a new address repeats none"
    with scenarios {
  with_example(() => {
    set_addresses("agent@port.example", "agent@port.example")
    _ = notify()
    expect recipients() == "agent@port.example agent@port.example"
    expect mails().map(mail => mail.body.contains("C-103")) == [false, true]

    set_addresses("goods@alpen.example", "lager@ruhr.example")
    expect notify() == CommandResult { stdout: "{rebookings}Sent 0 of 0 messages.\n" }
  })
}

test "a consignment that changes hands is news to its new consignee alone" with scenarios {
  with_example(() => {
    _ = notify()
    set_consignments("C-103,jura,V7 R7a")
    expect notify().exit_code == 0
    expect recipients() == "{both} orders@jura.example"
  })
}

// Gives the name to a consignee and to its one consignment, which is late.
fn notify_with_name(name: Str) -> CommandResult {
  cell = "\"{name.replace("\"", "\"\"")}\""
  write_file("work/consignees.csv", "consignee,name,email\n{cell},{cell},a@b.example\n")
  set_consignments("{cell},{cell},V7")
  notify()
}

test "a name is either refused on loading, or mailed once" (name: Text) with scenarios {
  with_example(() => {
    trimmed = name.trim_chars(ascii_set(" \t"))
    is_valid = not trimmed.is_empty() and trimmed.chars.all(char => not char.is_unsafe_to_print())
    for _ in 0..2 {
      expect notify_with_name(name).exit_code == if is_valid { 0 } else { 2 }
    }

    expect recipients() == if is_valid { "a@b.example" } else { "" }
  })
}

test "a long or odd name reaches the relay as it is" with scenarios {
  name = each("x".repeat(3000), "é".repeat(900), "=?utf-8?q?a?=", "a\" <x@y.example>, \\", ".")
  with_example(() => {
    expect notify_with_name(name).exit_code == 0
    expect recipients() == "a@b.example"
    expect mails()[0].header("subject") == "Revised arrival for consignment {name}"
    expect mails()[0].body.starts_with("Dear {name},")
  })
}

test "a mistake in a file stops a run that would send, and the next one sends it all"
    with scenarios {
  with_example(() => {
    set_delays("V7,90\nV9,5")
    expect notify() == CommandResult {
      exit_code: 2,
      stderr: "delay-notifier: delays.csv, line 3: leg V9 isn't in legs.csv\n",
    }

    expect recipients() == "" and read_file("work/journal.jsonl") == ""
    set_delays("V7,90")
    expect notify().exit_code == 0
    expect recipients() == both
  })
}

test "what a relay that's down couldn't take is sent by the next run" with scenarios {
  with_example(() => {
    set_peer("smtp", :down)
    expect notify() == CommandResult {
      exit_code: 1,
      stdout: "{rebookings}Sent 0 of 2 messages.\n",
      stderr: "delay-notifier: message 1 to goods@alpen.example failed: connection refused\n",
    }

    set_peer("smtp", :ok)
    expect notify().exit_code == 0
    expect recipients() == both
  })
}

test "a message's result is shown while the relay is still slow with the next" with scenarios {
  with_example(() => {
    set_peer("smtp", :slow(1m))
    process = start_command(notify_command(), has_piped_output: true)
    expect process.wait_for_exit(30s) is none
    expect process.stdout() == rebookings
    expect process.wait_for_exit(1m) is none
    expect process.stdout() == "{rebookings}Sent message 1 to goods@alpen.example\n"
    expect process.wait_for_exit(1m) == 0
  })
}

test "sending needs a relay, a sender and a safe way to sign in" with scenarios {
  with_example(() => {
    for (result, reason) in [
      (run_command("notify work"), "give --relay and --from, or --dry-run"),
      (run_command("notify work --relay a:25"), "give --from with --relay"),
      (run_command("notify work --relay a:25 --from desk"), "--from isn't an email address"),
      (notify("--user desk"), "--user needs SMTP_PASSWORD"),
      (notify("--user desk --tls off"), "--user needs TLS"),
    ] {
      expect result == CommandResult { exit_code: 2, stderr: "delay-notifier: {reason}\n" }
    }
  })
}

test "a message whose confirmation was lost waits for the coordinator" with scenarios {
  with_example(() => {
    set_peer("smtp", :drop)
    expect notify().stderr.contains("message 1 to goods@alpen.example wasn't confirmed")

    set_peer("smtp", :ok)
    rerun = notify()
    expect rerun.exit_code == 1 and recipients() == both
    (id, _) = mails()[0].header("message-id").trim_prefix("<").cut('@')
    expect rerun.stderr
      == "delay-notifier: message 1 to goods@alpen.example may not have been sent. Look for {id} "
        + "in the relay's log, and record the answer with `settle`.\n"
    expect run_command(dry).stderr == rerun.stderr + warning(send_first)

    (outcome, expected) = each(("sent", "{both}"), ("unsent", "{both} goods@alpen.example"))
    expect run_command("settle work 1 --as {outcome}")
      == CommandResult { stdout: "Message 1 is recorded as {outcome}.\n" }
    expect notify().exit_code == 0
    expect recipients() == expected
  })
}

test "only a message in the journal can be settled" with scenarios {
  with_example(() => {
    _ = notify()
    number = each(0, 3)
    expect run_command("settle work {number} --as sent") == CommandResult {
      exit_code: 2,
      stderr: "delay-notifier: the journal has no message {number}\n",
    }

    expect notify().exit_code == 0
  })
}

test "whatever fails, nobody is mailed twice, and nobody is missed without a warning"
    with scenarios {
  with_example(() => {
    _ = simulate(() => notify())
    rerun = notify()
    for address in both.words() {
      count = mails().count(mail => recipient(mail) == address)
      check_mailed_once_or_in_doubt(address, count, rerun)
    }
  })
}

test "whatever fails on a later morning, the earlier mail isn't repeated" with scenarios {
  with_example(() => {
    _ = notify()
    set_delays("V7,90\nT8,10")
    _ = simulate(() => notify())
    rerun = notify()
    expect recipients().starts_with(both)
    expect mails()[2..].all(mail => mail.body.contains("23:10") and not mail.body.contains("C-102"))
    expect mails().count(mail => recipient(mail) == "lager@ruhr.example") == 1
    for address in ["goods@alpen.example", "orders@jura.example"] {
      count = mails()[2..].count(mail => recipient(mail) == address)
      check_mailed_once_or_in_doubt(address, count, rerun)
    }
  })
}

test "a message is settled completely or not at all" with scenarios {
  with_example(() => {
    _ = notify()
    check_all_or_nothing("settle work 1 --as unsent", reads: [dry], ignored_files: [
      "work/journal.jsonl",
    ])
  })
}

test "two messages can be settled at once" with scenarios {
  with_example(() => {
    _ = notify()
    check_concurrent("settle work 1 --as unsent", "settle work 2 --as unsent", reads: [dry], busy: [
      "busy", "in use",
    ])
  })
}

test "a damaged journal stops every command" with scenarios {
  with_example(() => {
    write_file("work/journal.jsonl", "nonsense\n")
    for result in [notify(), run_command(dry), run_command("settle work 1 --as unsent")] {
      expect result == CommandResult {
        exit_code: 2,
        stderr: "delay-notifier: journal.jsonl, line 1: the entry is damaged or out of order\n",
      }
    }

    expect recipients() == ""
  })
}

test "two runs at once mail each consignee once" with scenarios {
  with_example(() => {
    results = simulate(only: [], () => tasks.map_index(2, _ => notify()))
    expect results.any(result => result.exit_code == 0)
    expect recipients() == both
  })
}

test "a run that's held up doesn't mail older delays after a later run's" with scenarios {
  with_example(() => {
    set_delays("T8,10")
    operation = each(1..=60)
    (_, later) = sim.pause_at_file_operation(
      operation,
      1m,
      () => notify(),
      _ => {
        set_delays("T8,10\nT8,20")
        notify()
      },
    )

    if operation == 60 { expect later is none }  // So no operation was left out.
    set_delays("T8,10\nT8,20")
    expect notify().exit_code == 0

    // The older estimate may be mailed first, or not at all.
    estimates = mails().map(mail => if mail.body.contains("23:20") { "newer" } else { "older" })
    expect estimates.join(" ") is "older newer" | "newer"
  })
}

test "the coordinator is warned of stranded goods, and their consignee is told once"
    with scenarios {
  with_example(() => {
    set_delays("R7a,2000")
    warnings = """
      delay-notifier: C-101 is stranded at Duisburg: no departure follows T7 in time
      delay-notifier: C-104 is stranded at Duisburg: no departure follows T8 in time

      """
    for more in ["--dry-run", "", ""] { expect notify(more).stderr == warnings }
    expect recipients() == "{both} orders@jura.example"
  })
}

test "a withdrawn delay mails one correction, and only to those who were told" with scenarios {
  with_example(() => {
    _ = notify()
    set_delays(each("V7,90\nV7,0", ""))
    rerun = notify()
    expect rerun.exit_code == 0 and rerun.stderr == ""
    expect mails()[3].header("subject") == "Revised arrival for consignment C-103"
    expect body_of(mails()[3]) == """
      Dear Ruhr Bürobedarf,

      The arrival of this consignment has changed.

      Consignment C-103 to Duisburg
        Last advised:      Thu 2027-01-07 20:00 UTC+01:00
        Revised arrival:   Thu 2027-01-07 14:00 UTC+01:00

      """

    expect notify() == CommandResult { stdout: "Sent 0 of 0 messages.\n" }
    expect recipients() == "{both} {both}"
  })
}

test "a new booking is corrected, unless it arrives when its consignee was told" with scenarios {
  with_example(() => {
    _ = notify()
    set_delays("")
    set_consignments("C-103,ruhr,V7 R7b")
    expect notify() == CommandResult { stdout: "Sent 0 of 0 messages.\n" }

    set_consignments("C-103,ruhr,V7")
    expect notify().stderr == ""
    expect body_of(mails()[2]).ends_with("""
      Consignment C-103 to Rotterdam
        Last advised:      Thu 2027-01-07 20:00 UTC+01:00
        Revised arrival:   Thu 2027-01-07 06:00 UTC+01:00

      """)
  })
}

test "a new timetable is corrected at its own offset" with scenarios {
  with_example(() => {
    _ = notify()
    set_delays("")
    set_consignments("C-103,ruhr,V7 R7a")
    write_file("work/legs.csv", example_files().legs.replace("07 14:00+01:00", "08 09:00-05:00"))
    expect notify().stderr == ""
    expect body_of(mails()[2]).ends_with("""
      Consignment C-103 to Duisburg
        Last advised:      Thu 2027-01-07 14:00 UTC-05:00
        Revised arrival:   Fri 2027-01-08 09:00 UTC-05:00

      """)
  })
}

test "stranded goods that are booked anew get their arrival" with scenarios {
  with_example(() => {
    set_delays("R7a,2000")
    _ = notify()

    charter = "X1,Charter,Duisburg,Basel,2027-01-09 08:00+01:00,2027-01-09 16:00+01:00\n"
    write_file("work/legs.csv", example_files().legs + charter)
    set_consignments("C-104,jura,V7 R7a X1")
    expect notify()
      == CommandResult { stdout: "Sent message 4 to orders@jura.example\nSent 1 of 1 message.\n" }

    expect body_of(mails()[3]).ends_with("""
      Consignment C-104 to Basel
        Last advised:      not known yet
        Revised arrival:   Sat 2027-01-09 16:00 UTC+01:00

      """)
  })
}

test "whatever fails, a correction is mailed once, or its doubt is reported" with scenarios {
  with_example(() => {
    _ = notify()
    set_delays("V7,90\nV7,0")
    _ = simulate(() => notify())
    rerun = notify()
    expect mails()[2..].all(mail => mail.body.contains("Last advised"))
    for address in both.words() {
      count = mails()[2..].count(mail => recipient(mail) == address)
      check_mailed_once_or_in_doubt(address, count, rerun)
    }
  })
}

test "a journal that's lost its last line break doesn't repeat a message" with scenarios {
  with_example(() => {
    set_peer("smtp", :drop)
    _ = notify()
    write_file("work/journal.jsonl", journal_text().trim_end())

    set_peer("smtp", :ok)
    for _ in 0..2 {
      expect notify().stderr.contains("goods@alpen.example may not have been sent")
    }

    expect recipients() == both
  })
}

test "a journal whose end was wiped isn't cut back without a warning" with scenarios {
  with_example(() => {
    _ = notify()
    entries = journal_text()
    write_file("work/journal.jsonl", entries[..50] + "\u{0}".repeat(entries.size - 50))

    expect notify().stderr
      == "delay-notifier: journal.jsonl, line 1: the entry is unfinished, and is left out. Unless a "
        + "crash or a full disk did that, messages may be repeated.\n"
    expect notify().stderr == ""
  })
}

test "wherever a journal is cut or wiped, nobody is mailed twice without a warning" (
  start: u16,
  wiped_size: u16?,
) with scenarios {
  with_example(() => {
    _ = notify()
    entries = journal_text()
    from = Int(start) % entries.size
    damaged = match wiped_size {
      none => entries[..from]
      some(size) => {
        to = min(from + Int(size) % entries.size, entries.size)
        entries[..from] + "\u{0}".repeat(to - from) + entries[to..]
      }
    }

    write_file("work/journal.jsonl", damaged)
    rerun = notify()

    // Nothing in a file shows that it was cut between two entries, so only those that are left
    // count.
    if wiped_size is none and (from == 0 or entries[from - 1..=from].has('\n')) {
      expect mails().size == 4 - damaged.lines().count(line => line.contains("sending"))
    } else if damaged != entries {
      expect rerun.stderr.starts_with("delay-notifier: journal.jsonl, line ")
    }
  })
}
