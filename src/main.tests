// What a run prints and mails. Each file in cases/ goes further into one subject.
import server/scenarios { CommandResult, read_file, run_command, write_file }
import ./machine {
  body_of, both, dry, mails, notify, rebookings, recipient, recipients, send_first, set_addresses,
  set_consignments, set_delays, warning, with_example,
}

test "a dry run prints each affected consignee's message" with scenarios {
  with_example(() => {
    expect run_command(dry) == CommandResult {
      stdout: rebookings + """
        To: Alpen Werkzeug AG <goods@alpen.example>
        Subject: Revised arrivals for 2 consignments

        Dear Alpen Werkzeug AG,

        A delay has changed the arrival of these consignments.

        Consignment C-101 to Basel
          Scheduled arrival: Thu 2027-01-07 23:00 UTC+01:00
          Revised arrival:   Fri 2027-01-08 23:00 UTC+01:00
          Connection broken at Rotterdam: missed R7a, rebooked on R7b
          Connection broken at Duisburg: missed T7, rebooked on T8

        Consignment C-102 to Rotterdam
          Scheduled arrival: Thu 2027-01-07 06:00 UTC+01:00
          Revised arrival:   Thu 2027-01-07 07:30 UTC+01:00
          The last leg, V7, is 90 minutes late

        To: Ruhr Bürobedarf <lager@ruhr.example>
        Subject: Revised arrival for consignment C-103

        Dear Ruhr Bürobedarf,

        A delay has changed the arrival of this consignment.

        Consignment C-103 to Duisburg
          Scheduled arrival: Thu 2027-01-07 14:00 UTC+01:00
          Revised arrival:   Thu 2027-01-07 20:00 UTC+01:00
          Connection broken at Rotterdam: missed R7a, rebooked on R7b

        Dry run: 2 messages would be sent.

        """,
      stderr: warning(send_first),
    }
  })
}

test "the mail is what the dry run showed, and a rerun sends no more" with scenarios {
  with_example(() => {
    preview = notify("--dry-run").stdout
    expect recipients() == "" and read_file("work/journal.jsonl") is none

    expect notify() == CommandResult {
      stdout: rebookings + """
        Sent message 1 to goods@alpen.example
        Sent message 2 to lager@ruhr.example
        Sent 2 of 2 messages.

        """,
    }

    for mail in mails() {
      subject = mail.header("subject")
      expect preview.contains("<{recipient(mail)}>\nSubject: {subject}\n\n{body_of(mail)}")
    }

    expect notify() == CommandResult { stdout: "{rebookings}Sent 0 of 0 messages.\n" }
    expect run_command(dry) == CommandResult {
      stdout: "{rebookings}Dry run: 0 messages would be sent.\n",
      stderr: warning(send_first),
    }

    expect recipients() == both
  })
}

test "a longer delay is mailed only for the arrivals that it moves again" with scenarios {
  with_example(() => {
    _ = notify()
    set_delays("V7,90\nV7,100")
    expect notify().exit_code == 0
    expect recipients() == "{both} goods@alpen.example"
    expect mails()[2].body.contains("C-102") and not mails()[2].body.contains("C-101")
  })
}

test "a stranded consignment's message gives no arrival" with scenarios {
  with_example(() => {
    set_delays("R7a,2000")
    expect run_command(dry).stdout.contains("""
      Consignment C-104 to Basel
        Scheduled arrival: Fri 2027-01-08 23:00 UTC+01:00
        Revised arrival:   not known yet
        Connection broken at Duisburg: missed T8, and the route has no later departure
      """)
  })
}

test "the coordinator is warned of stranded goods, and their consignee is told once"
    with scenarios {
  with_example(() => {
    set_delays("R7a,2000")
    warnings = """
      delay-notifier: C-101 is stranded at Duisburg: no departure follows T7 in time
      delay-notifier: C-104 is stranded at Duisburg: no departure follows T8 in time

      """
    for more in ["--dry-run", "", ""] { expect notify(more).stderr == warnings }
    expect recipients() == "{both} orders@jura.example"
  })
}

test "consignees who share an address get a message each, and a new address repeats none"
    with scenarios {
  with_example(() => {
    set_addresses("agent@port.example", "agent@port.example")
    _ = notify()
    expect recipients() == "agent@port.example agent@port.example"
    expect mails().map(mail => mail.body.contains("C-103")) == [false, true]

    set_addresses("goods@alpen.example", "lager@ruhr.example")
    expect notify() == CommandResult { stdout: "{rebookings}Sent 0 of 0 messages.\n" }
  })
}

test "a consignment that changes hands is news to its new consignee alone" with scenarios {
  with_example(() => {
    _ = notify()
    set_consignments("C-103,jura,V7 R7a")
    expect notify().exit_code == 0
    expect recipients() == "{both} orders@jura.example"
  })
}

// Gives the name to a consignee and to its one consignment, which is late.
fn notify_with_name(name: Str) -> CommandResult {
  cell = "\"{name.replace("\"", "\"\"")}\""
  write_file("work/consignees.csv", "consignee,name,email\n{cell},{cell},a@b.example\n")
  set_consignments("{cell},{cell},V7")
  notify()
}

test "a name is either refused on loading, or mailed once" (name: Text) with scenarios {
  with_example(() => {
    trimmed = name.trim_chars(ascii_set(" \t"))
    is_valid = not trimmed.is_empty() and trimmed.chars.all(char => not char.is_unsafe_to_print())
    for _ in 0..2 {
      expect notify_with_name(name).exit_code == if is_valid { 0 } else { 2 }
    }

    expect recipients() == if is_valid { "a@b.example" } else { "" }
  })
}

test "a long or odd name reaches the relay as it is" with scenarios {
  name = each("x".repeat(3000), "é".repeat(900), "=?utf-8?q?a?=", "a\" <x@y.example>, \\", ".")
  with_example(() => {
    expect notify_with_name(name).exit_code == 0
    expect recipients() == "a@b.example"
    expect mails()[0].header("subject") == "Revised arrival for consignment {name}"
    expect mails()[0].body.starts_with("Dear {name},")
  })
}
