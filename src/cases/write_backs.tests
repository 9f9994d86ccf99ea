// Rebookings that the coordinator writes into consignments.csv.
import server/scenarios {
  CommandResult, power_loss, run_command, set_disk_fault, set_peer, write_file,
}
import ../machine {
  body_of, both, check_mailed_once_or_in_doubt, dry, mails, notify, rebookings, recipients,
  set_consignments, set_delays, set_holds, with_example, written_back,
}
import ../samples { example_files }
import ./dry_runs { all_sent, change_letter, changed, check_dry_run, settled, to_alpen, to_ruhr }

const c103_written_back = """
  Consignment C-103 to Duisburg
    Last advised:      Thu 2027-01-07 14:00 UTC+01:00
    Revised arrival:   Thu 2027-01-07 20:00 UTC+01:00
  """

// Ruhr's goods are due at 20:00 on R7b, and still come then on R7a, which is written back.
fn write_back_held_train() {
  set_consignments("C-103,ruhr,V7 R7b")
  set_holds("R7b,cancelled,\nR7a,,360")
  expect notify() == CommandResult {
    stdout: "Rebook C-103 at Rotterdam: R7b is cancelled, take R7a\n\nSent 0 of 0 messages.\n",
  }

  set_consignments("C-103,ruhr,V7 R7a")
}

test "rebookings that are all written back leave nothing to say" with scenarios {
  check_dry_run(changed(consignments: written_back), journal: all_sent(to_alpen, to_ruhr))
}

test "a rebooking that's written back doesn't repeat its arrival" with scenarios {
  with_example(() => {
    set_delays("V7,90\nR7b,30")
    _ = notify()
    expect mails()[1].body.contains("Revised arrival:   Thu 2027-01-07 20:30")

    set_consignments("C-103,ruhr,V7 R7b")
    expect notify() == CommandResult { stdout: "Sent 0 of 0 messages.\n" }
    expect recipients() == both
  })
}

test "a write-back doesn't lose a message that hasn't gone out" with scenarios {
  with_example(() => {
    set_peer("smtp", each(:down, :status(451)))
    expect notify().stdout == "{rebookings}Sent 0 of 2 messages.\n"

    set_peer("smtp", :ok)
    set_consignments(written_back)
    expect notify().exit_code == 0
    expect recipients() == both
    expect mails().map(body_of) == [
      """
        Dear Alpen Werkzeug AG,

        The arrival of these consignments has changed.

        Consignment C-101 to Basel
          Last advised:      Thu 2027-01-07 23:00 UTC+01:00
          Revised arrival:   Fri 2027-01-08 23:00 UTC+01:00

        Consignment C-102 to Rotterdam
          Scheduled arrival: Thu 2027-01-07 06:00 UTC+01:00
          Revised arrival:   Thu 2027-01-07 07:30 UTC+01:00
          The last leg, V7, is 90 minutes late

        """,
      """
        Dear Ruhr Bürobedarf,

        The arrival of this consignment has changed.

        Consignment C-103 to Duisburg
          Last advised:      Thu 2027-01-07 14:00 UTC+01:00
          Revised arrival:   Thu 2027-01-07 20:00 UTC+01:00

        """,
    ]
  })
}

test "a write-back doesn't lose a message that bounces" with scenarios {
  with_example(() => {
    _ = notify()
    set_consignments(written_back)
    expect run_command("settle work 2 --as unsent").exit_code == 0
    expect notify().exit_code == 0
    expect recipients() == "{both} lager@ruhr.example"
    expect mails()[2].body.contains("Revised arrival:   Thu 2027-01-07 20:00")
  })
}

test "a write-back doesn't lose a message that an older journal has as unsent" with scenarios {
  check_dry_run(
    changed(consignments: written_back),
    journal: [to_alpen, settled(1, "sent"), to_ruhr, settled(2, "unsent")],
    letters: [change_letter(:ruhr, [c103_written_back])],
  )
}

test "only the first finding for the goods' own consignee fixes what's expected" with scenarios {
  first = `{"entry":"found","findings":[{"consignee":"jura","consignment":"C-101","scheduled":29989320},{"consignee":"ruhr","consignment":"C-103","scheduled":29988780},{"consignee":"jura","consignment":"C-104","scheduled":29990760}]}`
  second =
    `{"entry":"found","findings":[{"consignee":"ruhr","consignment":"C-103","scheduled":29989140}]}`
  check_dry_run(
    changed(consignments: "C-101,alpen,V7 R7b T8\nC-103,ruhr,V7 R7b\nC-104,jura,V7 R7b T8\n"),
    journal: [first, second],
    letters: [change_letter(:ruhr, [c103_written_back])],
  )
}

test "a write-back doesn't mail an arrival that's no later than expected" with scenarios {
  with_example(() => {
    write_back_held_train()
    set_holds("R7b,cancelled,\nR7a,,360\n{each("", "R7a,,359", "R7a,0,")}")
    expect run_command(dry) == CommandResult { stdout: "Dry run: 0 messages would be sent.\n" }
    expect notify() == CommandResult { stdout: "Sent 0 of 0 messages.\n" }
  })
}

test "goods that then come later than expected are mailed, with their present schedule"
    with scenarios {
  with_example(() => {
    write_back_held_train()
    set_holds("R7b,cancelled,\nR7a,,361")
    expect notify().exit_code == 0
    expect body_of(mails()[0]).ends_with("""
      Consignment C-103 to Duisburg
        Scheduled arrival: Thu 2027-01-07 14:00 UTC+01:00
        Revised arrival:   Thu 2027-01-07 20:01 UTC+01:00
        The last leg, R7a, is 361 minutes late

      """)
  })
}

test "an early leg that's written back counts as arriving on its schedule" with scenarios {
  with_example(() => {
    set_consignments("C-103,ruhr,V7 R7a")
    write_file("work/legs.csv", example_files().legs.replace("07 14:00", "07 19:30"))
    set_delays("V7,90\nR7b,-45")
    expect notify().stdout.ends_with("take R7b\n\nSent 0 of 0 messages.\n")

    set_consignments("C-103,ruhr,V7 R7b")
    expect notify().exit_code == 0
    expect body_of(mails()[0]).ends_with("""
      Consignment C-103 to Duisburg
        Last advised:      Thu 2027-01-07 19:30 UTC+01:00
        Revised arrival:   Thu 2027-01-07 20:00 UTC+01:00

      """)
  })
}

test "a send that can't record what it found lists no rebookings" with scenarios {
  with_example(() => {
    write_file("work/journal.jsonl", "")
    set_disk_fault(:full)
    result = notify()
    expect result.exit_code == 2 and result.stdout == "" and recipients() == ""
    expect result.stderr.starts_with("delay-notifier: couldn't write to the journal: ")
  })
}

test "whatever fails, rebookings that were listed can be written back" with scenarios {
  with_example(() => {
    if not simulate(() => notify()).stdout.contains("Rebook") { return }
    power_loss()
    set_consignments(written_back)
    rerun = notify()
    for (address, name) in [("goods@alpen.example", "C-101"), ("lager@ruhr.example", "C-103")] {
      count = mails().count(mail => mail.body.contains(name))
      check_mailed_once_or_in_doubt(address, count, rerun)
    }
  })
}
