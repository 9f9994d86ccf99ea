// What a consignee hears, once they've been told of their goods, when the files change.
import server/scenarios { CommandResult, write_file }
import ../machine {
  body_of, both, check_mailed_once_or_in_doubt, mails, notify, recipient, recipients, send_first,
  set_consignments, set_delays, with_example,
}
import ../samples { example_files }
import ./dry_runs {
  all_sent, c103_corrected, change_letter, changed, check_dry_run, only_ruhr_told, settled,
  to_alpen, to_ruhr,
}

test "a withdrawn delay mails one correction, and only to those who were told" with scenarios {
  with_example(() => {
    _ = notify()
    set_delays(each("V7,90\nV7,0", ""))
    rerun = notify()
    expect rerun.exit_code == 0 and rerun.stderr == ""
    expect mails()[3].header("subject") == "Revised arrival for consignment C-103"
    expect body_of(mails()[3]) == """
      Dear Ruhr Bürobedarf,

      The arrival of this consignment has changed.

      Consignment C-103 to Duisburg
        Last advised:      Thu 2027-01-07 20:00 UTC+01:00
        Revised arrival:   Thu 2027-01-07 14:00 UTC+01:00

      """

    expect notify() == CommandResult { stdout: "Sent 0 of 0 messages.\n" }
    expect recipients() == "{both} {both}"
  })
}

test "a correction and a late arrival share a message" with scenarios {
  c101 = """
    Consignment C-101 to Basel
      Last advised:      Fri 2027-01-08 23:00 UTC+01:00
      Revised arrival:   Thu 2027-01-07 23:00 UTC+01:00
    """
  c102 = """
    Consignment C-102 to Rotterdam
      Scheduled arrival: Thu 2027-01-07 06:00 UTC+01:00
      Revised arrival:   Thu 2027-01-07 07:00 UTC+01:00
      The last leg, V7, is 60 minutes late
    """
  check_dry_run(changed(delays: "V7,60\n"), journal: all_sent(to_alpen, to_ruhr), letters: [
    change_letter(:alpen, [c101, c102]),
    change_letter(:ruhr, [c103_corrected]),
  ])
}

test "a message in doubt is corrected, and one that's unsent isn't" with scenarios {
  check_dry_run(
    changed(delays: "V7,0\n"),
    journal: [to_alpen, settled(1, "unsent"), to_ruhr],
    letters: [change_letter(:ruhr, [c103_corrected])],
    warnings: [
      "message 2 to lager@ruhr.example may not have been sent. Look for b in the "
        + "relay's log, and record the answer with `settle`.",
    ],
  )
}

test "a faster replacement is corrected to the scheduled arrival, without its own delay"
    with scenarios {
  c103 = """
    Consignment C-103 to Duisburg
      Last advised:      Thu 2027-01-07 20:00 UTC+01:00
      Revised arrival:   Thu 2027-01-07 14:00 UTC+01:00
      Connection broken at Rotterdam: missed R7a, rebooked on R7x
    """
  check_dry_run(
    changed(
      legs: "R7x,Rhine shuttle,Rotterdam,Duisburg,2027-01-07 11:00+01:00,2027-01-07 13:30+01:00\n",
      consignments: "C-104,jura,V7 R7a\nC-103,ruhr,V7 R7a\n",
      delays: "R7x,10\n",
    ),
    journal: only_ruhr_told(),
    rebookings: [
      "Rebook C-104 at Rotterdam: missed R7a, take R7x",
      "Rebook C-103 at Rotterdam: missed R7a, take R7x",
    ],
    letters: [change_letter(:ruhr, [c103])],
    warnings: [send_first],
  )
}

test "a correction gives the scheduled arrival, though the last leg is early" with scenarios {
  check_dry_run(
    changed(consignments: "C-103,ruhr,V7 R7a\n", delays: "V7,0\nR7a,-45\n"),
    journal: only_ruhr_told(),
    letters: [change_letter(:ruhr, [c103_corrected])],
  )
}

test "a changed schedule alone isn't news" with scenarios {
  consignments = "C-101,alpen,V7 R7a T7\nC-102,alpen,V7\nC-103,ruhr,V7 R7b\nC-104,jura,V7 R7a T8\n"
  check_dry_run(
    changed(consignments: consignments, delays: "R7b,30\n"),
    journal: all_sent(to_alpen, to_ruhr.replace("29989140", "29989170")),
    rebookings: [
      "Rebook C-101 at Rotterdam: missed R7a, take R7b",
      "Rebook C-101 at Duisburg: missed T7, take T8",
      "Rebook C-104 at Rotterdam: missed R7a, take R7b",
    ],
    warnings: [send_first],
  )
}

test "a new booking is corrected, unless it arrives when its consignee was told" with scenarios {
  with_example(() => {
    _ = notify()
    set_delays("")
    set_consignments("C-103,ruhr,V7 R7b")
    expect notify() == CommandResult { stdout: "Sent 0 of 0 messages.\n" }

    set_consignments("C-103,ruhr,V7")
    expect notify().stderr == ""
    expect body_of(mails()[2]).ends_with("""
      Consignment C-103 to Rotterdam
        Last advised:      Thu 2027-01-07 20:00 UTC+01:00
        Revised arrival:   Thu 2027-01-07 06:00 UTC+01:00

      """)
  })
}

test "a new timetable is corrected at its own offset" with scenarios {
  with_example(() => {
    _ = notify()
    set_delays("")
    set_consignments("C-103,ruhr,V7 R7a")
    write_file("work/legs.csv", example_files().legs.replace("07 14:00+01:00", "08 09:00-05:00"))
    expect notify().stderr == ""
    expect body_of(mails()[2]).ends_with("""
      Consignment C-103 to Duisburg
        Last advised:      Thu 2027-01-07 14:00 UTC-05:00
        Revised arrival:   Fri 2027-01-08 09:00 UTC-05:00

      """)
  })
}

test "stranded goods have their earlier rebookings, and aren't news twice" with scenarios {
  stranded_alpen = `{"entry":"sending","number":1,"at":"2027-01-07T06:00:00Z","consignee":"alpen","email":"goods@alpen.example","message_id":"a","revisions":[{"consignment":"C-101","scheduled":29989320,"revised":null}]}`
  stranded_jura = `{"entry":"sending","number":2,"at":"2027-01-07T06:00:00Z","consignee":"jura","email":"orders@jura.example","message_id":"b","revisions":[{"consignment":"C-104","scheduled":29990760,"revised":null}]}`
  c104 = """
    Consignment C-104 to Basel
      Last advised:      not known yet
      Revised arrival:   Sat 2027-01-09 15:00 UTC+01:00
      Connection broken at Rotterdam: missed R7a, rebooked on R7b
    """
  check_dry_run(
    changed(
      legs: "X9,Charter,Duisburg,Basel,2027-01-09 08:00+01:00,2027-01-09 15:00+01:00\n",
      consignments: "C-101,alpen,V7 R7a T8\nC-104,jura,V7 R7a X9\n",
      delays: "R7b,1200\n",
    ),
    journal: all_sent(stranded_alpen, stranded_jura),
    rebookings: [
      "Rebook C-101 at Rotterdam: missed R7a, take R7b",
      "Rebook C-104 at Rotterdam: missed R7a, take R7b",
    ],
    letters: [change_letter(:jura, [c104])],
    warnings: ["C-101 is stranded at Duisburg: no departure follows T8 in time", send_first],
  )
}

test "goods that are still stranded on a new booking aren't mailed again" with scenarios {
  with_example(() => {
    set_delays("R7a,2000")
    _ = notify()
    set_consignments("C-101,alpen,V7 R7a T8")
    expect notify().stdout == "Sent 0 of 0 messages.\n"
  })
}

test "stranded goods that are booked anew get their arrival" with scenarios {
  with_example(() => {
    set_delays("R7a,2000")
    _ = notify()

    charter = "X1,Charter,Duisburg,Basel,2027-01-09 08:00+01:00,2027-01-09 16:00+01:00\n"
    write_file("work/legs.csv", example_files().legs + charter)
    set_consignments("C-104,jura,V7 R7a X1")
    expect notify()
      == CommandResult { stdout: "Sent message 4 to orders@jura.example\nSent 1 of 1 message.\n" }

    expect body_of(mails()[3]).ends_with("""
      Consignment C-104 to Basel
        Last advised:      not known yet
        Revised arrival:   Sat 2027-01-09 16:00 UTC+01:00

      """)
  })
}

test "whatever fails, a correction is mailed once, or its doubt is reported" with scenarios {
  with_example(() => {
    _ = notify()
    set_delays("V7,90\nV7,0")
    _ = simulate(() => notify())
    rerun = notify()
    expect mails()[2..].all(mail => mail.body.contains("Last advised"))
    for address in both.words() {
      count = mails()[2..].count(mail => recipient(mail) == address)
      check_mailed_once_or_in_doubt(address, count, rerun)
    }
  })
}
