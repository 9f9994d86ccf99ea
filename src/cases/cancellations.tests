// Legs that aren't running.
import server/scenarios
import ../machine { send_first }
import ./dry_runs {
  all_sent, c102_late, change_letter, changed, check_dry_run, delay_letter, with_holds,
}

test "a cancelled leg is named, and a message that names one blames no delay" with scenarios {
  c101 = """
    Consignment C-101 to Basel
      Scheduled arrival: Thu 2027-01-07 23:00 UTC+01:00
      Revised arrival:   not known yet
      Connection broken at Rotterdam: R7a is cancelled, rebooked on R7b
      Connection broken at Duisburg: missed T7, and the route has no later departure
    """
  c103 = """
    Consignment C-103 to Duisburg
      Scheduled arrival: Thu 2027-01-07 14:00 UTC+01:00
      Revised arrival:   Thu 2027-01-07 20:00 UTC+01:00
      Connection broken at Rotterdam: R7a is cancelled, rebooked on R7b
    """
  c104 = """
    Consignment C-104 to Basel
      Scheduled arrival: Fri 2027-01-08 23:00 UTC+01:00
      Revised arrival:   not known yet
      Connection broken at Rotterdam: R7a is cancelled, rebooked on R7b
      Connection broken at Duisburg: T8 is cancelled, and the route has no later departure
    """
  check_dry_run(
    changed(delays: "R7a,cancelled\nT8,Cancelled\n"),
    rebookings: [
      "Rebook C-101 at Rotterdam: R7a is cancelled, take R7b",
      "Rebook C-103 at Rotterdam: R7a is cancelled, take R7b",
      "Rebook C-104 at Rotterdam: R7a is cancelled, take R7b",
    ],
    letters: [
      change_letter(:alpen, [c101, c102_late]),
      change_letter(:ruhr, [c103]),
      change_letter(:jura, [c104]),
    ],
    warnings: [
      "C-101 is stranded at Duisburg: no departure follows T7 in time",
      "C-104 is stranded at Duisburg: T8 is cancelled, and no departure follows in time",
      send_first,
    ],
  )
}

test "a cancelled first leg is replaced at the origin" with scenarios {
  legs = """
    V6,North Sea ferry,Felixstowe,Rotterdam,2027-01-06 21:00+01:00,2027-01-07 05:00+01:00
    V8,North Sea ferry,Felixstowe,Rotterdam,2027-01-06 22:30+01:00,2027-01-07 06:30+01:00
    V9,North Sea ferry,Felixstowe,Rotterdam,2027-01-06 23:00+01:00,2027-01-07 07:00+01:00

    """
  c102 = """
    Consignment C-102 to Rotterdam
      Scheduled arrival: Thu 2027-01-07 06:00 UTC+01:00
      Revised arrival:   Thu 2027-01-07 07:00 UTC+01:00
      Connection broken at Felixstowe: V7 is cancelled, rebooked on V9
    """
  check_dry_run(
    changed(legs, delays: "V7,cancelled\nV8,cancelled\n"),
    rebookings: [
      "Rebook C-101 at Felixstowe: V7 is cancelled, take V9",
      "Rebook C-102 at Felixstowe: V7 is cancelled, take V9",
      "Rebook C-103 at Felixstowe: V7 is cancelled, take V9",
      "Rebook C-104 at Felixstowe: V7 is cancelled, take V9",
    ],
    letters: [change_letter(:alpen, [c102])],
    warnings: [send_first],
  )
}

test "an earlier service that's running late replaces a cancelled leg" with scenarios {
  legs = """
    R7x,Rhine shuttle,Rotterdam,Duisburg,2027-01-07 12:00+01:00,2027-01-07 16:00+01:00
    R7c,Rhine shuttle,Rotterdam,Duisburg,2027-01-07 17:00+01:00,2027-01-07 21:00+01:00

    """
  consignments = "C-103,ruhr,V7 R7a\nC-105,jura,V7 R7b\n"
  c103 = """
    Consignment C-103 to Duisburg
      Scheduled arrival: Thu 2027-01-07 14:00 UTC+01:00
      Revised arrival:   Thu 2027-01-07 20:40 UTC+01:00
      The last leg, R7a, is 400 minutes late
    """
  c105 = """
    Consignment C-105 to Duisburg
      Scheduled arrival: Thu 2027-01-07 20:00 UTC+01:00
      Revised arrival:   Thu 2027-01-07 20:40 UTC+01:00
      Connection broken at Rotterdam: R7b is cancelled, rebooked on R7a
      The last leg, R7a, is 400 minutes late
    """
  check_dry_run(
    with_holds("R7a,,400\nR7b,cancelled,\n", legs, consignments),
    rebookings: ["Rebook C-105 at Rotterdam: R7b is cancelled, take R7a"],
    letters: [delay_letter(:ruhr, [c103]), change_letter(:jura, [c105])],
    warnings: [send_first],
  )
}

test "goods are stranded at their origin if their first leg has no replacement" with scenarios {
  c103 = """
    Consignment C-103 to Duisburg
      Scheduled arrival: Thu 2027-01-07 14:00 UTC+01:00
      Revised arrival:   not known yet
      Connection broken at Felixstowe: V7 is cancelled, and the route has no later departure
    """
  check_dry_run(
    changed(consignments: "C-103,ruhr,V7 R7a\n", delays: "V7,cancelled\n"),
    letters: [change_letter(:ruhr, [c103])],
    warnings: [
      "C-103 is stranded at Felixstowe: V7 is cancelled, and no departure follows in time",
    ],
  )
}

test "a reinstated leg is corrected, and a new reason to be stranded isn't news" with scenarios {
  stranded_alpen = `{"entry":"sending","number":1,"at":"2027-01-07T06:00:00Z","consignee":"alpen","email":"goods@alpen.example","message_id":"00000000-0000-4000-8000-000000000001","revisions":[{"consignment":"C-102","scheduled":29988300,"revised":null}]}`
  stranded_ruhr = `{"entry":"sending","number":2,"at":"2027-01-07T06:00:00Z","consignee":"ruhr","email":"lager@ruhr.example","message_id":"00000000-0000-4000-8000-000000000002","revisions":[{"consignment":"C-103","scheduled":29988780,"revised":null}]}`
  c102 = """
    Consignment C-102 to Rotterdam
      Last advised:      not known yet
      Revised arrival:   Thu 2027-01-07 06:00 UTC+01:00
    """
  check_dry_run(
    changed(
      consignments: "C-102,alpen,V7\nC-103,ruhr,V7 R7a\n",
      delays: "V7,cancelled\nV7,0\nR7a,cancelled\nR7b,cancelled\n",
    ),
    journal: all_sent(stranded_alpen, stranded_ruhr),
    letters: [change_letter(:alpen, [c102])],
    warnings: [
      "C-103 is stranded at Rotterdam: R7a is cancelled, and no departure follows in time",
    ],
  )
}
