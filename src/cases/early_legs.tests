// Legs that arrive early.
import server/scenarios
import ../loading { Files }
import ../machine { rebookings, send_first }
import ./dry_runs {
  c101_misses_both, c101_misses_t7, c102_late, changed, check_dry_run, check_refusal, delay_letter,
  only_ruhr_told, with_holds,
}

// Goods that miss R7a take R7b, which has to be 30 minutes early for T9.
const evening_truck =
  "T9,Basel truck,Duisburg,Basel,2027-01-07 20:30+01:00,2027-01-08 04:00+01:00\n"

test "early goods keep their booked legs" with scenarios {
  legs = "R7z,Rhine shuttle,Rotterdam,Duisburg,2027-01-07 07:30+01:00,2027-01-07 11:30+01:00\n"
  consignments = "C-101,alpen,V7 R7a T7\nC-104,jura,V7 R7a T8\n"
  check_dry_run(Files {
    ..changed(legs, consignments),
    delays: "leg,minutes_late\nV7,-120\nR7a,-30\n",
  })
}

test "goods that beat their schedule on an early leg aren't news" with scenarios {
  check_dry_run(changed(delays: "V7,-45\nR7a,-45\n"))
}

test "an early replacement brings the revised arrival forward" with scenarios {
  c103 = """
    Consignment C-103 to Duisburg
      Scheduled arrival: Thu 2027-01-07 14:00 UTC+01:00
      Revised arrival:   Thu 2027-01-07 19:15 UTC+01:00
      Connection broken at Rotterdam: missed R7a, rebooked on R7b
      The last leg, R7b, is 45 minutes early
    """
  check_dry_run(
    changed(delays: "R7b,-45\n"),
    rebookings: rebookings.trim().lines(),
    letters: [delay_letter(:alpen, [c101_misses_both, c102_late]), delay_letter(:ruhr, [c103])],
    warnings: [send_first],
  )
}

test "a later row replaces an early arrival, and the change is mailed" with scenarios {
  c103 = """
    Consignment C-103 to Duisburg
      Scheduled arrival: Thu 2027-01-07 14:00 UTC+01:00
      Revised arrival:   Thu 2027-01-07 19:59 UTC+01:00
      Connection broken at Rotterdam: missed R7a, rebooked on R7b
      The last leg, R7b, is 1 minute early
    """
  check_dry_run(
    with_holds("V7,90,\nR7b,-45,\nR7b,-1,30\n", consignments: "C-103,ruhr,V7 R7a\n"),
    journal: only_ruhr_told(),
    rebookings: ["Rebook C-103 at Rotterdam: missed R7a, take R7b"],
    letters: [delay_letter(:ruhr, [c103])],
    warnings: [send_first],
  )
}

test "an early leg saves a connection" with scenarios {
  sheets = with_holds("T7,,330\nT7,,300\nR7b,-30,\n", consignments: "C-101,alpen,V7 R7b T7\n")
  c101 = """
    Consignment C-101 to Basel
      Scheduled arrival: Thu 2027-01-07 23:00 UTC+01:00
      Revised arrival:   Fri 2027-01-08 04:00 UTC+01:00
      The last leg, T7, is 300 minutes late
    """
  check_dry_run(sheets, letters: [delay_letter(:alpen, [c101])])
}

test "a leg that's a minute less early doesn't save it" with scenarios {
  sheets = with_holds("T7,,330\nT7,,300\nR7b,-29,\n", consignments: "C-101,alpen,V7 R7b T7\n")
  check_dry_run(
    sheets,
    rebookings: ["Rebook C-101 at Duisburg: missed T7, take T8"],
    letters: [delay_letter(:alpen, [c101_misses_t7])],
    warnings: [send_first],
  )
}

test "of two replacements that leave together, an early one may arrive first" with scenarios {
  legs = "R7c,Rhine shuttle,Rotterdam,Duisburg,2027-01-07 16:00+01:00,2027-01-07 21:00+01:00\n"
  c103 = """
    Consignment C-103 to Duisburg
      Scheduled arrival: Thu 2027-01-07 14:00 UTC+01:00
      Revised arrival:   Thu 2027-01-07 19:59 UTC+01:00
      Connection broken at Rotterdam: missed R7a, rebooked on R7c
      The last leg, R7c, is 61 minutes early
    """
  check_dry_run(
    changed(legs, "C-103,ruhr,V7 R7a\n", "R7c,-61\n"),
    rebookings: ["Rebook C-103 at Rotterdam: missed R7a, take R7c"],
    letters: [delay_letter(:ruhr, [c103])],
    warnings: [send_first],
  )
}

test "an early leg makes a sooner replacement" with scenarios {
  c101 = """
    Consignment C-101 to Basel
      Scheduled arrival: Thu 2027-01-07 23:00 UTC+01:00
      Revised arrival:   Fri 2027-01-08 04:00 UTC+01:00
      Connection broken at Rotterdam: missed R7a, rebooked on R7b
      Connection broken at Duisburg: missed T7, rebooked on T9
    """
  check_dry_run(
    changed(evening_truck, "C-101,alpen,V7 R7a T7\n", "R7b,-30\n"),
    rebookings: [
      "Rebook C-101 at Rotterdam: missed R7a, take R7b",
      "Rebook C-101 at Duisburg: missed T7, take T9",
    ],
    letters: [delay_letter(:alpen, [c101])],
    warnings: [send_first],
  )
}

test "a rebooking that needs an early leg can be written back" with scenarios {
  check_dry_run(changed(evening_truck, "C-101,alpen,V7 R7b T9\n", "R7b,-30\n"))
}

test "a booking that needed an early leg is missed once that's less early" with scenarios {
  c101 = """
    Consignment C-101 to Basel
      Scheduled arrival: Fri 2027-01-08 04:00 UTC+01:00
      Revised arrival:   Fri 2027-01-08 23:00 UTC+01:00
      Connection broken at Duisburg: missed T9, rebooked on T8
    """
  check_dry_run(
    changed(evening_truck, "C-101,alpen,V7 R7b T9\n", "R7b,-30\nR7b,-29\n"),
    rebookings: ["Rebook C-101 at Duisburg: missed T9, take T8"],
    letters: [delay_letter(:alpen, [c101])],
    warnings: [send_first],
  )
}

test "a leg that's too early, or that would leave early, stops the run" with scenarios {
  (rows, reason) = each(
    ("R7b,-209,30\nR7b,-210,30\n", "leg R7b has to arrive after it really leaves"),
    ("V7,-10,\nR7b,-10,-10\n", "minutes can't be negative in leaves_late"),
  )
  check_refusal(with_holds(rows), "delays.csv, line 3: {reason}")
}
