// Legs that leave late.
import server/scenarios
import ../loading { Files }
import ../machine { send_first }
import ../samples { example_files }
import ./dry_runs {
  c101_misses_t7, c102_late, change_letter, check_dry_run, check_refusal, delay_letter, settled,
  with_holds,
}

test "goods stay on a train that's held for them" with scenarios {
  c102 = """
    Consignment C-102 to Rotterdam
      Scheduled arrival: Thu 2027-01-07 06:00 UTC+01:00
      Revised arrival:   Thu 2027-01-07 07:01 UTC+01:00
      The last leg, V7, is 61 minutes late
    """
  c103 = """
    Consignment C-103 to Duisburg
      Scheduled arrival: Thu 2027-01-07 14:00 UTC+01:00
      Revised arrival:   Thu 2027-01-07 18:00 UTC+01:00
      The last leg, R7a, is 240 minutes late
    """
  check_dry_run(
    with_holds("V7,61,\nR7a,,240\n"),
    rebookings: ["Rebook C-101 at Duisburg: missed T7, take T8"],
    letters: [delay_letter(:alpen, [c101_misses_t7, c102]), delay_letter(:ruhr, [c103])],
    warnings: [send_first],
  )
}

test "an arrival report that repeats the hold keeps the goods on their train" with scenarios {
  c103 = """
    Consignment C-103 to Duisburg
      Scheduled arrival: Thu 2027-01-07 14:00 UTC+01:00
      Revised arrival:   Thu 2027-01-07 18:10 UTC+01:00
      The last leg, R7a, is 250 minutes late
    """
  check_dry_run(
    with_holds("V7,90,\nR7a,,240\nR7a,250,240\n"),
    rebookings: ["Rebook C-101 at Duisburg: missed T7, take T8"],
    letters: [delay_letter(:alpen, [c101_misses_t7, c102_late]), delay_letter(:ruhr, [c103])],
    warnings: [send_first],
  )
}

test "a later row shortens one hold and withdraws another" with scenarios {
  c103 = """
    Consignment C-103 to Duisburg
      Scheduled arrival: Thu 2027-01-07 14:00 UTC+01:00
      Revised arrival:   Thu 2027-01-07 14:31 UTC+01:00
      The last leg, R7a, is 31 minutes late
    """
  check_dry_run(
    with_holds("V7,90,\nR7a,,300\nR7a,31,30\nT7,0,60\nT7,0,\n"),
    rebookings: ["Rebook C-101 at Duisburg: missed T7, take T8"],
    letters: [delay_letter(:alpen, [c101_misses_t7, c102_late]), delay_letter(:ruhr, [c103])],
    warnings: [send_first],
  )
}

test "a booking that needed a hold is missed once that shrinks" with scenarios {
  told_of_hold = `{"entry":"sending","number":1,"at":"2027-01-07T06:00:00Z","consignee":"alpen","email":"goods@alpen.example","message_id":"00000000-0000-4000-8000-000000000001","revisions":[{"consignment":"C-101","scheduled":29989320,"revised":29989650}]}`
  check_dry_run(
    with_holds("V7,90,\nT7,,330\nT7,,329\n", consignments: "C-101,alpen,V7 R7b T7\n"),
    journal: [told_of_hold, settled(1, "sent")],
    rebookings: ["Rebook C-101 at Duisburg: missed T7, take T8"],
    letters: [delay_letter(:alpen, [c101_misses_t7])],
    warnings: [send_first],
  )
}

test "a spreadsheet's delays.csv gives its delays, holds and cancellations" with scenarios {
  delays = "\u{feff}leg,note, minutes_late,leaves_late\r\nV7,\"fog,\r\nthen ice\", 90\r\n,,,\r\n"
    + "R7a,waits for V7,,30\r\nT7,no driver,CANCELLED\r\n"
  c101 = """
    Consignment C-101 to Basel
      Scheduled arrival: Thu 2027-01-07 23:00 UTC+01:00
      Revised arrival:   Fri 2027-01-08 23:00 UTC+01:00
      Connection broken at Duisburg: T7 is cancelled, rebooked on T8
    """
  c103 = """
    Consignment C-103 to Duisburg
      Scheduled arrival: Thu 2027-01-07 14:00 UTC+01:00
      Revised arrival:   Thu 2027-01-07 14:30 UTC+01:00
      The last leg, R7a, is 30 minutes late
    """
  check_dry_run(
    Files { ..example_files(), delays },
    rebookings: ["Rebook C-101 at Duisburg: T7 is cancelled, take T8"],
    letters: [change_letter(:alpen, [c101, c102_late]), delay_letter(:ruhr, [c103])],
    warnings: [send_first],
  )
}

test "a leg that would arrive as it leaves stops the run" with scenarios {
  check_refusal(
    with_holds("V7,90,\nR7a,0,240\n"),
    "delays.csv, line 3: leg R7a has to arrive after it really leaves",
  )
}

test "an arrival report that leaves out its leg's hold stops the run" with scenarios {
  check_refusal(
    with_holds("V7,90,\nR7a,,240\n{each("R7a,250,", "R7a,250")}\n"),
    "delays.csv, line 4: leg R7a is held for 240 minutes, so repeat the hold or "
      + "put 0 in leaves_late",
  )
}

test "a misspelt column of holds stops the run" with scenarios {
  check_refusal(
    Files { ..example_files(), delays: "leg,minutes_late,Leaves_late\nV7,61,\nR7a,240,240\n" },
    "delays.csv, line 1: there's a column called Leaves_late, but none called leaves_late",
  )
}
