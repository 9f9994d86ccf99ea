// These tests run the real main on a simulated machine, with the example in the folder "work".
import server/scenarios { CommandResult, remove_file, run_command, write_file }
import ./samples { example_files }

fn with_example(scene: fn()) {
  example = example_files()
  files: [(Str, [u8])] = [
    ("work/hubs.csv", example.hubs),
    ("work/legs.csv", example.legs),
    ("work/consignees.csv", example.consignees),
    ("work/consignments.csv", example.consignments),
    ("work/delays.csv", example.delays),
  ]

  scenarios.run(main, autostart: false, files: files, scene)
}

fn set_delays(rows: Str) { write_file("work/delays.csv", "leg,minutes_late\n{rows}\n") }

const dry = "notify work"

test "a dry run prints each affected consignee's message" with scenarios {
  with_example(() => {
    expect run_command(dry) == CommandResult {
      stdout: """
        To: Alpen Werkzeug AG <goods@alpen.example>
        Subject: Revised arrivals for 2 consignments

        Dear Alpen Werkzeug AG,

        A delay has changed the arrival of these consignments.

        Consignment C-101 to Basel
          Scheduled arrival: Thu 2027-01-07 23:00 UTC+01:00
          Revised arrival:   Fri 2027-01-08 23:00 UTC+01:00
          Connection broken at Rotterdam: missed R7a, rebooked on R7b
          Connection broken at Duisburg: missed T7, rebooked on T8

        Consignment C-102 to Rotterdam
          Scheduled arrival: Thu 2027-01-07 06:00 UTC+01:00
          Revised arrival:   Thu 2027-01-07 07:30 UTC+01:00
          The last leg, V7, is 90 minutes late

        To: Ruhr Bürobedarf <lager@ruhr.example>
        Subject: Revised arrival for consignment C-103

        Dear Ruhr Bürobedarf,

        A delay has changed the arrival of this consignment.

        Consignment C-103 to Duisburg
          Scheduled arrival: Thu 2027-01-07 14:00 UTC+01:00
          Revised arrival:   Thu 2027-01-07 20:00 UTC+01:00
          Connection broken at Rotterdam: missed R7a, rebooked on R7b

        Dry run: 2 messages would be sent.

        """,
    }
  })
}

test "a stranded consignment's message gives no arrival" with scenarios {
  with_example(() => {
    set_delays("R7a,2000")
    expect run_command(dry).stdout.contains("""
      Consignment C-104 to Basel
        Scheduled arrival: Fri 2027-01-08 23:00 UTC+01:00
        Revised arrival:   not known yet
        Connection broken at Duisburg: missed T8, and the route has no later departure
      """)
  })
}

test "a bad or missing file stops the run" with scenarios {
  with_example(() => {
    set_delays("V9,5")
    expect run_command(dry) == CommandResult {
      exit_code: 2,
      stderr: "delay-notifier: delays.csv, line 2: leg V9 isn't in legs.csv\n",
    }

    remove_file("work/hubs.csv")
    expect run_command(dry) == CommandResult {
      exit_code: 2,
      stderr: "delay-notifier: \"work/hubs.csv\": no such file or folder\n",
    }
  })
}
