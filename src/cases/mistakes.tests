// Mistakes in the options or the files, which stop a run before anything is sent.
import server/scenarios { CommandResult, read_file, remove_file, run_command, write_file }
import ../loading { Files }
import ../machine { both, dry, notify, recipients, set_delays, with_example }
import ./dry_runs { changed, check_refusal }

test "sending needs a relay, a sender and a safe way to sign in" with scenarios {
  with_example(() => {
    for (result, reason) in [
      (run_command("notify work"), "give --relay and --from, or --dry-run"),
      (run_command("notify work --relay a:25"), "give --from with --relay"),
      (run_command("notify work --relay a:25 --from desk"), "--from isn't an email address"),
      (notify("--user desk"), "--user needs SMTP_PASSWORD"),
      (notify("--user desk --tls off"), "--user needs TLS"),
    ] {
      expect result == CommandResult { exit_code: 2, stderr: "delay-notifier: {reason}\n" }
    }
  })
}

test "a bad or missing file stops the run" with scenarios {
  with_example(() => {
    set_delays("V9,5")
    expect run_command(dry) == CommandResult {
      exit_code: 2,
      stderr: "delay-notifier: delays.csv, line 2: leg V9 isn't in legs.csv\n",
    }

    remove_file("work/hubs.csv")
    expect run_command(dry) == CommandResult {
      exit_code: 2,
      stderr: "delay-notifier: \"work/hubs.csv\": no such file or folder\n",
    }
  })
}

test "a letter that isn't UTF-8 is reported with its line" with scenarios {
  with_example(() => {
    u_umlaut_in_windows_1252: [u8; 1] = [0xfc]
    write_file("work/consignees.csv", concat([
      "consignee,name,email\nalpen,Alpen,a@b.example\nruhr,B",
      u_umlaut_in_windows_1252,
      "ro,c@d.example\n",
    ]))

    expect run_command(dry) == CommandResult {
      exit_code: 2,
      stderr: "delay-notifier: consignees.csv, line 3: the text isn't UTF-8\n",
    }
  })
}

test "a booking's mistake comes before a delay's, unless a leg is early" with scenarios {
  (minutes, reason) = each(
    (30, "consignments.csv, line 2: even on time, R7b arrives too late for T7"),
    (-30, "delays.csv, line 2: leg V9 isn't in legs.csv"),
  )
  sheets = changed(consignments: "C-101,alpen,V7 R7b T7\n")
  check_refusal(Files { ..sheets, delays: "leg,minutes_late\nV9,5\nR7b,{minutes}\n" }, reason)
}

test "a mistake in a file stops a run that would send, and the next one sends it all"
    with scenarios {
  with_example(() => {
    set_delays("V7,90\nV9,5")
    expect notify() == CommandResult {
      exit_code: 2,
      stderr: "delay-notifier: delays.csv, line 3: leg V9 isn't in legs.csv\n",
    }

    expect recipients() == "" and read_file("work/journal.jsonl") == ""
    set_delays("V7,90")
    expect notify().exit_code == 0
    expect recipients() == both
  })
}
