// Nobody is mailed twice, despite faults, other runs or damage to the journal.
import sim
import tasks
import server/scenarios { CommandResult, run_command, set_peer, write_file }
import ../machine {
  both, check_mailed_once_or_in_doubt, dry, journal_text, mails, notify, rebookings, recipient,
  recipients, send_first, set_delays, with_example,
}
import ./dry_runs { delay_letter, preview, settled, to_alpen, to_ruhr }

test "whatever fails, nobody is mailed twice, and nobody is missed without a warning"
    with scenarios {
  with_example(() => {
    _ = simulate(() => notify())
    rerun = notify()
    for address in both.words() {
      count = mails().count(mail => recipient(mail) == address)
      check_mailed_once_or_in_doubt(address, count, rerun)
    }
  })
}

test "whatever fails on a later morning, the earlier mail isn't repeated" with scenarios {
  with_example(() => {
    _ = notify()
    set_delays("V7,90\nT8,10")
    _ = simulate(() => notify())
    rerun = notify()
    expect recipients().starts_with(both)
    expect mails()[2..].all(mail => mail.body.contains("23:10") and not mail.body.contains("C-102"))
    expect mails().count(mail => recipient(mail) == "lager@ruhr.example") == 1
    for address in ["goods@alpen.example", "orders@jura.example"] {
      count = mails()[2..].count(mail => recipient(mail) == address)
      check_mailed_once_or_in_doubt(address, count, rerun)
    }
  })
}

test "two runs at once mail each consignee once" with scenarios {
  with_example(() => {
    results = simulate(only: [], () => tasks.map_index(2, _ => notify()))
    expect results.any(result => result.exit_code == 0)
    expect recipients() == both
  })
}

test "a run that's held up doesn't mail older delays after a later run's" with scenarios {
  with_example(() => {
    set_delays("T8,10")
    operation = each(1..=60)
    (_, later) = sim.pause_at_file_operation(
      operation,
      1m,
      () => notify(),
      _ => {
        set_delays("T8,10\nT8,20")
        notify()
      },
    )

    if operation == 60 { expect later is none }  // So no operation was left out.
    set_delays("T8,10\nT8,20")
    expect notify().exit_code == 0

    // The older estimate may be mailed first, or not at all.
    estimates = mails().map(mail => if mail.body.contains("23:20") { "newer" } else { "older" })
    expect estimates.join(" ") is "older newer" | "newer"
  })
}

test "a damaged journal stops every command" with scenarios {
  with_example(() => {
    write_file("work/journal.jsonl", "nonsense\n")
    for result in [notify(), run_command(dry), run_command("settle work 1 --as unsent")] {
      expect result == CommandResult {
        exit_code: 2,
        stderr: "delay-notifier: journal.jsonl, line 1: the entry is damaged or out of order\n",
      }
    }

    expect recipients() == ""
  })
}

test "a journal that's lost its last line break doesn't repeat a message" with scenarios {
  with_example(() => {
    set_peer("smtp", :drop)
    _ = notify()
    write_file("work/journal.jsonl", journal_text().trim_end())

    set_peer("smtp", :ok)
    for _ in 0..2 {
      expect notify().stderr.contains("goods@alpen.example may not have been sent")
    }

    expect recipients() == both
  })
}

test "a message whose entry is torn is still due, with a warning" with scenarios {
  c103 = """
    Consignment C-103 to Duisburg
      Scheduled arrival: Thu 2027-01-07 14:00 UTC+01:00
      Revised arrival:   Thu 2027-01-07 20:00 UTC+01:00
      Connection broken at Rotterdam: missed R7a, rebooked on R7b
    """
  torn = "journal.jsonl, line 3: the entry is unfinished, and is left out. Unless a crash or a "
    + "full disk did that, messages may be repeated."
  with_example(() => {
    write_file(
      "work/journal.jsonl",
      "{to_alpen}\n{settled(1, "sent")}\n{to_ruhr.cut_text("ail").0}",
    )
    expect run_command(dry)
      == preview(rebookings.trim().lines(), [delay_letter(:ruhr, [c103])], [torn, send_first])
  })
}

test "a journal whose end was wiped isn't cut back without a warning" with scenarios {
  with_example(() => {
    _ = notify()
    entries = journal_text()
    write_file("work/journal.jsonl", entries[..50] + "\u{0}".repeat(entries.size - 50))

    expect notify().stderr
      == "delay-notifier: journal.jsonl, line 1: the entry is unfinished, and is left out. Unless a "
        + "crash or a full disk did that, messages may be repeated.\n"
    expect notify().stderr == ""
  })
}

test "wherever a journal is cut or wiped, nobody is mailed twice without a warning" (
  start: u16,
  wiped_size: u16?,
) with scenarios {
  with_example(() => {
    _ = notify()
    entries = journal_text()
    from = Int(start) % entries.size
    damaged = match wiped_size {
      none => entries[..from]
      some(size) => {
        to = min(from + Int(size) % entries.size, entries.size)
        entries[..from] + "\u{0}".repeat(to - from) + entries[to..]
      }
    }

    write_file("work/journal.jsonl", damaged)
    rerun = notify()

    // Nothing in a file shows that it was cut between two entries, so only those that are left
    // count.
    if wiped_size is none and (from == 0 or entries[from - 1..=from].has('\n')) {
      expect mails().size == 4 - damaged.lines().count(line => line.contains("sending"))
    } else if damaged != entries {
      expect rerun.stderr.starts_with("delay-notifier: journal.jsonl, line ")
    }
  })
}
