// A relay that's down, slow or loses its answer, and settling the messages that it leaves in doubt.
import server/scenarios {
  CommandResult, check_all_or_nothing, check_concurrent, run_command, set_peer, start_command,
}
import ../machine {
  both, dry, mails, notify, notify_command, rebookings, recipients, send_first, set_journal,
  warning, with_example,
}
import ./dry_runs { c101_misses_both, c102_late, delay_letter, preview, settled, to_alpen, to_ruhr }

test "what a relay that's down couldn't take is sent by the next run" with scenarios {
  with_example(() => {
    set_peer("smtp", :down)
    expect notify() == CommandResult {
      exit_code: 1,
      stdout: "{rebookings}Sent 0 of 2 messages.\n",
      stderr: "delay-notifier: message 1 to goods@alpen.example failed: connection refused\n",
    }

    set_peer("smtp", :ok)
    expect notify().exit_code == 0
    expect recipients() == both
  })
}

test "a message's result is shown while the relay is still slow with the next" with scenarios {
  with_example(() => {
    set_peer("smtp", :slow(1m))
    process = start_command(notify_command(), has_piped_output: true)
    expect process.wait_for_exit(30s) is none
    expect process.stdout() == rebookings
    expect process.wait_for_exit(1m) is none
    expect process.stdout() == "{rebookings}Sent message 1 to goods@alpen.example\n"
    expect process.wait_for_exit(1m) == 0
  })
}

test "a message whose confirmation was lost waits for the coordinator" with scenarios {
  with_example(() => {
    set_peer("smtp", :drop)
    expect notify().stderr.contains("message 1 to goods@alpen.example wasn't confirmed")

    set_peer("smtp", :ok)
    rerun = notify()
    expect rerun.exit_code == 1 and recipients() == both
    (id, _) = mails()[0].header("message-id").trim_prefix("<").cut('@')
    expect rerun.stderr
      == "delay-notifier: message 1 to goods@alpen.example may not have been sent. Look for {id} "
        + "in the relay's log, and record the answer with `settle`.\n"
    expect run_command(dry).stderr == rerun.stderr + warning(send_first)

    (outcome, expected) = each(("sent", "{both}"), ("unsent", "{both} goods@alpen.example"))
    expect run_command("settle work 1 --as {outcome}")
      == CommandResult { stdout: "Message 1 is recorded as {outcome}.\n" }
    expect notify().exit_code == 0
    expect recipients() == expected
  })
}

test "a message in doubt that's settled as unsent is due again, and no other" with scenarios {
  with_example(() => {
    set_journal([to_alpen, to_ruhr, settled(2, "sent")])
    expect run_command("settle work 1 --as unsent")
      == CommandResult { stdout: "Message 1 is recorded as unsent.\n" }

    letter = delay_letter(:alpen, [c101_misses_both, c102_late])
    expect run_command(dry) == preview(rebookings.trim().lines(), [letter], [send_first])
    expect run_command("settle work 3 --as sent")
      == CommandResult { exit_code: 2, stderr: warning("the journal has no message 3") }
  })
}

test "only a message in the journal can be settled" with scenarios {
  with_example(() => {
    _ = notify()
    number = each(0, 3)
    expect run_command("settle work {number} --as sent") == CommandResult {
      exit_code: 2,
      stderr: "delay-notifier: the journal has no message {number}\n",
    }

    expect notify().exit_code == 0
  })
}

test "a message is settled completely or not at all" with scenarios {
  with_example(() => {
    _ = notify()
    check_all_or_nothing("settle work 1 --as unsent", reads: [dry], ignored_files: [
      "work/journal.jsonl",
    ])
  })
}

test "two messages can be settled at once" with scenarios {
  with_example(() => {
    _ = notify()
    check_concurrent("settle work 1 --as unsent", "settle work 2 --as unsent", reads: [dry], busy: [
      "busy", "in use",
    ])
  })
}
