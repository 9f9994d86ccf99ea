# Reviews

## 2027-01-07, at de6bd33
Two bugs, both seen when a rebooking is written into consignments.csv as README.md says to. Every
case starts from a fresh copy of example/, and "send" is `notify` with a local relay.

### Bug 1: writing back a rebooking loses a message that hasn't gone out yet
1. Send, with a relay that answers `451 try later` for lager@ruhr.example. The run lists
   `Rebook C-103 at Rotterdam: missed R7a, take R7b`, reports that message 2 failed, and exits with 1.
2. Write the rebookings back, so that C-103's row is `C-103,ruhr,V7 R7b`.
3. Send again, with a relay that accepts everything.

**Right:** Ruhr is told that C-103 comes at 20:00 and not 14:00, or at the least the run says that
Ruhr was never told. SPEC.md says that each affected consignee needs to hear when their goods will
really arrive, and README.md that a rerun sends "whatever the relay refused".

**Seen:** `Sent 0 of 0 messages.`, no warning, and exit code 0. Ruhr gets nothing, and still expects
the goods six hours before they come.

The same happens if message 2 went out, bounced and is settled as `unsent`. It also happens with no
fault at all: dry-run, write back the four rebookings that it lists, and send. Only C-102 is mailed.
Ruhr isn't told of C-103, nor Alpen that C-101 is a day late.

NOTES.md's "Until they've been told of it, it's news only if it's late or stranded" allows this, if
"late" goes by the new booking. But nothing tells the coordinator to wait for a run that exits with
0 before writing back, and the rebookings are the first thing that every run prints.

### Bug 2: writing back a rebooking mails a delay to a consignee whose arrival never changed
Let consignments.csv have only `C-103,ruhr,V7 R7b`, which is due at 20:00, and let delays.csv be:

    leg,minutes_late,leaves_late
    R7b,cancelled,
    R7a,,360

1. Send. It lists `Rebook C-103 at Rotterdam: R7b is cancelled, take R7a`, and rightly mails nobody,
   since the goods still come at 20:00.
2. Write that back, as `C-103,ruhr,V7 R7a`, and send again.

**Right:** no message. The arrival has been 20:00 throughout, and SPEC.md says that a consignee whose
arrivals didn't change gets none, as does rule 4 in NOTES.md.

**Seen:** Ruhr is mailed this, with a scheduled arrival that they never had:

    A delay has changed the arrival of this consignment.

    Consignment C-103 to Duisburg
      Scheduled arrival: Thu 2027-01-07 14:00 UTC+01:00
      Revised arrival:   Thu 2027-01-07 20:00 UTC+01:00
      The last leg, R7a, is 360 minutes late

### For the owner to decide
Each of these was tried. They follow the rules as written, but could hurt someone.
- **A right arrival is "corrected" to a wrong one.** Add `R7b,-45` and send, and Ruhr is told 19:15.
  Write back `V7 R7b`, and the next message says 20:00, though the goods still come at 19:15. This
  is the open question in NOTES.md.
- **A written-back first leg may leave before the goods were to be at the origin.** Book C-103 on
  `R7b` alone, which leaves at 16:00, and report `R7b,cancelled,` and `R7a,,420`. Send, write back
  `R7a`, and add `R7a,,60`. That train now leaves at 11:00, but the goods stay on it with no warning,
  and Ruhr's message says 15:00. Can goods be at their origin five hours early (rule 9)?
- **A misspelt `leaves_late` is ignored as an extra column.** Under
  `leg,minutes_late,Leaves_late`, the rows `V7,61,` and `R7a,240,240` rebook three consignments off
  a train that's still there. Ruhr's message says 20:00 for goods that come at 18:00, with no warning.
- **A stranded consignment's rebooking is listed like any other, but writing it back may stop the
  run.** With `T8,cancelled` added, C-101 is to take R7b. `V7 R7b T7` is then refused, and nobody is
  mailed until it's undone.
- **A delays.csv that's cut inside its last row is believed.** After a send, `V7,9` in place of
  `V7,90` mails both consignees again, with no warning.
- **A corrected email address gets nothing** if the relay accepted the message for the wrong one,
  unless that message is settled as `unsent`.
- **A journal that's deleted, or cut between two messages, repeats mail** with no warning, as
  README.md says.

### Tried, with nothing else found
- 500 generated networks over five mornings each, with many ties, holds, early and cancelled legs,
  mixed offsets, refusals and write-backs. The rebookings, and the arrivals in 2,597 messages, matched
  a separate model of the rules in NOTES.md.
- About 80 odd inputs: byte order marks, line endings, quoted line breaks, short rows, numbers and
  times at their limits, and long, non-ASCII or header-like names and addresses.
- A relay that refuses, answers oddly or hangs up at each step, or is silent at the greeting, the TLS
  handshake or the recipient. Interrupts and kills at three points, and a second run or `settle`
  during a send.
- A journal that's cut at every third byte, doubled, linked, or replaced or deleted during a send,
  and a folder that's reached by a link or has an odd name.
- Size: slow/largest.sh took 13 s for each dry run. 200,000 legs of one route in reverse order, with
  one 16 MB message, took 13 s, sending 20,000 messages 22 s, and a run with a million messages in
  its journal 1 s.
