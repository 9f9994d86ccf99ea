# Reviews

## 2027-01-07, at de6bd33
Two bugs, both seen when a rebooking is written into consignments.csv as README.md says to. Every
case starts from a fresh copy of example/, and "send" is `notify` with a local relay.

### Bug 1: writing back a rebooking loses a message that hasn't gone out yet
1. Send, with a relay that answers `451 try later` for lager@ruhr.example. The run lists
   `Rebook C-103 at Rotterdam: missed R7a, take R7b`, reports that message 2 failed, and exits with 1.
2. Write the rebookings back, so that C-103's row is `C-103,ruhr,V7 R7b`.
3. Send again, with a relay that accepts everything.

**Right:** Ruhr is told that C-103 comes at 20:00 and not 14:00, or at the least the run says that
Ruhr was never told. SPEC.md says that each affected consignee needs to hear when their goods will
really arrive, and README.md that a rerun sends "whatever the relay refused".

**Seen:** `Sent 0 of 0 messages.`, no warning, and exit code 0. Ruhr gets nothing, and still expects
the goods six hours before they come.

The same happens if message 2 went out, bounced and is settled as `unsent`. It also happens with no
fault at all: dry-run, write back the four rebookings that it lists, and send. Only C-102 is mailed.
Ruhr isn't told of C-103, nor Alpen that C-101 is a day late.

NOTES.md's "Until they've been told of it, it's news only if it's late or stranded" allows this, if
"late" goes by the new booking. But nothing tells the coordinator to wait for a run that exits with
0 before writing back, and the rebookings are the first thing that every run prints.

### Bug 2: writing back a rebooking mails a delay to a consignee whose arrival never changed
Let consignments.csv have only `C-103,ruhr,V7 R7b`, which is due at 20:00, and let delays.csv be:

    leg,minutes_late,leaves_late
    R7b,cancelled,
    R7a,,360

1. Send. It lists `Rebook C-103 at Rotterdam: R7b is cancelled, take R7a`, and rightly mails nobody,
   since the goods still come at 20:00.
2. Write that back, as `C-103,ruhr,V7 R7a`, and send again.

**Right:** no message. The arrival has been 20:00 throughout, and SPEC.md says that a consignee whose
arrivals didn't change gets none, as does rule 4 in NOTES.md.

**Seen:** Ruhr is mailed this, with a scheduled arrival that they never had:

    A delay has changed the arrival of this consignment.

    Consignment C-103 to Duisburg
      Scheduled arrival: Thu 2027-01-07 14:00 UTC+01:00
      Revised arrival:   Thu 2027-01-07 20:00 UTC+01:00
      The last leg, R7a, is 360 minutes late

### For the owner to decide
Each of these was tried. They follow the rules as written, but could hurt someone.
- **A right arrival is "corrected" to a wrong one.** Add `R7b,-45` and send, and Ruhr is told 19:15.
  Write back `V7 R7b`, and the next message says 20:00, though the goods still come at 19:15. This
  is the open question in NOTES.md.
- **A written-back first leg may leave before the goods were to be at the origin.** Book C-103 on
  `R7b` alone, which leaves at 16:00, and report `R7b,cancelled,` and `R7a,,420`. Send, write back
  `R7a`, and add `R7a,,60`. That train now leaves at 11:00, but the goods stay on it with no warning,
  and Ruhr's message says 15:00. Can goods be at their origin five hours early (rule 9)?
- **A misspelt `leaves_late` is ignored as an extra column.** Under
  `leg,minutes_late,Leaves_late`, the rows `V7,61,` and `R7a,240,240` rebook three consignments off
  a train that's still there. Ruhr's message says 20:00 for goods that come at 18:00, with no warning.
- **A stranded consignment's rebooking is listed like any other, but writing it back may stop the
  run.** With `T8,cancelled` added, C-101 is to take R7b. `V7 R7b T7` is then refused, and nobody is
  mailed until it's undone.
- **A delays.csv that's cut inside its last row is believed.** After a send, `V7,9` in place of
  `V7,90` mails both consignees again, with no warning.
- **A corrected email address gets nothing** if the relay accepted the message for the wrong one,
  unless that message is settled as `unsent`.
- **A journal that's deleted, or cut between two messages, repeats mail** with no warning, as
  README.md says.

### Tried, with nothing else found
- 500 generated networks over five mornings each, with many ties, holds, early and cancelled legs,
  mixed offsets, refusals and write-backs. The rebookings, and the arrivals in 2,597 messages, matched
  a separate model of the rules in NOTES.md.
- About 80 odd inputs: byte order marks, line endings, quoted line breaks, short rows, numbers and
  times at their limits, and long, non-ASCII or header-like names and addresses.
- A relay that refuses, answers oddly or hangs up at each step, or is silent at the greeting, the TLS
  handshake or the recipient. Interrupts and kills at three points, and a second run or `settle`
  during a send.
- A journal that's cut at every third byte, doubled, linked, or replaced or deleted during a send,
  and a folder that's reached by a link or has an odd name.
- Size: slow/largest.sh took 13 s for each dry run. 200,000 legs of one route in reverse order, with
  one 16 MB message, took 13 s, sending 20,000 messages 22 s, and a run with a million messages in
  its journal 1 s.

## 2027-01-07, second review, at f4467e7
One new bug, which needs a large message. The code hasn't changed since the review above, so its two
bugs stand, and are worse than this one. Cases start from a fresh example/, as they do there.

### Bug 3: a relay that pauses or refuses partway through a large message stops everyone's mail
Add 2,000 rows to consignments.csv, from `A-1,alpen,V7 R7a T7` to `A-2000,alpen,V7 R7a T7`, which
makes Alpen's message 520 KB. Send, with a relay that takes Ruhr's message as usual, but that answers
Alpen's `DATA` with `354` and then does either of these:

- **It pauses** for 45 s, and then reads on and would accept the message.
- **It refuses:** it reads 100 KB, answers `552 message too big`, and hangs up a second later.

**Right:** after the pause, both messages go out. NOTES.md gives a relay that "goes silent before the
end of its body" 5 minutes, and says that even then it "fails only that message", so that "one address
can't hold up the rest". After the refusal, Alpen's message fails with the relay's reason, Ruhr's goes
out, and a rerun sends Alpen's. NOTES.md says that "a refused message doesn't hold up the others", and
README.md that a rerun sends "whatever the relay refused". With 500 added rows, the program does all
of this.

**Seen:** `Sent 0 of 2 messages.` and exit code 1 in both cases, and Ruhr's message isn't tried. With
the pause, the run gives up after 31 s, with `message 1 ... wasn't confirmed: the peer timed out`.
With the refusal it says `wasn't confirmed: the connection is closed for writing`, and never shows
the 552. The relay never read the end of the body, but the message is left in doubt, and so counts as
told. A rerun with a healthy relay mails only Ruhr. It warns of Alpen's message, which doesn't go out
until it's settled as `unsent`.

The pause does the same with STARTTLS. The size that it takes may differ on another network.

### For the owner to decide
Each of these was tried, and could hurt someone.
- **A rebooking that's no longer needed just drops off the list.** Send, and rebook C-103 onto R7b
  with the carrier, but don't write it back yet. Add `V7,30` and send. Ruhr is corrected to 14:00,
  and nothing tells the coordinator that the goods now have to be back on R7a.
- **A replacement may have left already,** since the time of a report isn't known. Book C-103 on
  `R7a` alone, and hold that until 18:00 with `R7a,,480`. If it's cancelled at 17:00, the run says to
  take R7b, which left at 16:00, and Ruhr is told 20:00.
- **A later arrival report silently ends a hold.** With `V7,90`, `R7a,,240` and then `R7a,250`, R7a
  is taken to leave at 10:00 again. C-103 is rebooked off a train that it would make, and Ruhr is told
  20:00 for goods that could come at 18:10.
- **A route's name in other capitals is another route.** If R7b's is `Rhine Shuttle`, C-103 passes it
  over for the next day's train, and Ruhr is told Friday, with no warning.
- **A delay that's entered in legs.csv reaches nobody new.** With only C-102 and no reports, move V7's
  arrival a day later. Alpen gets no message, and the run says nothing.
- **`settle --as sent` overrules a refusal without a word.** If the relay refused message 2, and 2 is
  settled as `sent` by a slip, Ruhr is never mailed, and later runs exit with 0.
- **A reused name can hide news,** where README.md warns only of a correction. If Ruhr's last C-103
  ended as "not known yet" and their next C-103 is stranded too, they get no message.
- **A relay that's silent at `MAIL FROM` costs 5 minutes for each consignee.** The example took 10
  minutes to send nothing, so 100 consignees would take over 8 hours, with the journal locked.
- **Silence after `354` leaves even a small message in doubt,** after 10 minutes, and ends the run.
  The program can't tell how much of it the relay read, so NOTES.md's 5-minute rule promises too much.
- **An arrival that slips past a clock change keeps the old offset.** A leg that's due in Basel at
  `2027-03-27 23:00+01:00` and is 600 late is given as `09:00 UTC+01:00`, when clocks there show 10:00.

### Tried, with nothing else found
- "The same answers as today": 3,000 generated folders with no negative minutes, a third of them with
  mistakes, gave the same output, warnings and exit code as a build of f942c1b. Journals that builds
  of f942c1b and 60e22fd wrote still open, and repeat nothing. All 23 given cases match.
- Nearly every Unicode character in names, through the mail and back from the journal. About 100
  forms of time, number, header and address, and 20 of options and folder paths.
- Relays with only HELO or only AUTH LOGIN, with pipelining, or with multi-line, mixed, overlong or
  non-UTF-8 replies. Silence at `DATA` and after the body, each waited out in full.
- A journal that can't grow, at 25 sizes, a dry run during a send, one folder inside another, and
  standard output or error that's closed or full.
- Size: 16,384 columns, two million short or blank reports, 2,000 legs that leave together, a booking
  of 20,000 legs, 400,000 holds and cancellations on one route, 2,779 messages over STARTTLS, and a
  61 MB message over each kind of TLS. None took over 8 s.
