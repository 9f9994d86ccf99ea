# Notes

## Open questions
- **Who should hear of a missed transfer that doesn't delay the arrival?** Nobody does. In example/,
  C-104 misses R7a and is counted on R7b, but neither a message nor the coordinator's output says so.
  If a person has to make that rebooking, the run should list every one.
- **Does a late leg also leave late?** A delay here moves only a leg's arrival. Its cutoff stays as
  scheduled, so goods never count on an onward leg being held for them.
- **What if the next departure is faster, and beats the original schedule?** The spec asks both for
  the next departure and for no arrival before the scheduled one. The goods take that departure, and
  the scheduled arrival stands, so nobody is mailed.
- **What if a delay is withdrawn after it was mailed?** The arrival is the scheduled one again, and
  the spec gives such a consignee no message. The coordinator is warned instead.
- **What if goods are booked anew, or their timetable changes, after a message?** They're on their
  new schedule, so again there's no message, even for a consignee who was told that the arrival isn't
  known. The coordinator is warned, unless the new arrival is the one that was mailed. A name that's
  used again for the same consignee's next goods looks the same, and gets that warning too.
- **What if the route has no later departure?** The consignee is told that the arrival isn't known
  yet, and the coordinator is warned.
- **Does a second message repeat the first?** No. It lists only the consignments whose arrival
  differs from what that consignee was last told.
- **Is it news if only the scheduled arrival changes?** Yes. Correcting legs.csv, or writing back a
  rebooking onto a late leg, mails the same revised arrival again. Comparing the revised arrival
  alone would stop that.
- **Should a relay that goes silent partway through a message end the run?** It doesn't, so that one
  address can't hold up the rest. But if it does so for every message, each waits 5 minutes, and the
  results are printed only at the end.
- **Does the journal need a second record?** It has none. If it's deleted, replaced by an older copy
  or cut between two entries, what it has lost is mailed again without a warning. If its end is wiped
  or cut inside an entry, that looks like a crash, so the run warns and then mails it again.

## Rules that must always hold
1. My goods leave their booked leg only if the late arrival plus the hub's minimum transfer time
   passes its departure. Then they take the next departure of the same route that they can make.
2. I'm never given an arrival earlier than the scheduled one.
3. My message lists only my own consignments.
4. If none of my arrivals changed, I get no message. If some did, I get one that has them all.
5. A rerun never mails me the same revision twice, even after a crash.
6. A dry run sends nothing and records nothing.
7. If goods that are listed as mine won't arrive when I was last told, I'm mailed or the coordinator
   is warned.

## Other rules
- Legs are of the same route if they have the same route name and the same two hubs.
- Every change of leg needs the hub's minimum transfer time, even on the same vehicle.
- Of two departures at the same time, the one that really arrives first is taken, or else the one
  that legs.csv lists first.
- Capacity isn't considered, and a rebooking isn't written back to consignments.csv.
- A late last leg changes the arrival, and is mailed, though no connection broke.
- A revision is a consignment's scheduled and revised arrival. It's compared with the last one that
  its consignee was told, so an estimate that moves and then moves back is mailed each time.
- A consignee is known by the `consignee` column. Two that share an address get a message each, and
  a change of address doesn't repeat a message. A late consignment that changes hands is mailed to
  its new consignee.
- A message shows both arrivals at the UTC offset that legs.csv gives the scheduled one.
- The first mistake in a file stops the run, with its line, before anything is sent. That includes
  a booking that wouldn't connect even on time, a negative delay, a time with no offset or that
  isn't a whole minute, a space in a leg's name, an email address that isn't ASCII, and two columns
  with the same name. Extra columns are otherwise ignored.
- A file that's a link to somewhere outside the folder is refused. The folder itself may be a link.
- A refused message doesn't hold up the others. A relay that can't be reached, refuses the login or
  leaves a message in doubt ends the run, and the next run sends the rest.
- A run that sends takes the journal, and creates it if it's missing, before it reads the other
  files. So it never mails older delays than a run before it did.
- A last journal entry that a crash may have torn is dropped, with a warning. One that only lacks its
  line break is kept. Any other that can't be read stops the run.
- Warnings of stranded goods, withdrawn delays and new bookings repeat on every run until the
  consignment leaves consignments.csv or is put right, and don't change the exit code.
