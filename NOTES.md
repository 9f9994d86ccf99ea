# Notes

## Open questions
- **Should a message in doubt hold back later ones about the same goods?** It doesn't: it counts as
  told until it's settled as unsent. So if 20:00 is mailed, a correction to 14:00 is left in doubt
  or bounces, and the arrival goes back to 20:00 before that's settled, 20:00 is mailed again. A
  consignee who never got the correction then reads 20:00 twice running. Waiting for `settle` would
  instead leave one who did get it with the wrong arrival.
- **Should a run that can't start still list the rebookings?** It doesn't. If the journal is damaged
  or another run has it, the run exits with 2 and prints nothing on standard output, as it does for
  a mistake in any other file.

## Rules that must always hold
1. My goods leave their booked leg only if the late arrival plus the hub's minimum transfer time
   passes its departure. Then they take the next departure of the same route that they can make.
2. I'm never given an arrival earlier than the scheduled one.
3. My message lists only my own consignments.
4. If none of my arrivals changed, I get no message. If some did, I get one that has them all.
5. I'm never told the same arrival for a consignment twice running, even after a crash.
6. A dry run sends nothing and records nothing.
7. After a run that sends and exits with 0, whatever I was last told of each consignment that's
   listed as mine is its present arrival.
8. Every leg that goods take in place of a booked one is shown to the coordinator.

## Other rules
- Legs are of the same route if they have the same route name and the same two hubs.
- Every change of leg needs the hub's minimum transfer time, even on the same vehicle.
- Of two departures at the same time, the one that really arrives first is taken, or else the one
  that legs.csv lists first.
- A delay moves only a leg's arrival. Its cutoff stays as scheduled, so goods never count on an
  onward leg being held for them.
- Goods take the next departure even if it's faster and beats their schedule. They then count as on
  schedule, and the scheduled arrival stands.
- If the route has no later departure, the arrival is "not known yet", and the coordinator is
  warned.
- Rebookings are listed in the order of consignments.csv and then of travel, whatever has been
  mailed, and a blank line follows if there are any. Stranded goods have theirs, up to the hub where
  they stuck.
- Capacity isn't considered, and a rebooking isn't written back to consignments.csv.
- A late last leg changes the arrival, and is mailed, though no connection broke.
- A message lists only news. Once a consignee has been told of a consignment, it's news exactly when
  its arrival differs from the one they were last told. So a changed schedule alone isn't news, nor
  is "not known yet" twice running, but an estimate that moves and then moves back is mailed each
  time. Until they've been told of it, it's news only if it's late or stranded.
- News of goods that are on schedule is a correction. It gives the arrival that was last advised,
  which may be earlier than the present schedule, then the scheduled arrival of the present booking,
  and each connection that broke. A message with any correction doesn't blame a delay.
- A consignee is known by the `consignee` column. Two that share an address get a message each, and
  a change of address doesn't repeat a message. A late consignment that changes hands is mailed to
  its new consignee.
- A message shows both arrivals at the UTC offset that legs.csv gives the present scheduled one.
- The first mistake in a file stops the run, with its line, before anything is sent. That includes
  a booking that wouldn't connect even on time, a negative delay, a time with no offset or that
  isn't a whole minute, a space in a leg's name, an email address that isn't ASCII, and two columns
  with the same name. Extra columns are otherwise ignored.
- A file that's a link to somewhere outside the folder is refused. The folder itself may be a link.
- A refused message doesn't hold up the others. A relay that can't be reached, refuses the login or
  leaves a message in doubt ends the run, and the next run sends the rest.
- A relay that has begun to take a message, and goes silent before the end of its body, fails only
  that message, after 5 minutes. So one address can't hold up the rest.
- The mail goes out even if standard output can't be written, as after `| head`.
- Journals from before there were corrections still open, but the program from then refuses one that
  holds a correction.
- A run that sends takes the journal, and creates it if it's missing, before it reads the other
  files. So it never mails older delays than a run before it did.
- A last journal entry that a crash may have torn is dropped, with a warning. One that only lacks
  its line break is kept. Any other that can't be read stops the run.
- Rebookings and warnings of stranded goods repeat on every run until the consignment leaves
  consignments.csv or is put right, and don't change the exit code.
