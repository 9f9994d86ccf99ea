# Notes

## Rules that must always hold
1. My goods leave a booked leg only if it's cancelled, or their real arrival plus the hub's minimum
   transfer time passes its real departure. Then they take the same route's first leg to really
   leave, of those that they can make and that leave no earlier than the lost one was scheduled to.
2. I'm never given an arrival earlier than the scheduled one.
3. My message lists only my own consignments.
4. If none of my arrivals changed, I get no message. If some did, I get one that has them all. For
   goods that I've been told nothing of, rule 14 says what counts as a change.
5. I'm never told the same arrival for a consignment twice running, even after a crash. A message in
   doubt counts as told.
6. A dry run sends nothing and records nothing.
7. After a run that sends and exits with 0, whatever I was last told of each consignment that's
   listed as mine is its present arrival.
8. Every leg that goods take in place of a booked one is shown to the coordinator.
9. My goods are never put on a cancelled leg, nor on one that really leaves before they can be on
   it.
10. If the coordinator writes back all the rebookings of goods that aren't stranded, the booking is
    accepted, and they travel on just those legs.
11. Whether my goods make a transfer goes by when their leg really arrives, early or late.
12. No leg is taken to arrive before it really leaves.
13. Once a send has listed the rebookings, writing them back never keeps a delay from me.
14. If I've been told nothing of some goods, I hear of them only if they're stranded or later than I
    expect.
15. A message that the relay may have taken is never sent again unless the coordinator settles it.
    One whose end was never handed over isn't left in doubt, short of a crash.

## Other rules
- Legs are of the same route if they have the same route name and the same two hubs.
- Every change of leg needs the hub's minimum transfer time, even on the same vehicle.
- Of two legs that really leave at the same time, the one that really arrives first is taken, or
  else the one that legs.csv lists first.
- `minutes_late` moves only a leg's arrival, to an earlier time if it's negative. Its cutoff moves
  only by `leaves_late`.
- A first leg is lost only by being cancelled. Its replacement needs no transfer time, and the hub
  that's named is the origin, where the goods are stranded if there's none.
- A lost leg that's cancelled is called cancelled, even if the goods would also have missed it.
- A transfer that's too tight on the timetable is accepted only if the inbound leg's earliest
  arrival plus the transfer time doesn't pass the onward leg's latest departure. Each comes from the
  timetable or any row of delays.csv, even a replaced one. Cancelling a leg neither refuses a
  booking nor excuses one.
- Goods take the next departure even if it's faster and beats their schedule. They then count as on
  schedule, and the scheduled arrival stands. The same goes for an early last leg that beats it.
- If the route has no later departure, the arrival is "not known yet", and the coordinator is
  warned.
- Rebookings are listed in the order of consignments.csv and then of travel, whatever has been
  mailed, and a blank line follows if there are any. Stranded goods have theirs, up to the hub where
  they stuck.
- Capacity isn't considered, and a rebooking isn't written back to consignments.csv.
- A late last leg changes the arrival, and is mailed, though no connection broke.
- A message says how late or early the last leg is, except in a correction.
- Until a consignee has been told of a consignment, they expect the arrival that was scheduled when
  a send first found it, as theirs, late, stranded or rebooked, however that run ended. If none has,
  they expect the present schedule. A message in the journal counts as such a finding, even if it's
  unsent.
- A message lists only news. Once a consignee has been told of a consignment, it's news exactly when
  its arrival differs from the one they were last told. So a changed schedule alone isn't news, nor
  is "not known yet" twice running, but an estimate that moves and then moves back is mailed each
  time. Until they've been told of it, it's news only if it's stranded, or its revised arrival is
  later than they expect.
- News of goods that are on schedule is a correction. It gives the expected arrival as last advised,
  which may be earlier than the present schedule, then the scheduled arrival of the present booking,
  and each connection that broke. Other news gives the present booking's scheduled arrival, whatever
  was expected. A message with any correction, or that names a cancelled leg, doesn't blame a delay.
- A message in doubt counts as told until it's settled as unsent, and doesn't hold back later ones.
  So if a correction never really arrived, and the arrival moves back before that's settled, the
  consignee reads the earlier time twice.
- A consignee is known by the `consignee` column. Two that share an address get a message each, and
  a change of address doesn't repeat a message. A late consignment that changes hands is mailed to
  its new consignee.
- A message shows both arrivals at the UTC offset that legs.csv gives the present scheduled one.
- The first mistake in a file stops the run, with its line, before anything is sent. That includes
  a booking that wouldn't connect on time or by any hold or early arrival, a time with no offset or
  that isn't a whole minute, a space in a leg's name, an email address that isn't ASCII, and two
  columns with the same name. Extra columns are otherwise ignored.
- A report is refused if both its cells are blank, `leaves_late` is negative or not a whole number,
  a cancelled leg has any number there, even 0, or the leg would arrive no later than it really
  leaves.
- A row with a positive `minutes_late` and no `leaves_late` is refused if the leg's previous report
  holds it for a minute or more. Any other row replaces the hold.
- If `leaves_late` is the last column, a row may stop short of it, as `V7,0` does. Any other row
  needs a cell for each column.
- If delays.csv has no `leaves_late`, but has a column that begins with "leave" in any capitals, the
  run stops at line 1 and names that column, ahead of any booking's mistake.
- If delays.csv has a `leaves_late` column or a negative `minutes_late`, its mistakes are reported
  ahead of those in consignments.csv, since holds and early arrivals decide which bookings are
  accepted.
- A run that can't start, as when the journal is damaged, can't record what the run has found, or is
  held by another run, exits with 2 and lists no rebookings.
- A file that's a link to somewhere outside the folder is refused. The folder itself may be a link.
- A refused message doesn't hold up the others. A relay that can't be reached, refuses the login or
  leaves a message in doubt ends the run, and the next run sends the rest.
- A relay that has begun to take a message, and refuses it, hangs up or stalls for 5 minutes before
  its end has been handed over, fails only that message. Its reason is shown if that can be read.
- A message whose end has been handed over stays in doubt if the relay hangs up, or gives no clear
  answer in 10 minutes. Handing over means writing to the connection, so that goes even for a
  message that the relay never read. Over TLS, a write of the end that fails counts too.
- The mail goes out even if standard output can't be written, as after `| head`.
- Older journals still open, but a program from before there were corrections or findings refuses
  one that holds any.
- A run that sends takes the journal, and creates it if it's missing, before it reads the other
  files. So it never mails older delays than a run before it did.
- A last journal entry that a crash may have torn is dropped, with a warning. One that only lacks
  its line break is kept. Any other that can't be read stops the run.
- Rebookings and warnings of stranded goods repeat on every run until the consignment leaves
  consignments.csv or is put right, and don't change the exit code.
