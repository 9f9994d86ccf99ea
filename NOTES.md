# Notes

## Rules that must always hold
"I" is a consignee. README.md says what it means to find goods, to write a rebooking back, and for a
message to be in doubt.

1. My goods are never put on a cancelled leg, nor on one that really leaves before they can be on
   it. That goes by when the leg that brings them really arrives, early or late, plus the hub's
   minimum transfer time. They leave a booked leg for no other reason. They then take the same
   route's first leg to really leave, of those that they can make and that leave no earlier than the
   lost one was scheduled to.
2. No leg is taken to arrive before it really leaves.
3. I'm never given an arrival earlier than the scheduled one.
4. My message lists only my own consignments.
5. If any of my arrivals changed, I get one message that has them all, and otherwise none. If I've
   been told nothing of some goods, their arrival has changed only if they're stranded or their
   revised arrival is later than I expect.
6. I'm never told the same arrival for a consignment twice running, even after a crash. So a message
   that the relay may have taken is in doubt: it counts as told, and is never sent again unless the
   coordinator settles it. One whose end was never handed over isn't left in doubt, short of a
   crash.
7. After a run that sends and exits with 0, whatever I was last told of each consignment that's
   listed as mine is its present arrival.
8. Every leg that goods take in place of a booked one is shown to the coordinator.
9. If the coordinator writes back all the rebookings of goods that aren't stranded, the booking is
   accepted, and they travel on just those legs. Once a send has listed the rebookings, writing them
   back never keeps a delay from me.
10. A dry run sends nothing and records nothing.

## Other rules
Journeys:
- Every change of leg needs the hub's minimum transfer time, even on the same vehicle.
- Of two legs that really leave and arrive together, the one that legs.csv lists first is taken.
- A lost leg that's cancelled is called cancelled, even if the goods would also have missed it.
- Rebookings are listed in the order of consignments.csv and then of travel, and a blank line
  follows if there are any. Stranded goods have theirs, up to the hub where they stuck.
- A warning of stranded goods repeats on every run until the consignment is put right or removed.

Messages:
- A message says how late or early the last leg is, except in a correction.
- A correction gives the expected arrival as last advised, which may be earlier than the present
  schedule, then the scheduled arrival of the present booking, and each connection that broke. Other
  news gives the present booking's scheduled arrival, whatever was expected.
- A message with any correction, or that names a cancelled leg, doesn't blame a delay.
- A message shows both arrivals at the UTC offset that legs.csv gives the present scheduled one.
- A message in the journal counts as finding the goods that it lists, even if it's unsent.
- A message in doubt doesn't hold back later ones. So if a correction never really arrived, and the
  arrival moves back before that's settled, the consignee reads the earlier time twice.
- A consignee is known by the `consignee` column. Two that share an address get a message each. A
  late consignment that changes hands is mailed to its new consignee.

The files:
- The first mistake stops the run, with its file and line, before anything is sent. Mistakes include
  a time with no offset or that isn't a whole minute, a space in a leg's name, an email address that
  isn't ASCII, and two columns with the same name.
- Mistakes in consignments.csv come ahead of those in delays.csv, unless that has a `leaves_late`
  column, a misspelling of it or a negative `minutes_late`. Holds and early arrivals decide which
  bookings are accepted.
- A row needs a cell for each column, unless it only lacks a `leaves_late` that's the last column.
- A delays.csv with that column last may have a second byte-order mark, or an extra CR before any
  line break but its last. No row may be short from that CR on.
- A file that's a link to somewhere outside the folder is refused. The folder itself may be a link.

The relay:
- A refused message doesn't hold up the others. A relay that can't be reached, refuses the login or
  leaves a message in doubt ends the run, and the next run sends the rest.
- A relay that has begun to take a message, and refuses it, hangs up or stalls for 5 minutes before
  its end has been handed over, fails only that message. Its reason is shown if that can be read.
- A message whose end has been handed over stays in doubt if the relay hangs up, or gives no clear
  answer in 10 minutes. Handing over means writing to the connection, so that goes even for a
  message that the relay never read. Over TLS, a write of the end that fails counts too.
- The mail goes out even if standard output can't be written, as after `| head`.

The journal:
- A run that sends takes the journal, and creates it if it's missing, before it reads the other
  files. So it never mails older delays than a run before it did.
- A run that exits with 2 lists no rebookings.
- A last entry that a crash may have torn is dropped, with a warning. One that only lacks its line
  break is kept. Any other that can't be read stops the run.
- A program from before there were corrections or findings refuses a journal that holds any.
