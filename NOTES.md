# Notes

## Open questions
- **Does a late leg also leave late?** A delay here moves only a leg's arrival. Its cutoff stays as
  scheduled, so goods never count on an onward leg being held for them.
- **What if the next departure is faster, and beats the original schedule?** The spec asks both for
  the next departure and for no arrival before the scheduled one. The goods take that departure, and
  the scheduled arrival stands, so nobody is mailed.
- **What if a delay is withdrawn after it was mailed?** The arrival is the scheduled one again, and
  the spec gives such a consignee no message. The coordinator is warned instead.
- **What if the route has no later departure?** The consignee is told that the arrival isn't known
  yet, and the coordinator is warned.
- **Does a second message repeat the first?** No. It lists only the consignments whose arrival
  differs from what that consignee was last told.

## Rules that must always hold
1. My goods leave their booked leg only if the late arrival plus the hub's minimum transfer time
   passes its departure. Then they take the next departure of the same route that they can make.
2. I'm never given an arrival earlier than the scheduled one.
3. My message lists only my own consignments.
4. If none of my arrivals changed, I get no message. If some did, I get one that has them all.
5. A rerun never mails me the same revision twice, even after a crash.
6. A dry run sends nothing and records nothing.
