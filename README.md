# Connection Delay Notifier

Works out which freight consignments lose a leg when legs run late or are cancelled, rebooks each
onto the next departure of the same route, and emails each affected consignee their revised
arrivals.

Build it with `stet release -o out/delay-notifier`, and keep the files in out/ together.

    out/delay-notifier notify example --dry-run
    out/delay-notifier notify example --relay localhost:2525 --tls off --from desk@carrier.example

The first prints the messages, and the second sends them through a relay on this machine. For any
other relay, leave out `--tls off` to require STARTTLS, or give `--tls implicit` for port 465. To
sign in, add `--user NAME` and put the password in `SMTP_PASSWORD`.

Both start with the rebookings that you have to make with the carriers, even for goods that still
arrive on time. Each is listed on every run, until you write it into consignments.csv.

    Rebook C-104 at Rotterdam: missed R7a, take R7b
    Rebook C-104 at Duisburg: T8 is cancelled, take T9

A consignee first hears of a consignment when it's stranded, or later than they expect. They expect
the arrival that was scheduled when a send first found it late, stranded or rebooked, or the present
schedule if none has. So once a send has listed a rebooking you can write it back, even if the mail
didn't go out.

After that they're mailed whenever its arrival differs from the one they were last told, so goods
that are on schedule again, or on a new schedule, get a correction. Nobody is told the same arrival
twice running, where a message in doubt counts as told. Each message's result is printed before the
next is started.

## The folder
It holds five UTF-8 CSV files, as example/ does.

| File | Columns | |
|-|-|-|
| hubs.csv | `hub`, `min_transfer_minutes` | |
| legs.csv | `leg`, `route`, `from`, `to`, `departs`, `arrives` | A row for each departure. A time looks like `2027-01-07 08:30+01:00`. |
| consignees.csv | `consignee`, `name`, `email` | |
| consignments.csv | `consignment`, `consignee`, `legs` | The legs in travel order, with spaces between them. |
| delays.csv | `leg`, `minutes_late`, and `leaves_late` if you need it | How late or early the leg arrives, and how late it leaves. |

Extra columns are ignored, with one exception. If delays.csv has no `leaves_late`, a column that
begins with "leave", in any capitals, is taken for a misspelling and stops the run. Holds under any
other name aren't read.

## Reports
Add each morning's reports to the end of delays.csv, and keep the earlier ones while their goods are
under way. A later row for a leg replaces its whole report. Under the header
`leg,minutes_late,leaves_late`:

| Row | The leg |
|-|-|
| `V7,90,` | leaves on time, and arrives 90 minutes late |
| `R7b,-45,` | leaves on time, and arrives 45 minutes early |
| `R7a,,240` | is held: it leaves 240 minutes late, and arrives as late |
| `R7a,200,240` | leaves 240 minutes late, and arrives 200 late |
| `T7,cancelled,` | isn't running. Capitals don't matter. |
| `T7,0,` | runs on time after all, whether it was late, early, held or cancelled |

A row may leave off a blank `leaves_late` at its end, as in `T7,0`. It's refused if both cells are
blank, a number isn't whole, `leaves_late` is negative, a cancelled leg has a `leaves_late`, or the
leg would arrive no later than it really leaves.

While a leg is held, a row with a positive `minutes_late` is refused unless it has a `leaves_late`
too. After `R7a,,240`, write `R7a,250,240` to keep the hold, or `R7a,250,0` to end it.

Goods keep a booked leg, however late it leaves, unless it's cancelled or their real arrival plus
the hub's transfer time passes its real departure. They then take the route's first leg to really
leave, of those that run, that they can make, and that leave no earlier than the lost one was
scheduled to. That may be an earlier service that's running late. A first leg's replacement needs no
transfer time. With no replacement the goods are stranded, even at their origin.

An early leg may save a connection, make a sooner replacement or bring late goods in sooner. But a
revised arrival is never earlier than the scheduled one, so goods that beat their schedule count as
on schedule.

You can write back all the rebookings of goods that aren't stranded. A transfer that's too tight on
the timetable is accepted if the inbound leg's earliest arrival and the onward leg's longest hold
leave enough time, in any rows, even replaced ones. If the present reports don't, the goods miss the
leg as usual. A booking on a cancelled leg is accepted too, and rebooked.

## The journal
Each message is recorded in the folder's journal.jsonl before it's sent, so a rerun sends only
what's new, and whatever the relay refused. If a crash or a lost connection leaves a message in
doubt, it isn't repeated. Every run warns of it until you look in the relay's log and record the
answer, as `sent` or `unsent`. The next run sends what's still news in an unsent one, which also
suits one that bounced.

    out/delay-notifier settle example 1 --as unsent

Before a send lists any rebookings, it also records the scheduled arrival of the goods that it's the
first to find late, stranded or rebooked.

A run that sends exits with 0 if every message that was due has gone out, and 1 if one failed or is
in doubt. 2 means that a mistake in the options or the files, another run, or a journal that can't
be written kept it from starting. Read its warnings even after a 0: they name the goods that are
stranded.

## Limits
- A dry run records nothing, so it can't protect a write-back, and warns of that if it lists any
  rebookings. Send before you write them back, or a consignee may miss a delay, or be mailed one
  that never was.
- A name is one consignment for its consignee, so don't use it again. Their next goods would be
  taken for the earlier ones, and get a correction.
- Removing a delay's rows while its goods are still listed withdraws it, and mails corrections.
  Removing the rows of a hold or an early arrival while a booking needs it stops the run.
- Writing back a rebooking onto an early last leg makes that leg's timetabled arrival the scheduled
  one. A consignee who was told the early time then gets a correction to the timetabled one. So
  does one who was told nothing, if that's later than they expect.
- A journal that's deleted, cut or replaced by an older copy repeats mail. Nor can it correct an
  arrival that it has lost, or know what was expected before a write-back.

## What's proved
The proofs start from the hubs, legs, bookings and reports once they've been read from the files,
and from the journal's entries once they've been read back. They stop at a message's contents,
before it's worded. They don't rule out a panic.

They take each booking as it now stands in consignments.csv, so "scheduled" and "late" go by that
booking. What a consignee expects goes by the journal.

The network:
- A booking keeps the consignee and the legs that it was given, in their order, and each of those
  can always be found.
- A booking is refused only if its name is taken, it has no legs, or they don't connect. Two legs
  connect if they meet at a hub with enough time, given the inbound leg's earliest arrival and the
  onward leg's longest hold, in the timetable or any report.
- A report replaces its leg's previous one, and changes no other leg. The leg's earliest arrival and
  longest hold are remembered. A report is refused exactly if the leg would arrive no later than it
  really leaves, or after 30 December 9999.

Arrivals:
- Goods are never put on a cancelled leg, nor on one that really leaves before they can be on it. At
  their origin, they're taken to be ready when their booked first leg is scheduled to leave.
- They leave a booked leg only if it's cancelled, or their real arrival plus the hub's minimum
  transfer time passes its real departure. They then take the replacement that "Reports" describes,
  and are stranded only if there's none. Of two that really leave together, they never take the
  one that really arrives later.
- If goods aren't stranded, the legs that they take can be written back as their booking. They then
  travel on just those legs, while the reports stay the same.
- A revised arrival is when the last leg that's taken really arrives, or the scheduled arrival if
  that's later. Goods whose booked legs all run and arrive on time or early are never reported late,
  unless a hold or an early arrival of one of those legs has since shrunk or gone.
- Every leg that's taken in place of a booked one is found for the coordinator, and so is the one
  that stranded goods lost. Printing them is only tested.

Messages:
- A message is never empty, and lists only its consignee's consignments, once each. It lists exactly
  those whose arrival differs from the one that the consignee was last told, or, if they've been
  told nothing, that are stranded or have a revised arrival later than they expect. A message in
  doubt counts as told.
- Once goods have been found, no new booking hides their delay from a consignee who has been told
  nothing of them. Nor does it make one up, unless its own schedule is later than they expect.
- Goods that are on schedule, and no others, are listed as a correction, with what was expected.
- For each consignment, a message has exactly the connections that broke, in travel order, with the
  hub, the leg that was lost, whether that's cancelled, and the one that was taken.
- A run passes each consignee's message to the relay at most once, with that consignee as its only
  recipient. It leaves none out, unless the journal or the relay stops working, and it exits with 0
  only if each was reported as accepted.
- Each message's result is passed on for printing once, before the next message is started.
- A dry run uses no network and writes no file.

The journal:
- A message goes to the relay only after the journal has reported recording it, which it does only
  once the entry is synced. An entry's JSON reads back as the same entry.
- A send lists rebookings only after the journal has reported recording the scheduled arrival of
  exactly the goods that are late, stranded or rebooked, and that hadn't been found as their
  consignee's. The first such finding, or message, fixes what an untold consignee expects.
- `notify` records a message as unsent only if it was reported as refused, or the relay as
  unavailable.
- What a consignee was last told of a consignment comes from their latest message about it that
  isn't recorded as unsent.
- While the five files stay the same:
  - Once a consignee's message is recorded as sent or in doubt, a rerun has nothing for them, and
    whatever they were last told of each of their consignments is its present arrival.
  - A message that's recorded as unsent is due again, unless a later one has told them.

## What's checked on every call
A leg has to arrive after it departs, and within the calendar. An id that's passed to the network
has to be one of its own. Loading refuses input that would break these, and anything else would
panic.

## What's only tested
- Reading the CSV files, refusing a row or a header that would lose a hold, and passing each row on
  to the network, with the reports before the bookings. That's compared with plain models on
  generated files. So is the choice between two legs that really leave and arrive together.
- That the journal's file gives back every entry that was synced, and that its lock keeps other runs
  out. "Nobody is mailed twice" rests on these too. They're tried with kills, power cuts, disk and
  network faults, a file that's cut off or wiped at any byte, other line endings, and two runs at
  once.
- A message's wording, the order of the rebookings, all that's printed, and `settle`.
  src/mornings.tests compares the mail, the rebookings and the warnings with a plain model, over
  many mornings of changing delays, early arrivals, holds, cancellations, bookings and timetables,
  refusals, lost replies and settlements. It also writes back every rebooking, and checks from the
  mail alone that no delay is hidden or made up.
- The conversation with the relay, including TLS and signing in, and whether its answer counts as
  accepted, refused or in doubt. That's tried against a small local relay, and simulated ones that
  pause, stall, refuse or hang up at any byte of a message. slow/pause.sh waits out a real pause.
- Size: slow/largest.sh dry-runs a million consignments on 500,000 legs, in 15 to 30 s, and again
  with a tenth of the legs cancelled or held and a quarter early. It then has a send find them all
  late, which takes about as long, and books them anew.
