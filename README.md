# Connection Delay Notifier

Works out which freight consignments miss a transfer when legs run late, rebooks each onto the next
departure of the same route, and emails each affected consignee their revised arrivals.

Build it with `stet release -o out/delay-notifier`, and keep the files in out/ together.

    out/delay-notifier notify example --dry-run
    out/delay-notifier notify example --relay localhost:2525 --tls off --from desk@carrier.example

The first prints the messages, and the second sends them through a relay on this machine. For any
other relay, leave out `--tls off` to require STARTTLS, or give `--tls implicit` for port 465. To
sign in, add `--user NAME` and put the password in `SMTP_PASSWORD`.

Both start with the rebookings that you have to make with the carriers, even for goods that still
arrive on time. Each is listed on every run, until you write it into consignments.csv.

    Rebook C-104 at Rotterdam: missed R7a, take R7b

A consignee first hears of a consignment when it's late or stranded. After that they're mailed
whenever its arrival differs from the one they were last told, so goods that are on schedule again,
or on a new schedule, get a correction. Each message's result is printed before the next is started.

## The folder
It holds five UTF-8 CSV files, as example/ does.

| File | Columns | |
|-|-|-|
| hubs.csv | `hub`, `min_transfer_minutes` | |
| legs.csv | `leg`, `route`, `from`, `to`, `departs`, `arrives` | A row for each departure. A time looks like `2027-01-07 08:30+01:00`. |
| consignees.csv | `consignee`, `name`, `email` | |
| consignments.csv | `consignment`, `consignee`, `legs` | The legs in travel order, with spaces between them. |
| delays.csv | `leg`, `minutes_late` | How late the leg arrives. |

Add each morning's reports to the end of delays.csv, and keep the earlier ones while their goods are
under way. A later row for a leg replaces an earlier one, so 0 withdraws a delay.

## The journal
Each message is recorded in the folder's journal.jsonl before it's sent, so a rerun sends only
what's new, and whatever the relay refused. If a crash or a lost connection leaves a message in
doubt, it isn't repeated. Every run warns of it until you look in the relay's log and record the
answer, as `sent` or `unsent`. The next run sends what's still news in an unsent one, which also
suits one that bounced.

    out/delay-notifier settle example 1 --as unsent

A run that sends exits with 0 if every message that was due has gone out, and 1 if one failed or is
in doubt. 2 means that a mistake in the options or the files, or another run, kept it from starting.
Read its warnings even after a 0: they name the goods that are stranded.

## Limits
- A name is one consignment for its consignee, so don't use it again. Their next goods would be
  taken for the earlier ones, and get a correction.
- Removing a delay's rows while its goods are still listed withdraws it, and mails corrections.
- A journal that's deleted, cut or replaced by an older copy repeats mail. Nor can it correct an
  arrival that it has lost.

## What's proved
The proofs start from the hubs, legs, bookings and delays once they've been read from the files, and
from the journal's entries once they've been read back. They stop at a message's contents, before
it's worded. They don't rule out a panic.

The network:
- A booking keeps the consignee and the legs that it was given, in their order. It's refused only if
  its name is taken, or it has no legs, or they wouldn't connect on time. Every stored id resolves.
- A delay replaces that of its own leg, and changes nothing else.

Arrivals:
- Goods leave a booked leg only if the late arrival plus the hub's minimum transfer time passes its
  departure. They then take the same route's first departure that they can make, and are stranded
  only if there's none. Of two that leave together, they take one that really arrives no later.
- A revised arrival is when the last leg that's taken really arrives, or the scheduled arrival if
  that's later. Goods whose booked legs all run on time are never reported late.
- Every leg that's taken in place of a booked one is found for the coordinator, and so is the one
  that stranded goods missed. Printing them is only tested.

Messages:
- A message is never empty, and lists only its consignee's consignments, once each. It lists exactly
  those whose arrival differs from the one that the consignee was last told, or from the scheduled
  one if they've been told nothing.
- Goods that are on schedule, and no others, are listed as a correction, with what was last told.
- For each, it has exactly the connections that broke, in travel order, with the hub, the leg that
  was missed and the one that was taken.
- A run passes each consignee's message to the relay at most once, with that consignee as its only
  recipient. It leaves none out, unless the journal or the relay stops working, and it exits with 0
  only if each was reported as accepted.
- Each message's result is passed on for printing once, before the next message is started.
- A dry run uses no network and writes no file.

The journal:
- A message goes to the relay only after the journal has reported recording it, which it does only
  once the entry is synced. An entry's JSON reads back as the same entry.
- `notify` records a message as unsent only if it was reported as refused, or the relay as
  unavailable.
- What a consignee was last told of a consignment comes from their latest message about it that
  isn't recorded as unsent. So once a message is among the entries, confirmed or not, whatever that
  consignee was last told of each of their consignments is its present arrival, and a rerun on the
  same files has nothing for them. If their latest messages are recorded as unsent, what was due
  before those is due again.

## What's checked on every call
A leg has to arrive after it departs, and within the calendar. An id that's passed to the network
has to be one of its own. Loading refuses input that would break these, and anything else would
panic.

## What's only tested
- Reading the CSV files, and passing each row on to the network. That's compared with a plain model
  on generated networks.
- That the journal's file gives back every entry that was synced, and that its lock keeps other runs
  out. "Nobody is mailed twice" rests on these too. They're tried with kills, power cuts, disk and
  network faults, a file that's cut off or wiped at any byte, other line endings, and two runs at
  once.
- A message's wording, the order of the rebookings, all that's printed, and `settle`.
  src/mornings.tests compares the mail, the rebookings and the warnings with a plain model, over
  many mornings of changing delays, bookings and timetables, refusals, lost replies and settlements.
- The conversation with the relay, including TLS and signing in, and whether its answer counts as
  accepted, refused or in doubt. That's tried against a simulated relay and a small local one.
- Size: slow/largest.sh dry-runs a million consignments on 500,000 legs, in about 15 s.
