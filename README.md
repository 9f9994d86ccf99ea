# Connection Delay Notifier

This program is for a freight coordinator whose trucks, trains or ships are running late. You give
it your timetable, your bookings and the carriers' reports. It works out which consignments will
lose a connection, tells you which departure to rebook each one on, and emails each affected
consignee their new arrival times. It keeps a journal, so a second run doesn't mail anyone twice.

These words are used throughout:
- A *leg* is one departure from a hub to the next, and a *route* is the service that it belongs to.
  A leg is *held* if it leaves late.
- A *consignment* is some goods that are booked on a series of legs. Its *consignee* receives them.
- Goods are *stranded* if they lose a leg and its route has no later departure that they can make.
  Their arrival is then given as "not known yet".
- The *relay* is the mail server that takes the messages. A *send* is a run that mails them, and a
  *dry run* only prints them.
- You *write back* a rebooking by putting its new leg in your list of consignments.
- A send *finds* goods the first time that it sees them late, stranded or rebooked. It then records
  the arrival that was scheduled, so that this isn't forgotten when you write a rebooking back.

## One morning
Build the program with `stet release -o out/delay-notifier`, and keep the files in out/ together.
Run the commands below from the top of this project. The first makes a working copy of the example.

    $ mkdir desk && cp example/*.csv desk

**1. Add the reports.** The example already has the ferry V7 arriving 90 minutes late. Now the
carrier reports that the train R7b will be 30 minutes late.

    $ echo R7b,30 >> desk/delays.csv

**2. Do a dry run.** It lists the rebookings that you have to make with the carriers, and then the
messages. C-104 needs a rebooking but still arrives on time, so its consignee gets no message.

    $ out/delay-notifier notify desk --dry-run
    Rebook C-101 at Rotterdam: missed R7a, take R7b
    Rebook C-101 at Duisburg: missed T7, take T8
    Rebook C-103 at Rotterdam: missed R7a, take R7b
    Rebook C-104 at Rotterdam: missed R7a, take R7b

    delay-notifier: send before you write these rebookings back
    To: Alpen Werkzeug AG <goods@alpen.example>
    Subject: Revised arrivals for 2 consignments

    Dear Alpen Werkzeug AG,

    A delay has changed the arrival of these consignments.

    Consignment C-101 to Basel
      Scheduled arrival: Thu 2027-01-07 23:00 UTC+01:00
      Revised arrival:   Fri 2027-01-08 23:00 UTC+01:00
      Connection broken at Rotterdam: missed R7a, rebooked on R7b
      Connection broken at Duisburg: missed T7, rebooked on T8

    Consignment C-102 to Rotterdam
      Scheduled arrival: Thu 2027-01-07 06:00 UTC+01:00
      Revised arrival:   Thu 2027-01-07 07:30 UTC+01:00
      The last leg, V7, is 90 minutes late

    To: Ruhr Bürobedarf <lager@ruhr.example>
    Subject: Revised arrival for consignment C-103

    Dear Ruhr Bürobedarf,

    A delay has changed the arrival of this consignment.

    Consignment C-103 to Duisburg
      Scheduled arrival: Thu 2027-01-07 14:00 UTC+01:00
      Revised arrival:   Thu 2027-01-07 20:30 UTC+01:00
      Connection broken at Rotterdam: missed R7a, rebooked on R7b
      The last leg, R7b, is 30 minutes late

    Dry run: 2 messages would be sent.

**3. Send.** This needs a relay, so first run `python3 example/relay.py` in a second terminal. That
one accepts every message, delivers none, and stops after 10 idle minutes.

    $ out/delay-notifier notify desk --relay localhost:2525 --tls off --from desk@carrier.example
    Rebook C-101 at Rotterdam: missed R7a, take R7b
    Rebook C-101 at Duisburg: missed T7, take T8
    Rebook C-103 at Rotterdam: missed R7a, take R7b
    Rebook C-104 at Rotterdam: missed R7a, take R7b

    Sent message 1 to goods@alpen.example
    Sent message 2 to lager@ruhr.example
    Sent 2 of 2 messages.

**4. Write the rebookings back.** Every run lists them until you do. It's safe as soon as a send has
listed them, even if the mail didn't go out. Use any editor, or `sed` as here. The next run then has
nothing to say.

    $ sed -i.old -e s/R7a/R7b/ -e s/T7/T8/ desk/consignments.csv
    $ cat desk/consignments.csv
    consignment,consignee,legs
    C-101,alpen,V7 R7b T8
    C-102,alpen,V7
    C-103,ruhr,V7 R7b
    C-104,jura,V7 R7b T8
    $ out/delay-notifier notify desk --dry-run
    Dry run: 0 messages would be sent.

**If a message bounces,** record that with `settle`, and the next send repeats it.

    $ out/delay-notifier settle desk 2 --as unsent
    Message 2 is recorded as unsent.
    $ out/delay-notifier notify desk --relay localhost:2525 --tls off --from desk@carrier.example
    Sent message 3 to lager@ruhr.example
    Sent 1 of 1 message.

## Sending real mail
Give your own relay to `--relay`. Leave out `--tls off` to require STARTTLS, or give
`--tls implicit` for port 465. To sign in, add `--user NAME` and put the password in
`SMTP_PASSWORD`.

A send exits with 0 if every message that was due has gone out, and with 1 if one failed or is in
doubt. It exits with 2 if it couldn't start, because of a mistake in the options or the files,
another run, or a journal that's damaged or can't be written. Read its warnings even after a 0,
since they name the goods that are stranded.

Each message is recorded in the folder's journal.jsonl before it's sent, so a rerun sends only
what's new, and whatever the relay refused. If a crash or a lost connection hides the relay's
answer, the message is *in doubt*, and isn't repeated. Every run warns of it until you look in the
relay's log and `settle` it as `sent` or `unsent`. The next send mails what's still news in an
unsent one.

## Who is mailed
A consignee first hears of a consignment when it's stranded, or when its revised arrival is later
than they expect. They expect the arrival that was scheduled when a send found it, or the present
schedule if none has.

After that they're mailed whenever its arrival differs from the one they were last told. So goods
that are on schedule again, or on a new schedule, get a *correction*. Nobody is told the same
arrival twice running, and a message in doubt counts as told.

## The folder
The folder holds five UTF-8 CSV files, as example/ does.

| File | Columns | |
|-|-|-|
| hubs.csv | `hub`, `min_transfer_minutes` | |
| legs.csv | `leg`, `route`, `from`, `to`, `departs`, `arrives` | Each row is one departure. A time looks like `2027-01-07 08:30+01:00`. |
| consignees.csv | `consignee`, `name`, `email` | |
| consignments.csv | `consignment`, `consignee`, `legs` | The legs are in travel order, with spaces between them. |
| delays.csv | `leg`, `minutes_late`, and `leaves_late` if you need it | Each row says how late or early a leg arrives, and how late it leaves. |

Extra columns are ignored, with one exception. If delays.csv has no `leaves_late`, a column that
begins with "leave", in any capitals, is taken for a misspelling and stops the run. Holds under any
other name aren't read.

## Reports
Add each morning's reports to the end of delays.csv, and keep the earlier ones while their goods are
under way. A later row for a leg replaces its whole report. Under the header
`leg,minutes_late,leaves_late`:

| Row | The leg |
|-|-|
| `V7,90,` | leaves on time, and arrives 90 minutes late |
| `R7b,-45,` | leaves on time, and arrives 45 minutes early |
| `R7a,,240` | is held: it leaves 240 minutes late, and arrives as late |
| `R7a,200,240` | leaves 240 minutes late, and arrives 200 late |
| `T7,cancelled,` | isn't running. Capitals don't matter. |
| `T7,0,` | runs on time after all, whether it was late, early, held or cancelled |

A row may leave off a blank `leaves_late` at its end, as in `T7,0`. It's refused if both cells are
blank, a number isn't whole, `leaves_late` is negative, a cancelled leg has a `leaves_late`, or the
leg would arrive no later than it really leaves.

While a leg is held, a row with a positive `minutes_late` is refused unless it has a `leaves_late`
too. After `R7a,,240`, write `R7a,250,240` to keep the hold, or `R7a,250,0` to end it.

## Rebookings
Goods keep a booked leg, however late it leaves, unless it's cancelled or their real arrival plus
the hub's transfer time passes its real departure. They then take the route's first leg to really
leave, of those that run, that they can make, and that leave no earlier than the lost one was
scheduled to. That may be an earlier service that's running late. A first leg's replacement needs no
transfer time. With no replacement the goods are stranded, even at their origin.

An early leg may save a connection, make a sooner replacement or bring late goods in sooner. But a
revised arrival is never earlier than the scheduled one, so goods that beat their schedule count as
on schedule.

You can write back all the rebookings of goods that aren't stranded. A transfer that's too tight on
the timetable is accepted only if the inbound leg's earliest arrival and the onward leg's longest
hold leave enough time, in any rows, even replaced ones. If the present reports don't, the goods
miss the leg as usual. A booking on a cancelled leg is accepted too, and rebooked.

## Limits
Rebooking:
- A leg's capacity isn't considered.
- The program doesn't know the time of a report, so a replacement that it names may have left
  already.
- Legs are of one route only if they have the same two hubs and exactly the same route name, so a
  departure whose name is in other capitals is passed over without a warning.
- A rebooking that's no longer needed just drops off the list. If you've made it with the carrier
  but haven't written it back, nothing tells you that the goods are expected on their old leg.

Writing back:
- A dry run records nothing, so it can't protect a write-back, and warns of that if it lists any
  rebookings. Send before you write them back, or a consignee may miss a delay, or be mailed one
  that never was.
- The rebookings of stranded goods are listed like any others, but writing them back may stop every
  run until you undo it.
- Writing back a rebooking onto an early last leg makes that leg's timetabled arrival the scheduled
  one. A consignee who was told the early time then gets a correction to the timetabled one. So does
  one who was told nothing, if that's later than they expect, even if the goods really come sooner.
- Goods are taken to be ready for their booked first leg. So if you write back a held one and its
  hold shrinks, they stay on it without a warning, though they may not be at their origin yet.

The files:
- A delay that you enter by changing legs.csv reaches nobody whose goods haven't been found.
- Removing a delay's rows while its goods are still listed withdraws it, and mails corrections.
  Removing the rows of a hold or an early arrival while a booking needs it stops the run.
- A delays.csv that's cut off inside its last row is believed if the row can still be read, as when
  `V7,90` becomes `V7,9`.
- A name is one consignment for its consignee, so don't use it again. Their next goods would be
  taken for the earlier ones. They could get a needless correction, or no message if both are
  stranded.

The mail:
- Correcting an email address doesn't repeat a message that the relay accepted for the wrong one,
  unless you settle that message as `unsent`.
- `settle --as sent` overrules a refusal without a warning, and that message is then never sent.
- An arrival keeps the UTC offset of its scheduled time, even if the clocks change before it.
- A relay that goes silent when it's given the sender's address costs 5 minutes for each consignee,
  and other runs are kept out meanwhile.
- A relay that asks for a message and then goes silent may leave it in doubt without having read it.
  That takes 10 minutes, and ends the run.
- A journal that's deleted, cut or replaced by an older copy repeats mail. Nor can it correct an
  arrival that it has lost, or know what was expected before a write-back.

## What's proved
Stet's compiler proves the statements below for every input. The proofs begin once the five files
and the journal have been read, and end before a message is put into words. They don't rule out a
crash. "Scheduled" and "late" go by each booking as it now stands in consignments.csv.

Bookings and reports:
- A booking keeps the consignee and the legs that it was given, in their order, and never refers to
  one that doesn't exist.
- A booking of known legs for a known consignee is refused only if its name is taken, it has no
  legs, or they don't connect. Two legs connect if they meet at a hub with enough time, going by the
  first one's earliest arrival and the second one's longest hold, in the timetable or any report.
- A report replaces its leg's previous one, and changes no other leg. The leg's earliest arrival and
  longest hold are remembered.
- Once its row has been read and accepted, a report is refused exactly if the leg would arrive no
  later than it really leaves, or after 30 December 9999.

Where the goods go:
- Goods are never put on a cancelled leg, nor on one that really leaves before they can be on it. At
  their origin, they're taken to be ready when their booked first leg is scheduled to leave.
- They leave a booked leg only if it's cancelled or they miss it. They then take the replacement
  that "Rebookings" describes, and are stranded only if there's none. Of two that really leave
  together, they never take the one that really arrives later.
- A revised arrival is when their last leg really arrives, or the scheduled arrival if that's later.
- Goods whose booked legs all run and arrive on time or early are never reported late, unless a hold
  or an early arrival of one of those legs has since shrunk or gone.
- The list that's drawn up for you has every rebooking, and the leg that stranded goods lost.
  Printing it is only tested.
- If goods aren't stranded, their rebookings can be written back. They then travel on just those
  legs, while the reports stay the same.

What a consignee is told:
- A message lists only its consignee's consignments, once each, and is never empty. It lists exactly
  those that "Who is mailed" says they should hear of.
- What they were last told comes from their latest message about the goods that isn't recorded as
  unsent. Until there is one, what they expect is fixed by the first time that the goods were found,
  or were put in a message.
- Once goods have been found, no new booking hides their delay from a consignee who has been told
  nothing of them. Nor does it make one up, unless its own schedule is later than they expect.
- Goods that are on schedule, and no others, are listed as a correction, with what was expected.
- For each consignment, a message has exactly the connections that broke, in travel order. Each
  gives the hub, the leg that was lost, whether that's cancelled, and the leg that was taken.

What a run does:
- A dry run uses no network and writes no file.
- A send lists no rebookings until it has recorded all the goods that it finds, and no others.
- A message goes to the relay only after it has been recorded in the journal. Something counts as
  recorded only once the system has confirmed that it's on the disk, and its text reads back as the
  same entry.
- A send passes each message to the relay at most once, with its consignee as the only recipient. It
  leaves none out, unless the journal or the relay stops working.
- A send exits with 0 only if every message was accepted. It records one as unsent only if that was
  refused, or the relay was unavailable. Telling which of those the relay meant is only tested.
- Each message's result is passed on for printing once, before the next message is started.

What a rerun does, while the five files stay the same:
- It has nothing for a consignee whose message is recorded as sent or in doubt. Whatever they were
  last told of each of their consignments is its present arrival.
- A message that's recorded as unsent is due again, unless a later one has told them.

## What's checked on every call
A leg has to arrive after it departs, and within the calendar. A leg, consignee or consignment that
the program looks up has to exist. Files that would break these rules are refused, and the program
would stop if a bug of its own broke one.

## What's only tested
- Reading the CSV files is only tested. That includes refusing a row or a header that would lose a
  hold, and adding holds and early arrivals before the bookings that need them. It's compared with
  simple models of the rules on generated files. So is the choice between two legs that really leave
  and arrive together.
- Tests show that the journal's file gives back everything that was recorded, and that its lock
  keeps other runs out. "Nobody is mailed twice" rests on these too. They're tried with kills, power
  cuts, disk and network faults, a file that's cut off or wiped at any byte, other line endings, and
  two runs at once.
- A message's wording, the order of the rebookings, all that's printed, and `settle` are only
  tested. src/mornings.tests compares them with a simple model over many mornings of changing
  reports, bookings, timetables and relay faults. It also writes back every rebooking, and checks
  from the mail alone that no delay is hidden or made up.
- The conversation with the relay is only tested, including TLS, signing in, and whether a message
  counts as accepted, refused or in doubt. It's tried against a small local relay, and simulated
  ones that pause, stall, refuse or hang up at any byte. slow/pause.sh waits out a real pause.
- slow/largest.sh tests size. It dry-runs a million consignments on 500,000 legs, in 15 to 30 s, and
  again with a tenth of the legs cancelled or held and a quarter early. It then has a send find them
  all, which takes about as long, and books them anew.

`stet prove` checks the proofs, and `stet test --scripts` runs the tests, including the morning
above.
