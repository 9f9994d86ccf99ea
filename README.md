# Connection Delay Notifier

Works out which freight consignments miss a transfer when legs run late, rebooks each onto the next
departure of the same route, and emails each affected consignee their revised arrivals.

Build it with `stet release -o out/delay-notifier`, and keep the files in out/ together.

    out/delay-notifier notify example --dry-run
    out/delay-notifier notify example --relay localhost:2525 --tls off --from desk@carrier.example

The first prints the messages, and the second sends them through a relay on this machine. For any
other relay, leave out `--tls off` to require STARTTLS, or give `--tls implicit` for port 465. To
sign in, add `--user NAME` and put the password in `SMTP_PASSWORD`.

## The folder
It holds five UTF-8 CSV files, as example/ does.

| File | Columns | |
|-|-|-|
| hubs.csv | `hub`, `min_transfer_minutes` | |
| legs.csv | `leg`, `route`, `from`, `to`, `departs`, `arrives` | A row for each departure. A time looks like `2027-01-07 08:30+01:00`. |
| consignees.csv | `consignee`, `name`, `email` | |
| consignments.csv | `consignment`, `consignee`, `legs` | The legs in travel order, with spaces between them. |
| delays.csv | `leg`, `minutes_late` | How late the leg arrives. |

Add each morning's reports to the end of delays.csv, and keep the earlier ones while their goods are
under way. A later row for a leg replaces an earlier one, so 0 withdraws a delay.

## The journal
Each message is recorded in the folder's journal.jsonl before it's sent, so a rerun sends only
what's new, and whatever the relay refused. If a crash or a lost connection leaves a message in
doubt, it isn't repeated. Every run warns of it until you look in the relay's log and record the
answer, as `sent` or `unsent`. The next run sends an unsent one, which also suits one that bounced.

    out/delay-notifier settle example 1 --as unsent

A run that sends exits with 0 if everyone has been told, and 1 if a message failed or is in doubt.
2 means that a mistake in the options or the files, or another run, kept it from starting.

## What's proved
These hold for the network once it's loaded, and for the contents of a message before it's worded.
- Goods leave a booked leg only if the late arrival plus the hub's minimum transfer time passes its
  departure. They then take the same route's first departure that they can make, and are stranded
  only if there's none.
- A revised arrival is when the last leg that's taken really arrives, and is always later than the
  scheduled one.
- A message is never empty, and lists only its consignee's changed consignments. It lists all of
  them, apart from exactly those that repeat what the consignee was last told.
- Every leg id that a booking stores resolves.
- A message goes to the relay only after the journal has reported recording it.
- A dry run uses no network and writes no file.

## What's only tested
- Reading the CSV files, keeping a booking's legs in order, naming the broken connections, and
  giving each consignee a single message. These are compared with a plain model on generated
  networks.
- Finding what a consignee was last told, and so that nobody is mailed twice. That's tried with
  kills, power cuts, disk and network faults, and two runs at once.
- That each message that's due is passed on to the relay, its wording, the warnings, and the
  conversation with the relay, including TLS and signing in.
- Size: slow/largest.sh dry-runs a million consignments on 500,000 legs, in about 12 s.
