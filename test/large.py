#!/usr/bin/env python3
"""Runs the built program, $PROGRAM, on 10,000 legs and 20,000 consignments, times SCALE."""
import os
import subprocess
import time
from datetime import datetime, timedelta
from pathlib import Path

# The build that tests use checks a whole id map at each insert, so larger sizes are left to slow/.
SCALE = int(os.environ.get("SCALE", 1))
ROUTES, DEPARTURES = 10 * SCALE, 1000
CONSIGNEES, CONSIGNMENTS = 2000 * SCALE, 20_000 * SCALE


def write(name, header, rows):
    Path(f"{name}.csv").write_text("\n".join([header, *rows]) + "\n")


def clock(hours):
    return f"{datetime(2027, 1, 1) + timedelta(hours=hours):%Y-%m-%d %H:%M}Z"


def itinerary(n, later=0):
    route, departure = n % (ROUTES - 3), n % (DEPARTURES - 10) + later
    return " ".join(f"L{route + step}-{departure + step}" for step in range(4))


# Every route leaves each two hours and takes one, which leaves just enough time to transfer.
legs = [(route, n) for route in range(ROUTES) for n in range(DEPARTURES)]
write("hubs", "hub,min_transfer_minutes", (f"H{n},60" for n in range(ROUTES + 1)))
write("legs", "leg,route,from,to,departs,arrives",
      (f"L{r}-{n},R{r},H{r},H{r + 1},{clock(2 * n)},{clock(2 * n + 1)}" for r, n in legs))
write("consignees", "consignee,name,email",
      (f"K{n},Firm {n},k{n}@example.com" for n in range(CONSIGNEES)))


def book(later):
    write("consignments", "consignment,consignee,legs",
          (f"C{n},K{n % CONSIGNEES},{itinerary(n, later)}" for n in range(CONSIGNMENTS)))


def notify(title, options, code):
    start = time.monotonic()
    run = subprocess.run([os.environ["PROGRAM"], "notify", ".", *options.split()],
                         capture_output=True, text=True)
    print(f"{title} took {time.monotonic() - start:.1f} s")
    assert run.returncode == code, run.stderr
    return run.stdout


def check_dry_run(title, missed, cancelled):
    output = notify(f"{title}, the dry run", "--dry-run", 0)
    assert output.endswith(f"Dry run: {CONSIGNEES:,} messages would be sent.\n")
    assert output.count("Rebook ") == missed + cancelled
    assert output.count("Connection broken") == missed + cancelled
    assert output.count("is cancelled, take") == cancelled
    return output


book(later=0)
write("delays", "leg,minutes_late", (f"L{r}-{n},1" for r, n in legs))
check_dry_run("with every leg late", missed=3 * CONSIGNMENTS, cancelled=0)

# Now one leg in 20 is cancelled instead, and another is held until the one after it has left.
CANCELLED, HELD, HOLD = range(0, DEPARTURES, 20), range(10, DEPARTURES, 20), 150
# One in four is half an hour early, which stops a cascade.
EARLY = range(1, DEPARTURES, 4)


def delay(n):
    return HOLD if n in HELD else -30 if n in EARLY else 1


def report(n):
    return "cancelled," if n in CANCELLED else f",{HOLD}" if n in HELD else f"{delay(n)},"


def leaves(n):
    return 120 * n + (HOLD if n in HELD else 0)


def lost_legs(first):
    """Yields the departures that goods lose. It's the same on every route."""
    ready_at = 0
    for booked in range(first, first + 4):
        taken = booked
        if booked in CANCELLED or ready_at > leaves(booked):
            yield booked
            earliest = max(ready_at, 120 * booked)
            taken = min((n for n in range(DEPARTURES)
                         if n not in CANCELLED and leaves(n) >= earliest), key=leaves)
        ready_at = 120 * taken + 120 + delay(taken)


lost_by_first = [list(lost_legs(first)) for first in range(DEPARTURES - 10)]
lost = [leg for n in range(CONSIGNMENTS) for leg in lost_by_first[n % (DEPARTURES - 10)]]
cancelled = sum(leg in CANCELLED for leg in lost)
write("delays", "leg,minutes_late,leaves_late", (f"L{r}-{n},{report(n)}" for r, n in legs))
check_dry_run("with a tenth cancelled or held and a quarter early", len(lost) - cancelled, cancelled)

# A send finds every consignment late, though its relay is down. Later bookings then hide nothing.
write("delays", "leg,minutes_late", (f"L{r}-{n},1" for r, n in legs))
notify("a send with no relay", "--relay 127.0.0.1:1 --tls off --from desk@a.example", 1)
write("delays", "leg,minutes_late", [])
book(later=1)
corrections = check_dry_run("with new bookings", missed=0, cancelled=0).count("Last advised")
assert corrections == CONSIGNMENTS
