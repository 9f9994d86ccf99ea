// Compares the program, from the CSV text to the notices, with a plain model of the spec.
import random
import ./alerts { find_alerts }
import ./coordinator { stranded_warning }
import ./loading
import ./notices
import ./samples { first_notices }

const hub_count = 5
const owner_count = 3
const day_length = 30  // Times are few, so that ties and exact cutoffs are common.
const max_hold = 11

// A trip runs from the hub `from` to the next one, on one of two rival lines.
pub data Trip {
  from: Int,
  line: Int,
  departs: Int,
  arrives: Int,
  delay: Int,
  hold: Int = 0,
  longest_hold: Int = 0,
  most_early: Int = 0,
  is_cancelled: Bool = false,
}

pub data Booking { owner: Int, trips: List<Int> }
pub data World { transfer_times: List<Int>, trips: List<Trip>, bookings: List<Booking> }

// A held trip may make up time, but takes at least a minute.
pub fn Trip.hold_for(edit self, minutes: Int) {
  @hold = minutes
  @longest_hold = max(@longest_hold, minutes)
  @delay = max(@delay, @departs + minutes + 1 - @arrives)
}

// Comes in up to this many minutes early, but still takes at least a minute.
pub fn Trip.hurry(edit self, minutes: Int) {
  @delay = max(-minutes, @departs + @hold + 1 - @arrives)
  @most_early = max(@most_early, -@delay)
}

// Brings the scheduled arrival forward, though not so far that an earlier row would be refused.
pub fn Trip.shorten(edit self) {
  @arrives = min(@arrives, @departs + @longest_hold + @most_early + 1)
}

// The trip's row in delays.csv. If it's late and has been held, that has to give the hold, even 0.
pub fn Trip.report(self, name: Int) -> Text {
  if @is_cancelled { return "{name},cancelled,\n" }
  if @hold == 0 and (@delay <= 0 or @longest_hold == 0) { return "{name},{@delay},\n" }
  if @hold == @delay { "{name},,{@hold}\n" } else { "{name},{@delay},{@hold}\n" }
}

fn random_trip(edit rng: random.Rng) -> Trip {
  departs = rng.below(day_length)
  var trip = Trip {
    from: rng.below(hub_count - 1),
    line: rng.below(2),
    departs,
    arrives: departs + 1 + rng.below(8),
    delay: if rng.below(3) == 0 { rng.below(12) } else { 0 },
  }

  if rng.below(4) == 0 { trip.hold_for(1 + rng.below(max_hold)) }
  if rng.below(4) == 0 { trip.hurry(1 + rng.below(7)) }
  trip.is_cancelled = rng.below(8) == 0
  trip
}

pub fn World.random_booking(self, edit rng: random.Rng) -> Booking {
  var trips: List<Int> = [rng.below(@trips.size)]
  while rng.below(5) > 0 {
    inbound = @trips[trips[trips.size - 1]]
    ready_at = inbound.arrives + @transfer_times[inbound.from + 1]
    var choices = List<Int>()
    for at, trip in @trips {
      if trip.from == inbound.from + 1 and ready_at <= trip.departs < ready_at + 6 {
        choices.push(at)
      }
    }

    trips.push(rng.choice(choices) else break)
  }

  Booking { owner: rng.below(owner_count), trips }
}

pub fn random_world(seed: u64) -> World {
  var rng = random.new(seed)
  var world = World {
    transfer_times: List.filled_by(hub_count, _ => rng.below(4)),
    trips: List.filled_by(50, _ => random_trip(edit rng)),
    bookings: [],
  }

  world.bookings = List.filled_by(12, _ => world.random_booking(edit rng))
  world
}

fn clock(minute: Int) -> Text { "1970-01-01 00:{minute.zero_pad(2)}Z" }

pub fn World.files(self) -> loading.Files {
  var files = loading.Files {
    hubs: "hub,min_transfer_minutes\n",
    legs: "leg,route,from,to,departs,arrives\n",
    consignees: "consignee,name,email\n",
    consignments: "consignment,consignee,legs\n",
    delays: "leg,minutes_late,leaves_late\n",
  }

  for hub, minutes in @transfer_times { files.hubs.add("H{hub},{minutes}\n") }
  for owner in 0..owner_count { files.consignees.add("{owner},Owner,{owner}@example.com\n") }
  for at, trip in @trips {
    files.legs.add("{at},{trip.line},H{trip.from},H{trip.from + 1},")
    files.legs.add("{clock(trip.departs)},{clock(trip.arrives)}\n")
    if trip.delay != 0 or trip.hold > 0 or trip.is_cancelled { files.delays.add(trip.report(at)) }
  }

  for at, booking in @bookings {
    files.consignments.add(
      "C{at},{booking.owner},{booking.trips.map(trip => "{trip}").join(" ")}\n"
    )
  }

  files
}

// Waits at the hub a minute at a time, until something on the same route leaves. It lets pass
// whatever leaves before the lost trip was scheduled to.
fn World.wait_for(self, lost: Trip, ready_at: Int) -> Int? {
  for now in ready_at..day_length + max_hold {
    if now < lost.departs { continue }
    leaving = @trips.filter(trip => {
      not trip.is_cancelled
        and (trip.from, trip.line, trip.departs + trip.hold) == (lost.from, lost.line, now)
    })

    if leaving.min_by(trip => trip.arrives + trip.delay) is some(trip) { return @trips.find(trip) }
  }

  none
}

data Miss { hub: Text, missed: Int, taken: Int? }

fn World.cause_of(self, miss: Miss) -> Text {
  if @trips[miss.missed].is_cancelled {
    "{miss.missed} is cancelled"
  } else {
    "missed {miss.missed}"
  }
}

// Returns the arrival, and the connections that broke.
fn World.travel(self, booking: Booking) -> (Int?, List<Miss>) {
  var now = 0, misses = List<Miss>()
  for step, at in booking.trips {
    var trip = copy @trips[at]
    ready_at = if step == 0 { 0 } else { now + @transfer_times[trip.from] }
    if trip.is_cancelled or ready_at > trip.departs + trip.hold {
      taken = @wait_for(trip, ready_at)
      misses.push(Miss { hub: "H{trip.from}", missed: at, taken })
      trip = @trips[taken else return (none, misses)]
    }

    now = trip.arrives + trip.delay
  }

  (now, misses)
}

// The booking with each of its rebookings written in, or as it is if the goods are stranded.
pub fn World.written_back(self, booking: Booking) -> Booking {
  var trips = copy booking.trips
  for miss in @travel(booking).1 {
    step = booking.trips.find(miss.missed) else panic("only a booked trip is missed")
    trips[step] = miss.taken else return booking
  }

  Booking { ..booking, trips }
}

pub fn World.rebookings(self) -> Text {
  var lines = ""
  for at, booking in @bookings {
    for miss in @travel(booking).1 {
      if miss.taken is some(taken) {
        lines.add("Rebook C{at} at {miss.hub}: {@cause_of(miss)}, take {taken}\n")
      }
    }
  }

  if lines.is_empty() { "" } else { "{lines}\n" }
}

// A consignment, its old and new arrivals, and where and why each connection broke.
pub data Line { name: Text, scheduled: Int, revised: Int?, breaks: List<Text> }

pub fn Line.is_late(self) -> Bool { @revised != @scheduled }

// Each owner's address, and a line for each of their consignments that `is_wanted` accepts.
pub fn World.lines_by_owner(self, is_wanted: fn(Text, Line) -> Bool) -> List<(Text, List<Line>)> {
  var messages = List<(Text, List<Line>)>()
  for owner in 0..owner_count {
    to = "{owner}@example.com"
    var lines = List<Line>()
    for at, booking in @bookings {
      scheduled = @trips[booking.trips[booking.trips.size - 1]].arrives
      (arrival, misses) = @travel(booking)
      breaks = misses.map(miss => "{miss.hub}: {@cause_of(miss)}")
      is_early = arrival is some(minute) and minute < scheduled
      revised: Int? = if is_early { scheduled } else { arrival }
      line = Line { name: "C{at}", scheduled, revised, breaks }
      if booking.owner == owner and is_wanted(to, line) { lines.push(line) }
    }

    if not lines.is_empty() { messages.push((to, lines)) }
  }

  messages
}

fn line_of(change: notices.Change) -> Line {
  revision = change.forecast.revision
  Line {
    name: revision.consignment,
    scheduled: revision.scheduled,
    revised: revision.revised,
    breaks: change.forecast.broken.map(broken => "{broken.hub}: {broken.cause()}"),
  }
}

test "the notices are those of a plain model" (seed: u64) {
  world = random_world(seed)
  found: List<(Text, List<Line>)> = first_notices(loading.load(world.files()))
    .map(notice => ("{notice.consignee.mailbox.address.as_str()}", notice.changes.map(line_of)))
  expect found == world.lines_by_owner((_, line) => line.is_late())
}

test "with no delays, nobody gets a notice" (seed: u64) {
  files = loading.Files { ..random_world(seed).files(), delays: "leg,minutes_late\n" }
  expect first_notices(loading.load(files)).is_empty()
}

test "once the rebookings are written back, only stranded goods have any" (seed: u64) {
  world = random_world(seed)
  rebooked = World { ..world, bookings: world.bookings.map(booking => world.written_back(booking)) }
  for alert in find_alerts(loading.load(rebooked.files())) {
    expect stranded_warning(alert) is not none
  }
}
