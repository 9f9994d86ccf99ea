// Runs the real main through a series of mornings, with changing reports, bookings and timetables,
// a relay that fails, power cuts and `settle`. After each, it compares the mail with a plain model
// of who has been told what.
import random
import server/scenarios {
  CommandResult, OutgoingCall, PeerResponse, power_loss, run_command, set_peer, write_file,
}
import ./machine { dry, mails, notify, recipient, with_folder }
import ./model { Booking, Line, World, random_world }

const morning_count = 12

type Fate = sent | unsent | in_doubt

// A run stops at the first message that a relay is down for, or leaves in doubt.
table Relay | fate: Fate | takes_mail: Bool | ends_run: Bool {
  working   | :sent      | true             | false
  refusing  | :unsent    | false            | false
  down      | :unsent    | false            | true
  dropping  | :in_doubt  | true             | true
}

table response_of(relay: Relay) -> PeerResponse {
  :working  => :ok
  :refusing => :status(550)
  :down     => :down
  :dropping => :drop
}

data Letter { to: Text, lines: List<Line>, fate: Fate = :in_doubt }

// The coordinator's desk. `letters` has every message that a run has tried to send. `found` has the
// arrival that was scheduled when a send first found goods late, stranded or rebooked, by address
// and consignment.
data Desk {
  world: World,
  delay_rows: Text,
  letters: List<Letter> = [],
  found: Map<(Text, Text), Int> = Map(),
}

// The arrival that was last given, by address and consignment.
type Told = Map<(Text, Text), Int?>

// A message counts unless it's known to be unsent.
fn Desk.told(self) -> Told {
  var told: Told = Map()
  for letter in @letters.filter(each => each.fate is not :unsent) {
    for line in letter.lines { told[(letter.to, line.name)] = line.revised }
  }

  told
}

fn Desk.is_news(self, told: Told, to: Text, line: Line) -> Bool {
  Line { name, scheduled, revised, .. } = line
  if told.get((to, name)) is some(last) { return last != revised }
  arrival = revised else return true
  arrival > (@found.get((to, name)) else scheduled)
}

fn Desk.note_findings(edit self) {
  for (to, lines) in @world.lines_by_owner(
    (_, line) => line.is_late() or not line.breaks.is_empty()
  ) {
    for line in lines {
      if not @found.has((to, line.name)) { @found[(to, line.name)] = line.scheduled }
    }
  }
}

fn Desk.due(self) -> List<Letter> {
  told = @told()
  @world
    .lines_by_owner((to, line) => @is_news(told, to, line))
    .map(((to, lines)) => Letter { to, lines })
}

// Returns how each of a dry run's warnings begins, in order.
fn Desk.warnings(self) -> List<Text> {
  stranded =
    @world.lines_by_owner((_, line) => line.revised is none).flat_map(((_, lines)) => lines)
  var warnings = List<Text>()
  for at in 0..@world.bookings.size {
    if stranded.first_where(line => line.name == "C{at}") is some(Line { name, breaks, .. }) {
      last = breaks[breaks.size - 1]
      warnings.push("{name} is stranded at {last.replace("missed", "no departure follows")}")
    }
  }

  for at, letter in @letters {
    if letter.fate is :in_doubt {
      warnings.push("message {at + 1} to {letter.to} may not have been sent")
    }
  }

  if not @world.rebookings().is_empty() {
    warnings.push("send before you write these rebookings back")
  }

  warnings
}

fn clock(arrival: Int?) -> Text {
  arrival.map(minute => "Thu 1970-01-01 00:{minute.zero_pad(2)} UTC") else "not known yet"
}

// Returns the facts that the spec asks a message to give.
fn Desk.facts_for(self, letter: Letter) -> List<Text> {
  Letter { to, lines, .. } = letter
  is_delay =
    lines.all(line => line.is_late() and not line.breaks.any(why => why.ends_with("cancelled")))
  var facts: List<Text> = [to, if is_delay { "A delay" } else { "The arrival" }]
  for line in lines {
    Line { name, scheduled, revised, breaks } = line
    facts.push(name)
    facts.push(
      if line.is_late() {
        "Scheduled arrival: {clock(scheduled)}"
      } else if @told().get((to, name)) is some(last) {
        "Last advised:      {clock(last)}"
      } else {
        "Last advised:      {clock(@found.get((to, name)) else panic("it wouldn't be news"))}"
      }
    )
    facts.push("Revised arrival:   {clock(revised)}")
    facts.extend(breaks)
  }

  facts
}

fn facts_in(mail: OutgoingCall) -> List<Text> {
  var facts: List<Text> = [recipient(mail)]
  for line in mail.body.lines() {
    if line.contains("has changed") { facts.push(line.words().list()[..2].join(" ")) }
    if line.strip_prefix("Consignment ") is some(rest) { facts.push(rest.cut(' ').0) }
    if line.contains(" arrival: ") or line.contains(" advised: ") { facts.push(line.trim()) }
    if line.strip_prefix("  Connection broken at ") is some(rest) { facts.push(rest.cut(',').0) }
  }

  facts
}

// There are few legs and few delays to choose from, so that estimates often move back.
fn Desk.report_delay(edit self, edit rng: random.Rng) {
  trip = @world.bookings[rng.below(3)].trips[0]
  @world.trips[trip].delay = [0, 3, 11][rng.below(3)]
  @world.trips[trip].hold = 0
  @world.trips[trip].is_cancelled = false
  @add_row(trip)
}

// Holds any leg of a booking, cuts its hold short, cancels it or reinstates it.
fn Desk.report_departure(edit self, edit rng: random.Rng) {
  trip = rng.choice(@world.bookings[rng.below(3)].trips) else panic("a booking has a trip")
  @world.trips[trip].hold_for([0, 3, 11][rng.below(3)])
  @world.trips[trip].is_cancelled = rng.below(4) == 0
  @add_row(trip)
}

// Has any leg of a booking come in early, or less early than it was going to.
fn Desk.report_early_arrival(edit self, edit rng: random.Rng) {
  trip = rng.choice(@world.bookings[rng.below(3)].trips) else panic("a booking has a trip")
  @world.trips[trip].hurry([0, 1, 7][rng.below(3)])
  @world.trips[trip].is_cancelled = false
  @add_row(trip)
}

fn Desk.take_reports(edit self, edit rng: random.Rng) {
  if rng.below(4) > 0 { @report_delay(edit rng) }
  if rng.below(2) == 0 { @report_departure(edit rng) }
  if rng.below(3) == 0 { @report_early_arrival(edit rng) }
}

fn Desk.add_row(edit self, trip: Int) {
  @delay_rows.add(@world.trips[trip].report(trip))
  write_file("work/delays.csv", @delay_rows)
}

// Writes the rebookings back, corrects the timetable, books the goods anew or hands them on.
fn Desk.change_plans(edit self, edit rng: random.Rng) {
  for at in 0..3 {
    booking = copy @world.bookings[at]
    last = booking.trips[booking.trips.size - 1]
    match rng.below(6) {
      0 | 1 => @world.bookings[at] = @world.written_back(booking)
      2 => @world.trips[last].shorten()
      3 => @world.bookings[at] = Booking { ..@world.random_booking(edit rng), owner: booking.owner }
      4 => @world.bookings[at].owner = @world.random_booking(edit rng).owner
      else => {}
    }
  }

  sheets = @world.files()
  write_file("work/legs.csv", sheets.legs)
  write_file("work/consignments.csv", sheets.consignments)
}

// Settles a message that's in doubt if there is one, and otherwise any, as after a bounce.
fn Desk.settle(edit self, edit rng: random.Rng) {
  if @letters.is_empty() { return }
  at = @letters.find_where(letter => letter.fate is :in_doubt) else rng.below(@letters.size)
  fate: Fate = if rng.below(2) == 0 { :sent } else { :unsent }
  expect run_command("settle work {at + 1} --as {fate.name}").exit_code == 0
  @letters[at].fate = fate
}

fn Desk.check_rebookings(self, output: Str) {
  rebookings = @world.rebookings()
  expect output.starts_with(rebookings)
  expect ["To: ", "Dry run: ", "Sent "].any(start => output[rebookings.size..].starts_with(start))
}

fn Desk.check_dry_run(self) {
  result = run_command(dry)
  expect result.exit_code == 0
  @check_rebookings(result.stdout)
  expect result.stdout.lines().filter(line => line.starts_with("To: ")).join("\n")
    == @due().map(letter => "To: Owner <{letter.to}>").join("\n")

  (found, expected) = (result.stderr.lines(), @warnings())
  expect found.size == expected.size
  for at, warning in expected { expect found[at].starts_with("delay-notifier: {warning}") }
}

fn random_relay(edit rng: random.Rng) -> Relay {
  if rng.below(2) == 0 { :working } else { Relay.all[rng.below(Relay.all.size)] }
}

fn send(relay: Relay) -> CommandResult {
  set_peer("smtp", response_of(relay), optional: true)
  notify()
}

fn Desk.check_run(edit self, relay: Relay) {
  start = scenarios.checkpoint()
  result = send(relay)
  @check_rebookings(result.stdout)
  @note_findings()

  due = @due()
  tried = due.first_items(if relay.ends_run { 1 } else { due.size })
  taken = if relay.takes_mail { tried } else { [] }
  expect start.outgoing_calls("MAIL").map(facts_in) == taken.map(letter => @facts_for(letter))

  for letter in tried { @letters.push(Letter { ..letter, fate: relay.fate }) }
  is_everyone_told = @due().is_empty() and @letters.all(letter => letter.fate is not :in_doubt)
  expect result.exit_code == if is_everyone_told { 0 } else { 1 }
}

test "each morning's mail is that of a plain model" (world_seed: u64, seed: u64) with scenarios {
  world = random_world(world_seed)
  with_folder(world.files(), () => {
    var rng = random.new(seed), desk = Desk { world, delay_rows: world.files().delays }
    for _ in 0..morning_count {
      desk.take_reports(edit rng)
      if rng.below(3) == 0 { desk.change_plans(edit rng) }
      if rng.below(3) == 0 { desk.settle(edit rng) }
      if rng.below(4) == 0 { power_loss() }
      desk.check_dry_run()
      desk.check_run(random_relay(edit rng))
    }

    // Once the relay works, one run tells everyone, and the next has nothing to send.
    for _ in 0..2 { desk.check_run(:working) }
  })
}

fn all_lines(world: World) -> List<Line> {
  world.lines_by_owner((_, _) => true).flat_map(((_, lines)) => lines)
}

// This takes the consignees' side. They know only the first timetable and their mail, and compare
// times as they're written, where "not known yet" sorts last.
test "write-backs never hide a delay, nor make one up" (world_seed: u64, seed: u64) with scenarios {
  world = random_world(world_seed)
  with_folder(world.files(), () => {
    var rng = random.new(seed), desk = Desk { world, delay_rows: world.files().delays }
    for _ in 0..3 {
      desk.take_reports(edit rng)
      _ = send(random_relay(edit rng))
      desk.world.bookings = desk.world.bookings.map(booking => desk.world.written_back(booking))
      write_file("work/consignments.csv", desk.world.files().consignments)
    }

    _ = send(:working)
    var expected = Map.of(all_lines(world), line => (line.name, clock(line.scheduled)))
    var heard_of = Set<Text>()
    for mail in mails() {
      var name = ""
      for line in mail.body.lines() {
        if line.strip_prefix("Consignment ") is some(rest) { name = rest.cut(' ').0 }
        arrival = line.strip_prefix("  Revised arrival:   ") else continue
        if heard_of.add(name) { expect arrival > expected[name] }
        expected[name] = arrival
      }
    }

    for line in all_lines(desk.world) { expect clock(line.revised) <= expected[line.name] }
  })
}
