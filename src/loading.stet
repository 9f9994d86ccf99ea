// Builds the network from the text of the coordinator's five CSV files.
import csv
import idmap { Id }
import smtp
import ./network { BookingError, Consignee, Network }
import ./times { Delay, LocalTime, Minutes }
import ./timetable { Hub, Leg, Report, ReportError, Route, Timetable }

pub data Files { hubs: Text, legs: Text, consignees: Text, consignments: Text, delays: Text }

pub data BadInput { file: Text, line: Int, reason: Text }

BadInput is Shown {
  fn text(self) -> Text { "{@file}, line {@line}: {@reason}" }
}

pub fn decode(file: Str, contents: [u8]) -> Text {
  if contents.find_invalid_utf8() is some(at) {
    line = contents[..at].count(byte => byte == '\n') + 1
    fail BadInput { file, line, reason: "the text isn't UTF-8" }
  }

  contents.utf8() else panic("it has no invalid byte")
}

// Names go into messages, where a line break or an escape code could pass for the sender's words.
type Name = Text
  where not it.is_empty(), "can't be blank",
    it.chars.all(char => not char.is_unsafe_to_print()), "can't have a control character"

data HubRow is csv.Csv { hub: Name, min_transfer_minutes: Int }

data LegRow is csv.Csv {
  leg: Name,
  route: Name,
  from: Name,
  to: Name,
  departs: Text,
  arrives: Text,
}

data ConsigneeRow is csv.Csv { consignee: Name, name: Name, email: Name }
data ConsignmentRow is csv.Csv { consignment: Name, consignee: Name, legs: Name }
data DelayRow is csv.Csv { leg: Name, minutes_late: Int?, leaves_late: Int? }

// A row of delays.csv whose `minutes_late` is "cancelled".
data CancellationRow is csv.Csv { leg: Name, leaves_late: Int? }

// This is the only column that a file may lack.
const hold_column = "leaves_late"

const cell_options = csv.RecordOptions { trim_cells: true, allow_missing: [hold_column] }

type BadRow { reason: Text }

fn bad_row(reason: Str) -> BadRow { BadRow { reason } }

// Passes `handle` the reader at each row that isn't blank.
fn each_raw_row(
  file: Str,
  text: Str,
  columns: [Text],
  handle: fn(csv.Reader) fails BadRow | csv.RecordError,
) {
  var line = 1
  {
    var reader = csv.named_reader(text, ',')
    reader.rename_columns(name => name.trim())

    // Without this, a file of one row and no header would pass for an empty one.
    for column in columns {
      if column != hold_column and not reader.names.has(column) {
        fail bad_row("there's no column called {column}")
      }
    }

    while reader.next() {
      line = reader.line
      if reader.row.all(cell => cell.is_blank()) { continue }
      handle(reader)
    }
  } catch e {
    fail match e {
      BadRow(row) => BadInput { file, line, reason: row.reason }
      csv.RecordError(cell) => BadInput { file, line, reason: "{cell.column}: {cell.message}" }
      csv.ParseError(syntax) => BadInput {
        file,
        line: syntax.line,
        reason: "{syntax.kind.message()}",
      }
    }
  }
}

fn each_row<Row: csv.Csv + Owned>(file: Str, text: Str, handle: fn(Row) fails BadRow) {
  each_raw_row(file, text, csv.column_names<Row>(), row => handle(row.decode<Row>(cell_options)))
}

fn read_delay(count: Int) -> Delay {
  Delay.of(count) else fail bad_row("{count} minutes is longer than the calendar")
}

fn read_minutes(count: Int) -> Minutes {
  if count < 0 { fail bad_row("minutes can't be negative") }
  read_delay(count)
}

fn read_time(column: Str, text: Str) -> LocalTime {
  times.parse(text) else fail bad_row("{column}: expected a time such as 2027-01-07 08:30+01:00")
}

fn read_hubs(text: Str) -> Map<Text, Hub> {
  var hubs = Map<Text, Hub>()
  each_row<HubRow>("hubs.csv", text, row => {
    if hubs.has(row.hub) { fail bad_row("hub {row.hub} is listed twice") }
    hubs[row.hub] = Hub { name: row.hub, min_transfer: read_minutes(row.min_transfer_minutes) }
  })

  hubs
}

fn read_leg(row: LegRow, hubs: Map<Text, Hub>) -> Leg {
  if row.leg.has(' ') { fail bad_row("a leg's name can't have a space") }
  from = hubs.get(row.from) else fail bad_row("hub {row.from} isn't in hubs.csv")
  to = hubs.get(row.to) else fail bad_row("hub {row.to} isn't in hubs.csv")
  departs = read_time("departs", row.departs)
  arrives = read_time("arrives", row.arrives)
  if arrives.minute <= departs.minute {
    fail bad_row("leg {row.leg} has to arrive after it departs")
  }

  Leg {
    name: row.leg,
    route: Route { name: row.route, from, to },
    departs: departs.minute,
    arrives: arrives.minute,
    arrival_offset: arrives.offset,
  }
}

fn read_timetable(text: Str, hubs: Map<Text, Hub>) -> Timetable {
  var timetable = Timetable.new()
  each_row<LegRow>("legs.csv", text, row => {
    _ = timetable.add_leg(read_leg(row, hubs)) else fail bad_row("leg {row.leg} is listed twice")
  })

  timetable
}

fn add_consignee(edit network: Network, row: ConsigneeRow) {
  address = smtp.Address.parse(row.email) else fail bad_row("{row.email} isn't an email address")
  consignee = Consignee { code: row.consignee, mailbox: smtp.Mailbox { name: row.name, address } }
  _ = network.add_consignee(consignee)
    else fail bad_row("consignee {row.consignee} is listed twice")
}

fn find_leg(network: Network, name: Str) -> Id<Leg> {
  network.timetable.legs.find(name) else fail bad_row("leg {name} isn't in legs.csv")
}

fn add_consignment(edit network: Network, row: ConsignmentRow) {
  owner = network.consignees.find(row.consignee)
    else fail bad_row("consignee {row.consignee} isn't in consignees.csv")
  legs = row.legs.words().map(name => find_leg(network, name))

  _ = network.book(row.consignment, owner, legs) catch BookingError(problem) {
    fail bad_row(match problem {
      :name_taken => "consignment {row.consignment} is listed twice"
      :no_legs => "a consignment needs a leg"
      :different_hubs(inbound, onward) => "{onward} doesn't start where {inbound} ends"
      :too_tight(inbound, onward) => "even on time, {inbound} arrives too late for {onward}"
    })
  }
}

fn add_report(edit network: Network, leg: Id<Leg>, report: Report) {
  network.add_report(leg, report) catch ReportError(problem) {
    name = network.timetable.legs.at(leg).name
    fail bad_row(match problem {
      :past_calendar => "leg {name} would arrive after the end of the calendar"
      :arrives_too_soon => "leg {name} has to arrive after it really leaves"
    })
  }
}

fn add_delay(edit network: Network, row: DelayRow) {
  delay = (row.minutes_late else row.leaves_late)
    else fail bad_row("minutes_late: is empty, but must be a whole number")
  leg = find_leg(network, row.leg)
  hold = row.leaves_late else 0
  if hold < 0 { fail bad_row("minutes can't be negative in leaves_late") }
  report = Report { hold: read_minutes(hold), delay: read_delay(delay) }

  // A late arrival doesn't show whether the leg is still held.
  previous_hold = network.timetable.legs.at(leg).report.hold
  if previous_hold > 0 and delay > 0 and row.leaves_late is none {
    minutes = previous_hold.with_noun("minute", "minutes")
    fail bad_row("leg {row.leg} is held for {minutes}, so repeat the hold or put 0 in leaves_late")
  }

  add_report(edit network, leg, report)
}

fn add_cancellation(edit network: Network, row: CancellationRow) {
  if row.leaves_late is not none { fail bad_row("a cancelled leg can't have a leaves_late") }
  add_report(edit network, find_leg(network, row.leg), Report { is_cancelled: true })
}

// A header that can't be read has no columns here, and `add_delays` reports it.
fn columns_of(text: Str) -> List<Text> {
  reader = csv.named_reader(text, ',') catch _ { return [] }
  reader.names.map(name => name.trim())
}

// Extra columns are ignored, so a misspelt column of holds would lose them all.
fn check_hold_column(delays: Str) {
  columns = columns_of(delays)
  if columns.has(hold_column) { return }

  if columns.first_where(name => name.lower_ascii().starts_with("leave")) is some(name) {
    reason = "there's a column called {name}, but none called {hold_column}"
    fail BadInput { file: "delays.csv", line: 1, reason }
  }
}

// If the holds are the last column, this adds a blank one to each row that stops short of it.
fn with_blank_holds(text: Str) -> Text {
  columns = columns_of(text)
  if columns.last() != hold_column { return text }

  var reader = csv.reader(text, ','), lines: List<Text> = text.lines().map(line => "{line}")

  // It stops at a row that can't be read, which `add_delays` reports in its turn.
  while reader.next() catch _ { false } {
    if reader.row.size == columns.size - 1 {
      last_line = reader.line + reader.row.sum(cell => cell.count("\n"))
      lines[last_line - 1].add(",")
    }
  }

  lines.join("\n")
}

fn add_delays(edit network: Network, text: Str) {
  each_raw_row("delays.csv", with_blank_holds(text), csv.column_names<DelayRow>(), row => {
    if row.get("minutes_late") is some(cell) and cell.trim().equals_no_case_ascii("cancelled") {
      add_cancellation(edit network, row.decode<CancellationRow>(cell_options))
    } else {
      add_delay(edit network, row.decode<DelayRow>(cell_options))
    }
  })
}

// Holds and early arrivals decide which bookings are accepted. This looks for either in a
// delays.csv that has a mistake, as far as its rows can be told apart.
fn may_excuse_bookings(delays: Str) -> Bool {
  columns = columns_of(delays)
  if columns.has(hold_column) { return true }

  at = columns.find("minutes_late") else return false
  var reader = csv.reader(delays, ',')
  while reader.next() catch _ { false } {
    if reader.row.get(at) is some(cell) and cell.trim().to_float() is some(delay) and delay < 0.0 {
      return true
    }
  }

  false
}

fn add_consignments(edit network: Network, text: Str) {
  each_row<ConsignmentRow>("consignments.csv", text, row => add_consignment(edit network, row))
}

pub fn load(files: Files) -> Network {
  var network = Network.new(read_timetable(files.legs, read_hubs(files.hubs)))
  each_row<ConsigneeRow>(
    "consignees.csv",
    files.consignees,
    row => add_consignee(edit network, row),
  )

  check_hold_column(files.delays)
  add_delays(edit network, files.delays) catch mistake {
    // A booking's mistake is reported first, unless a report that wasn't added may excuse it.
    if not may_excuse_bookings(files.delays) { add_consignments(edit network, files.consignments) }
    fail mistake
  }

  add_consignments(edit network, files.consignments)
  network
}
