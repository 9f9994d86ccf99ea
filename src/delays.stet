// Reads the carriers' reports from delays.csv.
//
// The first mistake stops the run. The header is checked in `read_header`. Each row is then checked
// for its length in `each_row`, cell by cell in `read_row`, and for what it says in `add_row`.
import csv
import idmap { Id }
import ./network { Network }
import ./sheets { BadInput, BadRow, Name, bad_row, find_leg, read_delay, read_minutes }
import ./timetable { Leg, Report, ReportError }

const file = "delays.csv"

// This is the only column that a file may lack.
const hold_column = "leaves_late"

// The file, with its header read.
pub type DelaySheet {
  text: Text,
  columns: List<Text> = [],      // empty if the header can't be read at all
  bad_header: BadInput? = none,  // This waits for `add_to`, as a booking's mistake may come first.
  last_short_line: Int? = none,  // If this is set, no row after that line may be short.
}

pub fn DelaySheet.open(text: Str) -> DelaySheet {
  var sheet = DelaySheet { text }
  sheet.read_header()
  if sheet.has_holds_last() { sheet.pass_over_strays() }
  sheet
}

fn DelaySheet.read_header(edit self) {
  @bad_header = {
    var reader = csv.named_reader(@text, ',')
    @columns = reader.names.map(name => name.trim())
    check_hold_column(@columns)
    sheets.check_header(edit reader, ["leg", "minutes_late"])
    none
  } catch e {
    match e {
      BadRow(header) => BadInput { file, line: 1, reason: header.reason }
      csv.ParseError(syntax) => sheets.bad_syntax(file, syntax)
    }
  }
}

fn DelaySheet.has_holds_last(self) -> Bool { @columns.last() == hold_column }

// A file with the holds last may have a second byte-order mark, or an extra CR before any line
// break but its last. No row may be short from that CR on. This leaves any other file alone.
fn DelaySheet.pass_over_strays(edit self) {
  if not @text.starts_with("\u{feff}\u{feff}") and not @text.contains("\r\r\n") { return }

  var reader = csv.reader(@text, ',')
  while reader.next() catch _ { false } { @last_short_line = reader.line }
  @text = @text.lines().join("\n")
  @read_header()
}

fn looks_like_holds(column: Str) -> Bool { column.lower_ascii().starts_with("leave") }

// Extra columns are ignored, so a misspelt column of holds would lose them all.
fn check_hold_column(columns: [Text]) {
  if columns.has(hold_column) { return }

  if columns.first_where(name => looks_like_holds(name)) is some(name) {
    fail bad_row("there's a column called {name}, but none called {hold_column}")
  }
}

// Holds and early arrivals decide which bookings are accepted. This looks ahead for either, even
// past a mistake, as far as the rows can be told apart.
pub fn DelaySheet.may_excuse_bookings(self) -> Bool {
  if @columns.any(name => looks_like_holds(name)) { return true }

  at = @columns.find("minutes_late") else return false
  var reader = csv.reader(@text, ',')
  while reader.next() catch _ { false } {
    if reader.row.get(at) is some(cell) and read_lateness(cell).is_early() { return true }
  }

  false
}

pub fn DelaySheet.add_to(self, edit network: Network) {
  if @bad_header is some(mistake) { fail mistake }
  @each_row(cells => add_row(edit network, read_row(@columns, cells)))
}

// A row has a cell for each column, but may stop short of the holds if they come last.
fn DelaySheet.fewest_cells(self, line: Int) -> Int {
  may_stop_short = @has_holds_last() and line <= (@last_short_line else line)
  if may_stop_short { @columns.size - 1 } else { @columns.size }
}

// Passes `handle` the cells of each row that isn't blank. It reads them by position, since csv's
// reader of named columns refuses a short row.
fn DelaySheet.each_row(self, handle: fn([Text]) fails BadRow) {
  var reader = csv.reader(@text, ',')
  reader.max_cells = @columns.size
  {
    _header = reader.next()
    while reader.next() {
      if reader.row.size < @fewest_cells(reader.line) {
        fail csv.ParseError { line: reader.line, kind: :wrong_cell_count }
      }

      if not sheets.is_blank_row(reader.row) { handle(reader.row) }
    }
  } catch e {
    fail match e {
      BadRow(row) => BadInput { file, line: reader.line, reason: row.reason }
      csv.ParseError(syntax) => sheets.bad_syntax(file, syntax)
    }
  }
}

// What a cell of minutes holds.
type Lateness = blank | cancelled | minutes(Int) | not_whole(is_negative: Bool)

data Row { leg: Text = "", minutes_late: Lateness = :blank, leaves_late: Int? = none }

const padding = ascii_set(" \t")

fn read_lateness(cell: Str) -> Lateness {
  text = cell.trim_chars(padding)
  if text.is_empty() { return :blank }
  if text.trim().equals_no_case_ascii("cancelled") { return :cancelled }
  if sheets.whole_number(text) is some(count) { return :minutes(count) }
  :not_whole(text.trim().to_float() is some(number) and number < 0.0)
}

fn Lateness.is_early(self) -> Bool {
  match self {
    :minutes(count) => count < 0
    :not_whole(is_negative) => is_negative
    :blank | :cancelled => false
  }
}

fn read_leg_name(cell: Str) -> Name {
  name = cell.trim_chars(padding)
  if name.is_empty() { fail bad_row("leg: can't be blank") }
  Name.of(name) else fail bad_row("leg: can't have a control character")
}

fn read_row(columns: [Text], cells: [Text]) -> Row {
  var row = Row {}
  for at, cell in cells {
    match columns[at] {
      "leg" => row.leg = read_leg_name(cell)
      "minutes_late" => row.minutes_late = match read_lateness(cell) {
        :not_whole(_) => fail bad_row("minutes_late: must be a whole number")
        lateness => lateness
      }
      "leaves_late" => row.leaves_late = match read_lateness(cell) {
        :blank => none
        :minutes(count) => count
        :cancelled | :not_whole(_) => fail bad_row("leaves_late: must be a whole number")
      }
      else => {}
    }
  }

  row
}

// A row cancels its leg, or gives how late it arrives, how late it leaves, or both.
fn add_row(edit network: Network, row: Row) {
  match (row.minutes_late, row.leaves_late) {
    (:cancelled, none) => add_report(edit network, find_leg(network, row.leg), :cancelled)
    (:cancelled, some(_)) => fail bad_row("a cancelled leg can't have a leaves_late")
    (:minutes(delay), hold) => add_delay(edit network, row.leg, delay, hold)
    (:blank, some(hold)) => add_delay(edit network, row.leg, hold, hold)
    else => fail bad_row("minutes_late: is empty, but must be a whole number")
  }
}

fn add_delay(edit network: Network, name: Str, delay: Int, hold: Int?) {
  leg = find_leg(network, name)
  if hold is some(minutes) and minutes < 0 {
    fail bad_row("minutes can't be negative in leaves_late")
  }

  report = Report.running(read_minutes(hold else 0), read_delay(delay))

  // A late arrival doesn't show whether the leg is still held.
  previous_hold = network.timetable.legs.at(leg).report.hold()
  if previous_hold > 0 and delay > 0 and hold is none {
    minutes = previous_hold.with_noun("minute", "minutes")
    fail bad_row("leg {name} is held for {minutes}, so repeat the hold or put 0 in leaves_late")
  }

  add_report(edit network, leg, report)
}

fn add_report(edit network: Network, leg: Id<Leg>, report: Report) {
  network.add_report(leg, report) catch ReportError(problem) {
    name = network.timetable.legs.at(leg).name
    fail bad_row(match problem {
      :past_calendar => "leg {name} would arrive after the end of the calendar"
      :arrives_too_soon => "leg {name} has to arrive after it really leaves"
    })
  }
}
