// What the five CSV files share: headers, rows, common cells, and mistakes with their lines.
import csv
import idmap { Id }
import ./network { Network }
import ./times { Delay, Minutes }
import ./timetable { Leg }

pub data BadInput { file: Text, line: Int, reason: Text }

BadInput is Shown {
  fn text(self) -> Text { "{@file}, line {@line}: {@reason}" }
}

pub fn decode(file: Str, contents: [u8]) -> Text {
  if contents.find_invalid_utf8() is some(at) {
    line = contents[..at].count(byte => byte == '\n') + 1
    fail BadInput { file, line, reason: "the text isn't UTF-8" }
  }

  contents.utf8() else panic("it has no invalid byte")
}

// Names go into messages, where a line break or an escape code could pass for the sender's words.
pub type Name = Text
  where not it.is_empty(), "can't be blank",
    it.chars.all(char => not char.is_unsafe_to_print()), "can't have a control character"

// A mistake whose file and line are still to be added.
pub data BadRow { reason: Text }

pub fn bad_row(reason: Str) -> BadRow { BadRow { reason } }

pub fn bad_syntax(file: Str, error: csv.ParseError) -> BadInput {
  // The only limit on a row's cells is the number of columns.
  kind: csv.ErrorKind = if error.kind is :too_many_cells { :wrong_cell_count } else { error.kind }
  BadInput { file, line: error.line, reason: "{kind.message()}" }
}

// Trims the columns' names. Without this check, a file of one row and no header would pass for an
// empty one.
pub fn check_header(edit reader: csv.Reader, required: [Text]) {
  reader.rename_columns(name => name.trim())
  for column in required {
    if not reader.names.has(column) { fail bad_row("there's no column called {column}") }
  }
}

pub fn is_blank_row(cells: [Text]) -> Bool { cells.all(cell => cell.is_blank()) }

pub fn each_row<Row: csv.Csv + Owned>(file: Str, text: Str, handle: fn(Row) fails BadRow) {
  var line = 1
  {
    var reader = csv.named_reader(text, ',')
    check_header(edit reader, csv.column_names<Row>())
    while reader.next() {
      line = reader.line
      if is_blank_row(reader.row) { continue }
      handle(reader.decode<Row>(csv.RecordOptions { trim_cells: true }))
    }
  } catch e {
    fail match e {
      BadRow(row) => BadInput { file, line, reason: row.reason }
      csv.RecordError(cell) => BadInput { file, line, reason: "{cell.column}: {cell.message}" }
      csv.ParseError(syntax) => bad_syntax(file, syntax)
    }
  }
}

data WholeNumber is csv.Csv { value: Int }

// Reads a lone cell as csv reads an Int in a record, so 100.0 and 1e+02 are whole too.
pub fn whole_number(cell: Str) -> Int? {
  // The usual spellings don't need a reader of their own, which is slow. Longer ones are left to
  // csv, which refuses 1.000 as ambiguous, and a number with decimals that may have been rounded.
  (digits, decimals) = cell.cut('.')
  is_plain = digits.size <= 15 and (decimals else "0") is "0" | "00"
  if is_plain and digits.to_int() is some(number) { return number }

  var reader = csv.reader(cell, ',')
  {
    // A cell with a quote or a comma of its own mustn't be taken apart again.
    is_intact = reader.next() and reader.row is [only] and only == cell
    if is_intact { reader.decode<WholeNumber>().value } else { none }
  } catch _ {
    none
  }
}

pub fn read_delay(count: Int) -> Delay {
  Delay.of(count) else fail bad_row("{count} minutes is longer than the calendar")
}

pub fn read_minutes(count: Int) -> Minutes {
  if count < 0 { fail bad_row("minutes can't be negative") }
  read_delay(count)
}

pub fn find_leg(network: Network, name: Str) -> Id<Leg> {
  network.timetable.legs.find(name) else fail bad_row("leg {name} isn't in legs.csv")
}
