import ./samples { cancelled, early, example_files, held, holds_header, late }
import ./timetable { Report, on_time }

type Sheet = hubs | legs | consignees | consignments | delays

fn Files.sheet(self, sheet: Sheet) -> edit Text {
  match sheet {
    :hubs => @hubs
    :legs => @legs
    :consignees => @consignees
    :consignments => @consignments
    :delays => @delays
  }
}

fn complaint(files: Files) -> Text {
  _ = load(files) catch e { return "{e}" }
  "none"
}

// Returns what's wrong with the example once this row is added to it.
fn complaint_with(sheet: Sheet, row: Str) -> Text {
  var files = example_files()
  files.sheet(sheet).add(row)
  complaint(files)
}

fn report_of_ferry(delays: Str) -> Report {
  network = load(Files { ..example_files(), delays })
  network.timetable.legs.at(find_leg(network, "V7")).report
}

fn delay_of_ferry(delays: Str) -> Int { report_of_ferry(delays).delay() }

test "a later report for a leg replaces an earlier one" {
  expect delay_of_ferry("leg,minutes_late\n") == 0
  expect delay_of_ferry("leg,minutes_late\nV7,90\nV7,15\n") == 15
}

test "a blank hold is none, and a blank delay is as long as the hold" {
  expect report_of_ferry(holds_header + "V7,90,\n") == late(90)
  expect report_of_ferry(holds_header + "V7, ,240\n") == held(240)
  expect report_of_ferry(holds_header + "V7,,0\n") == on_time
  expect report_of_ferry(holds_header + "V7,0,479\n") == :running(479, 0)
  expect report_of_ferry(" leaves_late,leg,minutes_late\n30,V7,31\n") == :running(30, 31)
}

test "a leg may arrive early, with a hold or without, until a later report" {
  expect report_of_ferry("leg,minutes_late\nV7,90\nV7,-479\n") == early(479)
  expect report_of_ferry(holds_header + "V7,-449,30\n") == :running(30, -449)
  expect report_of_ferry(holds_header + "V7,-45\nV7,,30\n") == held(30)
}

test "a later report withdraws a hold" {
  expect report_of_ferry(holds_header + "V7,,240\nV7,0,\n") == on_time
}

// Rows of delays.csv, and the hold that each shows. A late arrival alone says nothing of a hold.
table Said      | cells: Str   | hold: Int? {
  held          | ",240"       | 240
  barely_held   | "250,1"      | 1
  released      | "250,0"      | 0
  punctual      | "0,"         | 0
  ahead         | "-1"         | 0
  not_running   | "cancelled," | 0
  barely_late   | "1, "        | none
  late_and_bare | "250"        | none
}

test "a hold ends only by a row that shows it" (rows: List<(Bool, Said)>) {
  var files = Files { ..example_files(), delays: holds_header }, holds = Map<Text, Int>()
  for at, (is_ferry, row) in rows.first_items(8) {
    leg = if is_ferry { "V7" } else { "R7a" }
    files.delays.add("{leg},{row.cells}\n")
    if row.hold is none and holds.get(leg) is some(hold) and hold > 0 {
      expect complaint(files).starts_with("delays.csv, line {at + 2}: leg {leg} is held")
      return
    }

    holds[leg] = row.hold else 0
    network = load(files)
    for name, hold in holds {
      expect network.timetable.legs.at(find_leg(network, name)).report.hold() == hold
    }
  }
}

test "a row may stop short of the holds, if they're the last column" {
  earlier = each("V7,,240\n", "V7,cancelled\r\n\r\n", "V7,5\n\n")
  expect report_of_ferry(holds_header + earlier + each("V7,0", "V7,0\n", "V7,0\r\n")) == on_time
  expect report_of_ferry(
    "\u{feff}leg,minutes_late,note,leaves_late\nV7,5,\"fog\n\nand ice\"\nV7,90,\"\r\n\"\n"
  ) == late(90)
}

test "no other row may be short, and a short one hides no mistake" {
  short = "a row has a different number of cells than the header"
  for (delays, reason) in [
    ("leg,minutes_late,leaves_late\nV7,5\nV7\n", short),
    ("leg,leaves_late,minutes_late\nV7,5,5\nV7,5\n", short),
    ("leg,minutes_late,note\nV7,5,fog\nV7,5\n", short),
    ("leg,minutes_late,leaves_late\n\nV9,5\nV7,\"\n", "leg V9 isn't in legs.csv"),
  ] {
    expect complaint(Files { ..example_files(), delays }) == "delays.csv, line 3: {reason}"
  }
}

test "a leg is cancelled in capitals or not, until a later report" {
  row = "V7,{each("cancelled", " CANCELLED ", "Cancelled")}"
  expect report_of_ferry("leg,minutes_late\nV7,90\n{row}\n") == cancelled
  expect report_of_ferry("{holds_header}V7,,90\n{row}, \n") == cancelled
  expect report_of_ferry("leg,minutes_late\n{row}\nV7,0\n") == on_time
}

test "minutes may be spelled as a spreadsheet writes them" {
  expect delay_of_ferry("leg,minutes_late\nV7,{each("+100", "100.0", "1e+02")}\n") == 100
}

type Mark = zero | five | point | plus | minus | exponent

test "a number in delays.csv is whole just if it would be in hubs.csv" (marks: List<Mark>) {
  cell = marks.first_items(6).map(mark => ["0", "5", ".", "+", "-", "e"][Int(mark)]).join("")
  if cell.is_empty() { return }
  expect complaint_with(:delays, "V7,{cell}").ends_with("must be a whole number")
    == complaint_with(:hubs, "Bern,{cell}").ends_with("must be a whole number")
}

test "a route is its name and both of its hubs" {
  var files = example_files()
  files.legs.add("""
    on,Rhine shuttle,Rotterdam,Basel,2027-01-07 11:00+01:00,2027-01-07 12:00+01:00
    in,Rhine shuttle,Basel,Duisburg,2027-01-07 11:00+01:00,2027-01-07 12:00+01:00
    rival,Rhine barge,Rotterdam,Duisburg,2027-01-07 11:00+01:00,2027-01-07 12:00+01:00
    """)
  network = load(files)
  missed = network.timetable.legs.at(find_leg(network, "R7a"))
  expect network.timetable.next_departure(missed.route, missed.departs + 1)
    == find_leg(network, "R7b")
}

test "a spreadsheet's byte-order mark, padding, extra columns and empty rows are accepted" {
  expect delay_of_ferry("\u{feff}note, minutes_late, leg\r\nfog, 90, V7\r\n,,\r\n") == 90
}

test "a file needs its header" {
  expect complaint(Files { ..example_files(), delays: each("V7,90\n", "") })
    == "delays.csv, line 1: there's no column called leg"
}

test "a bad hub or leg is reported with its line" {
  expect complaint_with(:hubs, "Basel,5") == "hubs.csv, line 6: hub Basel is listed twice"
  expect complaint_with(:hubs, "Bern,-5") == "hubs.csv, line 6: minutes can't be negative"
  for (row, reason) in [
    ("T8,r,Basel,Basel,2027-01-07 10:00Z,2027-01-07 11:00Z", "leg T8 is listed twice"),
    ("T 9,r,Basel,Basel,2027-01-07 10:00Z,2027-01-07 11:00Z", "a leg's name can't have a space"),
    ("T9,r,Basel,Bern,2027-01-07 10:00Z,2027-01-07 11:00Z", "hub Bern isn't in hubs.csv"),
    (
      "T9,r,Basel,Basel,2027-01-07 10:00Z,2027-01-07 11:00+01",
      "leg T9 has to arrive after it departs",
    ),
    (
      "T9,r,Basel,Basel,2027-01-07 10:00,2027-01-07 11:00Z",
      "departs: expected a time such as 2027-01-07 08:30+01:00",
    ),
  ] {
    expect complaint_with(:legs, row) == "legs.csv, line 7: {reason}"
  }
}

test "a bad consignee or consignment is reported with its line" {
  for (row, reason) in [
    ("jura,Jura,a@b.example", "consignee jura is listed twice"),
    ("new,New,nobody", "nobody isn't an email address"),
    ("new,New,jörg@b.example", "jörg@b.example isn't an email address"),
    ("new,\"New\nBcc: x\",a@b.example", "name: can't have a control character"),
  ] {
    expect complaint_with(:consignees, row) == "consignees.csv, line 5: {reason}"
  }

  for (row, reason) in [
    ("C-101,jura,V7", "consignment C-101 is listed twice"),
    ("C-105,nobody,V7", "consignee nobody isn't in consignees.csv"),
    ("C-105,jura, ", "legs: can't be blank"),
    ("C-105,jura,V7 R9", "leg R9 isn't in legs.csv"),
    ("C-105,jura,V7 T7", "T7 doesn't start where V7 ends"),
    ("C-105,jura,R7b T7", "even on time, R7b arrives too late for T7"),
  ] {
    expect complaint_with(:consignments, row) == "consignments.csv, line 6: {reason}"
  }
}

test "a bad delay is reported with its line" {
  for (row, reason) in [
    ("V9,5", "leg V9 isn't in legs.csv"),
    ("V7,-480", "leg V7 has to arrive after it really leaves"),
    ("V7,-5000000000", "leg V7 has to arrive after it really leaves"),
    ("V7,-9223372036854775808", "-9223372036854775808 minutes is longer than the calendar"),
    ("V7,-1.5", "minutes_late: must be a whole number"),
    ("V7,5000000000", "leg V7 would arrive after the end of the calendar"),
    ("V7,9000000000", "9000000000 minutes is longer than the calendar"),
    ("V7,\"5,\"", "minutes_late: must be a whole number"),
    ("V7,\"\"\"5\"\"\"", "minutes_late: must be a whole number"),
    ("V7,9007199254740993.0", "minutes_late: must be a whole number"),
    ("V7,0.000", "minutes_late: must be a whole number"),
    ("V7,soon", "minutes_late: must be a whole number"),
    ("V7,", "minutes_late: is empty, but must be a whole number"),
    ("V7,5,6", "a row has a different number of cells than the header"),
  ] {
    expect complaint_with(:delays, row) == "delays.csv, line 3: {reason}"
  }
}

test "a row's mistakes come in order: its length, its cells from the left, and what they say" {
  for (delays, reason) in [
    (
      "leg,minutes_late\nV7,x,off \"Hook\"",
      "a row has a different number of cells than the header",
    ),
    ("leg,minutes_late\nV7,x,\"fog", "a row has a different number of cells than the header"),
    ("leg,minutes_late\n,x", "leg: can't be blank"),
    ("leg,minutes_late\nV\u{1}7,x", "leg: can't have a control character"),
    ("minutes_late,leg\nx,", "minutes_late: must be a whole number"),
    ("leaves_late,minutes_late,leg\nx,x,", "leaves_late: must be a whole number"),
    ("{holds_header}V9,,", "minutes_late: is empty, but must be a whole number"),
    ("{holds_header}V9,cancelled,-1", "a cancelled leg can't have a leaves_late"),
    ("{holds_header}V9,9000000000,-1", "leg V9 isn't in legs.csv"),
    ("{holds_header}V7,9000000000,-1", "minutes can't be negative in leaves_late"),
  ] {
    expect complaint(Files { ..example_files(), delays }) == "delays.csv, line 2: {reason}"
  }
}

test "a second byte-order mark is passed over only with the holds as the last column" {
  expect report_of_ferry("\u{feff}\u{feff}{holds_header}V7,90\n") == late(90)
  expect complaint(Files { ..example_files(), delays: "\u{feff}\u{feff}leg,minutes_late\n" })
    == "delays.csv, line 1: there's no column called leg"
}

test "a stray CR is passed over only between whole rows, with the holds as the last column" {
  expect report_of_ferry(holds_header + "V7,5\nV7,5,\r\r\nV7,90,\n") == late(90)
  for (delays, reason) in [
    ("leg,minutes_late\n\nV7,5\r\r\nV7,90\n", "a CR isn't followed by an LF"),
    ("{holds_header}\nV7,5,\r\r\n", "a CR isn't followed by an LF"),
    ("{holds_header}V7,5,\r\r\nV7,90\n", "a row has a different number of cells than the header"),
  ] {
    expect complaint(Files { ..example_files(), delays }) == "delays.csv, line 3: {reason}"
  }
}

test "a bad hold is reported with its line, even if a later row replaces it" {
  for (row, reason) in [
    ("V7,,", "minutes_late: is empty, but must be a whole number"),
    ("V7,5,-1", "minutes can't be negative in leaves_late"),
    ("V7,,-1", "minutes can't be negative in leaves_late"),
    ("V7,-10,-10", "minutes can't be negative in leaves_late"),
    ("V7,5,1.5", "leaves_late: must be a whole number"),
    ("V7,cancelled,0", "a cancelled leg can't have a leaves_late"),
    ("V7,cancelled,30", "a cancelled leg can't have a leaves_late"),
    ("V7,,cancelled", "leaves_late: must be a whole number"),
    ("V7,5,485", "leg V7 has to arrive after it really leaves"),
    ("V7,-450,30", "leg V7 has to arrive after it really leaves"),
    ("V7,,5000000000", "leg V7 would arrive after the end of the calendar"),
    ("V7,5000000000,5000000480", "leg V7 would arrive after the end of the calendar"),
  ] {
    expect complaint(Files { ..example_files(), delays: "{holds_header}{row}\nV7,0,\n" })
      == "delays.csv, line 2: {reason}"
  }
}

// R7b arrives at 20:00, the transfer takes an hour, and T7 is due to leave at 15:30.
fn complaint_of_tight_booking(delays: Str) -> Text {
  consignments = "consignment,consignee,legs\nC-101,alpen,V7 R7b T7\n"
  complaint(Files { ..example_files(), consignments, delays })
}

const too_tight = "consignments.csv, line 2: even on time, R7b arrives too late for T7"

test "a tight transfer is accepted if any row held its onward leg for long enough" {
  rows = each("T7,,330\n", "T7,,330\nT7,0,\n", "T7,,5\nT7,,330\nT7,,329\n", "R7b,90,\nT7,0,330\n")
  expect complaint_of_tight_booking(holds_header + rows) == "none"
}

test "any other tight transfer is refused" {
  rows = each("", "T7,,329\n", "T7,,200\nT7,,200\n", "T7,330,\n", "T8,,330\n", "R7b,,330\n")
  expect complaint_of_tight_booking(holds_header + rows) == too_tight
}

test "a cancellation neither refuses a booking nor excuses it" {
  expect complaint_of_tight_booking(holds_header + "T7,,330\nT7,cancelled,\n") == "none"
  expect complaint_of_tight_booking(holds_header + each("T7,cancelled,\n", "R7b,cancelled,\n"))
    == too_tight
}

test "a booking isn't blamed for a hold that couldn't be read" {
  expect complaint_of_tight_booking(holds_header + "V9,5,\nT7,,330\n")
    == "delays.csv, line 2: leg V9 isn't in legs.csv"
}

test "without holds or early arrivals, a booking's mistake is reported before a delay's" {
  delays = each("leg,minutes_late\nV9,5\n", "leg,leg\n", "leg,minutes_late,note\nV-9,-0,-5\n")
  expect complaint_of_tight_booking(delays) == too_tight
}

test "a tight transfer is accepted if an early arrival and a hold add up to enough" {
  rows = each("R7b,-30,\nT7,,300\n", "R7b,-30,\nR7b,-5,\nR7b,cancelled,\nT7,,300\nT7,0,\n")
  expect complaint_of_tight_booking(holds_header + rows) == "none"
}

test "a tight transfer is refused unless its own inbound leg was early enough" {
  rows = each("R7b,-29,\n", "R7b,-20,\nR7b,-20,\n", "V7,-30,\n", "R7a,-30,\n", "T7,-30,\n")
  expect complaint_of_tight_booking("{holds_header}T7,,300\n{rows}") == too_tight
}

test "a booking isn't blamed for an early arrival that comes after a mistake" {
  (row, reason) = each(
    ("V9,5", "leg V9 isn't in legs.csv"),
    ("V7", "a row has a different number of cells than the header"),
  )
  expect complaint_of_tight_booking("leg, minutes_late\n{row}\nR7b,{each(" -30", "-3e+01")}\n")
    == "delays.csv, line 2: {reason}"
}

test "nor is it blamed for an early arrival that's a mistake itself" {
  (row, reason) = each(
    ("R7b,-1.5", "minutes_late: must be a whole number"),
    ("R7b,-30,fog", "a row has a different number of cells than the header"),
  )
  expect complaint_of_tight_booking("leg,minutes_late\n{row}\n") == "delays.csv, line 2: {reason}"
}

// Spells the word with a capital for each bit that's set.
fn in_capitals(word: Str, bits: u8) -> Text {
  List
    .filled_by(word.size, at => {
      letter = word[at..=at]
      if ((bits >> at) & 1) == 1 { letter.upper_ascii() } else { letter.lower_ascii() }
    })
    .join("")
}

type Ending = s_late | spaced | dashed | bare | other(u8)

// The booking needs the hold, so it would be blamed if that were lost.
test "holds are read, or their column is named, however it's spelt" (
  capitals: u8,
  ending: Ending,
  is_first: Bool,
) {
  column = in_capitals("leave", capitals) + match ending {
    :s_late => "s_late"
    :spaced => "s late"
    :dashed => "s-late"
    :bare => ""
    :other(number) => "s_late{number}"
  }

  delays = if is_first {
    "\u{feff} {column} ,leg,minutes_late\n330,T7,330\n"
  } else {
    "leg,note,minutes_late,{column}\nT7,,330,330\n"
  }

  expect complaint_of_tight_booking(delays)
    == if column == "leaves_late" {
      "none"
    } else {
      "delays.csv, line 1: there's a column called {column}, but none called leaves_late"
    }
}

test "any other extra column is ignored" {
  expect report_of_ferry("leg,minutes_late,leaves_late,Leaves_late\nV7,90,30,60\n")
    == :running(30, 90)
  expect report_of_ferry("leg,minutes_late,{each("leav", "left_late", "may leave")}\nV7,90,30\n")
    == late(90)
}

test "a damaged file is loaded or refused, without a panic" (
  sheet: Sheet,
  position: u16,
  insert: Text,
  has_holds: Bool,
) {
  var files = example_files()
  if has_holds {
    files.delays = holds_header + "V7,90\nR7b,-45\nR7a,,240\r\nT7,cancelled,\nT8,\"5\"\n"
  }

  bytes = copy files.sheet(sheet).bytes
  at = Int(position) % bytes.size
  files.sheet(sheet) = concat([bytes[..at], insert, bytes[at + 1..]]).utf8_lossy()
  _ = complaint(files)
}
