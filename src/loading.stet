// Builds the network from the text of the coordinator's five CSV files.
import csv
import smtp
import ./delays { DelaySheet }
import ./network { BookingError, Consignee, Network }
import ./sheets { Name, bad_row, each_row, find_leg, read_minutes }
import ./times { LocalTime }
import ./timetable { Hub, Leg, Route, Timetable }

pub data Files { hubs: Text, legs: Text, consignees: Text, consignments: Text, delays: Text }

data HubRow is csv.Csv { hub: Name, min_transfer_minutes: Int }

data LegRow is csv.Csv {
  leg: Name,
  route: Name,
  from: Name,
  to: Name,
  departs: Text,
  arrives: Text,
}

data ConsigneeRow is csv.Csv { consignee: Name, name: Name, email: Name }
data ConsignmentRow is csv.Csv { consignment: Name, consignee: Name, legs: Name }

fn read_time(column: Str, text: Str) -> LocalTime {
  times.parse(text) else fail bad_row("{column}: expected a time such as 2027-01-07 08:30+01:00")
}

fn read_hubs(text: Str) -> Map<Text, Hub> {
  var hubs = Map<Text, Hub>()
  each_row<HubRow>("hubs.csv", text, row => {
    if hubs.has(row.hub) { fail bad_row("hub {row.hub} is listed twice") }
    hubs[row.hub] = Hub { name: row.hub, min_transfer: read_minutes(row.min_transfer_minutes) }
  })

  hubs
}

fn read_leg(row: LegRow, hubs: Map<Text, Hub>) -> Leg {
  if row.leg.has(' ') { fail bad_row("a leg's name can't have a space") }
  from = hubs.get(row.from) else fail bad_row("hub {row.from} isn't in hubs.csv")
  to = hubs.get(row.to) else fail bad_row("hub {row.to} isn't in hubs.csv")
  departs = read_time("departs", row.departs)
  arrives = read_time("arrives", row.arrives)
  if arrives.minute <= departs.minute {
    fail bad_row("leg {row.leg} has to arrive after it departs")
  }

  Leg {
    name: row.leg,
    route: Route { name: row.route, from, to },
    departs: departs.minute,
    arrives: arrives.minute,
    arrival_offset: arrives.offset,
  }
}

fn read_timetable(text: Str, hubs: Map<Text, Hub>) -> Timetable {
  var timetable = Timetable.new()
  each_row<LegRow>("legs.csv", text, row => {
    _ = timetable.add_leg(read_leg(row, hubs)) else fail bad_row("leg {row.leg} is listed twice")
  })

  timetable
}

fn add_consignee(edit network: Network, row: ConsigneeRow) {
  address = smtp.Address.parse(row.email) else fail bad_row("{row.email} isn't an email address")
  consignee = Consignee { code: row.consignee, mailbox: smtp.Mailbox { name: row.name, address } }
  _ = network.add_consignee(consignee)
    else fail bad_row("consignee {row.consignee} is listed twice")
}

fn add_consignment(edit network: Network, row: ConsignmentRow) {
  owner = network.consignees.find(row.consignee)
    else fail bad_row("consignee {row.consignee} isn't in consignees.csv")
  legs = row.legs.words().map(name => find_leg(network, name))

  _ = network.book(row.consignment, owner, legs) catch BookingError(problem) {
    fail bad_row(match problem {
      :name_taken => "consignment {row.consignment} is listed twice"
      :no_legs => "a consignment needs a leg"
      :different_hubs(inbound, onward) => "{onward} doesn't start where {inbound} ends"
      :too_tight(inbound, onward) => "even on time, {inbound} arrives too late for {onward}"
    })
  }
}

fn add_consignments(edit network: Network, text: Str) {
  each_row<ConsignmentRow>("consignments.csv", text, row => add_consignment(edit network, row))
}

// Stops at the first mistake, in the order that the files are taken here.
pub fn load(files: Files) -> Network {
  var network = Network.new(read_timetable(files.legs, read_hubs(files.hubs)))
  each_row<ConsigneeRow>(
    "consignees.csv",
    files.consignees,
    row => add_consignee(edit network, row),
  )

  // A booking isn't blamed until the reports that may excuse it have all been added.
  delays = DelaySheet.open(files.delays)
  if delays.may_excuse_bookings() {
    delays.add_to(edit network)
    add_consignments(edit network, files.consignments)
  } else {
    add_consignments(edit network, files.consignments)
    delays.add_to(edit network)
  }

  network
}
