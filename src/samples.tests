// Short ways to build a network in a test. Every hub needs 30 minutes for a transfer.
import idmap { Id }
import smtp
import ./history { History }
import ./loading { Files }
import ./network { Consignee, Consignment, Network }
import ./news { due_notices }
import ./notices { Notice }
import ./times { Minute, Minutes }
import ./timetable { Hub, Leg, Report, Route, Timetable }

// A route's name gives its hubs, so "AB" and "AB express" both run from A to B.
pub fn route(name: Str) -> Route {
  from = Hub { name: name[0..1], min_transfer: 30 }
  Route { name, from, to: Hub { name: name[1..2], min_transfer: 30 } }
}

pub fn leg(name: Str, route_name: Str, departs: Minute, arrives: Minute) -> Leg {
  Leg { name, route: route(route_name), departs, arrives, arrival_offset: 0 }
}

pub fn network_of(legs: [Leg]) -> Network {
  var timetable = Timetable.new()
  for each_leg in legs { expect timetable.add_leg(each_leg) is not none }
  Network.new(timetable)
}

// Three departures each from A to B, from B to C and from C to D.
pub fn corridor() -> Network {
  network_of([
    leg("ab1", "AB", 0, 100),
    leg("ab2", "AB", 200, 300),
    leg("ab3", "AB", 400, 500),
    leg("bc1", "BC", 150, 250),
    leg("bc2", "BC", 350, 450),
    leg("bc3", "BC", 550, 650),
    leg("cd1", "CD", 280, 380),
    leg("cd2", "CD", 480, 580),
    leg("cd3", "CD", 680, 780),
  ])
}

pub fn mailbox(name: Str) -> smtp.Mailbox {
  smtp.Mailbox { name, address: smtp.Address.parse("{name}@example.com") else panic("it's valid") }
}

fn leg_id(network: Network, name: Str) -> Id<Leg> {
  network.timetable.legs.find(name) else panic("the test names one of its legs")
}

// Adds the consignee too, if it's new. `legs` has their names, with spaces between them.
pub fn book(edit network: Network, name: Str, owner: Str, legs: Str) -> Id<Consignment> {
  _ = network.add_consignee(Consignee { code: owner, mailbox: mailbox(owner) })
  owner_id = network.consignees.find(owner) else panic("it was just added")
  network.book(name, owner_id, legs.words().map(word => leg_id(network, word)))
}

pub fn report(edit network: Network, name: Str, said: Report) {
  network.add_report(leg_id(network, name), said)
}

pub fn delay(edit network: Network, name: Str, minutes: Minutes) {
  report(edit network, name, late(minutes))
}

pub fn late(minutes: Minutes) -> Report { :running(0, minutes) }

pub fn early(minutes: Minutes) -> Report { :running(0, -minutes) }

// The leg leaves late, and arrives as late.
pub fn held(minutes: Minutes) -> Report { :running(minutes, minutes) }

pub const cancelled = Report.cancelled

// The notices that are due if nobody has been told anything yet.
pub fn first_notices(network: Network) -> List<Notice> { due_notices(History.new(), network) }

pub const holds_header = "leg,minutes_late,leaves_late\n"

// The files in example/.
pub fn example_files() -> Files {
  Files {
    hubs: example_hubs.utf8_lossy(),
    legs: example_legs.utf8_lossy(),
    consignees: example_consignees.utf8_lossy(),
    consignments: example_consignments.utf8_lossy(),
    delays: example_delays.utf8_lossy(),
  }
}

const example_hubs: [u8] = embed "../example/hubs.csv"
const example_legs: [u8] = embed "../example/legs.csv"
const example_consignees: [u8] = embed "../example/consignees.csv"
const example_consignments: [u8] = embed "../example/consignments.csv"
const example_delays: [u8] = embed "../example/delays.csv"
