// Short ways to build a network in a test. Every hub needs 30 minutes for a transfer.
import ./times { Minute }
import ./timetable { Hub, Leg, Route }

// A route's name gives its hubs, so "AB" and "AB express" both run from A to B.
pub fn route(name: Str) -> Route {
  from = Hub { name: name[0..1], min_transfer: 30 }
  Route { name, from, to: Hub { name: name[1..2], min_transfer: 30 } }
}

pub fn leg(name: Str, route_name: Str, departs: Minute, arrives: Minute) -> Leg {
  Leg { name, route: route(route_name), departs, arrives, arrival_offset: 0 }
}
