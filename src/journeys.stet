// Works out which legs a consignment really takes, once the carriers' reports are known.
import idmap { Id }
import ./network { is_itinerary }
import ./timetable { Leg, Timetable, is_as_soon }

// The goods from `inbound` are at the hub in time for `onward`.
pub spec fn connects(inbound: Leg, onward: Leg) -> Bool {
  inbound.really_arrives() + inbound.route.to.min_transfer <= onward.really_leaves()
}

pub spec fn leg_at(timetable: Timetable, ids: [Id<Leg>], step: Int) -> Leg? {
  id = ids.get(step) else return none
  timetable.legs.get(id)
}

// Goods that came in on `inbound`, or are at their origin if that's none, can be on `leg`.
pub spec fn can_board(inbound: Leg?, leg: Leg) -> Bool {
  leg.report is not :cancelled
    and if inbound is some(arrived) { connects(arrived, leg) } else { true }
}

spec fn can_replace(inbound: Leg?, lost: Leg, leg: Leg) -> Bool {
  leg.route == lost.route and can_board(inbound, leg) and leg.really_leaves() >= lost.departs
}

// The rule for one hub. Goods that came in on `inbound` and were booked on `booked` leave on
// `ride`, or stay at the hub if that's none.
pub spec fn is_right_ride(
  timetable: Timetable,
  inbound: Leg?,
  booked: Id<Leg>,
  ride: Id<Leg>?,
) -> Bool {
  planned = timetable.legs.get(booked) else return false
  if can_board(inbound, planned) { return ride == booked }

  is_allowed = if ride is some(id) {
    timetable.legs.get(id) is some(taken) and can_replace(inbound, planned, taken)
  } else {
    true
  }

  is_allowed and every other_id: Id<Leg> {
    if timetable.legs.get(other_id) is some(other) and can_replace(inbound, planned, other) {
      ride is some(id) and timetable.legs.get(id) is some(taken) and is_as_soon(taken, other)
    }
  }
}

// The goods follow that rule at their origin, and at each hub that they reach.
pub spec fn is_journey(timetable: Timetable, booked: [Id<Leg>], taken: [Id<Leg>]) -> Bool {
  taken.size <= booked.size
    and (every id in taken { timetable.legs.has(id) })
    and every at in 0..min(taken.size + 1, booked.size) {
      is_right_ride(timetable, leg_at(timetable, taken, at - 1), booked[at], taken.get(at))
    }
}

fn next_ride(timetable: Timetable, inbound: Id<Leg>?, booked: Id<Leg>) -> Id<Leg>? {
  require timetable.legs.has(booked), inbound.map(id => timetable.legs.has(id)) else true
  claim is_right_ride(timetable, inbound.map(id => timetable.legs.at(id)), booked, result)

  planned = timetable.legs.at(booked)
  ready_at = inbound.map(id => timetable.legs.at(id).ready_at()) else planned.departs
  if planned.report is not :cancelled and ready_at <= planned.real_departure() { return booked }
  timetable.next_departure(planned.route, max(ready_at, planned.departs))
}

// Returns the leg that's taken in place of each booked one. The list stops short at a hub that has
// no later departure for the goods, so it's empty if they're stranded at their origin.
pub fn rides(timetable: Timetable, booked: [Id<Leg>]) -> List<Id<Leg>> {
  require not booked.is_empty(), booked.all(id => timetable.legs.has(id))
  claim is_journey(timetable, booked, result)

  // Goods are never put on a leg that's cancelled, goes elsewhere or leaves before they can be on
  // it.
  claim every at in 0..result.size {
    ride = timetable.legs.at(result[at])
    planned = timetable.legs.at(booked[at])
    ride.report is not :cancelled
      and ride.route == planned.route
      and if at == 0 {
        ride.really_leaves() >= planned.departs
      } else {
        connects(timetable.legs.at(result[at - 1]), ride)
      }
  }

  // They leave a booked leg only if it's cancelled, or they really miss it.
  claim every at in 0..min(result.size + 1, booked.size) {
    planned = timetable.legs.at(booked[at])
    result.get(at) == booked[at]
      or planned.report is :cancelled
      or (at > 0 and not connects(timetable.legs.at(result[at - 1]), planned))
  }

  // Nothing is rebooked while every leg runs and every connection holds.
  claim if (every id in booked { timetable.legs.at(id).report is not :cancelled })
      and every at in 1..booked.size {
        connects(timetable.legs.at(booked[at - 1]), timetable.legs.at(booked[at]))
      } {
    result == booked
  }

  var taken = List<Id<Leg>>()
  for id in booked {
    taken.push(next_ride(timetable, taken.last(), id) else break)
  }

  taken
}

// If the goods aren't stranded, the legs that they take can be booked, and they then take just
// those.
pub proof fn rebookings_can_be_written_back(
  timetable: Timetable,
  booked: [Id<Leg>],
  taken: [Id<Leg>],
) {
  require is_itinerary(timetable, booked), taken == rides(timetable, booked)
  require taken.size == booked.size

  claim is_itinerary(timetable, taken)
  claim if rides(timetable, taken) returns again { again == taken }
}
