// Works out which legs a consignment really takes, once the delays are known.
import idmap { Id }
import ./network { is_itinerary }
import ./timetable { Leg, Timetable, is_as_soon }

// The goods from `inbound` are at the hub in time for `onward`.
pub spec fn connects(inbound: Leg, onward: Leg) -> Bool {
  inbound.really_arrives() + inbound.route.to.min_transfer <= onward.really_leaves()
}

// The rule for one transfer. Goods that came in on `inbound` and were booked on `booked` leave on
// `ride`, or stay at the hub if that's none.
pub spec fn is_right_ride(
  timetable: Timetable,
  inbound: Leg,
  booked: Id<Leg>,
  ride: Id<Leg>?,
) -> Bool {
  planned = timetable.legs.get(booked) else return false
  if connects(inbound, planned) { return ride == booked }

  is_allowed = if ride is some(id) {
    timetable.legs.get(id) is some(taken)
      and taken.route == planned.route
      and connects(inbound, taken)
  } else {
    true
  }

  is_allowed and every other_id: Id<Leg> {
    if timetable.legs.get(other_id) is some(other)
        and other.route == planned.route
        and connects(inbound, other) {
      ride is some(id) and timetable.legs.get(id) is some(taken) and is_as_soon(taken, other)
    }
  }
}

// The goods start on their first booked leg, and follow that rule at each hub that they reach.
pub spec fn is_journey(timetable: Timetable, booked: [Id<Leg>], taken: [Id<Leg>]) -> Bool {
  1 <= taken.size <= booked.size
    and taken[0] == booked[0]
    and (every id in taken { timetable.legs.has(id) })
    and every at in 1..min(taken.size + 1, booked.size) {
      is_right_ride(timetable, timetable.legs.at(taken[at - 1]), booked[at], taken.get(at))
    }
}

fn onward_ride(timetable: Timetable, inbound: Leg, booked: Id<Leg>) -> Id<Leg>? {
  require timetable.legs.has(booked)
  claim is_right_ride(timetable, inbound, booked, result)

  planned = timetable.legs.at(booked)
  if inbound.ready_at() <= planned.late_departure() { return booked }
  timetable.next_departure(planned.route, inbound.ready_at())
}

// Returns the leg that's taken in place of each booked one. The list stops short if the goods reach
// a hub that has no later departure for them.
pub fn rides(timetable: Timetable, booked: [Id<Leg>]) -> List<Id<Leg>> {
  require not booked.is_empty(), booked.all(id => timetable.legs.has(id))
  claim is_journey(timetable, booked, result)

  // Goods are never put on a leg that leaves before they can be on it, or that goes elsewhere.
  claim every at in 1..result.size {
    connects(timetable.legs.at(result[at - 1]), timetable.legs.at(result[at]))
      and timetable.legs.at(result[at]).route == timetable.legs.at(booked[at]).route
  }

  // Nothing is rebooked while every connection holds.
  claim if every at in 1..booked.size {
    connects(timetable.legs.at(booked[at - 1]), timetable.legs.at(booked[at]))
  } {
    result == booked
  }

  var taken: List<Id<Leg>> = [booked[0]]
  for at in 1..booked.size {
    inbound = timetable.legs.at(taken[at - 1])
    taken.push(onward_ride(timetable, inbound, booked[at]) else break)
  }

  taken
}

// If the goods aren't stranded, the legs that they take can be booked, and they then take just
// those.
pub proof fn rebookings_can_be_written_back(timetable: Timetable, booked: [Id<Leg>]) {
  require is_itinerary(timetable, booked)

  spec taken = rides(timetable, booked)
  claim if taken.size == booked.size {
    is_itinerary(timetable, taken) and rides(timetable, taken) == taken
  }
}
