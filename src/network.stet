// The timetable, and the consignments that are booked on it.
import idmap { Groups, Id, NamedIdMap }
import smtp
import ./timetable { Leg, Report, Timetable }

pub data Consignee { code: Text, mailbox: smtp.Mailbox }

// `legs` are as they were booked, in travel order.
pub data Consignment { name: Text, legs: List<Id<Leg>> }

// Goods can change from `inbound` to `onward` if that arrives on time or as early as any report has
// said, and `onward` is held for as long as any report has said.
pub spec fn is_transfer(inbound: Leg, onward: Leg) -> Bool {
  inbound.route.to == onward.route.from
    and inbound.arrives + inbound.least_delay + inbound.route.to.min_transfer
      <= onward.departs + onward.longest_hold
}

// These legs are all in the timetable, and can be taken in this order on a good day.
pub spec fn is_itinerary(timetable: Timetable, legs: [Id<Leg>]) -> Bool {
  legs.size > 0 and (every leg in legs { timetable.legs.has(leg) }) and every at in 1..legs.size {
    is_transfer(timetable.legs.at(legs[at - 1]), timetable.legs.at(legs[at]))
  }
}

pub type Network {
  pub readonly timetable: Timetable,
  pub readonly consignees: NamedIdMap<Text, Consignee> = NamedIdMap.new(),
  pub readonly consignments: NamedIdMap<Text, Consignment> = NamedIdMap.new(),
  pub readonly owners: Groups<Consignee, Consignment> = Groups.new(),
}
  // Every stored id resolves, and every consignment has an owner and legs that connect.
  claim @owners.joins(@consignees.by_id, @consignments.by_id)
  claim every id: Id<Consignment> {
    if @consignments.has(id) {
      @owners.owner_of(id) is not none and is_itinerary(@timetable, @consignments.at(id).legs)
    }
  }
  // The journal knows consignees by their codes and consignments by their names, so each is unique.
  claim every id: Id<Consignee> {
    if @consignees.has(id) { @consignees.find(@consignees.at(id).code) == id }
  }
  claim every id: Id<Consignment> {
    if @consignments.has(id) { @consignments.find(@consignments.at(id).name) == id }
  }

pub type BookingError =
  | name_taken
  | no_legs
  | different_hubs(inbound: Text, onward: Text)
  | too_tight(inbound: Text, onward: Text)

pub fn Network.new(take timetable: Timetable) -> Network {
  claim identical(result.timetable, timetable) and result.consignments.by_id.size() == 0

  Network { timetable }
}

// Returns none if another consignee has the same code.
pub fn Network.add_consignee(edit self, consignee: Consignee) -> Id<Consignee>? {
  claim (result is none) == ((old @consignees).find(consignee.code) is not none)
  claim every id: Id<Consignee> {
    @consignees.get(id) == if result == id { consignee } else { (old @consignees).get(id) }
  }

  claim if result is some(id) { not (old @consignees).has(id) }
  claim identical(self, Network { ..old self, consignees: @consignees })

  @consignees.add(consignee.code, consignee)
}

// A booking that can't be made on a good day is refused, or it would be reported as a delay. A hold
// or an early arrival counts even once it's withdrawn, so that a rebooking that was written back
// can't stop a later run.
fn check_transfer(inbound: Leg, onward: Leg) {
  hub = inbound.route.to
  if hub != onward.route.from { fail BookingError.different_hubs(inbound.name, onward.name) }
  earliest_arrival = inbound.arrives + inbound.least_delay
  if earliest_arrival + hub.min_transfer > onward.departs + onward.longest_hold {
    fail BookingError.too_tight(inbound.name, onward.name)
  }
}

pub fn Network.book(
  edit self,
  name: Str,
  owner: Id<Consignee>,
  legs: [Id<Leg>],
) -> Id<Consignment> {
  require @consignees.has(owner), legs.all(leg => @timetable.legs.has(leg))
  claim succeeds == (is_itinerary(@timetable, legs) and (old @consignments).find(name) is none)
  claim if fails { identical(self, old self) }

  // The booking is stored as it was given.
  claim if succeeds {
    not (old @consignments).has(result)
      and @consignments.get(result) is some(stored)
      and stored.name == name
      and stored.legs == legs
      and @owners.owner_of(result) == owner
  }

  // Nothing else changes.
  claim identical(@timetable, old @timetable) and identical(@consignees, old @consignees)
  claim every other: Id<Consignment> {
    if succeeds and other != result {
      @consignments.get(other) == (old @consignments).get(other)
        and @owners.owner_of(other) == (old @owners).owner_of(other)
    }
  }

  if legs.is_empty() { fail BookingError.no_legs }
  for at in 1..legs.size {
    check_transfer(@timetable.legs.at(legs[at - 1]), @timetable.legs.at(legs[at]))
  }

  id = @consignments.add(name, Consignment { name, legs }) else fail BookingError.name_taken
  @owners.put(owner, id)
  id
}

// Returns a consignment's legs as they were booked, in travel order.
pub fn Network.booked_legs(self, consignment: Id<Consignment>) -> [Id<Leg>] {
  require @consignments.has(consignment)
  claim every leg in result { @timetable.legs.has(leg) }

  @consignments.at(consignment).legs
}

pub fn Network.last_booked_leg(self, consignment: Id<Consignment>) -> read Leg {
  require @consignments.has(consignment)

  @timetable.legs.at(@booked_legs(consignment).last() else panic("a booking has a leg"))
}

// Replaces the whole of any earlier report for this leg.
pub fn Network.add_report(edit self, leg: Id<Leg>, report: Report) {
  require @timetable.legs.has(leg)
  claim succeeds == (old @timetable).legs.at(leg).allows(report)
  claim if succeeds {
    @timetable.is_reported_from(old @timetable, leg, report)
  } else {
    identical(@timetable, old @timetable)
  }

  claim identical(self, Network { ..old self, timetable: @timetable })

  @timetable.add_report(leg, report)
}
