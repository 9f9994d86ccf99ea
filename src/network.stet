// The timetable, and the consignments that are booked on it.
import idmap { Groups, Id, ManyToMany, NamedIdMap }
import smtp
import ./times { Minutes }
import ./timetable { Leg, Timetable }

pub data Consignee { code: Text, mailbox: smtp.Mailbox }
pub data Consignment { name: Text }

pub type Network {
  pub readonly timetable: Timetable,
  pub readonly consignees: NamedIdMap<Text, Consignee> = NamedIdMap.new(),
  pub readonly consignments: NamedIdMap<Text, Consignment> = NamedIdMap.new(),
  pub readonly owners: Groups<Consignee, Consignment> = Groups.new(),
  // A consignment's legs are linked in travel order and never unlinked, so they keep that order.
  bookings: ManyToMany<Consignment, Leg, ()> = ManyToMany.new(),
}
  // Every stored id resolves.
  claim @owners.joins(@consignees.by_id, @consignments.by_id)
  claim @bookings.joins(@consignments.by_id, @timetable.legs.by_id)

pub type BookingError =
  | name_taken
  | no_legs
  | different_hubs(inbound: Text, onward: Text)
  | too_tight(inbound: Text, onward: Text)

pub fn Network.new(take timetable: Timetable) -> Network { Network { timetable } }

// Returns none if another consignee has the same code.
pub fn Network.add_consignee(edit self, consignee: Consignee) -> Id<Consignee>? {
  @consignees.add(consignee.code, consignee)
}

// A booking that can't be made on a good day is refused, or it would be reported as a delay.
fn check_transfer(inbound: Leg, onward: Leg) {
  hub = inbound.route.to
  if hub != onward.route.from { fail BookingError.different_hubs(inbound.name, onward.name) }
  if inbound.arrives + hub.min_transfer > onward.departs {
    fail BookingError.too_tight(inbound.name, onward.name)
  }
}

pub fn Network.book(
  edit self,
  name: Str,
  owner: Id<Consignee>,
  legs: [Id<Leg>],
) -> Id<Consignment> {
  require @consignees.has(owner), legs.all(leg => @timetable.legs.has(leg))

  if legs.is_empty() { fail BookingError.no_legs }
  for at in 1..legs.size {
    check_transfer(@timetable.legs.at(legs[at - 1]), @timetable.legs.at(legs[at]))
  }

  id = @consignments.add(name, Consignment { name }) else fail BookingError.name_taken
  @owners.put(owner, id)
  for leg in legs {
    if not @bookings.add(id, leg, ()) { panic("each leg leaves later than the one before it") }
  }

  id
}

// Returns a consignment's legs as they were booked, in travel order.
pub fn Network.booked_legs(self, consignment: Id<Consignment>) -> List<Id<Leg>> {
  claim every leg in result { @timetable.legs.has(leg) }

  @bookings.rights_of(consignment)
}

pub fn Network.last_booked_leg(self, consignment: Id<Consignment>) -> read Leg {
  @timetable.legs.at(@booked_legs(consignment).last() else panic("a booking has a leg"))
}

// Replaces any earlier report for this leg. Returns false if it would arrive after the year 9999.
pub fn Network.report_delay(edit self, leg: Id<Leg>, delay: Minutes) -> Bool {
  require @timetable.legs.has(leg)

  @timetable.report_delay(leg, delay)
}
