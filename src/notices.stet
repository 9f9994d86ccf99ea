// Finds the consignments whose arrival has changed, and gathers them by consignee.
import idmap { Id }
import json { Json }
import time
import ./journeys
import ./network { Consignee, Consignment, Network, is_itinerary }
import ./times { Minute }
import ./timetable { Leg, Timetable }

// What a consignee is told of an arrival. `revised` is none if the goods are stranded at a hub.
pub type Revision {
  pub readonly consignment: Text,
  pub readonly scheduled: Minute,
  pub readonly revised: Minute?,
}
  // A revised arrival is always later than the scheduled one.
  claim if @revised is some(revised) { revised > @scheduled }

pub Revision is Json

pub data BrokenConnection { hub: Text, missed: Text, rebooked: Text? }

// A revision, and the reasons for it.
pub data Change {
  revision: Revision,
  destination: Text,
  offset: time.Offset,  // of the destination's clocks
  broken: List<BrokenConnection>,
  late_last_leg: Leg?,
}

// The contents of one consignee's message.
pub data Notice { consignee: Consignee, changes: List<Change> }

// No consignment is listed twice.
pub spec fn Notice.has_no_repeats(self) -> Bool {
  @changes.all_distinct(change => change.revision.consignment)
}

// No consignee has two of these notices, and no notice lists a consignment twice.
pub spec fn is_one_each(notices: [Notice]) -> Bool {
  notices.all_distinct(notice => notice.consignee.code)
    and every notice in notices { notice.has_no_repeats() }
}

// Returns none if the arrival stands. That includes goods that a faster replacement brings early.
pub fn revise(consignment: Str, scheduled: Minute, arrival: Minute?) -> Revision? {
  claim (result is none) == (arrival is some(minute) and minute <= scheduled)
  claim if result is some(revision) {
    revision.consignment == consignment
      and revision.scheduled == scheduled
      and revision.revised == arrival
  }

  if arrival is some(minute) and minute <= scheduled { return none }
  Revision { consignment, scheduled, revised: arrival }
}

spec fn leg_at(timetable: Timetable, ids: [Id<Leg>], step: Int) -> Leg? {
  id = ids.get(step) else return none
  timetable.legs.get(id)
}

// At this step of their journey, the goods reach a hub too late for the leg that they're booked on.
spec fn is_missed(timetable: Timetable, booked: [Id<Leg>], rides: [Id<Leg>], step: Int) -> Bool {
  leg_at(timetable, rides, step - 1) is some(inbound)
    and leg_at(timetable, booked, step) is some(onward)
    and not journeys.connects(inbound, onward)
}

// `broken` names the hub that the goods have come to, the leg that they miss and the one they take.
spec fn describes(
  broken: BrokenConnection,
  timetable: Timetable,
  booked: [Id<Leg>],
  rides: [Id<Leg>],
  step: Int,
) -> Bool {
  broken.hub == leg_at(timetable, rides, step - 1)?.route.to.name
    and broken.missed == leg_at(timetable, booked, step)?.name
    and broken.rebooked == leg_at(timetable, rides, step)?.name
}

// `broken` has each connection that broke before step `end`, in travel order, and no others.
spec fn lists_broken(
  broken: [BrokenConnection],
  timetable: Timetable,
  booked: [Id<Leg>],
  rides: [Id<Leg>],
  end: Int,
) -> Bool {
  steps = range_list(0, end).filter(step => is_missed(timetable, booked, rides, step))
  broken.size == steps.size
    and every nth in 0..steps.size { describes(broken[nth], timetable, booked, rides, steps[nth]) }
}

fn broken_connections(
  timetable: Timetable,
  booked: [Id<Leg>],
  rides: [Id<Leg>],
) -> List<BrokenConnection> {
  proved require is_itinerary(timetable, booked), journeys.is_journey(timetable, booked, rides)
  claim lists_broken(result, timetable, booked, rides, min(rides.size + 1, booked.size))

  var broken = List<BrokenConnection>()
  for at, id in booked.first_items(rides.size + 1) {
    invariant lists_broken(broken, timetable, booked, rides, at)

    if rides.get(at) == id { continue }
    missed = timetable.legs.at(id)
    rebooked = rides.get(at).map(ride => timetable.legs.at(ride).name)
    broken.push(BrokenConnection { hub: missed.route.from.name, missed: missed.name, rebooked })
  }

  broken
}

// Returns none if the consignment's arrival hasn't changed.
pub fn change_of(network: Network, id: Id<Consignment>) -> Change? {
  require network.consignments.has(id)
  claim if result is some(change) {
    change.revision.consignment == network.consignments.at(id).name
  }

  // There's a change exactly when the goods are stranded, or their last ride ends behind schedule.
  claim {
    legs = network.timetable.legs
    plan = network.consignments.at(id).legs
    taken = journeys.rides(network.timetable, plan)
    scheduled = legs.at(plan[plan.size - 1]).arrives
    last = legs.at(taken[taken.size - 1])
    is_stranded = taken.size < plan.size
    match result {
      none => not is_stranded and last.arrives + last.delay <= scheduled
      some(change) => change.revision.scheduled == scheduled and match change.revision.revised {
        none => is_stranded
        some(revised) => not is_stranded and revised == last.arrives + last.delay
      }
    }
  }

  // The change names the destination, each connection that broke, and a last leg that's late.
  claim if result is some(change) {
    legs = network.timetable.legs
    plan = network.consignments.at(id).legs
    taken = journeys.rides(network.timetable, plan)
    planned = legs.at(plan[plan.size - 1])
    last = legs.at(taken[taken.size - 1])
    lists_broken(change.broken, network.timetable, plan, taken, min(taken.size + 1, plan.size))
      and change.destination == planned.route.to.name
      and change.offset == planned.arrival_offset
      and change.late_last_leg
        == if taken.size == plan.size and last.delay > 0 { last } else { none }
  }

  // Goods whose own legs all run on time are never reported late.
  claim if every leg in network.consignments.at(id).legs {
    network.timetable.legs.at(leg).delay == 0
  } {
    result is none
  }

  timetable = network.timetable
  booked = network.booked_legs(id)
  rides = journeys.rides(timetable, booked)
  planned = network.last_booked_leg(id)
  last_leg = rides.get(booked.size - 1).map(ride => timetable.legs.at(ride))
  arrival = last_leg.map(leg => leg.late_arrival())

  Change {
    revision: try revise(network.consignments.at(id).name, planned.arrives, arrival),
    destination: planned.route.to.name,
    offset: planned.arrival_offset,
    broken: broken_connections(timetable, booked, rides),
    late_last_leg: if last_leg is some(leg) and leg.delay > 0 { leg } else { none },
  }
}

// Returns none if none of this consignee's arrivals has changed.
pub fn notice_for(network: Network, owner: Id<Consignee>) -> Notice? {
  require network.consignees.has(owner)

  // A notice goes to its consignee, is never empty, and has nothing of anyone else's.
  claim if result is some(notice) {
    notice.consignee == network.consignees.at(owner)
      and not notice.changes.is_empty()
      and every change in notice.changes {
        any id in network.owners.members_of(owner) {
          network.owners.owner_of(id) == owner and change_of(network, id) == change
        }
      }
  }

  // None of the consignee's changes is left out.
  claim every id: Id<Consignment> {
    if network.owners.owner_of(id) == owner and change_of(network, id) is some(change) {
      result is some(notice) and notice.changes.has(change)
    }
  }

  claim if result is some(notice) { notice.has_no_repeats() }

  ids = network.owners.members_of(owner)
  changes = ids.filter_map(id => change_of(network, id))
  proof distinct_values(
    ids.map(id => change_of(network, id)),
    changes,
    change => change.revision.consignment,
  )
  if changes.is_empty() { return none }
  Notice { consignee: network.consignees.at(owner), changes }
}

pub fn all_notices(network: Network) -> List<Notice> {
  claim every notice in result {
    any owner in network.consignees.by_id.ids() { notice_for(network, owner) == notice }
  }

  claim every owner: Id<Consignee> {
    if network.consignees.has(owner) and notice_for(network, owner) is some(notice) {
      result.has(notice)
    }
  }

  claim is_one_each(result)

  ids = network.consignees.by_id.ids()
  notices = ids.filter_map(id => notice_for(network, id))
  proof distinct_values(
    ids.map(id => notice_for(network, id)),
    notices,
    notice => notice.consignee.code,
  )

  notices
}

// If no two of these optionals have the same key, then nor do the values that are in them.
proof fn distinct_values<T: Exact>(optionals: [T?], values: [T], key: fn(T) -> Text) {
  require identical(values, optionals.filter_map(optional => optional))
  require every later in 0..optionals.size {
    every earlier in 0..later {
      if optionals[earlier] is some(a) and optionals[later] is some(b) { key(a) != key(b) }
    }
  }

  claim values.all_distinct(key)

  if optionals.size > 0 {
    rest = optionals[..optionals.size - 1]
    distinct_values(rest, rest.filter_map(optional => optional), key)
  }
}
