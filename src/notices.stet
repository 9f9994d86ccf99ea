// Forecasts each consignment's arrival, and gathers the forecasts by consignee.
import idmap { Id }
import json { Json }
import time
import ./journeys { leg_at }
import ./network { Consignee, Consignment, Network, is_itinerary }
import ./times { Minute }
import ./timetable { Leg, Timetable }

// What a consignee is told of an arrival. `revised` is none if the goods are stranded at a hub.
pub type Revision {
  pub readonly consignment: Text,
  pub readonly scheduled: Minute,
  pub readonly revised: Minute?,
}
  // A revised arrival is never earlier than the scheduled one.
  claim if @revised is some(revised) { revised >= @scheduled }

pub Revision is Json

pub fn Revision.is_on_schedule(self) -> Bool { @revised == @scheduled }

// A booked leg that the goods lose, because it's cancelled or else because they miss it.
pub data BrokenConnection { hub: Text, lost: Text, is_cancelled: Bool, rebooked: Text? }

pub fn BrokenConnection.cause(self) -> Text {
  if @is_cancelled { "{@lost} is cancelled" } else { "missed {@lost}" }
}

// A revision, and the reasons for it.
pub data Forecast {
  revision: Revision,
  destination: Text,
  offset: time.Offset,  // of the destination's clocks
  broken: List<BrokenConnection>,
  unpunctual_last_leg: Leg?,
}

// The forecasts of all of one consignee's consignments, whether or not they're news.
pub data Outlook { consignee: Consignee, forecasts: List<Forecast> }

// When a consignee takes some goods to be due.
pub type Expectation =
  | told(Minute?)      // as their last message said, which is none if it wasn't known
  | scheduled(Minute)  // They've been told nothing of the goods.

pub fn Expectation.arrival(self) -> Minute? {
  match self {
    :told(arrival) => arrival
    :scheduled(arrival) => arrival
  }
}

// A forecast that's news to its consignee. If the goods are on schedule, it's a correction, and
// `corrects` is what the consignee expected.
pub data Change { forecast: Forecast, corrects: Expectation? }

// The contents of one consignee's message.
pub data Notice { consignee: Consignee, changes: List<Change> }

// No consignment is listed twice.
pub spec fn Outlook.has_no_repeats(self) -> Bool {
  @forecasts.all_distinct(forecast => forecast.revision.consignment)
}

pub spec fn Notice.has_no_repeats(self) -> Bool {
  @changes.all_distinct(change => change.forecast.revision.consignment)
}

// No consignee has two of these notices, and no notice lists a consignment twice.
pub spec fn is_one_each(notices: [Notice]) -> Bool {
  notices.all_distinct(notice => notice.consignee.code)
    and every notice in notices { notice.has_no_repeats() }
}

// The scheduled arrival stands for goods that a faster replacement or an early leg brings sooner.
pub fn revise(consignment: Str, scheduled: Minute, arrival: Minute?) -> Revision {
  claim result.consignment == consignment and result.scheduled == scheduled
  claim result.is_on_schedule() == (arrival is some(minute) and minute <= scheduled)
  claim result.is_on_schedule() or result.revised == arrival

  Revision { consignment, scheduled, revised: arrival.map(minute => max(minute, scheduled)) }
}

// At this step of their journey, the goods' booked leg is cancelled, or they're too late for it.
spec fn is_lost(timetable: Timetable, booked: [Id<Leg>], rides: [Id<Leg>], step: Int) -> Bool {
  leg_at(timetable, booked, step) is some(onward)
    and not journeys.can_board(leg_at(timetable, rides, step - 1), onward)
}

// `broken` names the hub that the goods are at, the leg that they lose and the one they take.
spec fn describes(
  broken: BrokenConnection,
  timetable: Timetable,
  booked: [Id<Leg>],
  rides: [Id<Leg>],
  step: Int,
) -> Bool {
  lost = leg_at(timetable, booked, step) else return false
  broken.hub == (leg_at(timetable, rides, step - 1)?.route.to.name else lost.route.from.name)
    and broken.lost == lost.name
    and broken.is_cancelled == (lost.report is :cancelled)
    and broken.rebooked == leg_at(timetable, rides, step)?.name
}

// `broken` has each connection that broke before step `end`, in travel order, and no others.
spec fn lists_broken(
  broken: [BrokenConnection],
  timetable: Timetable,
  booked: [Id<Leg>],
  rides: [Id<Leg>],
  end: Int,
) -> Bool {
  steps = range_list(0, end).filter(step => is_lost(timetable, booked, rides, step))
  broken.size == steps.size
    and every nth in 0..steps.size { describes(broken[nth], timetable, booked, rides, steps[nth]) }
}

pub fn broken_connections(
  timetable: Timetable,
  booked: [Id<Leg>],
  rides: [Id<Leg>],
) -> List<BrokenConnection> {
  proved require is_itinerary(timetable, booked), journeys.is_journey(timetable, booked, rides)
  claim lists_broken(result, timetable, booked, rides, min(rides.size + 1, booked.size))
  claim every step in 0..min(rides.size + 1, booked.size) {
    if rides.get(step) != booked[step] {
      any each in result { describes(each, timetable, booked, rides, step) }
    }
  }

  var broken = List<BrokenConnection>()
  for at, id in booked.first_items(rides.size + 1) {
    invariant lists_broken(broken, timetable, booked, rides, at)

    if rides.get(at) == id { continue }
    lost = timetable.legs.at(id)
    broken.push(BrokenConnection {
      hub: lost.route.from.name,
      lost: lost.name,
      is_cancelled: lost.report is :cancelled,
      rebooked: rides.get(at).map(ride => timetable.legs.at(ride).name),
    })
  }

  broken
}

pub fn forecast_of(network: Network, id: Id<Consignment>) -> Forecast {
  require network.consignments.has(id)
  claim result.revision.consignment == network.consignments.at(id).name

  // Stranded goods have no arrival. Others arrive with their last ride, but never ahead of
  // schedule.
  claim {
    legs = network.timetable.legs
    plan = network.consignments.at(id).legs
    taken = journeys.rides(network.timetable, plan)
    scheduled = legs.at(plan[plan.size - 1]).arrives
    is_stranded = taken.size < plan.size
    result.revision.scheduled == scheduled and match result.revision.revised {
      none => is_stranded
      some(revised) => not is_stranded
        and revised == max(legs.at(taken[taken.size - 1]).really_arrives(), scheduled)
    }
  }

  // The forecast names the destination, each connection that broke, and a last leg that's late or
  // early.
  claim {
    legs = network.timetable.legs
    plan = network.consignments.at(id).legs
    taken = journeys.rides(network.timetable, plan)
    planned = legs.at(plan[plan.size - 1])
    last = leg_at(network.timetable, taken, plan.size - 1)
    lists_broken(result.broken, network.timetable, plan, taken, min(taken.size + 1, plan.size))
      and result.destination == planned.route.to.name
      and result.offset == planned.arrival_offset
      and result.unpunctual_last_leg
        == if last is some(leg) and leg.report.delay() != 0 { leg } else { none }
  }

  // Goods whose own legs all run and arrive on time or early are never reported late, unless a hold
  // or an early arrival was cut short.
  claim if every leg_id in network.consignments.at(id).legs {
    leg = network.timetable.legs.at(leg_id)
    leg.report is not :cancelled
      and leg.report.delay() == leg.least_delay
      and leg.report.hold() == leg.longest_hold
  } {
    result.revision.revised == result.revision.scheduled
  }

  timetable = network.timetable
  booked = network.booked_legs(id)
  rides = journeys.rides(timetable, booked)
  planned = network.last_booked_leg(id)
  last_leg = rides.get(booked.size - 1).map(ride => timetable.legs.at(ride))
  arrival = last_leg.map(leg => leg.real_arrival())

  Forecast {
    revision: revise(network.consignments.at(id).name, planned.arrives, arrival),
    destination: planned.route.to.name,
    offset: planned.arrival_offset,
    broken: broken_connections(timetable, booked, rides),
    unpunctual_last_leg: if last_leg is some(leg) and leg.report.delay() != 0 { leg } else { none },
  }
}

pub fn outlook_for(network: Network, owner: Id<Consignee>) -> Outlook {
  require network.consignees.has(owner)

  // An outlook is its consignee's, and has nothing of anyone else's.
  claim result.consignee == network.consignees.at(owner) and every forecast in result.forecasts {
    any id in network.owners.members_of(owner) {
      network.owners.owner_of(id) == owner and forecast_of(network, id) == forecast
    }
  }

  // None of the consignee's consignments is left out.
  claim every id: Id<Consignment> {
    if network.owners.owner_of(id) == owner { result.forecasts.has(forecast_of(network, id)) }
  }

  claim result.has_no_repeats()

  ids = network.owners.members_of(owner)

  // This is a loop because the prover can't always see through a `map` of whole forecasts.
  var forecasts = List<Forecast>()
  forecasts.reserve(ids.size)
  for done, id in ids {
    invariant forecasts.size == done
    invariant every at in 0..done { forecasts[at] == forecast_of(network, ids[at]) }

    forecasts.push(forecast_of(network, id))
  }

  prove every at in 0..ids.size {
    network.consignments.find(forecasts[at].revision.consignment) == ids[at]
  }

  Outlook { consignee: network.consignees.at(owner), forecasts }
}
