// The legs of every route, and what the carriers have reported of them.
import idmap { Id, NamedIdMap }
import time
import ./times { Delay, Minute, Minutes }

pub data Hub { name: Text, min_transfer: Minutes }

// A service from one hub to the next. Its legs are its departures.
pub data Route { name: Text, from: Hub, to: Hub }

// What the carrier last said of a leg. If it runs, it leaves `hold` minutes late, and arrives
// `delay` minutes late, or early if that's negative.
pub type Report = running(hold: Minutes, delay: Delay) | cancelled

pub const on_time = Report.running(0, 0)

// A cancelled leg keeps its timetabled times. Claims use these two, so each has one of its own.
pub fn Report.hold(self) -> Minutes {
  claim if self is :running(_, delay) { self == :running(result, delay) } else { result == 0 }

  if self is :running(hold, _) { hold } else { 0 }
}

pub fn Report.delay(self) -> Delay {
  claim if self is :running(hold, _) { self == :running(hold, result) } else { result == 0 }

  if self is :running(_, delay) { delay } else { 0 }
}

pub data Leg {
  name: Text,
  route: Route,
  departs: Minute,
  arrives: Minute,
  arrival_offset: time.Offset,
  report: Report = on_time,
  longest_hold: Minutes = 0,  // in any report, even one that has been replaced
  least_delay: Delay = 0,     // likewise, and 0 unless one has had the leg arrive early
}
  where departs < arrives,
    departs + report.hold() < arrives + report.delay(),
    report.hold() <= longest_hold,
    least_delay <= min(report.delay(), 0),
    Minute.of(arrives + report.delay()) is not none

pub fn Leg.real_departure(self) -> Int { @departs + @report.hold() }

pub fn Leg.real_arrival(self) -> Minute { @arrives + @report.delay() }

// Returns the earliest time at which this leg's goods can leave the hub where it ends.
pub fn Leg.ready_at(self) -> Int { @real_arrival() + @route.to.min_transfer }

pub spec fn Leg.really_leaves(self) -> Int { @departs + @report.hold() }

pub spec fn Leg.really_arrives(self) -> Int { @arrives + @report.delay() }

pub spec fn Leg.runs_on(self, route: Route) -> Bool {
  @route == route and @report is not :cancelled
}

// `leg` really leaves before `other`, or else leaves with it and really arrives no later.
pub spec fn is_as_soon(leg: Leg, other: Leg) -> Bool {
  leg.really_leaves() < other.really_leaves()
    or (leg.really_leaves() == other.really_leaves()
      and leg.really_arrives() <= other.really_arrives())
}

type Legs = NamedIdMap<Text, Leg>

// Legs are listed as they really leave, and those that leave together as they were added.
fn is_listed_before(legs: Legs, id: Id<Leg>, other: Id<Leg>) -> Bool {
  require legs.has(id), legs.has(other)

  (leaves, other_leaves) = (legs.at(id).real_departure(), legs.at(other).real_departure())
  leaves < other_leaves
    or (leaves == other_leaves and legs.by_id.position_of(id) < legs.by_id.position_of(other))
}

spec fn is_in_order(legs: Legs, ids: [Id<Leg>]) -> Bool {
  (every id in ids { legs.has(id) }) and every later in 0..ids.size {
    every earlier in 0..later { is_listed_before(legs, ids[earlier], ids[later]) }
  }
}

// Returns where this leg is in its route's list, or where it belongs.
fn place_in(ids: [Id<Leg>], legs: Legs, id: Id<Leg>) -> Int {
  ids.partition_point(other => is_listed_before(legs, other, id))
}

pub type Timetable {
  pub readonly legs: NamedIdMap<Text, Leg> = NamedIdMap.new(),
  departures: Map<Route, List<Id<Leg>>> = Map(),
}
  // `departures` lists exactly the legs that run on each route.
  claim every route, ids in @departures {
    every id in ids { @legs.has(id) and @legs.at(id).runs_on(route) }
  }
  claim every id: Id<Leg> {
    if @legs.has(id) and @legs.at(id).report is not :cancelled {
      @departures.get(@legs.at(id).route) is some(ids) and ids.has(id)
    }
  }
  // Each route's list is in order of real departure.
  claim every _, ids in @departures { is_in_order(@legs, ids) }

pub fn Timetable.new() -> Timetable { Timetable {} }

// Returns none if another leg has the same name.
pub fn Timetable.add_leg(edit self, leg: Leg) -> Id<Leg>? {
  claim (result is none) == ((old @legs).find(leg.name) is not none)
  claim if result is some(id) { not (old @legs).has(id) and @legs.find(leg.name) == id }
  claim every id: Id<Leg> {
    @legs.get(id) == if result == id { leg } else { (old @legs).get(id) }
  }

  id = try @legs.add(leg.name, leg)
  edit ids = @departures.get_or_insert(leg.route, [])
  if leg.report is not :cancelled { ids.insert(place_in(ids, @legs, id), id) }
  id
}

pub type ReportError = past_calendar | arrives_too_soon

// With this report, the leg still arrives after it leaves, and by the end of 30 December 9999.
pub spec fn Leg.allows(self, report: Report) -> Bool {
  @departs + report.hold() < @arrives + report.delay()
    and Minute.of(@arrives + report.delay()) is not none
}

// The legs are those of `earlier`, apart from this one's report, longest hold and least delay.
pub spec fn Timetable.is_reported_from(
  self,
  earlier: Timetable,
  id: Id<Leg>,
  report: Report,
) -> Bool {
  was = earlier.legs.get(id) else return false
  longest_hold = max(was.longest_hold, report.hold())
  least_delay = min(was.least_delay, report.delay())
  was.allows(report)
    and @legs.get(id) == Leg { ..was, report, longest_hold, least_delay }
    and every other: Id<Leg> { other == id or @legs.get(other) == earlier.legs.get(other) }
}

fn Leg.check_report(self, report: Report) {
  arrival = @arrives + report.delay()
  if report.delay() > 0 and Minute.of(arrival) is none { fail ReportError.past_calendar }
  if arrival <= @departs + report.hold() { fail ReportError.arrives_too_soon }
}

fn Leg.take_report(edit self, report: Report) {
  @longest_hold = max(@longest_hold, report.hold())
  @least_delay = min(@least_delay, report.delay())
  @report = report
}

// Replaces the whole of any earlier report for this leg.
pub fn Timetable.add_report(edit self, id: Id<Leg>, report: Report) {
  require @legs.has(id)
  claim succeeds == (old @legs).at(id).allows(report)
  claim if succeeds { @is_reported_from(old self, id, report) } else { identical(self, old self) }

  was = @legs.at(id).report
  @legs.at(id).check_report(report)

  // Most reports move only the arrival, which leaves the leg where it is in its route's list.
  if report.hold() == was.hold() and (report is :cancelled) == (was is :cancelled) {
    @legs.at(id).take_report(report)
    return
  }

  edit ids = @departures.get_or_insert(@legs.at(id).route, [])
  if was is not :cancelled { ids.remove(place_in(ids, @legs, id)) }
  prove not ids.has(id) and is_in_order(@legs, ids)
  @legs.at(id).take_report(report)
  prove is_in_order(@legs, ids)
  if report is not :cancelled { ids.insert(place_in(ids, @legs, id), id) }
  prove is_in_order(@legs, ids)
}

// The leg runs on this route, and really leaves at or after `earliest`.
pub spec fn Leg.is_available(self, route: Route, earliest: Int) -> Bool {
  @runs_on(route) and @really_leaves() >= earliest
}

// Returns the route's first leg to really leave at or after `earliest`, of those that aren't
// cancelled. Of two that leave together, it chooses the one that gets there first.
pub fn Timetable.next_departure(self, route: Route, earliest: Int) -> Id<Leg>? {
  claim if result is some(id) { @legs.has(id) and @legs.at(id).is_available(route, earliest) }

  claim every other: Id<Leg> {
    if @legs.has(other) and @legs.at(other).is_available(route, earliest) {
      result is some(id) and is_as_soon(@legs.at(id), @legs.at(other))
    }
  }

  ids = try @departures.get(route)
  first = ids.partition_point(id => @legs.at(id).real_departure() < earliest)
  leaves = @legs.at(try ids.get(first)).real_departure()
  end = ids.partition_point(id => @legs.at(id).real_departure() <= leaves)
  ids[first..end].min_by(id => @legs.at(id).real_arrival())
}
