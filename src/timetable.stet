// The legs of every route, and the delays that were reported for them.
import idmap { Id, NamedIdMap }
import time
import ./times { Minute, Minutes }

pub data Hub { name: Text, min_transfer: Minutes }

// A service from one hub to the next. Its legs are its departures.
pub data Route { name: Text, from: Hub, to: Hub }

pub data Leg {
  name: Text,
  route: Route,
  departs: Minute,
  arrives: Minute,
  arrival_offset: time.Offset,
  delay: Minutes = 0,
} where departs < arrives, Minute.of(arrives + delay) is not none

pub fn Leg.late_arrival(self) -> Minute { @arrives + @delay }

// Returns the earliest time at which this leg's goods can leave the hub where it ends.
pub fn Leg.ready_at(self) -> Int { @late_arrival() + @route.to.min_transfer }

// `leg` leaves before `other`, or else leaves with it and really arrives no later.
pub spec fn is_as_soon(leg: Leg, other: Leg) -> Bool {
  leg.departs < other.departs
    or (leg.departs == other.departs and leg.arrives + leg.delay <= other.arrives + other.delay)
}

pub type Timetable {
  pub readonly legs: NamedIdMap<Text, Leg> = NamedIdMap.new(),
  departures: Map<Route, List<Id<Leg>>> = Map(),
}
  // `departures` lists exactly the legs of each route.
  claim every route, ids in @departures {
    every id in ids { @legs.has(id) and @legs.at(id).route == route }
  }
  claim every id: Id<Leg> {
    if @legs.has(id) {
      @departures.get(@legs.at(id).route) is some(ids) and ids.has(id)
    }
  }
  // Each route's list is in order of departure.
  claim every _, ids in @departures {
    every later in 0..ids.size {
      every earlier in 0..later {
        @legs.at(ids[earlier]).departs <= @legs.at(ids[later]).departs
      }
    }
  }

pub fn Timetable.new() -> Timetable { Timetable {} }

// Returns none if another leg has the same name.
pub fn Timetable.add_leg(edit self, leg: Leg) -> Id<Leg>? {
  claim (result is none) == ((old @legs).find(leg.name) is not none)
  claim if result is some(id) { not (old @legs).has(id) and @legs.find(leg.name) == id }
  claim every id: Id<Leg> {
    @legs.get(id) == if result == id { leg } else { (old @legs).get(id) }
  }

  id = try @legs.add(leg.name, leg)
  edit ids = @departures.get_or_insert(leg.route, [])
  ids.insert(ids.partition_point(other => @legs.at(other).departs <= leg.departs), id)
  id
}

// The legs are those of `earlier`, apart from this one's delay.
pub spec fn Timetable.is_delayed_from(
  self,
  earlier: Timetable,
  id: Id<Leg>,
  delay: Minutes,
) -> Bool {
  was = earlier.legs.get(id) else return false
  Minute.of(was.arrives + delay) is not none
    and @legs.get(id) == Leg { ..was, delay }
    and every other: Id<Leg> { other == id or @legs.get(other) == earlier.legs.get(other) }
}

// Replaces any earlier report for this leg. Returns false if it would arrive after the year 9999.
pub fn Timetable.report_delay(edit self, id: Id<Leg>, delay: Minutes) -> Bool {
  require @legs.has(id)
  claim result == (Minute.of((old @legs).at(id).arrives + delay) is not none)
  claim if result { @is_delayed_from(old self, id, delay) } else { identical(self, old self) }

  edit leg = @legs.at(id)
  if Minute.of(leg.arrives + delay) is none { return false }
  leg.delay = delay
  true
}

// Returns the route's first departure at or after `ready_at`. Of two that leave together, it
// chooses the one that gets there first.
pub fn Timetable.next_departure(self, route: Route, ready_at: Int) -> Id<Leg>? {
  claim if result is some(id) {
    @legs.has(id) and @legs.at(id).route == route and @legs.at(id).departs >= ready_at
  }

  claim every other: Id<Leg> {
    if @legs.has(other) and @legs.at(other).route == route and @legs.at(other).departs >= ready_at {
      result is some(id) and is_as_soon(@legs.at(id), @legs.at(other))
    }
  }

  ids = try @departures.get(route)
  first = ids.partition_point(id => @legs.at(id).departs < ready_at)
  departs = @legs.at(try ids.get(first)).departs
  end = ids.partition_point(id => @legs.at(id).departs <= departs)
  ids[first..end].min_by(id => @legs.at(id).late_arrival())
}
