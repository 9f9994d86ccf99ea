// Finds the consignments that need the coordinator, since no message can put them right.
import idmap { Id }
import ./history { History }
import ./network { Consignee, Consignment, Network }
import ./notices { BrokenConnection, Revision }
import ./times
import ./timetable { Leg }

pub type Alert =
  | stranded(consignment: Text, broken: BrokenConnection)
  | misinformed(consignee: Consignee, told: Revision, last_leg: Leg)

pub fn Alert.describe(self) -> Text {
  match self {
    :stranded(name, broken) =>
      "{name} is stranded at {broken.hub}: no departure follows {broken.missed} in time"
    :misinformed(consignee, told, last_leg) if told.scheduled == last_leg.arrives =>
      "{told.consignment} is back on schedule, but {consignee.mailbox.name} was last told that "
        + "it's late"
    :misinformed(consignee, told, last_leg) => {
      scheduled = times.format(last_leg.arrives, last_leg.arrival_offset)
      revised = told.revised.map(minute => times.format(minute, last_leg.arrival_offset))
      "{told.consignment} is now scheduled for {scheduled}, but {consignee.mailbox.name} was last "
        + "told that its arrival {revised.map(time => "is {time}") else "isn't known"}"
    }
  }
}

fn alert_for(network: Network, history: History, id: Id<Consignment>) -> Alert? {
  require network.consignments.has(id)

  // No message tells of goods that are on schedule. So the coordinator hears of them exactly when
  // their consignee was last told anything other than the scheduled arrival.
  claim every owner: Id<Consignee> {
    if network.owners.owner_of(id) == owner
        and notices.forecast_of(network, id).revision.is_on_schedule() {
      consignee = network.consignees.at(owner)
      booking = network.consignments.at(id)
      last_leg = network.timetable.legs.at(booking.legs[booking.legs.size - 1])
      if history.last_told(consignee.code, booking.name) is some(told)
          and told.revised != last_leg.arrives {
        result == Alert.misinformed(consignee, told, last_leg)
      } else {
        result is none
      }
    }
  }

  name = network.consignments.at(id).name
  forecast = notices.forecast_of(network, id)
  if not forecast.revision.is_on_schedule() {
    broken = try forecast.broken.last()
    return if broken.rebooked is none { :stranded(name, broken) } else { none }
  }

  owner = network.consignees.at(network.owners.owner_of(id) else panic("booking sets an owner"))
  told = try history.last_told(owner.code, name)
  last_leg = network.last_booked_leg(id)
  if told.revised != last_leg.arrives { :misinformed(owner, told, last_leg) } else { none }
}

pub fn find_alerts(network: Network, history: History) -> List<Alert> {
  // No consignment is passed over.
  claim every id: Id<Consignment> {
    if network.consignments.has(id) and alert_for(network, history, id) is some(alert) {
      result.has(alert)
    }
  }

  network.consignments.by_id.ids().filter_map(id => alert_for(network, history, id))
}
