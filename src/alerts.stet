// Finds the broken connections, each of which needs the coordinator, whatever has been mailed.
import idmap { Id }
import ./journeys
import ./network { Consignment, Network }
import ./notices { BrokenConnection }

// A consignment that has to be rebooked, or is stranded.
pub data Alert { consignment: Text, broken: List<BrokenConnection> }

fn alert_for(network: Network, id: Id<Consignment>) -> Alert? {
  require network.consignments.has(id)

  // An alert has just the connections that broke, in travel order.
  claim if result is some(alert) {
    alert.consignment == network.consignments.at(id).name
      and alert.broken == notices.forecast_of(network, id).broken
  }

  // Every leg that the goods take in place of a booked one is in it, even if they arrive on time.
  // So is the leg that they lose where they're stranded.
  claim {
    legs = network.timetable.legs
    plan = network.consignments.at(id).legs
    taken = journeys.rides(network.timetable, plan)
    every step in 0..min(taken.size + 1, plan.size) {
      if taken.get(step) != plan[step] {
        result is some(alert) and any broken in alert.broken {
          broken.lost == legs.at(plan[step]).name
            and broken.rebooked == taken.get(step).map(ride => legs.at(ride).name)
        }
      }
    }
  }

  booked = network.booked_legs(id)
  rides = journeys.rides(network.timetable, booked)
  broken = notices.broken_connections(network.timetable, booked, rides)
  if broken.is_empty() { return none }
  Alert { consignment: network.consignments.at(id).name, broken }
}

// The alerts are in the order that the consignments were booked.
pub fn find_alerts(network: Network) -> List<Alert> {
  // No consignment is passed over, and no alert is made up.
  claim every alert in result {
    any id in network.consignments.by_id.ids() { alert_for(network, id) == alert }
  }

  claim every id: Id<Consignment> {
    if network.consignments.has(id) and alert_for(network, id) is some(alert) { result.has(alert) }
  }

  network.consignments.by_id.ids().filter_map(id => alert_for(network, id))
}
