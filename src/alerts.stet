// Finds the consignments that need the coordinator, since no message can put them right.
import idmap { Id }
import ./network { Consignment, Network }
import ./notices { BrokenConnection }

// Goods that are stranded.
pub data Alert { consignment: Text, broken: BrokenConnection }

pub fn Alert.describe(self) -> Text {
  "{@consignment} is stranded at {@broken.hub}: no departure follows {@broken.missed} in time"
}

fn alert_for(network: Network, id: Id<Consignment>) -> Alert? {
  require network.consignments.has(id)

  forecast = notices.forecast_of(network, id)
  broken = try forecast.broken.last()
  if broken.rebooked is not none { return none }
  Alert { consignment: forecast.revision.consignment, broken }
}

pub fn find_alerts(network: Network) -> List<Alert> {
  // No consignment is passed over.
  claim every id: Id<Consignment> {
    if network.consignments.has(id) and alert_for(network, id) is some(alert) { result.has(alert) }
  }

  network.consignments.by_id.ids().filter_map(id => alert_for(network, id))
}
