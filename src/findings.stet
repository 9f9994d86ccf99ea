// Picks out the goods whose schedule a send has to record before it lists any rebookings.
import idmap { Id }
import ./entries { Finding }
import ./history { History }
import ./network { Consignment, Network }
import ./notices { Revision }

fn finding_for(history: History, network: Network, id: Id<Consignment>) -> Finding? {
  require network.consignments.has(id)

  // Goods are found if they're late, stranded or rebooked, unless they've been found before as
  // this consignee's.
  claim if notices.forecast_of(network, id) returns forecast {
    Revision { consignment, scheduled, revised } = forecast.revision
    is_affected = revised != scheduled or forecast.broken.size > 0
    network.owners.owner_of(id) is some(owner) and {
      consignee = network.consignees.at(owner).code
      is_new = is_affected and not history.findings.has((consignee, consignment))
      result == if is_new { Finding { consignee, consignment, scheduled } } else { none }
    }
  }

  owner = network.owners.owner_of(id) else panic("every consignment has an owner")
  consignee = network.consignees.at(owner).code
  consignment = network.consignments.at(id).name
  if history.findings.has((consignee, consignment)) { return none }

  forecast = notices.forecast_of(network, id)
  if forecast.revision.is_on_schedule() and forecast.broken.is_empty() { return none }
  Finding { consignee, consignment, scheduled: forecast.revision.scheduled }
}

// Returns the findings that the journal doesn't have yet.
pub fn new_findings(history: History, network: Network) -> List<Finding> {
  // No consignment is passed over, and no finding is made up.
  claim every finding in result {
    any id in network.consignments.by_id.ids() { finding_for(history, network, id) == finding }
  }

  claim every id: Id<Consignment> {
    if network.consignments.has(id) and finding_for(history, network, id) is some(finding) {
      result.has(finding)
    }
  }

  network.consignments.by_id.ids().filter_map(id => finding_for(history, network, id))
}
