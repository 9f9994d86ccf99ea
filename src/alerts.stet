// Finds the consignments that need the coordinator, since no message can put them right.
import ./history { History }
import ./network { Network }
import ./notices

pub fn find_alerts(network: Network, history: History) -> List<Text> {
  var alerts = List<Text>()
  for id in network.consignments.by_id.ids() {
    name = network.consignments.at(id).name
    if notices.change_of(network, id) is some(change) {
      if change.broken.last() is some(broken) and broken.rebooked is none {
        alerts.push(
          "{name} is stranded at {broken.hub}: no departure follows {broken.missed} in time"
        )
      }

      continue
    }

    // A different schedule means that the name has been used again, or the goods booked anew.
    owner = network.consignees.at(network.owners.owner_of(id) else panic("booking sets an owner"))
    told = history.last_told(owner.code, name) else continue
    if told.scheduled == network.last_booked_leg(id).arrives {
      alerts.push(
        "{name} is back on schedule, but {owner.mailbox.name} was last told that it's late"
      )
    }
  }

  alerts
}
