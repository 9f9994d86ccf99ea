import ./samples { book, corridor, leg, network_of }

test "a consignment keeps its legs in travel order, whatever the timetable's order" {
  var network =
    network_of([leg("cd", "CD", 280, 380), leg("ab", "AB", 0, 100), leg("bc", "BC", 150, 250)])
  _ = book(edit network, "nails", "bo", "cd")
  bolts = book(edit network, "bolts", "ann", "ab bc cd")
  expect network.booked_legs(bolts).map(id => network.timetable.legs.at(id).name).join(" ")
    == "ab bc cd"
  expect network.owners.owner_of(bolts) == network.consignees.find("ann")
}

test "a booking that can't be made on a good day is refused" {
  var network = corridor()
  expect book(edit network, "bolts", "ann", "") fails :no_legs
  expect book(edit network, "bolts", "ann", "ab1 cd1") fails :different_hubs("ab1", "cd1")
  expect book(edit network, "bolts", "ann", "ab1 bc2 cd1") fails :too_tight("bc2", "cd1")
  expect network.consignments.by_id.size() == 0
}

test "a transfer needs the hub's minimum time and no more" {
  var network =
    network_of([leg("in", "AB", 0, 100), leg("soon", "BC", 129, 200), leg("just", "BC", 130, 200)])
  expect book(edit network, "bolts", "ann", "in soon") fails :too_tight("in", "soon")
  _ = book(edit network, "bolts", "ann", "in just")
}

test "two consignments can't have the same name" {
  var network = corridor()
  _ = book(edit network, "bolts", "ann", "ab1")
  expect book(edit network, "bolts", "bo", "ab2") fails :name_taken
}
