import ./samples { book, corridor, delay }
import ./times { Minutes }

// Returns the names of the legs that are taken through the corridor.
fn taken(booked: Str, delays: [(Str, Minutes)]) -> Text {
  var network = corridor()
  bolts = book(edit network, "bolts", "ann", booked)
  for (name, minutes) in delays { delay(edit network, name, minutes) }
  ids = rides(network.timetable, network.booked_legs(bolts))
  ids.map(id => network.timetable.legs.at(id).name).join(" ")
}

test "a delay that leaves exactly the minimum transfer time moves nothing" {
  expect taken("ab1 bc1 cd1", []) == "ab1 bc1 cd1"
  expect taken("ab1 bc1 cd1", [("ab1", 20)]) == "ab1 bc1 cd1"
}

test "one minute more breaks the connection, and the one after it" {
  expect taken("ab1 bc1 cd1", [("ab1", 21)]) == "ab1 bc2 cd2"
}

test "slack at a later hub stops the cascade" {
  expect taken("ab1 bc1 cd3", [("ab1", 21)]) == "ab1 bc2 cd3"
}

test "a long delay skips the departures that have left" {
  expect taken("ab1 bc1 cd1", [("ab1", 221)]) == "ab1 bc3 cd3"
}

test "the delay of a replacement counts, and that of a missed leg doesn't" {
  expect taken("ab1 bc1 cd1", [("ab1", 21), ("bc2", 1)]) == "ab1 bc2 cd3"
  expect taken("ab1 bc1 cd1", [("ab1", 21), ("bc1", 900)]) == "ab1 bc2 cd2"
}

test "goods stay at a hub that has no later departure" {
  expect taken("ab1 bc1 cd1", [("ab1", 421)]) == "ab1"
  expect taken("ab1 bc1 cd1", [("bc1", 401)]) == "ab1 bc1"
}
