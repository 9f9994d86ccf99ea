import ./samples { book, cancelled, corridor, early, held, late, report }
import ./timetable { Report }

// Returns the names of the legs that are taken through the corridor.
fn taken(booked: Str, reports: [(Str, Report)]) -> Text {
  var network = corridor()
  bolts = book(edit network, "bolts", "ann", booked)
  for (name, said) in reports { report(edit network, name, said) }
  ids = rides(network.timetable, network.booked_legs(bolts))
  ids.map(id => network.timetable.legs.at(id).name).join(" ")
}

test "a delay that leaves exactly the minimum transfer time moves nothing" {
  expect taken("ab1 bc1 cd1", []) == "ab1 bc1 cd1"
  expect taken("ab1 bc1 cd1", [("ab1", late(20))]) == "ab1 bc1 cd1"
}

test "one minute more breaks the connection, and the one after it" {
  expect taken("ab1 bc1 cd1", [("ab1", late(21))]) == "ab1 bc2 cd2"
}

test "slack at a later hub stops the cascade" {
  expect taken("ab1 bc1 cd3", [("ab1", late(21))]) == "ab1 bc2 cd3"
}

test "a long delay skips the departures that have left" {
  expect taken("ab1 bc1 cd1", [("ab1", late(221))]) == "ab1 bc3 cd3"
}

test "the delay of a replacement counts, and that of a missed leg doesn't" {
  expect taken("ab1 bc1 cd1", [("ab1", late(21)), ("bc2", late(1))]) == "ab1 bc2 cd3"
  expect taken("ab1 bc1 cd1", [("ab1", late(21)), ("bc1", late(900))]) == "ab1 bc2 cd2"
}

test "goods stay at a hub that has no later departure" {
  expect taken("ab1 bc1 cd1", [("ab1", late(421))]) == "ab1"
  expect taken("ab1 bc1 cd1", [("bc1", late(401))]) == "ab1 bc1"
}

test "goods keep a held leg if they can make it, however late it leaves" {
  expect taken("ab1 bc1", [("ab1", late(50)), ("bc1", held(30))]) == "ab1 bc1"
  expect taken("ab1 bc1", [("ab1", late(51)), ("bc1", held(30))]) == "ab1 bc2"
  expect taken("ab1 bc1", [("ab1", held(900)), ("bc1", held(2000))]) == "ab1 bc1"
}

test "the replacement is the first leg to really leave, even an earlier service" {
  expect taken("ab1 bc1", [("ab1", late(21)), ("bc2", held(201))]) == "ab1 bc3"
  expect taken("ab2 bc2", [("ab2", late(21)), ("bc1", held(201))]) == "ab2 bc1"
  expect taken("ab2 bc2", [("ab2", late(21)), ("bc1", held(200))]) == "ab2 bc3"
}

test "a cancelled leg's replacement is one that runs, and that the goods can make" {
  expect taken("ab1 bc1 cd1", [("bc1", cancelled)]) == "ab1 bc2 cd2"
  expect taken("ab1 bc1 cd1", [("bc1", cancelled), ("ab1", late(221))]) == "ab1 bc3 cd3"
  expect taken("ab1 bc1 cd1", [("bc2", cancelled), ("ab1", late(21))]) == "ab1 bc3 cd3"
}

test "a replacement leaves no earlier than the cancelled leg was scheduled to" {
  expect taken("ab1 bc2", [("bc2", cancelled), ("bc1", held(199))]) == "ab1 bc3"
  expect taken("ab1 bc2", [("bc2", held(100)), ("bc2", cancelled), ("bc1", held(200))]) == "ab1 bc1"
}

test "a first leg's replacement needs no transfer time, and without one the goods stay" {
  expect taken("ab2 bc3", [("ab2", cancelled), ("ab1", held(200))]) == "ab1 bc3"
  expect taken("ab2 bc3", [("ab2", cancelled), ("ab1", held(199))]) == "ab3 bc3"
  expect taken("ab3 bc3", [("ab3", cancelled)]) == ""
}

test "an early replacement may save the next connection" {
  on_bc2 = ("ab1", late(21))
  expect taken("ab1 bc1 cd1", [on_bc2, ("cd1", held(150)), ("bc2", early(50))]) == "ab1 bc2 cd1"
  expect taken("ab1 bc1 cd1", [on_bc2, ("cd1", held(150)), ("bc2", early(49))]) == "ab1 bc2 cd2"
}

test "early goods make a sooner replacement, but keep a booked leg that they can make" {
  on_ab3 = ("ab2", cancelled)
  expect taken("ab2 bc2", [on_ab3, ("bc1", held(300)), ("ab3", early(80))]) == "ab3 bc1"
  expect taken("ab2 bc2", [on_ab3, ("bc1", held(300)), ("ab3", early(79))]) == "ab3 bc3"
  expect taken("ab2 bc2", [("bc1", held(100)), ("ab2", early(99))]) == "ab2 bc2"
}
