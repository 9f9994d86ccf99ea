import ./samples { leg, route }

fn unsorted_timetable() -> Timetable {
  var timetable = Timetable.new()
  for each_leg in [
    leg("night", "AB", 900, 1000),
    leg("slow", "AB", 300, 500),
    leg("rival", "AB express", 200, 250),
    leg("fast", "AB", 300, 400),
    leg("early", "AB", 100, 200),
  ] {
    expect timetable.add_leg(each_leg) is not none
  }

  timetable
}

fn Timetable.next_name(self, ready_at: Int) -> Text? {
  @legs.at(try @next_departure(route("AB"), ready_at)).name
}

test "the next departure is the same route's first that hasn't left" {
  timetable = unsorted_timetable()
  expect timetable.next_name(100) == "early"
  expect timetable.next_name(101) == "fast"
  expect timetable.next_name(301) == "night"
  expect timetable.next_name(901) is none
}

test "of two departures at once, the one that really arrives first is chosen" {
  var timetable = unsorted_timetable()
  fast = timetable.legs.find("fast") else panic("it was added")
  expect timetable.report_delay(fast, 101)
  expect timetable.next_name(300) == "slow"

  // If they arrive together too, it's the one that was added first.
  expect timetable.report_delay(fast, 100)
  expect timetable.next_name(300) == "slow"

  expect timetable.report_delay(fast, 5)
  expect timetable.next_name(300) == "fast"
}

test "a repeated name and a delay past the end of the calendar are refused" {
  var timetable = Timetable.new()
  id = timetable.add_leg(leg("a", "AB", 0, 1)) else panic("the name is free")
  expect timetable.add_leg(leg("a", "BC", 2, 3)) is none
  expect not timetable.report_delay(id, 5_000_000_000)
  expect timetable.legs.at(id).delay == 0
}
