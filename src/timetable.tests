import ./samples { cancelled, held, late, leg, route }

fn unsorted_timetable() -> Timetable {
  var timetable = Timetable.new()
  for each_leg in [
    leg("night", "AB", 900, 1000),
    leg("slow", "AB", 300, 500),
    leg("rival", "AB express", 200, 250),
    leg("fast", "AB", 300, 400),
    leg("early", "AB", 100, 200),
  ] {
    expect timetable.add_leg(each_leg) is not none
  }

  timetable
}

fn Timetable.next_name(self, ready_at: Int) -> Text? {
  @legs.at(try @next_departure(route("AB"), ready_at)).name
}

test "the next departure is the same route's first that hasn't left" {
  timetable = unsorted_timetable()
  expect timetable.next_name(100) == "early"
  expect timetable.next_name(101) == "fast"
  expect timetable.next_name(301) == "night"
  expect timetable.next_name(901) is none
}

test "of two departures at once, the one that really arrives first is chosen" {
  var timetable = unsorted_timetable()
  fast = timetable.legs.find("fast") else panic("it was added")
  timetable.add_report(fast, late(101))
  expect timetable.next_name(300) == "slow"

  // If they arrive together too, it's the one that was added first.
  timetable.add_report(fast, late(100))
  expect timetable.next_name(300) == "slow"

  timetable.add_report(fast, late(5))
  expect timetable.next_name(300) == "fast"
}

test "a repeated name and a delay past the end of the calendar are refused" {
  var timetable = Timetable.new()
  id = timetable.add_leg(leg("a", "AB", 0, 1)) else panic("the name is free")
  expect timetable.add_leg(leg("a", "BC", 2, 3)) is none
  expect timetable.add_report(id, late(5_000_000_000)) fails :past_calendar
  expect timetable.legs.at(id).report == on_time
}

fn Timetable.report_on(edit self, name: Str, report: Report) {
  @add_report(@legs.find(name) else panic("it was added"), report)
}

test "a held leg departs when it really leaves, until the hold is withdrawn" {
  var timetable = unsorted_timetable()
  timetable.report_on("early", held(300))
  expect timetable.next_name(100) == "fast"
  expect timetable.next_name(each(301, 400)) == "early"
  expect timetable.next_name(401) == "night"

  timetable.report_on("early", late(300))
  expect timetable.next_name(100) == "early"
  expect timetable.next_name(301) == "night"
}

test "of legs that really leave and arrive together, the one that was added first is chosen" {
  var timetable = unsorted_timetable()
  timetable.report_on("early", held(800))
  expect timetable.next_name(900) == "night"

  timetable.report_on("night", held(100))
  timetable.report_on("fast", held(700))
  timetable.report_on("early", held(900))
  expect timetable.next_name(900) == "night"

  timetable.report_on("night", held(101))
  expect timetable.next_name(900) == "fast"
}

test "a leg has to arrive after it really leaves" {
  var timetable = unsorted_timetable()
  expect timetable.report_on("early", :running(105, 5)) fails :arrives_too_soon
  timetable.report_on("early", :running(104, 5))
}

test "a cancelled leg doesn't depart, and has its old place once it's reinstated" {
  var timetable = unsorted_timetable()
  for _ in 0..each(1, 2) { timetable.report_on("slow", cancelled) }
  timetable.report_on("fast", late(100))
  expect timetable.next_name(101) == "fast"

  timetable.report_on("slow", late(0))
  expect timetable.next_name(101) == "slow"
}
