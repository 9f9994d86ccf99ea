fn reformatted(text: Str) -> Text? { parse(text).map(read => format(read.minute, read.offset)) }

expect parse("1970-01-01 02:30+01:00") == LocalTime { minute: 90, offset: 60 }
expect reformatted("2027-01-07T08:30:00Z") == "Thu 2027-01-07 08:30 UTC"
expect reformatted("2027-01-07 23:30-03:30") == "Thu 2027-01-07 23:30 UTC-03:30"

test "a time needs an offset, a real date and whole minutes" {
  expect parse(each("", "2027-01-07 08:30", "2027-02-30 08:30Z", "2027-01-07 08:30:15Z")) is none
}

test "the ends of the calendar can be shown at any offset" {
  expect parse("0001-01-01 00:00Z")?.minute == first_minute
  expect parse("9999-12-30 23:59Z")?.minute == last_minute
  expect parse("9999-12-31 00:00Z") is none
  expect format(last_minute, 1439) == "Fri 9999-12-31 23:58 UTC+23:59"
  expect format(first_minute, -1439) == "Sun 0000-12-31 00:01 UTC-23:59"
}
