import system { FakeDisk }
import ./entries { Attempt, Findings, Settlement }

with Fs, Disk, FileInfo, FileControl = FakeDisk.new()

const first_entry = `{"entry":"sending","number":1,"at":"2027-01-07T08:00:00Z","consignee":"ann","email":"ann@example.com","message_id":"id","revisions":[{"consignment":"bolts","scheduled":100,"revised":200}]}`
const second_entry = `{"entry":"settled","number":1,"outcome":"sent"}`

fn start_with(contents: Str) {
  io.make_folders("work")
  io.save("work/journal.jsonl", contents)
}

test "peeking at a missing journal doesn't create it" {
  io.make_folders("work")
  expect peek("work").next_number() == 1
  expect io.list_names("work").is_empty()
}

test "an entry that a crash tore is dropped, and the next one takes its place" {
  start_with("{first_entry}\n{each("", `{"entry":"sett`, "\u{0}\u{0}\"sent\"\}\n")}")
  expect peek("work").unconfirmed().size == 1

  (file, _) = open("work")
  with Journal = take file {
    expect Journal.record(:settled(Settlement { number: 1, outcome: :sent })) is :ok
  }

  expect io.read_text("work/journal.jsonl") == "{first_entry}\n{second_entry}\n"
}

test "a journal that's cut off anywhere gives the entries that were whole" (
  findings: Findings?,
  drawn: List<(Attempt, Bool?)>,
  cut: u16,
) {
  var entries = List<Entry>()
  if findings is some(found) { entries.push(:found(found)) }
  for at, (attempt, was_sent) in drawn.first_items(3) {
    entries.push(:sending(Attempt { ..attempt, number: at + 1 }))
    if was_sent is some(is_sent) {
      entries.push(:settled(Settlement {
        number: at + 1,
        outcome: if is_sent { :sent } else { :unsent },
      }))
    }
  }

  // These are where each entry ends, before its line break, and the history up to there.
  var history = History.new()
  var stages: List<(Int, History)> = [(0, history)]
  start_with("")
  for entry in entries {
    (file, found) = open("work")
    expect found == history
    with Journal = take file { expect Journal.record(entry) is :ok }
    expect history.add(entry)
    stages.push((io.read("work/journal.jsonl").size - 1, history))
  }

  expect peek("work") == history
  contents = io.read("work/journal.jsonl")
  size = Int(cut) % (contents.size + 1)
  io.save("work/journal.jsonl", contents[..size])
  expect peek("work") == stages.last_where(stage => stage.0 <= size)?.1
}

test "any other damage is refused, and left as it is" {
  contents = "{first_entry}\n{each("nonsense\n", "\u{0}\n{second_entry}\n", "{first_entry}\n")}"
  start_with(contents)
  expect peek("work") fails DamagedJournal { line: 2 }
  expect open("work") fails DamagedJournal { line: 2 }
  expect io.read_text("work/journal.jsonl") == contents
}

test "a second run is kept out" {
  start_with("")
  _first = open("work")
  expect open("work") fails io.Error { reason: :busy, .. }
}

test "however its lines end, a journal keeps every entry or is refused" {
  endings = ["\n", "\r\n", "\n\n", "\r", " ", ""]
  (inner, last) = (endings[each(0..6)], endings[each(0..6)])
  contents = "{first_entry}{inner}{second_entry}{last}"
  start_with(contents)
  if not inner.has('\n') {
    expect peek("work") fails DamagedJournal { line: 1 }
    expect open("work") fails DamagedJournal { line: 1 }
    expect io.read_text("work/journal.jsonl") == contents
    return
  }

  var expected = parse("{first_entry}\n{second_entry}\n")
  (file, found) = open("work")
  expect found == expected and peek("work") == expected

  bounce: Entry = :settled(Settlement { number: 1, outcome: :unsent })
  with Journal = take file { expect Journal.record(bounce) is :ok }
  expect expected.add(bounce) and peek("work") == expected
}
