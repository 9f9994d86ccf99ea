// The journal's file, which has a line of JSON for each entry.
import io
import json
import ./coordinator { warn_of_torn_entry }
import ./entries { Entry }
import ./history { History }

pub port Journal {
  // The entry is on the disk when this returns :ok.
  record(entry: Entry) keeps within forever -> ok | failed(Text)
}

pub data JournalFailure { reason: Text }

JournalFailure is Shown {
  fn text(self) -> Text { "couldn't write to the journal: {@reason}" }
}

pub fn record(entry: Entry) {
  match Journal.record(entry) {
    :ok => {}
    :failed(reason) => fail JournalFailure { reason }
    :timed_out | :canceled | :malformed => fail JournalFailure { reason: "it was interrupted" }
  }
}

pub data DamagedJournal { line: Int }

DamagedJournal is Shown {
  fn text(self) -> Text {
    "journal.jsonl, line {@line}: the entry is damaged or out of order"
  }
}

// A crash can leave one entry without its end, or with zeros in it. It can't leave two on a line.
fn may_be_torn(line: [u8]) -> Bool {
  if line.is_empty() or line[1..].contains(`{"entry":`) { return false }
  if line.ends_with("\n") { return line.has(0) }
  _ = json.decode<Entry>(line) catch _ { return true }
  false
}

// Leaves out a last entry that a crash tore, since nothing was sent on the strength of it. Other
// damage can look the same and hide a message that was sent, so the coordinator is told.
fn whole_entries(contents: [u8]) -> [u8] {
  start = (contents.strip_suffix("\n") else contents).find_last('\n').map(at => at + 1) else 0
  if not may_be_torn(contents[start..]) { return contents }

  warn_of_torn_entry(contents[..start].count(byte => byte == '\n') + 1)
  contents[..start]
}

fn parse(entries: [u8]) -> History {
  var history = History.new(), line_number = 0
  for line in entries.split('\n') {
    line_number += 1
    if line.is_empty() { continue }
    entry = json.decode<Entry>(line) catch _ { fail DamagedJournal { line: line_number } }
    if not history.add(entry) { fail DamagedJournal { line: line_number } }
  }

  history
}

// Reads the history without creating or locking the file.
pub fn peek(folder: Path) -> History {
  contents = io.read("{folder}/journal.jsonl") catch io.Error { reason: :missing, .. } { [] }
  parse(whole_entries(contents))
}

// Other runs are kept out for as long as this is held.
pub unique type JournalFile { log: io.Appender }

pub fn open(folder: Path) -> (JournalFile, History) {
  var log = io.open_appender("{folder}/journal.jsonl", wait: 0s)
  contents = log.file.read_all()
  entries = whole_entries(contents)
  history = parse(entries)
  log.cut_to(entries.size)
  if entries.last() is some(byte) and byte != '\n' { log.add("\n") }

  // With all of that on the disk, a crash can tear only the entry that's being added.
  log.sync()
  (JournalFile { log }, history)
}

pub JournalFile is Journal {
  fn record(edit self, entry: Entry) -> Journal.record {
    claim if result is :ok {
      @log.added == old @log.added + json.encode(entry).bytes + ['\n']
        and @log.synced_size == @log.size
    }

    {
      @log.add("{json.encode(entry)}\n")
      @log.sync()
    } catch e {
      return :failed("{e}")
    }

    :ok
  }
}

// An entry reads back as it was recorded.
pub proof fn entry_reads_back(entry: Entry) {
  claim json.try_decode<Entry>(json.encode(entry)) == entry
}
