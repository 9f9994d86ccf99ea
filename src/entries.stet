// The journal's entries. Their names and fields are the file's format.
import json { Json }
import ./notices { Revision }
import ./times { Minute }

// A message that's about to be handed to the relay. Messages are numbered from 1.
pub data Attempt {
  number: Int,
  at: Moment,
  consignee: Text,
  email: Text,
  message_id: Text,
  revisions: List<Revision>,
}

pub type Outcome = sent | unsent
pub data Settlement { number: Int, outcome: Outcome }

// A send has found these goods late, stranded or rebooked. Their booking may change afterward, so
// this keeps the arrival that it gave.
pub data Finding { consignee: Text, consignment: Text, scheduled: Minute }

pub spec fn Finding.is_of(self, key: (Text, Text)) -> Bool { (@consignee, @consignment) == key }

// A message is a finding of each consignment that it lists, since older journals have no others.
pub fn Attempt.findings(self) -> List<Finding> {
  @revisions.map(revision => Finding {
    consignee: @consignee,
    consignment: revision.consignment,
    scheduled: revision.scheduled,
  })
}

// One send's new findings share an entry, so that they take only one sync.
pub data Findings { findings: List<Finding> }

pub type Entry = sending(Attempt) | settled(Settlement) | found(Findings)

pub Entry is Json {
  tag = :member("entry")
  is_saved = true
}
