// Lemmas on why the index of mentions gives the same answers as the messages themselves.
part of history

spec fn mentions_of(revisions: [Revision], message: Size, consignment: Text) -> [Mention] {
  revision = revisions.last() else return []
  mentions_of(revisions[..revisions.size - 1], message, consignment)
    + if revision.consignment == consignment { [Mention { message, revision }] } else { [] }
}

spec fn mentions_in(messages: [Message], consignee: Text, consignment: Text) -> [Mention] {
  latest = messages.last() else return []
  at = Size.of(messages.size - 1) else return []
  mentions_in(messages[..at], consignee, consignment)
    + if latest.attempt.consignee == consignee {
      mentions_of(latest.attempt.revisions, at, consignment)
    } else {
      []
    }
}

proof fn outcomes_leave_mentions(a: [Message], b: [Message]) {
  require a.size == b.size, every at in 0..a.size { a[at].attempt == b[at].attempt }
  claim every key: (Text, Text) { mentions_in(a, key.0, key.1) == mentions_in(b, key.0, key.1) }

  if a.size > 0 { outcomes_leave_mentions(a[..a.size - 1], b[..b.size - 1]) }
}

proof fn last_mention(revisions: [Revision], message: Size, consignment: Text) {
  spec mentions = mentions_of(revisions, message, consignment)
  claim every mention in mentions { mention.message == message }
  claim mentions.last()?.revision == revisions.last_where(each => each.consignment == consignment)

  if revisions.size > 0 {
    last_mention(revisions[..revisions.size - 1], message, consignment)
  }
}

proof fn last_mention_is_last_word(
  messages: [Message],
  count: Size,
  consignee: Text,
  consignment: Text,
) {
  require count <= messages.size

  spec mentions = mentions_in(messages[..count], consignee, consignment)
  claim every mention in mentions { mention.message < count }
  claim mentions.last_where(mention => messages.get(mention.message)?.outcome != :unsent)?.revision
    == last_word(messages[..count], consignee, consignment)

  if count > 0 {
    last_mention_is_last_word(messages, count - 1, consignee, consignment)
    last_mention(messages[count - 1].attempt.revisions, count - 1, consignment)
  }
}
