// Lemmas, mostly on why the index of mentions gives the same answers as the messages themselves.
part of history

spec fn mentions_of(revisions: [Revision], message: Size, consignment: Text) -> [Mention] {
  revision = revisions.last() else return []
  mentions_of(revisions[..revisions.size - 1], message, consignment)
    + if revision.consignment == consignment { [Mention { message, revision }] } else { [] }
}

spec fn mentions_in(messages: [Message], consignee: Text, consignment: Text) -> [Mention] {
  latest = messages.last() else return []
  at = Size.of(messages.size - 1) else return []
  mentions_in(messages[..at], consignee, consignment)
    + if latest.attempt.consignee == consignee {
      mentions_of(latest.attempt.revisions, at, consignment)
    } else {
      []
    }
}

proof fn outcomes_leave_mentions(a: [Message], b: [Message]) {
  require a.size == b.size, every at in 0..a.size { a[at].attempt == b[at].attempt }
  claim every key: (Text, Text) { mentions_in(a, key.0, key.1) == mentions_in(b, key.0, key.1) }

  if a.size > 0 { outcomes_leave_mentions(a[..a.size - 1], b[..b.size - 1]) }
}

proof fn last_mention(revisions: [Revision], message: Size, consignment: Text) {
  spec mentions = mentions_of(revisions, message, consignment)
  claim every mention in mentions { mention.message == message }
  claim mentions.last()?.revision == revisions.last_where(each => each.consignment == consignment)

  if revisions.size > 0 {
    last_mention(revisions[..revisions.size - 1], message, consignment)
  }
}

proof fn last_mention_is_last_word(
  messages: [Message],
  count: Size,
  consignee: Text,
  consignment: Text,
) {
  require count <= messages.size

  spec mentions = mentions_in(messages[..count], consignee, consignment)
  claim every mention in mentions { mention.message < count }
  claim mentions.last_where(mention => messages.get(mention.message)?.outcome != :unsent)?.revision
    == last_word(messages[..count], consignee, consignment)

  if count > 0 {
    last_mention_is_last_word(messages, count - 1, consignee, consignment)
    last_mention(messages[count - 1].attempt.revisions, count - 1, consignment)
  }
}

proof fn others_leave_last_word(messages: [Message], from: Int, to: Int, consignee: Text) {
  require 0 <= from <= to <= messages.size,
    every at in from..to { not messages[at].reaches(consignee) }
  claim every consignment: Text {
    last_word(messages[..to], consignee, consignment)
      == last_word(messages[..from], consignee, consignment)
  }

  if from < to { others_leave_last_word(messages, from, to - 1, consignee) }
}

// If no two of these optionals have the same key, then nor do the values that are in them.
proof fn distinct_values<T: Exact>(optionals: [T?], values: [T], key: fn(T) -> Text) {
  require identical(values, optionals.filter_map(optional => optional))
  require every later in 0..optionals.size {
    every earlier in 0..later {
      if optionals[earlier] is some(a) and optionals[later] is some(b) { key(a) != key(b) }
    }
  }

  claim values.all_distinct(key)

  if optionals.size > 0 {
    rest = optionals[..optionals.size - 1]
    distinct_values(rest, rest.filter_map(optional => optional), key)
  }
}
