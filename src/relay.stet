// The way out for a consignee's message.
import ./notices { Notice }

// The last three hold the reason.
pub type Reply =
  | accepted
  | refused(Text)      // This message wasn't sent, but others may be.
  | unavailable(Text)  // No message can be sent for now.
  | unconfirmed(Text)  // The relay may or may not have taken the message.

pub port Relay {
  send(notice: Notice, message_id: Str) within forever -> ok(Reply)
}
