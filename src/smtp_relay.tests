test "any sender that's accepted can greet the relay" {
  domain = each(
    "a.example",
    "a_b.example",
    "-a.example",
    "a..example",
    "a.",
    "1",
    "[1.2]",
    "[IPv6:::1]",
    "[]",
    "a".repeat(70),
    "a+b",
    "a/b",
  )
  sender = parse_sender("desk@{domain}") else return
  peer = settings.parse_peer("relay.example:25") else panic("it has a host and a port")
  relay = SmtpRelay { peer, security: :off, login: none, sender }
  expect relay.new_client(sender).stage() is :greeting
}
