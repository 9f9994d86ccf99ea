#!/usr/bin/env python3
"""Runs the built program, $PROGRAM, against a small SMTP relay on the loopback address."""
import base64
import email
import email.policy
import os
import select
import shutil
import signal
import socketserver
import ssl
import subprocess
import threading
import time
from pathlib import Path

EXAMPLE = Path(__file__).resolve().parent.parent / "example"
ALPEN, RUHR = "goods@alpen.example", "lager@ruhr.example"
PAUSE = float(os.environ.get("PAUSE", 0.2))  # in seconds, which slow/pause.sh makes longer

subprocess.run(
    "openssl req -x509 -newkey rsa:2048 -nodes -keyout key.pem -out cert.pem -subj /CN=localhost"
    " -addext subjectAltName=IP:127.0.0.1 -addext basicConstraints=CA:FALSE".split(),
    check=True, capture_output=True)
TLS = ssl.SSLContext(ssl.PROTOCOL_TLS_SERVER)
TLS.load_cert_chain("cert.pem", "key.pem")
TRUST = {"SSL_CERT_FILE": os.path.abspath("cert.pem")}  # has the program trust that certificate


class Session(socketserver.BaseRequestHandler):
    def handle(self):
        try:
            self.converse(self.server)
        except OSError:
            pass  # The program hung up, as it does on a certificate that it doesn't trust.

    def secure(self):
        self.request = TLS.wrap_socket(self.request, server_side=True)

    def say(self, reply):
        self.request.sendall(reply.encode() + b"\r\n")

    def converse(self, relay):
        if relay.tls == "implicit":
            self.secure()
        lines = self.request.makefile("rb")
        self.say("220 ready")
        while command := lines.readline().decode().strip():
            if command.startswith("EHLO"):
                offer = "250-STARTTLS\r\n" if relay.tls == "starttls" else ""
                self.say(f"250-hello\r\n{offer}250 AUTH PLAIN")
            elif command == "STARTTLS":
                self.say("220 go ahead")
                self.secure()
                lines = self.request.makefile("rb")
            elif command.startswith("AUTH PLAIN"):
                is_right = base64.b64decode(command.split()[2]) == b"\0desk\0secret"
                self.say("235 welcome" if is_right else "535 wrong password")
            elif command.startswith("RCPT"):
                recipient = command.split("<")[1].rstrip(">")
                if recipient == relay.stalls_on:
                    relay.has_stalled.set()
                    relay.may_go_on.wait(60)
                self.say(relay.recipient_replies.get(recipient, "250 ok"))
            elif command == "DATA":
                self.say("354 go ahead")
                if recipient == relay.pauses_on:
                    time.sleep(PAUSE)
                if recipient == relay.cuts_off:
                    lines.read(100_000)
                    self.say("552 message too big")
                    time.sleep(0.5)
                    return self.request.close()
                data = b""
                while (line := lines.readline()) not in (b".\r\n", b""):
                    data += line
                reply = relay.body_replies.get(recipient, "250 queued")
                if reply == "250 queued":
                    relay.mails.append((recipient, data))
                if reply is None:
                    return
                self.say(reply)
            else:
                self.say("250 ok")


class Relay(socketserver.ThreadingTCPServer):
    """A new relay, and a new copy of the example to go with it."""
    daemon_threads = True

    def __init__(self, tls="off"):
        super().__init__(("127.0.0.1", 0), Session)
        self.tls, self.mails, self.recipient_replies, self.body_replies = tls, [], {}, {}
        self.stalls_on = self.pauses_on = self.cuts_off = None
        self.has_stalled, self.may_go_on = threading.Event(), threading.Event()
        shutil.rmtree("work", ignore_errors=True)
        shutil.copytree(EXAMPLE, "work", ignore=shutil.ignore_patterns("journal.jsonl"))
        threading.Thread(target=self.serve_forever, daemon=True).start()

    def command(self, options="--tls off"):
        arguments = f"notify work --relay 127.0.0.1:{self.server_address[1]} --from desk@a.example"
        return [os.environ["PROGRAM"], *arguments.split(), *options.split()]

    def expect(self, code, recipients, warning="", options="--tls off", **variables):
        """Runs the program, and checks its exit code and all the mail taken so far."""
        run = subprocess.run(
            self.command(options),
            env={**os.environ, **variables}, capture_output=True, text=True, timeout=60 + PAUSE)
        assert run.returncode == code and warning in run.stderr, run
        assert [recipient for recipient, _ in self.mails] == recipients, (self.mails, run)


# A mail program can read what's sent, and a rerun sends no more.
relay = Relay()
relay.expect(0, [ALPEN, RUHR])
relay.expect(0, [ALPEN, RUHR])
mail = email.message_from_bytes(relay.mails[1][1], policy=email.policy.default)
assert mail["To"] == f"Ruhr Bürobedarf <{RUHR}>", mail["To"]
assert "Dear Ruhr Bürobedarf," in mail.get_content()
assert "Connection broken at Rotterdam" in mail.get_content()

# A refusal of the recipient or of the body holds up only that message, until the next run.
relay = Relay()
relay.recipient_replies = {ALPEN: "550 no such user"}
relay.expect(1, [RUHR], "no such user")
relay.recipient_replies, relay.body_replies = {}, {ALPEN: "451 try later"}
relay.expect(1, [RUHR], "try later")
relay.body_replies = {}
relay.expect(0, [RUHR, ALPEN])

# If the body gets no clear answer, it isn't sent again.
for answer in [None, "nonsense", "299 odd"]:
    relay = Relay()
    relay.body_replies = {ALPEN: answer}
    relay.expect(1, [], "wasn't confirmed")
    relay.body_replies = {}
    relay.expect(1, [RUHR], "may not have been sent")

# By the time that the relay stalls on a message, the result of the one before has left the program.
for reply, shown in [("250 ok", f"Sent message 1 to {ALPEN}\n"), ("550 no", "answered 550 no\n")]:
    relay = Relay()
    relay.recipient_replies, relay.stalls_on = {ALPEN: reply}, RUHR
    with subprocess.Popen(relay.command(), stdout=subprocess.PIPE, stderr=subprocess.STDOUT) as run:
        assert relay.has_stalled.wait(60)
        is_ready = select.select([run.stdout], [], [], 0)[0]
        output = run.stdout.read1().decode() if is_ready else ""
        relay.may_go_on.set()
        run.communicate(timeout=60)
    assert output.endswith(shown), output
    assert relay.mails[-1][0] == RUHR

# A reader that has gone, as after `| head`, doesn't stop the mail.
relay = Relay()
reader, writer = os.pipe()
os.close(reader)
assert subprocess.run(relay.command(), stdout=writer, timeout=60).returncode == -signal.SIGPIPE
assert [recipient for recipient, _ in relay.mails] == [ALPEN, RUHR]
relay.expect(0, [ALPEN, RUHR])

# TLS is required unless it's turned off, and needs a trusted certificate.
Relay().expect(1, [], "TLS", options="")
for tls in ["starttls", "implicit"]:
    relay, options = Relay(tls), f"--tls {tls} --user desk"
    relay.expect(1, [], "TLS failed", options, SMTP_PASSWORD="secret")
    relay.expect(1, [], "535", options, SMTP_PASSWORD="wrong", **TRUST)
    relay.expect(0, [ALPEN, RUHR], "", options, SMTP_PASSWORD="secret", **TRUST)


def relay_with_large_message(tls):
    """Alpen's message is 520 KB."""
    relay = Relay(tls)
    with open("work/consignments.csv", "a") as file:
        file.writelines(f"A-{n},alpen,V7 R7a T7\n" for n in range(2000))
    return relay


# A relay may pause inside a large message, or refuse it and hang up, and the others still go out.
for tls in ["off", "starttls", "implicit"]:
    relay, options = relay_with_large_message(tls), f"--tls {tls}"
    relay.cuts_off = ALPEN
    relay.expect(1, [RUHR], 'failed: the relay answered 552 "message too big"', options, **TRUST)
    relay.cuts_off = None
    relay.expect(0, [RUHR, ALPEN], "", options, **TRUST)

    relay = relay_with_large_message(tls)
    relay.pauses_on = ALPEN
    relay.expect(0, [ALPEN, RUHR], "", options, **TRUST)
    assert relay.mails[0][1].count(b"Consignment ") == 2002
