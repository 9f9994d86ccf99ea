#!/usr/bin/env python3
"""A mail relay to practise on. It accepts every message from this machine, and delivers none.

It listens on port 2525, or the one that's given, and stops after 10 minutes without a message.
"""
import socket
import sys

port = int(sys.argv[1]) if len(sys.argv) > 1 else 2525


def converse(connection):
    connection.sendall(b"220 ready\r\n")
    lines = connection.makefile("rb")
    for command in lines:
        if command.startswith(b"QUIT"):
            return
        if command.startswith(b"DATA"):
            connection.sendall(b"354 go ahead\r\n")
            while lines.readline() not in (b".\r\n", b""):
                pass
        connection.sendall(b"250 ok\r\n")


with socket.create_server(("127.0.0.1", port)) as server:
    server.settimeout(600)
    print(f"Listening on port {server.getsockname()[1]}", flush=True)
    try:
        while True:
            with server.accept()[0] as connection:
                converse(connection)
    except (socket.timeout, KeyboardInterrupt):
        pass
