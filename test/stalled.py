#!/usr/bin/env python3
"""Senders who stall in mid-body mustn't use up the files that the built server may open."""
import resource
import socket
import time

import desk
from desk import PORT, call, send, settled_status

MAX_OPEN_FILES = 1024


def limit_open_files(count):
    resource.setrlimit(resource.RLIMIT_NOFILE, (count, count))


def stall(upload):
    """Sends the first byte of a long piece, and returns the open connection."""
    sender = socket.create_connection(("127.0.0.1", PORT), 120, ("127.0.0.2", 0))
    head = f"PUT /uploads/{upload}/pieces/0 HTTP/1.1\r\nhost: localhost\r\n"
    sender.sendall(f"{head}content-length: 1000000\r\n\r\nx".encode())
    return sender


def try_stalled_senders():
    """As many senders stall as the server may open files, and others are still served."""
    file = send(b"hello", "a.txt")
    assert settled_status(file) == "released"
    upload = call("POST", "/uploads", {"name": "b.txt"}, 201)["id"]
    senders = [stall(upload) for _ in range(MAX_OPEN_FILES)]

    time.sleep(1)
    for _ in range(10):
        assert call("POST", f"/files/{file}/download") == b"hello"
        send(b"from someone else", "c.txt")

    # When they all hang up, those that were waiting for their turn begin at once.
    for sender in senders:
        sender.close()
    time.sleep(1)
    failures = [line for line in open("log") if "http: 500" in line]
    assert not failures, failures[0]


limit_open_files(2 * MAX_OPEN_FILES)  # for the senders' sockets
desk.run(
    [try_stalled_senders],
    stderr=open("log", "w"),
    preexec_fn=lambda: limit_open_files(MAX_OPEN_FILES),
)
