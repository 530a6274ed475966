#!/usr/bin/env python3
"""Senders who stall in mid-body mustn't use up the files that the built server may open."""
import http.client
import json
import os
import resource
import socket
import subprocess
import time

PORT = int(os.environ["PORT"])
MAX_OPEN_FILES = 1024
LOGIN = {"name": "root", "password": "a long password"}
headers = {"content-type": "application/json"}


def call(method, path, body, status):
    connection = http.client.HTTPConnection("127.0.0.1", PORT, timeout=120)
    connection.request(method, path, body, headers)
    reply = connection.getresponse()
    content = reply.read()
    connection.close()
    assert reply.status == status, (method, path, reply.status, content[:200])
    return content


resource.setrlimit(resource.RLIMIT_NOFILE, (2 * MAX_OPEN_FILES,) * 2)  # for the senders' sockets
server = subprocess.Popen(
    [os.environ["PROGRAM"]],
    env=os.environ | {"ADMIN_NAME": LOGIN["name"], "ADMIN_PASSWORD": LOGIN["password"]},
    stdout=subprocess.PIPE,
    stderr=open("log", "w"),
    preexec_fn=lambda: resource.setrlimit(resource.RLIMIT_NOFILE, (MAX_OPEN_FILES,) * 2),
)
try:
    assert server.stdout.readline(), "the server didn't start"
    token = json.loads(call("POST", "/login", json.dumps(LOGIN), 200))["token"]
    headers["authorization"] = f"Bearer {token}"
    file = json.loads(call("POST", "/files?name=a.txt", b"hello", 202))["id"]
    while b"pending" in call("GET", f"/files/{file}", None, 200):
        time.sleep(0.05)

    upload = json.loads(call("POST", "/uploads", '{"name":"b.txt"}', 201))["id"]
    start = f"PUT /uploads/{upload}/pieces/0 HTTP/1.1\r\nhost: localhost\r\n"
    start += "content-length: 1000000\r\n\r\nx"
    senders = []
    for _ in range(MAX_OPEN_FILES):
        senders.append(socket.create_connection(("127.0.0.1", PORT), 120, ("127.0.0.2", 0)))
        senders[-1].sendall(start.encode())

    time.sleep(1)
    for _ in range(10):
        assert call("POST", f"/files/{file}/download", None, 200) == b"hello"
        call("POST", "/files?name=c.txt", b"from someone else", 202)

    # When they all hang up, those that were waiting for their turn begin at once.
    for sender in senders:
        sender.close()
    time.sleep(1)
    failures = [line for line in open("log") if "http: 500" in line]
    assert not failures, failures[0]
finally:
    server.kill()
