#!/usr/bin/env python3
"""Tries the built server on what a simulation can't show: the largest rulebook and files, a real
kill, a sender who hangs up, and a stored file that's damaged."""
import hashlib
import http.client
import os
import pathlib
import random
import socket
import time

import desk
from desk import PORT, call, forbid, send, settled_status

MAX_FILE = 256 << 20
NEAR_MISS_BYTES = int(os.environ.get("NEAR_MISS_MIB", 16)) << 20  # See slow/near_misses.sh.
LONG_PATTERNS = [random.Random(seed).randbytes(512) for seed in range(127)]


def send_in_pieces(content, piece_size):
    upload = call("POST", "/uploads", {"name": "a.bin"}, 201)["id"]
    for number, at in enumerate(range(0, len(content), piece_size)):
        path, piece = f"/uploads/{upload}/pieces/{number}", content[at : at + piece_size]
        if at + len(piece) == MAX_FILE:
            call("PUT", path, piece + b"!", 413)
        call("PUT", path, piece, 204)
    return call("POST", f"/uploads/{upload}/finish", {"size": len(content)}, 202)["id"]


def try_hanging_up():
    with socket.create_connection(("127.0.0.1", PORT)) as sender:
        sender.sendall(b"POST /files?name=a HTTP/1.1\r\nhost: localhost\r\n")
        sender.sendall(b"content-length: 100\r\n\r\nonly the start")
        sender.shutdown(socket.SHUT_WR)
        sender.recv(1000)
    assert call("GET", "/files")["items"] == []


def stored_path(content):
    stored = pathlib.Path("data/pieces").iterdir()
    [path] = [p for p in stored if p.stat().st_size == len(content) and p.read_bytes() == content]
    return path


def try_damage_after_release():
    """A download sends no byte that has changed since the file was screened."""
    first, second = (random.Random(seed).randbytes(5 << 20) for seed in range(2))
    file = send_in_pieces(first + second, len(first))
    assert settled_status(file) == "released"
    first_path, second_path = stored_path(first), stored_path(second)

    first_path.write_bytes(b"EVIL" + first[4:])
    assert "error" in call("POST", f"/files/{file}/download", status=500)
    first_path.write_bytes(first)

    second_path.write_bytes(b"EVIL" + second[4:])
    try:
        call("POST", f"/files/{file}/download")
        assert False, "the download looked complete"
    except http.client.IncompleteRead as broken_off:
        assert first.startswith(broken_off.partial)
    second_path.write_bytes(second)
    assert call("POST", f"/files/{file}/download") == first + second


def try_a_damaged_file():
    """A file whose bytes have changed on disk stays pending, and holds up no other."""
    content = b"this ends in a WORM"
    damaged, other = send(content), send(b"hello")
    assert settled_status(damaged) == "released"
    path = stored_path(content)
    intact = path.read_bytes()
    path.write_bytes(intact.replace(b"WORM", b"WARM"))
    rule = forbid([b"WORM"])
    assert settled_status(other) == "released"
    time.sleep(0.5)
    call("POST", f"/files/{damaged}/download", status=409)
    assert call("GET", f"/rules/{rule}/catches")["pending"] == 1
    path.write_bytes(intact)
    assert settled_status(damaged) == "quarantined"
    call("DELETE", f"/rules/{rule}", status=204)


def try_the_largest_rulebook():
    """The later trials run under it. Its short patterns all end at each byte of a run of zeros."""
    forbid([bytes(size) for size in range(1, 16)] + [bytes(391)])
    for pattern in LONG_PATTERNS:
        forbid([pattern])
    forbid([b"x"], status=409)


def try_a_match_at_every_byte():
    file = send(bytes(MAX_FILE))
    assert settled_status(file) == "quarantined"
    [finding] = call("GET", f"/files/{file}/evidence")["findings"]
    assert finding["matches"][0] == {"pattern": 0, "count": MAX_FILE, "offsets": list(range(10))}
    assert finding["matches"][15]["count"] == MAX_FILE - 390


def try_one_hit_among_near_misses():
    """Near misses take the matcher all over its table. The one hit straddles the last two of 1,000
    pieces, and the server is killed while it's looking for it."""
    near_misses = b"".join(long[:-1] + bytes([long[-1] % 255 + 1]) for long in LONG_PATTERNS)
    content = bytearray(near_misses * (NEAR_MISS_BYTES // len(near_misses) + 1))
    del content[NEAR_MISS_BYTES:]
    content = content.rjust(MAX_FILE, b"\xff")
    piece_size = MAX_FILE // 1000 + 1
    hit = 999 * piece_size - 100
    content[hit : hit + 512] = LONG_PATTERNS[0]
    file = send_in_pieces(content, piece_size)
    desk.kill_and_restart()

    assert settled_status(file) == "quarantined"
    [finding] = call("GET", f"/files/{file}/evidence")["findings"]
    assert finding["matches"] == [{"pattern": 0, "count": 1, "offsets": [hit]}]
    exception = {"sha256": hashlib.sha256(content).hexdigest(), "reason": "It's only a test."}
    call("POST", f"/rules/{finding['rule']}/exceptions", exception, 201)
    assert call("POST", f"/files/{file}/download") == content


def try_the_largest_piece():
    content = random.Random("harmless").randbytes(1 << 20) * (MAX_FILE >> 20)
    file = send(content)
    assert settled_status(file) == "released"
    assert call("POST", f"/files/{file}/download") == content


desk.run(
    [
        try_hanging_up,  # This is first, since it expects there to be no files.
        try_a_damaged_file,
        try_damage_after_release,
        try_the_largest_rulebook,
        try_a_match_at_every_byte,
        try_one_hit_among_near_misses,
        try_the_largest_piece,
    ]
)
