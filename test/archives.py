#!/usr/bin/env python3
"""Tries the built server on archives that Python and zlib wrote, and on the largest ones."""
import io
import os
import pathlib
import random
import struct
import time
import zipfile
import zlib

import desk
from desk import call, forbid, kill_and_restart, send, status_of

IS_FULL_SIZE = "FULL_SIZE" in os.environ  # See slow/archives.sh.
PLAN = b"an EVIL plan"
MIB = 1 << 20
evil = None  # the id of the rule against the plan


def forbid_evil():
    global evil
    evil = forbid([b"EVIL"])


def wait_for_screening():
    desk.wait_until(
        lambda: call("GET", "/rules/unopened/catches?limit=1")["pending"] == 0,
        "a file was never screened",
        3600 if IS_FULL_SIZE else 240,
    )


def send_and_wait(content):
    file = send(content, "a.zip")
    wait_for_screening()
    return file


def screen(content):
    """Returns the file's findings by rule, and deletes it."""
    file = send_and_wait(content)
    findings = call("GET", f"/files/{file}/evidence")["findings"]
    call("DELETE", f"/files/{file}", status=204)
    return {finding["rule"]: finding for finding in findings}


class Pipe(io.BytesIO):
    """What's written to this is streamed, with each entry's sizes after its data."""

    def seek(self, *_):
        raise OSError


def zip_of(entries, method=zipfile.ZIP_DEFLATED, out=None, is_zip64=False, is_shuffled=False):
    out = out or io.BytesIO()
    with zipfile.ZipFile(out, "w", method) as archive:
        for name, content in entries:
            with archive.open(name, "w", force_zip64=is_zip64) as entry:
                entry.write(content)
        if is_shuffled:
            random.Random(1).shuffle(archive.filelist)
    return out.getvalue()


def zip_around(content, packed):
    """An archive whose one entry is the given DEFLATE stream."""
    sizes = (zlib.crc32(content), len(packed), len(content))
    fields = struct.pack("<5H3I2H", 20, 0, 8, 0, 33, *sizes, 1, 0)
    entry = b"PK\3\4" + fields + b"a" + packed
    listing = b"PK\1\2\24\0" + fields + bytes(14) + b"a"
    return entry + listing + b"PK\5\6" + struct.pack("<4H2IH", 0, 0, 1, 1, 47, len(entry), 0)


def try_other_writers():
    matches = [{"pattern": 0, "count": 1, "offsets": [3]}]
    expected = [{"path": ["word/é.xml"], "reason": "forbidden", "matches": matches}]
    entries = [("word/", b""), ("empty", b""), ("word/é.xml", PLAN)]
    for method in (zipfile.ZIP_STORED, zipfile.ZIP_DEFLATED):
        for out in (io.BytesIO, Pipe):
            for is_zip64 in (False, True):
                found = screen(zip_of(entries, method, out(), is_zip64))
                assert list(found) == [evil] and found[evil]["entries"] == expected, found
    [entry] = screen(zip_of([("a.txt", PLAN)], zipfile.ZIP_BZIP2))["unopened"]["entries"]
    assert entry["reason"] == "unsupported"


def try_every_way_to_deflate():
    rng = random.Random(1)
    words = [b"EV", b"IL", bytes(300)] + [rng.randbytes(size) for size in range(1, 200)]
    flushes = [zlib.Z_NO_FLUSH, zlib.Z_PARTIAL_FLUSH, zlib.Z_SYNC_FLUSH, zlib.Z_FULL_FLUSH]
    for level in (0, 1, 6, 9):
        for strategy in range(5):
            skewed = bytes(int(rng.expovariate(0.1)) % 256 for _ in range(50_000))
            content = b"".join(rng.choices(words, k=3_000)) + skewed + b"EVIL"
            for edge in range(32_768, len(content), 65_536):
                content = content[: edge - 2] + b"EVIL" + content[edge - 2 :]
            packer = zlib.compressobj(level, zlib.DEFLATED, -15, rng.randint(1, 9), strategy)
            packed = b"".join(
                packer.compress(content[at : at + 70_001]) + packer.flush(rng.choice(flushes))
                for at in range(0, len(content), 70_001)
            )
            found = screen(zip_around(content, packed + packer.flush()))
            offsets = [at for at in range(len(content)) if content.startswith(b"EVIL", at)]
            expected = [{"pattern": 0, "count": len(offsets), "offsets": offsets[:10]}]
            assert list(found) == [evil] and found[evil]["entries"][0]["matches"] == expected


def try_the_limits():
    too_large = {"rule": "unopened", "reason": "too_large", "matches": []}
    tiny = [(str(number), b"x") for number in range(70_000)]
    assert screen(zip_of(tiny[:10_000])) == {}
    assert screen(zip_of(tiny[:10_001])) == {"unopened": too_large}
    assert screen(zip_of([("a", bytes(10 * MIB))])) == {}
    for rest in (tiny, [("b", bytes(100 * MIB))]):
        found = screen(zip_of([("a", PLAN)] + rest))
        assert found["unopened"] == too_large and found[evil]["entry_count"] == 1

    padding = random.Random(1).randbytes(6 * MIB)
    zeros = ("zeros", bytes(506 * MIB))
    assert screen(zip_of([("padding", padding), zeros])) == {}
    assert screen(zip_of([("padding", padding + b"!"), zeros])) == {"unopened": too_large}


def megabytes(field):
    status = pathlib.Path(f"/proc/{desk.server.pid}/status").read_text()
    return int(status.split(field + ":")[1].split()[0]) / 1000


def try_large_inner_archives():
    """Two that are too large for memory, with the entries in no order."""
    rng, count = random.Random(1), 9_990 if IS_FULL_SIZE else 1_500
    size = 169 * MIB // count - 100
    entries = [(str(number), rng.randbytes(size // 20).ljust(size)) for number in range(count)]
    third = zip_of(entries + [("plan", PLAN)], zipfile.ZIP_STORED, is_shuffled=True)
    uncompressed = zip_around(third, zlib.compress(third, 0)[2:-4])
    content = zip_of([("2.zip", uncompressed)])
    has_proc = pathlib.Path("/proc/self/status").exists()
    before = has_proc and megabytes("VmRSS")
    found = screen(content)
    assert list(found) == [evil] and found[evil]["entries"][-1]["path"] == ["2.zip", "a", "plan"]
    assert not has_proc or megabytes("VmHWM") - before < 100, (before, megabytes("VmHWM"))


def slowest_archive(filler_mib):
    """An inner archive, with its entries in no order, among blocks that each need a new code."""
    empty_blocks = bytes.fromhex(
        "04c081000000000010ffd524000e040000000080f8af260170200000000000c47f35098003010000000020feab"
        "49001c080000000000f15f4d02e040000000000088ff6a120007020000000040fc57930038100000000000e2bf9a"
    )
    inner = zip_of([(str(number), bytes(1_500)) for number in range(9_990)], 0, is_shuffled=True)
    chunks = [inner[at : at + 1_000] for at in range(0, len(inner), 1_000)]
    filler = empty_blocks * (filler_mib * MIB // len(chunks) // len(empty_blocks))
    sizes = [struct.pack("<HH", len(chunk), len(chunk) ^ 0xFFFF) for chunk in chunks]
    blocks = [filler + b"\0" + size + chunk for size, chunk in zip(sizes, chunks)]
    packed = b"".join(blocks) + b"\3\0"
    padding = random.Random(1).randbytes(5 * MIB)
    return zip_of([("2.zip", zip_around(inner, packed)), ("padding", padding)])


def try_the_slowest_stream():
    assert screen(slowest_archive(450 if IS_FULL_SIZE else 2)) == {}


def try_a_stranger():
    """One address's slow archives, which each take minutes, don't hold up another's letter."""
    slow, archives, rules = slowest_archive(450), [], []

    def send_archives():
        for _ in range(10):
            archives.append(send(slow, "a.zip", "127.0.0.2"))

    def expect_letter_released(since):
        seconds = since + 10 - time.monotonic()
        desk.wait_until(lambda: status_of(letter) == "released", "the letter was held up", seconds)

    send_archives()
    letter = send(b"hello", "letter.txt")
    expect_letter_released(time.monotonic())

    rules.append(forbid([b"WORSE"]))
    since = time.monotonic()
    send_archives()
    expect_letter_released(since)

    kill_and_restart()
    rules.append(forbid([b"WORST"]))
    expect_letter_released(time.monotonic())

    assert all(status_of(file) == "pending" for file in archives)
    for path in [f"/files/{file}" for file in archives + [letter]] + [f"/rules/{id}" for id in rules]:
        call("DELETE", path, status=204)


def try_the_most_evidence():
    """Every pattern of the largest rulebook is all over entries that have the longest paths."""
    rules = [forbid([b"!!"] * 16) for _ in range(1_999)]
    name = "\1" * 255  # Control characters take the most room in JSON.
    far_in = bytes(3 * MIB) + b"!" * 11
    entries = [(name + str(number), far_in) for number in range(10)]
    entries += [(str(number), b"!!") for number in range(9_980 if IS_FULL_SIZE else 100)]
    inner = zip_of([(name, zip_of(entries))])
    padding = random.Random(1).randbytes(MIB)
    files = [send_and_wait(zip_of([(name, inner), ("padding", padding)])) for _ in range(3)]

    call("DELETE", f"/rules/{evil}", status=204)  # All of them are screened and saved again.
    kill_and_restart()
    wait_for_screening()

    # Control characters also make a name unclear, so `unopened` catches the two inner archives and
    # the ten entries that have them. Findings are in order of their rules' ids, so that's last.
    *findings, unclear = call("GET", f"/files/{files[0]}/evidence")["findings"]
    assert unclear["rule"] == "unopened" and unclear["entry_count"] == 2 + 10
    assert [finding["rule"] for finding in findings] == rules
    assert all(len(finding["entries"]) == 10 for finding in findings)
    assert findings[0]["entry_count"] >= len(entries)
    assert len(call("GET", f"/rules/{rules[0]}/catches")["items"]) == len(files)
    assert len(call("GET", "/files?status=quarantined")["items"]) == len(files)
    for new_name, status in (("b.zip", "quarantined"), ("b" * 250 + ".docx", "pending")):
        assert call("PUT", f"/files/{files[0]}/name", {"name": new_name})["status"] == status
    kill_and_restart()
    wait_for_screening()
    renamed = call("GET", f"/files/{files[0]}")
    assert (renamed["name"], renamed["sent_as"]) == (new_name, "a.zip")
    call("POST", f"/files/{files[0]}/download", status=403)
    call("DELETE", f"/files/{files[0]}", status=204)


desk.run(
    [
        forbid_evil,
        try_large_inner_archives,  # This is the first trial, since it measures the peak memory.
        try_other_writers,
        try_every_way_to_deflate,
        try_the_limits,
        try_the_slowest_stream,
        try_a_stranger,
        try_the_most_evidence,
    ]
)
