"""Starts and calls the built server, for the scripts beside it. With no #!, it isn't one itself."""
import http.client
import json
import os
import subprocess
import time

PORT = int(os.environ["PORT"])
LOGIN = {"name": "root", "password": "a long password"}

server = None  # the process that's running
popen_options = {}
headers = {}


def run(trials, **options):
    """Runs each trial in turn on one new server, as its admin. `options` are for its Popen."""
    popen_options.update(options)
    try:
        start()
        headers["authorization"] = "Bearer " + call("POST", "/login", LOGIN)["token"]
        for trial in trials:
            began = time.monotonic()
            trial()
            print(f"{trial.__name__}: {time.monotonic() - began:.1f} s", flush=True)

        server.terminate()
        assert server.wait(30) == 0
    finally:
        if server:
            server.kill()


def start():
    global server
    settings = {"ADMIN_NAME": LOGIN["name"], "ADMIN_PASSWORD": LOGIN["password"], "DATA": "data"}
    server = subprocess.Popen(
        [os.environ["PROGRAM"]], env=os.environ | settings, stdout=subprocess.PIPE, **popen_options
    )
    assert server.stdout.readline(), "the server didn't start"


def kill_and_restart():
    server.kill()
    server.wait()
    start()


def call(method, path, body=None, status=200, address="127.0.0.1"):
    """Calls the server from `address`, expects `status`, and returns the reply's JSON or bytes."""
    connection = http.client.HTTPConnection("127.0.0.1", PORT, 120, (address, 0))
    if isinstance(body, dict):
        as_json = {"content-type": "application/json"}
        connection.request(method, path, json.dumps(body), headers | as_json)
    else:
        connection.request(method, path, body, headers)
    reply = connection.getresponse()
    content = reply.read()
    connection.close()
    assert reply.status == status, (method, path, reply.status, content[:200])
    return json.loads(content) if "json" in reply.getheader("content-type", "") else content


def forbid(patterns, status=201):
    """Adds a rule against files that have all of the patterns, and returns its id."""
    looks_for = {"forbidden": [{"hex": pattern.hex()} for pattern in patterns]}
    return call("POST", "/rules", {"name": "rule", "looks_for": looks_for}, status).get("id")


def send(content, name="a.bin", address="127.0.0.1"):
    """Sends a whole file, and returns its id."""
    return call("POST", f"/files?name={name}", content, 202, address)["id"]


def status_of(file):
    return call("GET", f"/files/{file}")["status"]


def wait_until(is_done, complaint, seconds=240):
    deadline = time.monotonic() + seconds
    while not is_done():
        assert time.monotonic() < deadline, complaint
        time.sleep(0.02)


def settled_status(file):
    wait_until(lambda: status_of(file) != "pending", "the file was never screened")
    return status_of(file)
