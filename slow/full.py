#!/usr/bin/env python3
"""A server whose memory is full of plans still starts, and works again once it's given more.

This takes about a minute: stet build && PROGRAM=$PWD/tmp/main PORT=7000 slow/full.py
"""
import contextlib
import os
import shutil
import socket
import subprocess
import tempfile

PORT = int(os.environ["PORT"])
SITE = """{"sources": [{"name": "GRID", "rating": 1}], "units": [], "cables": [], "racks": [
  {"name": "RACK", "draw": 1, "protected": false, "feeds": [
    {"breaker": "FEED-A", "from": "GRID", "rating": 1},
    {"breaker": "FEED-B", "from": "GRID", "rating": 1}]}]}"""
READ_BACK = "READBACK 1 STEP 1 OPEN FEED-A"
FILLER = "PLAN " + "x" * 200


def sign_in(name):
    """Returns a function that sends a line, and returns the last line of its reply."""
    stream = socket.create_connection(("127.0.0.1", PORT), timeout=60).makefile("rwb")

    def ask(line):
        stream.write(f"{line}\n".encode())
        stream.flush()
        return next(it for it in stream if it.startswith((b"OK", b"ERR"))).decode().rstrip()

    assert ask(f"LOGIN {name}-0123456789abcdef") == f"OK signed in as {name}"
    return ask


@contextlib.contextmanager
def server_with(memory):
    tokens = ",".join(f"{name}:{name}-0123456789abcdef" for name in ["ann", "bob"])
    with subprocess.Popen(
            [os.environ["PROGRAM"], "--listen", f"127.0.0.1:{PORT}", "--site", "site.json"],
            env={**os.environ, "TOKENS": tokens, "STET_MEMORY": memory},
            stdout=subprocess.PIPE, text=True) as server:
        try:
            assert server.stdout.readline().startswith("listening"), "the server didn't start"
            yield sign_in("ann"), sign_in("bob")
        finally:
            server.kill()


def approve(bob):
    version = bob("CHECK 1").removeprefix("OK safe, version ")
    assert bob(f"APPROVE 1 {version}").startswith("OK")


def main():
    with open("site.json", "w") as file:
        file.write(SITE)

    with server_with("64M") as (ann, bob):
        ann("PLAN The longest that a start may have to suspend")
        for action in ["OPEN", "CLOSE"] * 250:
            ann(f"ADD 1 {action} FEED-A")
        approve(bob)
        ann("START 1")
        assert ann(READ_BACK).startswith("OK go ahead")
        while (reply := bob(FILLER)).startswith("OK"):
            pass
        assert reply.startswith("ERR unsaved")

    # A restart frees some memory, so lower the limit until the server is full from its start.
    os.rename("data", "filled")
    for kilobytes in range(64 * 1024, 0, -512):
        shutil.copytree("filled", "data")
        with server_with(f"{kilobytes}K") as (ann, bob):
            assert ann(READ_BACK).startswith("ERR suspended")
            if bob(FILLER).startswith("ERR unsaved"):
                assert ann("REPORT FEED-A CLOSED") == "OK FEED-A was already closed"
                break
        shutil.rmtree("data")

    with server_with("128M") as (ann, bob):
        approve(bob)
        assert ann(READ_BACK).startswith("OK go ahead")


with tempfile.TemporaryDirectory() as folder:
    os.chdir(folder)
    main()
