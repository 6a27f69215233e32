#!/usr/bin/env python3
"""Has one station send over 100,000 reads, each in its own request with its own idempotency key.

It takes about a minute. Set PROGRAM to the built server's full path, and PORT to a free port.
"""
import pathlib, sys, tempfile
from concurrent.futures import ThreadPoolExecutor

sys.path.insert(0, str(pathlib.Path(__file__).resolve().parent.parent / "test"))
from harness import Race, connect, running_server

READS, CONNECTIONS = 100_100, 16


def send_share(first):
    race = Race("big", connect())
    for n in range(first, READS, CONNECTIONS):
        read = {"chip": f"chip{n}", "mat": "finish", "at": "2027-03-01T09:00:00Z"}
        reply = race.call("station", "POST", "/reads", {"reads": [read]}, key=f"upload-{n}")
        assert reply == {"added": 1, "duplicates": 0}, (n, reply)


with tempfile.TemporaryDirectory() as data, running_server(DATA=data):
    body = {"name": "Big", "course": {"start": "start", "checkpoints": [], "finish": "finish"}}
    assert Race("big").call("organizer", "PUT", "", body, 201, key="set-up") == body
    with ThreadPoolExecutor(CONNECTIONS) as pool:
        list(pool.map(send_share, range(CONNECTIONS)))
