#!/usr/bin/env python3
"""Has one station send over 100,000 reads, each in its own request with its own idempotency key.

It takes about a minute. Set PROGRAM to the built server's full path, and PORT to a free port.
"""
import http.client, json, os, subprocess, tempfile
from concurrent.futures import ThreadPoolExecutor

READS, CONNECTIONS = 100_100, 16


def connect():
    return http.client.HTTPConnection("127.0.0.1", int(os.environ["PORT"]))


def call(connection, role, method, path, body, key):
    headers = {"authorization": f"Bearer {role}-0123456789abcdef", "content-type": "application/json"}
    connection.request(method, "/races/big" + path, json.dumps(body), headers | {"idempotency-key": key})
    return json.loads(connection.getresponse().read())


def send_share(first):
    connection = connect()
    for n in range(first, READS, CONNECTIONS):
        read = {"chip": f"chip{n}", "mat": "finish", "at": "2027-03-01T09:00:00Z"}
        reply = call(connection, "station", "POST", "/reads", {"reads": [read]}, f"upload-{n}")
        assert reply == {"added": 1, "duplicates": 0}, (n, reply)


tokens = {f"{role.upper()}_TOKENS": f"{role}:{role}-0123456789abcdef" for role in ("organizer", "referee", "station")}
with tempfile.TemporaryDirectory() as data:
    server = subprocess.Popen([os.environ["PROGRAM"]], env=os.environ | tokens | {"DATA": data}, stdout=subprocess.PIPE)
    try:
        assert server.stdout.readline(), "the server didn't start"
        race = {"name": "Big", "course": {"start": "start", "checkpoints": [], "finish": "finish"}}
        assert call(connect(), "organizer", "PUT", "", race, "set-up") == race
        with ThreadPoolExecutor(CONNECTIONS) as pool:
            list(pool.map(send_share, range(CONNECTIONS)))
    finally:
        server.kill()
        server.wait()
