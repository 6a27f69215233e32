"""Starts the built server and calls it, for the scripts here and in slow/.

It finds the program in PROGRAM and a free port in PORT. It has no #! line, so it isn't run as a test.
"""
import contextlib, http.client, json, os, subprocess

ROLES = ("organizer", "referee", "station")


def token(role):
    return f"{role}-0123456789abcdef"


@contextlib.contextmanager
def running_server(**settings):
    """Each role has one caller, who is named after it. The server is killed when the block ends."""
    tokens = {f"{role.upper()}_TOKENS": f"{role}:{token(role)}" for role in ROLES}
    server = subprocess.Popen([os.environ["PROGRAM"]], env=os.environ | tokens | settings, stdout=subprocess.PIPE)
    try:
        assert server.stdout.readline(), "the server didn't start"
        yield server
    finally:
        server.kill()
        server.wait()


def connect():
    return http.client.HTTPConnection("127.0.0.1", int(os.environ["PORT"]))


class Race:
    """Calls one race's routes. Unless it's given a connection, it makes one for each request."""

    def __init__(self, name, connection=None):
        self.name = name
        self.connection = connection

    def send(self, role, method, path, body=None, key=None):
        """Returns the reply's status and its JSON. `key` is an idempotency key."""
        headers = {"authorization": f"Bearer {token(role)}", "content-type": "application/json"}
        if key:
            headers["idempotency-key"] = key
        connection = self.connection or connect()
        connection.request(method, f"/races/{self.name}{path}", body and json.dumps(body), headers)
        reply = connection.getresponse()
        return reply.status, json.loads(reply.read() or "null")

    def call(self, role, method, path, body=None, status=200, key=None):
        """Returns the reply's JSON, and fails unless it has this status."""
        got, reply = self.send(role, method, path, body, key)
        assert got == status, (method, self.name, path, got, str(reply)[:300])
        return reply
