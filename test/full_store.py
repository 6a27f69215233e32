#!/usr/bin/env python3
"""Has a station fill the built server's memory with reads, after which only referees can write."""
import http.client, json, os, random, subprocess, uuid

ROLES = ("organizer", "referee", "station")
DECISIONS = ("disqualify", "reinstate")
FULL = (507, {"error": "memory", "message": "there's no room to save it"})
rng = random.Random(1)


def call(role, method, path, body=None, key=None):
    connection = http.client.HTTPConnection("127.0.0.1", int(os.environ["PORT"]))
    headers = {"authorization": f"Bearer {role}-0123456789abcdef", "content-type": "application/json"}
    if key:
        headers["idempotency-key"] = key
    connection.request(method, "/races/city" + path, body and json.dumps(body), headers)
    reply = connection.getresponse()
    return reply.status, json.loads(reply.read() or "null")


def upload_strays(count):
    reads = [{"chip": rng.randbytes(32).hex(), "mat": "start", "at": "2027-03-01T08:00:00Z"} for _ in range(count)]
    return call("station", "POST", "/reads", {"reads": reads})


def rule(decision, reason, bib=1, key=None):
    return call("referee", "POST", f"/entrants/{bib}/rulings", {"decision": decision, "reason": reason}, key)


def void(reason):
    span = {"from": "2027-03-01T08:00:00Z", "to": "2027-03-01T08:05:00Z"}
    return call("referee", "POST", "/voids", span | {"mat": "start", "chip": "c" * 64, "reason": reason})


def set_wave(name, closes):
    times = {"gun": "2027-03-01T08:00:00Z", "closes": f"2027-03-01T{closes}:00Z"}
    return call("organizer", "PUT", f"/waves/{name}", times | {"reason": "Crowded"})


def enter(bib, name):
    entrants = [{"bib": bib, "name": name, "chip": f"chip{bib}"}]
    return call("organizer", "POST", "/entrants", {"entrants": entrants, "reason": "As on the form"})


def renumber(bib, new_bib):
    return call("organizer", "POST", f"/entrants/{bib}/renumber", {"bib": new_bib, "reason": "Lost"})


def upload_until_refused(count, times):
    in_a_row = 0
    for _ in range(50_000):
        status, reply = upload_strays(count)
        assert status in (200, 507), (status, reply)
        in_a_row = in_a_row + 1 if status == 507 else 0
        if in_a_row == times:
            return
    assert False, "the memory never filled"


def fill_memory():
    """The server's measure of its memory wavers, so one refusal doesn't mean that it stays full."""
    upload_until_refused(count=500, times=1)
    upload_until_refused(count=5, times=500)


def write_twice_with_keys():
    """Bib 1 has had 4 rulings, and the race 2 voids."""
    reason = {"reason": "r" * 900}
    span = {"mat": "start", "from": "2027-03-01T08:00:00Z", "to": "2027-03-01T08:05:00Z"}
    writes = [("/entrants/1/rulings", {"decision": "disqualify"}), ("/voids", span), ("/voids/3/lift", {})]
    requests = [("referee", "POST", path, body | reason, str(uuid.uuid4())) for path, body in writes]
    replies = [call(*request) for request in requests]
    assert [status for status, _ in replies] == [201, 201, 200], replies
    assert [call(*request) for request in requests] == replies
    assert call("referee", "GET", "/entrants/1/rulings")[1]["rulings"][4:] == [replies[0][1]]
    assert call("referee", "GET", "/voids")[1]["voids"][2:] == [replies[2][1]]


def give_histories():
    """Returns each bib with how many rulings it has had. So many rows make the store pack them."""
    histories = [(100 + n, n % 21) for n in range(630)]
    for bib, count in histories:
        assert enter(bib, "Cy")[0] == 200
        for n in range(count):
            assert rule(DECISIONS[n % 2], "Report", bib)[0] == 201
    return histories


tokens = {f"{role.upper()}_TOKENS": f"{role}:{role}-0123456789abcdef" for role in ROLES}
settings = os.environ | tokens | {"STET_MEMORY": "128M"}
server = subprocess.Popen([os.environ["PROGRAM"]], env=settings, stdout=subprocess.PIPE)
try:
    assert server.stdout.readline(), "the server didn't start"
    course = {"start": "start", "checkpoints": [], "finish": "finish"}
    assert call("organizer", "PUT", "", {"name": "City", "course": course})[0] == 201
    assert call("organizer", "POST", "/entrants", {"entrants": [{"bib": 1, "name": "Ann", "chip": "A"}]})[0] == 200
    assert enter(2, "Bo")[0] == 200
    histories = give_histories()
    assert set_wave("red", "08:05")[0] == 201
    assert void("r" * 2000)[0] == 201
    for decision in "disqualify", "reinstate":
        assert rule(decision, "r" * 2000)[0] == 201
    for decision, outcome in ("disqualify", "disqualified"), ("reinstate", "no_time"):
        fill_memory()
        status, reply = rule(decision, "r" * 900)  # The store's reserve takes changes of up to about 1 KB.
        assert status == 201, (status, reply)
        assert call("referee", "GET", "/results/1")[1]["status"] == outcome
    fill_memory()
    assert enter(2, "Bob") == FULL
    assert call("organizer", "DELETE", "/entrants/2") == FULL
    assert call("organizer", "DELETE", "/entrants/1")[1]["error"] == "ruled_on"
    assert renumber(2, 20) == FULL
    assert renumber(1, 10) == FULL
    assert renumber(2, 1)[1]["error"] == "bib_taken"
    assert call("referee", "GET", "/corrections")[1]["total"] == 0
    assert set_wave("red", "08:06") == FULL
    assert set_wave("blue", "08:06") == FULL
    assert void("r" * 900)[0] == 201
    assert call("referee", "POST", "/voids/1/lift", {"reason": "r" * 900})[0] == 200
    fill_memory()
    write_twice_with_keys()
    fill_memory()
    for bib, count in histories[:42]:
        status, reply = rule(DECISIONS[count % 2], "r" * 900, bib, str(uuid.uuid4()) if bib < 121 else None)
        assert status == 201, (bib, count, status, reply)
finally:
    server.kill()
