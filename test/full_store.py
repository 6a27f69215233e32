#!/usr/bin/env python3
"""Has a station fill the built server's memory with reads, after which only referees can write.

Nothing can be set up once it's full, so each check is first given a race of its own.
"""
import random, uuid

from harness import Race, running_server

ANN, BO = 1, 2
FULL = (507, {"error": "memory", "message": "there's no room to save it"})
SPAN = {"mat": "start", "from": "2027-03-01T08:00:00Z", "to": "2027-03-01T08:05:00Z"}
LONGEST_REASON = "r" * 2000

# The most that README.md says the reserve covers.
RESERVE_REASON = "r" * 900
HISTORY_LENGTHS = range(20 + 1)

# The store only packs the rows of a large table, and a packed row takes more of the reserve.
RUNNERS_PER_LENGTH = 30

rng = random.Random(1)


def new_key():
    return str(uuid.uuid4())


def enter(race, bib, name):
    entrants = [{"bib": bib, "name": name, "chip": f"chip{bib}"}]
    return race.send("organizer", "POST", "/entrants", {"entrants": entrants, "reason": "As on the form"})


def renumber(race, bib, new_bib):
    return race.send("organizer", "POST", f"/entrants/{bib}/renumber", {"bib": new_bib, "reason": "Lost"})


def set_wave(race, name, closes):
    times = {"gun": "2027-03-01T08:00:00Z", "closes": f"2027-03-01T{closes}:00Z"}
    return race.send("organizer", "PUT", f"/waves/{name}", times | {"reason": "Crowded"})


def rule(race, bib, earlier_count, reason, key=None):
    """Disqualifies or reinstates, whichever is next for a runner who has had so many rulings."""
    ruling = {"decision": "reinstate" if earlier_count % 2 else "disqualify", "reason": reason}
    race.call("referee", "POST", f"/entrants/{bib}/rulings", ruling, 201, key)


def add_void(race, reason):
    race.call("referee", "POST", "/voids", SPAN | {"chip": "c" * 64, "reason": reason}, 201)


def rulings_on(race, bib):
    return race.call("referee", "GET", f"/entrants/{bib}/rulings")["rulings"]


def voids_of(race):
    return race.call("referee", "GET", "/voids")["voids"]


def new_race(name):
    """Ann has twice been disqualified and reinstated, and Bo never. There's a wave "red", and void 1."""
    race = Race(name)
    course = {"start": "start", "checkpoints": [], "finish": "finish"}
    race.call("organizer", "PUT", "", {"name": "City", "course": course}, 201)
    assert enter(race, ANN, "Ann")[0] == 200
    assert enter(race, BO, "Bo")[0] == 200
    assert set_wave(race, "red", "08:05")[0] == 201
    add_void(race, LONGEST_REASON)
    for earlier_count in range(4):
        rule(race, ANN, earlier_count, LONGEST_REASON)
    return race


def give_histories(race):
    """Enters runners with each length of history, and returns the bibs that have each length."""
    bibs = {length: [] for length in HISTORY_LENGTHS}
    for bib, length in enumerate(list(HISTORY_LENGTHS) * RUNNERS_PER_LENGTH, start=BO + 1):
        assert enter(race, bib, "Cy")[0] == 200
        for earlier_count in range(length):
            rule(race, bib, earlier_count, "Report")
        bibs[length].append(bib)
    return bibs


def upload_until_refused(race, count, times):
    in_a_row = 0
    for _ in range(50_000):
        reads = [{"chip": rng.randbytes(32).hex(), "mat": "start", "at": SPAN["from"]} for _ in range(count)]
        status, reply = race.send("station", "POST", "/reads", {"reads": reads})
        assert status in (200, 507), (status, reply)
        in_a_row = in_a_row + 1 if status == 507 else 0
        if in_a_row == times:
            return
    assert False, "the memory never filled"


def fill_memory(race):
    """The server's measure of its memory wavers, so one refusal doesn't mean that it stays full."""
    upload_until_refused(race, count=500, times=1)
    upload_until_refused(race, count=5, times=500)


def check_referee_can_rule(race):
    for outcome in "disqualified", "no_time":
        fill_memory(race)
        rule(race, ANN, len(rulings_on(race, ANN)), RESERVE_REASON)
        assert race.call("referee", "GET", f"/results/{ANN}")["status"] == outcome


def check_organizer_is_refused(race):
    fill_memory(race)
    assert enter(race, BO, "Bob") == FULL
    assert race.send("organizer", "DELETE", f"/entrants/{BO}") == FULL
    assert renumber(race, BO, 20) == FULL
    assert renumber(race, ANN, 10) == FULL
    assert race.call("referee", "GET", "/corrections")["total"] == 0
    assert set_wave(race, "red", "08:06") == FULL
    assert set_wave(race, "blue", "08:06") == FULL

    # A request that would be refused anyway still says why.
    assert race.send("organizer", "DELETE", f"/entrants/{ANN}")[1]["error"] == "ruled_on"
    assert renumber(race, BO, ANN)[1]["error"] == "bib_taken"


def check_referee_can_void_and_lift(race):
    fill_memory(race)
    add_void(race, RESERVE_REASON)
    race.call("referee", "POST", "/voids/1/lift", {"reason": RESERVE_REASON})


def check_writes_with_keys_are_saved_once(race):
    rulings, voids = rulings_on(race, ANN), voids_of(race)
    writes = [
        (f"/entrants/{ANN}/rulings", {"decision": "disqualify"}, 201),
        ("/voids", SPAN, 201),
        (f"/voids/{len(voids) + 1}/lift", {}, 200),
    ]
    requests = [(path, body | {"reason": RESERVE_REASON}, status, new_key()) for path, body, status in writes]

    fill_memory(race)
    replies = [race.call("referee", "POST", *request) for request in requests]
    assert [race.call("referee", "POST", *request) for request in requests] == replies
    ruling, _, lifted_void = replies
    assert rulings_on(race, ANN) == rulings + [ruling]
    assert voids_of(race) == voids + [lifted_void]


def check_any_history_takes_another_ruling(race, bibs_by_length):
    fill_memory(race)
    for length, (one, other, *_) in bibs_by_length.items():
        rule(race, one, length, RESERVE_REASON, new_key())
        rule(race, other, length, RESERVE_REASON)


with running_server(STET_MEMORY="128M"):
    races = {name: new_race(name) for name in ("rulings", "refusals", "voids", "keys", "histories")}
    bibs_by_length = give_histories(races["histories"])

    check_referee_can_rule(races["rulings"])
    check_organizer_is_refused(races["refusals"])
    check_referee_can_void_and_lift(races["voids"])
    check_writes_with_keys_are_saved_once(races["keys"])
    check_any_history_takes_another_ruling(races["histories"], bibs_by_length)
