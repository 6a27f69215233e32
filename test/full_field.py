#!/usr/bin/env python3
"""Runs the largest field through the built server, in the largest batches, and kills it halfway.
The race has as many waves and voids as one can.

The arguments are the number of mats, and how many of them read each runner. With "backwards" after
those, the first page's runners run the wrong way round and nobody else runs, which gives that page
as many problems as one can have.
"""
import random, sys, time

from harness import Race, running_server

RUNNERS, BATCH, MAX_READS = 100_000, 10_000, 5_000_000
WAVES, VOIDS = 100, 1000
MAT_COUNT, READ_COUNT = map(int, sys.argv[1:3] or (3, 3))
IS_BACKWARDS = sys.argv[3:] == ["backwards"]
MATS = [f"mat{n}".ljust(64, "_") for n in range(MAT_COUNT)]
LONGEST_REASON = "\x01" * 1999 + "r"  # JSON takes six bytes for a control character.

call = Race("big").call


def chip(bib):
    return str(bib).zfill(64)


def wave(bib):
    return str(bib % WAVES).zfill(64)


def entrant(bib):
    return {"bib": bib, "name": "n" * 200, "chip": chip(bib), "wave": wave(bib)}


def moment(ms):
    second = time.strftime("%Y-%m-%dT%H:%M:%S", time.gmtime(1_800_000_000 + ms // 1000))
    return f"{second}.{ms % 1000:03}Z"


def read(bib, mat):
    """Higher bibs start later but run faster, so the last to start wins."""
    ms = 20 * bib + (-mat if IS_BACKWARDS else mat) * (200_000 - bib)
    return {"chip": chip(bib), "mat": MATS[mat], "at": moment(ms)}


def set_up():
    course = {"start": MATS[0], "checkpoints": MATS[1:-1], "finish": MATS[-1]}
    call("organizer", "PUT", "", {"name": "Big", "course": course}, 201)
    for n in range(WAVES):
        times = {"gun": moment(-86_400_000 - n), "closes": moment(20 * RUNNERS)}
        call("organizer", "PUT", f"/waves/{wave(n)}", times | {"reason": LONGEST_REASON}, 201)
    for first in range(BATCH, RUNNERS, BATCH):
        call("organizer", "POST", "/entrants", {"entrants": [entrant(first + n) for n in range(BATCH)]})


def enter_late():
    """The first batch's chips have been read by now, so each of its entries is a correction."""
    late = {"entrants": [entrant(bib) for bib in range(BATCH)]}
    assert call("organizer", "POST", "/entrants", late, 409)["error"] == "reason_needed"
    began = time.time()
    assert call("organizer", "POST", "/entrants", late | {"reason": LONGEST_REASON})["field_size"] == RUNNERS
    print(f"entered a batch late in {time.time() - began:.1f} s")
    assert call("organizer", "POST", "/entrants", {"entrants": [entrant(RUNNERS)]}, 409)["error"] == "race_full"


def send_too_many():
    call("organizer", "POST", "/entrants", {"entrants": [entrant(n) for n in range(BATCH + 1)]}, 400)
    call("station", "POST", "/reads", {"reads": [read(n, 0) for n in range(BATCH + 1)]}, 400)


def upload_shuffled():
    order = list(range((BATCH if IS_BACKWARDS else RUNNERS) * READ_COUNT))
    random.Random(1).shuffle(order)
    for first in range(0, len(order), BATCH):
        reads = [read(*divmod(n, READ_COUNT)) for n in order[first:first + BATCH]]
        assert call("station", "POST", "/reads", {"reads": reads})["added"] == BATCH
    assert call("station", "POST", "/reads", {"reads": reads})["duplicates"] == BATCH
    if len(order) == MAX_READS:
        assert call("station", "POST", "/reads", {"reads": [read(RUNNERS, 0)]}, 409)["error"] == "race_full"


def add_voids():
    """These lie between one runner's start and the next, so they have to be searched but cover nothing."""
    for n, bib in enumerate(random.Random(1).sample(range(RUNNERS), VOIDS)):
        void = {"mat": MATS[0], "from": moment(20 * bib + 1), "to": moment(20 * bib + 19)}
        void |= {"chip": None if n % 10 else chip(bib), "reason": LONGEST_REASON}
        call("referee", "POST", "/voids", void, 201)


def correct_a_batch():
    """With no reason, the server has to find out who has a time. With one, it saves the most."""
    renamed = [entrant(bib) | {"name": "m" * 200} for bib in range(BATCH)]
    overfull = {"entrants": [renamed[0], entrant(RUNNERS)]}
    assert call("organizer", "POST", "/entrants", overfull, 409)["error"] == "race_full"
    if READ_COUNT == MAT_COUNT and not IS_BACKWARDS:
        assert call("organizer", "POST", "/entrants", {"entrants": renamed}, 409)["error"] == "reason_needed"
        call("organizer", "POST", "/entrants", {"entrants": renamed, "reason": "Misspelled"})
    else:
        call("organizer", "POST", "/entrants", {"entrants": renamed})
    restored = [entrant(bib) for bib in range(BATCH)]
    call("organizer", "POST", "/entrants", {"entrants": restored, "reason": LONGEST_REASON})


def renumber_and_back():
    """The field is full, and stays so."""
    for bib, new_bib in (RUNNERS - 2, 999_999_999), (999_999_999, RUNNERS - 2):
        began = time.time()
        moved = call("organizer", "POST", f"/entrants/{bib}/renumber", {"bib": new_bib, "reason": LONGEST_REASON})
        print(f"renumbered a runner in {time.time() - began:.3f} s")
        assert moved == entrant(RUNNERS - 2) | {"bib": new_bib}
        call("referee", "GET", f"/entrants/{bib}", status=404)


def check_corrections():
    assert len(call("referee", "GET", "/corrections")["corrections"]) == 1000
    for offset, are_new in (0, True), (2 * BATCH, False):
        page = call("referee", "GET", f"/corrections?offset={offset}&limit={BATCH}")
        assert page["total"] == 3 * BATCH + 2
        assert [it["bib"] for it in page["corrections"]] == list(range(BATCH))
        assert all(it["reason"] == LONGEST_REASON for it in page["corrections"])
        assert all((it["before"] is None) == are_new for it in page["corrections"])


def review_without_ranking(bib, status, ranking_time):
    """Takes the best of several tries, since the machine may be busy."""
    times = []
    for _ in range(5):
        began = time.time()
        assert call("referee", "GET", f"/results/{bib}")["status"] == status
        times.append(time.time() - began)
    assert min(times) < ranking_time / 10, f"a result with no place took {min(times):.2f} s"


def check_results():
    began = time.time()
    results = call("referee", "GET", f"/results?limit={BATCH}")["results"]
    ranking_time = time.time() - began
    print(f"ranked the field in {ranking_time:.1f} s")
    assert len(results) == BATCH
    for index, result in enumerate(results):
        if IS_BACKWARDS:
            expected = [{"kind": "out_of_sequence", "mat": mat, "after": MATS[0]} for mat in MATS[1:]]
            assert (result["bib"], result["problems"]) == (index, expected), result
        elif READ_COUNT == MAT_COUNT:
            bib = RUNNERS - 2 - index  # The fastest is disqualified.
            expected = (bib, index + 1, (MAT_COUNT - 1) * (200_000 - bib))
            assert (result["bib"], result["place"], result["chip_time_ms"]) == expected, result
        else:
            assert [problem["mat"] for problem in result["problems"]] == MATS[READ_COUNT:], result
    review_without_ranking(RUNNERS - 1, "disqualified", ranking_time)


with running_server():
    set_up()
    send_too_many()
    ruling = {"decision": "disqualify", "reason": "r" * 2000}
    call("referee", "POST", f"/entrants/{RUNNERS - 1}/rulings", ruling, 201)
    upload_shuffled()
    add_voids()
    enter_late()
    correct_a_batch()
    renumber_and_back()

# That server was killed, so the checks are of what it had saved.
with running_server() as server:
    check_results()
    check_corrections()
    assert len(call("station", "GET", "/waves")["waves"]) == WAVES
    assert len(call("station", "GET", "/voids")["voids"]) == VOIDS
    server.terminate()
    assert server.wait(30) == 0, "the server didn't stop cleanly"
