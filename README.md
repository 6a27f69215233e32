# Race chip result adjudicator

An HTTP service that turns late, repeated and out-of-order timing mat reads into race results.
An organizer sets up the course, the waves and the entrants, stations upload reads, and referees
disqualify, reinstate and void reads.

## Running it
Each role has a list of `name:token` pairs, separated by commas. Use long, random tokens. To revoke
one, take it out and restart.

    stet build
    ORGANIZER_TOKENS=olga:olga-example-token \
    REFEREE_TOKENS=rita:rita-example-token \
    STATION_TOKENS=van:van-example-token tmp/main

It listens on `HOST` and `PORT` (127.0.0.1:8080), and keeps its data in the folder `DATA` (data).
If callers reach it by a domain name, list that in `HOSTS`.

    race=127.0.0.1:8080/races/city
    as() { name=$1; shift; curl -H "Authorization: Bearer $name-example-token" "$@"; echo; }

    as olga -X PUT $race --json '{"name": "City 10K",
      "course": {"start": "start", "checkpoints": ["5k"], "finish": "finish"}}'
    as olga $race/entrants --json '{"entrants": [{"bib": 1, "name": "Ann", "chip": "A1"}]}'
    as van $race/reads --json '{"reads": [
      {"chip": "A1", "mat": "finish", "at": "2027-03-01T09:42:10.5Z"},
      {"chip": "A1", "mat": "start", "at": "2027-03-01T09:00:05Z"}]}'
    as rita $race/results/1    # no_time, as 5k is missing
    as van $race/reads --json '{"reads": [{"chip": "A1", "mat": "5k", "at": "2027-03-01T09:21:00Z"}]}'
    as rita $race/results      # place 1, in 0:42:05.500
    as rita $race/entrants/1/rulings --json '{"decision": "disqualify", "reason": "Took a bus"}'

**Before a real race:**
- **Give each running of a race its own id,** such as `city-2027`. An id that's used again keeps its
  old reads, so a runner could be given the time that their chip ran last year.
- **A stray crossing can win until a referee voids it.** A chip that's read at the finish just after
  its start, or at the start again just before its finish, gets that short time with no warning. Look
  over the leaders' reads before you publish the results.

## Routes
| Route | Who | What it does |
|-|-|-|
| `PUT /races/:race` | organizer | Sets up or corrects a race |
| `PUT /races/:race/waves/:wave` | organizer | Sets a wave's `gun` and `closes`, with an optional `reason` |
| `POST /races/:race/entrants` | organizer | Adds runners, or corrects them by bib, with an optional `reason`. Each may name a `wave` |
| `DELETE /races/:race/entrants/:bib` | organizer | Withdraws a runner who has no time or ruling, with an optional `reason` |
| `POST /races/:race/entrants/:bib/renumber` | organizer | Gives a runner a new `bib`, with a `reason` |
| `POST /races/:race/reads` | station | Stores reads, and counts those `added` and the `duplicates` |
| `POST /races/:race/entrants/:bib/rulings` | referee | Records a `disqualify` or a `reinstate` |
| `POST /races/:race/voids` | referee | Voids a `mat`'s reads `from` one time `to` another, with a `reason` and an optional `chip` |
| `POST /races/:race/voids/:id/lift` | referee | Lifts a void, with a `reason` |
| `GET /races/:race/results?offset=0&limit=1000` | any role | The ranked field, and then those with no place |
| `GET /races/:race/results/:bib` | any role | One runner's result |
| `GET /races/:race/entrants/:bib/rulings` | any role | Who ruled what, when and why |
| `GET /races/:race/corrections?offset=0&limit=1000` | any role | The `total` and the `corrections`, oldest first |
| `GET /races/:race/waves` | any role | The `waves`, by gun and then name, each with its `history` |
| `GET /races/:race/voids` | any role | The `voids`, oldest first, including those that are `lifted` |
| `GET /races/:race/chips/:chip/reads?from=` | any role | A chip's reads, and whether each is `voided`. Pass a page's `next` as `from` |
| `GET /races/:race`, `GET /races/:race/entrants/:bib` | any role | What was set up |
| `GET /healthz` | no token | Whether the server is up |

A result's `status` is `finished`, `no_time` or `disqualified`. With no time, its `problems` are like
`{"kind": "missing", "mat": "5k"}` or `{"kind": "out_of_sequence", "mat": "10k", "after": "5k"}`,
which means that 10k wasn't crossed after 5k. A refusal has an `error` code and a `message`.

A race, a wave, a mat or a chip is named by 1 to 64 letters, digits, hyphens or underscores. The PUT
that sets up a race or a wave gets 400 `bad_request` for any other name, with `race` or `wave` as its
`field`. Anywhere else in a path, such a name gets 404.

**Which reads count.** A voided read doesn't. For a runner in a wave, nor does any read before the
`gun`, or a start read after `closes`. Every span includes both its ends, and the rules below are
about the reads that count. If a runner has unvoided start reads and none counts, the start's problem
is `outside_window`, in place of `missing`. A runner with a wave and a chip time also has a `gun_time`,
from the gun to their finish. Places go by chip time, across all waves.

**Waves.** A wave's `history` has its first setting and each change, with who made it, when and why.
Once the race has a read, a change needs a `reason`, or it gets 409 `reason_needed`. An entry that
names a wave that the race doesn't have gets 422 `unknown_wave`. One that leaves out `wave` keeps the
wave that its bib has, which is none for a new bib. Only `"wave": null` takes a runner out.

**Voids.** A void covers its mat's reads in its span, of its chip or else of every chip, whenever
they're uploaded. They stay stored. A lifted void covers nothing, and stays on record with its lift.

**Repeated crossings.** A *run* is one read from each mat, each later than the one before. The run
that counts is the first to finish, taken from its latest possible start. So as long as each mat
reads a runner in the race, warming up over the start or walking back over the finish adds nothing.

**Problems.** A read is *in sequence* if it's later than an in-sequence read of each earlier mat
that has one. A mat with no read is missing, and one whose reads all fail that is out of sequence.

**Corrections.** A *correction* is a change to an entered bib's name, chip or wave, a withdrawal, a
renumbering, or adding a bib whose chip *has been read*. That means that this race has any read of
the chip, whether or not it counts. A time comes from the chip's reads, so an organizer's correction
can change who has a time. Rulings stay with the entry, whatever its name or bib becomes. Each
correction is recorded for good, as in

    {"bib": 1, "new_bib": null, "before": {"name": "Ann", "chip": "A", "wave": null},
     "after": {"name": "Ann", "chip": "B", "wave": null},
     "organizer": "olga", "at": "2027-03-01T10:15:00.000Z", "reason": "Chips were mixed up"}

`before` is null for a new bib, `after` is null for a withdrawal, and `reason` is null if none was
given. A list needs a `reason` beside `entrants`, or else gets 409 `reason_needed`, if it:
- corrects a bib that has a chip time, or has had any ruling
- adds a bib whose chip has been read, or changes a bib's chip from or to one that has.

Withdrawing a bib that has a chip time gets 409 `has_time`, or `ruled_on` if it has had any ruling.
Otherwise, if its chip has been read, it needs a body such as `{"reason": "Fell ill"}`, or it gets 409
`reason_needed`. No body, `{}` and a null reason all mean none.

**A new bib.** A renumbered runner keeps their name, chip, wave and rulings, and the reply is their
entry. The old bib is then free. A new bib that's in use, even by that runner, gets 409 `bib_taken`,
and after that a disqualified runner gets 409 `disqualified`. The correction has the old `bib` and the
`new_bib`, and the same `before` and `after`. Earlier ones keep the bib that they were made under.

## What's proved, and what's tested
**Proved,** assuming that the library's sign-in and store work. "Where the proofs stop", below, has
the gaps that these rules share.

Results:
- Every entrant has a result, with their own name, wave and latest ruling. It's worked out from
  exactly those of their own chip's reads in that race that count, by the voids and the wave's times
  as they stand. So the order in which those arrived doesn't matter.
- They get a time exactly when those reads hold a run. It's from the start to the finish of the run
  described above, and their chip was read at every checkpoint in between.
- Otherwise their problems name every mat that's missing or out of sequence and no other, once
  each and in course order. `after` is the nearest earlier mat that isn't named. A missing start is
  `outside_window` exactly when they have an unvoided start read.
- They have a gun time exactly when they have a wave and a chip time. It runs from that wave's gun to
  the finish that's shown.
- They're shown as disqualified exactly when their latest ruling disqualified them. They have a
  place exactly when they have a time and aren't disqualified. It's one more than the number of
  faster runners who aren't disqualified, so a faster time always has a better place.
- While the data stays the same, the pages list each entrant once, in order of place and then by
  bib. Each line is the same as that runner's own result.

Uploads:
- An upload is accepted exactly when a station sends it, the race exists and has all of its mats,
  and it leaves the race with at most 5,000,000 reads.
- It then leaves the union of the old reads and all that it sent, to the millisecond, and changes
  nothing else. So neither order nor repeats affect what's stored. `added` is how many were new.
- An upload is only acknowledged once the store has saved it.
- No route removes a read, or changes a course that has one.

Rulings:
- No route adds a ruling, or changes who's disqualified, unless a referee called it, so no upload
  does. A ruling is added in its referee's name, and is never edited or lost. It only moves with its
  runner's entry, in a renumbering. A disqualified runner's entry and bib can't change.
- A referee can always disqualify an entrant who isn't, and reinstate one who is. The decision and
  the reason are saved as they were sent, on that runner's record alone. A ruling is only
  acknowledged once the store has saved it.

Set-up:
- No route withdraws a runner while their result shows a chip time. An organizer can first take that
  time away, by correcting the entry or moving its wave, with a reason that stays on record.
- Only an organizer changes a race, a wave or an entry, and only a station adds a read.
- An organizer can set any course until the race has a read, can always correct its name, and can
  withdraw any runner who has no time or ruling, with a reason if their chip has been read.
- Their list of entrants is accepted unless the race or a wave is unknown, it lacks a reason that it
  needs, or it would change a disqualified runner, share a chip or overfill the field.
- A race or an entry is saved as it was sent. Saving it, or withdrawing a runner, changes nothing
  else, except to record a correction.
- A list only changes a bib's wave if its entry for that bib has a `wave`, even a null one.

Waves and voids:
- No route stops a runner's read from counting unless the same change adds a correction of their
  entry, a void that covers the read, or a setting of their wave that has a reason.
- No route adds or lifts a void unless a referee called it. Each is saved in that referee's name with
  the server's time, and no route otherwise edits or removes a void.
- A wave's history is only ever added to, in the organizer's name with the server's time. Once the
  race has a read, each change has a reason.
- An organizer can add a wave to a race that has under 100, and can move one with a reason or before
  any read.
- A referee can void any mat on the course of a race that has under 1,000 voids, and lift any void
  that isn't lifted.
- A wave, a void or a lift is saved as it was sent, to the millisecond. It changes nothing else, so
  it disqualifies or reinstates nobody.

Corrections:
- No route changes a runner's name, chip or wave, or withdraws them, without adding a correction in
  the same change. It has their entry before and after, the organizer's name and the server's time.
- No route edits or removes a correction, or adds one for a bib that's unchanged, or is new with an
  unread chip.
- No route gives a bib a chip that has been read, or takes one from it, without adding a correction
  that has that bib, the organizer's name, the server's time and a reason.
- If the runner's result showed a chip time just before, or they had had a ruling, the correction
  has a reason.
- The corrections that a list or a withdrawal makes have the reason that was sent with it.

New bibs:
- An organizer can give any runner who isn't disqualified any bib that has no entry or ruling. That
  moves their entry and rulings, adds one correction with the reason that was sent, and changes
  nothing else. A refusal changes nothing.
- Their result under the new bib has the same name, wave, times, status, problems and ruling. The old
  bib has no entry, so they're listed once. That their place is the same is only tested.
- A renumbering's correction has both numbers, the organizer's name, the server's time and a reason.
  No route frees a runner's bib and moves their chip to a new one in a single step without that record.
- That doesn't cover giving a runner's name and chip to another bib by a list, or withdrawing and
  entering them again. Those are ordinary corrections: nothing links the two numbers, and any rulings
  stay with the old bib.

**Where the proofs stop.**
- They begin once a request has been parsed and given a role, and end before the reply is written
  as JSON.
- Rules that say "no route", or who may change what, cover every route, including any that's added.
  The others cover the function that does a route's work. The few lines that call it are only tested.
- A request that these rules allow can still fail, if memory or the disk is full or it runs out of
  time. They don't rule out a panic either.
- The check that memory is full, which can refuse a withdrawal or a renumbering, is only tested.
- A write that's repeated within a day with the same `idempotency-key` gets the first reply, and
  makes no change. That's left to the library, except that a ruling's, a void's or a lift's reply
  is made afresh from the little that it keeps, which is only tested. Uploads don't need the header,
  and ignore it.

**Checked on every request:** that a name or a reason has a visible character, that no two runners
share a chip, that no span ends before it begins, and the limits on names and sizes in NOTES.md.

**Only tested:**
- Which role a token gets, and that the server won't start with a token in two lists or a list
  missing.
- Which handler a path reaches, reading and writing JSON and dates, the `h:mm:ss` text of a time,
  and which error code a refusal has.
- The routes that show a race, an entry, a runner's rulings, a chip's reads with their `voided`, the
  waves, the voids and the corrections.
- That corrections and voids are listed once each, in the order that they were made.
- That acknowledged uploads, rulings, corrections, waves, voids and lifts survive crashes, power cuts
  and disk faults.
- That a referee can still rule, void and lift once uploads have filled the server's memory, and
  that corrections, withdrawals, renumberings and waves then get 507. The referee's reason can have
  up to 900 bytes, with or without an `idempotency-key`, and the runner up to 20 earlier rulings (see
  NOTES.md).
- That a referee can also rule, void and lift with such a reason on a full disk.
- That a renumbering gets 507 on a full disk, and leaves its reserve for referees.
- That callers who act at once get the answers that they would if they took turns.

The whole server is also compared with a plain model, src/model.tests, after shuffled and concurrent
uploads, and after each step of random race days that mix in rulings, corrections, withdrawals, new
bibs, waves, voids and lifts.

Each page, and each placed runner's result, ranks the field afresh. For 100,000 runners that took
0.3 to 0.5 s with 3 mats, and 4 to 10 s with 50, when the server used 700 MB for the 5 million reads.
slow/ has that run. On four cores, 4 such requests at once were all answered, but of 16, most got 504
after 30 s. Uploads, rulings and the results of runners with no place stayed quick meanwhile. A page
that would take over 512 MiB to write gets 507, and a large one may get 503 once the server's memory
is full. Both need a smaller `limit`. Ranking takes about as long with 100 waves and 1,000 voids as
with none.

A list of 10,000 corrections takes about 0.3 s. With no reason, the server has to find out who has a
time, while other writes wait. That took 3 s for 10,000 runners who crossed 102 mats out of order, and
5 s to withdraw a runner whose chip had all 5 million reads.

A renumbering takes about 10 ms or less in the largest race. It copies the runner's rulings, which
took 50 ms for 3,400 of the longest.
