# Race chip result adjudicator

This is an HTTP service that turns a road race's timing reads into ranked results. Each runner wears
a chip, which is read by mats at the start, at checkpoints and at the finish. An organizer sets up
the course, the waves and the entrants. Timing stations upload the reads, which may be late, repeated
or out of order. Referees disqualify and reinstate runners, and void reads that are wrong.

## Timing a race
Build the server, and start it with a list of `name:token` pairs for each role.

    stet build
    ORGANIZER_TOKENS=olga:olga-example-token \
    REFEREE_TOKENS=rita:rita-example-token \
    STATION_TOKENS=van:van-example-token tmp/main

In another terminal, set up a race with one wave and two runners, upload their reads, and ask for
the results.

    race=127.0.0.1:8080/races/city-2027
    as() { name=$1; shift; curl -s -H "Authorization: Bearer $name-example-token" "$@"; echo; }

    as olga -X PUT $race --json '{"name": "City 10K",
      "course": {"start": "start", "checkpoints": ["5k"], "finish": "finish"}}'
    as olga -X PUT $race/waves/red --json '{
      "gun": "2027-03-01T09:00:00Z", "closes": "2027-03-01T09:05:00Z"}'
    as olga $race/entrants --json '{"entrants": [
      {"bib": 1, "name": "Ann", "chip": "A", "wave": "red"},
      {"bib": 2, "name": "Bo", "chip": "B", "wave": "red"}]}'
    as van $race/reads --json '{"reads": [
      {"chip": "A", "mat": "finish", "at": "2027-03-01T09:42:00Z"},
      {"chip": "B", "mat": "finish", "at": "2027-03-01T09:43:00Z"},
      {"chip": "A", "mat": "start", "at": "2027-03-01T09:00:00Z"},
      {"chip": "B", "mat": "start", "at": "2027-03-01T09:02:00Z"},
      {"chip": "A", "mat": "5k", "at": "2027-03-01T09:21:00Z"},
      {"chip": "B", "mat": "5k", "at": "2027-03-01T09:22:00Z"}]}'
    as rita $race/results

It prints these five replies. The long ones are wrapped here, and the wave's `at` is the time at
which you set it. Bo crossed the line after Ann but wins, because he started two minutes later.

    {"name":"City 10K","course":{"start":"start","checkpoints":["5k"],"finish":"finish"}}
    {"wave":"red","gun":"2027-03-01T09:00:00.000Z","closes":"2027-03-01T09:05:00.000Z",
      "history":[{"gun":"2027-03-01T09:00:00.000Z","closes":"2027-03-01T09:05:00.000Z",
      "organizer":"olga","at":"2027-01-07T12:00:00.000Z","reason":null}]}
    {"field_size":2}
    {"added":6,"duplicates":0}
    {"field_size":2,"results":[
      {"place":1,"bib":2,"name":"Bo","wave":"red","status":"finished","chip_time":"0:41:00.000",
      "chip_time_ms":2460000,"gun_time":"0:43:00.000","gun_time_ms":2580000,
      "started_at":"2027-03-01T09:02:00.000Z","finished_at":"2027-03-01T09:43:00.000Z",
      "problems":[],"ruling":null},
      {"place":2,"bib":1,"name":"Ann","wave":"red","status":"finished","chip_time":"0:42:00.000",
      "chip_time_ms":2520000,"gun_time":"0:42:00.000","gun_time_ms":2520000,
      "started_at":"2027-03-01T09:00:00.000Z","finished_at":"2027-03-01T09:42:00.000Z",
      "problems":[],"ruling":null}]}

The server listens on `HOST` and `PORT` (127.0.0.1:8080), and keeps its data in the folder `DATA`
(data). If callers reach it by a domain name, list that in `HOSTS`. Use long, random tokens, with
commas between the pairs. To revoke one, take it out and restart.

**Before a real race:**
- **Give each running of a race its own id,** such as `city-2027`. An id that's used again keeps its
  old reads, so a runner could be given the time that their chip ran last year.
- **A stray crossing can win until a referee voids it.** A chip that's read at the finish just after
  its start, or at the start again just before its finish, gets that short time with no warning. Look
  over the leaders' reads before you publish the results.

## Routes
| Route | Who | What it does |
|-|-|-|
| `PUT /races/:race` | organizer | Sets up or corrects a race |
| `PUT /races/:race/waves/:wave` | organizer | Sets a wave's `gun` and `closes`, with an optional `reason` |
| `POST /races/:race/entrants` | organizer | Adds runners, or corrects them by bib, with an optional `reason`. Each may name a `wave` |
| `DELETE /races/:race/entrants/:bib` | organizer | Withdraws a runner who has no time or ruling, with an optional `reason` |
| `POST /races/:race/entrants/:bib/renumber` | organizer | Gives a runner a new `bib`, with a `reason` |
| `POST /races/:race/reads` | station | Stores reads, and counts those `added` and the `duplicates` |
| `POST /races/:race/entrants/:bib/rulings` | referee | Records a `disqualify` or a `reinstate` |
| `POST /races/:race/voids` | referee | Voids a `mat`'s reads `from` one time `to` another, with a `reason` and an optional `chip` |
| `POST /races/:race/voids/:id/lift` | referee | Lifts a void, with a `reason` |
| `GET /races/:race/results?offset=0&limit=1000` | any role | The ranked field, and then those with no place |
| `GET /races/:race/results/:bib` | any role | One runner's result |
| `GET /races/:race/entrants/:bib/rulings` | any role | Who ruled what, when and why |
| `GET /races/:race/corrections?offset=0&limit=1000` | any role | The `total` and the `corrections`, oldest first |
| `GET /races/:race/waves` | any role | The `waves`, by gun and then name, each with its `history` |
| `GET /races/:race/voids` | any role | The `voids`, oldest first, including those that are `lifted` |
| `GET /races/:race/chips/:chip/reads?from=` | any role | A chip's reads, and whether each is `voided`. Pass a page's `next` as `from` |
| `GET /races/:race`, `GET /races/:race/entrants/:bib` | any role | What was set up |
| `GET /healthz` | no token | Whether the server is up |

A refusal has an `error` code and a `message`. A write that's repeated within a day with the same
`idempotency-key` header gets the first reply, and makes no change. Uploads don't need the header,
and ignore it. NOTES.md has the finer rules, such as which refusal a request gets.

## How results are decided
**Which reads count.** A read doesn't count if a referee has voided it. For a runner in a wave, nor
does any read before the wave's `gun`, or a start read after it `closes`.

**Times.** A *run* is one read that counts from each mat, each later than the one before. A runner's
chip time is that of their first run to finish, taken from its latest possible start. So as long as
each mat reads them in the race, warming up over the start or walking back over the finish adds
nothing. Places go by chip time, across all waves. A runner in a wave also has a `gun_time`, from the
gun to their finish.

**Problems.** A result's `status` is `finished`, `no_time` or `disqualified`. A runner with no run has
`problems`, such as `{"kind": "missing", "mat": "5k"}`, or `{"kind": "out_of_sequence", "mat": "10k",
"after": "5k"}` if 10k wasn't crossed after 5k. The start is `outside_window` if they have unvoided
reads there and none counts.

**Corrections.** A time comes from a chip's reads, so an organizer can change who has one. A
*correction* is therefore kept for good of each change to a runner's name, chip, wave or bib, each
withdrawal, and each new entry whose chip has been read. It has the entry `before` and `after`, and
says who made it and when. It needs a `reason` if the runner had a time or a ruling, their bib
changes, or a chip that has been read changes hands.

## What's proved
These are proved for all inputs, assuming that the library's sign-in and store work.

- **Times.** Every entrant has a result, which is worked out as above from exactly their own chip's
  reads that count. They have a chip time exactly when those hold a run. Otherwise their problems
  name each mat that's at fault and no other, in course order. A gun time runs from their wave's gun
  to the finish that's shown.
- **Places.** A runner has a place exactly when they have a time and their latest ruling didn't
  disqualify them. It's one more than the number of such runners who were faster. While the data stays
  the same, the pages list each entrant once, in order, and agree with each runner's own result.
- **Uploads.** An upload adds its reads to the stored set and changes nothing else, so neither order
  nor repeats matter. It's only acknowledged once it's saved. No route removes a read, or changes a
  course that has one.
- **Roles.** Only an organizer changes a race, a wave or an entry, only a station adds a read, and only
  a referee rules, voids or lifts. Nobody else changes who's disqualified, so no upload does.
- **Rulings.** A ruling is only acknowledged once it's saved, in its referee's name and with its
  reason. No route edits or loses one, and it only moves with its runner, to a new bib. No route
  changes a disqualified runner's entry.
- **Corrections.** No route makes a change that calls for a correction without adding a true one, with
  a reason where one is needed. No route edits, removes or makes up a correction.
- **Reads that stop counting.** No route stops a runner's read from counting unless it also records a
  correction of their entry, a void that covers the read, or a setting of their wave with a reason.
  Voids, lifts and a wave's settings say who made them and when, and stay on record unchanged, except
  that a void can be lifted.
- **Withdrawals.** No route withdraws a runner who has a chip time or has had a ruling. An organizer
  can first take the time away, by correcting the entry or moving its wave, with a reason on record.
- **New bibs.** A renumbered runner has the same result under their new bib, and no entry under the
  old one. That their place is the same is only tested. No route frees a bib and moves its chip to a
  new one in a single step without a record of both numbers.
- **Writes.** A write is accepted exactly when its rules allow it. It's saved as it was sent, and any
  record that it adds has the reason that was sent. A list only changes a runner's wave if its entry
  for them has a `wave`.

**Where the proofs stop.**
- They begin once a request has been parsed and given a role, and end before the reply is written
  as JSON.
- Rules that say "no route", or who may change what, cover every route, including any that's added.
  The others cover the function that does a route's work. The few lines that call it are only tested.
- A request that these rules allow can still fail, if memory or the disk is full or it runs out of
  time. They don't rule out a panic either.
- The check that memory is full, which can refuse a withdrawal or a renumbering, is only tested.
- Repeats with an `idempotency-key` are left to the library, except that a ruling's, a void's or a
  lift's reply is made afresh from the little that it keeps, which is only tested.

## What's only tested
Some rules are checked on every request, and aren't proved: that a name or a reason has a visible
character, that no two runners share a chip, that no span ends before it begins, and the limits on
names and sizes. Tests alone cover these:

- Each token gets the right role, and the server won't start with a bad list of tokens.
- Each path reaches its handler, JSON, dates and `h:mm:ss` times are read and written properly, and
  each refusal has the right code.
- The routes that show anything other than results show what's stored, once each and in order.
- What was acknowledged survives crashes, power cuts and disk faults.
- Callers who act at once get the answers that they would if they took turns.
- On full memory, corrections and waves get 507. On a full disk, so does a renumbering. In both cases
  referees can still rule, void and lift, within the limits below.

The whole server is also compared with a plain model, src/model.tests, after shuffled and concurrent
uploads, and after each step of random race days. To check all of this, run `stet prove --thorough`
and `stet test --thorough --scripts`. The largest races are in slow/.

## Limits
**Sizes.**
- A race has up to 100 checkpoints, 100 waves, 1,000 voids, 100,000 entrants and 5,000,000 reads.
  Voided reads and lifted voids count toward those.
- One request sends up to 10,000 entrants or reads, in up to 4 MiB, or gets up to 10,000 results or
  corrections.
- A race, a wave, a mat or a chip is named by 1 to 64 letters, digits, hyphens or underscores, and
  case matters. A bib is a number from 0 to 999,999,999. A name has up to 200 bytes, and a reason 2,000.
- Times are kept to the millisecond, and have to be in the years 0000 to 9999 in UTC.

**On race day.**
- A course has no laps, and can't change once the race has a read. So test the stations in a race of
  their own. A dead checkpoint leaves everyone without a time.
- No route lists the chips that nobody wears, so a mistyped chip just shows as missing reads.
- Swapping two runners by a list leaves their rulings with the bibs, and nothing links the numbers.
  Nor does anything if a runner is withdrawn and entered again. To move a runner, renumber them.
- A disqualified runner keeps their bib and chip until they're reinstated.
- Without an `idempotency-key`, a repeated void has to be lifted twice, and a late repeat of a
  renumbering can move someone else.

**A full or damaged store.**
- Once the data takes three quarters of the server's memory, or the disk is full, new reads, entries,
  corrections and waves get 507. On full memory, a large upload may get 500 or 503 in its place, and
  a large page may get 503. Smaller pages are still shown.
- Rulings, voids and lifts are then saved out of a reserve. It covers a reason of up to 900 bytes, a
  runner with up to 20 earlier rulings, and a referee's name of up to 32 bytes.
- On a full disk, withdrawals can use that reserve too, and about 3,000 of them can use it up.
- `/healthz` stays 200 when nothing can be saved.
- After a kill, a damaged last record is dropped, and only the log says so.

**Speed.**
- Results serve a few officials at once, and not a crowd, since each page and each placed runner's
  result ranks the field afresh. For 100,000 runners that took 0.3 to 0.5 s with 3 mats, and 4 to 10 s
  and 700 MB with 50. On four cores, 4 such requests at once were answered, but most of 16 got 504.
- A page that would take over 512 MiB to write gets 507, and needs a smaller `limit`.
- A list or a withdrawal may have to find out who has a time, while other writes wait. That took 3 s
  for a list of 10,000 runners on 102 mats, and 5 s for a chip with all 5 million reads.
