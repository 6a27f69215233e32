# Race chip result adjudicator

An HTTP service that turns late, repeated and out-of-order timing mat reads into race results.
An organizer sets up the course and the entrants, stations upload reads, and referees disqualify
and reinstate.

## Running it
Each role has a list of `name:token` pairs, separated by commas. Use long, random tokens. To revoke
one, take it out and restart.

    stet build
    ORGANIZER_TOKENS=olga:olga-example-token \
    REFEREE_TOKENS=rita:rita-example-token \
    STATION_TOKENS=van:van-example-token tmp/main

It listens on `HOST` and `PORT` (127.0.0.1:8080), and keeps its data in the folder `DATA` (data).
If callers reach it by a domain name, list that in `HOSTS`.

    race=127.0.0.1:8080/races/city
    as() { name=$1; shift; curl -H "Authorization: Bearer $name-example-token" "$@"; echo; }

    as olga -X PUT $race --json '{"name": "City 10K",
      "course": {"start": "start", "checkpoints": ["5k"], "finish": "finish"}}'
    as olga $race/entrants --json '{"entrants": [{"bib": 1, "name": "Ann", "chip": "A1"}]}'
    as van $race/reads --json '{"reads": [
      {"chip": "A1", "mat": "finish", "at": "2027-03-01T09:42:10.5Z"},
      {"chip": "A1", "mat": "start", "at": "2027-03-01T09:00:05Z"}]}'
    as rita $race/results/1    # no_time, as 5k is missing
    as van $race/reads --json '{"reads": [{"chip": "A1", "mat": "5k", "at": "2027-03-01T09:21:00Z"}]}'
    as rita $race/results      # place 1, in 0:42:05.500
    as rita $race/entrants/1/rulings --json '{"decision": "disqualify", "reason": "Took a bus"}'

## Routes
| Route | Who | What it does |
|-|-|-|
| `PUT /races/:race` | organizer | Sets up or corrects a race |
| `POST /races/:race/entrants` | organizer | Adds runners, or corrects them by bib |
| `DELETE /races/:race/entrants/:bib` | organizer | Withdraws a runner |
| `POST /races/:race/reads` | station | Stores reads, and counts those `added` and the `duplicates` |
| `POST /races/:race/entrants/:bib/rulings` | referee | Records a `disqualify` or a `reinstate` |
| `GET /races/:race/results?offset=0&limit=1000` | any role | The ranked field, and then those with no place |
| `GET /races/:race/results/:bib` | any role | One runner's result |
| `GET /races/:race/entrants/:bib/rulings` | any role | Who ruled what, when and why |
| `GET /races/:race/chips/:chip/reads?from=` | any role | A chip's reads. Pass a page's `next` as `from` |
| `GET /races/:race`, `GET /races/:race/entrants/:bib` | any role | What was set up |
| `GET /healthz` | no token | Whether the server is up |

A result's `status` is `finished`, `no_time` or `disqualified`. With no time, its `problems` are like
`{"kind": "missing", "mat": "5k"}` or `{"kind": "out_of_sequence", "mat": "10k", "after": "5k"}`,
which means that 10k wasn't crossed after 5k. A refusal has an `error` code and a `message`.

**Repeated crossings.** A *run* is one read from each mat, each later than the one before. The run
that counts is the first to finish, taken from its latest possible start. So warming up over the
start, or walking back over the finish, adds nothing to a time.

## What's proved, and what's tested
Proved, taking the library's sign-in and store as given:
- Looking up a chip finds all of its stored reads in that race, and no others. They earn a time
  exactly when they hold a run. It's from the start to the finish of the run described above.
- Otherwise they get at least one problem, and every mat with no read is named. A mat is only called
  out of sequence if an earlier mat has a read that none of its own follows.
- A place is one more than the number of faster runners who aren't disqualified. Every runner who
  has a time and isn't disqualified has a place, nobody else does, and the list is in that order.
- Saving a batch leaves the union of the old reads and the new, and changes nothing else. So neither
  order nor repeats affect what's stored. No route removes a read.
- No route changes a ruling unless a referee called it, so no upload does. A ruling is only ever
  added, in its referee's name, and a disqualified runner's entry can't change.
- A referee can always disqualify or reinstate an entrant who isn't so already, and the reason
  that they gave is saved.

Checked on every request: that a reason isn't blank, and that no two runners share a chip.

Only tested:
- Which role a token gets, and how an uploaded read becomes a stored one.
- That the JSON results put each runner's chip, rulings, time and place together correctly. Times
  and places are compared with a brute-force model, after shuffled and concurrent uploads.
- Exactly which mats are called out of sequence.
- That acknowledged uploads and rulings survive crashes, power cuts and disk faults.

Results are worked out afresh for each request. For 100,000 runners that took 0.3 s with 3 mats, and
under 5 s with 50, when the server used 700 MB for the 5 million reads. slow/ has that run.
