// The routes that show results. Results aren't stored: each request works them out from the rows as
// they are then, so they can't depend on the order in which those arrived.
import json { Json }
import server/http { Request, SignedIn }
import server/verbs { Verbs }
import ./names { Bib, Code }
import ./ranking { Leaderboard, Standing }
import ./state { database, Ruling, State }
import ./timing { Fault, Timing }

pub fn add_routes(edit router: http.Router<Text>) {
  // Ranking a large field takes longer than a request's usual CPU limit.
  router.with(http.Options { slow: :finish }, group => {
    group.read("GET /races/:race/results", list)
    group.read("GET /races/:race/results/:bib", show)
  })
}

type Status = finished | no_time | disqualified

// `after` is the earlier mat that an out-of-sequence one should have followed.
data Problem is Json { kind: ProblemKind, mat: Text, after: Text? }
type ProblemKind = missing | out_of_sequence

data RunnerResult {
  place: Int?,
  bib: Int,
  name: Text,
  status: Status,
  chip_time: Text?,
  chip_time_ms: Int?,
  started_at: Moment?,
  finished_at: Moment?,
  problems: List<Problem>,
  ruling: Ruling?,  // The latest one.
}

RunnerResult is Json { writes_null = true }

type PageSize = Int where 1 <= it <= 10_000
data Wanted is http.Query { offset: Size = 0, limit: PageSize = 1000 }
data ResultsPage is Json { field_size: Int, results: List<RunnerResult> }

fn list(_: SignedIn<Text>, request: Request, race: Code, wanted: Wanted) -> ResultsPage {
  database.read(request, state => {
    mats = state.race(race).course.mats()
    board = Leaderboard(field_of(state, race, mats))
    page = board.order[min(wanted.offset, board.order.size)..].first_items(wanted.limit)
    results = page.map(runner => result_of(state, race, mats, board, runner.bib))
    ResultsPage { field_size: board.order.size, results }
  })
}

fn show(_: SignedIn<Text>, request: Request, race: Code, bib: Bib) -> RunnerResult {
  database.read(request, state => {
    _ = state.entrant(race, bib)  // so that a wrong bib doesn't rank the whole field
    mats = state.race(race).course.mats()
    result_of(state, race, mats, Leaderboard(field_of(state, race, mats)), bib)
  })
}

fn field_of(state: State, race: Str, mats: [Code]) -> List<Standing> {
  state.entrants.all().under(race).map(row => {
    standing_of(
      state,
      race,
      row.key().1,
      timing.judge(reads_of(state, race, row.value().chip, mats)),
    )
  })
}

// When a chip was read at each of the mats.
fn reads_of(state: State, race: Str, chip: Str, mats: [Code]) -> List<List<Moment>> {
  claim result.size == mats.size
  claim every index, mat in mats {
    every at: Moment {
      result[index].has(at) == state.reads.has((race, chip, mat, at))
    }
  }

  mats.map(mat => times_at(state, race, chip, mat))
}

fn times_at(state: State, race: Str, chip: Str, mat: Str) -> List<Moment> {
  claim every at: Moment { result.has(at) == state.reads.has((race, chip, mat, at)) }

  // `keys()` would copy every key's texts, and a chip that's left on a mat has a great many.
  var times = List<Moment>()
  for row in state.reads.all().under((race, chip, mat)) {
    invariant every at in times { state.reads.has((race, chip, mat, at)) }
    invariant every at: Moment {
      if state.reads.has((race, chip, mat, at)) {
        times.has(at) or _rest.rows_left().has((race, chip, mat, at))
      }
    }

    times.push(row.key().3)
  }

  times
}

fn standing_of(state: State, race: Str, bib: Bib, judged: Timing) -> Standing {
  Standing { bib, chip_time: judged.chip_time(), is_disqualified: state.is_disqualified(race, bib) }
}

fn result_of(state: State, race: Str, mats: [Code], board: Leaderboard, bib: Bib) -> RunnerResult {
  entrant = state.entrant(race, bib)
  judged = timing.judge(reads_of(state, race, entrant.chip, mats))
  standing = standing_of(state, race, bib, judged)
  (started_at, finished_at, problems): (Moment?, Moment?, List<Problem>) = match judged {
    :timed(run) => (run.first(), run.last(), [])
    :untimed(faults) => (none, none, faults.map(fault => problem_of(fault, mats)))
  }

  RunnerResult {
    place: board.place_of(standing),
    bib,
    name: entrant.name,
    status: status_of(standing),
    chip_time: standing.chip_time.map(clock_text),
    chip_time_ms: standing.chip_time.map(time => time.ms()),
    started_at,
    finished_at,
    problems,
    ruling: state.latest_ruling(race, bib),
  }
}

fn status_of(runner: Standing) -> Status {
  if runner.is_disqualified {
    :disqualified
  } else if runner.chip_time is none {
    :no_time
  } else {
    :finished
  }
}

fn problem_of(fault: Fault, mats: [Code]) -> Problem {
  match fault {
    :missing(mat) => Problem { kind: :missing, mat: mats[mat], after: none }
    :out_of_sequence(mat, after) => Problem {
      kind: :out_of_sequence,
      mat: mats[mat],
      after: mats[after],
    }
  }
}

// As in 1:02:03.250.
fn clock_text(time: Duration) -> Text {
  (seconds, millis) = (time.seconds(), time.ms() % 1000)
  "{seconds / 3600}:{(seconds / 60 % 60).zero_pad(2)}:{(seconds % 60).zero_pad(2)}.{millis.zero_pad(3)}"
}
