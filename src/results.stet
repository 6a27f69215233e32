// The routes that show results. Results aren't stored: each request works them out from the rows as
// they are then, so they can't depend on the order in which those arrived.
import json { Json }
import server/http { Request, Response, SignedIn }
import server/verbs { Verbs }
import ./counting { counts, has_unvoided, reads_of }
import ./course { Course }
import ./cover { Cover }
import ./names { Bib, Code }
import ./paging { Paging }
import ./ranking { Leaderboard, Standing }
import ./state { database, Entrant, Ruling, State, Window }
import ./timing { Fault, Timing }

pub fn add_routes(edit router: http.Router<Text>) {
  // Ranking a large field takes longer than a request's usual CPU limit, and a full page with a
  // problem at every mat takes more than its usual memory.
  router.with(http.Options { slow: :finish, memory: 512 << 20 }, group => {
    group.read("GET /races/:race/results", list)
    group.read("GET /races/:race/results/:bib", show)
  })
}

type Status = finished | no_time | disqualified

// `after` is the earlier mat that an out-of-sequence one should have followed.
data Problem is Json { kind: ProblemKind, mat: Text, after: Text? }
type ProblemKind = missing | out_of_sequence | outside_window

pub data RunnerResult {
  place: Int?,
  bib: Int,
  name: Text,
  wave: Code?,
  status: Status,
  chip_time: Text?,
  chip_time_ms: Int?,
  gun_time: Text?,
  gun_time_ms: Int?,
  started_at: Moment?,
  finished_at: Moment?,
  problems: List<Problem>,
  ruling: Ruling?,  // The latest one.
}

RunnerResult is Json { writes_null = true }

data ResultsPage is Json { field_size: Int, results: List<RunnerResult> }

fn list(_: SignedIn<Text>, request: Request, race: Code, wanted: Paging) -> Response {
  // The reply is the JSON of the page that was asked for.
  claim before http.json_of<ResultsPage>(_, sent) {
    any page_of(_, of, part) returned page { of == race and part == wanted and page == sent }
  }

  claim if succeeds {
    any http.json_of<ResultsPage>(_, _) returned reply { identical(reply, result) }
  }

  // Writing a large page's JSON can itself take longer than the CPU limit outside `read`.
  database.read(request, state => http.json_of(200, page_of(state, race, wanted)))
}

fn show(_: SignedIn<Text>, request: Request, race: Code, bib: Bib) -> RunnerResult {
  claim if succeeds {
    any look_up(_, of, asked) returned own { of == race and asked == bib and own == result }
  }

  database.read(request, state => look_up(state, race, bib))
}

fn page_of(state: State, race: Str, wanted: Paging) -> ResultsPage {
  claim succeeds == state.races.has(race)

  // A page is its part of the board, so the pages together list every entrant once.
  claim if succeeds {
    state.races.row(race) is some(found)
      and is_page(result, board_of(state, race, found.course.mats(), Cover(state, race)), wanted)
  }

  // Each line is that runner's own result, so the claims on `look_up` hold of it.
  claim if succeeds {
    every shown in result.results {
      if look_up(state, race, shown.bib) returns own { shown == own }
    }
  }

  mats = state.race(race).course.mats()
  cover = Cover(state, race)
  board = board_of(state, race, mats, cover)
  page = board.order[min(wanted.offset, board.order.size)..].first_items(wanted.limit)
  results =
    page.map(runner => result_of(state, race, mats, cover, runner.bib, it => board.place_of(it)))
  ResultsPage { field_size: board.order.size, results }
}

spec fn is_page(page: ResultsPage, board: Leaderboard, wanted: Paging) -> Bool {
  page.field_size == board.order.size
    and page.results.size == min(wanted.limit, max(board.order.size - wanted.offset, 0))
    and every i, shown in page.results { shown.bib == board.order[wanted.offset + i].bib }
}

pub fn look_up(state: State, race: Str, bib: Bib) -> RunnerResult {
  spec history = state.rulings.row((race, bib)) else []
  spec is_out = history.last() is some(latest) and latest.decision is :disqualify

  // Every entrant has a result, with their own name, wave and latest ruling.
  claim succeeds == (state.races.has(race) and state.entrants.has((race, bib)))
  claim if succeeds {
    result.bib == bib
      and state.entrants.row((race, bib)) is some(entrant)
      and result.name == entrant.name
      and result.wave == entrant.wave
      and result.ruling == history.last()
  }

  // It shows the judgment of their own reads that count, on this race's course.
  claim if succeeds {
    state.races.row(race) is some(found)
      and state.entrants.row((race, bib)) is some(entrant)
      and shows(
        result,
        timing.judge(reads_of(state, race, entrant, found.course.mats(), Cover(state, race))),
        found.course.mats(),
        has_unvoided(state, race, entrant.chip, found.course.start, Cover(state, race)),
      )
  }

  claim if succeeds and result.started_at is some(start) and result.finished_at is some(finish) {
    result.chip_time == some(clock_text(finish - start))
  }

  // A gun time runs from their wave's gun to the finish that's shown, and needs both.
  claim if succeeds and state.entrants.row((race, bib)) is some(entrant) {
    if state.window_of(race, entrant) is some(window) and result.finished_at is some(finish) {
      result.gun_time_ms == some((finish - window.gun).ms())
        and result.gun_time == some(clock_text(finish - window.gun))
    } else {
      result.gun_time_ms is none and result.gun_time is none
    }
  }

  // Nobody who is disqualified or has no time is shown with a place, and everyone else is.
  claim if succeeds {
    (result.status is :disqualified) == is_out
      and (result.status is :finished) == (not is_out and result.chip_time_ms is not none)
      and (result.place is not none) == (result.status is :finished)
  }

  // The place counts the faster runners in the whole field.
  claim if succeeds and result.place is some(place) {
    state.races.row(race) is some(found)
      and result.started_at is some(start)
      and result.finished_at is some(finish)
      and place
        == 1 + board_of(state, race, found.course.mats(), Cover(state, race)).order.count(
          rival => not rival.is_disqualified
            and rival.chip_time is some(theirs)
            and theirs < finish - start
        )
  }

  // Ranking a large field takes seconds, so it's only done to find a place that's shown.
  claim if board_of called { succeeds and result.place is not none }

  mats = state.race(race).course.mats()
  cover = Cover(state, race)
  result_of(
    state,
    race,
    mats,
    cover,
    bib,
    runner => board_of(state, race, mats, cover).place_of(runner),
  )
}

// Whether this bib is entered and has a chip time, which a disqualified runner may.
pub fn has_time(state: State, race: Str, bib: Bib, cover: Cover) -> Bool {
  claim if identical(cover, Cover(state, race)) and look_up(state, race, bib) returns shown {
    result == (shown.chip_time_ms is not none)
  }

  state.races.get(race) is some(found)
    and state.entrants.get((race, bib)) is some(entrant)
    // Most runners with no time haven't finished, which spares a look at every other mat.
    and has_unvoided(state, race, entrant.chip, found.course.finish, cover)
    and timing.judge(reads_of(state, race, entrant, found.course.mats(), cover)) is :timed(_)
}

// The harm to rule out: a time for someone who lacks a read that counts, anywhere along the way.
pub proof fn time_is_earned(state: State, race: Str, bib: Bib, course: Course, entrant: Entrant) {
  require state.races.row(race) is some(found) and found.course == course
  require state.entrants.row((race, bib)) == some(entrant)

  claim if look_up(state, race, bib) returns shown and shown.chip_time_ms is not none {
    shown.started_at is some(start)
      and shown.finished_at is some(finish)
      and counts(state, race, bib, course.start, start)
      and counts(state, race, bib, course.finish, finish)
      and every mat in course.checkpoints {
        any at: Moment { start < at < finish and counts(state, race, bib, mat, at) }
      }
  }

  if timing.judge(reads_of(state, race, entrant, course.mats(), Cover(state, race)))
      is :timed(run) {
    prove every i, mat in course.mats() { counts(state, race, bib, mat, run[i]) } by {
      counting.judged_reads_are_those_that_count(state, race, bib, run[i])
    }
  }
}

// Another harm: a runner is shown a faster time than someone else, but no better a place.
pub proof fn faster_is_shown_ahead(state: State, race: Str, one: Bib, other: Bib) {
  claim if look_up(state, race, one) returns fast and look_up(state, race, other) returns slow {
    if (fast.place, fast.chip_time_ms, slow.place, slow.chip_time_ms)
          is (some(better), some(less), some(worse), some(more))
        and less < more {
      better < worse
    }
  }

  // The faster runner is on the board, so they're counted in the slower one's place.
  if state.races.row(race) is some(found) and state.entrants.has((race, one)) {
    prove if board_of(state, race, found.course.mats(), Cover(state, race)) returns board {
      any runner in board.order { runner.bib == one }
    }
  }
}

pub spec fn is_same_but_for_bib_and_place(one: RunnerResult, other: RunnerResult) -> Bool {
  one == RunnerResult { ..other, bib: one.bib, place: one.place }
}

spec fn shows(shown: RunnerResult, judged: Timing, mats: [Code], has_start: Bool) -> Bool {
  match judged {
    :timed(run) => run.first() is some(start)
      and run.last() is some(finish)
      and shown.started_at == some(start)
      and shown.finished_at == some(finish)
      and shown.chip_time_ms == some((finish - start).ms())
      and shown.problems.size == 0
    :untimed(faults) => shown.started_at is none
      and shown.finished_at is none
      and shown.chip_time_ms is none
      and shown.chip_time is none
      and shown.problems.size == faults.size
      and every i, fault in faults { describes(shown.problems[i], fault, mats, has_start) }
  }
}

spec fn describes(problem: Problem, fault: Fault, mats: [Code], has_start: Bool) -> Bool {
  match fault {
    :missing(mat) => (if mat == 0 and has_start {
      problem.kind is :outside_window
    } else {
      problem.kind is :missing
    })
      and mat < mats.size
      and problem.mat == mats[mat]
      and problem.after is none
    :out_of_sequence(mat, after) => problem.kind is :out_of_sequence
      and after < mat < mats.size
      and problem.mat == mats[mat]
      and problem.after is some(name)
      and name == mats[after]
  }
}

fn board_of(state: State, race: Str, mats: [Code], cover: Cover) -> Leaderboard {
  // Each of the race's entrants is on it once, and nobody else is.
  claim every bib: Bib {
    result.order.count(runner => runner.bib == bib)
      == if state.entrants.has((race, bib)) { 1 } else { 0 }
  }

  // Each is ranked by their own reads that count, and their own latest ruling.
  claim every runner in result.order {
    state.entrants.row((race, runner.bib)) is some(entrant)
      and runner.chip_time == timing.judge(reads_of(state, race, entrant, mats, cover)).chip_time()
      and runner.is_disqualified == state.is_disqualified(race, runner.bib)
  }

  var field = List<Standing>()
  for row in state.entrants.all().under(race) {
    invariant every bib: Bib {
      field.count(runner => runner.bib == bib)
        == if state.entrants.has((race, bib)) and not _rest.rows_left().has((race, bib)) {
          1
        } else {
          0
        }
    }

    invariant every runner in field {
      state.entrants.row((race, runner.bib)) is some(entrant)
        and runner.chip_time
          == timing.judge(reads_of(state, race, entrant, mats, cover)).chip_time()
        and runner.is_disqualified == state.is_disqualified(race, runner.bib)
    }

    prove row.key().0 == race
    judged = timing.judge(reads_of(state, race, row.value(), mats, cover))
    field.push(standing_of(state, race, row.key().1, judged))
  }

  Leaderboard(field)
}

fn standing_of(state: State, race: Str, bib: Bib, judged: Timing) -> Standing {
  Standing { bib, chip_time: judged.chip_time(), is_disqualified: state.is_disqualified(race, bib) }
}

// Calls `place_of` only for a runner who has a place.
fn result_of(
  state: State,
  race: Str,
  mats: [Code],
  cover: Cover,
  bib: Bib,
  place_of: fn(Standing) -> Int?,
) -> RunnerResult {
  entrant = state.entrant(race, bib)
  judged = timing.judge(reads_of(state, race, entrant, mats, cover))
  standing = standing_of(state, race, bib, judged)
  status = status_of(standing)
  (started_at, finished_at, problems): (Moment?, Moment?, List<Problem>) = match judged {
    :timed(run) => (run.first(), run.last(), [])
    :untimed(faults) => {
      has_start = has_unvoided(state, race, entrant.chip, mats[0], cover)
      (none, none, faults.map(fault => problem_of(fault, mats, has_start)))
    }
  }

  gun_time = gun_time_of(state.window_of(race, entrant), finished_at)
  RunnerResult {
    place: if status is :finished { place_of(standing) } else { none },
    bib,
    name: entrant.name,
    wave: entrant.wave,
    status,
    chip_time: standing.chip_time.map(clock_text),
    chip_time_ms: standing.chip_time.map(time => time.ms()),
    gun_time: gun_time.map(clock_text),
    gun_time_ms: gun_time.map(time => time.ms()),
    started_at,
    finished_at,
    problems,
    ruling: state.latest_ruling(race, bib),
  }
}

fn gun_time_of(window: Window?, finish: Moment?) -> Duration? { (try finish) - (try window).gun }

fn status_of(runner: Standing) -> Status {
  if runner.is_disqualified {
    :disqualified
  } else if runner.chip_time is none {
    :no_time
  } else {
    :finished
  }
}

// `has_start` is whether the runner has an unvoided start read, even one that doesn't count.
fn problem_of(fault: Fault, mats: [Code], has_start: Bool) -> Problem {
  match fault {
    :missing(0) if has_start => Problem { kind: :outside_window, mat: mats[0], after: none }
    :missing(mat) => Problem { kind: :missing, mat: mats[mat], after: none }
    :out_of_sequence(mat, after) => Problem {
      kind: :out_of_sequence,
      mat: mats[mat],
      after: mats[after],
    }
  }
}

// As in 1:02:03.250.
fn clock_text(time: Duration) -> Text {
  (seconds, millis) = (time.seconds(), time.ms() % 1000)
  "{seconds / 3600}:{(seconds / 60 % 60).zero_pad(2)}:{(seconds % 60).zero_pad(2)}.{millis.zero_pad(3)}"
}
