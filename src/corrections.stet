// The record of how organizers have changed a race's entries: adding to it, and the route that
// shows it.
import json { Json }
import server/http { Request, Response, SignedIn }
import server/saved_state { Tx }
import server/verbs { Verbs }
import ./names { Bib, Code, Reason }
import ./paging { Paging }
import ./state { Correction, database, Entrant, State }

pub fn add_routes(edit router: http.Router<Text>) {
  // A full page with long reasons takes more than a request's usual CPU time and memory.
  router.with(http.Options { slow: :finish, memory: 512 << 20 }, group => {
    group.read("GET /races/:race/corrections", list)
  })
}

// Puts a correction at the end of the race's record, in the caller's name and at the present time.
pub fn add(
  edit state: State,
  tx: Tx,
  race: Str,
  bib: Bib,
  before: Entrant?,
  after: Entrant?,
  reason: Reason?,
  new_bib: Bib? = none,
) {
  correction = Correction { bib, new_bib, before, after, organizer: tx.user_id, at: tx.now, reason }
  state.corrections.insert((race, state.corrections.count_under(race)), correction)
}

data CorrectionsPage is Json { total: Int, corrections: List<Correction> }

fn list(_: SignedIn<Text>, request: Request, race: Code, wanted: Paging) -> Response {
  database.read(request, state => http.json_of(200, page_of(state, race, wanted)))
}

fn page_of(state: State, race: Str, wanted: Paging) -> CorrectionsPage {
  _ = state.race(race)
  rows = state.corrections.all().under(race).from((race, wanted.offset)).limit(wanted.limit)
  CorrectionsPage { total: state.corrections.count_under(race), corrections: rows.values() }
}
