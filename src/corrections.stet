// The route that shows how organizers have changed a race's entries.
import json { Json }
import server/http { Request, Response, SignedIn }
import server/verbs { Verbs }
import ./names { Code }
import ./results { Wanted }
import ./state { Correction, database, State }

pub fn add_routes(edit router: http.Router<Text>) {
  // A full page with long reasons takes more than a request's usual CPU time and memory.
  router.with(http.Options { slow: :finish, memory: 512 << 20 }, group => {
    group.read("GET /races/:race/corrections", list)
  })
}

data CorrectionsPage is Json { total: Int, corrections: List<Correction> }

fn list(_: SignedIn<Text>, request: Request, race: Code, wanted: Wanted) -> Response {
  database.read(request, state => http.json_of(200, page_of(state, race, wanted)))
}

fn page_of(state: State, race: Str, wanted: Wanted) -> CorrectionsPage {
  _ = state.race(race)
  rows = state.corrections.all().under(race).from((race, wanted.offset)).limit(wanted.limit)
  CorrectionsPage { total: state.corrections.count_under(race), corrections: rows.values() }
}
