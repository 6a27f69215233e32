// The routes that say who is running, and with which chip.
import error
import json { Json }
import server/http { Request, Response, SignedIn }
import server/verbs { Verbs }
import ./access
import ./names { Bib, Code, Name }
import ./state { database, Entrant, State }

const max_field_size = 100_000

pub fn add_routes(edit router: http.Router<Text>) {
  router.with(http.Options { max_body: 4 << 20, cpu: 2s }, group => {
    group.write("POST /races/:race/entrants", enter)
  })

  router.read("GET /races/:race/entrants/:bib", show)
  router.write("DELETE /races/:race/entrants/:bib", withdraw)
}

data Entry is Json { bib: Bib, name: Name, chip: Code }

type Entries = List<Entry> where it.size <= 10_000, "can have at most 10,000 entrants"

data EntryList is Json { entrants: Entries }
  where Set.of(entrants.map(entry => entry.bib)).size == entrants.size, "can't have a bib twice"

data FieldSize is Json { field_size: Int }

// Adds each entrant, or corrects the one who already has that bib.
fn enter(caller: SignedIn<Text>, request: Request, race: Code, list: EntryList) -> Response {
  database.write(request, caller, (state, tx) => {
    access.permit(tx, :organizer)
    _ = state.race(race)
    for entry in list.entrants { save(edit state, race, entry) }

    // This comes after all of the edits, so that two runners can swap chips.
    for entry in list.entrants { check_chip(state, race, entry) }

    field_size = state.entrants.count_under(race)
    if field_size > max_field_size {
      fail error.conflict("A race has room for {max_field_size} entrants.", code: "race_full")
    }

    http.json_of(200, FieldSize { field_size })
  })
}

fn save(edit state: State, race: Str, entry: Entry) {
  entrant = Entrant { name: entry.name, chip: entry.chip }
  if state.entrants.get((race, entry.bib)) == some(entrant) { return }
  if state.is_disqualified(race, entry.bib) {
    fail error.conflict(
      "Bib {entry.bib} can't change while it's disqualified.",
      code: "disqualified",
    )
  }

  state.entrants.put((race, entry.bib), entrant)
}

fn check_chip(state: State, race: Str, entry: Entry) {
  if state.entrants.count_by(it => it.chip, (race, entry.chip)) > 1 {
    fail error.conflict("Bib {entry.bib} would share a chip with another.", code: "chip_taken")
  }
}

fn show(_: SignedIn<Text>, race: Code, bib: Bib) -> Entry {
  Entrant { name, chip } = database.state().entrant(race, bib)
  Entry { bib, name, chip }
}

fn withdraw(caller: SignedIn<Text>, request: Request, race: Code, bib: Bib) -> Response {
  database.write(request, caller, (state, tx) => {
    access.permit(tx, :organizer)
    _ = state.entrant(race, bib)
    if state.rulings.has((race, bib)) {
      fail error.conflict("Bib {bib} has a ruling, which has to stay on record.", code: "ruled_on")
    }

    state.entrants.remove((race, bib))
    http.empty(204)
  })
}
