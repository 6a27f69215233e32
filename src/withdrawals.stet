// The route that takes a runner out of a race.
import error
import json { Json }
import server/http { Request, Response, SignedIn }
import server/saved_state { Tx }
import server/verbs { Verbs }
import ./access
import ./corrections
import ./cover { Cover }
import ./names { Bib, Code, NewReason, Reason }
import ./reserve
import ./results
import ./state { database, State }

pub fn add_routes(edit router: http.Router<Text>) {
  // Finding out whether they have a time may mean going through all of a race's reads.
  router.with(http.Options { cpu: 30s }, group => {
    group.write("DELETE /races/:race/entrants/:bib", withdraw)
  })
}

data Withdrawal is Json { reason: NewReason? }

fn withdraw(
  caller: SignedIn<Text>,
  request: Request,
  race: Code,
  bib: Bib,
  body: http.Body,
  withdrawal: http.Later<Withdrawal>,
) -> Response {
  reason: Reason? = if body.bytes.is_empty() { none } else { withdrawal.read().reason }
  is_full = reserve.is_memory_full()
  database.write(request, caller, (state, tx) => {
    remove_runner(edit state, tx, race, bib, reason, is_full)
    http.empty(204)
  })
}

fn remove_runner(edit state: State, tx: Tx, race: Str, bib: Bib, reason: Reason?, is_full: Bool) {
  // While there's room, an organizer can withdraw any runner who has no time or ruling, with a
  // reason if their chip has been read. Nothing else changes.
  claim succeeds
    == (access.is_by(tx, :organizer)
      and (old state).races.has(race)
      and (old state).entrants.row((race, bib)) is some(was)
      and not (old state).rulings.has((race, bib))
      and not results.has_time(old state, race, bib, Cover(old state, race))
      and (reason is not none or not (old state).is_read(race, was.chip))
      and not is_full)
  claim if succeeds { not state.entrants.has((race, bib)) }
  claim state.entrants.differs_only_at((old state).entrants, (race, bib))
  claim identical(state, State {
    ..old state,
    entrants: state.entrants,
    corrections: state.corrections,
  })

  // It adds one correction, with the reason that was sent.
  spec position = (old state).corrections.count_under(race)
  claim state.corrections.differs_only_at((old state).corrections, (race, position))
  claim if succeeds {
    state.corrections.row((race, position)) is some(added) and added.reason == reason
  }

  access.permit(tx, :organizer)
  entrant = state.entrant(race, bib)
  if state.rulings.has((race, bib)) {
    fail error.conflict("Bib {bib} has a ruling, which has to stay on record.", code: "ruled_on")
  }

  if results.has_time(state, race, bib, Cover(state, race)) {
    fail error.conflict("Bib {bib} has a chip time, so it can't be withdrawn.", code: "has_time")
  }

  if reason is none and state.is_read(race, entrant.chip) {
    fail error.conflict(
      "Bib {bib}'s chip has been read, so withdrawing it needs a reason.",
      code: "reason_needed",
    )
  }

  reserve.check_room(is_full)
  state.entrants.remove((race, bib))
  corrections.add(edit state, tx, race, bib, entrant, after: none, reason: reason)
}
