// The route that gives a runner a new bib.
import error
import json { Json }
import server/http { Request, Response, SignedIn }
import server/saved_state { Tx }
import server/verbs { Verbs }
import ./access
import ./corrections
import ./entrants
import ./names { Bib, Code, NewReason }
import ./reserve
import ./results
import ./rulings
import ./state { database, State }

pub fn add_routes(edit router: http.Router<Text>) {
  router.write("POST /races/:race/entrants/:bib/renumber", renumber)
}

data NewBib is Json { bib: Bib, reason: NewReason }

fn renumber(
  caller: SignedIn<Text>,
  request: Request,
  race: Code,
  bib: Bib,
  new: NewBib,
) -> Response {
  is_full = reserve.is_memory_full()
  database.write(request, caller, (state, tx) => {
    move_runner(edit state, tx, race, bib, new, is_full)
    http.json_of(200, entrants.shown_entrant(state, race, new.bib))
  })
}

fn move_runner(edit state: State, tx: Tx, race: Str, bib: Bib, new: NewBib, is_full: Bool) {
  // While there's room, an organizer can give any free bib to any runner who isn't disqualified.
  claim succeeds
    == (access.is_by(tx, :organizer)
      and (old state).races.has(race)
      and (old state).entrants.has((race, bib))
      and not (old state).entrants.has((race, new.bib))
      and not (old state).rulings.has((race, new.bib))
      and not (old state).is_disqualified(race, bib)
      and not is_full)
  claim if fails { identical(state, old state) }

  // Their entry and rulings are under the new bib and not the old, and nobody else's change.
  claim if succeeds {
    every key: (Text, Bib) {
      if key.0 == race and key.1 == bib {
        not state.entrants.has(key) and not state.rulings.has(key)
      } else if key.0 == race and key.1 == new.bib {
        state.entrants.row(key) == (old state).entrants.row((race, bib))
          and state.rulings.row(key) == (old state).rulings.row((race, bib))
      } else {
        state.entrants.row(key) == (old state).entrants.row(key)
          and state.rulings.row(key) == (old state).rulings.row(key)
      }
    }
  }

  // It adds one correction, with the reason that was sent.
  spec position = (old state).corrections.count_under(race)
  claim state.corrections.differs_only_at((old state).corrections, (race, position))
  claim if succeeds {
    state.corrections.row((race, position)) is some(added)
      and added.reason is some(reason)
      and reason == new.reason
  }

  claim identical(state, State {
    ..old state,
    entrants: state.entrants,
    rulings: state.rulings,
    corrections: state.corrections,
  })

  // The harm to rule out: my result under the new bib isn't the one that I had.
  claim if succeeds
      and results.look_up(old state, race, bib) returns was
      and results.look_up(state, race, new.bib) returns now {
    results.is_same_but_for_bib_and_place(was, now)
  }

  access.permit(tx, :organizer)
  entrant = state.entrant(race, bib)
  if not state.is_free(race, new.bib) {
    fail error.conflict("Bib {new.bib} is in use.", code: "bib_taken")
  }

  rulings.check_not_disqualified(state, race, bib)
  reserve.check_room(is_full)

  state.entrants.remove((race, bib))
  state.put_entrant(race, new.bib, entrant)
  if state.rulings.get((race, bib)) is some(history) {
    state.rulings.remove((race, bib))
    state.rulings.insert((race, new.bib), history)
  }

  corrections.add(edit state, tx, race, bib, entrant, entrant, new.reason, new.bib)
}
