// The routes by which referees disqualify and reinstate runners.
import error
import json { Json }
import server/http { Request, Response, SignedIn }
import server/saved_state { Tx }
import server/verbs { Verbs }
import ./access
import ./names { Bib, Code, NewReason }
import ./reserve
import ./state { database, Decision, Ruling, State }
import ./stubs

pub fn add_routes(edit router: http.Router<Text>) {
  router.write("POST /races/:race/entrants/:bib/rulings", add)
  router.read("GET /races/:race/entrants/:bib/rulings", list)
}

data NewRuling is Json { decision: Decision, reason: NewReason }
data Stub is Json { at: Moment }
data RulingList is Json { rulings: List<Ruling> }

fn add(caller: SignedIn<Text>, request: Request, race: Code, bib: Bib, new: NewRuling) -> Response {
  // It only acknowledges a ruling if the store has, which that does once it has saved the change.
  claim if succeeds {
    last saved_state.Database<State>.write(_, _, _, _) returned reply
      and reply.status == result.status
  }

  saved = database.write(request, caller, (state, tx) => {
    // That change has the ruling that was sent, on this runner's record and no other, and only
    // `save` can refuse it.
    claim if succeeds {
      state.rulings.row((race, bib))?.last() is some(latest)
        and latest.decision == new.decision
        and latest.reason == new.reason
    }

    claim state.rulings.differs_only_at((old state).rulings, (race, bib))
    claim if fails { save(race: race, bib: bib, new: new) failed _ }

    reserve.draw_on(edit tx)
    save(edit state, tx, race, bib, new)
    http.json_of(201, Stub { at: tx.now })
  })

  // A repeat has the same caller and body, though the ruling may since have moved to another bib.
  stubs.fill_in<Stub, Ruling>(saved, stub => {
    Ruling { decision: new.decision, reason: new.reason, referee: caller.id, at: stub.at }
  })
}

fn save(edit state: State, tx: Tx, race: Str, bib: Bib, new: NewRuling) {
  // A referee can always disqualify a runner who isn't, and reinstate one who is. Nobody else can.
  claim succeeds
    == (access.is_by(tx, :referee)
      and (old state).races.has(race)
      and (old state).entrants.has((race, bib))
      and (old state).is_disqualified(race, bib) == (new.decision is :reinstate))

  claim if succeeds {
    state.is_disqualified(race, bib) == (new.decision is :disqualify)
      and state.latest_ruling(race, bib) is some(latest)
      and latest.reason == new.reason
  }

  access.permit(tx, :referee)
  _ = state.entrant(race, bib)
  match (new.decision, state.is_disqualified(race, bib)) {
    (:disqualify, true) =>
      fail error.conflict("Bib {bib} is already disqualified.", code: "already_disqualified")
    (:reinstate, false) =>
      fail error.conflict("Bib {bib} isn't disqualified.", code: "not_disqualified")
    (:disqualify, false) | (:reinstate, true) => {}
  }

  ruling = Ruling { decision: new.decision, reason: new.reason, referee: tx.user_id, at: tx.now }
  var history = state.rulings_on(race, bib)
  history.reserve_exact(1)  // Spare capacity would count against the store's reserve.
  history.push(ruling)
  state.rulings.put((race, bib), Frozen.of(history))
}

pub fn check_not_disqualified(state: State, race: Str, bib: Bib) {
  if state.is_disqualified(race, bib) {
    fail error.conflict("Bib {bib} can't change while it's disqualified.", code: "disqualified")
  }
}

fn list(_: SignedIn<Text>, request: Request, race: Code, bib: Bib) -> RulingList {
  database.read(request, state => {
    _ = state.entrant(race, bib)
    RulingList { rulings: state.rulings_on(race, bib) }
  })
}
