// The routes by which referees void reads, and lift those voids.
import error
import format { Flat }
import json { Json }
import server/http { Request, Response, SignedIn }
import server/saved_state { Tx }
import server/verbs { Verbs }
import ./access
import ./names { Code, NewReason, SentTime, to_millisecond }
import ./reserve
import ./state { database, Lift, State, Void }
import ./stubs

const max_voids_in_race = 1000

pub fn add_routes(edit router: http.Router<Text>) {
  router.write("POST /races/:race/voids", add)
  router.write("POST /races/:race/voids/:id/lift", lift)
  router.read("GET /races/:race/voids", list)
}

data NewVoid is Json { mat: Code, from: SentTime, to: SentTime, reason: NewReason, chip: Code? }
  where to_millisecond(from) <= to_millisecond(to), "can't end before it begins"

data NewLift is Json { reason: NewReason }
data Stub is Json { id: Int }
data ShownVoid { id: Int, void: Flat<Void> }
ShownVoid is Json { writes_null = true }
data VoidList is Json { voids: List<ShownVoid> }

fn add(caller: SignedIn<Text>, request: Request, race: Code, new: NewVoid) -> Response {
  saved = database.write(request, caller, (state, tx) => {
    reserve.draw_on(edit tx)
    http.json_of(201, Stub { id: save(edit state, tx, race, new) })
  })

  // A repeat shows the void as it was added, even if it has since been lifted.
  stubs.fill_in<Stub, ShownVoid>(saved, stub => {
    ShownVoid { id: stub.id, void: Flat(Void { ..saved_void(race, stub.id), lifted: none }) }
  })
}

fn saved_void(race: Str, id: Int) -> Void {
  database.state().voids.get((race, id)) else panic("the rules keep every void")
}

// Returns the new void's id.
fn save(edit state: State, tx: Tx, race: Str, new: NewVoid) -> Int {
  // A referee can void any mat on the course, while there's room.
  claim succeeds
    == (access.is_by(tx, :referee)
      and (old state).races.row(race) is some(found)
      and found.course.mats().has(new.mat)
      and (old state).voids.count_under(race) < 1000)

  // It's saved as it was sent, and no other void changes.
  claim if succeeds {
    not (old state).voids.has((race, result))
      and state.voids.differs_only_at((old state).voids, (race, result))
      and state.voids.row((race, result)) is some(saved)
      and (saved.mat, saved.chip, saved.reason) == (new.mat, new.chip, new.reason)
      and (saved.from, saved.to) == (to_millisecond(new.from), to_millisecond(new.to))
      and saved.lifted is none
  }

  // Nothing but the voids changes, so no read is lost and nobody is disqualified or reinstated.
  claim identical(state, State { ..old state, voids: state.voids })

  access.permit(tx, :referee)
  if not state.race(race).course.mats().has(new.mat) {
    fail error.new(422, "That mat isn't on the course.", code: "unknown_mat")
  }

  id = state.voids.count_under(race) + 1
  if id > max_voids_in_race {
    fail error.conflict("A race has room for {max_voids_in_race} voids.", code: "race_full")
  }

  void = Void {
    mat: new.mat,
    from: to_millisecond(new.from),
    to: to_millisecond(new.to),
    reason: new.reason,
    chip: new.chip,
    referee: tx.user_id,
    at: tx.now,
    lifted: none,
  }

  state.voids.insert((race, id), void)
  id
}

fn lift(caller: SignedIn<Text>, request: Request, race: Code, id: Int, new: NewLift) -> Response {
  saved = database.write(request, caller, (state, tx) => {
    reserve.draw_on(edit tx)
    save_lift(edit state, tx, race, id, new)
    http.json_of(200, Stub { id })
  })

  // A lifted void never changes again.
  stubs.fill_in<Stub, ShownVoid>(saved, _ => ShownVoid { id, void: Flat(saved_void(race, id)) })
}

fn save_lift(edit state: State, tx: Tx, race: Str, id: Int, new: NewLift) {
  // A referee can always lift a void that isn't lifted. Its reason is saved, and nothing else
  // changes.
  claim succeeds
    == (access.is_by(tx, :referee)
      and (old state).races.has(race)
      and (old state).voids.row((race, id)) is some(was)
      and was.lifted is none)
  claim if succeeds {
    state.voids.row((race, id))?.lifted is some(added) and added.reason == new.reason
  }

  claim state.voids.differs_only_at((old state).voids, (race, id))
  claim identical(state, State { ..old state, voids: state.voids })

  access.permit(tx, :referee)
  _ = state.race(race)
  var void = state.voids.get((race, id))
    else fail error.new(404, "There's no void {id}.", code: "unknown_void")
  if void.lifted is not none {
    fail error.conflict("Void {id} is already lifted.", code: "already_lifted")
  }

  void.lifted = Lift { referee: tx.user_id, at: tx.now, reason: new.reason }
  state.voids.put((race, id), void)
}

fn list(_: SignedIn<Text>, request: Request, race: Code) -> Response {
  database.read(request, state => {
    _ = state.race(race)
    rows = state.voids.all().under(race).to_list()
    voids = rows.map((((_, id), void)) => ShownVoid { id, void: Flat(void) })
    http.json_of(200, VoidList { voids })
  })
}
