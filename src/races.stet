// The routes that set up a race and its course.
import error
import json { Json }
import server/http { Request, Response, SignedIn }
import server/saved_state { Tx }
import server/verbs { Verbs }
import ./access
import ./course { Course }
import ./names { Code, Name, NewName }
import ./state { database, Race, State }

pub fn add_routes(edit router: http.Router<Text>) {
  // The * lets in an escaped slash, so that it's refused as other bad names are.
  router.write("PUT /races/:race*", set_up)
  router.read("GET /races/:race", show)
}

data NewRace is Json { name: NewName, course: Course }

fn set_up(
  caller: SignedIn<Text>,
  request: Request,
  race: http.WithSlashes,
  body: http.Later<NewRace>,
) -> Response {
  id = names.new_code("race", race.text)
  new = body.read()
  database.write(request, caller, (state, tx) => {
    is_new = not state.races.has(id)
    save(edit state, tx, id, new)
    http.json_of(if is_new { 201 } else { 200 }, new)
  })
}

fn save(edit state: State, tx: Tx, race: Str, new: NewRace) {
  // An organizer can set any course until the race has a read, and can always correct its name.
  claim succeeds
    == (access.is_by(tx, :organizer)
      and ((old state).reads.count_under(race) == 0
        or (old state).races.row(race)?.course == some(new.course)))

  // It's saved as it was sent, and nothing else changes.
  claim if succeeds {
    state.races.row(race) == some(Race { name: new.name, course: new.course })
  }

  claim state.races.differs_only_at((old state).races, race)
  claim identical(state, State { ..old state, races: state.races })

  access.permit(tx, :organizer)
  if state.races.get(race)?.course != some(new.course) and state.reads.count_under(race) > 0 {
    fail error.conflict("The course can't change once it has reads.", code: "course_fixed")
  }

  state.races.put(race, Race { name: new.name, course: new.course })
}

data ShownRace is Json { name: Name, course: Course }

fn show(_: SignedIn<Text>, race: Code) -> ShownRace {
  Race { name, course } = database.state().race(race)
  ShownRace { name, course }
}
