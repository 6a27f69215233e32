// The routes that say when each wave of runners may start.
import error
import json { Json }
import server/http { Request, Response, SignedIn }
import server/saved_state { Tx }
import server/verbs { Verbs }
import ./access
import ./names { Code, NewReason, SentTime, to_millisecond }
import ./state { database, Setting, State, Wave, Window }

const max_waves_in_race = 100

pub fn add_routes(edit router: http.Router<Text>) {
  // The * lets in an escaped slash, so that it's refused as other bad names are.
  router.write("PUT /races/:race/waves/:wave*", set_up)
  router.read("GET /races/:race/waves", list)
}

data NewSetting is Json { gun: SentTime, closes: SentTime, reason: NewReason? }
  where to_millisecond(gun) <= to_millisecond(closes), "can't close before its gun"

fn NewSetting.window(self) -> Window {
  claim result.gun == Moment.from_ms(@gun.ms()) and result.closes == Moment.from_ms(@closes.ms())

  Window { gun: to_millisecond(@gun), closes: to_millisecond(@closes) }
}

data ShownWave is Json { wave: Text, gun: Moment, closes: Moment, history: List<Setting> }
data WaveList is Json { waves: List<ShownWave> }

fn ShownWave.new(name: Str, wave: Wave) -> ShownWave {
  Window { gun, closes } = wave.window()
  ShownWave { wave: name, gun, closes, history: wave.history }
}

fn set_up(
  caller: SignedIn<Text>,
  request: Request,
  race: Code,
  wave: http.WithSlashes,
  body: http.Later<NewSetting>,
) -> Response {
  name = names.new_code("wave", wave.text)
  new = body.read()
  database.write(request, caller, (state, tx) => {
    is_new = not state.waves.has((race, name))
    saved = save(edit state, tx, race, name, new)
    http.json_of(if is_new { 201 } else { 200 }, ShownWave(name, saved))
  })
}

fn save(edit state: State, tx: Tx, race: Str, name: Str, new: NewSetting) -> Wave {
  spec was = (old state).waves.row((race, name))

  // An organizer can add a wave while there's room, and move one with a reason or before any read.
  claim succeeds
    == (access.is_by(tx, :organizer) and (old state).races.has(race) and match was {
      none => (old state).waves.count_under(race) < 100
      some(existing) => existing.window() == new.window()
        or new.reason is not none
        or (old state).reads.count_under(race) == 0
    })

  // It gets the times that were sent. Its history gets the reason, unless they're the same.
  claim if succeeds {
    state.waves.row((race, name)) == some(result)
      and result.window() == new.window()
      and if was?.window() == some(new.window()) {
        was == some(result)
      } else {
        result.history.last()?.reason == new.reason
      }
  }

  // Nothing else changes, so nobody is disqualified or reinstated.
  claim state.waves.differs_only_at((old state).waves, (race, name))
  claim identical(state, State { ..old state, waves: state.waves })

  access.permit(tx, :organizer)
  _ = state.race(race)
  current = state.waves.get((race, name))
  if current is some(wave) {
    if wave.window() == new.window() { return wave }
    if new.reason is none and state.reads.count_under(race) > 0 {
      fail error.conflict(
        "The race has reads, so moving a wave needs a reason.",
        code: "reason_needed",
      )
    }
  } else if state.waves.count_under(race) >= max_waves_in_race {
    fail error.conflict("A race has room for {max_waves_in_race} waves.", code: "race_full")
  }

  Window { gun, closes } = new.window()
  var history: List<Setting> = current?.history else []
  history.push(Setting { gun, closes, organizer: tx.user_id, at: tx.now, reason: new.reason })
  saved = Wave { history }
  state.waves.put((race, name), saved)
  saved
}

fn list(_: SignedIn<Text>, request: Request, race: Code) -> Response {
  database.read(request, state => {
    _ = state.race(race)
    waves =
      state.waves.all().under(race).to_list().map((((_, name), wave)) => ShownWave(name, wave))
    http.json_of(200, WaveList { waves: waves.sorted_by(it => (it.gun, it.wave[..])) })
  })
}
