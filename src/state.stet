// The stored data, and the rules that every change to it has to pass.
import error
import server/saved_state { Tx }
import server/store
import ./access
import ./course { Course }
import ./names { Code, Name }

pub data Race { name: Name, course: Course }

pub type State { pub races: store.Table<Text, Race> = store.Table() }

pub State is store.Tables

pub const database = saved_state.Database<State>.new()

pub fn State.race(self, race: Str) -> Race {
  @races.get(race) else fail error.new(404, "There's no such race.", code: "unknown_race")
}

pub State is saved_state.Stored {
  fn rules(before: State, after: State, edit tx: Tx) {
    // A new table won't compile until it's listed here.
    State { races } = after

    organizer_sets_up = races.all_changes(before.races, (_, _, _) => access.is_by(tx, :organizer))
    tx.guard_rule("only an organizer sets up a race", organizer_sets_up)
  }
}
