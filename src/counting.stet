// Decides which of a runner's reads count.
import ./cover { Cover }
import ./names { Code }
import ./state { Entrant, State, Window }

// The times of a runner's reads that count, at each of the mats. The first mat is the start.
pub fn reads_of(
  state: State,
  race: Str,
  entrant: Entrant,
  mats: [Code],
  cover: Cover,
) -> List<List<Moment>> {
  claim result.size == mats.size
  claim every index, mat in mats {
    every at: Moment {
      result[index].has(at)
        == (state.reads.has((race, entrant.chip, mat, at))
          and not cover.has(entrant.chip, mat, at)
          and allows(state.window_of(race, entrant), mat == mats[0], at))
    }
  }

  window = state.window_of(race, entrant)
  mats.map(mat => {
    is_start = mat == mats[0]
    var times = unvoided_at(state, race, entrant.chip, mat, cover)
    times.retain(at => allows(window, is_start, at))
    times
  })
}

fn allows(window: Window?, is_start: Bool, at: Moment) -> Bool {
  Window { gun, closes } = window else return true
  gun <= at and (at <= closes or not is_start)
}

pub fn has_unvoided(state: State, race: Str, chip: Str, mat: Str, cover: Cover) -> Bool {
  claim result == any at: Moment {
    state.reads.has((race, chip, mat, at)) and not cover.has(chip, mat, at)
  }

  not unvoided_at(state, race, chip, mat, cover).is_empty()
}

fn unvoided_at(state: State, race: Str, chip: Str, mat: Str, cover: Cover) -> List<Moment> {
  claim every at: Moment {
    result.has(at) == (state.reads.has((race, chip, mat, at)) and not cover.has(chip, mat, at))
  }

  var times = times_at(state, race, chip, mat)
  times.retain(at => not cover.has(chip, mat, at))
  times
}

fn times_at(state: State, race: Str, chip: Str, mat: Str) -> List<Moment> {
  claim every at: Moment { result.has(at) == state.reads.has((race, chip, mat, at)) }

  // `keys()` would copy every key's texts, and a chip that's left on a mat has a great many.
  var times = List<Moment>()
  for row in state.reads.all().under((race, chip, mat)) {
    invariant every at in times { state.reads.has((race, chip, mat, at)) }
    invariant every at: Moment {
      if state.reads.has((race, chip, mat, at)) {
        times.has(at) or _rest.rows_left().has((race, chip, mat, at))
      }
    }

    times.push(row.key().3)
  }

  times
}
