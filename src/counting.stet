// Decides which of a runner's reads count.
import ./cover { Cover, covers, is_voided }
import ./names { Bib, Code }
import ./state { Entrant, has_new_correction, State, Window }

// The whole rule, in terms of the stored rows alone.
pub spec fn counts(state: State, race: Str, bib: Bib, mat: Str, at: Moment) -> Bool {
  state.races.row(race) is some(found)
    and state.entrants.row((race, bib)) is some(entrant)
    and state.reads.has((race, entrant.chip, mat, at))
    and not is_voided(state, race, entrant.chip, mat, at)
    and if entrant.wave is some(name) {
      state.waves.row((race, name)) is some(wave)
        and wave.history.last() is some(latest)
        and latest.gun <= at
        and (mat != found.course.start or at <= latest.closes)
    } else {
      true
    }
}

// What a result is worked out from is exactly the reads that count.
pub proof fn judged_reads_are_those_that_count(state: State, race: Str, bib: Bib, at: Moment) {
  claim if state.races.row(race) is some(found)
      and state.entrants.row((race, bib)) is some(entrant)
      and Cover(state, race) returns cover
      and reads_of(state, race, entrant, found.course.mats(), cover) returns reads {
    every index, mat in found.course.mats() {
      reads[index].has(at) == counts(state, race, bib, mat, at)
    }
  }
}

// Whether a change has added a record that accounts for a read's no longer counting. That's a
// correction of the entry, a void that covers the read, or a setting of the wave that has a reason.
pub spec fn leaves_trace(
  before: State,
  after: State,
  race: Str,
  bib: Bib,
  mat: Str,
  at: Moment,
) -> Bool {
  entrant = before.entrants.row((race, bib)) else return false
  is_newly_voided = any id: Int {
    not before.voids.has((race, id))
      and after.voids.row((race, id)) is some(void)
      and covers(void, entrant.chip, mat, at)
  }

  has_moved = entrant.wave is some(name)
    and before.waves.row((race, name)) is some(was)
    and after.waves.row((race, name)) is some(wave)
    and wave.history.get(was.history.size) is some(added)
    and added.reason is not none

  has_new_correction(before, after, race, bib) or is_newly_voided or has_moved
}

// The times of a runner's reads that count, at each of the mats. The first mat is the start.
pub fn reads_of(
  state: State,
  race: Str,
  entrant: Entrant,
  mats: [Code],
  cover: Cover,
) -> List<List<Moment>> {
  claim result.size == mats.size
  claim every index, mat in mats {
    every at: Moment {
      result[index].has(at)
        == (state.reads.has((race, entrant.chip, mat, at))
          and not cover.has(entrant.chip, mat, at)
          and allows(state.window_of(race, entrant), mat == mats[0], at))
    }
  }

  window = state.window_of(race, entrant)
  mats.map(mat => {
    is_start = mat == mats[0]
    var times = unvoided_at(state, race, entrant.chip, mat, cover)
    times.retain(at => allows(window, is_start, at))
    times
  })
}

fn allows(window: Window?, is_start: Bool, at: Moment) -> Bool {
  Window { gun, closes } = window else return true
  gun <= at and (at <= closes or not is_start)
}

pub fn has_unvoided(state: State, race: Str, chip: Str, mat: Str, cover: Cover) -> Bool {
  claim result == any at: Moment {
    state.reads.has((race, chip, mat, at)) and not cover.has(chip, mat, at)
  }

  not unvoided_at(state, race, chip, mat, cover).is_empty()
}

fn unvoided_at(state: State, race: Str, chip: Str, mat: Str, cover: Cover) -> List<Moment> {
  claim every at: Moment {
    result.has(at) == (state.reads.has((race, chip, mat, at)) and not cover.has(chip, mat, at))
  }

  var times = times_at(state, race, chip, mat)
  times.retain(at => not cover.has(chip, mat, at))
  times
}

fn times_at(state: State, race: Str, chip: Str, mat: Str) -> List<Moment> {
  claim every at: Moment { result.has(at) == state.reads.has((race, chip, mat, at)) }

  // `keys()` would copy every key's texts, and a chip that's left on a mat has a great many.
  var times = List<Moment>()
  for row in state.reads.all().under((race, chip, mat)) {
    invariant every at in times { state.reads.has((race, chip, mat, at)) }
    invariant every at: Moment {
      if state.reads.has((race, chip, mat, at)) {
        times.has(at) or _rest.rows_left().has((race, chip, mat, at))
      }
    }

    times.push(row.key().3)
  }

  times
}
