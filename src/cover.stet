// Finds which reads a race's voids cover.
import ./spans { Span, Spans }
import ./state { State, Void }

pub spec fn covers(void: Void, chip: Str, mat: Str, at: Moment) -> Bool {
  void.lifted is none
    and void.mat == mat
    and (void.chip is not some(only) or only == chip)
    and void.from <= at <= void.to
}

pub spec fn is_voided(state: State, race: Str, chip: Str, mat: Str, at: Moment) -> Bool {
  any id: Int {
    state.voids.row((race, id)) is some(void) and covers(void, chip, mat, at)
  }
}

// Making one goes through all of the race's voids, so make it once for any number of runners.
pub type Cover { by_mat: Map<Text, MatCover> }

type MatCover { every_chip: Spans = Spans(), by_chip: Map<Text, Spans> = Map() }

pub fn Cover.new(state: State, race: Str) -> Cover {
  claim every chip: Text, mat: Text, at: Moment {
    result.has(chip, mat, at) == is_voided(state, race, chip, mat, at)
  }

  var cover = Cover { by_mat: Map() }
  for row in state.voids.all().under(race) {
    invariant every chip: Text, mat: Text, at: Moment {
      if cover.has(chip, mat, at) { is_voided(state, race, chip, mat, at) }
    }

    invariant every id: Int, chip: Text, mat: Text, at: Moment {
      if state.voids.row((race, id)) is some(void) and covers(void, chip, mat, at) {
        cover.has(chip, mat, at) or _rest.rows_left().has((race, id))
      }
    }

    cover.add(row.value())
  }

  cover
}

pub fn Cover.has(self, chip: Str, mat: Str, at: Moment) -> Bool {
  voided = @by_mat.get(mat) else return false
  voided.every_chip.has(at) or (voided.by_chip.get(chip) is some(own) and own.has(at))
}

fn Cover.add(edit self, void: Void) {
  claim every chip: Text, mat: Text, at: Moment {
    @has(chip, mat, at) == ((old self).has(chip, mat, at) or covers(void, chip, mat, at))
  }

  if void.lifted is not none { return }
  span = Span { from: void.from, to: void.to }
  edit voided = @by_mat.get_or_insert(void.mat, MatCover {})
  match void.chip {
    some(chip) => voided.by_chip.get_or_insert(chip, Spans()).add(span)
    none => voided.every_chip.add(span)
  }
}
