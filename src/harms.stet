// The harms that `State.rules` proves no route does. They're worded from a runner's side, and share
// none of the helpers in rules.stet, so that a slip there isn't repeated here.
import server/saved_state { Tx }
import ./access
import ./counting { counts, leaves_trace }
import ./names { Bib }
import ./state { State }

// The harm: one of my reads stops counting, and nothing on record accounts for it.
pub spec fn lost_reads_leave_a_trace(before: State, after: State) -> Bool {
  every race: Text, bib: Bib, mat: Text, at: Moment {
    if counts(before, race, bib, mat, at) and not counts(after, race, bib, mat, at) {
      leaves_trace(before, after, race, bib, mat, at)
    }
  }
}

// The harm: my bib is gone and my chip has a new one, with no record that links them.
pub spec fn new_bibs_are_linked(before: State, after: State, tx: Tx) -> Bool {
  every race: Text, bib: Bib, new_bib: Bib {
    if before.entrants.row((race, bib)) is some(was)
        and not after.entrants.has((race, bib))
        and not before.entrants.has((race, new_bib))
        and after.entrants.row((race, new_bib))?.chip == some(was.chip) {
      records_new_bib(before, after, tx, race, bib, new_bib)
    }
  }
}

// The harm: a chip that has been read changes hands, and nothing says who did that or why.
pub spec fn moved_chips_are_explained(before: State, after: State, tx: Tx) -> Bool {
  every race: Text, bib: Bib, chip: Text, mat: Text, at: Moment {
    if before.reads.has((race, chip, mat, at))
        and wears(after, race, bib, chip) != wears(before, race, bib, chip) {
      explains_change(before, after, tx, race, bib)
    }
  }
}

// The harm: someone who isn't a referee changes who's disqualified.
pub spec fn only_referees_decide(before: State, after: State, tx: Tx) -> Bool {
  every race: Text, bib: Bib {
    access.is_by(tx, :referee)
      or after.is_disqualified(race, bib) == before.is_disqualified(race, bib)
  }
}

// Whether a change has recorded both of these bibs, with who made it, when and why.
spec fn records_new_bib(
  before: State,
  after: State,
  tx: Tx,
  race: Str,
  bib: Bib,
  new_bib: Bib,
) -> Bool {
  any key: (Text, Int) {
    key.0 == race
      and not before.corrections.has(key)
      and after.corrections.row(key) is some(added)
      and added.bib == bib
      and added.new_bib == some(new_bib)
      and added.organizer == tx.user_id
      and added.at == tx.now
      and added.reason is not none
  }
}

// Whether a change has recorded what it did to this bib, with who made it, when and why.
spec fn explains_change(before: State, after: State, tx: Tx, race: Str, bib: Bib) -> Bool {
  any key: (Text, Int) {
    key.0 == race
      and not before.corrections.has(key)
      and after.corrections.row(key) is some(added)
      and (added.bib == bib or added.new_bib == some(bib))
      and added.organizer == tx.user_id
      and added.at == tx.now
      and added.reason is not none
  }
}

spec fn wears(state: State, race: Str, bib: Bib, chip: Str) -> Bool {
  state.entrants.row((race, bib)) is some(entrant) and entrant.chip == chip
}
