// The rules that every change to the stored data has to pass, a table at a time. Each is tested on
// every write, and is also proved of every route. `is_renumbered`, at the end, says why a
// renumbering is safe.
import server/saved_state { Tx }
import ./access
import ./cover { Cover }
import ./names { Bib }
import ./results
import ./state { Correction, has_new_correction, Ruling, Setting, State, Void }

pub fn keep_for_races(before: State, after: State, edit tx: Tx) {
  by_organizer = after.races.all_changes(before.races, (_, _, _) => access.is_by(tx, :organizer))
  kept_by_organizer = tx.keeps_rule("only an organizer sets up a race", by_organizer)
  proved require kept_by_organizer

  course_is_fixed = after.races.all_changes(before.races, (race, old_race, new_race) => {
    old_race?.course == new_race?.course or before.reads.count_under(race) == 0
  })

  kept_course_is_fixed = tx.keeps_rule("a course is fixed once it has reads", course_is_fixed)
  proved require kept_course_is_fixed
}

pub fn keep_for_reads(before: State, after: State, edit tx: Tx) {
  by_station = after.reads.all_changes(before.reads, (_, _, _) => access.is_by(tx, :station))
  kept_by_station = tx.keeps_rule("only a station uploads reads", by_station)
  proved require kept_by_station

  reads_are_kept = after.reads.all_old_rows(before.reads, _ => false)
  kept_reads_are_kept = tx.keeps_rule("no read is ever removed", reads_are_kept)
  proved require kept_reads_are_kept
}

pub fn keep_for_entrants(before: State, after: State, edit tx: Tx) {
  by_organizer =
    after.entrants.all_changes(before.entrants, (_, _, _) => access.is_by(tx, :organizer))
  kept_by_organizer = tx.keeps_rule("only an organizer changes an entry", by_organizer)
  proved require kept_by_organizer

  wave_exists = after.entrants.all_changes(before.entrants, ((race, _), _, new_entry) => {
    new_entry?.wave is not some(wave) or after.waves.has((race, wave))
  })

  kept_wave_exists = tx.keeps_rule("an entry only names a wave of its race", wave_exists)
  proved require kept_wave_exists

  // Otherwise an organizer could move a disqualified runner's chip to a clean bib.
  entry_is_held = after.entrants.all_changes(before.entrants, ((race, bib), _, _) => {
    not before.is_disqualified(race, bib)
  })

  kept_entry_is_held = tx.keeps_rule("no entry changes while it's disqualified", entry_is_held)
  proved require kept_entry_is_held

  runners_stay = after.entrants.all_changes(before.entrants, ((race, bib), _, new_entry) => {
    new_entry is not none
      or is_renumbered(before, after, race, bib)
      or not (before.rulings.has((race, bib))
        or results.has_time(before, race, bib, Cover(before, race)))
  })

  kept_runners_stay = tx.keeps_rule("nobody who has a ruling or a time is withdrawn", runners_stay)
  proved require kept_runners_stay

  has_correction = after.entrants.all_changes(
    before.entrants,
    ((race, bib), old_entry, new_entry) => {
      (old_entry is none and not before.moves_read_chip(race, none, new_entry))
        or adds_correction(before, after, race, bib)
        or is_renumbered(before, after, race, bib)
    },
  )

  kept_has_correction = tx.keeps_rule(
    "no entry changes, goes or is added with a read chip, without a correction",
    has_correction,
  )
  proved require kept_has_correction
}

fn adds_correction(before: State, after: State, race: Str, bib: Bib) -> Bool {
  claim result == has_new_correction(before, after, race, bib)

  // Going backward finds it at once, however often the bib has been corrected.
  for row in after.corrections.all_with_key(it => it.bib, (race, bib)).reversed() {
    invariant every key: (Text, Int) {
      if key.0 == race and after.corrections.row(key)?.bib == some(bib) {
        before.corrections.has(key) or _rest.rows_left().has(key)
      }
    }

    if not before.corrections.has(row.key()) { return true }
  }

  false
}

pub fn keep_for_rulings(before: State, after: State, edit tx: Tx) {
  referee_adds = after.rulings.all_changes(before.rulings, ((race, bib), old_list, new_list) => {
    (access.is_by(tx, :referee) and adds_own_ruling(old_list else [], new_list else [], tx))
      or is_renumbered(before, after, race, bib)
  })

  kept_referee_adds =
    tx.keeps_rule("rulings are only added to, by a referee and in their own name", referee_adds)
  proved require kept_referee_adds
}

// Whether `after` is `before` and one more ruling, which names the caller and the present time.
fn adds_own_ruling(before: [Ruling], after: [Ruling], tx: Tx) -> Bool {
  added = after.last() else return false
  after[..after.size - 1] == before and added.referee == tx.user_id and added.at == tx.now
}

pub fn keep_for_corrections(before: State, after: State, edit tx: Tx) {
  corrections_are_true = after.corrections.all_changes(
    before.corrections,
    ((race, _), old_row, new_row) => {
      old_row is none and new_row is some(added) and is_true(added, race, before, after, tx)
    },
  )

  kept_corrections_are_true =
    tx.keeps_rule("corrections are only added, and each is true", corrections_are_true)
  proved require kept_corrections_are_true

  // A list makes up to 10,000 corrections in one race, so they share that race's cover.
  known = corrected_race(before, after)
  known_cover = Cover(before, known)
  says_why = after.corrections.all_changes(before.corrections, ((race, _), _, new_row) => {
    cover = if race == known { known_cover } else { Cover(before, race) }
    new_row is not some(added)
      or added.reason is not none
      or not (before.rulings.has((race, added.bib))
        or before.moves_read_chip(race, added.before, added.after)
        or results.has_time(before, race, added.bib, cover))
  })

  kept_says_why = tx.keeps_rule(
    "a correction says why if it moves a read chip, or its bib had a time or a ruling",
    says_why,
  )
  proved require kept_says_why
}

// Whether a correction is a true account of what this change did to its bib.
fn is_true(correction: Correction, race: Str, before: State, after: State, tx: Tx) -> Bool {
  before.entrants.get((race, correction.bib)) == correction.before
    and (correction.before is not none or before.moves_read_chip(race, none, correction.after))
    and correction.organizer == tx.user_id
    and correction.at == tx.now
    and match correction.new_bib {
      none => after.entrants.get((race, correction.bib)) == correction.after
        and correction.after != correction.before
      some(new_bib) => moves_runner(before, after, race, correction.bib, new_bib)
        and correction.after == correction.before
        and correction.reason is not none
    }
}

// The race whose corrections a change adds to, or "" if there's none. If there are several, it's
// any one of them. This uses `all_changes` as a loop, since the store has no other way to visit
// just a change's own rows, and the table has every correction that was ever made.
fn corrected_race(before: State, after: State) -> Text {
  var found = ""
  _ = after.corrections.all_changes(before.corrections, ((race, _), _, _) => {
    found = race
    true
  })

  found
}

pub fn keep_for_waves(before: State, after: State, edit tx: Tx) {
  by_organizer = after.waves.all_changes(before.waves, (_, _, _) => access.is_by(tx, :organizer))
  kept_by_organizer = tx.keeps_rule("only an organizer sets a wave", by_organizer)
  proved require kept_by_organizer

  history_grows = after.waves.all_changes(before.waves, (_, old_wave, new_wave) => {
    adds_own_setting(old_wave?.history else [], new_wave?.history else [], tx)
  })

  kept_history_grows =
    tx.keeps_rule("a wave's history is only added to, in its organizer's name", history_grows)
  proved require kept_history_grows

  move_says_why = after.waves.all_changes(before.waves, ((race, _), old_wave, new_wave) => {
    old_wave is none
      or before.reads.count_under(race) == 0
      or new_wave?.history.last()?.reason is not none
  })

  kept_move_says_why =
    tx.keeps_rule("a wave only moves with a reason once its race has reads", move_says_why)
  proved require kept_move_says_why
}

// Whether `after` is `before` and one more setting, which names the caller and the present time.
fn adds_own_setting(before: [Setting], after: [Setting], tx: Tx) -> Bool {
  added = after.last() else return false
  after[..after.size - 1] == before and added.organizer == tx.user_id and added.at == tx.now
}

pub fn keep_for_voids(before: State, after: State, edit tx: Tx) {
  by_referee = after.voids.all_changes(before.voids, (_, _, _) => access.is_by(tx, :referee))
  kept_by_referee = tx.keeps_rule("only a referee voids or lifts", by_referee)
  proved require kept_by_referee

  voids_last = after.voids.all_changes(before.voids, (_, old_void, new_void) => {
    new_void is some(void) and adds_or_lifts(old_void, void, tx)
  })

  kept_voids_last =
    tx.keeps_rule("a void is only added or lifted, each in its referee's name", voids_last)
  proved require kept_voids_last
}

// Whether a void is being added or lifted, in the caller's name and at the present time.
fn adds_or_lifts(before: Void?, after: Void, tx: Tx) -> Bool {
  match after.lifted {
    none => before is none and after.referee == tx.user_id and after.at == tx.now
    some(lift) => before == some(Void { ..after, lifted: none })
      and lift.referee == tx.user_id
      and lift.at == tx.now
  }
}

// Whether a change records a renumbering from this bib or to it.
//
// A renumbering takes a runner's entry and rulings from one bib and puts them under another. Row by
// row, that looks like a withdrawal, an entry with no correction of its own, and an organizer's
// erasing and making rulings. So the three rules that forbid those let such a bib through.
//
// That's safe because every correction has to be true, and a renumbering's is only true if
// `moves_runner` is. That fixes all that both bibs hold afterward, so nothing is lost, edited or
// slipped in. The other rules still apply, so it takes an organizer, and a runner who isn't
// disqualified.
fn is_renumbered(before: State, after: State, race: Str, bib: Bib) -> Bool {
  any_new_correction(before, after, (its_race, added) => {
    its_race == race and added.new_bib is some(new_bib) and (bib == added.bib or bib == new_bib)
  })
}

// Whether a change takes a runner's entry and rulings, just as they were, to a bib that was free.
fn moves_runner(before: State, after: State, race: Str, bib: Bib, new_bib: Bib) -> Bool {
  before.is_free(race, new_bib)
    and after.is_free(race, bib)
    and after.entrants.get((race, new_bib)) == before.entrants.get((race, bib))
    and after.rulings.get((race, new_bib)) == before.rulings.get((race, bib))
}

// The store has `all_changes` but no `any_change`, so this asks whether they all fail the test.
fn any_new_correction(before: State, after: State, passes: fn(Str, Correction) -> Bool) -> Bool {
  all_fail = after.corrections.all_changes(before.corrections, ((race, _), _, new_row) => {
    not (new_row is some(added) and passes(race, added))
  })

  not all_fail
}
