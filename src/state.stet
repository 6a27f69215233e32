// The stored data, and the rules that every change to it has to pass.
import error
import json { Json }
import server/saved_state { Tx }
import server/store
import ./access
import ./counting { counts, leaves_trace }
import ./course { Course }
import ./cover { Cover }
import ./names { Bib, Code, Name, Reason }
import ./results

pub data Race { name: Name, course: Course }

// When a wave's gun goes, and the last moment at which its runners may start.
pub data Window { gun: Moment, closes: Moment }

// The times that an organizer gave a wave.
pub data Setting { gun: Moment, closes: Moment, organizer: Text, at: Moment, reason: Reason? }
pub Setting is Json { writes_null = true }

// A wave's settings, oldest first. Its times are kept nowhere else, so they can't change
// unrecorded.
pub data Wave { history: List<Setting> } where history.size > 0

pub fn Wave.window(self) -> Window {
  latest = @history[@history.size - 1]
  Window { gun: latest.gun, closes: latest.closes }
}

pub data Entrant { name: Name, chip: Code, wave: Code? = none }
pub Entrant is Json { writes_null = true }
pub data EntrantIndexes { chip: store.Index<(Text, Text)> }

pub EntrantIndexes is store.Indexes<(Text, Bib), Entrant> {
  fn add_keys(edit self, key: (Text, Bib), entrant: Entrant) {
    @chip.add_unique((key.0, entrant.chip))  // No two runners in a race wear the same chip.
  }
}

// A read's race, chip, mat and time. That's all that is kept of it, so the table of reads is a set,
// with no trace of when or how often each was uploaded.
pub type ReadKey = (Text, Text, Text, Moment)

pub type Decision = disqualify | reinstate
pub data Ruling { decision: Decision, reason: Reason, referee: Text, at: Moment }
pub Ruling is Json

// A change to an entry's name, chip or wave, its withdrawal, which has no `after`, its renumbering,
// which alone has a `new_bib`, or a new entry whose chip has been read, which has no `before`.
pub data Correction {
  bib: Bib,
  new_bib: Bib? = none,
  before: Entrant?,
  after: Entrant?,
  organizer: Text,
  at: Moment,
  reason: Reason?,
}

pub Correction is Json { writes_null = true }
pub data CorrectionIndexes { bib: store.Index<(Text, Bib)> }

pub CorrectionIndexes is store.Indexes<(Text, Int), Correction> {
  fn add_keys(edit self, key: (Text, Int), correction: Correction) {
    @bib.add((key.0, correction.bib))
  }
}

// A referee's finding that a mat's reads in a span of time don't count, until it's lifted. With no
// chip, it's about every chip.
pub data Void {
  mat: Code,
  from: Moment,
  to: Moment,
  reason: Reason,
  chip: Code?,
  referee: Text,
  at: Moment,
  lifted: Lift?,
}

pub Void is Json { writes_null = true }
pub data Lift { referee: Text, at: Moment, reason: Reason }

pub type State {
  pub races: store.Table<Text, Race> = store.Table(),
  // By race and bib.
  pub entrants: store.Table<(Text, Bib), Entrant, store.InMemory, EntrantIndexes> = store.Table(),
  pub reads: store.Table<ReadKey, ()> = store.Table(),
  // By race and bib, oldest first. The store doesn't pack a Frozen row. If it did, adding a ruling
  // would unpack the earlier ones, and that would count against its reserve.
  pub rulings: store.Table<(Text, Bib), Frozen<List<Ruling>>> = store.Table(),
  // By race and position in its record, which counts from 0.
  pub corrections: store.Table<(Text, Int), Correction, store.InMemory, CorrectionIndexes> =
    store.Table(),
  // By race and name.
  pub waves: store.Table<(Text, Text), Wave> = store.Table(),
  // By race and id, which counts from 1.
  pub voids: store.Table<(Text, Int), Void> = store.Table(),
}

pub State is store.Tables

pub const database = saved_state.Database<State>.new()

pub fn State.race(self, race: Str) -> Race {
  @races.get(race) else fail error.new(404, "There's no such race.", code: "unknown_race")
}

pub fn State.entrant(self, race: Str, bib: Bib) -> Entrant {
  _ = @race(race)
  @entrants.get((race, bib)) else fail error.new(404, "Nobody has bib {bib}.", code: "unknown_bib")
}

pub fn State.is_free(self, race: Str, bib: Bib) -> Bool {
  not @entrants.has((race, bib)) and not @rulings.has((race, bib))
}

// Whether the race has any read of this chip, even one that doesn't count.
pub fn State.is_read(self, race: Str, chip: Str) -> Bool {
  claim result == any mat: Text, at: Moment { @reads.has((race, chip, mat, at)) }

  @reads.count_under((race, chip)) > 0
}

// Whether this change to an entry gives its bib a chip that has been read, or takes one from it.
pub fn State.moves_read_chip(self, race: Str, before: Entrant?, after: Entrant?) -> Bool {
  before?.chip != after?.chip
    and ((before is some(was) and @is_read(race, was.chip))
      or (after is some(now) and @is_read(race, now.chip)))
}

pub fn State.window_of(self, race: Str, entrant: Entrant) -> Window? {
  name = try entrant.wave
  @waves.read((race, name), wave => wave.window()) else panic("the rules keep an entry's wave")
}

pub fn State.rulings_on(self, race: Str, bib: Bib) -> List<Ruling> {
  @rulings.get((race, bib)) else []
}

pub fn State.latest_ruling(self, race: Str, bib: Bib) -> Ruling? { @rulings_on(race, bib).last() }

// This depends on rulings alone, which is why no upload can undo one.
pub fn State.is_disqualified(self, race: Str, bib: Bib) -> Bool {
  claim result
    == (@rulings.row((race, bib)) is some(history)
      and history.size > 0
      and history[history.size - 1].decision is :disqualify)

  @latest_ruling(race, bib)?.decision == some(:disqualify)
}

// Whether `after` is `before` and one more ruling, which names the caller and the present time.
fn adds_own_ruling(before: [Ruling], after: [Ruling], tx: Tx) -> Bool {
  added = after.last() else return false
  after[..after.size - 1] == before and added.referee == tx.user_id and added.at == tx.now
}

// Whether `after` is `before` and one more setting, which names the caller and the present time.
fn adds_own_setting(before: [Setting], after: [Setting], tx: Tx) -> Bool {
  added = after.last() else return false
  after[..after.size - 1] == before and added.organizer == tx.user_id and added.at == tx.now
}

// Whether a void is being added or lifted, in the caller's name and at the present time.
fn adds_or_lifts(before: Void?, after: Void, tx: Tx) -> Bool {
  match after.lifted {
    none => before is none and after.referee == tx.user_id and after.at == tx.now
    some(lift) => before == some(Void { ..after, lifted: none })
      and lift.referee == tx.user_id
      and lift.at == tx.now
  }
}

// Whether a correction is a true account of what this change did to its bib.
fn is_true(correction: Correction, race: Str, before: State, after: State, tx: Tx) -> Bool {
  before.entrants.get((race, correction.bib)) == correction.before
    and (correction.before is not none or before.moves_read_chip(race, none, correction.after))
    and correction.organizer == tx.user_id
    and correction.at == tx.now
    and match correction.new_bib {
      none => after.entrants.get((race, correction.bib)) == correction.after
        and correction.after != correction.before
      some(new_bib) => moves_runner(before, after, race, correction.bib, new_bib)
        and correction.after == correction.before
        and correction.reason is not none
    }
}

// Whether a change takes a runner's entry and rulings, just as they were, to a bib that was free.
fn moves_runner(before: State, after: State, race: Str, bib: Bib, new_bib: Bib) -> Bool {
  before.is_free(race, new_bib)
    and after.is_free(race, bib)
    and after.entrants.get((race, new_bib)) == before.entrants.get((race, bib))
    and after.rulings.get((race, new_bib)) == before.rulings.get((race, bib))
}

// Whether a change records a renumbering from this bib or to it.
fn is_renumbered(before: State, after: State, race: Str, bib: Bib) -> Bool {
  not after.corrections.all_changes(before.corrections, (key, _, new_row) => {
    added = new_row else return true
    new_bib = added.new_bib else return true
    key.0 != race or (bib != added.bib and bib != new_bib)
  })
}

// Whether the race's record has a correction of this bib that it didn't have before.
pub spec fn has_new_correction(before: State, after: State, race: Str, bib: Bib) -> Bool {
  any key: (Text, Int) {
    key.0 == race
      and not before.corrections.has(key)
      and after.corrections.row(key)?.bib == some(bib)
  }
}

// Whether a change has recorded both of these bibs, with who made it, when and why.
spec fn records_new_bib(
  before: State,
  after: State,
  tx: Tx,
  race: Str,
  bib: Bib,
  new_bib: Bib,
) -> Bool {
  any key: (Text, Int) {
    key.0 == race
      and not before.corrections.has(key)
      and after.corrections.row(key) is some(added)
      and added.bib == bib
      and added.new_bib == some(new_bib)
      and added.organizer == tx.user_id
      and added.at == tx.now
      and added.reason is not none
  }
}

// Whether a change has recorded what it did to this bib, with who made it, when and why.
spec fn explains_change(before: State, after: State, tx: Tx, race: Str, bib: Bib) -> Bool {
  any key: (Text, Int) {
    key.0 == race
      and not before.corrections.has(key)
      and after.corrections.row(key) is some(added)
      and (added.bib == bib or added.new_bib == some(bib))
      and added.organizer == tx.user_id
      and added.at == tx.now
      and added.reason is not none
  }
}

spec fn State.wears(self, race: Str, bib: Bib, chip: Str) -> Bool {
  @entrants.row((race, bib)) is some(entrant) and entrant.chip == chip
}

fn adds_correction(before: State, after: State, race: Str, bib: Bib) -> Bool {
  claim result == has_new_correction(before, after, race, bib)

  // Going backward finds it at once, however often the bib has been corrected.
  for row in after.corrections.all_with_key(it => it.bib, (race, bib)).reversed() {
    invariant every key: (Text, Int) {
      if key.0 == race and after.corrections.row(key)?.bib == some(bib) {
        before.corrections.has(key) or _rest.rows_left().has(key)
      }
    }

    if not before.corrections.has(row.key()) { return true }
  }

  false
}

// The race whose corrections a change adds to. If there are several, it's any one of them.
fn corrected_race(before: State, after: State) -> Text {
  var found = ""
  _ = after.corrections.all_changes(before.corrections, ((race, _), _, _) => {
    found = race
    true
  })

  found
}

pub State is saved_state.Stored {
  fn rules(before: State, after: State, edit tx: Tx) {
    // A new table won't compile until it's listed here.
    State { races, entrants, reads, rulings, corrections, waves, voids } = after

    organizer_sets_up = races.all_changes(before.races, (_, _, _) => access.is_by(tx, :organizer))
      and entrants.all_changes(before.entrants, (_, _, _) => access.is_by(tx, :organizer))
      and waves.all_changes(before.waves, (_, _, _) => access.is_by(tx, :organizer))
    kept_organizer_sets_up = tx.keeps_rule("only an organizer sets up a race", organizer_sets_up)
    proved require kept_organizer_sets_up

    stations_upload = reads.all_changes(before.reads, (_, _, _) => access.is_by(tx, :station))
    kept_stations_upload = tx.keeps_rule("only a station uploads reads", stations_upload)
    proved require kept_stations_upload

    reads_are_kept = reads.all_old_rows(before.reads, _ => false)
    kept_reads_are_kept = tx.keeps_rule("no read is ever removed", reads_are_kept)
    proved require kept_reads_are_kept

    course_is_fixed = races.all_changes(before.races, (race, old_race, new_race) => {
      old_race?.course == new_race?.course or before.reads.count_under(race) == 0
    })

    kept_course_is_fixed = tx.keeps_rule("a course is fixed once it has reads", course_is_fixed)
    proved require kept_course_is_fixed

    // This rule and the next three let a renumbering through. `record_is_true` then sees to it that
    // the runner's entry and rulings have only moved.
    referees_rule = rulings.all_changes(before.rulings, ((race, bib), _, _) => {
      access.is_by(tx, :referee) or is_renumbered(before, after, race, bib)
    })

    kept_referees_rule = tx.keeps_rule("only a referee rules", referees_rule)
    proved require kept_referees_rule

    record_grows = rulings.all_changes(before.rulings, ((race, bib), old_rulings, new_rulings) => {
      adds_own_ruling(old_rulings else [], new_rulings else [], tx)
        or is_renumbered(before, after, race, bib)
    })

    kept_record_grows =
      tx.keeps_rule("rulings are only added to, each in its referee's name", record_grows)
    proved require kept_record_grows

    // Otherwise an organizer could move a disqualified runner's chip to a clean bib.
    entry_is_held = entrants.all_changes(before.entrants, ((race, bib), _, new_entry) => {
      not before.is_disqualified(race, bib)
        and (new_entry is not none
          or not before.rulings.has((race, bib))
          or is_renumbered(before, after, race, bib))
    })

    kept_entry_is_held = tx.keeps_rule(
      "no entry changes while it's disqualified, or is withdrawn once it's ruled on",
      entry_is_held,
    )
    proved require kept_entry_is_held

    finishers_stay = entrants.all_changes(before.entrants, ((race, bib), _, new_entry) => {
      new_entry is not none
        or is_renumbered(before, after, race, bib)
        or not results.has_time(before, race, bib, Cover(before, race))
    })

    kept_finishers_stay = tx.keeps_rule("nobody who has a time is withdrawn", finishers_stay)
    proved require kept_finishers_stay

    is_recorded = entrants.all_changes(before.entrants, ((race, bib), old_entry, new_entry) => {
      (old_entry is none and not before.moves_read_chip(race, none, new_entry))
        or adds_correction(before, after, race, bib)
        or is_renumbered(before, after, race, bib)
    })

    kept_is_recorded = tx.keeps_rule(
      "no entry changes, goes or is added with a read chip, without a correction",
      is_recorded,
    )
    proved require kept_is_recorded

    record_is_true = corrections.all_changes(before.corrections, ((race, _), old_row, new_row) => {
      old_row is none and new_row is some(added) and is_true(added, race, before, after, tx)
    })

    kept_record_is_true =
      tx.keeps_rule("corrections are only added, and each is true", record_is_true)
    proved require kept_record_is_true

    // A list makes up to 10,000 corrections in one race, so they share that race's cover.
    known = corrected_race(before, after)
    known_cover = Cover(before, known)
    says_why = corrections.all_changes(before.corrections, ((race, _), _, new_row) => {
      cover = if race == known { known_cover } else { Cover(before, race) }
      new_row is not some(added)
        or added.reason is not none
        or not (before.rulings.has((race, added.bib))
          or before.moves_read_chip(race, added.before, added.after)
          or results.has_time(before, race, added.bib, cover))
    })

    kept_says_why = tx.keeps_rule(
      "a correction says why if it moves a read chip, or its bib had a time or a ruling",
      says_why,
    )
    proved require kept_says_why

    wave_exists = entrants.all_changes(before.entrants, ((race, _), _, new_entry) => {
      new_entry?.wave is not some(wave) or waves.has((race, wave))
    })

    kept_wave_exists = tx.keeps_rule("an entry only names a wave of its race", wave_exists)
    proved require kept_wave_exists

    history_grows = waves.all_changes(before.waves, (_, old_wave, new_wave) => {
      adds_own_setting(old_wave?.history else [], new_wave?.history else [], tx)
    })

    kept_history_grows =
      tx.keeps_rule("a wave's history is only added to, in its organizer's name", history_grows)
    proved require kept_history_grows

    move_says_why = waves.all_changes(before.waves, ((race, _), old_wave, new_wave) => {
      old_wave is none
        or before.reads.count_under(race) == 0
        or new_wave?.history.last()?.reason is not none
    })

    kept_move_says_why =
      tx.keeps_rule("a wave only moves with a reason once its race has reads", move_says_why)
    proved require kept_move_says_why

    referees_void = voids.all_changes(before.voids, (_, _, _) => access.is_by(tx, :referee))
    kept_referees_void = tx.keeps_rule("only a referee voids or lifts", referees_void)
    proved require kept_referees_void

    voids_last = voids.all_changes(before.voids, (_, old_void, new_void) => {
      new_void is some(void) and adds_or_lifts(old_void, void, tx)
    })

    kept_voids_last =
      tx.keeps_rule("a void is only added or lifted, each in its referee's name", voids_last)
    proved require kept_voids_last

    // The harm to rule out: one of my reads stops counting, and nothing on record accounts for it.
    if not tx.skips_proof {
      proved require every race: Text, bib: Bib, mat: Text, at: Moment {
        if counts(before, race, bib, mat, at) and not counts(after, race, bib, mat, at) {
          leaves_trace(before, after, race, bib, mat, at)
        }
      }

      // Another: my bib is gone and my chip has a new one, with no record that links them.
      proved require every race: Text, bib: Bib, new_bib: Bib {
        if before.entrants.row((race, bib)) is some(was)
            and not after.entrants.has((race, bib))
            and not before.entrants.has((race, new_bib))
            and after.entrants.row((race, new_bib))?.chip == some(was.chip) {
          records_new_bib(before, after, tx, race, bib, new_bib)
        }
      }

      // Another: a chip that has been read changes hands, and nothing says who did that or why.
      proved require every race: Text, bib: Bib, chip: Text, mat: Text, at: Moment {
        if before.reads.has((race, chip, mat, at))
            and after.wears(race, bib, chip) != before.wears(race, bib, chip) {
          explains_change(before, after, tx, race, bib)
        }
      }

      // And another: someone who isn't a referee changes who's disqualified.
      proved require every race: Text, bib: Bib {
        access.is_by(tx, :referee)
          or after.is_disqualified(race, bib) == before.is_disqualified(race, bib)
      }
    }
  }
}
