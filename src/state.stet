// The stored data. Every change to it has to pass the rules in rules.stet.
import error
import json { Json }
import server/saved_state { Tx }
import server/store
import ./course { Course }
import ./harms
import ./names { Bib, Code, Name, Reason }
import ./rules

pub data Race { name: Name, course: Course }

// When a wave's gun goes, and the last moment at which its runners may start.
pub data Window { gun: Moment, closes: Moment }

// The times that an organizer gave a wave.
pub data Setting { gun: Moment, closes: Moment, organizer: Text, at: Moment, reason: Reason? }
pub Setting is Json { writes_null = true }

// A wave's settings, oldest first. Its times are kept nowhere else, so they can't change
// unrecorded.
pub data Wave { history: List<Setting> } where history.size > 0

pub fn Wave.window(self) -> Window {
  latest = @history[@history.size - 1]
  Window { gun: latest.gun, closes: latest.closes }
}

// A runner's entry as it's stored, under their race and bib.
pub data Entrant { name: Name, chip: Code, wave: Code? = none }
pub Entrant is Json { writes_null = true }
pub data EntrantIndexes { chip: store.Index<(Text, Text)> }

pub EntrantIndexes is store.Indexes<(Text, Bib), Entrant> {
  fn add_keys(edit self, key: (Text, Bib), entrant: Entrant) {
    @chip.add_unique((key.0, entrant.chip))  // No two runners in a race wear the same chip.
  }
}

// A read's race, chip, mat and time. That's all that is kept of it, so the table of reads is a set,
// with no trace of when or how often each was uploaded.
pub type ReadKey = (Text, Text, Text, Moment)

pub type Decision = disqualify | reinstate
pub data Ruling { decision: Decision, reason: Reason, referee: Text, at: Moment }
pub Ruling is Json

// A change to an entry's name, chip or wave, its withdrawal, which has no `after`, its renumbering,
// which alone has a `new_bib`, or a new entry whose chip has been read, which has no `before`.
pub data Correction {
  bib: Bib,
  new_bib: Bib? = none,
  before: Entrant?,
  after: Entrant?,
  organizer: Text,
  at: Moment,
  reason: Reason?,
}

pub Correction is Json { writes_null = true }
pub data CorrectionIndexes { bib: store.Index<(Text, Bib)> }

pub CorrectionIndexes is store.Indexes<(Text, Int), Correction> {
  fn add_keys(edit self, key: (Text, Int), correction: Correction) {
    @bib.add((key.0, correction.bib))
  }
}

// A referee's finding that a mat's reads in a span of time don't count, until it's lifted. With no
// chip, it's about every chip.
pub data Void {
  mat: Code,
  from: Moment,
  to: Moment,
  reason: Reason,
  chip: Code?,
  referee: Text,
  at: Moment,
  lifted: Lift?,
}

pub Void is Json { writes_null = true }
pub data Lift { referee: Text, at: Moment, reason: Reason }

pub type State {
  pub races: store.Table<Text, Race> = store.Table(),
  // By race and bib.
  pub entrants: store.Table<(Text, Bib), Entrant, store.InMemory, EntrantIndexes> = store.Table(),
  pub reads: store.Table<ReadKey, ()> = store.Table(),
  // By race and bib, oldest first. The store doesn't pack a Frozen row. If it did, adding a ruling
  // would unpack the earlier ones, and that would count against its reserve.
  pub rulings: store.Table<(Text, Bib), Frozen<List<Ruling>>> = store.Table(),
  // By race and position in its record, which counts from 0.
  pub corrections: store.Table<(Text, Int), Correction, store.InMemory, CorrectionIndexes> =
    store.Table(),
  // By race and name.
  pub waves: store.Table<(Text, Text), Wave> = store.Table(),
  // By race and id, which counts from 1.
  pub voids: store.Table<(Text, Int), Void> = store.Table(),
}

pub State is store.Tables

pub const database = saved_state.Database<State>.new()

pub fn State.race(self, race: Str) -> Race {
  @races.get(race) else fail error.new(404, "There's no such race.", code: "unknown_race")
}

pub fn State.entrant(self, race: Str, bib: Bib) -> Entrant {
  _ = @race(race)
  @entrants.get((race, bib)) else fail error.new(404, "Nobody has bib {bib}.", code: "unknown_bib")
}

// allow(slow-guard): the guard is one lookup by key
pub fn State.put_entrant(edit self, race: Str, bib: Bib, entrant: Entrant) {
  // A wave that's carried over from a stored entry exists too, but a proof can't know that of old
  // rows.
  require entrant.wave is not some(wave) or @waves.has((race, wave))

  @entrants.put((race, bib), entrant)
}

pub fn State.is_free(self, race: Str, bib: Bib) -> Bool {
  not @entrants.has((race, bib)) and not @rulings.has((race, bib))
}

// Whether the race has any read of this chip, even one that doesn't count.
pub fn State.is_read(self, race: Str, chip: Str) -> Bool {
  claim result == any mat: Text, at: Moment { @reads.has((race, chip, mat, at)) }

  @reads.count_under((race, chip)) > 0
}

// Whether this change to an entry gives its bib a chip that has been read, or takes one from it.
pub fn State.moves_read_chip(self, race: Str, before: Entrant?, after: Entrant?) -> Bool {
  before?.chip != after?.chip
    and ((before is some(was) and @is_read(race, was.chip))
      or (after is some(now) and @is_read(race, now.chip)))
}

pub fn State.window_of(self, race: Str, entrant: Entrant) -> Window? {
  name = try entrant.wave
  @waves.read((race, name), wave => wave.window()) else panic("the rules keep an entry's wave")
}

pub fn State.rulings_on(self, race: Str, bib: Bib) -> List<Ruling> {
  @rulings.get((race, bib)) else []
}

pub fn State.latest_ruling(self, race: Str, bib: Bib) -> Ruling? { @rulings_on(race, bib).last() }

// This depends on rulings alone, which is why no upload can undo one.
pub fn State.is_disqualified(self, race: Str, bib: Bib) -> Bool {
  claim result
    == (@rulings.row((race, bib)) is some(history)
      and history.size > 0
      and history[history.size - 1].decision is :disqualify)

  @latest_ruling(race, bib)?.decision == some(:disqualify)
}

// Whether the race's record has a correction of this bib that it didn't have before.
pub spec fn has_new_correction(before: State, after: State, race: Str, bib: Bib) -> Bool {
  any key: (Text, Int) {
    key.0 == race
      and not before.corrections.has(key)
      and after.corrections.row(key)?.bib == some(bib)
  }
}

pub State is saved_state.Stored {
  fn rules(before: State, after: State, edit tx: Tx) {
    // A new table won't compile until it's listed here. Give it its rules in rules.stet.
    State { races: _, entrants: _, reads: _, rulings: _, corrections: _, waves: _, voids: _ } =
      after

    rules.keep_for_races(before, after, edit tx)
    rules.keep_for_reads(before, after, edit tx)
    rules.keep_for_entrants(before, after, edit tx)
    rules.keep_for_rulings(before, after, edit tx)
    rules.keep_for_corrections(before, after, edit tx)
    rules.keep_for_waves(before, after, edit tx)
    rules.keep_for_voids(before, after, edit tx)

    // These lines also hand the proofs of the rules above on to each route.
    if not tx.skips_proof {
      proved require harms.lost_reads_leave_a_trace(before, after)
      proved require harms.new_bibs_are_linked(before, after, tx)
      proved require harms.moved_chips_are_explained(before, after, tx)
      proved require harms.only_referees_decide(before, after, tx)
    }
  }
}
