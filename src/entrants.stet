// The routes that take a list of who is running, with which bib and chip and in which wave, and
// show one of its entries.
import error
import json { Json }
import server/http { Request, Response, SignedIn }
import server/saved_state { Tx }
import server/verbs { Verbs }
import ./access
import ./corrections
import ./cover { Cover }
import ./names { Bib, Code, Name, NewName, NewReason, Reason }
import ./results
import ./rulings
import ./state { Correction, database, Entrant, has_new_correction, State }

const max_field_size = 100_000

pub fn add_routes(edit router: http.Router<Text>) {
  // Finding out who has a time may mean going through all of a race's reads.
  router.with(http.Options { cpu: 30s, max_body: 4 << 20 }, group => {
    group.write("POST /races/:race/entrants", enter)
  })

  router.read("GET /races/:race/entrants/:bib", show)
}

// An entry as a list sends it, to be applied to its bib's stored `Entrant`.
// `wave` is none if it's left out, and some(none) if it's null.
data SentEntrant is Json { bib: Bib, name: NewName, chip: Code, wave: Code?? }

// What its bib's entrant becomes. A wave that's left out stays as it is.
fn SentEntrant.applied_to(self, current: Entrant?) -> Entrant {
  Entrant { name: @name, chip: @chip, wave: @wave else current?.wave }
}

type SentEntrants = List<SentEntrant> where it.size <= 10_000, "can have at most 10,000 entrants"

data EntrantList is Json { entrants: SentEntrants, reason: NewReason? }
  where Set.of(entrants.map(entry => entry.bib)).size == entrants.size, "can't have a bib twice"

data FieldSize is Json { field_size: Int }

fn enter(caller: SignedIn<Text>, request: Request, race: Code, list: EntrantList) -> Response {
  database.write(request, caller, (state, tx) => {
    http.json_of(200, save_all(edit state, tx, race, list))
  })
}

spec fn is_saved(state: State, race: Str, entry: SentEntrant) -> Bool {
  state.entrants.row((race, entry.bib)) is some(saved)
    and saved.name == entry.name
    and saved.chip == entry.chip
    and (entry.wave is not some(sent) or saved.wave == sent)
}

// Whether an organizer is sending a list, for a race that exists, that names only that race's waves
// and changes nobody who's disqualified.
spec fn is_valid(state: State, tx: Tx, race: Str, list: EntrantList) -> Bool {
  access.is_by(tx, :organizer)
    and state.races.has(race)
    and are_waves_known(state, race, list.entrants)
    and every entry in list.entrants {
      is_saved(state, race, entry) or not state.is_disqualified(race, entry.bib)
    }
}

spec fn are_waves_known(state: State, race: Str, entries: [SentEntrant]) -> Bool {
  every entry in entries {
    if entry.wave is some(some(wave)) { state.waves.has((race, wave)) }
  }
}

// Whether saving an entry changes its bib's, or adds a bib whose chip has been read.
spec fn is_correction(state: State, race: Str, entry: SentEntrant) -> Bool {
  if state.entrants.has((race, entry.bib)) {
    not is_saved(state, race, entry)
  } else {
    state.is_read(race, entry.chip)
  }
}

// Whether the list gives a reason, or else each of its corrections is of a runner who has no time
// and has had no ruling, and who either keeps their chip or swaps one that's unread for another.
spec fn is_explained(state: State, race: Str, list: EntrantList) -> Bool {
  list.reason is not none or every entry in list.entrants {
    if is_correction(state, race, entry) {
      state.entrants.row((race, entry.bib)) is some(was)
        and not state.rulings.has((race, entry.bib))
        and not results.has_time(state, race, entry.bib, Cover(state, race))
        and (was.chip == entry.chip
          or not (state.is_read(race, was.chip) or state.is_read(race, entry.chip)))
    }
  }
}

// Whether a bib's entry has changed, or is new and has a chip that had been read.
spec fn calls_for_correction(before: State, after: State, race: Str, bib: Bib) -> Bool {
  match before.entrants.row((race, bib)) {
    some(was) => after.entrants.row((race, bib)) != some(was)
    none => after.entrants.row((race, bib)) is some(new) and before.is_read(race, new.chip)
  }
}

// Whether a correction moves no read chip, and its bib had no time or ruling.
spec fn may_lack_reason(before: State, race: Str, correction: Correction) -> Bool {
  not before.moves_read_chip(race, correction.before, correction.after)
    and not before.rulings.has((race, correction.bib))
    and not results.has_time(before, race, correction.bib, Cover(before, race))
}

// Adds each entrant, or corrects the one who already has that bib.
fn save_all(edit state: State, tx: Tx, race: Str, list: EntrantList) -> FieldSize {
  // A list is accepted just if it's valid and explained, and leaves its chips unshared and the
  // field within its limit.
  claim succeeds
    == (is_valid(old state, tx, race, list)
      and is_explained(old state, race, list)
      and state.entrants.count_under(race) <= 100_000
      and every entry in list.entrants {
        state.entrants.count_by(it => it.chip, (race, entry.chip)) <= 1
      })

  // Each bib gets the name, chip and wave that were sent with it, and nothing else changes.
  claim if is_valid(old state, tx, race, list) {
    every entry in list.entrants { is_saved(state, race, entry) }
  }

  claim every key: (Text, Bib) {
    state.entrants.row(key) == (old state).entrants.row(key)
      or (key.0 == race and any entry in list.entrants { entry.bib == key.1 })
  }

  // The harm to rule out: a list that doesn't mention my wave changes it, or gives my new bib one.
  claim every bib: Bib {
    state.entrants.row((race, bib))?.wave == (old state).entrants.row((race, bib))?.wave
      or any entry in list.entrants { entry.bib == bib and entry.wave is not none }
  }

  // Each bib that it corrects gets a correction.
  claim if succeeds {
    every bib: Bib {
      if calls_for_correction(old state, state, race, bib) {
        has_new_correction(old state, state, race, bib)
      }
    }
  }

  // Each correction that it adds is on this race's record, with the reason that was sent.
  claim every key: (Text, Int) {
    if state.corrections.row(key) is some(added) and not (old state).corrections.has(key) {
      key.0 == race and added.reason == list.reason
    }
  }

  // It edits no correction, and only adds one with no reason if that needs none.
  claim if succeeds {
    every key: (Text, Int) {
      if (old state).corrections.has(key) {
        state.corrections.row(key) == (old state).corrections.row(key)
      } else if state.corrections.row(key) is some(added) and added.reason is none {
        may_lack_reason(old state, race, added)
      }
    }
  }

  claim identical(state, State {
    ..old state,
    entrants: state.entrants,
    corrections: state.corrections,
  })

  access.permit(tx, :organizer)
  _ = state.race(race)
  check_waves(state, race, list.entrants)

  // This goes by the entries as they are before the list, though it's the last refusal.
  unexplained = first_unexplained(state, race, list)

  // No bib is in the list twice, so saving one entry leaves the others as they were.
  prove list.entrants.all_distinct(entry => entry.bib)
  save_each(edit state, tx, race, list)

  // This comes after all of the edits, so that two runners can swap chips.
  for entry in list.entrants { check_chip(state, race, entry) }

  field_size = state.entrants.count_under(race)
  if field_size > max_field_size {
    fail error.conflict("A race has room for {max_field_size} entrants.", code: "race_full")
  }

  if unexplained is some(bib) {
    fail error.conflict(
      "Bib {bib} needs a reason: it has a time or a ruling, or gains or loses a read chip.",
      code: "reason_needed",
    )
  }

  FieldSize { field_size }
}

// The first bib in the list that needs a reason, if the list gives none.
fn first_unexplained(state: State, race: Str, list: EntrantList) -> Bib? {
  if list.reason is not none { return none }
  cover = Cover(state, race)
  list.entrants.first_where(entry => needs_reason(state, race, entry, cover))?.bib
}

fn needs_reason(state: State, race: Str, entry: SentEntrant, cover: Cover) -> Bool {
  current = state.entrants.get((race, entry.bib))
  entrant = entry.applied_to(current)
  if state.moves_read_chip(race, current, entrant) { return true }
  current is some(before)
    and before != entrant
    and (state.rulings.has((race, entry.bib)) or results.has_time(state, race, entry.bib, cover))
}

// The invariants are what the claims on `save_all` need.
fn save_each(edit state: State, tx: Tx, race: Str, list: EntrantList) {
  for done, entry in list.entrants {
    // The entries so far are saved, and none of them changed a disqualified runner.
    invariant every i in 0..done { is_saved(state, race, list.entrants[i]) }
    invariant every i in 0..done {
      is_saved(old state, race, list.entrants[i])
        or not (old state).is_disqualified(race, list.entrants[i].bib)
    }

    invariant every i in done..list.entrants.size {
      state.entrants.row((race, list.entrants[i].bib))
        == (old state).entrants.row((race, list.entrants[i].bib))
    }

    invariant every key: (Text, Int) {
      if (old state).corrections.has(key) {
        state.corrections.row(key) == (old state).corrections.row(key)
      } else if state.corrections.row(key) is some(added) {
        key.0 == race and added.reason == list.reason and any i in 0..done {
          list.entrants[i].bib == added.bib
            and is_correction(old state, race, list.entrants[i])
            and added.before == (old state).entrants.row((race, added.bib))
            and added.after?.chip == some(list.entrants[i].chip)
        }
      }
    }

    save(edit state, tx, race, entry, list.reason)
  }
}

fn save(edit state: State, tx: Tx, race: Str, entry: SentEntrant, reason: Reason?) {
  current = state.entrants.get((race, entry.bib))
  entrant = entry.applied_to(current)
  if current == some(entrant) { return }
  rulings.check_not_disqualified(state, race, entry.bib)

  state.put_entrant(race, entry.bib, entrant)
  if current is not none or state.is_read(race, entry.chip) {
    corrections.add(edit state, tx, race, entry.bib, current, entrant, reason)
  }
}

fn check_waves(state: State, race: Str, entries: [SentEntrant]) {
  claim succeeds == are_waves_known(state, race, entries)

  stray =
    entries.first_where(it => it.wave is some(some(wave)) and not state.waves.has((race, wave)))
  if stray is some(entry) {
    fail error.new(422, "Bib {entry.bib}'s wave isn't in this race.", code: "unknown_wave")
  }
}

fn check_chip(state: State, race: Str, entry: SentEntrant) {
  if state.entrants.count_by(it => it.chip, (race, entry.chip)) > 1 {
    fail error.conflict("Bib {entry.bib} would share a chip with another.", code: "chip_taken")
  }
}

// A stored `Entrant` as a reply shows it, with its bib. Its wave is null if it has none.
pub data ShownEntrant { bib: Bib, name: Name, chip: Code, wave: Code? }
pub ShownEntrant is Json { writes_null = true }

fn show(_: SignedIn<Text>, race: Code, bib: Bib) -> ShownEntrant {
  shown_entrant(database.state(), race, bib)
}

pub fn shown_entrant(state: State, race: Str, bib: Bib) -> ShownEntrant {
  Entrant { name, chip, wave } = state.entrant(race, bib)
  ShownEntrant { bib, name, chip, wave }
}
