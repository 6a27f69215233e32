// These break each rule on purpose. The routes never do, so nothing else would
// notice if a rule were weakened.
import server/saved_state
import ./access { Role }
import ./course { Course }
import ./names { Code }
import ./state { Decision, Entrant, Lift, Race, Wave }

const now = Moment.from_seconds(1000)

fn race_through(checkpoint: Code) -> Race {
  Race {
    name: "City",
    course: Course { start: "start", checkpoints: [checkpoint], finish: "finish" },
  }
}

fn ruling(decision: Decision) -> Ruling {
  Ruling { decision, reason: "Bus", referee: "kim", at: now }
}

fn correction_of(state: State, bib: Bib, after: Entrant?) -> Correction {
  before = state.entrants.get(("city", bib))
  Correction { bib, before, after, organizer: "kim", at: now, reason: "Mix-up" }
}

// Adds, changes or withdraws an entry, and records that truly.
fn correct(edit state: State, bib: Bib, after: Entrant?) {
  state.corrections.put(("city", 1), correction_of(state, bib, after))
  match after {
    some(entrant) => state.entrants.put(("city", bib), entrant)
    none => state.entrants.remove(("city", bib))
  }
}

const di = Entrant { name: "Di", chip: "D" }
const setting = Setting { gun: now, closes: now, organizer: "kim", at: now, reason: none }
const lift = Lift { referee: "kim", at: now, reason: "It was right" }

const void = Void {
  mat: "5k",
  from: now,
  to: now,
  reason: "Slow clock",
  chip: none,
  referee: "kim",
  at: now,
  lifted: none,
}

// Whether the rules let Kim make this edit in this role. Bib 1 is disqualified, bib 2 has been
// reinstated, bib 3 has had one correction, bib 4 has a time, and bib 6 has only started. Only
// "city" has reads, and nobody wears chip X. It has two voids, and the second is lifted.
fn is_allowed(role: Role, make_edit: fn(edit State)) -> Bool {
  var before = State {}
  before.races.put("city", race_through("5k"))
  before.entrants.put(("city", 1), Entrant { name: "Ann", chip: "A" })
  before.entrants.put(("city", 2), Entrant { name: "Bo", chip: "B" })
  before.entrants.put(("city", 3), Entrant { name: "Cy", chip: "C" })
  before.entrants.put(("city", 4), Entrant { name: "Flo", chip: "F" })
  before.entrants.put(("city", 6), Entrant { name: "Gus", chip: "G" })
  for chip in ["A", "G", "X"] { before.reads.put(("city", chip, "start", now), ()) }
  for i, mat in ["start", "5k", "finish"] { before.reads.put(("city", "F", mat, now + 1m * i), ()) }
  before.rulings.put(("city", 1), Frozen.of([ruling(:disqualify)]))
  before.rulings.put(("city", 2), Frozen.of([ruling(:disqualify), ruling(:reinstate)]))
  before.corrections.put(("city", 0), Correction {
    ..correction_of(before, 3, before.entrants.get(("city", 3))),
    before: di,
  })

  for race in ["city", "town"] { before.waves.put((race, "red"), Wave { history: [setting] }) }
  before.voids.put(("city", 1), void)
  before.voids.put(("city", 2), Void { ..void, lifted: lift })

  var after = copy before, tx = saved_state.fake_tx("kim", now, role.number)
  make_edit(edit after)
  saved_state.run_rules(before, after, edit tx)
  tx.broken_rule is none
}

test "each table is changed by one role" {
  role = each(Role.all)
  expect is_allowed(role, state => state.races.put("park", race_through("5k")))
    == (role == :organizer)
  expect is_allowed(role, state => correct(edit state, 3, none)) == (role == :organizer)
  expect is_allowed(role, state => state.reads.put(("city", "A", "5k", now), ()))
    == (role == :station)
  expect is_allowed(role, state => state.rulings.put(("city", 3), Frozen.of([ruling(:disqualify)])))
    == (role == :referee)
}

test "nobody removes a read, or changes a course that has one" {
  role = each(Role.all)
  expect not is_allowed(role, state => state.reads.remove(("city", "A", "start", now)))
  expect not is_allowed(role, state => state.races.put("city", race_through("6k")))
  expect not is_allowed(role, state => state.races.remove("city"))
}

fn may_record(rulings: List<Ruling>) -> Bool {
  is_allowed(:referee, state => state.rulings.put(("city", 1), Frozen.of(rulings)))
}

test "not even a referee erases, rewords, backdates or misattributes a ruling" {
  (first, next) = (ruling(:disqualify), ruling(:reinstate))
  expect may_record([first, next])
  expect not may_record([]) and not may_record([next])
  expect not may_record([Ruling { ..first, reason: "Taxi" }, next])
  expect not may_record([first, Ruling { ..next, at: now - 1s }])
  expect not may_record([first, Ruling { ..next, referee: "raj" }])
  expect not is_allowed(:referee, state => state.rulings.remove(("city", 1)))
}

test "a ruling holds its runner's entry" {
  expect not is_allowed(:organizer, state => correct(edit state, 1, di))
  expect is_allowed(:organizer, state => correct(edit state, 2, di))
  expect not is_allowed(:organizer, state => correct(edit state, 2, none))
}

test "a time keeps its runner in the race" {
  expect not is_allowed(:organizer, state => correct(edit state, 4, none))
}

test "an entry with an unread chip is added with no record, but none changes or goes without one" {
  expect is_allowed(:organizer, state => state.entrants.put(("city", 5), di))
  expect not is_allowed(:organizer, state => state.entrants.put(("city", 3), di))
  expect not is_allowed(:organizer, state => state.entrants.remove(("city", 3)))
  expect not is_allowed(:organizer, state => {
    correct(edit state, 2, di)
    state.entrants.remove(("city", 3))
  })
}

fn may_correct(bib: Bib, reword: fn(edit Correction), after: Entrant? = di) -> Bool {
  is_allowed(:organizer, state => {
    correct(edit state, bib, after)
    _ = state.corrections.update(("city", 1), reword)
  })
}

test "a correction can't be backdated, misattributed or untrue" {
  expect may_correct(3, _ => {})
  expect not may_correct(3, it => it.at = now - 1s)
  expect not may_correct(3, it => it.organizer = "olga")
  expect not may_correct(3, it => it.before = Entrant { name: "Cy", chip: "Z" })
  expect not may_correct(3, it => it.before = none)
  expect not may_correct(3, it => it.after = none)
}

test "nobody erases, rewords or makes up a correction" {
  role = each(Role.all)
  expect not is_allowed(role, state => state.corrections.remove(("city", 0)))
  expect not is_allowed(role, state => {
    _ = state.corrections.update(("city", 0), it => it.reason = "Typo")
  })

  expect not is_allowed(
    role,
    state => state.corrections.put(("city", 1), correction_of(state, 3, di)),
  )
  expect not is_allowed(role, state => correct(edit state, 3, Entrant { name: "Cy", chip: "C" }))
}

test "a correction needs a reason if its bib had a time or a ruling" {
  bib = each(2, 3, 4)
  expect may_correct(bib, _ => {})
  expect may_correct(bib, it => it.reason = none) == (bib == 3)
}

test "a read chip is only given to a bib, new or old, by a correction that says why" {
  (bib, ed) = (each(3, 5), Entrant { name: "Ed", chip: "X" })
  expect may_correct(bib, _ => {}, ed)
  expect not may_correct(bib, it => it.reason = none, ed)
  expect not is_allowed(:organizer, state => state.entrants.put(("city", bib), ed))
}

test "a runner with no time needs a reason to lose a read chip, but not to be renamed" {
  after: Entrant? = each(some(di), none)
  expect may_correct(6, _ => {}, after) and not may_correct(6, it => it.reason = none, after)
  expect may_correct(6, it => it.reason = none, Entrant { name: "Guy", chip: "G" })
}

test "a new entry whose chip is unread has no correction" {
  expect not may_correct(5, _ => {})
}

// Moves a runner and their rulings, and records that truly.
fn renumber(edit state: State, bib: Bib, new_bib: Bib) {
  entrant = state.entrants.get(("city", bib)) else panic("it's entered")
  state.corrections.put(("city", 1), Correction { ..correction_of(state, bib, entrant), new_bib })
  state.entrants.remove(("city", bib))
  state.entrants.put(("city", new_bib), entrant)
  if state.rulings.get(("city", bib)) is some(history) {
    state.rulings.remove(("city", bib))
    state.rulings.put(("city", new_bib), history)
  }
}

test "only an organizer renumbers, to a free bib, and nobody who's disqualified" {
  (role, bib, new_bib) = (each(Role.all), each(1, 2, 3, 4), each(3, 9))
  expect is_allowed(role, state => renumber(edit state, bib, new_bib))
    == (role == :organizer and bib != 1 and new_bib == 9)
}

// Whether the reinstated bib 2 may become bib 9, along with this edit.
fn may_renumber(also: fn(edit State)) -> Bool {
  is_allowed(:organizer, state => {
    renumber(edit state, 2, 9)
    also(edit state)
  })
}

test "a renumbering moves a whole entry with all of its rulings, and excuses nothing else" {
  history: List<Ruling> = [ruling(:disqualify), ruling(:reinstate)]
  expect may_renumber(_ => {})
  expect not may_renumber(state => state.entrants.put(("city", 9), di))
  expect not may_renumber(state => state.entrants.put(("city", 2), di))
  expect not may_renumber(state => state.entrants.remove(("city", 9)))
  expect not may_renumber(state => state.rulings.remove(("city", 9)))
  expect not may_renumber(state => state.rulings.put(("city", 9), Frozen.of(history[..1])))
  expect not may_renumber(state => state.rulings.put(("city", 2), Frozen.of(history)))
  expect not may_renumber(state => state.rulings.put(("town", 9), Frozen.of(history)))
  expect not may_renumber(state => state.rulings.remove(("city", 1)))
}

fn may_record_renumbering(reword: fn(edit Correction)) -> Bool {
  may_renumber(state => { _ = state.corrections.update(("city", 1), reword) })
}

test "a renumbering's record has both bibs, the entry, and who did it, when and why" {
  expect may_record_renumbering(_ => {})
  expect not may_record_renumbering(it => it.new_bib = none)
  expect not may_record_renumbering(it => it.new_bib = 8)
  expect not may_record_renumbering(it => it.after = none)
  expect not may_record_renumbering(it => it.organizer = "olga")
  expect not may_record_renumbering(it => it.at = now - 1s)
  expect not may_renumber(state => state.corrections.remove(("city", 1)))

  // Bib 3 has no time or ruling, so no other correction of it would need a reason.
  expect not is_allowed(:organizer, state => {
    renumber(edit state, 3, 9)
    _ = state.corrections.update(("city", 1), it => it.reason = none)
  })
}

fn may_set(race: Str, history: List<Setting>, role: Role = :organizer) -> Bool {
  is_allowed(role, state => state.waves.put((race, "red"), Wave { history }))
}

test "only an organizer adds to a wave's history, and nobody erases or falsifies it" {
  (role, next) = (each(Role.all), Setting { ..setting, closes: now + 1m })
  expect may_set("town", [setting, next], role) == (role == :organizer)
  expect not may_set("town", [next], role) and not may_set("town", [next, next], role)
  expect not may_set("town", [setting, Setting { ..next, at: now - 1s }], role)
  expect not may_set("town", [setting, Setting { ..next, organizer: "olga" }], role)
  expect not is_allowed(role, state => state.waves.remove(("town", "red")))
}

test "moving a wave needs a reason if its race has reads" {
  next = Setting { ..setting, closes: now + 1m }
  expect not may_set("city", [setting, next])
  expect may_set("city", [setting, Setting { ..next, reason: "Crowded" }])
}

fn may_void(id: Int, row: Void, role: Role = :referee) -> Bool {
  is_allowed(role, state => state.voids.put(("city", id), row))
}

test "only a referee voids or lifts, and nobody erases a void" {
  role = each(Role.all)
  expect may_void(3, void, role) == (role == :referee)
  expect may_void(1, Void { ..void, lifted: lift }, role) == (role == :referee)
  expect not is_allowed(role, state => state.voids.remove(("city", 1)))
}

test "a void or a lift can't be reworded, undone, backdated or misattributed" {
  expect not may_void(3, Void { ..void, at: now - 1s })
  expect not may_void(3, Void { ..void, referee: "raj" })
  expect not may_void(1, Void { ..void, to: now + 1s })
  expect not may_void(1, Void { ..void, reason: "Car", lifted: lift })
  expect not may_void(1, Void { ..void, lifted: Lift { ..lift, at: now - 1s } })
  expect not may_void(1, Void { ..void, lifted: Lift { ..lift, referee: "raj" } })
  expect not may_void(2, void)
  expect not may_void(2, Void { ..void, lifted: Lift { ..lift, reason: "Typo" } })
}
