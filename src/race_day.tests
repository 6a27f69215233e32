// Plays random race days on both the server and the model: courses, waves, entries, corrections,
// withdrawals, new bibs, uploads, rulings, voids and lifts, all mixed together.
import json { Json }
import random
import tasks
import server/scenarios { Reply, power_loss, start }
import ./model { Action, Correction, Entry, Line, Listed, Page, Race, Read, Ruling, Void, Wave }
import ./scenes { organizer, referee, signed_in, station, with_server }

with scenarios

// Some names begin with others, so that a search by prefix would mix them up.
const race_names: [Str] = ["city", "city2"]
const chips: [Str] = ["A", "AA", "a", "B", "C", "D", "E", "F"]
const bibs: [Int] = [0, 1, 2, 10, 11, 999_999_999]
const mat_names: [Str] = ["m", "m1", "m10", "m2", "arch"]
const wave_names: [Str] = ["w", "w1"]

fn one_of<T: Copy>(edit rng: random.Rng, items: [T]) -> T { items[rng.below(items.size)] }

// Most actions are aimed at someone who's entered, or few runners would get a time.
fn random_runner(edit rng: random.Rng, race: Race) -> Entry {
  if rng.below(3) > 0 and not race.entries.is_empty() { return one_of(edit rng, race.entries) }
  Entry { bib: one_of(edit rng, bibs), name: "Anyone", chip: one_of(edit rng, chips) }
}

fn random_course(edit rng: random.Rng) -> List<Text> {
  var mats = mat_names.map(name => "{name}")
  rng.shuffle(edit mats)
  mats[..2 + rng.below(4)]
}

fn random_entries(edit rng: random.Rng, race: Race) -> List<Listed> {
  if rng.below(4) == 0 and race.entries is [first, second, ..] {
    return [relisted(edit rng, first, second.chip), relisted(edit rng, second, first.chip)]
  }

  if rng.below(6) == 0 {
    runner = random_runner(edit rng, race)
    return [relisted(edit rng, runner, runner.chip)]
  }

  var order = copy bibs
  rng.shuffle(edit order)
  order[..1 + rng.below(2)].map(bib => Listed {
    bib,
    name: "Runner {rng.below(100)}",
    chip: one_of(edit rng, chips),
    wave: match rng.below(4) {
      0 => none
      1 => some(none)
      else => some(some(one_of(edit rng, wave_names)))
    },
  })
}

// The same runner with this chip, and with their wave either repeated or left out.
fn relisted(edit rng: random.Rng, runner: Entry, chip: Str) -> Listed {
  wave: Text?? = if rng.below(2) == 0 { some(runner.wave) } else { none }
  Listed { bib: runner.bib, name: runner.name, chip, wave }
}

fn random_wave(edit rng: random.Rng) -> Wave {
  gun = Moment.from_ms(rng.below(4))
  Wave { wave: one_of(edit rng, wave_names), gun, closes: gun + 1ms * rng.below(3) }
}

// One chip's trip round the course. A mat may miss it or read it twice, and the times are close
// enough that some are out of order and some runners tie.
fn random_reads(edit rng: random.Rng, race: Race) -> List<Read> {
  chip = random_runner(edit rng, race).chip
  mats = if rng.below(12) == 0 { random_course(edit rng) } else { race.mats }
  var reads = copy race.reads.last_items(rng.below(3))
  for position, mat in mats {
    for _ in 0..one_of(edit rng, [0, 1, 1, 1, 1, 2]) {
      reads.push(Read { chip, mat, at: Moment.from_ms(2 * position + rng.below(4)) })
    }
  }

  rng.shuffle(edit reads)
  reads
}

fn random_reason(edit rng: random.Rng) -> Text? {
  if rng.below(2) == 0 { "Form {rng.below(1000)}" } else { none }
}

fn random_ruling(edit rng: random.Rng) -> Ruling {
  Ruling {
    decision: one_of(edit rng, ["disqualify", "reinstate"]),
    reason: "Report {rng.below(1000)}",
    referee: one_of(edit rng, ["rita", "raj"]),
  }
}

fn random_void(edit rng: random.Rng, race: Race) -> Void {
  position = rng.below(race.mats.size)
  from = Moment.from_ms(2 * position + rng.below(4))
  Void {
    mat: if rng.below(12) == 0 { one_of(edit rng, mat_names) } else { race.mats[position] },
    from,
    to: from + 1ms * rng.below(3),
    chip: if rng.below(2) == 0 { one_of(edit rng, chips) } else { none },
    reason: "Report {rng.below(1000)}",
  }
}

fn random_action(edit rng: random.Rng, race: Race) -> Action {
  match rng.below(26) {
    0 => :set_course(if rng.below(3) == 0 { race.mats } else { random_course(edit rng) })
    1..=5 => :enter(random_entries(edit rng, race), random_reason(edit rng))
    6..=7 => :withdraw(random_runner(edit rng, race).bib, random_reason(edit rng))
    8..=12 => :upload(random_reads(edit rng, race))
    13..=14 => :set_wave(random_wave(edit rng), random_reason(edit rng))
    15..=16 => :void(random_void(edit rng, race))
    17..=18 => :lift(rng.below(race.voids.size + 2))
    19..=21 =>
      :renumber(random_runner(edit rng, race).bib, one_of(edit rng, bibs), "Form {rng.below(1000)}")
    else => :rule(random_runner(edit rng, race).bib, random_ruling(edit rng))
  }
}

// Sends the action to the server, and words its answer as the model does.
fn send(name: Str, action: Action) -> Text {
  reply = request(name, action)
  if reply.status() >= 400 { return reply.text_at("error") }
  match action {
    :enter(_, _) => "field of {reply.int_at("field_size")}"
    :upload(_) => "{reply.int_at("added")} added, {reply.int_at("duplicates")} duplicates"
    :void(_) => "void {reply.int_at("id")}"
    :set_course(_)
      | :set_wave(_, _)
      | :withdraw(_, _)
      | :renumber(_, _, _)
      | :rule(_, _)
      | :lift(_) => "ok"
  }
}

fn request(name: Str, action: Action) -> Reply {
  match action {
    :set_course(mats) => {
      course = json.object()
        .put("start", mats[0])
        .put("checkpoints", mats[1..mats.size - 1])
        .put("finish", mats[mats.size - 1])
      organizer()
        .put("/races/{name}", json.object().put("name", name).object("course", course).finish())
    }
    :set_wave(Wave { wave, gun, closes }, reason) => organizer().put(
      "/races/{name}/waves/{wave}",
      json.object().put("gun", gun).put("closes", closes).put("reason", reason).finish(),
    )
    :enter(entries, reason) => organizer().post(
      "/races/{name}/entrants",
      json.object().put("entrants", entries).put("reason", reason).finish(),
    )
    :withdraw(bib, reason) => scenes.withdraw(bib, reason, race: name)
    :renumber(bib, new_bib, reason) => organizer().post(
      "/races/{name}/entrants/{bib}/renumber",
      json.object().put("bib", new_bib).put("reason", reason).finish(),
    )
    :upload(reads) =>
      station().post("/races/{name}/reads", json.object().put("reads", reads).finish())
    :rule(bib, ruling) => signed_in(ruling.referee).post(
      "/races/{name}/entrants/{bib}/rulings",
      json.object().put("decision", ruling.decision).put("reason", ruling.reason).finish(),
    )
    :void(void) => referee().post("/races/{name}/voids", json.encode(void))
    :lift(id) => referee().post("/races/{name}/voids/{id}/lift", `{"reason":"It was right"}`)
  }
}

fn results(name: Str, query: Str = "") -> Page {
  json.decode<Page>(referee().get("/races/{name}/results{query}").body)
}

data Corrections is Json { total: Int, corrections: List<Correction> }

fn corrections(name: Str) -> List<Correction> {
  page = json.decode<Corrections>(scenes.corrections(race: name).body)
  expect page.total == page.corrections.size
  page.corrections
}

data Record is Json { rulings: List<Ruling> }
data ListedRead is Json { mat: Text, at: Moment, voided: Bool }
data ListedReads is Json { reads: List<ListedRead> }

// Compares each of the other ways to read a race's results with the model.
fn review(name: Str, race: Race) {
  expected = race.results()
  for offset, line in expected.results {
    expect results(name, "?offset={offset}&limit=2")
      == Page { ..expected, results: expected.results[offset..].first_items(2) }
    expect json.decode<Line>(referee().get("/races/{name}/results/{line.bib}").body) == line
    record = json.decode<Record>(referee().get("/races/{name}/entrants/{line.bib}/rulings").body)
    expect record.rulings == race.rulings_on(line.bib)
  }

  for chip in chips {
    listed = json.decode<ListedReads>(referee().get("/races/{name}/chips/{chip}/reads").body).reads
    expect listed.size == race.reads.count(it => it.chip == chip)
    expect listed.all(it => it.voided == race.is_voided(Read { chip, mat: it.mat, at: it.at }))
  }
}

fn new_race(edit rng: random.Rng, name: Str) -> Race {
  race = Race { mats: random_course(edit rng) }
  expect send(name, :set_course(race.mats)) == "ok"
  race
}

// Returns the answers, statuses and kinds of problem that came up.
fn play(seed: u64) -> Set<Text> {
  var rng = random.new(seed), seen = Set<Text>()
  with_server(() => {
    var races = race_names.map(name => new_race(edit rng, name))
    for _ in 0..160 {
      which = rng.below(races.size)
      action = random_action(edit rng, races[which])
      answer = races[which].apply(action)
      expect send(race_names[which], action) == answer
      if rng.below(40) == 0 {
        power_loss()
        start([])
      }

      for i, race in races { expect results(race_names[i]) == race.results() }
      expect corrections(race_names[which]) == races[which].corrections
      seen.add(answer)
      lines = races[which].results().results
      seen.extend(features_of(lines))
      if action is :renumber(_, new_bib, _) and answer == "ok" {
        seen.extend(features_of(lines.filter(it => it.bib == new_bib)).map(it => "new bib: {it}"))
      }
    }

    for i, race in races { review(race_names[i], race) }
  })

  seen
}

fn features_of(lines: [Line]) -> List<Text> {
  lines.flat_map(line => {
    var features = [line.status] + line.problems.map(problem => problem.kind)
    if line.place is not none and lines.count(it => it.place == line.place) > 1 {
      features.push("tie")
    }

    if line.ruling is not none and line.chip_time_ms is not none {
      features.push("ruled on, timed and {line.status}")
    }

    if line.gun_time_ms is not none { features.push("gun time") }
    features
  })
}

test "after each step of a race day, the server agrees with the model" (seed: u64) {
  _ = play(seed)
}

test "those race days reach every refusal, and every kind of result" {
  set_time_limit(120s)
  var seen = Set<Text>()
  for seed in 0..8 { seen.add_all(play(u64(seed))) }
  wanted: [Str] = [
    "course_fixed",
    "disqualified",
    "chip_taken",
    "bib_taken",
    "unknown_bib",
    "ruled_on",
    "has_time",
    "reason_needed",
    "unknown_mat",
    "unknown_wave",
    "unknown_void",
    "already_lifted",
    "already_disqualified",
    "not_disqualified",
    "no_time",
    "missing",
    "out_of_sequence",
    "outside_window",
    "gun time",
    "tie",
    "ruled on, timed and disqualified",
    "ruled on, timed and finished",
    "new bib: no_time",
    "new bib: finished",
    "new bib: ruled on, timed and finished",
  ]

  expect wanted.filter(it => not seen.has(it)) == []
}

// Whether the model could give these answers and then these results and corrections, taking the
// actions in some order.
fn fits_some_order(
  race: Race,
  answered: [(Action, Text)],
  outcome: (Page, List<Correction>),
) -> Bool {
  if answered.is_empty() { return (race.results(), race.corrections) == outcome }
  for i, (action, answer) in answered {
    var next = copy race
    if next.apply(action) == answer
        and fits_some_order(next, answered[..i] + answered[i + 1..], outcome) {
      return true
    }
  }

  false
}

test "when every role acts on one runner at once, it's as if they took turns" {
  with_server(() => {
    var race = Race { mats: ["start", "finish"] }
    for action in [
      Action.set_course(race.mats),
      :enter([Listed { bib: 1, name: "Ann", chip: "A" }], none),
    ] {
      expect send("city", action) == race.apply(action)
    }

    actions: List<Action> = [
      :rule(1, Ruling { decision: "disqualify", reason: "Bus", referee: "rita" }),
      :rule(1, Ruling { decision: "reinstate", reason: "Twin", referee: "raj" }),
      :enter(
        [Listed { bib: 1, name: "Ann", chip: "B" }, Listed { bib: 2, name: "Ann", chip: "A" }],
        none,
      ),
      :withdraw(1, none),
      :renumber(1, 2, "Bib was lost"),
      :set_course(["start", "5k", "finish"]),
      :upload([
        Read { chip: "A", mat: "start", at: Moment.from_seconds(0) },
        Read { chip: "A", mat: "finish", at: Moment.from_seconds(60) },
      ]),
    ]

    // A different caller sets off first each time.
    first = each(0..7)
    calls = actions[first..] + actions[..first]
    answered =
      simulate(only: [], () => tasks.map_index(calls.size, i => (calls[i], send("city", calls[i]))))
    expect fits_some_order(race, answered, (results("city"), corrections("city")))
  })
}
