// Tests of the server as a whole.
import json
import random
import tasks
import server/access_test { Customer }
import server/request_search
import server/scenarios { anonymous, Reply }
import ./model
import ./scenes {
  correction_count, organizer, places, referee, result_for, rule_on, set_up_city, signed_in,
  station, upload, upload_run, with_server, withdraw,
}

with scenarios

test "a caller needs a token that the operator issued" {
  with_server(() => {
    for client in [anonymous(), signed_in("eve")] {
      expect client.get("/races/city").status() == 401
    }
  })
}

test "a restart with no stations revokes their tokens, and keeps their reads" {
  with_server(() => {
    set_up_city()
    upload_run("A", "08:00:00", "09:00:00")
    page = referee().get("/races/city/results").body

    scenarios.start([`STATION_TOKENS={}`])
    expect referee().get("/races/city/results").body == page
    expect upload([("B", "start", "08:00:00")]).status() == 401
  })
}

const token_lists: [Str] = ["ORGANIZER_TOKENS", "REFEREE_TOKENS", "STATION_TOKENS"]

fn expect_no_start(settings: [Text], complaint: Str) {
  scenarios.run(main, autostart: false, settings: settings.map(setting => setting[..]), () => {
    ended = scenarios.run_command("")
    expect ended.exit_code == 2 and ended.stderr.contains(complaint)
  })
}

test "the server won't start if one token would have two roles" {
  (first, second) = each((0, 1), (0, 2), (1, 2))
  var settings = List.filled_by(3, i => "{token_lists[i]}=user{i}:user{i}-token-0123456789")
  settings[first].add(",ann:shared-token-0123456789")
  settings[second].add(",bo:shared-token-0123456789")
  expect_no_start(settings, "shares a token")
}

test "the server won't start if a list of tokens is missing or blank" {
  list = each(token_lists)
  var settings = scenes.tokens.filter(it => not it.starts_with(list)).map(it => "{it}")
  if each(false, true) { settings.push("{list}=") }
  expect_no_start(settings, "{list}: it isn't set")
}

test "a role goes with the token, and not with its holder's name" {
  settings = token_lists.map(list => "{list}=kim:{list}-token-0123456789")
  scenarios.run(main, settings: settings.map(setting => setting[..]), () => {
    kims = token_lists.map(list => signed_in(list))
    expect kims.map(kim => kim.put("/races/city", scenes.city_race).status()) == [201, 403, 403]
    expect kims.map(kim => scenes.enter([(1, "Ann", "A")], kim).status()) == [200, 403, 403]
    expect kims.map(kim => rule_on(1, "disqualify", "Bus", kim).status()) == [403, 201, 403]
    expect kims.map(kim => upload([("A", "5k", "08:20:00")], kim).status()) == [403, 403, 200]
  })
}

const chips: [Str] = ["A", "B", "C"]
const mats: [Str] = ["start", "5k", "10k", "finish"]

// The mats' times overlap, so that some runs are in order and some aren't, and some runners tie.
fn random_reads(edit rng: random.Rng) -> List<model.Read> {
  List.filled_by(20 + rng.below(20), _ => {
    mat = rng.below(4)
    model.Read {
      chip: chips[rng.below(3)],
      mat: mats[mat],
      at: Moment.from_seconds(60 * (2 * mat + rng.below(6))),
    }
  })
}

fn count_added(reads: [model.Read]) -> Int {
  station().post("/races/city/reads", json.object().put("reads", reads).finish()).int_at("added")
}

test "results match a model, in whatever order, batches and repeats the reads arrive" {
  var rng = random.new(each(0..25)), pages = Set<Text>()
  reads = random_reads(edit rng)
  with_server(() => {
    set_up_city()
    var arrivals = reads + reads[..10]
    rng.shuffle(edit arrivals)
    batches = arrivals.chunks(1 + rng.below(15)).map(batch => copy batch)
    added = tasks.map_index(batches.size, i => count_added(batches[i]))
    expect added.sum() == Set.of(reads).size
    pages.add(referee().get("/races/city/results").body)

    expect count_added(reads) == 0
    pages.add(referee().get("/races/city/results").body)
  })

  race = model.Race {
    mats: mats.map(mat => "{mat}"),
    entries: List.filled_by(3, i => model.Entry {
      bib: i + 1,
      name: ["Ann", "Bo", "Cy"][i],
      chip: chips[i],
    }),
    reads,
  }

  with_server(() => {
    set_up_city()
    _ = count_added(reads)
    page = referee().get("/races/city/results").body
    pages.add(page)
    expect json.decode<model.Page>(page) == race.results()
    for line in race.results().results {
      expect json.decode<model.Line>(result_for(line.bib).body) == line
    }
  })

  expect pages.size == 1
}

fn send_finish(chip: Str) -> Reply {
  upload([(chip, "finish", "08:50:00"), (chip, "finish", "08:50:01")])
}

// This runs many times, with a crash, a power loss, a full disk or a failed sync at each step.
test "whatever fails, an acknowledged upload or ruling is kept, and no upload is half saved" {
  with_server(() => {
    set_up_city()
    for chip in chips { upload_run(chip, "08:00:00", "09:00:00") }
    replies = simulate(() => tasks.map_index(3, i => {
      if i < 2 { send_finish(chips[i]) } else { rule_on(1, "disqualify", "Took a bus") }
    }))

    for i in 0..2 {
      added = send_finish(chips[i]).int_at("added")
      expect added == 0 or (added == 2 and replies[i].end is not :status(200))
    }

    retry = rule_on(1, "disqualify", "Took a bus").status()
    expect retry == 409 or (retry == 201 and replies[2].end is not :status(201))
    expect places() == "2:1 3:2 1:null"
  })
}

test "whatever fails, an entry changes just if its correction is kept, as an acknowledged one is" {
  with_server(() => {
    set_up_city()
    replies = simulate(() => tasks.map_index(2, i => {
      if i == 0 { scenes.enter([(1, "Anne", "A")]) } else { withdraw(2) }
    }))

    is_renamed = result_for(1).text_at("name") == "Anne"
    is_withdrawn = result_for(2).status() == 404
    expect is_renamed or replies[0].end is not :status(200)
    expect is_withdrawn or replies[1].end is not :status(204)

    record = scenes.corrections()
    expect record.contains(`"Ann"`) == is_renamed and record.contains(`"Bo"`) == is_withdrawn
  })
}

test "whatever fails, a runner has one bib, with their time, their rulings and any change on record" {
  with_server(() => {
    set_up_city()
    upload_run("A", "08:00:00", "09:00:00")
    for decision in ["disqualify", "reinstate"] { _ = rule_on(1, decision, "Report") }
    reply = simulate(() => scenes.renumber(1, 10))

    is_recorded = correction_count() == 1
    expect is_recorded or reply.end is not :status(200)
    bib = if is_recorded { 10 } else { 1 }
    expect places() == "{bib}:1 2:null 3:null"
    expect referee().get("/races/city/entrants/{bib}/rulings").int_at("rulings.size") == 2
  })
}

test "whatever fails, an acknowledged wave, void or lift is kept, and the results follow them" {
  with_server(() => {
    set_up_city()
    _ = scenes.set_wave("red", "08:00:00", "08:05:00")
    _ = scenes.enter([(1, "Ann", "A")], wave: "red")
    for chip in chips { upload_run(chip, "08:00:00", "09:00:00") }
    _ = scenes.add_void("5k", "08:00:00", "09:00:00", "C")
    replies = simulate(() => tasks.map_index(3, i => match i {
      0 => scenes.set_wave("red", "08:01:00", "08:05:00", "Late gun")
      1 => scenes.add_void("5k", "08:00:00", "09:00:00", "B")
      else => scenes.lift_void(1)
    }))

    voids = referee().get("/races/city/voids")
    is_moved = referee().get("/races/city/waves").int_at("waves.0.history.size") == 2
    is_voided = voids.int_at("voids.size") == 2
    is_lifted = voids.json_at("voids.0.lifted") != "null"
    expect is_moved or replies[0].end is not :status(200)
    expect is_voided or replies[1].end is not :status(201)
    expect is_lifted or replies[2].end is not :status(200)
    expect [1, 2, 3].map(bib => result_for(bib).text_at("status") == "finished")
      == [not is_moved, not is_voided, is_lifted]
  })
}

// The next two tests find each route by themselves, starting from these requests.
fn set_up_customer(name: Str) -> Customer {
  race = "/races/{name}"
  _ = organizer().put(race, scenes.city_race.replace("City", name))
  _ = organizer()
    .put("{race}/waves/red", `{"gun":"2027-03-01T07:00:00Z","closes":"2027-03-01T07:05:00Z"}`)
  entrants = `{"entrants":[{"bib":1,"name":"NAME","chip":"A","wave":"red"},`
    + `{"bib":2,"name":"NAME","chip":"B"}]}`
  _ = organizer().post("{race}/entrants", entrants.replace("NAME", name))
  _ = station()
    .post("{race}/reads", `{"reads":[{"chip":"A","mat":"5k","at":"2027-03-01T08:00:00Z"}]}`)
  _ = referee().post("{race}/entrants/1/rulings", `{"decision":"disqualify","reason":"Bus"}`)
  _ = referee().post("{race}/entrants/1/rulings", `{"decision":"reinstate","reason":"Twin"}`)
  void = `{"mat":"10k","from":"2027-03-01T07:00:00Z","to":"2027-03-01T07:05:00Z",`
    + `"chip":"A","reason":"Car"}`
  for _ in 0..2 { _ = referee().post("{race}/voids", void) }
  _ = referee().post("{race}/voids/1/lift", `{"reason":"Sent twice"}`)
  _ = referee().get("{race}/chips/A/reads")
  _ = organizer().post("{race}/entrants/2/renumber", `{"bib":3,"reason":"Lost"}`)
  _ = withdraw(3, race: name)
  voids = "/races/:race/voids /races/:race/voids/:id/lift"
  Customer {
    people: [organizer(), referee(), station()],
    refused: [
      (organizer(), "POST /races/:race/reads /races/:race/entrants/:bib/rulings {voids}"),
      (referee(), "POST PUT DELETE /* except /races/:race/entrants/:bib/rulings {voids}"),
      (station(), "POST PUT DELETE /* except /races/:race/reads"),
    ],
  }
}

test "each route refuses a stranger and the wrong roles" {
  set_time_limit(5m)
  access_test.run(with_server, set_up_customer, [:shared("/*")])
}

test "no sequence of requests breaks a rule or gets a 500" (seed: request_search.Seed) {
  request_search.run(with_server, seed, set_up_customer)
}
