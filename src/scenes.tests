// What the tests of routes share. They run the real server on a simulated network, disk and clock.
import json
import server/scenarios { Reply, TestClient, as_user }
import ./main

pub const tokens: [Str] = [
  "ORGANIZER_TOKENS=olga:olga-token-0123456789",
  "REFEREE_TOKENS=rita:rita-token-0123456789,raj:raj-token-0123456789",
  "STATION_TOKENS=van:van-token-0123456789",
]

pub fn with_server(scene: fn()) { scenarios.run(main.main, settings: tokens, scene) }

pub fn signed_in(name: Str) -> TestClient {
  as_user(name).with_header("authorization", "Bearer {name}-token-0123456789")
}

pub fn organizer() -> TestClient { signed_in("olga") }
pub fn referee() -> TestClient { signed_in("rita") }
pub fn station() -> TestClient { signed_in("van") }

pub const city_race =
  `{"name":"City 15K","course":{"start":"start","checkpoints":["5k","10k"],"finish":"finish"}}`

// Sets up the race "city", with Ann, Bo and Cy as bibs 1 to 3, wearing chips A, B and C.
pub fn set_up_city() {
  expect organizer().put("/races/city", city_race).status() == 201
  expect enter([(1, "Ann", "A"), (2, "Bo", "B"), (3, "Cy", "C")]).status() == 200
}

// Sets up "city" with these checkpoints, and with nobody entered.
pub fn set_up_course(checkpoints: [Text]) {
  race = city_race.replace(`["5k","10k"]`, json.encode(checkpoints))
  expect organizer().put("/races/city", race).status() == 201
}

pub fn chip_of(bib: Int) -> Text { referee().get("/races/city/entrants/{bib}").text_at("chip") }

// On a course with no checkpoints, Ann, Bob, Cy and Di are bibs 1 to 4, wearing chips A to D. Ann
// has finished in 20 minutes and Bob in 22. Cy has only started, and Di's chip hasn't been read.
pub fn with_race_under_way(scene: fn()) {
  with_server(() => {
    set_up_course([])
    _ = enter([(1, "Ann", "A"), (2, "Bob", "B"), (3, "Cy", "C"), (4, "Di", "D")])
    for chip in ["A", "B", "C"] { _ = upload([(chip, "start", "09:00:00")]) }
    _ = upload([("A", "finish", "09:20:00"), ("B", "finish", "09:22:00")])
    scene()
  })
}

// On a course with the one checkpoint "5k", Ann, Bob, Cy and Di are bibs 1 to 4, wearing chips A to
// D. They're all in the wave "red", which goes at 09:00 and closes at 09:05. There are no reads.
pub fn with_field_in_red(scene: fn()) {
  with_server(() => {
    set_up_course(["5k"])
    expect set_wave("red", "09:00:00", "09:05:00").status() == 201
    field: List<(Int, Str, Str)> = [
      (1, "Ann", "A"),
      (2, "Bob", "B"),
      (3, "Cy", "C"),
      (4, "Di", "D"),
    ]
    expect enter(field, wave: "red").status() == 200
    scene()
  })
}

// The `wave` that takes a runner out of theirs.
pub const null_wave: Text?? = some(none)

// Each entry is a bib, a name and a chip. Unless there's a `wave`, they leave that field out.
pub fn enter(
  entries: [(Int, Str, Str)],
  client: TestClient = organizer(),
  reason: Str? = none,
  wave: Text?? = none,
  race: Str = "city",
) -> Reply {
  items = entries.map(((bib, name, chip)) => {
    entry = json.object().put("bib", bib).put("name", name).put("chip", chip)
    if wave is some(sent) { entry.put("wave", sent).finish() } else { entry.finish() }
  })

  rest = if reason is some(text) { `,"reason":` + json.quote(text) } else { "" }
  client.post("/races/{race}/entrants", `{"entrants":[` + items.join(",") + "]" + rest + "}")
}

// With no reason, the request has no body.
pub fn withdraw(
  bib: Int,
  reason: Str? = none,
  client: TestClient = organizer(),
  race: Str = "city",
) -> Reply {
  path = "/races/{race}/entrants/{bib}"
  text = reason else return client.delete(path)
  client.call("DELETE", path, json.object().put("reason", text).finish())
}

pub fn renumber(
  bib: Int,
  new_bib: Int,
  reason: Str = "Bib was lost",
  client: TestClient = organizer(),
) -> Reply {
  body = json.object().put("bib", new_bib).put("reason", reason).finish()
  client.post("/races/city/entrants/{bib}/renumber", body)
}

pub fn corrections(query: Str = "", client: TestClient = referee(), race: Str = "city") -> Reply {
  client.get("/races/{race}/corrections{query}")
}

pub fn correction_count() -> Int { corrections().int_at("total") }

// Each correction in a few words, such as `1: Ann A to Ann B, "Mix-up"`. A renumbering's begins
// with both bibs, as in `1 to 10:`. They're fetched a page of one at a time, and all have to be
// Olga's.
pub fn corrections_in_brief() -> List<Text> {
  List.filled_by(correction_count(), offset => {
    page = corrections("?offset={offset}&limit=1")
    expect page.int_at("corrections.size") == 1
      and page.text_at("corrections.0.organizer") == "olga"
    bibs = ["bib", "new_bib"].map(field => page.json_at("corrections.0.{field}"))
    holders = ["corrections.0.before", "corrections.0.after"].map(path => {
      if page.json_at(path) == "null" { return "nobody" }
      page.text_at("{path}.name") + " " + page.text_at("{path}.chip")
    })

    reason = page.json_at("corrections.0.reason")
    "{bibs.join(" to ").trim_suffix(" to null")}: {holders.join(" to ")}, {reason}"
  })
}

// Each read is a chip, a mat and a time of day on race day.
pub fn upload(reads: [(Str, Str, Str)], client: TestClient = station()) -> Reply {
  items = reads.map(
    ((chip, mat, at)) => json.object()
      .put("chip", chip)
      .put("mat", mat)
      .put("at", "2027-03-01T{at}Z")
      .finish()
  )
  client.post("/races/city/reads", `{"reads":[` + items.join(",") + "]}")
}

// Uploads a whole run that passes the checkpoints at 08:20 and 08:40.
pub fn upload_run(chip: Str, started: Str, finished: Str) {
  run: List<(Str, Str, Str)> = [
    (chip, "start", started),
    (chip, "5k", "08:20:00"),
    (chip, "10k", "08:40:00"),
    (chip, "finish", finished),
  ]
  expect upload(run).status() == 200
}

pub fn result_for(bib: Int) -> Reply { referee().get("/races/city/results/{bib}") }

pub fn problems(bib: Int) -> Text { result_for(bib).json_at("problems") }

// The results in their order, each written as bib:place.
pub fn places(query: Str = "") -> Text {
  page = referee().get("/races/city/results{query}")
  var words = List<Text>()
  for i in 0..page.int_at("results.size") {
    words.push("{page.int_at("results.{i}.bib")}:{page.json_at("results.{i}.place")}")
  }

  words.join(" ")
}

pub fn rule_on(bib: Int, decision: Str, reason: Str, client: TestClient = referee()) -> Reply {
  body = json.object().put("decision", decision).put("reason", reason).finish()
  client.post("/races/city/entrants/{bib}/rulings", body)
}

pub fn refusal(reply: Reply) -> Text { "{reply.status()} {reply.text_at("error")}" }

// The times are times of day on race day.
pub fn set_wave(
  name: Str,
  gun: Str,
  closes: Str,
  reason: Text? = none,
  client: TestClient = organizer(),
) -> Reply {
  body = json.object()
    .put("gun", "2027-03-01T{gun}Z")
    .put("closes", "2027-03-01T{closes}Z")
    .put("reason", reason)
  client.put("/races/city/waves/{name}", body.finish())
}

pub fn add_void(
  mat: Str,
  from: Str,
  to: Str,
  chip: Text? = none,
  reason: Str = "Clock was slow",
  client: TestClient = referee(),
) -> Reply {
  body = json.object()
    .put("mat", mat)
    .put("from", "2027-03-01T{from}Z")
    .put("to", "2027-03-01T{to}Z")
    .put("chip", chip)
    .put("reason", reason)
  client.post("/races/city/voids", body.finish())
}

pub fn lift_void(id: Int, reason: Str = "It was right", client: TestClient = referee()) -> Reply {
  client.post("/races/city/voids/{id}/lift", json.object().put("reason", reason).finish())
}
