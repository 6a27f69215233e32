import tasks
import server/scenarios
import ./scenes {
  chip_of, city_race, corrections_in_brief, null_wave, organizer, problems, referee, refusal,
  result_for, rule_on, set_up_city, set_up_course, set_wave, station, upload, upload_run,
  with_field_in_red, with_server, withdraw,
}

with scenarios

test "entering a bib again corrects it, and two runners can swap chips" {
  with_server(() => {
    set_up_city()
    expect scenes.enter([(1, "Anne", "B"), (2, "Bo", "A")]).int_at("field_size") == 3
    expect referee().get("/races/city/entrants/1").body
      == `{"bib":1,"name":"Anne","chip":"B","wave":null}`
    expect chip_of(2) == "A"
  })
}

test "an empty list changes nothing, and gives the size of the field" {
  with_field_in_red(() => {
    _ = scenes.enter([(4, "Dinah", "D"), (5, "Ed", "E"), (9, "Gus", "G")])
    saved = scenes.corrections().body
    empty = scenes.enter([])
    expect empty.status() == 200 and empty.int_at("field_size") == 6
    expect scenes.corrections().body == saved
  })
}

test "a list with a shared chip or a repeated bib is refused whole" {
  with_server(() => {
    set_up_city()
    expect scenes.enter([(4, "Di", "D"), (5, "Ed", "A")]).text_at("error") == "chip_taken"
    expect scenes.enter([(4, "Di", "D"), (5, "Ed", "D")]).text_at("error") == "chip_taken"
    expect scenes.enter([(4, "Di", "D"), (4, "Ed", "E")]).status() == 400
    expect referee().get("/races/city/entrants/4").text_at("error") == "unknown_bib"
  })
}

test "when two requests give out one chip, only one succeeds" {
  with_server(() => {
    set_up_city()
    statuses =
      simulate(only: [], () => tasks.map_index(2, i => scenes.enter([(4 + i, "Di", "D")]).status()))
    expect statuses.sorted() == [200, 409]
  })
}

test "a chip can be used again in another race, or once its runner is withdrawn" {
  with_server(() => {
    set_up_city()
    di: List<(Int, Str, Str)> = [(4, "Di", "A")]
    expect scenes.enter(di, race: "park").text_at("error") == "unknown_race"
    expect organizer().put("/races/park", city_race).status() == 201
    expect scenes.enter(di, race: "park").int_at("field_size") == 1

    expect withdraw(1).status() == 204
    expect withdraw(1).status() == 404
    expect scenes.enter(di).int_at("field_size") == 3
  })
}

test "only an organizer enters or withdraws a runner" {
  with_server(() => {
    set_up_city()
    for client in [referee(), station()] {
      expect scenes.enter([(1, "Ann", "Z")], client).status() == 403
      expect withdraw(1, client: client).status() == 403
    }

    expect chip_of(1) == "A"
  })
}

test "joining or leaving a wave is a correction" {
  with_server(() => {
    set_up_city()
    _ = set_wave("red", "08:00:00", "08:05:00")
    upload_run("A", "08:00:00", "09:00:00")
    expect refusal(scenes.enter([(1, "Ann", "A")], wave: "red")) == "409 reason_needed"
    expect scenes.enter([(1, "Ann", "A")], reason: "Seeded", wave: "red").status() == 200
    expect referee().get("/races/city/entrants/1").text_at("wave") == "red"
    expect result_for(1).text_at("wave") == "red"

    expect scenes.enter([(1, "Ann", "A")], wave: "red").status() == 200
    expect refusal(scenes.enter([(1, "Ann", "A")], wave: null_wave)) == "409 reason_needed"
    expect scenes.enter([(1, "Ann", "A")], reason: "Unseeded", wave: null_wave).status() == 200

    record = scenes.corrections()
    waves = ["0.before", "0.after", "1.before", "1.after"].map(
      side => record.json_at("corrections.{side}.wave")
    )
    expect record.int_at("total") == 2 and waves.join(" ") == `null "red" "red" null`
  })
}

// Ann and Bob are in the wave "red". Ann has warmed up over both mats.
fn with_red_wave(scene: fn()) {
  with_server(() => {
    set_up_course([])
    _ = set_wave("red", "09:00:00", "09:05:00")
    _ = scenes.enter([(1, "Ann", "A"), (2, "Bob", "B")], wave: "red")
    _ = upload([("A", "start", "08:00:00"), ("A", "finish", "08:05:00")])
    scene()
  })
}

test "an entry that leaves out its wave keeps it, so a warm-up still doesn't count" {
  with_red_wave(() => {
    for _ in 0..2 {
      expect scenes.enter([(1, "Anne", "A")]).status() == 200
      expect corrections_in_brief() == ["1: Ann A to Anne A, null"]
    }

    for side in ["before", "after"] {
      expect scenes.corrections().text_at("corrections.0.{side}.wave") == "red"
    }

    expect result_for(1).text_at("status") == "no_time"
    expect problems(1)
      == `[{"kind":"outside_window","mat":"start"},{"kind":"missing","mat":"finish"}]`
    _ = upload([("A", "start", "09:01:00"), ("A", "finish", "09:41:00")])
    expect result_for(1).int_at("place") == 1
    expect result_for(1).text_at("chip_time") == "0:40:00.000"
  })
}

test "a null wave takes a runner out of theirs" {
  with_red_wave(() => {
    expect scenes.enter([(2, "Bob", "B")], wave: null_wave).status() == 200
    expect result_for(2).json_at("wave") == "null"
    expect corrections_in_brief() == ["2: Bob B to Bob B, null"]
  })
}

test "an unknown wave is refused before any conflict, wherever it is in the list" {
  with_server(() => {
    set_up_city()
    _ = rule_on(1, "disqualify", "Bus")
    list = `{"entrants":[{"bib":1,"name":"Ann","chip":"B"},`
      + `{"bib":4,"name":"Di","chip":"D","wave":"red"}]}`
    expect refusal(organizer().post("/races/city/entrants", list)) == "422 unknown_wave"
  })
}
