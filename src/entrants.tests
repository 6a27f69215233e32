import tasks
import server/scenarios
import ./scenes {
  city_race, organizer, referee, refusal, set_up_city, set_wave, station, with_server,
}

with scenarios

fn chip_of(bib: Int) -> Text { referee().get("/races/city/entrants/{bib}").text_at("chip") }

test "entering a bib again corrects it, and two runners can swap chips" {
  with_server(() => {
    set_up_city()
    expect scenes.enter([(1, "Anne", "B"), (2, "Bo", "A")]).int_at("field_size") == 3
    expect referee().get("/races/city/entrants/1").body
      == `{"bib":1,"name":"Anne","chip":"B","wave":null}`
    expect chip_of(2) == "A"
  })
}

test "a list with a shared chip or a repeated bib is refused whole" {
  with_server(() => {
    set_up_city()
    expect scenes.enter([(4, "Di", "D"), (5, "Ed", "A")]).text_at("error") == "chip_taken"
    expect scenes.enter([(4, "Di", "D"), (5, "Ed", "D")]).text_at("error") == "chip_taken"
    expect scenes.enter([(4, "Di", "D"), (4, "Ed", "E")]).status() == 400
    expect referee().get("/races/city/entrants/4").text_at("error") == "unknown_bib"
  })
}

test "when two requests give out one chip, only one succeeds" {
  with_server(() => {
    set_up_city()
    statuses =
      simulate(only: [], () => tasks.map_index(2, i => scenes.enter([(4 + i, "Di", "D")]).status()))
    expect statuses.sorted() == [200, 409]
  })
}

test "a chip can be used again in another race, or once its runner is withdrawn" {
  with_server(() => {
    set_up_city()
    di = `{"entrants":[{"bib":4,"name":"Di","chip":"A"}]}`
    expect organizer().post("/races/park/entrants", di).text_at("error") == "unknown_race"
    expect organizer().put("/races/park", city_race).status() == 201
    expect organizer().post("/races/park/entrants", di).int_at("field_size") == 1

    expect organizer().delete("/races/city/entrants/1").status() == 204
    expect organizer().delete("/races/city/entrants/1").status() == 404
    expect organizer().post("/races/city/entrants", di).int_at("field_size") == 3
  })
}

test "only an organizer enters or withdraws a runner" {
  with_server(() => {
    set_up_city()
    for client in [referee(), station()] {
      expect scenes.enter([(1, "Ann", "Z")], client).status() == 403
      expect client.delete("/races/city/entrants/1").status() == 403
    }

    expect chip_of(1) == "A"
  })
}

test "the winner can't be withdrawn" {
  with_server(() => {
    set_up_city()
    scenes.upload_run("A", "08:00:00", "09:00:00")
    scenes.upload_run("B", "08:00:00", "09:10:00")
    reply = organizer().delete("/races/city/entrants/1")
    expect reply.status() == 409 and reply.text_at("error") == "has_time"
    expect scenes.places() == "1:1 2:2 3:null"
  })
}

test "a runner whose reads give no time can be withdrawn" {
  with_server(() => {
    set_up_city()
    _ = scenes.upload([("A", "start", "08:00:00"), ("A", "finish", "09:00:00")])
    scenes.upload_run("B", "08:00:00", "08:40:00")  // The finish ties with the last checkpoint.
    for bib in [1, 2] {
      expect organizer().delete("/races/city/entrants/{bib}").status() == 204
    }
  })
}

test "joining or leaving a wave is a correction" {
  with_server(() => {
    set_up_city()
    _ = set_wave("red", "08:00:00", "08:05:00")
    scenes.upload_run("A", "08:00:00", "09:00:00")
    expect refusal(scenes.enter([(1, "Ann", "A")], wave: "red")) == "409 reason_needed"
    expect scenes.enter([(1, "Ann", "A")], reason: "Seeded", wave: "red").status() == 200
    expect referee().get("/races/city/entrants/1").text_at("wave") == "red"
    expect scenes.result_for(1).text_at("wave") == "red"

    expect scenes.enter([(1, "Ann", "A")], wave: "red").status() == 200
    expect refusal(scenes.enter([(1, "Ann", "A")])) == "409 reason_needed"
    no_wave = `{"entrants":[{"bib":1,"name":"Ann","chip":"A","wave":null}],"reason":"Unseeded"}`
    expect organizer().post("/races/city/entrants", no_wave).status() == 200

    record = referee().get("/races/city/corrections")
    waves = ["0.before", "0.after", "1.before", "1.after"].map(
      side => record.json_at("corrections.{side}.wave")
    )
    expect record.int_at("total") == 2 and waves.join(" ") == `null "red" "red" null`
  })
}

test "an unknown wave is refused before any conflict, wherever it is in the list" {
  with_server(() => {
    set_up_city()
    _ = scenes.rule_on(1, "disqualify", "Bus")
    list = `{"entrants":[{"bib":1,"name":"Ann","chip":"B"},`
      + `{"bib":4,"name":"Di","chip":"D","wave":"red"}]}`
    expect refusal(organizer().post("/races/city/entrants", list)) == "422 unknown_wave"
  })
}
