import tasks
import server/scenarios
import ./scenes {
  chip_of, city_race, corrections, null_wave, organizer, referee, refusal, result_for, rule_on,
  set_up_city, set_wave, station, upload_run, with_server,
}

with scenarios

test "entering a bib again corrects it, and two runners can swap chips" {
  with_server(() => {
    set_up_city()
    expect scenes.enter([(1, "Anne", "B"), (2, "Bo", "A")]).int_at("field_size") == 3
    expect referee().get("/races/city/entrants/1").body
      == `{"bib":1,"name":"Anne","chip":"B","wave":null}`
    expect chip_of(2) == "A"
  })
}

test "a list with a shared chip or a repeated bib is refused whole" {
  with_server(() => {
    set_up_city()
    expect scenes.enter([(4, "Di", "D"), (5, "Ed", "A")]).text_at("error") == "chip_taken"
    expect scenes.enter([(4, "Di", "D"), (5, "Ed", "D")]).text_at("error") == "chip_taken"
    expect scenes.enter([(4, "Di", "D"), (4, "Ed", "E")]).status() == 400
    expect referee().get("/races/city/entrants/4").text_at("error") == "unknown_bib"
  })
}

test "when two requests give out one chip, only one succeeds" {
  with_server(() => {
    set_up_city()
    statuses =
      simulate(only: [], () => tasks.map_index(2, i => scenes.enter([(4 + i, "Di", "D")]).status()))
    expect statuses.sorted() == [200, 409]
  })
}

test "a chip can be used again in another race, or once its runner is withdrawn" {
  with_server(() => {
    set_up_city()
    di: List<(Int, Str, Str)> = [(4, "Di", "A")]
    expect scenes.enter(di, race: "park").text_at("error") == "unknown_race"
    expect organizer().put("/races/park", city_race).status() == 201
    expect scenes.enter(di, race: "park").int_at("field_size") == 1

    expect scenes.withdraw(1).status() == 204
    expect scenes.withdraw(1).status() == 404
    expect scenes.enter(di).int_at("field_size") == 3
  })
}

test "only an organizer enters or withdraws a runner" {
  with_server(() => {
    set_up_city()
    for client in [referee(), station()] {
      expect scenes.enter([(1, "Ann", "Z")], client).status() == 403
      expect scenes.withdraw(1, client: client).status() == 403
    }

    expect chip_of(1) == "A"
  })
}

test "joining or leaving a wave is a correction" {
  with_server(() => {
    set_up_city()
    _ = set_wave("red", "08:00:00", "08:05:00")
    upload_run("A", "08:00:00", "09:00:00")
    expect refusal(scenes.enter([(1, "Ann", "A")], wave: "red")) == "409 reason_needed"
    expect scenes.enter([(1, "Ann", "A")], reason: "Seeded", wave: "red").status() == 200
    expect referee().get("/races/city/entrants/1").text_at("wave") == "red"
    expect result_for(1).text_at("wave") == "red"

    expect scenes.enter([(1, "Ann", "A")], wave: "red").status() == 200
    expect refusal(scenes.enter([(1, "Ann", "A")], wave: null_wave)) == "409 reason_needed"
    expect scenes.enter([(1, "Ann", "A")], reason: "Unseeded", wave: null_wave).status() == 200

    record = corrections()
    waves = ["0.before", "0.after", "1.before", "1.after"].map(
      side => record.json_at("corrections.{side}.wave")
    )
    expect record.int_at("total") == 2 and waves.join(" ") == `null "red" "red" null`
  })
}

test "an unknown wave is refused before any conflict, wherever it is in the list" {
  with_server(() => {
    set_up_city()
    _ = rule_on(1, "disqualify", "Bus")
    list = `{"entrants":[{"bib":1,"name":"Ann","chip":"B"},`
      + `{"bib":4,"name":"Di","chip":"D","wave":"red"}]}`
    expect refusal(organizer().post("/races/city/entrants", list)) == "422 unknown_wave"
  })
}
