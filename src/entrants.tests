import tasks
import server/scenarios
import ./scenes {
  city_race, correction_count, corrections, null_wave, organizer, places, referee, refusal,
  result_for, rule_on, set_up_city, set_wave, station, upload, upload_run, with_server,
}

with scenarios

fn chip_of(bib: Int) -> Text { referee().get("/races/city/entrants/{bib}").text_at("chip") }

test "entering a bib again corrects it, and two runners can swap chips" {
  with_server(() => {
    set_up_city()
    expect scenes.enter([(1, "Anne", "B"), (2, "Bo", "A")]).int_at("field_size") == 3
    expect referee().get("/races/city/entrants/1").body
      == `{"bib":1,"name":"Anne","chip":"B","wave":null}`
    expect chip_of(2) == "A"
  })
}

test "a list with a shared chip or a repeated bib is refused whole" {
  with_server(() => {
    set_up_city()
    expect scenes.enter([(4, "Di", "D"), (5, "Ed", "A")]).text_at("error") == "chip_taken"
    expect scenes.enter([(4, "Di", "D"), (5, "Ed", "D")]).text_at("error") == "chip_taken"
    expect scenes.enter([(4, "Di", "D"), (4, "Ed", "E")]).status() == 400
    expect referee().get("/races/city/entrants/4").text_at("error") == "unknown_bib"
  })
}

test "when two requests give out one chip, only one succeeds" {
  with_server(() => {
    set_up_city()
    statuses =
      simulate(only: [], () => tasks.map_index(2, i => scenes.enter([(4 + i, "Di", "D")]).status()))
    expect statuses.sorted() == [200, 409]
  })
}

test "a chip can be used again in another race, or once its runner is withdrawn" {
  with_server(() => {
    set_up_city()
    di: List<(Int, Str, Str)> = [(4, "Di", "A")]
    expect scenes.enter(di, race: "park").text_at("error") == "unknown_race"
    expect organizer().put("/races/park", city_race).status() == 201
    expect scenes.enter(di, race: "park").int_at("field_size") == 1

    expect scenes.withdraw(1).status() == 204
    expect scenes.withdraw(1).status() == 404
    expect scenes.enter(di).int_at("field_size") == 3
  })
}

test "only an organizer enters or withdraws a runner" {
  with_server(() => {
    set_up_city()
    for client in [referee(), station()] {
      expect scenes.enter([(1, "Ann", "Z")], client).status() == 403
      expect scenes.withdraw(1, client: client).status() == 403
    }

    expect chip_of(1) == "A"
  })
}

test "the winner can't be withdrawn" {
  with_server(() => {
    set_up_city()
    upload_run("A", "08:00:00", "09:00:00")
    upload_run("B", "08:00:00", "09:10:00")
    reply = scenes.withdraw(1)
    expect reply.status() == 409 and reply.text_at("error") == "has_time"
    expect places() == "1:1 2:2 3:null"
  })
}

test "a runner whose reads give no time can be withdrawn" {
  with_server(() => {
    set_up_city()
    _ = upload([("A", "start", "08:00:00"), ("A", "finish", "09:00:00")])
    upload_run("B", "08:00:00", "08:40:00")  // The finish ties with the last checkpoint.
    for bib in [1, 2] {
      expect refusal(scenes.withdraw(bib)) == "409 reason_needed"
      expect scenes.withdraw(bib, "Cut the course").status() == 204
    }
  })
}

fn withdraw_with(bib: Int, body: Str) -> scenarios.Reply {
  organizer().call("DELETE", "/races/city/entrants/{bib}", body)
}

test "a withdrawal has no reason if it has no body, an empty object or a null one" {
  body = each("", `{}`, `{"reason":null}`)
  with_server(() => {
    set_up_city()
    _ = upload([("A", "start", "08:00:00")])
    expect refusal(withdraw_with(1, body)) == "409 reason_needed"
    expect withdraw_with(2, body).status() == 204
    expect corrections().json_at("corrections.0.reason") == "null"
  })
}

test "a withdrawal is refused if its body can't be recorded, and a reason lifts no refusal" {
  with_server(() => {
    set_up_city()
    for body in ["Fell ill", `"Fell ill"`, `{"raeson":"Fell ill"}`, `{"reason":7}`] {
      expect withdraw_with(1, body).status() == 400
    }

    expect scenes.withdraw(1, "r".repeat(2001)).status() == 400
    expect scenes.withdraw(1, "r".repeat(2000)).status() == 204

    upload_run("B", "08:00:00", "09:00:00")
    for decision in ["disqualify", "reinstate"] { _ = rule_on(2, decision, "Report") }
    for reply in [scenes.withdraw(2), scenes.withdraw(2, "Fell ill")] {
      expect refusal(reply) == "409 ruled_on"
    }
  })
}

test "joining or leaving a wave is a correction" {
  with_server(() => {
    set_up_city()
    _ = set_wave("red", "08:00:00", "08:05:00")
    upload_run("A", "08:00:00", "09:00:00")
    expect refusal(scenes.enter([(1, "Ann", "A")], wave: "red")) == "409 reason_needed"
    expect scenes.enter([(1, "Ann", "A")], reason: "Seeded", wave: "red").status() == 200
    expect referee().get("/races/city/entrants/1").text_at("wave") == "red"
    expect result_for(1).text_at("wave") == "red"

    expect scenes.enter([(1, "Ann", "A")], wave: "red").status() == 200
    expect refusal(scenes.enter([(1, "Ann", "A")], wave: null_wave)) == "409 reason_needed"
    expect scenes.enter([(1, "Ann", "A")], reason: "Unseeded", wave: null_wave).status() == 200

    record = corrections()
    waves = ["0.before", "0.after", "1.before", "1.after"].map(
      side => record.json_at("corrections.{side}.wave")
    )
    expect record.int_at("total") == 2 and waves.join(" ") == `null "red" "red" null`
  })
}

test "an unknown wave is refused before any conflict, wherever it is in the list" {
  with_server(() => {
    set_up_city()
    _ = rule_on(1, "disqualify", "Bus")
    list = `{"entrants":[{"bib":1,"name":"Ann","chip":"B"},`
      + `{"bib":4,"name":"Di","chip":"D","wave":"red"}]}`
    expect refusal(organizer().post("/races/city/entrants", list)) == "422 unknown_wave"
  })
}

test "a finisher has the same result under a new bib" {
  with_server(() => {
    set_up_city()
    upload_run("A", "08:00:00", "09:00:00")
    before = result_for(1).body
    expect scenes.renumber(1, 10).body == `{"bib":10,"name":"Ann","chip":"A","wave":null}`
    expect result_for(10).body == before.replace(`"bib":1,`, `"bib":10,`)
    expect places() == "10:1 2:null 3:null"
    expect refusal(scenes.enter([(1, "Di", "A")])) == "409 chip_taken"
  })
}

test "a renumbering needs both fields, and then a race, a runner and a free bib" {
  with_server(() => {
    set_up_city()
    for body in [`{"bib":10}`, `{"bib":10,"reason":null}`, `{"reason":"Lost"}`] {
      expect organizer().post("/races/city/entrants/1/renumber", body).status() == 400
    }

    expect scenes.renumber(1, -1).status() == 400
    expect scenes.renumber(1, 10, "\u{200b}").status() == 400
    expect scenes.renumber(1, 10, "r".repeat(2001)).status() == 400
    elsewhere = organizer().post("/races/park/entrants/1/renumber", `{"bib":2,"reason":"Lost"}`)
    expect refusal(elsewhere) == "404 unknown_race"
    expect refusal(scenes.renumber(9, 2)) == "404 unknown_bib"
    expect refusal(scenes.renumber(1, 2)) == "409 bib_taken"
    expect chip_of(1) == "A" and correction_count() == 0
  })
}

test "when two renumberings want one bib, or move one runner, only one succeeds" {
  (rival, status) = each(((2, 10), 409), ((1, 20), 404))
  with_server(() => {
    set_up_city()
    moves = [(1, 10), rival]
    statuses = simulate(
      only: [],
      () => tasks.map_index(2, i => scenes.renumber(moves[i].0, moves[i].1).status()),
    )
    expect statuses.sorted() == [200, status]
    expect referee().get("/races/city/results").int_at("field_size") == 3
  })
}

fn rulings_on(bib: Int) -> Text { referee().get("/races/city/entrants/{bib}/rulings").body }

test "a disqualified runner keeps their bib, and a reinstated one takes their rulings along" {
  with_server(() => {
    set_up_city()
    _ = rule_on(1, "disqualify", "Bus")
    expect refusal(scenes.renumber(1, 10)) == "409 disqualified"
    for taken in [1, 2] { expect refusal(scenes.renumber(1, taken)) == "409 bib_taken" }

    _ = rule_on(1, "reinstate", "Twin")
    history = rulings_on(1)
    expect scenes.renumber(1, 10).status() == 200
    expect rulings_on(10) == history and result_for(10).text_at("ruling.reason") == "Twin"
    expect refusal(scenes.withdraw(10)) == "409 ruled_on"

    expect scenes.enter([(1, "Di", "D")]).status() == 200
    expect rulings_on(1) == `{"rulings":[]}`
  })
}

test "on a full disk, a renumbering is refused as other corrections are" {
  with_server(() => {
    set_up_city()
    if each(false, true) {
      for decision in ["disqualify", "reinstate"] { _ = rule_on(1, decision, "Report") }
    }

    scenarios.set_disk_fault(:full)
    expect scenes.renumber(1, 10).status() == 507
    expect scenes.enter([(1, "Anne", "A")], reason: "Misspelled").status() == 507
    expect scenes.renumber(1, 10).status() == 507
    scenarios.set_disk_fault(:ok)
    expect chip_of(1) == "A" and correction_count() == 0
  })
}

// Unlike the fault above, this lets the store free its reserve for removals. A renumbering removes
// rows, but it mustn't be taken for one.
test "a renumbering doesn't use the disk's reserve" {
  with_server(() => {
    set_up_city()
    if each(false, true) {
      reason = "r".repeat(each(1, 2000))
      for decision in ["disqualify", "reinstate"] { _ = rule_on(1, decision, reason) }
    }

    scenarios.main_host().edit_disk(disk => { disk.free_bytes = 0 })
    for _ in 0..2 { expect scenes.renumber(1, 10, "Lost").status() == 507 }
    expect chip_of(1) == "A" and correction_count() == 0
    expect rule_on(2, "disqualify", "Bus").status() == 201
  })
}
