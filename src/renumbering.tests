import tasks
import server/scenarios { kill, start }
import ./scenes {
  add_void, chip_of, correction_count, corrections_in_brief, enter, lift_void, organizer, places,
  problems, referee, refusal, result_for, rule_on, set_up_city, set_up_course, set_wave, station,
  upload, upload_run, with_server,
}

with scenarios

test "a finisher has the same result under a new bib" {
  with_server(() => {
    set_up_city()
    upload_run("A", "08:00:00", "09:00:00")
    before = result_for(1).body
    expect scenes.renumber(1, 10).body == `{"bib":10,"name":"Ann","chip":"A","wave":null}`
    expect result_for(10).body == before.replace(`"bib":1,`, `"bib":10,`)
    expect places() == "10:1 2:null 3:null"
    expect refusal(enter([(1, "Di", "A")])) == "409 chip_taken"
  })
}

// Ann (1) and Bob (2) are in the wave "red", and have tied. Cy (3) is in none, and has no reads.
fn with_tie(scene: fn()) {
  with_server(() => {
    set_up_course([])
    _ = set_wave("red", "09:00:00", "09:05:00")
    _ = enter([(1, "Ann", "A"), (2, "Bob", "B")], wave: "red")
    _ = enter([(3, "Cy", "C")])
    _ = upload([("A", "start", "09:01:00"), ("A", "finish", "09:41:00")])
    _ = upload([("B", "start", "09:02:00"), ("B", "finish", "09:42:00")])
    scene()
  })
}

test "the old bib is gone, and the field is no larger" {
  with_tie(() => {
    moved = scenes.renumber(3, 30)
    expect moved.status() == 200 and moved.body == `{"bib":30,"name":"Cy","chip":"C","wave":null}`
    expect refusal(referee().get("/races/city/entrants/3")) == "404 unknown_bib"
    expect refusal(result_for(3)) == "404 unknown_bib"
    expect refusal(scenes.renumber(3, 2)) == "404 unknown_bib"
    expect referee().get("/races/city/results").int_at("field_size") == 3
    expect places() == "1:1 2:1 30:null"
  })
}

test "a finisher keeps their wave and times, and a tie is listed by the new bib" {
  with_tie(() => {
    expect scenes.renumber(1, 10).status() == 200 and places() == "2:1 10:1 3:null"
    for bib in [2, 10] { expect result_for(bib).text_at("chip_time") == "0:40:00.000" }
    ann = result_for(10)
    expect ann.text_at("name") == "Ann" and ann.text_at("wave") == "red"
    expect ann.text_at("gun_time") == "0:41:00.000"
  })
}

test "a renumbering's correction has both bibs, the whole entry and the reason" {
  with_tie(() => {
    _ = scenes.renumber(1, 10, "Wore a spare")
    expect corrections_in_brief() == [`1 to 10: Ann A to Ann A, "Wore a spare"`]
    for side in ["before", "after"] {
      expect scenes.corrections().json_at("corrections.0.{side}")
        == `{"name":"Ann","chip":"A","wave":"red"}`
    }
  })
}

test "whoever gets the old bib starts afresh" {
  with_tie(() => {
    _ = scenes.renumber(1, 10)
    expect enter([(1, "Di", "D")]).int_at("field_size") == 4 and correction_count() == 1
    expect result_for(1).text_at("status") == "no_time"
    expect problems(1) == `[{"kind":"missing","mat":"start"},{"kind":"missing","mat":"finish"}]`
    expect enter([(1, "Dee", "D")]).status() == 200
    expect corrections_in_brief()
      == [`1 to 10: Ann A to Ann A, "Bib was lost"`, "1: Di D to Dee D, null"]
  })
}

test "late reads, voids and lifts follow the chip to its new bib, and a crash doesn't undo that" {
  with_tie(() => {
    _ = scenes.renumber(3, 30)
    _ = upload([("C", "start", "09:03:00"), ("C", "finish", "09:33:00")])
    expect places() == "30:1 1:2 2:2" and result_for(30).text_at("chip_time") == "0:30:00.000"

    _ = add_void("finish", "09:33:00", "09:33:00", "C")
    expect scenes.renumber(30, 3).status() == 200
    expect problems(3) == `[{"kind":"missing","mat":"finish"}]`
    _ = lift_void(1)
    expect result_for(3).int_at("place") == 1

    kill()
    start([])
    expect places() == "3:1 1:2 2:2"
    expect corrections_in_brief()
      == [`3 to 30: Cy C to Cy C, "Bib was lost"`, `30 to 3: Cy C to Cy C, "Bib was lost"`]
  })
}

test "a renumbering needs an organizer, a reason and a bib in range that nobody has" {
  with_tie(() => {
    _ = scenes.renumber(1, 10)
    for taken in [10, 2] { expect refusal(scenes.renumber(2, taken)) == "409 bib_taken" }
    for client in [referee(), station()] {
      expect scenes.renumber(2, 20, client: client).status() == 403
    }

    expect scenes.renumber(2, 20, " ").status() == 400
    expect scenes.renumber(2, 1_000_000_000).status() == 400
    expect correction_count() == 1
  })
}

test "a renumbering needs both fields, and then a race, a runner and a free bib" {
  with_server(() => {
    set_up_city()
    for body in [`{"bib":10}`, `{"bib":10,"reason":null}`, `{"reason":"Lost"}`] {
      expect organizer().post("/races/city/entrants/1/renumber", body).status() == 400
    }

    expect scenes.renumber(1, -1).status() == 400
    expect scenes.renumber(1, 10, "\u{200b}").status() == 400
    expect scenes.renumber(1, 10, "r".repeat(2001)).status() == 400
    elsewhere = organizer().post("/races/park/entrants/1/renumber", `{"bib":2,"reason":"Lost"}`)
    expect refusal(elsewhere) == "404 unknown_race"
    expect refusal(scenes.renumber(9, 2)) == "404 unknown_bib"
    expect refusal(scenes.renumber(1, 2)) == "409 bib_taken"
    expect chip_of(1) == "A" and correction_count() == 0
  })
}

test "when two renumberings want one bib, or move one runner, only one succeeds" {
  (rival, status) = each(((2, 10), 409), ((1, 20), 404))
  with_server(() => {
    set_up_city()
    moves = [(1, 10), rival]
    statuses = simulate(
      only: [],
      () => tasks.map_index(2, i => scenes.renumber(moves[i].0, moves[i].1).status()),
    )
    expect statuses.sorted() == [200, status]
    expect referee().get("/races/city/results").int_at("field_size") == 3
  })
}

fn rulings_on(bib: Int) -> Text { referee().get("/races/city/entrants/{bib}/rulings").body }

test "a disqualified runner keeps their bib, and a reinstated one takes their rulings along" {
  with_server(() => {
    set_up_city()
    _ = rule_on(1, "disqualify", "Bus")
    expect refusal(scenes.renumber(1, 10)) == "409 disqualified"
    for taken in [1, 2] { expect refusal(scenes.renumber(1, taken)) == "409 bib_taken" }

    _ = rule_on(1, "reinstate", "Twin")
    history = rulings_on(1)
    expect scenes.renumber(1, 10).status() == 200
    expect rulings_on(10) == history and result_for(10).text_at("ruling.reason") == "Twin"
    expect refusal(scenes.withdraw(10)) == "409 ruled_on"

    expect enter([(1, "Di", "D")]).status() == 200
    expect rulings_on(1) == `{"rulings":[]}`
  })
}

test "on a full disk, a renumbering is refused as other corrections are" {
  with_server(() => {
    set_up_city()
    if each(false, true) {
      for decision in ["disqualify", "reinstate"] { _ = rule_on(1, decision, "Report") }
    }

    scenarios.set_disk_fault(:full)
    expect scenes.renumber(1, 10).status() == 507
    expect enter([(1, "Anne", "A")], reason: "Misspelled").status() == 507
    expect scenes.renumber(1, 10).status() == 507
    scenarios.set_disk_fault(:ok)
    expect chip_of(1) == "A" and correction_count() == 0
  })
}

// Unlike the fault above, this lets the store free its reserve for removals. A renumbering removes
// rows, but it mustn't be taken for one.
test "a renumbering doesn't use the disk's reserve" {
  with_server(() => {
    set_up_city()
    if each(false, true) {
      reason = "r".repeat(each(1, 2000))
      for decision in ["disqualify", "reinstate"] { _ = rule_on(1, decision, reason) }
    }

    scenarios.main_host().edit_disk(disk => { disk.free_bytes = 0 })
    for _ in 0..2 { expect scenes.renumber(1, 10, "Lost").status() == 507 }
    expect chip_of(1) == "A" and correction_count() == 0
    expect rule_on(2, "disqualify", "Bus").status() == 201
  })
}
