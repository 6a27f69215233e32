import tasks
import server/scenarios
import ./scenes {
  chip_of, correction_count, organizer, places, referee, refusal, result_for, rule_on, set_up_city,
  upload_run, with_server,
}

with scenarios

test "a finisher has the same result under a new bib" {
  with_server(() => {
    set_up_city()
    upload_run("A", "08:00:00", "09:00:00")
    before = result_for(1).body
    expect scenes.renumber(1, 10).body == `{"bib":10,"name":"Ann","chip":"A","wave":null}`
    expect result_for(10).body == before.replace(`"bib":1,`, `"bib":10,`)
    expect places() == "10:1 2:null 3:null"
    expect refusal(scenes.enter([(1, "Di", "A")])) == "409 chip_taken"
  })
}

test "a renumbering needs both fields, and then a race, a runner and a free bib" {
  with_server(() => {
    set_up_city()
    for body in [`{"bib":10}`, `{"bib":10,"reason":null}`, `{"reason":"Lost"}`] {
      expect organizer().post("/races/city/entrants/1/renumber", body).status() == 400
    }

    expect scenes.renumber(1, -1).status() == 400
    expect scenes.renumber(1, 10, "\u{200b}").status() == 400
    expect scenes.renumber(1, 10, "r".repeat(2001)).status() == 400
    elsewhere = organizer().post("/races/park/entrants/1/renumber", `{"bib":2,"reason":"Lost"}`)
    expect refusal(elsewhere) == "404 unknown_race"
    expect refusal(scenes.renumber(9, 2)) == "404 unknown_bib"
    expect refusal(scenes.renumber(1, 2)) == "409 bib_taken"
    expect chip_of(1) == "A" and correction_count() == 0
  })
}

test "when two renumberings want one bib, or move one runner, only one succeeds" {
  (rival, status) = each(((2, 10), 409), ((1, 20), 404))
  with_server(() => {
    set_up_city()
    moves = [(1, 10), rival]
    statuses = simulate(
      only: [],
      () => tasks.map_index(2, i => scenes.renumber(moves[i].0, moves[i].1).status()),
    )
    expect statuses.sorted() == [200, status]
    expect referee().get("/races/city/results").int_at("field_size") == 3
  })
}

fn rulings_on(bib: Int) -> Text { referee().get("/races/city/entrants/{bib}/rulings").body }

test "a disqualified runner keeps their bib, and a reinstated one takes their rulings along" {
  with_server(() => {
    set_up_city()
    _ = rule_on(1, "disqualify", "Bus")
    expect refusal(scenes.renumber(1, 10)) == "409 disqualified"
    for taken in [1, 2] { expect refusal(scenes.renumber(1, taken)) == "409 bib_taken" }

    _ = rule_on(1, "reinstate", "Twin")
    history = rulings_on(1)
    expect scenes.renumber(1, 10).status() == 200
    expect rulings_on(10) == history and result_for(10).text_at("ruling.reason") == "Twin"
    expect refusal(scenes.withdraw(10)) == "409 ruled_on"

    expect scenes.enter([(1, "Di", "D")]).status() == 200
    expect rulings_on(1) == `{"rulings":[]}`
  })
}

test "on a full disk, a renumbering is refused as other corrections are" {
  with_server(() => {
    set_up_city()
    if each(false, true) {
      for decision in ["disqualify", "reinstate"] { _ = rule_on(1, decision, "Report") }
    }

    scenarios.set_disk_fault(:full)
    expect scenes.renumber(1, 10).status() == 507
    expect scenes.enter([(1, "Anne", "A")], reason: "Misspelled").status() == 507
    expect scenes.renumber(1, 10).status() == 507
    scenarios.set_disk_fault(:ok)
    expect chip_of(1) == "A" and correction_count() == 0
  })
}

// Unlike the fault above, this lets the store free its reserve for removals. A renumbering removes
// rows, but it mustn't be taken for one.
test "a renumbering doesn't use the disk's reserve" {
  with_server(() => {
    set_up_city()
    if each(false, true) {
      reason = "r".repeat(each(1, 2000))
      for decision in ["disqualify", "reinstate"] { _ = rule_on(1, decision, reason) }
    }

    scenarios.main_host().edit_disk(disk => { disk.free_bytes = 0 })
    for _ in 0..2 { expect scenes.renumber(1, 10, "Lost").status() == 507 }
    expect chip_of(1) == "A" and correction_count() == 0
    expect rule_on(2, "disqualify", "Bus").status() == 201
  })
}
