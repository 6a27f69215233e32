import server/scenarios { Reply, anonymous, kill, start, wait }
import ./scenes {
  city_race, correction_count, corrections, enter, null_wave, organizer, places, referee, refusal,
  renumber, result_for, rule_on, set_up_city, station, upload, upload_run, with_server, withdraw,
}

with scenarios

test "a correction says who changed what, and when by the clock that dates rulings" {
  with_server(() => {
    set_up_city()
    wait(1h)
    earlier = rule_on(3, "disqualify", "Bus").text_at("at")
    _ = enter([(1, "Anne", "Z")])
    _ = withdraw(1)
    later = rule_on(3, "reinstate", "Twin").text_at("at")

    page = corrections()
    (changed, withdrawn) = (page.text_at("corrections.0.at"), page.text_at("corrections.1.at"))
    expect [earlier, changed, withdrawn, later].is_sorted()
    expect page.body.replace(changed, "T").replace(withdrawn, "T")
      == `{"total":2,"corrections":[`
        + `{"bib":1,"new_bib":null,"before":{"name":"Ann","chip":"A","wave":null},`
        + `"after":{"name":"Anne","chip":"Z","wave":null},`
        + `"organizer":"olga","at":"T","reason":null},`
        + `{"bib":1,"new_bib":null,"before":{"name":"Anne","chip":"Z","wave":null},"after":null,`
        + `"organizer":"olga","at":"T","reason":null}]}`
  })
}

test "corrections are paged as results are, in the order that they were sent" {
  with_server(() => {
    set_up_city()
    _ = enter([(3, "Cyd", "C"), (1, "Anne", "A"), (2, "Bob", "B")])
    page = corrections("?offset=1&limit=1")
    expect page.int_at("total") == 3 and page.int_at("corrections.size") == 1
    expect page.int_at("corrections.0.bib") == 1
    expect corrections("?offset=9&limit=10000").body == `{"total":3,"corrections":[]}`
    for query in ["?offset=-1", "?limit=0", "?limit=10001"] {
      expect corrections(query).status() == 400
    }
  })
}

test "a reason goes by the time that a bib has before the list, and not the one that it gains" {
  with_server(() => {
    set_up_city()
    _ = scenes.set_wave("late", "10:00:00", "10:05:00")
    _ = enter([(1, "Ann", "A")], wave: "late")
    upload_run("A", "08:00:00", "09:00:00")
    expect places() == "1:null 2:null 3:null"
    expect enter([(1, "Ann", "A")], wave: null_wave).status() == 200
      and places() == "1:1 2:null 3:null"
    expect enter([(1, "Ann", "A")], wave: "late").text_at("error") == "reason_needed"
    expect enter([(1, "Ann", "Z")]).text_at("error") == "reason_needed"
    expect enter([(1, "Anne", "A")]).text_at("error") == "reason_needed"

    null_reason = `{"entrants":[{"bib":1,"name":"Anne","chip":"A"}],"reason":null}`
    expect organizer().post("/races/city/entrants", null_reason).text_at("error") == "reason_needed"
  })
}

test "the refusal names the first bib in the list that needs a reason" {
  with_server(() => {
    set_up_city()
    for chip in ["A", "B"] { upload_run(chip, "08:00:00", "09:00:00") }
    reply = enter([(3, "Cyd", "C"), (2, "Bob", "B"), (1, "Anne", "A")])
    expect reply.text_at("message").starts_with("Bib 2 ")
  })
}

test "a chip has been read even if no read of it counts, but not if they're in another race" {
  with_server(() => {
    set_up_city()
    _ = scenes.add_void("5k", "08:00:00", "09:00:00")
    _ = upload([("DD", "5k", "08:20:00")])
    expect refusal(enter([(4, "Di", "DD")])) == "409 reason_needed"
    expect refusal(enter([(4, "Di", "DD"), (5, "Ed", "A")])) == "409 chip_taken"
    expect enter([(4, "Di", "D")]).status() == 200 and correction_count() == 0

    _ = organizer().put("/races/cit", city_race)
    expect enter([(4, "Di", "DD")], race: "cit").status() == 200
  })
}

// The correction at this offset, in a few words.
fn summary(offset: Int) -> Text {
  page = corrections("?offset={offset}&limit=1")
  expect page.int_at("corrections.size") == 1 and page.text_at("corrections.0.organizer") == "olga"
  holders = ["corrections.0.before", "corrections.0.after"].map(path => {
    if page.json_at(path) == "null" { return "nobody" }
    page.text_at("{path}.name") + " " + page.text_at("{path}.chip")
  })

  (bib, reason) = (page.int_at("corrections.0.bib"), page.json_at("corrections.0.reason"))
  "{bib}: {holders.join(" to ")}, {reason}"
}

test "no result is taken away without a trace" {
  with_server(() => {
    _ = organizer().put("/races/city", city_race.replace(`"5k","10k"`, ""))
    _ = enter([(1, "Ann", "A"), (2, "Bob", "B"), (3, "Cy", "C"), (4, "Di", "D")])
    for chip in ["A", "B", "C", "D"] { _ = upload([(chip, "start", "09:00:00")]) }
    _ = upload([("A", "finish", "09:20:00"), ("B", "finish", "09:22:00")])

    // A finisher can't be withdrawn.
    expect refusal(withdraw(1)) == "409 has_time"
    expect result_for(1).int_at("place") == 1
      and result_for(1).text_at("chip_time") == "0:20:00.000"
    expect corrections().body == `{"total":0,"corrections":[]}`

    // A runner whose finish is uploaded late can be, and can then be entered again.
    expect withdraw(3, "Dropped out").status() == 204
    expect correction_count() == 1 and summary(0) == `3: Cy C to nobody, "Dropped out"`
    _ = upload([("C", "finish", "09:19:00")])
    expect enter([(3, "Cy", "C")], reason: "He finished").status() == 200
    expect result_for(3).int_at("place") == 1
    expect correction_count() == 2 and summary(1) == `3: nobody to Cy C, "He finished"`

    // A list that corrects a finisher with no reason is refused whole.
    unexplained = enter([(4, "Dinah", "D"), (1, "Ann", "Z")])
    expect refusal(unexplained) == "409 reason_needed"
    expect unexplained.text_at("message").starts_with("Bib 1 ")
    expect enter([(4, "Dinah", "D"), (1, "Ann", "Z")], reason: " ").status() == 400
    expect result_for(4).text_at("name") == "Di" and correction_count() == 2

    // An entry isn't a correction if it's unchanged, or new with an unread chip.
    expect enter([(1, "Ann", "A"), (4, "Dinah", "D"), (5, "Ed", "E")]).int_at("field_size") == 5
    expect correction_count() == 3 and summary(2) == "4: Di D to Dinah D, null"

    // A list's reason is recorded with each of its corrections.
    expect enter([(2, "Bob", "A"), (1, "Ann", "B")], reason: "Chips were mixed up").status() == 200
    expect places() == "3:1 2:2 1:3 4:null 5:null"
    expect result_for(2).text_at("chip_time") == "0:20:00.000"
    expect result_for(1).text_at("chip_time") == "0:22:00.000"
    expect corrections("?offset=2&limit=1").int_at("total") == 5
    expect summary(3) == `2: Bob B to Bob A, "Chips were mixed up"`
    expect summary(4) == `1: Ann A to Ann B, "Chips were mixed up"`

    // A bib that has had a ruling is only handed on with a reason, and keeps its rulings.
    _ = rule_on(5, "disqualify", "Bandit")
    expect refusal(enter([(5, "Flo", "F")])) == "409 disqualified"
    expect refusal(enter([(5, "Flo", "F")], reason: "Bib was handed on")) == "409 disqualified"
    _ = rule_on(5, "reinstate", "He had paid")
    expect refusal(withdraw(5)) == "409 ruled_on"
    expect refusal(enter([(5, "Flo", "F")])) == "409 reason_needed"
    expect enter([(5, "Flo", "F")], reason: "Bib was handed on").status() == 200
    expect correction_count() == 6 and summary(5) == `5: Ed E to Flo F, "Bib was handed on"`
    expect referee().get("/races/city/entrants/5/rulings").int_at("rulings.size") == 2

    // The other refusals come first.
    expect refusal(enter([(1, "Ann", "A")])) == "409 chip_taken" and correction_count() == 6

    // The record outlasts a crash, and any role can read it.
    saved = corrections().body
    kill()
    start([])
    expect corrections().body == saved and corrections(client: station()).body == saved
    expect corrections(client: anonymous()).status() == 401
    expect refusal(corrections(race: "nope")) == "404 unknown_race"
  })
}

fn bibs_on_record() -> List<Text> {
  page = corrections()
  List.filled_by(correction_count(), i => {
    page.json_at("corrections.{i}.bib") + " to " + page.json_at("corrections.{i}.new_bib")
  })
}

test "a runner keeps their result under a new bib, and both numbers stay on record" {
  with_server(() => {
    _ = organizer().put("/races/city", city_race.replace(`"5k","10k"`, ""))
    _ = scenes.set_wave("red", "09:00:00", "09:05:00")
    _ = enter([(1, "Ann", "A"), (2, "Bob", "B")], wave: "red")
    _ = enter([(3, "Cy", "C")])
    _ = upload([("A", "start", "09:01:00"), ("A", "finish", "09:41:00")])
    _ = upload([("B", "start", "09:02:00"), ("B", "finish", "09:42:00")])

    // The old bib is gone, and the field is no larger.
    moved = renumber(3, 30)
    expect moved.status() == 200 and moved.body == `{"bib":30,"name":"Cy","chip":"C","wave":null}`
    expect refusal(referee().get("/races/city/entrants/3")) == "404 unknown_bib"
    expect refusal(result_for(3)) == "404 unknown_bib"
    expect referee().get("/races/city/results").int_at("field_size") == 3
    expect places() == "1:1 2:1 30:null"

    // A finisher keeps their times, and a tie is listed by the new bib.
    expect renumber(1, 10, "Wore a spare").status() == 200 and places() == "2:1 10:1 30:null"
    for bib in [2, 10] { expect result_for(bib).text_at("chip_time") == "0:40:00.000" }
    ann = result_for(10)
    expect ann.text_at("name") == "Ann" and ann.text_at("wave") == "red"
    expect ann.text_at("gun_time") == "0:41:00.000"

    // These are refused, and aren't recorded.
    for taken in [10, 2] { expect refusal(renumber(2, taken)) == "409 bib_taken" }
    expect refusal(renumber(1, 2)) == "404 unknown_bib"
    for client in [referee(), station()] { expect renumber(2, 20, client: client).status() == 403 }
    expect organizer().post("/races/city/entrants/2/renumber", `{"bib":20}`).status() == 400
    expect renumber(2, 20, " ").status() == 400 and renumber(2, 1_000_000_000).status() == 400

    expect bibs_on_record() == ["3 to 30", "1 to 10"]
    expect summary(1) == `1: Ann A to Ann A, "Wore a spare"`
    for side in ["before", "after"] {
      expect corrections().json_at("corrections.1.{side}")
        == `{"name":"Ann","chip":"A","wave":"red"}`
    }

    // Whoever gets the old bib starts afresh.
    expect enter([(1, "Di", "D")]).int_at("field_size") == 4 and correction_count() == 2
    expect result_for(1).text_at("status") == "no_time"
    expect result_for(1).json_at("problems")
      == `[{"kind":"missing","mat":"start"},{"kind":"missing","mat":"finish"}]`
    expect enter([(1, "Dee", "D")]).status() == 200
    expect bibs_on_record() == ["3 to 30", "1 to 10", "1 to null"]

    // Late reads, voids and lifts follow the chip.
    _ = upload([("C", "start", "09:03:00"), ("C", "finish", "09:33:00")])
    expect places() == "30:1 2:2 10:2 1:null"
    expect result_for(30).text_at("chip_time") == "0:30:00.000"
    _ = scenes.add_void("finish", "09:33:00", "09:33:00", "C")
    expect renumber(30, 3).status() == 200
    expect result_for(3).json_at("problems") == `[{"kind":"missing","mat":"finish"}]`
    _ = scenes.lift_void(1)
    expect result_for(3).int_at("place") == 1

    kill()
    start([])
    expect places() == "3:1 2:2 10:2 1:null"
    expect bibs_on_record() == ["3 to 30", "1 to 10", "1 to null", "30 to 3"]
  })
}

// Ann and Bob are in the wave "red", and Cy and Di in none. Ann has warmed up over both mats.
fn set_up_red_wave() {
  _ = organizer().put("/races/city", city_race.replace(`"5k","10k"`, ""))
  _ = scenes.set_wave("red", "09:00:00", "09:05:00")
  _ = enter([(1, "Ann", "A"), (2, "Bob", "B")], wave: "red")
  _ = enter([(3, "Cy", "C"), (4, "Di", "D")])
  _ = upload([("A", "start", "08:00:00"), ("A", "finish", "08:05:00")])
}

fn waves_on_record(offset: Int) -> List<Text> {
  ["before", "after"].map(side => corrections().json_at("corrections.{offset}.{side}.wave"))
}

// Only a wave that's null takes a runner out of theirs.
fn fix_name_and_leave_wave() {
  for _ in 0..2 {
    expect enter([(1, "Anne", "A")]).status() == 200
    expect correction_count() == 1 and waves_on_record(0) == [`"red"`, `"red"`]
  }

  expect result_for(1).text_at("status") == "no_time"
  expect result_for(1).json_at("problems")
    == `[{"kind":"outside_window","mat":"start"},{"kind":"missing","mat":"finish"}]`
  _ = upload([("A", "start", "09:01:00"), ("A", "finish", "09:41:00")])
  expect result_for(1).int_at("place") == 1 and result_for(1).text_at("chip_time") == "0:40:00.000"

  expect enter([(2, "Bob", "B")], wave: null_wave).status() == 200
  expect result_for(2).json_at("wave") == "null" and correction_count() == 2
}

// Giving out a chip that has been read needs a reason, as does taking one back.
fn hand_out_read_chips() {
  _ = upload([("CAR", "start", "09:00:00"), ("CAR", "finish", "09:25:00")])
  late: List<(Int, Str, Str)> = [(6, "Flo", "F"), (5, "Ed", "CAR")]
  unexplained = enter(late)
  expect refusal(unexplained) == "409 reason_needed"
  expect unexplained.text_at("message").starts_with("Bib 5 ")
  for bib in [5, 6] { expect result_for(bib).status() == 404 }

  expect enter(late, reason: "Entered on the day").int_at("field_size") == 6
  expect result_for(5).int_at("place") == 1 and result_for(5).text_at("chip_time") == "0:25:00.000"
  expect correction_count() == 3
  expect corrections()
      .json_at("corrections.2")
      .replace(corrections().text_at("corrections.2.at"), "T")
    == `{"bib":5,"new_bib":null,"before":null,"after":{"name":"Ed","chip":"CAR","wave":null},`
      + `"organizer":"olga","at":"T","reason":"Entered on the day"}`

  _ = upload([("X", "start", "09:02:00"), ("C", "start", "09:02:00")])
  expect refusal(enter([(4, "Di", "X")])) == "409 reason_needed"
  expect refusal(enter([(3, "Cy", "Z")])) == "409 reason_needed"
  expect refusal(enter([(7, "Gus", "X")])) == "409 reason_needed"
  expect enter([(3, "Cyd", "C")]).status() == 200
}

// A withdrawal keeps its reason, and needs one if the runner's chip has been read.
fn withdraw_three() {
  expect refusal(withdraw(3)) == "409 reason_needed"
  expect withdraw(3, " ").status() == 400
  expect withdraw(3, "Fell ill").status() == 204
  expect withdraw(4).status() == 204
  expect withdraw(6, "Deferred").status() == 204
  for reply in [withdraw(1), withdraw(1, "Fell ill")] { expect refusal(reply) == "409 has_time" }
}

test "a name fix keeps its wave, and a chip that has been read only changes hands on record" {
  with_server(() => {
    set_up_red_wave()
    fix_name_and_leave_wave()
    hand_out_read_chips()
    withdraw_three()

    kill()
    start([])
    expect places() == "5:1 1:2 2:null"
    expect List.filled_by(correction_count(), i => summary(i)) == [
      "1: Ann A to Anne A, null",
      "2: Bob B to Bob B, null",
      `5: nobody to Ed CAR, "Entered on the day"`,
      "3: Cy C to Cyd C, null",
      `3: Cyd C to nobody, "Fell ill"`,
      "4: Di D to nobody, null",
      `6: Flo F to nobody, "Deferred"`,
    ]
  })
}
