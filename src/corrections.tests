import server/scenarios { anonymous, kill, start, wait }
import ./scenes {
  city_race, correction_count, corrections, corrections_in_brief, enter, null_wave, organizer,
  places, referee, refusal, renumber, result_for, rule_on, set_up_city, station, upload, upload_run,
  with_race_under_way, with_server, withdraw,
}

with scenarios

test "a correction says who changed what, and when by the clock that dates rulings" {
  with_server(() => {
    set_up_city()
    wait(1h)
    earlier = rule_on(3, "disqualify", "Bus").text_at("at")
    _ = enter([(1, "Anne", "Z")])
    _ = withdraw(1)
    later = rule_on(3, "reinstate", "Twin").text_at("at")

    page = corrections()
    (changed, withdrawn) = (page.text_at("corrections.0.at"), page.text_at("corrections.1.at"))
    expect [earlier, changed, withdrawn, later].is_sorted()
    expect page.body.replace(changed, "T").replace(withdrawn, "T")
      == `{"total":2,"corrections":[`
        + `{"bib":1,"new_bib":null,"before":{"name":"Ann","chip":"A","wave":null},`
        + `"after":{"name":"Anne","chip":"Z","wave":null},`
        + `"organizer":"olga","at":"T","reason":null},`
        + `{"bib":1,"new_bib":null,"before":{"name":"Anne","chip":"Z","wave":null},"after":null,`
        + `"organizer":"olga","at":"T","reason":null}]}`
  })
}

test "corrections are paged as results are, in the order that they were sent" {
  with_server(() => {
    set_up_city()
    _ = enter([(3, "Cyd", "C"), (1, "Anne", "A"), (2, "Bob", "B")])
    page = corrections("?offset=1&limit=1")
    expect page.int_at("total") == 3 and page.int_at("corrections.size") == 1
    expect page.int_at("corrections.0.bib") == 1
    expect corrections("?offset=9&limit=10000").body == `{"total":3,"corrections":[]}`
    for query in ["?offset=-1", "?limit=0", "?limit=10001"] {
      expect corrections(query).status() == 400
    }
  })
}

test "a reason goes by the time that a bib has before the list, and not the one that it gains" {
  with_server(() => {
    set_up_city()
    _ = scenes.set_wave("late", "10:00:00", "10:05:00")
    _ = enter([(1, "Ann", "A")], wave: "late")
    upload_run("A", "08:00:00", "09:00:00")
    expect places() == "1:null 2:null 3:null"
    expect enter([(1, "Ann", "A")], wave: null_wave).status() == 200
      and places() == "1:1 2:null 3:null"
    expect enter([(1, "Ann", "A")], wave: "late").text_at("error") == "reason_needed"
    expect enter([(1, "Ann", "Z")]).text_at("error") == "reason_needed"
    expect enter([(1, "Anne", "A")]).text_at("error") == "reason_needed"

    null_reason = `{"entrants":[{"bib":1,"name":"Anne","chip":"A"}],"reason":null}`
    expect organizer().post("/races/city/entrants", null_reason).text_at("error") == "reason_needed"
  })
}

test "the refusal names the first bib in the list that needs a reason" {
  with_server(() => {
    set_up_city()
    for chip in ["A", "B"] { upload_run(chip, "08:00:00", "09:00:00") }
    reply = enter([(3, "Cyd", "C"), (2, "Bob", "B"), (1, "Anne", "A")])
    expect reply.text_at("message").starts_with("Bib 2 ")
  })
}

test "a chip has been read even if no read of it counts, but not if they're in another race" {
  with_server(() => {
    set_up_city()
    _ = scenes.add_void("5k", "08:00:00", "09:00:00")
    _ = upload([("DD", "5k", "08:20:00")])
    expect refusal(enter([(4, "Di", "DD")])) == "409 reason_needed"
    expect refusal(enter([(4, "Di", "DD"), (5, "Ed", "A")])) == "409 chip_taken"
    expect enter([(4, "Di", "D")]).status() == 200 and correction_count() == 0

    _ = organizer().put("/races/cit", city_race)
    expect enter([(4, "Di", "DD")], race: "cit").status() == 200
  })
}

test "an entry isn't a correction if it's unchanged, or new with an unread chip" {
  with_race_under_way(() => {
    expect enter([(1, "Ann", "A"), (4, "Dinah", "D"), (5, "Ed", "E")]).int_at("field_size") == 5
    expect corrections_in_brief() == ["4: Di D to Dinah D, null"]
  })
}

test "a list that corrects a finisher with no reason is refused whole" {
  with_race_under_way(() => {
    unexplained = enter([(4, "Dinah", "D"), (1, "Ann", "Z")])
    expect refusal(unexplained) == "409 reason_needed"
    expect unexplained.text_at("message").starts_with("Bib 1 ")
    expect enter([(4, "Dinah", "D"), (1, "Ann", "Z")], reason: " ").status() == 400
    expect result_for(4).text_at("name") == "Di" and correction_count() == 0
  })
}

test "a shared chip is refused before a missing reason" {
  with_race_under_way(() => {
    expect refusal(enter([(1, "Ann", "B")])) == "409 chip_taken" and correction_count() == 0
  })
}

test "finishers who swap chips swap times, and the list's reason is on both corrections" {
  with_race_under_way(() => {
    expect enter([(2, "Bob", "A"), (1, "Ann", "B")], reason: "Chips were mixed up").status() == 200
    expect places() == "2:1 1:2 3:null 4:null"
    expect result_for(2).text_at("chip_time") == "0:20:00.000"
    expect result_for(1).text_at("chip_time") == "0:22:00.000"
    expect corrections_in_brief()
      == [`2: Bob B to Bob A, "Chips were mixed up"`, `1: Ann A to Ann B, "Chips were mixed up"`]
  })
}

test "a bib that has had a ruling is only handed on with a reason, and keeps its rulings" {
  with_race_under_way(() => {
    _ = rule_on(4, "disqualify", "Bandit")
    expect refusal(enter([(4, "Flo", "F")])) == "409 disqualified"
    expect refusal(enter([(4, "Flo", "F")], reason: "Bib was handed on")) == "409 disqualified"

    _ = rule_on(4, "reinstate", "She had paid")
    expect refusal(withdraw(4)) == "409 ruled_on"
    expect refusal(enter([(4, "Flo", "F")])) == "409 reason_needed"
    expect enter([(4, "Flo", "F")], reason: "Bib was handed on").status() == 200
    expect corrections_in_brief() == [`4: Di D to Flo F, "Bib was handed on"`]
    expect referee().get("/races/city/entrants/4/rulings").int_at("rulings.size") == 2
  })
}

test "a new bib whose chip has been read needs a reason, and is recorded with no before" {
  with_race_under_way(() => {
    _ = upload([("CAR", "start", "09:00:00"), ("CAR", "finish", "09:15:00")])
    late: List<(Int, Str, Str)> = [(6, "Flo", "F"), (5, "Ed", "CAR")]
    unexplained = enter(late)
    expect refusal(unexplained) == "409 reason_needed"
    expect unexplained.text_at("message").starts_with("Bib 5 ")
    for bib in [5, 6] { expect result_for(bib).status() == 404 }

    expect enter(late, reason: "Entered on the day").int_at("field_size") == 6
    expect result_for(5).int_at("place") == 1
    expect result_for(5).text_at("chip_time") == "0:15:00.000"
    page = corrections()
    expect page.int_at("total") == 1
    expect page.json_at("corrections.0").replace(page.text_at("corrections.0.at"), "T")
      == `{"bib":5,"new_bib":null,"before":null,"after":{"name":"Ed","chip":"CAR","wave":null},`
        + `"organizer":"olga","at":"T","reason":"Entered on the day"}`
  })
}

test "a runner with no time needs a reason to gain or lose a read chip, but not to be renamed" {
  with_race_under_way(() => {
    _ = upload([("X", "start", "09:02:00")])
    expect refusal(enter([(4, "Di", "X")])) == "409 reason_needed"
    expect refusal(enter([(3, "Cy", "Z")])) == "409 reason_needed"
    expect refusal(enter([(7, "Gus", "X")])) == "409 reason_needed"
    expect enter([(3, "Cyd", "C")]).status() == 200
    expect corrections_in_brief() == ["3: Cy C to Cyd C, null"]
  })
}

test "every kind of correction outlasts a crash, in the order that it was made" {
  with_race_under_way(() => {
    _ = upload([("CAR", "start", "09:00:00"), ("CAR", "finish", "09:15:00")])
    _ = enter([(3, "Cyd", "C")])
    _ = enter([(5, "Ed", "CAR")], reason: "Entered on the day")
    _ = enter([(2, "Bob", "A"), (1, "Ann", "B")], reason: "Chips were mixed up")
    _ = withdraw(3, "Fell ill")
    _ = withdraw(4)
    _ = renumber(1, 10)
    saved = corrections().body

    kill()
    start([])
    expect places() == "5:1 2:2 10:3" and corrections().body == saved
    expect corrections_in_brief() == [
      "3: Cy C to Cyd C, null",
      `5: nobody to Ed CAR, "Entered on the day"`,
      `2: Bob B to Bob A, "Chips were mixed up"`,
      `1: Ann A to Ann B, "Chips were mixed up"`,
      `3: Cyd C to nobody, "Fell ill"`,
      "4: Di D to nobody, null",
      `1 to 10: Ann B to Ann B, "Bib was lost"`,
    ]
    expect corrections("?offset=2&limit=1").int_at("total") == 7
  })
}

test "any role can read a race's corrections, but a stranger can't" {
  with_race_under_way(() => {
    _ = enter([(4, "Dinah", "D")])
    for client in [organizer(), station()] {
      expect corrections(client: client).body == corrections().body
    }

    expect corrections(client: anonymous()).status() == 401
    expect refusal(corrections(race: "nope")) == "404 unknown_race"
  })
}
