import server/scenarios
import ./scenes {
  corrections_in_brief, enter, organizer, places, refusal, result_for, rule_on, set_up_city, upload,
  upload_run, with_race_under_way, with_server,
}

with scenarios

test "the winner can't be withdrawn" {
  with_server(() => {
    set_up_city()
    upload_run("A", "08:00:00", "09:00:00")
    upload_run("B", "08:00:00", "09:10:00")
    reply = scenes.withdraw(1)
    expect reply.status() == 409 and reply.text_at("error") == "has_time"
    expect places() == "1:1 2:2 3:null"
  })
}

test "a runner whose reads give no time can be withdrawn" {
  with_server(() => {
    set_up_city()
    _ = upload([("A", "start", "08:00:00"), ("A", "finish", "09:00:00")])
    upload_run("B", "08:00:00", "08:40:00")  // The finish ties with the last checkpoint.
    for bib in [1, 2] {
      expect refusal(scenes.withdraw(bib)) == "409 reason_needed"
      expect scenes.withdraw(bib, "Cut the course").status() == 204
    }
  })
}

test "a finisher can't be withdrawn even with a reason, and the refusal isn't recorded" {
  with_race_under_way(() => {
    for reply in [scenes.withdraw(1), scenes.withdraw(1, "Fell ill")] {
      expect refusal(reply) == "409 has_time"
    }

    expect result_for(1).int_at("place") == 1
    expect result_for(1).text_at("chip_time") == "0:20:00.000"
    expect scenes.corrections().body == `{"total":0,"corrections":[]}`
  })
}

test "a withdrawal keeps its reason, and needs one if the runner's chip has been read" {
  with_race_under_way(() => {
    _ = enter([(5, "Ed", "E")])
    expect refusal(scenes.withdraw(3)) == "409 reason_needed"
    expect scenes.withdraw(3, " ").status() == 400
    expect scenes.withdraw(3, "Fell ill").status() == 204
    expect scenes.withdraw(4).status() == 204
    expect scenes.withdraw(5, "Deferred").status() == 204
    expect corrections_in_brief() == [
      `3: Cy C to nobody, "Fell ill"`,
      "4: Di D to nobody, null",
      `5: Ed E to nobody, "Deferred"`,
    ]
  })
}

test "a runner who was withdrawn before their finish was uploaded can be entered again" {
  with_race_under_way(() => {
    expect scenes.withdraw(3, "Dropped out").status() == 204
    _ = upload([("C", "finish", "09:19:00")])
    expect enter([(3, "Cy", "C")], reason: "He finished").status() == 200
    expect places() == "3:1 1:2 2:3 4:null"
    expect corrections_in_brief()
      == [`3: Cy C to nobody, "Dropped out"`, `3: nobody to Cy C, "He finished"`]
  })
}

fn withdraw_with(bib: Int, body: Str) -> scenarios.Reply {
  organizer().call("DELETE", "/races/city/entrants/{bib}", body)
}

test "a withdrawal has no reason if it has no body, an empty object or a null one" {
  body = each("", `{}`, `{"reason":null}`)
  with_server(() => {
    set_up_city()
    _ = upload([("A", "start", "08:00:00")])
    expect refusal(withdraw_with(1, body)) == "409 reason_needed"
    expect withdraw_with(2, body).status() == 204
    expect scenes.corrections().json_at("corrections.0.reason") == "null"
  })
}

test "a withdrawal is refused if its body can't be recorded, and a reason lifts no refusal" {
  with_server(() => {
    set_up_city()
    for body in ["Fell ill", `"Fell ill"`, `{"raeson":"Fell ill"}`, `{"reason":7}`] {
      expect withdraw_with(1, body).status() == 400
    }

    expect scenes.withdraw(1, "r".repeat(2001)).status() == 400
    expect scenes.withdraw(1, "r".repeat(2000)).status() == 204

    upload_run("B", "08:00:00", "09:00:00")
    for decision in ["disqualify", "reinstate"] { _ = rule_on(2, decision, "Report") }
    for reply in [scenes.withdraw(2), scenes.withdraw(2, "Fell ill")] {
      expect refusal(reply) == "409 ruled_on"
    }
  })
}
