import tasks
import server/scenarios { Reply }
import ./scenes {
  add_void, city_race, enter, lift_void, organizer, refusal, result_for, set_up_city, set_wave,
  signed_in, station, upload_run, with_field_in_red, with_server, withdraw,
}

with scenarios

fn listed() -> Reply { station().get("/races/city/voids") }

test "a void and its lift each say who, when and why" {
  with_server(() => {
    set_up_city()
    added = add_void("5k", "08:00:00.0009", "08:00:00.0001")
    at = added.text_at("at")
    fields = `{"id":1,"mat":"5k","from":"2027-03-01T08:00:00.000Z","to":"2027-03-01T08:00:00.000Z",`
      + `"reason":"Clock was slow","chip":null,"referee":"rita","at":"T",`
    expect added.status() == 201 and added.body.replace(at, "T") == fields + `"lifted":null}`

    second = add_void("start", "07:00:00", "07:30:00", "A")
    expect second.int_at("id") == 2 and second.text_at("chip") == "A"

    lifted = lift_void(1, client: signed_in("raj"))
    expect lifted.body.replace(at, "T").replace(lifted.text_at("lifted.at"), "T")
      == fields + `"lifted":{"referee":"raj","at":"T","reason":"It was right"}}`
    expect listed().body == `{"voids":[` + "{lifted.body},{second.body}]}"
  })
}

test "a void or a lift needs a referee, a race and a reason" {
  with_server(() => {
    for reply in [add_void("5k", "08:00:00", "08:01:00"), lift_void(1), listed()] {
      expect refusal(reply) == "404 unknown_race"
    }

    set_up_city()
    saved = add_void("5k", "08:00:00", "08:01:00").body
    for client in [organizer(), station()] {
      expect add_void("5k", "08:00:00", "08:01:00", client: client).status() == 403
      expect lift_void(1, client: client).status() == 403
    }

    for reason in ["\u{200b}", "r".repeat(2001)] {
      expect add_void("5k", "08:00:00", "08:01:00", reason: reason).status() == 400
      expect lift_void(1, reason).status() == 400
    }

    expect add_void("5k", "08:00:00", "07:59:59.9999").status() == 400
    expect add_void("5k", "08:00:00", "08:01:00", "").status() == 400
    for id in [-1, 0, 2] { expect refusal(lift_void(id)) == "404 unknown_void" }
    expect listed().body == `{"voids":[` + saved + "]}"
  })
}

test "a race has room for 1,000 voids, including those that are lifted" {
  with_server(() => {
    set_up_city()
    for id in 1..=1000 {
      expect add_void("5k", "08:00:00", "08:01:00").int_at("id") == id
    }

    expect lift_void(1000).status() == 200
    expect refusal(add_void("5k", "08:00:00", "08:01:00")) == "409 race_full"
    expect refusal(add_void("7k", "08:00:00", "08:01:00")) == "422 unknown_mat"
  })
}

test "voids that are sent at once get their own ids, and one of two lifts is recorded" {
  with_server(() => {
    set_up_city()
    _ = add_void("5k", "08:00:00", "08:01:00")
    replies = simulate(only: [], () => tasks.map_index(4, i => {
      if i < 2 { add_void("10k", "08:00:00", "08:01:00") } else { lift_void(1) }
    }))

    expect replies[..2].map(reply => reply.int_at("id")).sorted() == [2, 3]
    expect replies[2..].map(reply => reply.status()).sorted() == [200, 409]
  })
}

test "a voided start is missing, even if it was outside the window" {
  with_server(() => {
    set_up_city()
    _ = set_wave("red", "08:00:00", "08:05:00")
    _ = enter([(1, "Ann", "A")], wave: "red")
    upload_run("A", "07:00:00", "09:00:00")
    _ = add_void("start", "07:00:00", "07:00:00")
    expect result_for(1).json_at("problems") == `[{"kind":"missing","mat":"start"}]`
  })
}

test "while a runner's time is voided, they can be renamed with no reason, or withdrawn with one" {
  with_server(() => {
    set_up_city()
    for chip in ["A", "B"] { upload_run(chip, "08:00:00", "09:00:00") }
    _ = add_void("5k", "08:20:00", "08:20:00")
    expect enter([(1, "Anne", "A")]).status() == 200
    expect refusal(withdraw(2)) == "409 reason_needed"
    expect withdraw(2, "Fell ill").status() == 204

    _ = lift_void(1)
    expect refusal(enter([(1, "Ann", "A")])) == "409 reason_needed"
    expect refusal(withdraw(1)) == "409 has_time"
  })
}

test "a void whose mat is taken off the course is still listed, and can be lifted" {
  with_field_in_red(() => {
    added = add_void("5k", "09:00:00", "10:00:00")
    expect added.status() == 201
    expect organizer().put("/races/city", city_race.replace(`"5k","10k"`, "")).status() == 200

    expect listed().body == `{"voids":[` + added.body + "]}"
    expect lift_void(1).status() == 200
    expect refusal(add_void("5k", "09:00:00", "10:00:00")) == "422 unknown_mat"
  })
}
