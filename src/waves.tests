import server/scenarios { Reply }
import ./scenes { organizer, referee, refusal, set_up_city, set_wave, station, upload, with_server }

with scenarios

fn listed() -> Reply { station().get("/races/city/waves") }

test "a wave's history has its first setting and each change, but no repeat" {
  with_server(() => {
    set_up_city()
    expect set_wave("red", "08:00:00", "08:05:00").status() == 201
    expect set_wave("red", "08:00:00.0009", "08:05:00", "No change").status() == 200
    moved = set_wave("red", "08:00:00", "08:06:00", "Crowded")
    expect moved.status() == 200 and listed().body == `{"waves":[` + moved.body + "]}"

    (first, second) = (moved.text_at("history.0.at"), moved.text_at("history.1.at"))
    expect moved.body.replace(first, "T").replace(second, "T").replace("2027-03-01T", "")
      == `{"wave":"red","gun":"08:00:00.000Z","closes":"08:06:00.000Z","history":[`
        + `{"gun":"08:00:00.000Z","closes":"08:05:00.000Z",`
        + `"organizer":"olga","at":"T","reason":null},`
        + `{"gun":"08:00:00.000Z","closes":"08:06:00.000Z",`
        + `"organizer":"olga","at":"T","reason":"Crowded"}]}`
  })
}

test "once a race has a read, moving a wave needs a reason, but adding one doesn't" {
  with_server(() => {
    set_up_city()
    _ = set_wave("red", "07:00:00", "07:05:00")
    expect set_wave("red", "08:00:00", "08:05:00").status() == 200

    _ = upload([("Z", "5k", "06:00:00")])
    expect refusal(set_wave("red", "08:00:01", "08:05:00")) == "409 reason_needed"
    expect refusal(set_wave("red", "08:00:00", "08:05:01")) == "409 reason_needed"
    expect set_wave("red", "08:00:00", "08:05:00").status() == 200
    expect set_wave("blue", "08:10:00", "08:15:00").status() == 201
  })
}

test "a wave needs an organizer, a race, a name, and times that are in order" {
  with_server(() => {
    expect refusal(set_wave("red", "08:00:00", "08:05:00")) == "404 unknown_race"
    expect refusal(listed()) == "404 unknown_race"

    set_up_city()
    for client in [referee(), station()] {
      expect set_wave("red", "08:00:00", "08:05:00", client: client).status() == 403
    }

    expect set_wave("w".repeat(65), "08:00:00", "08:05:00").status() == 400
    expect set_wave("red", "08:00:00", "07:59:59.9999").status() == 400
    expect set_wave("red", "08:00:00", "08:05:00", "\u{200b}").status() == 400
    too_late = `{"gun":"2027-03-01T08:00:00Z","closes":"9999-12-31T23:59:59-01:00"}`
    expect organizer().put("/races/city/waves/red", too_late).status() == 400
    expect listed().body == `{"waves":[]}`

    // These are the same millisecond.
    expect set_wave("red", "08:00:00.0009", "08:00:00.0001").status() == 201
  })
}

test "waves are listed by gun, and then by name" {
  with_server(() => {
    set_up_city()
    _ = set_wave("a", "08:10:00", "08:15:00")
    _ = set_wave("c", "08:00:00", "08:05:00")
    _ = set_wave("b", "08:00:00", "08:30:00")
    expect [0, 1, 2].map(i => listed().text_at("waves.{i}.wave")).join(" ") == "b c a"
  })
}

test "a race has room for 100 waves, which can still be moved" {
  with_server(() => {
    set_up_city()
    for i in 0..100 {
      expect set_wave("w{i}", "08:00:00", "08:05:00").status() == 201
    }

    expect refusal(set_wave("w100", "08:00:00", "08:05:00")) == "409 race_full"
    expect set_wave("w99", "08:00:00", "08:06:00").status() == 200
  })
}
