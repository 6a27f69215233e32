import server/scenarios
import ./scenes {
  enter, places, referee, result_for, set_up_city, set_wave, upload, upload_run, with_server,
  withdraw,
}

expect clock_text(1h + 2m + 3s + 50ms) == "1:02:03.050"
expect clock_text(26h + 59s + 999ms) == "26:00:59.999"

test "a time's text reads back as the same number of milliseconds" (ms: u32) {
  [hours, minutes, rest] =
    clock_text(Duration.from_ms(ms)).split(':').list() else panic("not h:m:s")
  expect minutes.size == 2 and minutes < "60" and rest.size == 6 and rest < "60"
  expect [hours, minutes, rest.replace(".", "")].filter_map(part => part.to_int()) is [h, m, millis]
    and h * 3_600_000 + m * 60_000 + millis == ms
}

test "the field is ranked by chip time, and not by who crossed the line first" with scenarios {
  with_server(() => {
    set_up_city()
    upload_run("A", "08:00:00", "09:00:00")
    upload_run("C", "08:05:00", "09:04:59.750")
    expect places() == "3:1 1:2 2:null"
    expect result_for(3).body
      == `{"place":1,"bib":3,"name":"Cy","wave":null,"status":"finished",`
        + `"chip_time":"0:59:59.750","chip_time_ms":3599750,"gun_time":null,"gun_time_ms":null,`
        + `"started_at":"2027-03-01T08:05:00.000Z",`
        + `"finished_at":"2027-03-01T09:04:59.750Z","problems":[],"ruling":null}`
  })
}

test "a result says what's missing or out of sequence, until late reads mend it" with scenarios {
  with_server(() => {
    set_up_city()
    _ = upload([("A", "finish", "09:00:00"), ("A", "10k", "08:10:00"), ("A", "5k", "08:20:00")])
    expect result_for(1).body
      == `{"place":null,"bib":1,"name":"Ann","wave":null,"status":"no_time",`
        + `"chip_time":null,"chip_time_ms":null,"gun_time":null,"gun_time_ms":null,`
        + `"started_at":null,"finished_at":null,"problems":[`
        + `{"kind":"missing","mat":"start"},{"kind":"out_of_sequence","mat":"10k","after":"5k"}],`
        + `"ruling":null}`

    _ = upload([("A", "start", "08:00:00"), ("A", "10k", "08:40:00")])
    expect result_for(1).text_at("chip_time") == "1:00:00.000"
  })
}

test "reads count for a runner who is entered after they arrive" with scenarios {
  with_server(() => {
    set_up_city()
    upload_run("D", "08:00:00", "09:00:00")
    expect places() == "1:null 2:null 3:null" and result_for(4).status() == 404
    _ = enter([(4, "Di", "D")], reason: "Entered on the day")
    expect places() == "4:1 1:null 2:null 3:null"
  })
}

test "a chip's reads in one race don't count in another" with scenarios {
  with_server(() => {
    set_up_city()
    upload_run("A", "08:00:00", "09:00:00")
    _ = scenes.organizer().put("/races/cit", scenes.city_race)
    _ = enter([(1, "Ann", "A")], race: "cit")
    page = referee().get("/races/cit/results")
    expect page.int_at("field_size") == 1 and page.int_at("results.0.problems.size") == 4
  })
}

test "a later page keeps the whole field's places" with scenarios {
  with_server(() => {
    set_up_city()
    for chip in ["A", "B"] { upload_run(chip, "08:00:00", "09:00:00") }
    upload_run("C", "08:00:00", "09:00:01")
    expect places("?offset=1") == "2:1 3:3" and places("?offset=1&limit=1") == "2:1"
    expect places("?offset=9") == ""
    expect referee().get("/races/city/results?offset=-1").status() == 400
  })
}

fn with_ann_in_wave(scene: fn()) {
  with_server(() => {
    set_up_city()
    _ = set_wave("red", "08:00:00", "08:05:00")
    _ = enter([(1, "Ann", "A")], wave: "red")
    scene()
  })
}

test "a start counts from the gun until the wave closes, including both" with scenarios {
  (started, counts) =
    each(("07:59:59.999", false), ("08:00:00", true), ("08:05:00", true), ("08:05:00.001", false))
  with_ann_in_wave(() => {
    upload_run("A", started, "09:00:00")
    shown = ["gun_time", "gun_time_ms", "problems"].map(field => result_for(1).json_at(field))
    withdrawal = withdraw(1, "Missed her wave")
    if counts {
      expect shown.join(" ") == `"1:00:00.000" 3600000 []` and withdrawal.status() == 409
    } else {
      expect shown.join(" ") == `null null [{"kind":"outside_window","mat":"start"}]`
      expect withdrawal.status() == 204
    }
  })
}

test "in a wave, neither a warm-up nor a late recrossing of the start counts" with scenarios {
  with_ann_in_wave(() => {
    for i, mat in ["start", "5k", "10k", "finish"] { _ = upload([("A", mat, "07:0{i}:00")]) }
    kinds = [0, 1, 2, 3].map(i => result_for(1).text_at("problems.{i}.kind"))
    expect kinds.join(" ") == "outside_window missing missing missing"

    upload_run("A", "08:01:00", "09:00:00")
    _ = upload([("A", "start", "08:10:00")])
    expect result_for(1).text_at("chip_time") == "0:59:00.000"
  })
}
