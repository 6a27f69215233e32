import tasks
import server/scenarios { kill, start }
import ./scenes {
  enter, organizer, places, problems, referee, result_for, rule_on, set_up_city, set_wave,
  signed_in, station, upload, upload_run, with_field_in_red, with_server, withdraw,
}

with scenarios

fn with_two_finishers(scene: fn()) {
  with_server(() => {
    set_up_city()
    upload_run("A", "08:00:00", "09:00:00")
    upload_run("B", "08:00:00", "09:10:00")
    scene()
  })
}

test "a disqualified runner loses their place, gets it back, and both rulings are on record" {
  with_two_finishers(() => {
    expect rule_on(1, "disqualify", "Took a bus").status() == 201
    expect places() == "2:1 1:null 3:null"
    expect result_for(1).text_at("status") == "disqualified"
    expect result_for(1).text_at("ruling.reason") == "Took a bus"

    expect rule_on(1, "reinstate", "That was her twin", signed_in("raj")).status() == 201
    expect places() == "1:1 2:2 3:null" and result_for(1).text_at("status") == "finished"

    record = station().get("/races/city/entrants/1/rulings")
    expect record.int_at("rulings.size") == 2
    expect record.text_at("rulings.0.referee") == "rita"
      and record.text_at("rulings.0.reason") == "Took a bus"
    expect record.text_at("rulings.1.referee") == "raj"
      and record.text_at("rulings.1.decision") == "reinstate"
  })
}

test "no upload or crash undoes a ruling, even one made before any read" {
  with_two_finishers(() => {
    for bib in [1, 2, 3] { _ = rule_on(bib, "disqualify", "Wore skates") }
    _ = rule_on(2, "reinstate", "They were shoes")
    for chip in ["A", "B", "C"] { upload_run(chip, "08:00:00", "09:00:00") }

    kill()
    start([])
    expect places() == "2:1 1:null 3:null"
  })
}

test "reinstating a runner doesn't excuse a missed checkpoint" {
  with_two_finishers(() => {
    _ = upload([("C", "start", "08:00:00"), ("C", "finish", "08:30:00")])
    _ = rule_on(3, "disqualify", "Cut the course")
    expect result_for(3).text_at("status") == "disqualified"
    _ = rule_on(3, "reinstate", "Appeal upheld")
    expect result_for(3).text_at("status") == "no_time" and places() == "1:1 2:2 3:null"
  })
}

test "a ruling needs a referee, a reason, a runner and something to change" {
  with_two_finishers(() => {
    _ = rule_on(1, "disqualify", "Took a bus")
    for client in [organizer(), station()] {
      expect rule_on(1, "reinstate", "Please", client).status() == 403
      expect rule_on(2, "disqualify", "Please", client).status() == 403
    }

    for blank in ["", " \n", "\u{a0}"] { expect rule_on(1, "reinstate", blank).status() == 400 }
    expect referee().post("/races/city/entrants/2/rulings", `{"decision":"disqualify"}`).status()
      == 400
    expect rule_on(9, "disqualify", "Bandit").text_at("error") == "unknown_bib"
    expect rule_on(1, "disqualify", "Again").text_at("error") == "already_disqualified"
    expect rule_on(2, "reinstate", "Why not").text_at("error") == "not_disqualified"
    expect places() == "2:1 1:null 3:null"
  })
}

test "a reason needs a character that can be seen, in any script" {
  with_two_finishers(() => {
    for unseen in ["\u{200b}", " \u{feff}\u{2060} ", "\u{3164}", "\u{0}"] {
      expect rule_on(1, "disqualify", unseen).status() == 400
    }

    expect rule_on(1, "disqualify", "\u{200f}\u{62d}\u{627}\u{641}\u{644}\u{629}").status() == 201
  })
}

test "when two referees disqualify a runner at once, one ruling is recorded" {
  with_two_finishers(() => {
    referees = [referee(), signed_in("raj")]
    statuses = simulate(
      only: [],
      () => tasks.map_index(2, i => rule_on(1, "disqualify", "Bus", referees[i]).status()),
    )
    expect statuses.sorted() == [201, 409]
    expect referee().get("/races/city/entrants/1/rulings").int_at("rulings.size") == 1
  })
}

test "an organizer can't get round a ruling by changing the entry" {
  with_two_finishers(() => {
    _ = rule_on(1, "disqualify", "Took a bus")
    expect withdraw(1).text_at("error") == "ruled_on"
    expect enter([(1, "Ann", "Z"), (4, "Ann", "A")]).text_at("error") == "disqualified"
    expect enter([(1, "Someone else", "A")]).text_at("error") == "disqualified"
    expect enter([(4, "Ann", "A")]).text_at("error") == "chip_taken"
    expect enter([(1, "Ann", "A")]).status() == 200 and places() == "2:1 1:null 3:null"

    _ = rule_on(1, "reinstate", "That was her twin")
    expect enter([(1, "Anne", "A")]).text_at("error") == "reason_needed"
    expect enter([(1, "Anne", "A")], reason: "Misspelled").status() == 200
    expect withdraw(1).text_at("error") == "ruled_on"
  })
}

test "moving a wave can take a disqualified runner's time and give it back, but not their place" {
  with_field_in_red(() => {
    _ = upload([("A", "start", "09:01:00"), ("A", "5k", "09:21:00"), ("A", "finish", "09:41:00")])
    _ = upload([("B", "start", "09:02:00"), ("B", "5k", "09:24:00"), ("B", "finish", "09:47:00")])
    _ = rule_on(1, "disqualify", "Took a bus")

    expect set_wave("red", "09:01:30", "09:05:00", "Gun went late").status() == 200
    expect result_for(1).text_at("status") == "disqualified"
    expect result_for(1).json_at("chip_time") == "null"
    expect problems(1) == `[{"kind":"outside_window","mat":"start"}]`
    bob = result_for(2)
    expect bob.int_at("place") == 1 and bob.text_at("chip_time") == "0:45:00.000"
    expect bob.text_at("gun_time") == "0:45:30.000"

    expect set_wave("red", "09:00:00", "09:05:00", "It was on time").status() == 200
    ann = result_for(1)
    expect ann.text_at("chip_time") == "0:40:00.000"
    expect ann.text_at("status") == "disqualified" and ann.json_at("place") == "null"
  })
}
