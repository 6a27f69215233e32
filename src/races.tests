import server/scenarios { kill, start }
import ./scenes { city_race, organizer, referee, station, with_server }

with scenarios

test "an organizer sets up a race, corrects it, and it outlasts a crash" {
  with_server(() => {
    expect station().get("/races/city").text_at("error") == "unknown_race"
    expect organizer().put("/races/city", city_race.replace("10k", "11k")).status() == 201
    expect organizer().put("/races/city", city_race).status() == 200

    kill()
    start([])
    expect station().get("/races/city").body == city_race
  })
}

test "nobody else sets up a race" {
  with_server(() => {
    for client in [referee(), station()] {
      expect client.put("/races/city", city_race).status() == 403
    }

    expect organizer().get("/races/city").status() == 404
  })
}

test "a race needs a name, and mats that can be told apart" {
  with_server(() => {
    for (good, bad) in [
      ("City 15K", " "),
      ("10k", "5k"),
      ("10k", "start"),
      ("10k", "finish"),
      ("10k", "10 k"),
      ("10k", ""),
    ] {
      expect organizer().put("/races/city", city_race.replace(good, bad)).status() == 400
    }
  })
}
