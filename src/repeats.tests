// Writes that are sent again with the same idempotency key. reserve.tests repeats a referee's.
import server/scenarios { Reply, TestClient }
import ./scenes {
  corrections_in_brief, enter, organizer, referee, refusal, renumber, rule_on, signed_in,
  with_field_in_red, withdraw,
}

with scenarios

fn with_key(client: TestClient) -> TestClient {
  client.with_header("idempotency-key", "k".repeat(36))
}

fn entry(bib: Int) -> Reply { referee().get("/races/city/entrants/{bib}") }

test "a repeated withdrawal doesn't withdraw whoever has the bib now" {
  with_field_in_red(() => {
    olga = with_key(organizer())
    expect withdraw(4, "Fell ill", olga).status() == 204
    expect enter([(4, "Ed", "E")]).status() == 200
    ed = `{"bib":4,"name":"Ed","chip":"E","wave":null}`
    expect entry(4).body == ed

    expect withdraw(4, "Fell ill", olga).status() == 204 and entry(4).body == ed
    expect refusal(withdraw(4, "Deferred", olga)) == "409 key_reused"
    expect corrections_in_brief() == [`4: Di D to nobody, "Fell ill"`]
  })
}

test "a repeated renumbering gets the first reply, and doesn't move whoever has the bib now" {
  with_field_in_red(() => {
    olga = with_key(organizer())
    first = renumber(3, 30, "Lost", olga)
    expect first.status() == 200 and first.body == `{"bib":30,"name":"Cy","chip":"C","wave":"red"}`
    expect enter([(30, "Cyd", "C"), (3, "Flo", "F")]).status() == 200
    expect entry(30).text_at("wave") == "red" and entry(3).json_at("wave") == "null"

    again = renumber(3, 30, "Lost", olga)
    expect again.status() == 200 and again.body == first.body
    expect entry(3).text_at("name") == "Flo"
    expect corrections_in_brief() == [`3 to 30: Cy C to Cy C, "Lost"`, "30: Cy C to Cyd C, null"]
  })
}

test "a refusal doesn't use up a key, and each caller's keys are their own" {
  with_field_in_red(() => {
    (rita, raj) = (with_key(referee()), with_key(signed_in("raj")))
    expect refusal(rule_on(9, "disqualify", "Bandit", rita)) == "404 unknown_bib"
    expect enter([(9, "Gus", "G")]).status() == 200
    expect rule_on(9, "disqualify", "Bandit", rita).status() == 201
    expect refusal(rule_on(9, "disqualify", "Bandit", raj)) == "409 already_disqualified"
  })
}
