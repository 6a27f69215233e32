import server/scenarios { Reply, wait }
import ./scenes { enter, organizer, referee, rule_on, set_up_city, with_server }

with scenarios

fn record(query: Str = "") -> Reply { referee().get("/races/city/corrections{query}") }

test "a correction says who changed what, and when by the clock that dates rulings" {
  with_server(() => {
    set_up_city()
    wait(1h)
    earlier = rule_on(3, "disqualify", "Bus").text_at("at")
    _ = enter([(1, "Anne", "Z")])
    _ = organizer().delete("/races/city/entrants/1")
    later = rule_on(3, "reinstate", "Twin").text_at("at")

    page = record()
    (changed, withdrawn) = (page.text_at("corrections.0.at"), page.text_at("corrections.1.at"))
    expect [earlier, changed, withdrawn, later].is_sorted()
    expect page.body.replace(changed, "T").replace(withdrawn, "T")
      == `{"total":2,"corrections":[`
        + `{"bib":1,"before":{"name":"Ann","chip":"A"},"after":{"name":"Anne","chip":"Z"},`
        + `"organizer":"olga","at":"T","reason":null},`
        + `{"bib":1,"before":{"name":"Anne","chip":"Z"},"after":null,`
        + `"organizer":"olga","at":"T","reason":null}]}`
  })
}

test "corrections are paged as results are, in the order that they were sent" {
  with_server(() => {
    set_up_city()
    _ = enter([(3, "Cyd", "C"), (1, "Anne", "A"), (2, "Bob", "B")])
    page = record("?offset=1&limit=1")
    expect page.int_at("total") == 3 and page.int_at("corrections.size") == 1
    expect page.int_at("corrections.0.bib") == 1
    expect record("?offset=9&limit=10000").body == `{"total":3,"corrections":[]}`
    for query in ["?offset=-1", "?limit=0", "?limit=10001"] { expect record(query).status() == 400 }
  })
}
