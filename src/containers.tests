import keys
import server/scenarios
import ./scene {
  created, make_clerk, make_empty, make_line, make_order, make_quota, manager, pass_days, post_hire,
  refusal, with_server,
}

with scenarios
with Keys, keys.KeyChecks = scene.keys_for_server()

test "a box is hired once, on a known lease, from a day that has come" {
  with_server(() => {
    make_line()
    expect post_hire(1, "CHEAP").text_at("lessor") == "ACME"
    expect refusal(post_hire(1, "DEAR")) == "409 on_hire"
    expect post_hire(2, "UNKNOWN").text_at("field") == "lease"
    expect post_hire(2, "DEAR", "2027-03-02").text_at("field") == "hired_on"
    expect post_hire(12_345_678, "DEAR").text_at("field") == "number"
    _ = created(post_hire(2, "DEAR", "2027-03-01"))

    expect manager().get("/containers").int_at("items.size") == 2
    expect manager().get("/containers?lessor=BOLT").text_at("items.0.number") == "BOXU0000002"
    expect manager().get("/containers/BOXU0000003").status() == 404
  })
}

test "rent grows each day, and only managers see it" {
  with_server(() => {
    make_line()
    _ = created(post_hire(1, "DEAR", "2027-02-19"))
    expect manager().get("/containers/BOXU0000001/rent").body
      == `{"as_of":"2027-03-01","daily_rent":2.50,"days":10,"rent":25.00,"minimum_days_left":20}`
    pass_days(2)
    expect manager().get("/containers/BOXU0000001/rent").json_at("rent") == "30.00"
    expect make_clerk("ann", "EAST").get("/containers/BOXU0000001/rent").status() == 403
  })
}

test "a hire can be corrected, until the box is ordered back" {
  with_server(() => {
    make_line()
    make_empty(1, "CHEAP", "EAST")
    path = "/containers/BOXU0000001"
    expect manager().patch(path, `{"lease":"DEAR"}`).text_at("lessor") == "BOLT"
    expect manager().patch(path, `{"hired_on":"2027-01-30"}`).text_at("depot") == "EAST"
    expect manager().get("{path}/rent").json_at("rent") == "75.00"
    expect manager().patch(path, `{"hired_on":"2027-03-02"}`).text_at("field") == "hired_on"

    make_quota("BOLT", 1)
    _ = make_order(1)
    expect refusal(manager().patch(path, `{"lease":"CHEAP"}`)) == "409 ordered_back"
  })
}
