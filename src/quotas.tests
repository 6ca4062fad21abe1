import keys
import server/scenarios
import ./scene {
  cancel_order, make_line, make_order, make_quota, manager, pass_days, post_acceptance, put_quota,
  set_scene, with_server,
}

with scenarios
with Keys, keys.KeyChecks = scene.keys_for_server()

test "a lessor has one quota for each port and month, and the latest one counts" {
  with_server(() => {
    make_line()
    expect put_quota("ACME", 5, 40.00).status() == 200
    expect put_quota("ACME", 3, 45.00).status() == 200
    expect put_quota("ACME", 9, month: "2027-04").status() == 200
    expect manager().get("/quotas/2027-03").json_at("items")
      == `[{"id":1,"month":"2027-03","port":"NLRTM","lessor":"ACME","boxes":3,"return_fee":45.00}]`

    expect put_quota("ACME", -1).status() == 400 and put_quota("ACME", 1, -1.00).status() == 400
    expect put_quota("NOBODY", 1).status() == 404
    expect put_quota("ACME", 1, port: "BEANR").status() == 404
    expect put_quota("ACME", 1, month: "2027-13").status() == 404
  })
}

// It's 1 April, and ACME has no quota yet. Its returns 1 and 2 are open from March, and box 3 is
// free.
fn carry_two_orders_into_april() {
  set_scene("2027-03-01", empties: 3, quota: 2)
  for serial in 1..=2 { _ = make_order(serial) }
  pass_days(31)
}

fn put_april(boxes: Int) -> Int { put_quota("ACME", boxes, month: "2027-04").status() }

test "a quota can't be lowered past the places that an earlier month's open orders hold" {
  with_server(() => {
    carry_two_orders_into_april()
    expect put_april(5) == 200
    april_order = make_order(3)
    expect put_april(2) == 409
    expect put_april(3) == 200

    // A canceled order gives its place up, and one that's accepted in April keeps it.
    cancel_order(april_order)
    expect post_acceptance(manager(), "EAST", 1, "2027-04-01").status() == 200
    expect put_april(1) == 409
    expect put_april(2) == 200

    // An open order holds a place in March too, since it may yet be accepted as of then.
    expect put_quota("ACME", 0).status() == 409
    expect put_quota("ACME", 1).status() == 200
    expect post_acceptance(manager(), "EAST", 2, "2027-03-31").status() == 200
    expect put_april(1) == 200
  })
}

test "a quota that's too small for the open orders can be entered and raised, but not lowered" {
  with_server(() => {
    carry_two_orders_into_april()
    expect put_april(0) == 200 and put_april(1) == 200
    expect put_quota("ACME", 1, 15.00, month: "2027-04").json_at("return_fee") == "15.00"
    expect put_april(0) == 409
  })
}

test "open orders hold no place at another port, with another lessor or in a month to come" {
  with_server(() => {
    carry_two_orders_into_april()
    make_quota("ACME", 2, month: "2027-04")
    for boxes in [2, 0] {
      make_quota("ACME", boxes, port: "DEHAM", month: "2027-04")
      make_quota("BOLT", boxes, month: "2027-04")
      make_quota("ACME", boxes, month: "2027-05")
    }
  })
}
