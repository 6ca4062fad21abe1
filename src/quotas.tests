import keys
import server/scenarios
import ./scene { make_line, manager, put_quota, with_server }

with scenarios
with Keys, keys.KeyChecks = scene.keys_for_server()

test "a lessor has one quota for each port and month, and the latest one counts" {
  with_server(() => {
    make_line()
    expect put_quota("ACME", 5, 40.00).status() == 200
    expect put_quota("ACME", 3, 45.00).status() == 200
    expect put_quota("ACME", 9, month: "2027-04").status() == 200
    expect manager().get("/quotas/2027-03").json_at("items")
      == `[{"id":1,"month":"2027-03","port":"NLRTM","lessor":"ACME","boxes":3,"return_fee":45.00}]`

    expect put_quota("ACME", -1).status() == 400 and put_quota("ACME", 1, -1.00).status() == 400
    expect put_quota("NOBODY", 1).status() == 404
    expect put_quota("ACME", 1, port: "BEANR").status() == 404
    expect put_quota("ACME", 1, month: "2027-13").status() == 404
  })
}
