import keys
import server/scenarios
import ./scene { make_clerk, make_lessor, make_places, manager, post_lease, refusal, with_server }

with scenarios
with Keys, keys.KeyChecks = scene.keys_for_server()

test "a lease has a known lessor and sensible terms, and only managers see them" {
  with_server(() => {
    make_lessor("ACME")
    expect post_lease("L1", "ACME", 1.25, 30).body
      == `{"code":"L1","lessor":"ACME","box_type":"dry_20","daily_rent":1.25,"minimum_days":30}`
    expect refusal(post_lease("L1", "ACME", 2.00)) == "409 code_taken"
    expect post_lease("L2", "NOBODY", 1.25).text_at("field") == "lessor"
    expect post_lease("L2", "ACME", -0.01).text_at("field") == "daily_rent"
    expect post_lease("L2", "ACME", 1.25, -1).text_at("field") == "minimum_days"
    expect post_lease("L2", "ACME", 1.25, box_type: "crate").text_at("field") == "box_type"
    expect manager().get("/leases").int_at("items.size") == 1

    make_places()
    expect make_clerk("ann", "EAST").get("/leases").status() == 403
  })
}
