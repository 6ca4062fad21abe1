// The routes refuse these writes first. The database has to refuse them too, whoever sends them.
import keys
import sql
import server/scenarios
import server/test_db
import ./scene {
  make_empty, make_line, make_order, make_quota, manager, post_acceptance, with_server,
}

with scenarios
with Keys, keys.KeyChecks = scene.keys_for_server()

// Box 1 has been accepted, and box 2 is ordered back, which fills ACME's quota. Box 3 is free, and
// box 4 is BOLT's, which has quota left but was hired yesterday.
fn make_returns() {
  make_line()
  make_quota("ACME", 2)
  make_quota("BOLT", 9)
  for serial in 1..=3 { make_empty(serial, "CHEAP", "EAST") }
  make_empty(4, "DEAR", "EAST", "2027-02-28")
  expect post_acceptance(manager(), "EAST", make_order(1), "2027-03-01").status() == 200
  _ = make_order(2)
}

fn expect_refused(rule: Str, statement: Sql) {
  with db.Pool = db.new_pool(), db.Db = test_db.of_scene() {
    _ = db.transaction(tx => tx.execute(db.unchecked(statement))) catch e {
      expect "{e.detail()}".contains(rule)
      return
    }
  }

  panic("the database allowed a write that breaks {rule}")
}

fn order_of(container_id: Int, quota_id: Int) -> Sql {
  "insert into hand_back values (9, {container_id}, 'EAST', {quota_id}, '2027-03-01', 'ordered')"
}

test "the database refuses a write that breaks a rule" {
  with_server(() => {
    make_returns()
    expect_refused("quota allows", order_of(3, 1))
    expect_refused("return_follows_minimum", order_of(4, 2))
    expect_refused("handed_back_once", order_of(2, 2))
    expect_refused("ordered_box_waits_empty", "update container set depot = 'WEST' where id = 2")
    expect_refused("in_one_place", "update container set returned_on = '2027-03-01' where id = 3")
    expect_refused("acceptance_stops_rent", "update hand_back set status = 'accepted' where id = 2")
    expect_refused(
      "returned_hire_is_final",
      "update container set returned_on = '2027-03-09' where id = 1",
    )
    expect_refused(
      "container_on_hire_once",
      "update container set number = 'BOXU0000003' where id = 4",
    )
  })
}
