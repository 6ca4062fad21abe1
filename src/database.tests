// The routes refuse these writes first. The database has to refuse them too, whoever sends them.
import keys
import sql
import server/scenarios
import server/test_db
import ./database
import ./main as server
import ./scene {
  cancel_order, damage, make_away, make_empty, make_expected, make_line, make_order, make_quota,
  manager, pass_days, post_acceptance, set_scene, with_server,
}

with scenarios
with Keys, keys.KeyChecks = scene.keys_for_server()

// Box 1 has been accepted, and box 2 is ordered back, which fills ACME's quota. Box 3 is free, and
// box 4 is BOLT's, which has quota left but was hired yesterday.
fn make_returns() {
  set_scene("2027-03-01", empties: 3, quota: 2)
  make_quota("BOLT", 9)
  make_empty(4, "DEAR", "EAST", "2027-02-28")
  expect post_acceptance(manager(), "EAST", make_order(1), "2027-03-01").status() == 200
  _ = make_order(2)
}

fn expect_refused(rule: Str, statement: Sql) {
  with db.Pool = db.new_pool(), db.Db = test_db.of_scene() {
    _ = db.transaction(tx => tx.execute(db.unchecked(statement))) catch e {
      expect "{e.detail()}".contains(rule)
      return
    }
  }

  panic("the database allowed a write that breaks {rule}")
}

fn order_of(container_id: Int, quota_id: Int) -> Sql {
  "insert into hand_back values (9, {container_id}, 'EAST', {quota_id}, '2027-03-01', 'ordered')"
}

test "the database refuses a write that breaks a rule" {
  with_server(() => {
    make_returns()
    expect_refused("quota allows", order_of(3, 1))
    expect_refused("return_follows_minimum", order_of(4, 2))
    expect_refused("admin_has_no_stored_token", "update account set token_hash = 'x' where id = 1")
    expect_refused("handed_back_once", order_of(2, 2))
    expect_refused("ordered_box_waits_empty", "update container set depot = 'WEST' where id = 2")
    expect_refused("in_one_place", "update container set returned_on = '2027-03-01' where id = 3")
    expect_refused("acceptance_stops_rent", "update hand_back set status = 'accepted' where id = 2")
    expect_refused(
      "returned_hire_is_final",
      "update container set returned_on = '2027-03-09' where id = 1",
    )
    expect_refused(
      "container_on_hire_once",
      "update container set number = 'BOXU0000003' where id = 4",
    )
  })
}

test "the database refuses an expected box that's a sound empty, elsewhere, returned or has no day" {
  with_server(() => {
    make_line()
    make_away([1])
    make_expected("EAST", [1], "2027-03-09")
    rule = "expected_box_is_coming"
    expect_refused(rule, "update container set depot = 'EAST', is_laden = false")
    expect_refused(rule, "update container set depot = 'WEST', is_laden = true")
    expect_refused(rule, "update container set returned_on = '2027-03-01'")
    expect_refused("expected_box_has_a_day", "update container set ready_on = null")

    make_empty(2, "CHEAP", "EAST")
    damage(2, 200.00)
    make_expected("EAST", [2], "2027-03-09")
    expect_refused(rule, "update container set repair_cost = null where id = 2")
    expect_refused(rule, "update container set depot = 'WEST' where id = 2")
  })
}

fn filing_of(id: Int, month: Str, port: Str, lessor: Str) -> Sql {
  """
    update hand_back set quota_id = (
      select id from quota where month = {month} and port = {port} and lessor = {lessor})
    where id = {id}
    """
}

// Accepts a return on that day, and leaves it under the quota that it was ordered in.
fn acceptance_of(id: Int, day: Str) -> Sql {
  """
    with taken as (
      update container set depot = null, is_laden = null, returned_on = {day}::text::date
      where id = (select container_id from hand_back where id = {id}))
    update hand_back set status = 'accepted' where id = {id}
    """
}

test "the database refuses a return that's under another lessor's, port's or month's quota" {
  with_server(() => {
    make_returns()
    make_quota("ACME", 9, port: "DEHAM")
    make_quota("ACME", 9, month: "2027-04")

    // Each of these quotas has room, so counting the returns under it would find nothing wrong.
    rule = "return_is_under_its_quota"
    expect_refused(rule, order_of(3, 2))
    expect_refused(rule, filing_of(2, "2027-03", "NLRTM", "BOLT"))
    expect_refused(rule, filing_of(2, "2027-03", "DEHAM", "ACME"))
    expect_refused(rule, filing_of(2, "2027-04", "NLRTM", "ACME"))
    expect_refused(rule, acceptance_of(2, "2027-04-01"))

    // Nor can what a return was filed by change under it.
    expect_refused(rule, "update container set lease = 'DEAR' where id = 2")
    expect_refused(rule, "update depot set port = 'DEHAM' where code = 'EAST'")
    expect_refused(rule, "update quota set month = '2027-05' where id = 1")
  })
}

test "a canceled order doesn't tie its box to a lessor" {
  with_server(() => {
    make_returns()
    cancel_order(2)
    expect manager().patch("/containers/BOXU0000002", `{"lease":"DEAR"}`).status() == 200
    expect post_acceptance(manager(), "EAST", make_order(2), "2027-03-01").status() == 200
  })
}

test "the database refuses to backdate an acceptance, or to rewrite a closed return or a lease" {
  with_server(() => {
    make_returns()
    pass_days(1)
    cancel_order(2)
    id = make_order(2)

    // The minimum period is checked on the day of the order, so no box may go before that.
    expect_refused("acceptance_follows_order", acceptance_of(id, "2027-03-01"))
    rule = "closed_return_is_only_accepted"
    expect_refused(rule, "update hand_back set depot = 'WEST' where id = 1")
    expect_refused(rule, "update hand_back set depot = 'WEST' where id = 2")
    expect_refused("lease_is_final", "update lease set daily_rent = 9 where code = 'CHEAP'")
  })
}

test "the database only lets a canceled order be accepted, if it's the latest and within the rules" {
  with_server(() => {
    make_returns()
    cancel_order(2)
    cancel_order(make_order(2))
    make_quota("ACME", 1, month: "2027-02")

    rule = "closed_return_is_only_accepted"
    expect_refused(rule, acceptance_of(2, "2027-03-01"))
    expect_refused(rule, "update hand_back set status = 'ordered' where id = 3")
    expect_refused(rule, """
      with taken as (
        update container set depot = null, is_laden = null, returned_on = '2027-02-28' where id = 2)
      update hand_back set status = 'accepted', ordered_on = '2027-02-28',
        quota_id = (select id from quota where month = '2027-02')
      where id = 3
      """)

    make_quota("ACME", 1)
    expect_refused("quota allows", acceptance_of(3, "2027-03-01"))
    make_quota("ACME", 2)
    expect manager().patch("/containers/BOXU0000002", `{"hired_on":"2027-02-28"}`).status() == 200
    expect_refused("return_follows_minimum", acceptance_of(3, "2027-03-01"))
  })
}

test "an upgrade ends a token that was stored for the first account, and no other" {
  inserts: List<Sql> = [
    "update account set token_hash = 'first' where id = 1",
    "insert into account (name, role, token_hash) values ('deputy', 'manager', 'second')",
  ]

  // The server runs the rest of the migrations, from admin_has_no_stored_token on.
  test_db.run(server.main, database.Migrations.steps[..26], inserts: inserts, () => {
    expect test_db.rows("select name from account where token_hash is not null")
      == [[some("deputy")]]
  })
}
