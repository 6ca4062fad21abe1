#!/usr/bin/env python3
"""Runs the built program on the large fleet with a third of its boxes expected. The plan has to stay
about as fast, and ordering it mustn't leave a depot short on any day."""
from harness import BOXES, FLEET, PLANS_ALLOWED, call, in_days, order_all, server, sql, time_plan

# A third of the boxes are laden, and the bookings are due over twelve weeks. Postgres plans each
# statement for no expected boxes, until the script has it look again.
LADEN = """
alter table container disable trigger user, set (autovacuum_enabled = false);
update container set is_laden = true where id / 15 % 3 = 0;
alter table container enable trigger user;
update booking set due_on = due_on + floor(random() * 84)::int;
vacuum analyze container, booking;
"""

EXPECTED = f"""
update container set expected_at = depot, ready_on = date '{in_days(1)}' + (id / 45 % 70)::int
where is_laden"""

LATE = "update container set ready_on = ready_on - 100 where expected_at is not null"

with server():
    sql(FLEET)
    limit = PLANS_ALLOWED * time_plan("with every box empty")[1]
    sql(LADEN)
    before = call("GET", "/plan")

    sql(EXPECTED)
    assert time_plan("with stale statistics")[1] < limit
    sql("analyze container")
    plan, seconds = time_plan("with fresh statistics")
    assert seconds < limit
    assert plan["saving"] > before["saving"]
    wary = call("GET", "/plan?count_expected=false")
    assert wary == before or wary["date"] != before["date"]

    order_all(plan)

    sql(LATE)
    plan, seconds = time_plan("with all of them late")
    assert seconds < limit
    assert sum(len(port["late"]) for port in plan["ports"]) >= BOXES // 3
