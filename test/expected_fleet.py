#!/usr/bin/env python3
"""Runs the built program on the large fleet with a third of its boxes expected. The plan has to stay
about as fast, and ordering it mustn't leave a depot short on any day."""
import statistics
import time

from harness import BOXES, FLEET, call, in_days, server, sql

# The yardstick is the plan with every box empty, which proposes about as many. The margin is
# old_fleet.py's, since a busy machine can triple the time of the very same plan.
PLANS_ALLOWED = 6

# A third of the boxes are laden, and the bookings are due over twelve weeks. Postgres plans each
# statement for no expected boxes, until the script has it look again.
LADEN = """
alter table container disable trigger user, set (autovacuum_enabled = false);
update container set is_laden = true where id / 15 % 3 = 0;
alter table container enable trigger user;
update booking set due_on = due_on + floor(random() * 84)::int;
vacuum analyze container, booking;
"""

EXPECTED = f"""
update container set expected_at = depot, ready_on = date '{in_days(1)}' + (id / 45 % 70)::int
where is_laden"""

LATE = "update container set ready_on = ready_on - 100 where expected_at is not null"

# Counts the days on which a depot that's returning a type of box would have too few of it.
SHORT_DAYS = """
with typed as materialized (
  select container.*, box_type, hand_back.id is not null as is_going
  from container join lease on lease.code = lease left join hand_back on container.id = container_id),
change as (
  select depot, box_type, date '-infinity' as day, 1 as boxes from typed
    where not is_laden and not is_going and repair_cost is null
  union all select expected_at, box_type, ready_on, 1 from typed
    where expected_at is not null and repair_cost is null
  union all select depot, box_type, due_on, -boxes from booking)
select count(*) from (
  select depot, box_type, sum(boxes) over (partition by depot, box_type order by day) as in_stock
  from change) running
where in_stock < 0 and (depot, box_type) in (select depot, box_type from typed where is_going)
"""


def time_plan(when):
    seconds = []
    for _ in range(5):
        began = time.monotonic()
        plan = call("GET", "/plan")
        seconds.append(time.monotonic() - began)
    print(f"the plan {when}: {statistics.median(seconds):.2f} s", flush=True)
    return plan, statistics.median(seconds)


with server():
    sql(FLEET)
    limit = PLANS_ALLOWED * time_plan("with every box empty")[1]
    sql(LADEN)
    before = call("GET", "/plan")

    sql(EXPECTED)
    assert time_plan("with stale statistics")[1] < limit
    sql("analyze container")
    plan, seconds = time_plan("with fresh statistics")
    assert seconds < limit
    assert plan["saving"] > before["saving"]
    wary = call("GET", "/plan?count_expected=false")
    assert wary == before or wary["date"] != before["date"]

    numbers = [box["number"] for port in plan["ports"] for box in port["returns"]]
    for at in range(0, len(numbers), 4_000):
        call("POST", "/returns", {"containers": numbers[at : at + 4_000]})
    sql("analyze hand_back")
    assert sql(SHORT_DAYS) == "0"

    sql(LATE)
    plan, seconds = time_plan("with all of them late")
    assert seconds < limit
    assert sum(len(port["late"]) for port in plan["ports"]) >= BOXES // 3
