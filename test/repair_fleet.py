#!/usr/bin/env python3
"""Runs the built program on the large fleet with a third of its boxes waiting for cheap repairs, so
that each is weighed against the sound boxes that it frees. Ordering the plan mustn't leave a depot
short on any day."""
from harness import FLEET, PLANS_ALLOWED, call, in_days, order_all, server, sql, time_plan

# The repairs are done over a year, and each depot has a booking for most of each day's. So nearly
# every day is one of its lows, which is the most work for the search.
REPAIRS = f"""
alter table container disable trigger user;
update container set repair_cost = round(random()::numeric * 30, 2) where id / 15 % 3 = 0;
update container set expected_at = depot, ready_on = date '{in_days(1)}' + floor(random() * 364)::int
  where repair_cost is not null;
alter table container enable trigger user;
update booking set boxes = boxes * 2 / 3;
insert into booking (code, depot, box_type, boxes, due_on, status)
  select 'R' || min(id), depot, box_type, count(*) - 1, ready_on, 'confirmed'
  from container join lease on lease.code = lease where ready_on is not null
  group by depot, box_type, ready_on having count(*) > 1;
vacuum analyze container, booking;
"""

# The hub can expect these, since they're damaged empties there. They're as many as fit in a body.
LARGEST_LIST = """
insert into container (number, lease, hired_on, depot, is_laden, repair_cost)
select 'DENU' || lpad(n::text, 7, '0'), 'C' || n % 300, current_date - 999, 'P0-0', false, 9
from generate_series(1, 4360) n returning number"""

with server():
    sql(FLEET)
    limit = PLANS_ALLOWED * time_plan("with no repair expected")[1]
    sql(REPAIRS)
    numbers = sql(LARGEST_LIST).split()
    call("POST", "/depots/P0-0/expected", {"containers": numbers, "ready_on": in_days(365)})

    plan, seconds = time_plan("with a year of repairs")
    assert seconds < limit
    assert plan["saving"] > call("GET", "/plan?count_expected=false")["saving"]
    assert sum(box["repair_cost"] > 0 for port in plan["ports"] for box in port["returns"]) > 1_000
    order_all(plan)
