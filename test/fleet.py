#!/usr/bin/env python3
"""Runs the built program on a large fleet: plans it, orders the plan while clerks are at work, and
checks what the database then holds."""
import time
from concurrent.futures import ThreadPoolExecutor

from harness import FLEET, MONTH, PORTS, call, orders_for, proposed, server, sql

# Each of these counts the rows that break a rule.
BREACHES = {
    "over quota": """
        select count(*) from quota
        where boxes < (select count(*) from hand_back where quota_id = quota.id)""",
    "within the minimum": """
        select count(*) from hand_back join container on container.id = container_id
          join lease on lease.code = lease where ordered_on < hired_on + minimum_days""",
    "short for bookings": """
        select count(*) from (
          select container.depot, box_type, count(hand_back.id) as going,
            count(*) filter (where hand_back.id is null and repair_cost is null) as staying
          from container join lease on lease.code = lease
            left join hand_back on container.id = container_id group by 1, 2) stock
        join (select depot, box_type, sum(boxes) as booked from booking group by 1, 2) demand
          using (depot, box_type)
        where going > 0 and staying < booked""",
}


def timed(what, method, path, body=None):
    began = time.monotonic()
    reply = call(method, path, body)
    print(f"{what}: {time.monotonic() - began:.2f} s", flush=True)
    return reply


def pass_through(serial):
    """Hires a box, and has it arrive laden at the hub and leave again."""
    number = f"NEWU{serial:07}"
    call("POST", "/containers", {"number": number, "lease": "C0", "hired_on": f"{MONTH}-01"})
    call("POST", f"/depots/P0-0/containers/{number}/arrived", {"is_laden": True})
    call("POST", f"/depots/P0-0/containers/{number}/left")


def check_fleet():
    sql(FLEET)
    timed("the hub's stock", "GET", "/ports/P0/stock")
    timed("a page of containers", "GET", "/containers?lessor=L3&place=depot")
    plan = timed("the fleet's plan", "GET", "/plan")
    numbers = proposed(plan)
    print(f"it proposes {len(numbers)} boxes")
    assert len(plan["ports"]) == PORTS and len(numbers) > 10_000

    with ThreadPoolExecutor(4) as clerks:
        work = clerks.map(pass_through, range(300))
        placed = []
        for order in orders_for(numbers):
            placed += timed("an order of the largest size", "POST", "/returns", order)["returns"]
        list(work)

    assert sorted(each["number"] for each in placed) == sorted(numbers)
    for rule, query in BREACHES.items():
        assert sql(query) == "0", rule

    hub = next(each for each in placed if each["depot"] == "P0-0")
    path = f"/depots/P0-0/returns/{hub['id']}/accepted"
    timed("an acceptance", "POST", path, {"accepted_on": hub["ordered_on"]})
    assert timed("the plan afterward", "GET", "/plan")["saving"] == 0


with server():
    check_fleet()
