#!/usr/bin/env python3
"""Runs the built program on a large fleet: plans it, orders the plan while clerks are at work, and
checks what the database then holds."""
import datetime
import json
import os
import subprocess
import time
import urllib.error
import urllib.request
from concurrent.futures import ThreadPoolExecutor

TOKEN = "a token for this script only"
BOXES = 100_000  # A fifth are in the hub, P0, and the rest are spread over the other ports.
PORTS = 200
MONTH = datetime.datetime.now(datetime.timezone.utc).strftime("%Y-%m")

FLEET = f"""
select setseed(0.5);
insert into port select 'P' || n, 'Port' from generate_series(0, {PORTS - 1}) n;
insert into depot select code || '-' || n, code, 'Depot' from port, generate_series(0, 2) n;
insert into lessor select 'L' || n, 'Lessor' from generate_series(0, 9) n;
insert into lease
  select 'C' || n, 'L' || n % 10, (array['dry_20', 'dry_40', 'reefer_40'])[1 + n % 3],
    0.5 + n / 100.0, n % 7 * 100
  from generate_series(0, 299) n;
insert into quota (month, port, lessor, boxes, return_fee)
  select '{MONTH}', port.code, lessor.code, case when port.code = 'P0' then 500 else 10 end, 50
  from port, lessor;
insert into booking (code, depot, box_type, boxes, due_on, status)
  select code || '-' || n, code, (array['dry_20', 'dry_40', 'reefer_40'])[1 + n % 3],
    case when port = 'P0' then 165 else 3 end, current_date, 'confirmed'
  from depot, generate_series(0, 29) n;
insert into container (number, lease, hired_on, depot, is_laden, repair_cost)
  select 'BOXU' || lpad(n::text, 7, '0'), 'C' || floor(random() * 300), current_date - 2 - n % 997,
    'P' || case when n % 5 = 0 then 0 else 1 + floor(random() * {PORTS - 1}) end || '-' || n % 3,
    false, case when random() < 0.1 then round(random()::numeric * 300, 2) end
  from generate_series(1, {BOXES}) n;
analyze container, booking, quota, lease, depot;
"""

# Each of these counts the rows that break a rule.
BREACHES = {
    "over quota": """
        select count(*) from quota
        where boxes < (select count(*) from hand_back where quota_id = quota.id)""",
    "within the minimum": """
        select count(*) from hand_back join container on container.id = container_id
          join lease on lease.code = lease where ordered_on < hired_on + minimum_days""",
    "short for bookings": """
        select count(*) from (
          select container.depot, box_type, count(hand_back.id) as going,
            count(*) filter (where hand_back.id is null and repair_cost is null) as staying
          from container join lease on lease.code = lease
            left join hand_back on container.id = container_id group by 1, 2) stock
        join (select depot, box_type, sum(boxes) as booked from booking group by 1, 2) demand
          using (depot, box_type)
        where going > 0 and staying < booked""",
}


def sql(statements):
    command = ["psql", os.environ["DATABASE_URL"], "-qAt", "-v", "ON_ERROR_STOP=1"]
    return subprocess.run(command, input=statements, text=True, check=True, stdout=-1).stdout.strip()


def call(method, path, body=None):
    headers = {"Authorization": f"Bearer {TOKEN}", "Content-Type": "application/json"}
    data = None if body is None else json.dumps(body).encode()
    request = urllib.request.Request(os.environ["URL"] + path, data, headers, method=method)
    try:
        with urllib.request.urlopen(request, timeout=60) as reply:
            return json.load(reply)
    except urllib.error.HTTPError as refusal:
        raise AssertionError(f"{method} {path}: {refusal.code} {refusal.read()}") from None


def timed(what, method, path, body=None):
    began = time.monotonic()
    reply = call(method, path, body)
    print(f"{what}: {time.monotonic() - began:.2f} s", flush=True)
    return reply


def wait_until_up():
    for _ in range(300):
        try:
            return call("GET", "/ports")
        except urllib.error.URLError:
            time.sleep(0.1)
    raise AssertionError("the server didn't start")


def pass_through(serial):
    """Hires a box, and has it arrive laden at the hub and leave again."""
    number = f"NEWU{serial:07}"
    call("POST", "/containers", {"number": number, "lease": "C0", "hired_on": f"{MONTH}-01"})
    call("POST", f"/depots/P0-0/containers/{number}/arrived", {"is_laden": True})
    call("POST", f"/depots/P0-0/containers/{number}/left")


def check_fleet():
    sql(FLEET)
    timed("the hub's stock", "GET", "/ports/P0/stock")
    timed("a page of containers", "GET", "/containers?lessor=L3&place=depot")
    plan = timed("the fleet's plan", "GET", "/plan")
    numbers = [box["number"] for port in plan["ports"] for box in port["returns"]]
    print(f"it proposes {len(numbers)} boxes")
    assert len(plan["ports"]) == PORTS and len(numbers) > 10_000

    with ThreadPoolExecutor(4) as clerks:
        work = clerks.map(pass_through, range(300))
        placed = []
        for at in range(0, len(numbers), 4_000):
            order = {"containers": numbers[at : at + 4_000]}
            placed += timed("an order of the largest size", "POST", "/returns", order)["returns"]
        list(work)

    assert sorted(each["number"] for each in placed) == sorted(numbers)
    for rule, query in BREACHES.items():
        assert sql(query) == "0", rule

    hub = next(each for each in placed if each["depot"] == "P0-0")
    path = f"/depots/P0-0/returns/{hub['id']}/accepted"
    timed("an acceptance", "POST", path, {"accepted_on": hub["ordered_on"]})
    assert timed("the plan afterward", "GET", "/plan")["saving"] == 0


server = subprocess.Popen([os.environ["PROGRAM"]], env={**os.environ, "ADMIN_TOKEN": TOKEN})
try:
    wait_until_up()
    check_fleet()
finally:
    server.terminate()
    server.wait()
