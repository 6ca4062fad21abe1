"""What the scripts share: a large fleet, and the built program to run on it."""
import contextlib
import datetime
import json
import os
import statistics
import subprocess
import time
import urllib.error
import urllib.request

TOKEN = "a token for this script only"
BOXES = 100_000  # A fifth are in the hub, P0, and the rest are spread over the other ports.
PORTS = 200
MONTH = datetime.datetime.now(datetime.timezone.utc).strftime("%Y-%m")

FLEET = f"""
select setseed(0.5);
insert into port select 'P' || n, 'Port' from generate_series(0, {PORTS - 1}) n;
insert into depot select code || '-' || n, code, 'Depot' from port, generate_series(0, 2) n;
insert into lessor select 'L' || n, 'Lessor' from generate_series(0, 9) n;
insert into lease
  select 'C' || n, 'L' || n % 10, (array['dry_20', 'dry_40', 'reefer_40'])[1 + n % 3],
    0.5 + n / 100.0, n % 7 * 100
  from generate_series(0, 299) n;
insert into quota (month, port, lessor, boxes, return_fee)
  select '{MONTH}', port.code, lessor.code, case when port.code = 'P0' then 500 else 10 end, 50
  from port, lessor;
insert into booking (code, depot, box_type, boxes, due_on, status)
  select code || '-' || n, code, (array['dry_20', 'dry_40', 'reefer_40'])[1 + n % 3],
    case when port = 'P0' then 165 else 3 end, current_date, 'confirmed'
  from depot, generate_series(0, 29) n;
insert into container (number, lease, hired_on, depot, is_laden, repair_cost)
  select 'BOXU' || lpad(n::text, 7, '0'), 'C' || floor(random() * 300), current_date - 2 - n % 997,
    'P' || case when n % 5 = 0 then 0 else 1 + floor(random() * {PORTS - 1}) end || '-' || n % 3,
    false, case when random() < 0.1 then round(random()::numeric * 300, 2) end
  from generate_series(1, {BOXES}) n;
analyze container, booking, quota, lease, depot;
"""

# A request about the whole fleet may take this many times as long as the plan does for FLEET as it
# stands. The margin is wide, since a busy machine can triple the time of the very same plan.
PLANS_ALLOWED = 6

ORDER_SIZE = 4_000  # About as many box numbers as fit in a body.

# Counts the days on which a depot that's returning a type of box would have too few of it.
SHORT_DAYS = """
with typed as materialized (
  select container.*, box_type, hand_back.id is not null as is_going
  from container join lease on lease.code = lease left join hand_back on container.id = container_id),
change as (
  select depot, box_type, date '-infinity' as day, 1 as boxes from typed
    where not is_laden and not is_going and repair_cost is null
  union all select expected_at, box_type, ready_on, 1 from typed
    where expected_at is not null and (repair_cost is null or not is_laden and not is_going)
  union all select depot, box_type, due_on, -boxes from booking)
select count(*) from (
  select depot, box_type, sum(boxes) over (partition by depot, box_type order by day) as in_stock
  from change) running
where in_stock < 0 and (depot, box_type) in (select depot, box_type from typed where is_going)
"""


def in_days(days):
    return str(datetime.datetime.now(datetime.timezone.utc).date() + datetime.timedelta(days))


def sql(statements):
    command = ["psql", os.environ["DATABASE_URL"], "-qAt", "-v", "ON_ERROR_STOP=1"]
    return subprocess.run(command, input=statements, text=True, check=True, stdout=-1).stdout.strip()


def call(method, path, body=None):
    headers = {"Authorization": f"Bearer {TOKEN}", "Content-Type": "application/json"}
    data = None if body is None else json.dumps(body).encode()
    request = urllib.request.Request(os.environ["URL"] + path, data, headers, method=method)
    try:
        with urllib.request.urlopen(request, timeout=60) as reply:
            return json.load(reply)
    except urllib.error.HTTPError as refusal:
        raise AssertionError(f"{method} {path}: {refusal.code} {refusal.read()}") from None


def wait_until_up():
    for _ in range(300):
        try:
            return call("GET", "/ports")
        except urllib.error.URLError:
            time.sleep(0.1)
    raise AssertionError("the server didn't start")


@contextlib.contextmanager
def server():
    program = subprocess.Popen([os.environ["PROGRAM"]], env={**os.environ, "ADMIN_TOKEN": TOKEN})
    try:
        wait_until_up()
        yield
    finally:
        program.terminate()
        program.wait()


def time_plan(when):
    seconds = []
    for _ in range(5):
        began = time.monotonic()
        plan = call("GET", "/plan")
        seconds.append(time.monotonic() - began)
    print(f"the plan {when}: {statistics.median(seconds):.2f} s", flush=True)
    return plan, statistics.median(seconds)


def proposed(plan):
    return [box["number"] for port in plan["ports"] for box in port["returns"]]


def orders_for(numbers):
    """Returns the bodies of the requests that order all of those boxes."""
    return [{"containers": numbers[at : at + ORDER_SIZE]} for at in range(0, len(numbers), ORDER_SIZE)]


def order_all(plan):
    """Orders the whole plan, and checks that it leaves no depot short."""
    for order in orders_for(proposed(plan)):
        call("POST", "/returns", order)
    sql("analyze hand_back")
    assert sql(SHORT_DAYS) == "0"
