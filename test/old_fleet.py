#!/usr/bin/env python3
"""Runs the built program on the large fleet once it has three years behind it. Neither that history
nor this month's open orders may make any route slow.

The yardstick is how long the whole fleet's plan took on the first day, on this machine. A request
about the whole fleet may take a few times that, and any other has to take less."""
import collections
import pathlib
import re
import statistics
import time

from harness import FLEET, MONTH, PLANS_ALLOWED, call, in_days, orders_for, proposed, server, sql

LARGEST_LIST = "POST /depots/P0-0/expected"
WHOLE_FLEET = {"GET /plan", "POST /returns", LARGEST_LIST}

# Each old quota has three accepted returns, and a booking that was filled that month. These
# rows keep the database's rules, whose checks are off only because they'd take a minute.
#
# Postgres last looked at the returns when none was open, and won't look again until a tenth of them
# have changed. So it plans each statement for no open orders, until the script has it look again.
HISTORY = f"""
insert into quota (month, port, lessor, boxes, return_fee)
  select to_char(date '{MONTH}-01' - n * interval '1 month', 'YYYY-MM'), port.code, lessor.code, 10, 50
  from generate_series(36, 1, -1) n, port, lessor;
create temp table past as
  select nextval('container_id_seq') as id, quota.id as quota_id, port || '-0' as depot,
    'C' || substr(lessor, 2) as lease, (month || '-15')::date as day
  from quota, generate_series(1, 3) where month < '{MONTH}';
alter table container disable trigger user;
alter table hand_back disable trigger user, set (autovacuum_enabled = false);
insert into container (id, number, lease, hired_on, returned_on)
  select id, 'OLDU' || lpad(id::text, 7, '0'), lease, day - 1000, day from past;
insert into hand_back (container_id, depot, quota_id, ordered_on, status)
  select id, depot, quota_id, day, 'accepted' from past;
insert into booking (code, depot, box_type, boxes, collected, due_on, status)
  select 'OLD-' || min(id), depot, 'dry_20', count(*), count(*), day, 'confirmed'
  from past group by quota_id, depot, day;
insert into movement (container_id, depot, event, recorded_by) select id, depot, 'accepted', 1 from past;
alter table container enable trigger user;
alter table hand_back enable trigger user;
analyze container, hand_back, quota, booking, movement;
"""

# Every box that's ordered back is wrecked, and the quotas have room again. Half of the other boxes
# that have a minimum end it tomorrow, so the plan has as much to warn of and hint at as it could.
SECOND_THOUGHTS = f"""
update quota set boxes = 2 * boxes where month = '{MONTH}';
alter table container disable trigger user;
update container set repair_cost = 5000
  where id in (select container_id from hand_back where status = 'ordered');
update container set hired_on = (now() at time zone 'UTC')::date + 1 - minimum_days
  from lease
  where lease.code = lease and minimum_days > 0 and id % 2 = 0 and place = 'depot'
    and repair_cost is null;
alter table container enable trigger user;
"""

# The seconds that requests took, by their route and their case. A route has its query, if it had one.
timings = collections.defaultdict(list)


def send(route, body=None, case="", **values):
    """Name a `case` to have its times judged apart from the route's usual ones."""
    method, pattern = route.split()
    path = re.sub(r":(\w+)", lambda name: str(values[name[1]]), pattern)
    began = time.monotonic()
    reply = call(method, path, body)
    timings[route, case].append(time.monotonic() - began)
    return reply


def all_routes():
    source = "".join(file.read_text() for file in pathlib.Path(__file__).parents[1].glob("src/*.stet"))
    return set(re.findall(r'"((?:GET|POST|PUT|PATCH|DELETE) /[^"]*)"', source))


def order_the_plan():
    numbers = proposed(call("GET", "/plan"))
    assert len(numbers) > 10_000
    for order in orders_for(numbers):
        send("POST /returns", order)


def use_the_other_routes(serial):
    """Does a day's work at the hub, which has the most boxes and the most open orders."""
    code, day = f"NEW{serial}", f"{MONTH}-01"
    at = {"port": "P0", "depot": "P0-0", "number": f"NEWU{serial:07}", "code": code, "month": MONTH}
    account = send("POST /accounts", {"name": code, "role": "manager"})
    send("POST /accounts/:id/token", id=account["id"])
    send("POST /ports", {"code": code, "name": code})
    send("POST /depots", {"code": code, "port": "P0", "name": code})
    send("POST /lessors", {"code": code, "name": code})
    terms = {"box_type": "dry_20", "daily_rent": 1, "minimum_days": 0}
    send("POST /leases", {"code": code, "lessor": "L0", **terms})
    offer = {"boxes": 501 + serial, "return_fee": 50}
    send("PUT /quotas/:month/:port/:lessor", offer, lessor="L0", **at)
    send("POST /containers", {"number": at["number"], "lease": "C0", "hired_on": day})
    send("PATCH /containers/:number", {"lease": code}, **at)
    send("POST /bookings", {"code": code, "depot": "P0-0", "box_type": "dry_20", "boxes": 2, "due_on": day})
    send("PATCH /bookings/:code", {"boxes": 1}, **at)
    send("POST /depots/:depot/expected", {"containers": [at["number"]], "ready_on": in_days(7)}, **at)
    send("POST /depots/:depot/expected/:number/cancel", **at)
    for event, body in [
        ("arrived", {"is_laden": True}),
        ("emptied", None),
        ("damaged", {"repair_cost": 5}),
        ("repaired", None),
        ("collected", {"booking": code}),
        ("arrived", {"is_laden": True}),
        ("left", None),
    ]:
        send(f"POST /depots/:depot/containers/:number/{event}", body, **at)

    first, second, third = send("GET /returns?depot=P0-0&status=ordered")["items"][:3]
    accept, acceptance = "POST /depots/:depot/returns/:id/accepted", {"accepted_on": first["ordered_on"]}
    send(accept, acceptance, id=first["id"], **at)
    for order in second, third:
        send("POST /returns/:id/cancel", id=order["id"])
    send(accept, acceptance, case="of a canceled order", id=third["id"], **at)

    old = sql(f"select number from container where returned_on < '{day}' order by id offset {serial} limit 1")
    ended = send("GET /containers/:number", number=old)["id"]
    send("POST /containers", {"number": old, "lease": "C0", "hired_on": day})
    assert send("GET /containers/:number/rent?hire=:id", number=old, id=ended)["days"] == 1000
    assert len(send("GET /containers/:number/movements?hire=:id", number=old, id=ended)["items"]) == 1

    for route in all_routes():
        if route.startswith("GET"):
            send(route, **at)
    for query in [
        "/plan?port=P0",
        "/containers?depot=P0-0&limit=200",
        "/containers?expected_at=P0-0&limit=200",
        "/containers?lessor=L3&place=away",
        "/containers?place=returned&limit=200",
        "/bookings?depot=P0-0&status=tentative",
        "/returns?status=ordered&limit=200",
        "/returns?status=canceled",
    ]:
        send(f"GET {query}")


def plan_with_second_thoughts():
    sql(SECOND_THOUGHTS)
    for _ in range(3):
        plan = send("GET /plan")

    concerns = [warning["concern"] for port in plan["ports"] for warning in port["warnings"]]
    later = sum(len(port["free_later"]) for port in plan["ports"])
    print(f"{concerns.count('loses_money')} orders lose money, and {later} boxes are free later")
    assert len(concerns) == int(sql("select count(*) from hand_back where status = 'ordered'"))
    assert concerns.count("loses_money") > 10_000
    assert later == 0 if plan["date"] == plan["quotas_end_on"] else later > 1_000


def expect_the_largest_list():
    """It has as many boxes as fit in a body. They're away, so the hub can expect them."""
    numbers = sql("""
        insert into container (number, lease, hired_on)
        select 'FARU' || lpad(n::text, 7, '0'), 'C' || n % 300, current_date - 9
        from generate_series(1, 4360) n returning number""").split()
    for days in range(1, 4):
        reply = send(LARGEST_LIST, {"containers": numbers, "ready_on": in_days(days)})
        assert [box["number"] for box in reply["containers"]] == numbers


def check_timings(when, first_day):
    """Goes by the median, since any one request may be held up by the machine's other work."""
    slow = []
    for (route, case), seconds in sorted(timings.items()):
        name, took = f"{route} {case}".strip(), statistics.median(seconds)
        limit = PLANS_ALLOWED * first_day if route in WHOLE_FLEET else first_day
        if took > limit / 10:
            print(f"{when}: {name} took {took:.2f} s, of {limit:.2f} s", flush=True)
        if took > limit:
            slow.append(name)

    assert not slow, f"too slow {when}: {slow}"
    timings.clear()


with server():
    sql(FLEET)
    for _ in range(3):
        send("GET /plan")
    first_day = statistics.median(timings.pop(("GET /plan", "")))

    sql(HISTORY)
    order_the_plan()
    for serial in range(3):
        use_the_other_routes(serial)
    timed = {route.split("?")[0] for route, _ in timings}
    assert all_routes() == timed, "a route isn't timed"
    check_timings("with stale statistics", first_day)

    sql("analyze hand_back")
    for serial in range(3, 6):
        use_the_other_routes(serial)
    check_timings("with fresh statistics", first_day)

    plan_with_second_thoughts()
    check_timings("with losing orders and boxes that are free later", first_day)

    expect_the_largest_list()
    check_timings("with the largest list of expected boxes", first_day)
