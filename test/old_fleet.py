#!/usr/bin/env python3
"""Runs the built program on the large fleet once it has three years behind it. Neither that history
nor this month's open orders may make it much slower than it was on its first day."""
import time

from harness import FLEET, MONTH, call, server, sql

# Each old quota has three accepted returns. These rows keep the database's rules, whose checks are
# off only because they'd take a minute.
#
# Postgres last looked at the returns when none was open, and won't look again until a tenth of them
# have changed. So it plans each statement for no open orders, and the script keeps it that way.
HISTORY = f"""
insert into quota (month, port, lessor, boxes, return_fee)
  select to_char(date '{MONTH}-01' - n * interval '1 month', 'YYYY-MM'), port.code, lessor.code, 10, 50
  from generate_series(36, 1, -1) n, port, lessor;
create temp table past as
  select nextval('container_id_seq') as id, quota.id as quota_id, port || '-0' as depot,
    'C' || substr(lessor, 2) as lease, (month || '-15')::date as day
  from quota, generate_series(1, 3) where month < '{MONTH}';
alter table container disable trigger user;
alter table hand_back disable trigger user, set (autovacuum_enabled = false);
insert into container (id, number, lease, hired_on, returned_on)
  select id, 'OLDU' || lpad(id::text, 7, '0'), lease, day - 1000, day from past;
insert into hand_back (container_id, depot, quota_id, ordered_on, status)
  select id, depot, quota_id, day, 'accepted' from past;
alter table container enable trigger user;
alter table hand_back enable trigger user;
analyze container, hand_back, quota;
"""


def seconds_for(method, path, body=None):
    began = time.monotonic()
    call(method, path, body)
    return time.monotonic() - began


with server():
    sql(FLEET)
    first_day = min(seconds_for("GET", "/plan") for _ in range(3))
    sql(HISTORY)

    numbers = [box["number"] for port in call("GET", "/plan")["ports"] for box in port["returns"]]
    for at in range(0, len(numbers), 4_000):
        call("POST", "/returns", {"containers": numbers[at : at + 4_000]})

    assert min(seconds_for("GET", "/plan") for _ in range(3)) < 6 * first_day
