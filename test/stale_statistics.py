#!/usr/bin/env python3
"""Checks the work that's done on a production that Postgres has no statistics about.

Postgres only analyzes a table again once a tenth of it has changed, so that's usual for a new
production. Work is counted in rows read, which doesn't depend on the machine's speed.
"""
import contextlib
import time

from harness import PORTS, add_account, add_vendor, analyze, call, enroll, load, sql, start
from harness import wait_for

PORTIONS = 2_000
MOST_READS_EACH = 20


@contextlib.contextmanager
def serving():
    server = start(PORTS[0])
    try:
        wait_for(PORTS[0])
        yield
    finally:
        server.kill()
        server.wait()


def rows_read():
    # A connection's counts are only sure to be added in once it has closed.
    others = "usename = current_user and datname = current_database() and pid <> pg_backend_pid()"
    while sql(f"select count(*) from pg_stat_activity where {others}") != "0":
        time.sleep(0.02)
    scanned = sql("select sum(seq_tup_read) from pg_stat_user_tables")
    return int(scanned) + int(sql("select sum(idx_tup_read) from pg_stat_user_indexes"))


def check_work(token, method, path, body=None):
    before = rows_read()
    with serving():
        call(token, method, path, body)
    reads = rows_read() - before
    assert 0 < reads <= MOST_READS_EACH * PORTIONS, f"{method} {path} read {reads} rows"


def add_production(top):
    """One invoice has 100 costs, and they share all of the other portions as theirs."""
    with serving():
        pat, pats_token = add_account("pat", "producer")
        (sets, _), (mill, _), (mine, _) = map(add_vendor, ["sets", "mill", "mine"])
        film = enroll(pat)
    load(
        top,
        film,
        parent=f"case when n > 100 then {top} + 1 + n % 100 when n > 0 then {top} end",
        vendor=f"case when n > 100 then {mine} when n > 0 then {mill} else {sets} end",
        customer=f"case when n > 100 then {mill} when n > 0 then {sets} else {pat} end",
        cents="case when n > 100 then 1 when n > 0 then 1000 else 1000000 end",
        count=PORTIONS,
    )
    return pats_token


for older in range(1, 13):
    add_production(older * PORTIONS)
sql("alter table portion set (autovacuum_enabled = false)")
analyze()

top = 1_000_000
check_work(add_production(top), "DELETE", f"/portions/{top}")
