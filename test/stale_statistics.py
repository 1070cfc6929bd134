#!/usr/bin/env python3
"""Checks the work that's done on a production that Postgres has no statistics about.

Postgres only analyzes a table again once a tenth of it has changed, so that's usual for a new
production. Work is counted in rows read, which doesn't depend on the machine's speed.
"""
from harness import ADMIN, add_account, add_vendor, analyze, call, enroll, load, load_limits
from harness import corrected_bill, rows_read, serving, statement, stop_autovacuum

PORTIONS = 2_000
MOST_READS_EACH = 20

failures = []


def check_work(token, method, path, body=None, **options):
    before = rows_read()
    with serving():
        call(token, method, path, body, **options)
    reads = rows_read() - before
    if not 0 < reads <= MOST_READS_EACH * PORTIONS:
        failures.append(f"{method} {path} read {reads} rows")


def add_production(top, parent, depth, bill="n"):
    """Returns its id and its businesses. After `top`, these are SQL in terms of n, from 0."""
    with serving():
        producer, even, odd = add_account("pat", "producer"), add_vendor("even"), add_vendor("odd")
        film = enroll(producer[0])
    load(
        top,
        film,
        parent=f"case when n > 0 then {top} + {parent} end",
        vendor=f"case when {depth} % 2 = 0 then {even[0]} else {odd[0]} end",
        customer=f"""case when n = 0 then {producer[0]}
            when {depth} % 2 = 0 then {odd[0]} else {even[0]} end""",
        cents=f"case when n = 0 then 1000000 when {depth} = 1 and n <= 100 then 2000 else 1 end",
        bill=f"{top} + {bill}",
        count=PORTIONS,
    )
    return film, producer, even, odd


def check_routes(top, shape):
    film, (_, pats_token), (even, evens_token), (odd, odds_token) = add_production(top, **shape)
    check_work(evens_token, "PUT", f"/bills/{top + 1}", corrected_bill("corrected"))
    check_work(pats_token, "GET", f"/productions/{film}/total")
    check_work(ADMIN, "GET", f"/productions/{film}/report?limit=100")
    check_work(ADMIN, "GET", f"/productions/{film}/invoices")
    check_work(ADMIN, "GET", f"/portions/{top}/costs")
    check_work(ADMIN, "GET", f"/portions/{top + PORTIONS - 1}/path")
    for path in ["/bills", "/portions", "/jobs"]:
        for token in [evens_token, odds_token]:
            check_work(token, "GET", path)

    check_work(evens_token, "PUT", f"/portions/{top}/statement", statement(1))
    check_work(evens_token, "POST", f"/portions/{top}/costs", {"bill_id": top + 1, "cents": 1})
    check_work(pats_token, "POST", f"/productions/{film}/invoices", {"bill_id": top, "cents": 1})
    for vendor in [even, odd]:
        check_work(ADMIN, "PUT", f"/accounts/{vendor}/location", {"location": "outside"})
    check_work(pats_token, "DELETE", f"/portions/{top}")


def check_rulings(top, shape):
    film, (_, pats_token), _, (_, odds_token) = add_production(top, **shape)
    load_limits(film)
    check_work(pats_token, "PUT", f"/bills/{top}", corrected_bill("corrected"), expect=[409])
    check_work(pats_token, "GET", f"/productions/{film}/total")
    for path in ["report?limit=100", "rulings"]:
        check_work(ADMIN, "GET", f"/productions/{film}/{path}")
    check_work(ADMIN, "GET", f"/portions/{top}/costs")
    for path in ["/portions", "/jobs"]:
        check_work(odds_token, "GET", path)
    check_work(ADMIN, "POST", f"/portions/{top}/rulings", {"kind": "lift", "reason": "why"})
    check_work(pats_token, "PUT", f"/bills/{top}", corrected_bill("corrected"))


DEEP = {"parent": "n - 1", "depth": "n"}
WIDE = {"parent": "0", "depth": "least(n, 1)"}
BUSHY = {
    "parent": "case when n > 100 then 1 + n % 100 else 0 end",
    "depth": "case when n > 100 then 2 else least(n, 1) end",
}

# In these, a job or a bill has many portions. So to Postgres, an index that leads to a business or
# a production that it hasn't seen looks like the better way to find them.
shared_bill = "case when n > 200 then 101 + n % 100 else n end"
for older in range(1, 13):
    add_production(older * PORTIONS, **BUSHY, bill=shared_bill)
stop_autovacuum()
analyze()

for at, shape in enumerate([BUSHY, WIDE, DEEP], 1):
    check_routes(at * 1_000_000, shape)
check_rulings(4_000_000, BUSHY)
assert not failures, "\n".join(failures)
