#!/usr/bin/env python3
"""Checks the work that's done on a production that Postgres has no statistics about.

Postgres only analyzes a table again once a tenth of it has changed, so that's usual for a new
production.
"""
from functools import partial

from harness import ADMIN, analyze, corrected_bill, serving, statement, stop_autovacuum
from reads import assert_none_read_too_much, check_reads
from trees import Production, add_businesses, one_chain, one_job

PORTIONS = 2_000
MOST_READS_EACH = 20

check_work = partial(check_reads, MOST_READS_EACH * PORTIONS)


def bushy(n):
    """One invoice has 100 costs, and the rest are shared out beneath those."""
    return 1 + n % 100 if n > 100 else one_job(n)


def add_production(top, shape, **options):
    """Each has businesses of its own, which Postgres doesn't know either."""
    with serving():
        film = Production(add_businesses(), top, shape, PORTIONS)

    def cents(n):
        return 1_000_000 if n == 0 else 2_000 if film.depths[n] == 1 and n <= 100 else 1

    film.load(cents, **options)
    return film


def check_routes(top, shape):
    film = add_production(top, shape)
    pat, even, odd = film.businesses
    check_work(even.token, "PUT", f"/bills/{top + 1}", corrected_bill("corrected"))
    check_work(pat.token, "GET", f"/productions/{film.id}/total")
    check_work(ADMIN, "GET", f"/productions/{film.id}/report?limit=100")
    check_work(ADMIN, "GET", f"/productions/{film.id}/invoices")
    check_work(ADMIN, "GET", f"/portions/{top}/costs")
    check_work(ADMIN, "GET", f"/portions/{film.last}/path")
    for path in ["/bills", "/portions", "/jobs"]:
        for token in [even.token, odd.token]:
            check_work(token, "GET", path)

    check_work(even.token, "PUT", f"/portions/{top}/statement", statement(1))
    check_work(even.token, "POST", f"/portions/{top}/costs", {"bill_id": top + 1, "cents": 1})
    check_work(pat.token, "POST", f"/productions/{film.id}/invoices", {"bill_id": top, "cents": 1})
    for vendor in [even, odd]:
        check_work(ADMIN, "PUT", f"/accounts/{vendor.id}/location", {"location": "outside"})
    check_work(pat.token, "DELETE", f"/portions/{top}")


def check_rulings(top, shape):
    film = add_production(top, shape)
    pat, _, odd = film.businesses
    film.load_limits()
    check_work(pat.token, "PUT", f"/bills/{top}", corrected_bill("corrected"), expect=[409])
    check_work(pat.token, "GET", f"/productions/{film.id}/total")
    for path in ["report?limit=100", "rulings"]:
        check_work(ADMIN, "GET", f"/productions/{film.id}/{path}")
    check_work(ADMIN, "GET", f"/portions/{top}/costs")
    for path in ["/portions", "/jobs"]:
        check_work(odd.token, "GET", path)
    check_work(ADMIN, "POST", f"/portions/{top}/rulings", {"kind": "lift", "reason": "why"})
    check_work(pat.token, "PUT", f"/bills/{top}", corrected_bill("corrected"))


# In these, a job or a bill has many portions. So to Postgres, an index that leads to a business or
# a production that it hasn't seen looks like the better way to find them.
for older in range(1, 13):
    add_production(older * PORTIONS, bushy, bill=lambda n: 101 + n % 100 if n > 200 else n)
stop_autovacuum()
analyze()

for at, shape in enumerate([bushy, one_job, one_chain], 1):
    check_routes(at * 1_000_000, shape)
check_rulings(4_000_000, bushy)
assert_none_read_too_much()
