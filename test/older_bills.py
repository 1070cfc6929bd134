#!/usr/bin/env python3
"""Starts two copies of the built server together, on many bills that an older build stored."""
from concurrent.futures import ThreadPoolExecutor
from threading import Barrier

from harness import PORTS, add_account, add_vendor, send, serving, sql, sql_without_rules

BILLS = 20_500

with serving():
    (pat, pats_token), (sets, _) = add_account("pat", "producer"), add_vendor("sets")
sql_without_rules(f"""
    insert into bill (vendor_id, customer_id, number, number_key, description, cents)
      select {sets}, {pat}, 'N-00' || n, 'n00' || n, 'work', 5 from generate_series(1, {BILLS}) n;
    """)

together = Barrier(len(PORTS))


def record_the_last_again(port):
    """A copy mustn't serve until every bill has its keys, whichever copy gave them."""
    together.wait()
    with serving(port):
        body = {"vendor_id": sets, "number": f"N-{BILLS}", "description": "work", "cents": 5}
        return send(pats_token, "POST", "/bills", body, port)[0]


with ThreadPoolExecutor(len(PORTS)) as pool:
    statuses = list(pool.map(record_the_last_again, PORTS))
assert statuses == [409, 409], statuses
assert sql("select count(*) from bill where unpadded_key = 'n' || id") == str(BILLS)
