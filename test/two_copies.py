#!/usr/bin/env python3
"""Races many claims on one bill through two copies of the built server."""
from concurrent.futures import ThreadPoolExecutor

from harness import PORTS, add_account, add_vendor, call, enroll, record_bill, send, serving


def race_for_one_bill():
    (pat, pats_token), (sets, _) = add_account("pat", "producer"), add_vendor("sets")
    productions = [enroll(pat) for _ in range(4)]
    bill = record_bill(pats_token, sets, "1", 1000)

    def claim(n):
        path = f"/productions/{productions[n % 4]}/invoices"
        return send(pats_token, "POST", path, {"bill_id": bill, "cents": 7}, PORTS[n // 4 % 2])[0]

    with ThreadPoolExecutor(16) as pool:
        statuses = list(pool.map(claim, range(200)))
    assert sorted(statuses) == [201] * 142 + [409] * 58, statuses
    assert call(pats_token, "GET", "/bills")["items"][0]["claimed_cents"] == 994


with serving(PORTS[0]), serving(PORTS[1]):
    race_for_one_bill()
