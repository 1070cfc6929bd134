#!/usr/bin/env python3
"""Runs the built server on the longest chain of subcontractors that it allows."""
from harness import ADMIN, MOST_CENTS, MOST_PORTIONS, add_account, add_vendor, analyze, call
from harness import enroll, load_chain, serving, statement


def deepest_chain():
    pat, pats_token = add_account("pat", "producer")
    (even, _), (odd, odds_token) = add_vendor("even"), add_vendor("odd")
    film, top = enroll(pat), 1_000_000
    bottom = top + MOST_PORTIONS - 1
    load_chain(top, film, pat, even, odd)
    analyze()

    kept = MOST_CENTS - (MOST_PORTIONS - 1)
    report = call(ADMIN, "GET", f"/productions/{film}/report?limit=100")
    assert [gap["portion"]["id"] for gap in report["gaps"]] == [bottom, *range(top, top + 99)]
    assert call(ADMIN, "GET", f"/portions/{bottom}/path")["items"][0]["portion"]["id"] == top

    call(odds_token, "PUT", f"/portions/{bottom}/statement", statement(kept))
    assert call(pats_token, "GET", f"/productions/{film}/total")["split"] == {
        "qualifying_cents": kept,
        "excluded_cents": 0,
        "undocumented_cents": MOST_PORTIONS - 1,
    }

    call(ADMIN, "PUT", f"/accounts/{odd}/location", {"location": "outside"})
    assert call(pats_token, "GET", f"/productions/{film}/total")["split"]["excluded_cents"] == kept
    call(pats_token, "DELETE", f"/portions/{top}")
    assert call(pats_token, "GET", f"/productions/{film}/total")["claimed_cents"] == 0


with serving():
    deepest_chain()
