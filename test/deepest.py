#!/usr/bin/env python3
"""Runs the built server on the longest chain of subcontractors that it allows."""
from harness import ADMIN, MOST_PORTIONS, call, serving, statement
from trees import CENTS_AT_THE_BOTTOM, load_longest_chain

with serving():
    film = load_longest_chain()
    (pat, _, odd), top, bottom = film.businesses, film.first, film.last
    total = f"/productions/{film.id}/total"

    report = call(ADMIN, "GET", f"/productions/{film.id}/report?limit=100")
    assert [gap["portion"]["id"] for gap in report["gaps"]] == [bottom, *range(top, top + 99)]
    assert call(ADMIN, "GET", f"/portions/{bottom}/path")["items"][0]["portion"]["id"] == top

    call(odd.token, "PUT", f"/portions/{bottom}/statement", statement(CENTS_AT_THE_BOTTOM))
    assert call(pat.token, "GET", total)["split"] == {
        "qualifying_cents": CENTS_AT_THE_BOTTOM,
        "excluded_cents": 0,
        "undocumented_cents": MOST_PORTIONS - 1,
    }

    call(ADMIN, "PUT", f"/accounts/{odd.id}/location", {"location": "outside"})
    assert call(pat.token, "GET", total)["split"]["excluded_cents"] == CENTS_AT_THE_BOTTOM
    call(pat.token, "DELETE", f"/portions/{top}")
    assert call(pat.token, "GET", total)["claimed_cents"] == 0
