#!/usr/bin/env python3
"""Rules on each end of the longest chain of subcontractors that the built server allows."""
from harness import MOST_CENTS, call, rule, serving, statement
from trees import CENTS_AT_THE_BOTTOM, load_longest_chain

with serving():
    film = load_longest_chain()
    (pat, _, odd), top, bottom = film.businesses, film.first, film.last
    total = f"/productions/{film.id}/total"
    call(odd.token, "PUT", f"/portions/{bottom}/statement", statement(CENTS_AT_THE_BOTTOM))

    rule(top, "strike")
    struck = call(pat.token, "GET", total)
    assert struck["disallowed_cents"] == CENTS_AT_THE_BOTTOM
    assert struck["split"]["excluded_cents"] == MOST_CENTS
    rule(top, "lift")
    rule(bottom, "limit", own_work_cents=1)
    assert call(pat.token, "GET", total)["disallowed_cents"] == CENTS_AT_THE_BOTTOM - 1
    call(pat.token, "DELETE", f"/portions/{top}", expect=[409])
