#!/usr/bin/env python3
"""Rules on each end of the longest chain of subcontractors that the built server allows."""
from harness import MOST_CENTS, MOST_PORTIONS, add_account, add_vendor, analyze, call, enroll
from harness import load_chain, rule, serving, statement

with serving():
    pat, pats_token = add_account("pat", "producer")
    (even, _), (odd, odds_token) = add_vendor("even"), add_vendor("odd")
    film, top = enroll(pat), 1_000_000
    bottom, kept = top + MOST_PORTIONS - 1, MOST_CENTS - (MOST_PORTIONS - 1)
    load_chain(top, film, pat, even, odd)
    analyze()
    call(odds_token, "PUT", f"/portions/{bottom}/statement", statement(kept))

    rule(top, "strike")
    total = call(pats_token, "GET", f"/productions/{film}/total")
    assert (total["disallowed_cents"], total["split"]["excluded_cents"]) == (kept, MOST_CENTS)
    rule(top, "lift")
    rule(bottom, "limit", own_work_cents=1)
    assert call(pats_token, "GET", f"/productions/{film}/total")["disallowed_cents"] == kept - 1
    call(pats_token, "DELETE", f"/portions/{top}", expect=[409])
