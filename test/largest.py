#!/usr/bin/env python3
"""Runs the built server on the widest productions that it allows."""
from harness import ADMIN, MOST_CENTS, MOST_PORTIONS, analyze, call, corrected_bill, record_bill
from harness import rule, serving, statement
from trees import Production, add_businesses, invoices_alone, one_job


def widest_job():
    """One job has all of the other portions as its costs, and they're all of one bill."""
    film = Production(add_businesses(), 3_000_000, one_job)
    (pat, sets, mill), top = film.businesses, film.first
    film.load(bill=lambda n: min(n, 1))
    analyze()

    assert len(call(ADMIN, "GET", f"/portions/{top}/costs")["items"]) == 100
    assert call(sets.token, "GET", "/jobs")["items"][0]["unexplained_cents"] == 1
    bill, claimed = f"/bills/{top + 1}", MOST_PORTIONS - 1
    call(sets.token, "PUT", bill, corrected_bill("corrected", claimed - 1), expect=[409])
    call(sets.token, "PUT", bill, corrected_bill("corrected", claimed))
    rule(film.last, "strike")
    call(sets.token, "PUT", bill, corrected_bill("again", claimed), expect=[409])
    call(sets.token, "PUT", bill, corrected_bill("corrected", claimed + 1), expect=[409])
    rule(film.last, "lift")
    call(sets.token, "PUT", bill, corrected_bill("corrected", claimed + 1))
    call(ADMIN, "PUT", f"/accounts/{mill.id}/location", {"location": "outside"})
    call(pat.token, "DELETE", f"/portions/{top}")
    assert call(sets.token, "GET", "/bills")["items"][1]["claimed_cents"] == 0


def most_invoices():
    film = Production(add_businesses(), 2_000_000, invoices_alone)
    (pat, sets, _), first = film.businesses, film.first
    film.load(cents=lambda n: MOST_CENTS)
    analyze()

    report = call(ADMIN, "GET", f"/productions/{film.id}/report?limit=100")
    assert report["total"]["claimed_cents"] == MOST_PORTIONS * MOST_CENTS
    for token, path in [
        (ADMIN, f"/productions/{film.id}/invoices"),
        (pat.token, "/bills"),
        (pat.token, "/portions"),
        (sets.token, "/jobs"),
    ]:
        assert len(call(token, "GET", path)["items"]) == 100

    call(pat.token, "PUT", f"/bills/{film.last}", corrected_bill("corrected"))
    assert call(ADMIN, "GET", f"/productions/{film.id}/report")["revision"] != report["revision"]

    one_more = {"bill_id": record_bill(pat.token, sets.id, "one more", 5), "cents": 5}
    call(pat.token, "POST", f"/productions/{film.id}/invoices", one_more, expect=[409])
    call(pat.token, "DELETE", f"/portions/{first}")
    call(pat.token, "POST", f"/productions/{film.id}/invoices", one_more)
    stale = {"qualifying_cents": 0, "revision": report["revision"]}
    call(ADMIN, "POST", f"/productions/{film.id}/certify", stale, expect=[409])
    revision = call(ADMIN, "GET", f"/productions/{film.id}/report")["revision"]
    call(ADMIN, "POST", f"/productions/{film.id}/certify", {**stale, "revision": revision})


def most_rulings():
    film = Production(add_businesses(), 4_000_000, invoices_alone)
    (pat, sets, _), first = film.businesses, film.first
    film.load(cents=lambda n: MOST_CENTS)
    film.load_limits()
    analyze()

    call(sets.token, "PUT", f"/portions/{first}/statement", statement(MOST_CENTS))
    call(ADMIN, "PUT", f"/productions/{film.id}/review", {"under_review": True})
    rule(first + 1, "strike")
    for token, path in [
        (ADMIN, f"/productions/{film.id}/rulings"),
        (ADMIN, f"/productions/{film.id}/invoices"),
        (pat.token, "/portions"),
        (sets.token, "/jobs"),
    ]:
        assert len(call(token, "GET", path)["items"]) == 100

    report = call(ADMIN, "GET", f"/productions/{film.id}/report?limit=100")
    assert report["total"] == call(pat.token, "GET", f"/productions/{film.id}/total")
    assert report["total"]["disallowed_cents"] == MOST_CENTS
    assert report["total"]["split"]["excluded_cents"] == 2 * MOST_CENTS
    reviewed = {"qualifying_cents": 0, "revision": report["revision"]}
    call(ADMIN, "POST", f"/productions/{film.id}/certify", reviewed)


with serving():
    most_invoices()
    widest_job()
    most_rulings()
