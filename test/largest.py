#!/usr/bin/env python3
"""Runs the built server on the widest productions that it allows."""
from harness import ADMIN, MOST_CENTS, MOST_PORTIONS, add_account, add_vendor, analyze
from harness import call, corrected_bill, enroll, load, load_limits, record_bill, rule, serving, statement


def widest_job():
    """One job has all of the other portions as its costs, and they're all of one bill."""
    pat, pats_token = add_account("pat", "producer")
    (sets, sets_token), (mill, _) = add_vendor("sets"), add_vendor("mill")
    film, top = enroll(pat), 3_000_000
    load(
        top,
        film,
        parent=f"case when n > 0 then {top} end",
        vendor=f"case when n = 0 then {sets} else {mill} end",
        customer=f"case when n = 0 then {pat} else {sets} end",
        cents=f"case when n = 0 then {MOST_PORTIONS} else 1 end",
        bill=f"least(id, {top + 1})",
    )
    analyze()

    assert len(call(ADMIN, "GET", f"/portions/{top}/costs")["items"]) == 100
    assert call(sets_token, "GET", "/jobs")["items"][0]["unexplained_cents"] == 1
    bill, claimed = f"/bills/{top + 1}", MOST_PORTIONS - 1
    call(sets_token, "PUT", bill, corrected_bill("corrected", claimed - 1), expect=[409])
    call(sets_token, "PUT", bill, corrected_bill("corrected", claimed))
    rule(top + claimed, "strike")
    call(sets_token, "PUT", bill, corrected_bill("again", claimed), expect=[409])
    call(sets_token, "PUT", bill, corrected_bill("corrected", claimed + 1), expect=[409])
    rule(top + claimed, "lift")
    call(sets_token, "PUT", bill, corrected_bill("corrected", claimed + 1))
    call(ADMIN, "PUT", f"/accounts/{mill}/location", {"location": "outside"})
    call(pats_token, "DELETE", f"/portions/{top}")
    assert call(sets_token, "GET", "/bills")["items"][1]["claimed_cents"] == 0


def most_invoices():
    (pat, pats_token), (sets, sets_token) = add_account("pat", "producer"), add_vendor("sets")
    film, first = enroll(pat), 2_000_000
    load(first, film, parent="null", vendor=sets, customer=pat, cents=MOST_CENTS)
    analyze()

    report = call(ADMIN, "GET", f"/productions/{film}/report?limit=100")
    assert report["total"]["claimed_cents"] == MOST_PORTIONS * MOST_CENTS
    for token, path in [
        (ADMIN, f"/productions/{film}/invoices"),
        (pats_token, "/bills"),
        (pats_token, "/portions"),
        (sets_token, "/jobs"),
    ]:
        assert len(call(token, "GET", path)["items"]) == 100

    call(pats_token, "PUT", f"/bills/{first + MOST_PORTIONS - 1}", corrected_bill("corrected"))
    assert call(ADMIN, "GET", f"/productions/{film}/report")["revision"] != report["revision"]

    one_more = {"bill_id": record_bill(pats_token, sets, "one more", 5), "cents": 5}
    call(pats_token, "POST", f"/productions/{film}/invoices", one_more, expect=[409])
    call(pats_token, "DELETE", f"/portions/{first}")
    call(pats_token, "POST", f"/productions/{film}/invoices", one_more)
    stale = {"qualifying_cents": 0, "revision": report["revision"]}
    call(ADMIN, "POST", f"/productions/{film}/certify", stale, expect=[409])
    revision = call(ADMIN, "GET", f"/productions/{film}/report")["revision"]
    call(ADMIN, "POST", f"/productions/{film}/certify", {**stale, "revision": revision})


def most_rulings():
    (pat, pats_token), (sets, sets_token) = add_account("pat", "producer"), add_vendor("sets")
    film, first = enroll(pat), 4_000_000
    load(first, film, parent="null", vendor=sets, customer=pat, cents=MOST_CENTS)
    load_limits(film)
    analyze()

    call(sets_token, "PUT", f"/portions/{first}/statement", statement(MOST_CENTS))
    call(ADMIN, "PUT", f"/productions/{film}/review", {"under_review": True})
    rule(first + 1, "strike")
    for token, path in [
        (ADMIN, f"/productions/{film}/rulings"),
        (ADMIN, f"/productions/{film}/invoices"),
        (pats_token, "/portions"),
        (sets_token, "/jobs"),
    ]:
        assert len(call(token, "GET", path)["items"]) == 100

    report = call(ADMIN, "GET", f"/productions/{film}/report?limit=100")
    assert report["total"] == call(pats_token, "GET", f"/productions/{film}/total")
    assert report["total"]["disallowed_cents"] == MOST_CENTS
    assert report["total"]["split"]["excluded_cents"] == 2 * MOST_CENTS
    reviewed = {"qualifying_cents": 0, "revision": report["revision"]}
    call(ADMIN, "POST", f"/productions/{film}/certify", reviewed)


with serving():
    most_invoices()
    widest_job()
    most_rulings()
