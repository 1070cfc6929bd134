#!/usr/bin/env python3
"""Checks that a page of an auditor's list reads only its branches and the chain above them.

That has to hold whatever else is stored, and whatever Postgres believes is.
"""
from harness import ADMIN, analyze, pages_of, serving, sql_without_rules, stop_autovacuum
from reads import assert_none_read_too_much, check_reads
from trees import Production, add_businesses, invoices_alone, small_jobs

PORTIONS = 2_000
REPEATS = 12  # Postgres may change its plan after five calls.


def load(production):
    production.load()
    production.load_limits()


def most_reads_for(production, items):
    """A page may read a few rows for each portion in its branches, or in the chain above them."""
    shown = [item["portion"]["id"] - production.first for item in items]
    tops = [n for n in shown if production.parents[n] not in shown]
    in_branches = sum(production.branch_sizes[n] for n in tops)
    above = production.depths[tops[0]] if tops else 0
    return 4 * (in_branches + above) + 8 * len(items) + 20


def check_lists(note, lists):
    """Checks the first page of each list, and the last."""
    with serving():
        ends = {}
        for production, path in lists:
            pages = list(pages_of(path))
            for page, items in [pages[0], pages[-1]]:
                ends[page] = most_reads_for(production, items)

    for page, most in ends.items():
        check_reads(most, ADMIN, "GET", page, repeats=REPEATS, note=note, expect=[200])


SHAPES = {
    "invoices alone": invoices_alone,
    "one wide job": lambda n: None if n < 3 else 1,
    "small jobs": small_jobs,
    "short chains": lambda n: n - 1 if n % 50 else None,
}

with serving():
    businesses = add_businesses()
    productions = {
        name: Production(businesses, at * 1_000_000, shape, PORTIONS)
        for at, (name, shape) in enumerate(SHAPES.items(), 1)
    }

flat, wide, bushy, chains = productions.values()
LISTS = [
    (flat, f"/productions/{flat.id}/invoices"),
    (flat, f"/portions/{flat.first}/costs"),
    (wide, f"/productions/{wide.id}/invoices?limit=1"),
    (wide, f"/portions/{wide.first + 1}/costs"),
    (bushy, f"/productions/{bushy.id}/invoices"),
    (bushy, f"/portions/{bushy.first + 1_000}/costs"),
    (bushy, f"/portions/{bushy.first + 1_001}/path"),
    (chains, f"/portions/{chains.first + 1_040}/costs"),
    (chains, f"/portions/{chains.first + 1_040}/path?limit=10"),
]

stop_autovacuum()
for known in [[], *([name] for name in productions), list(productions)]:
    sql_without_rules("truncate bill, portion, ruling")
    for name in known:
        load(productions[name])
    if known:
        analyze()
    for name in productions:
        if name not in known:
            load(productions[name])
    check_lists(f"Postgres had statistics of {known}.", LISTS)
assert_none_read_too_much()
