#!/usr/bin/env python3
"""Checks that a page of an auditor's list reads only its branches and the chain above them.

That has to hold whatever else is stored, and whatever Postgres believes is. Work is counted in rows
read, which doesn't depend on the machine's speed.
"""
from harness import ADMIN, add_account, add_vendor, analyze, enroll, load, load_limits, pages_of
from harness import rows_read, send, serving, sql_without_rules, stop_autovacuum

PORTIONS = 2_000
REPEATS = 12  # Postgres may change its plan after five calls.

failures = []


class Production:
    """Portion n is a cost of `parent(n)`, or an invoice if that's None."""

    def __init__(self, first, parent):
        self.first, self.parents = first, [parent(n) for n in range(PORTIONS)]
        self.depths, self.sizes = [], [1] * PORTIONS
        for above in self.parents:
            self.depths.append(0 if above is None else self.depths[above] + 1)
        for n, above in reversed(list(enumerate(self.parents))):
            if above is not None:
                self.sizes[above] += self.sizes[n]
        self.id = enroll(pat)

    def load(self):
        def nth(values):
            return f"('{{{','.join(map(str, values))}}}'::bigint[])[n + 1]"

        parents = ["null" if above is None else self.first + above for above in self.parents]
        vendors = [(even, odd)[depth % 2] for depth in self.depths]
        customers = [pat if above is None else vendors[above] for above in self.parents]
        load(self.first, self.id, *map(nth, [parents, vendors, customers, self.sizes]), count=PORTIONS)
        load_limits(self.id)

    def most_reads_for(self, items):
        """A page may read a few rows for each portion in its branches, or in the chain above them."""
        shown = [item["portion"]["id"] - self.first for item in items]
        tops = [n for n in shown if self.parents[n] not in shown]
        portions = sum(self.sizes[n] for n in tops) + (self.depths[tops[0]] if tops else 0)
        return 4 * portions + 8 * len(items) + 20


def check_lists(statistics, lists):
    """Checks the first page of each list, and the last."""
    with serving():
        ends = {}
        for production, path in lists:
            pages = list(pages_of(path))
            for page, items in [pages[0], pages[-1]]:
                ends[page] = production.most_reads_for(items)

    after = rows_read()
    for page, most in ends.items():
        with serving():
            assert [send(ADMIN, "GET", page)[0] for _ in range(REPEATS)] == [200] * REPEATS
        before, after = after, rows_read()
        reads = (after - before) // REPEATS
        if not 0 < reads <= most:
            failures.append(f"With {statistics}, {page} read {reads} rows, and may read {most}.")


with serving():
    pat, even, odd = add_account("pat", "producer")[0], add_vendor("even")[0], add_vendor("odd")[0]
    shapes = {
        "invoices alone": lambda n: None,
        "one wide job": lambda n: None if n < 3 else 1,
        "small jobs": lambda n: n - n % 5 if n % 5 else None,
        "short chains": lambda n: n - 1 if n % 50 else None,
    }
    productions = {
        name: Production(at * 1_000_000, shape) for at, (name, shape) in enumerate(shapes.items(), 1)
    }

flat, wide, bushy, chains = productions.values()
LISTS = [
    (flat, f"/productions/{flat.id}/invoices"),
    (flat, f"/portions/{flat.first}/costs"),
    (wide, f"/productions/{wide.id}/invoices?limit=1"),
    (wide, f"/portions/{wide.first + 1}/costs"),
    (bushy, f"/productions/{bushy.id}/invoices"),
    (bushy, f"/portions/{bushy.first + 1_000}/costs"),
    (bushy, f"/portions/{bushy.first + 1_001}/path"),
    (chains, f"/portions/{chains.first + 1_040}/costs"),
    (chains, f"/portions/{chains.first + 1_040}/path?limit=10"),
]


stop_autovacuum()
for known in [[], *([name] for name in productions), list(productions)]:
    sql_without_rules("truncate bill, portion, ruling")
    for name in known:
        productions[name].load()
    if known:
        analyze()
    for name in productions:
        if name not in known:
            productions[name].load()
    check_lists(f"statistics of {known}", LISTS)
assert not failures, "\n".join(failures)
