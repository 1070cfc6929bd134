#!/usr/bin/env python3
"""Times an auditor's lists in a small production and a large one.

The requests take turns, so that whatever else the machine is doing slows both alike.
"""
import time
from statistics import median

from harness import ADMIN, MOST_PORTIONS, analyze, pages_of, send, serving, sql
from trees import Production, add_businesses, invoices_alone, small_jobs


def split(qualifying, excluded):
    return {"qualifying_cents": qualifying, "excluded_cents": excluded, "undocumented_cents": 0}


def add_jobs(first, invoices):
    """Returns the path of each portion's list of costs."""
    film = Production(businesses, first, small_jobs, count=5 * invoices)
    film.load(cents=lambda n: 1000 if film.depths[n] else 10000)
    sql(f"""
        update portion set evidence = 'payroll', own_work_cents = least(cents, 5000),
          markup_cents = case when parent_id is null then 1000 else 0 end
        where production_id = {film.id}
        """)

    shown = [item for _, items in pages_of(f"/productions/{film.id}/invoices") for item in items]
    figures = [(item["kept"], item["branch"]) for item in shown]
    assert figures == [(split(5400, 600), split(9400, 600))] * invoices
    costs = send(ADMIN, "GET", f"/portions/{shown[-1]['portion']['id']}/costs")[1]["items"]
    assert [(cost["kept"], cost["branch"]) for cost in costs] == [(split(1000, 0),) * 2] * 4
    return [f"/portions/{first + n}/costs" for n in range(5 * invoices)]


def add_invoices(first, count):
    """Returns the path of each page of the invoices."""
    film = Production(businesses, first, invoices_alone, count)
    film.load(cents=lambda n: 10000)
    pages = dict(pages_of(f"/productions/{film.id}/invoices"))
    ids = [item["portion"]["id"] for items in pages.values() for item in items]
    assert ids == list(range(first, first + count))
    return list(pages)


def seconds_for(path):
    began = time.monotonic()
    assert send(ADMIN, "GET", path)[0] == 200
    return time.monotonic() - began


def compare(name, small, large):
    analyze()
    turns = [[seconds_for(paths[n * 37 % len(paths)]) for paths in (small, large)] for n in range(300)]
    among_few, among_many = map(median, zip(*turns))
    print(f"{name}: {among_few * 1000:.1f} ms among few, and {among_many * 1000:.1f} ms among many")
    assert among_many <= 2 * among_few


with serving():
    businesses = add_businesses()
    compare("costs", add_jobs(1_000_000, 20), add_jobs(2_000_000, 2_000))
    compare("invoices", add_invoices(3_000_000, 1_000), add_invoices(4_000_000, MOST_PORTIONS))
