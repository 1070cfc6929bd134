#!/usr/bin/env python3
"""Starts a review while a filing is held up in the database, after it has been let through."""
from concurrent.futures import ThreadPoolExecutor

from harness import ADMIN, add_account, add_vendor, call, corrected_bill, enroll, record_bill
from harness import serving, sql, statement


def wait_until_sessions(condition, count):
    """Returns SQL that waits, for at most a minute."""
    return f"""
        set statement_timeout = '60s';
        do $$ begin
          while (select count(*) from pg_stat_activity
              where datname = current_database() and {condition}) < {count} loop
            perform pg_sleep(0.01), pg_stat_clear_snapshot();
          end loop;
        end $$;
        """


def check_filing(token, method, path, body=None, table="portion"):
    film = enroll(pat)
    bill = record_bill(pats_token, sets, str(film), 100)
    job = call(pats_token, "POST", f"/productions/{film}/invoices", {"bill_id": bill, "cents": 9})["id"]
    row = bill if table == "bill" else job

    def paperwork():
        report = call(ADMIN, "GET", f"/productions/{film}/report")
        return report["revision"], report["invoices"]

    before, is_blocked = paperwork(), "wait_event_type = 'Lock'"
    with ThreadPoolExecutor(2) as pool:
        # This holds the row until the filing waits for it, and the review waits for the filing.
        holder = pool.submit(sql, f"""
            begin; select from {table} where id = {row} for update;
            set application_name = 'holder'; {wait_until_sessions(is_blocked, 2)} commit
            """)
        sql(wait_until_sessions("application_name = 'holder'", 1))
        filing = pool.submit(call, token, method, path.format(row), body)
        sql(wait_until_sessions(is_blocked, 1))

        call(ADMIN, "PUT", f"/productions/{film}/review", {"under_review": True})
        held = paperwork()
        holder.result(), filing.result()
    assert before != held == paperwork()


with serving():
    (pat, pats_token), (sets, sets_token) = add_account("pat", "producer"), add_vendor("sets")
    check_filing(sets_token, "PUT", "/portions/{}/statement", statement(5))
    check_filing(pats_token, "DELETE", "/portions/{}")
    check_filing(pats_token, "PUT", "/bills/{}", corrected_bill("corrected"), table="bill")
