"""Counts a request's work in rows read, which doesn't depend on the machine's speed."""
from harness import call, serving, sql

failures = []


def rows_read():
    """Returns how many rows have been read. A connection adds its counts when it closes."""
    return int(sql("""
        do $$ begin
          while exists (select from pg_stat_activity where usename = current_user
              and datname = current_database() and pid <> pg_backend_pid()) loop
            perform pg_sleep(0.01), pg_stat_clear_snapshot();
          end loop;
        end $$;
        select (select sum(seq_tup_read) from pg_stat_user_tables)
          + (select sum(idx_tup_read) from pg_stat_user_indexes)
        """))


def check_reads(most, token, method, path, body=None, repeats=1, note="", **options):
    """Sends a request to a server of its own, and notes a failure if it reads over `most` rows."""
    before = rows_read()
    with serving():
        for _ in range(repeats):
            call(token, method, path, body, **options)
    reads = (rows_read() - before) // repeats
    if not 0 < reads <= most:
        failures.append(f"{method} {path} read {reads} rows, and may read {most}. {note}")


def assert_none_read_too_much():
    assert not failures, "\n".join(failures)
