"""What the scripts share: starting the built server, calling it, and running SQL with psql."""
import contextlib
import json
import os
import subprocess
import time
import urllib.error
import urllib.request
from collections import namedtuple

ADMIN = "a token for the admin of this script"
PORTS = [int(os.environ["PORT"]), int(os.environ["PORT"]) + 1]
MOST_PORTIONS = 100_000
MOST_CENTS = 100_000_000_000

Account = namedtuple("Account", "id token")


def send(token, method, path, body=None, port=PORTS[0]):
    request = urllib.request.Request(
        f"http://127.0.0.1:{port}{path}",
        method=method,
        data=None if body is None else json.dumps(body).encode(),
        headers={"authorization": f"Bearer {token}", "content-type": "application/json"},
    )
    try:
        reply = urllib.request.urlopen(request, timeout=300)
    except urllib.error.HTTPError as refusal:
        reply = refusal
    return reply.status, json.loads(reply.read() or "null")


def call(token, method, path, body=None, expect=(200, 201, 204)):
    began = time.monotonic()
    status, reply = send(token, method, path, body)
    print(f"{time.monotonic() - began:6.2f} s  {status} {method} {path}", flush=True)
    assert status in expect, reply
    return reply


@contextlib.contextmanager
def serving(port=PORTS[0]):
    settings = {**os.environ, "PORT": str(port), "ADMIN_TOKEN": ADMIN}
    server = subprocess.Popen([os.environ["PROGRAM"]], env=settings)
    try:
        wait_for(port)
        yield
    finally:
        server.terminate()
        server.wait()


def wait_for(port):
    for _ in range(600):
        try:
            return urllib.request.urlopen(f"http://127.0.0.1:{port}/healthz", timeout=5)
        except OSError:
            time.sleep(0.1)
    raise TimeoutError("the server didn't start")


def add_account(name, role, **rest):
    id = call(ADMIN, "POST", "/accounts", {"name": name, "role": role, **rest})["id"]
    return Account(id, call(ADMIN, "POST", f"/accounts/{id}/token")["token"])


def add_vendor(name):
    return add_account(name, "vendor", location="local")


def enroll(producer):
    rules = {"markup_cap_bps": 1000, "undocumented_allowance_bps": 500}
    rulebook = call(ADMIN, "POST", "/rulebooks", {"name": "2027", "rules": rules})["id"]
    body = {"title": "Epic", "producer_id": producer, "rulebook_id": rulebook}
    return call(ADMIN, "POST", "/productions", body)["id"]


def record_bill(token, vendor, number, cents):
    body = {"vendor_id": vendor, "number": number, "description": "work", "cents": cents}
    return call(token, "POST", "/bills", body)["id"]


def corrected_bill(number, cents=MOST_CENTS):
    return {"number": number, "description": "work", "cents": cents}


def statement(own_work_cents):
    return {"own_work_cents": own_work_cents, "markup_cents": 0, "evidence": "payroll"}


def pages_of(path):
    """Follows a list's `next` as an auditor, and yields each page's path and items."""
    page = path
    while True:
        status, reply = send(ADMIN, "GET", page)
        assert status == 200, reply
        yield page, reply["items"]
        if not reply.get("next"):
            return
        page = f"{path}{'&' if '?' in path else '?'}after={reply['next']}"


def rule(portion, kind, **rest):
    call(ADMIN, "POST", f"/portions/{portion}/rulings", {"kind": kind, "reason": "why", **rest})


def sql(statements):
    psql = ["psql", "-qAt", "-v", "ON_ERROR_STOP=1", os.environ["DATABASE_URL"]]
    return subprocess.check_output(psql, input=statements, text=True).strip()


def alter_paperwork(change):
    return "".join(f"alter table {table} {change};" for table in ["bill", "portion", "ruling"])


def sql_without_rules(statements):
    """Pauses the app's rules, which would check a large write one row at a time."""
    pause, resume = alter_paperwork("disable trigger user"), alter_paperwork("enable trigger user")
    sql(f"{pause} {statements}; {resume}")


def analyze():
    sql("analyze bill, portion, ruling")


def stop_autovacuum():
    """Postgres then only learns of new rows from `analyze`."""
    sql(alter_paperwork("set (autovacuum_enabled = false)"))
