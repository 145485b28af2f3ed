"""What the scripts share: the built server, calls to it, and statements to its database.

Applicants are written straight to the database, since adding them by HTTP takes minutes.
"""
import json
import os
import shutil
import subprocess
import sys
import time
import urllib.error
import urllib.request
from contextlib import contextmanager

TOKEN = "the-admin-token-for-this-script"
FAR_OFF = "2999-01-01T00:00:00Z"


def port(copy):
    return int(os.environ["PORT"]) + copy


def url(copy):
    return f"http://127.0.0.1:{port(copy)}"


def call(method, path, body=None, token=TOKEN, copy=0):
    data = None if body is None else json.dumps(body).encode()
    headers = {"authorization": f"Bearer {token}", "content-type": "application/json"}
    request = urllib.request.Request(url(copy) + path, data, headers, method=method)
    began = time.monotonic()
    with urllib.request.urlopen(request, timeout=180) as reply:
        text = reply.read()
    if time.monotonic() - began > 0.1:
        print(f"{time.monotonic() - began:6.2f} s  {method} {path}", flush=True)
    return json.loads(text) if text else None


def sql(statements):
    command = ["psql", os.environ["DATABASE_URL"], "-qAt", "-v", "ON_ERROR_STOP=1", "-c", statements]
    return subprocess.run(command, check=True, stdout=subprocess.PIPE, text=True).stdout.strip()


def empty_database():
    sql("set client_min_messages = warning; drop schema public cascade; create schema public")


def wait_until_up(copy):
    for _ in range(300):
        try:
            return urllib.request.urlopen(url(copy) + "/healthz", timeout=5).close()
        except OSError:
            time.sleep(0.2)
    sys.exit("the server didn't start")


@contextmanager
def server(copy=0, has_one_processor=False):
    if not shutil.which("psql"):
        with open(os.environ["SKIP_FILE"], "w") as reason:
            reason.write("psql isn't installed\n")
        sys.exit(0)

    env = {**os.environ, "ADMIN_TOKEN": TOKEN, "PORT": str(port(copy))}
    env.pop("STET_CORES", None)
    processors = sorted(os.sched_getaffinity(0))[-1:] if has_one_processor else os.sched_getaffinity(0)
    process = subprocess.Popen([os.environ["PROGRAM"]], env=env, preexec_fn=lambda: os.sched_setaffinity(0, processors))
    try:
        wait_until_up(copy)
        yield
    finally:
        process.terminate()
        process.wait()


def add_program(open_places, reserved=(), name="Law"):
    return call("POST", "/programs", {"name": name, "open_places": open_places, "reserved": reserved})["id"]


def hardest_reserves(places, rare_places):
    """Nobody qualifies for `rare`, and each of its places that's passed to the open category moves
    someone up out of every one of the other 49."""
    reserved = [{"code": f"r{n}", "places": places, "requires": ["school"], "passes_to": ["open"]} for n in range(49)]
    return reserved + [{"code": "rare", "places": rare_places, "requires": ["rare"], "passes_to": ["open"]}]


def add_people(count):
    """Adds applicants' accounts. Returns a condition that picks those out."""
    first = sql(f"""
        with added as (
          insert into account (name, role, cpf)
          select 'Person ' || n, 'applicant', lpad((n + (select max(id) from account))::text, 11, '0')
          from generate_series(1, {count}) n returning id
        )
        select min(id) from added
        """)
    return f"account.id >= {first}"


def add_applicants(program, count, verified="false"):
    """New people apply, and are scored. The applications that meet `verified` are verified for `school`."""
    sql(f"""
        with applied as (
          insert into application (program_id, applicant_id, score)
          select {program}, id, id * 7919 % 100000 / 100.0 from account where {add_people(count)} returning id
        )
        insert into claim (application_id, criterion, evidence, status)
        select id, 'school', 'a certificate', 'verified' from applied where {verified}
        """)


def sign_in(condition, count):
    """Returns the ids of that many such applications, each with a token for its owner."""
    lines = sql(f"select id, applicant_id from application where {condition} limit {count}").split()
    rows = [line.split("|") for line in lines]
    return [(id, call("POST", f"/accounts/{account}/token")["token"]) for id, account in rows]


def close(program):
    call("POST", f"/programs/{program}/close")


def run_round(program, respond_by=FAR_OFF, copy=0):
    return call("POST", f"/programs/{program}/rounds", {"respond_by": respond_by}, copy=copy)


def run_joint_round(programs):
    return call("POST", "/rounds", {"program_ids": programs, "respond_by": FAR_OFF})["rounds"]


def places_filled(summary):
    return sum(tally["filled"] for tally in summary["categories"])


def decline(condition):
    sql(f"""
        update application set status = 'declined', category = null, origin = null
        where status = 'offered' and {condition}
        """)


def let_lapse(condition):
    """Has the lowest ranked of those offers lapse, too long ago to wait for. Returns its id."""
    return sql(f"""
        update application set respond_by = now() - interval '1 minute' where id = (
          select id from application where status = 'offered' and {condition} order by score limit 1)
        returning id
        """)


def extend(id):
    """Returns the offer's category, or the code that it was refused with."""
    try:
        return call("POST", f"/applications/{id}/extend", {"respond_by": "2999-06-01T00:00:00Z"})["category"]
    except urllib.error.HTTPError as refusal:
        return json.load(refusal)["code"]
