"""What the scripts share: the built server, calls to it, and statements to its database."""
import json
import os
import shutil
import subprocess
import sys
import time
import urllib.error
import urllib.request
from contextlib import contextmanager

TOKEN = "the-admin-token-for-this-script"


def port(copy):
    return int(os.environ["PORT"]) + copy


def url(copy):
    return f"http://127.0.0.1:{port(copy)}"


def call(method, path, body=None, token=TOKEN, copy=0):
    data = None if body is None else json.dumps(body).encode()
    headers = {"authorization": f"Bearer {token}", "content-type": "application/json"}
    request = urllib.request.Request(url(copy) + path, data, headers, method=method)
    began = time.monotonic()
    with urllib.request.urlopen(request, timeout=180) as reply:
        text = reply.read()
    if time.monotonic() - began > 0.1:
        print(f"{time.monotonic() - began:6.2f} s  {method} {path}", flush=True)
    return json.loads(text) if text else None


def let_lapse(condition):
    """Has the lowest ranked of those offers lapse, too long ago to wait for. Returns its id."""
    return sql(f"""
        update application set respond_by = now() - interval '1 minute' where id = (
          select id from application where status = 'offered' and {condition} order by score limit 1)
        returning id
        """)


def extend(id):
    """Returns the offer's category, or the code that it was refused with."""
    try:
        return call("POST", f"/applications/{id}/extend", {"respond_by": "2999-06-01T00:00:00Z"})["category"]
    except urllib.error.HTTPError as refusal:
        return json.load(refusal)["code"]


def sql(statements):
    command = ["psql", os.environ["DATABASE_URL"], "-qAt", "-v", "ON_ERROR_STOP=1", "-c", statements]
    return subprocess.run(command, check=True, stdout=subprocess.PIPE, text=True).stdout.strip()


def wait_until_up(copy):
    for _ in range(300):
        try:
            return urllib.request.urlopen(url(copy) + "/healthz", timeout=5).close()
        except OSError:
            time.sleep(0.2)
    sys.exit("the server didn't start")


@contextmanager
def server(copy=0, has_one_processor=False):
    if not shutil.which("psql"):
        with open(os.environ["SKIP_FILE"], "w") as reason:
            reason.write("psql isn't installed\n")
        sys.exit(0)

    env = {**os.environ, "ADMIN_TOKEN": TOKEN, "PORT": str(port(copy))}
    env.pop("STET_CORES", None)
    processors = sorted(os.sched_getaffinity(0))[-1:] if has_one_processor else os.sched_getaffinity(0)
    process = subprocess.Popen([os.environ["PROGRAM"]], env=env, preexec_fn=lambda: os.sched_setaffinity(0, processors))
    try:
        wait_until_up(copy)
        yield
    finally:
        process.terminate()
        process.wait()
