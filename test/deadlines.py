#!/usr/bin/env python3
"""Acceptances queue in one copy of the server while their deadline passes, and rounds start in another.

There are more of them than a copy has connections, or runs requests at once.
"""
import http.client
import os
import subprocess
import time
from concurrent.futures import ThreadPoolExecutor
from datetime import datetime, timezone

from harness import add_applicants, add_program, call, close, port, run_round, server, sign_in

TIMELY = 700


def rfc_3339(seconds):
    return datetime.fromtimestamp(seconds, timezone.utc).isoformat()


def send_acceptance(id, token):
    connection = http.client.HTTPConnection("127.0.0.1", port(0), timeout=60)
    connection.request("POST", f"/applications/{id}/accept", headers={"authorization": f"Bearer {token}"})
    return connection


def main():
    law, medicine = add_program(TIMELY + 1), add_program(1)
    add_applicants(law, TIMELY + 1)
    close(law)
    close(medicine)
    late, *timely = sign_in(f"program_id = {law}", TIMELY + 1)
    deadline = time.time() + 8
    run_round(law, rfc_3339(deadline), copy=0)

    # This stands in for a long round that includes Law.
    lock = f"select id from program where id = {law} for update; select pg_sleep({deadline + 2 - time.time()})"
    with subprocess.Popen(["psql", os.environ["DATABASE_URL"], "-c", lock], stdout=subprocess.DEVNULL):
        time.sleep(0.5)
        answers = [send_acceptance(*one) for one in timely]
        time.sleep(deadline + 0.5 - time.time())
        answers.append(send_acceptance(*late))
        with ThreadPoolExecutor() as pool:
            rounds = list(pool.map(lambda id: run_round(id, copy=1), [medicine, law]))

    statuses = [one.getresponse().status for one in answers]
    assert statuses == [200] * TIMELY + [409], statuses.count(200)
    assert rounds[1]["categories"][0]["filled"] == TIMELY, rounds[1]
    assert call("GET", f"/applications/{late[0]}")["status"] == "expired"


with server(copy=0), server(copy=1):
    main()
