#!/usr/bin/env python3
"""Acceptances queue in one copy of the server while their deadline passes, and rounds start in another.

There are more of them than a copy has connections, or runs requests at once.
"""
import http.client
import os
import subprocess
import time
from concurrent.futures import ThreadPoolExecutor
from datetime import datetime, timezone

from harness import call, port, server, sql

TIMELY = 700


def add_program(places):
    program = call("POST", "/programs", {"name": "Law", "open_places": places})["id"]
    call("POST", f"/programs/{program}/close")
    return program


def run_round(program, respond_by, copy):
    body = {"respond_by": datetime.fromtimestamp(respond_by, timezone.utc).isoformat()}
    return call("POST", f"/programs/{program}/rounds", body, copy=copy)


def send_acceptance(id, token):
    connection = http.client.HTTPConnection("127.0.0.1", port(0), timeout=60)
    connection.request("POST", f"/applications/{id}/accept", headers={"authorization": f"Bearer {token}"})
    return connection


def main():
    law, medicine = add_program(TIMELY + 1), add_program(1)
    sql(f"""
        insert into account (name, role, cpf)
          select 'Person ' || n, 'applicant', lpad(n::text, 11, '0') from generate_series(0, {TIMELY}) n;
        insert into application (program_id, applicant_id, score)
          select {law}, id, 1 from account where role = 'applicant'
        """)
    rows = [line.split("|") for line in sql("select id, applicant_id from application").split()]
    late, *timely = [(id, call("POST", f"/accounts/{account}/token")["token"]) for id, account in rows]
    deadline = time.time() + 8
    run_round(law, deadline, copy=0)

    # This stands in for a long round that includes Law.
    lock = f"select id from program where id = {law} for update; select pg_sleep({deadline + 2 - time.time()})"
    with subprocess.Popen(["psql", os.environ["DATABASE_URL"], "-c", lock], stdout=subprocess.DEVNULL):
        time.sleep(0.5)
        answers = [send_acceptance(*one) for one in timely]
        time.sleep(deadline + 0.5 - time.time())
        answers.append(send_acceptance(*late))
        with ThreadPoolExecutor() as pool:
            rounds = list(pool.map(lambda id: run_round(id, deadline + 3600, copy=1), [medicine, law]))

    statuses = [one.getresponse().status for one in answers]
    assert statuses == [200] * TIMELY + [409], statuses.count(200)
    assert rounds[1]["categories"][0]["filled"] == TIMELY, rounds[1]
    assert call("GET", f"/applications/{late[0]}")["status"] == "expired"


with server(copy=0), server(copy=1):
    main()
