#!/usr/bin/env python3
"""Runs the largest joint rounds through the built server: 100 programs and 100,000 applications.

As in large.py, the applicants are written straight to the database, whose statistics are stale.
The server has one processor, which is the hardest case for its other requests.
"""
import time
from concurrent.futures import ThreadPoolExecutor

from harness import call, server, sql

PROGRAMS = 100
APPLICATIONS = 100_000


def add_programs(open_places, reserved):
    setup = {"name": "Law", "open_places": open_places, "reserved": reserved}
    ids = [call("POST", "/programs", setup)["id"] for _ in range(PROGRAMS)]
    for id in ids:
        call("POST", f"/programs/{id}/close")
    return ids


def add_people(count):
    sql(f"""
        insert into account (name, role, cpf)
        select 'Person ' || n, 'applicant', lpad(n::text, 11, '0') from generate_series(1, {count}) n
        """)


def longest_silence(running):
    """An answer is timed from when the server hears it, so one that goes unheard can become late."""
    longest = 0
    while not running.done():
        sent = time.monotonic()
        call("GET", "/programs?limit=1")
        longest = max(longest, time.monotonic() - sent)
        time.sleep(0.05)
    return longest


def run_round(ids):
    """Returns how many places were filled."""
    assert sql("select count(*) from application") == str(APPLICATIONS)
    began = time.monotonic()
    body = {"program_ids": ids, "respond_by": "2999-01-01T00:00:00Z"}
    with ThreadPoolExecutor() as pool:
        running = pool.submit(call, "POST", "/rounds", body)
        unheard = longest_silence(running)
    rounds, took = running.result()["rounds"], time.monotonic() - began
    assert took < 60
    assert unheard < took / 15, (unheard, took)
    assert [one["program_id"] for one in rounds] == ids
    filled = sum(tally["filled"] for one in rounds for tally in one["categories"])
    assert sql("select count(*) from application where category is not null") == str(filled)
    return filled


def crowded(each=2, places=4):
    """Everyone applies to `each` programs, and most list them. Every program has the hardest shape
    from large.py, with 90 times `places` in all. Each that's passed on moves 49 people up."""
    people = APPLICATIONS // each
    reserved = [
        {"code": f"r{n}", "places": places, "requires": ["school"], "passes_to": ["open"]}
        for n in range(49)
    ]
    reserved.append({"code": "rare", "places": 40 * places, "requires": ["rare"], "passes_to": ["open"]})
    ids = add_programs(places, reserved)
    add_people(people)
    sql(f"""
        select setseed(0.5);
        insert into application (program_id, applicant_id, score)
          select (id + n * (array[1, 3, 7, 9, 11, 13, 17])[id % 7 + 1]) % {PROGRAMS} + 1, id, random() * 1000
          from account, generate_series(1, {each}) n where role = 'applicant';
        insert into claim (application_id, criterion, evidence, status)
          select id, 'school', 'a certificate', 'verified' from application where applicant_id % 10 <> 0;
        insert into choices
          select applicant_id, array_agg(id order by random()) from application
          where applicant_id % 3 <> 0 group by applicant_id
        """)
    assert run_round(ids) == 90 * places * PROGRAMS
    sql("""
        update application set status = 'declined', category = null, origin = null
        where status = 'offered' and applicant_id % 4 = 1
        """)
    run_round(ids)
    assert int(sql("select count(*) from entry where outcome = 'switched'")) > 100


def chain():
    """50,000 holders each prefer the next program, and one vacancy lets them all switch in turn."""
    people = APPLICATIONS // 2
    ids = add_programs(people // PROGRAMS, [])
    add_people(people)
    sql(f"""
        insert into application (program_id, applicant_id, score, status, category, origin)
          select id % {PROGRAMS} + 1, id, 1, 'enrolled', 'open', 'open' from account where role = 'applicant';
        insert into application (program_id, applicant_id, score)
          select (id + 1) % {PROGRAMS} + 1, id, id from account where role = 'applicant';
        insert into choices select applicant_id, array[id] from application where status = 'waiting';
        update application set status = 'withdrawn', category = null, origin = null where applicant_id = 2
        """)
    assert run_round(ids) == people - 1
    assert sql("select count(*) from entry where outcome = 'switched'") == str(people - 1)


for scene in [crowded, chain]:
    with server(has_one_processor=True):
        scene()
    sql("set client_min_messages = warning; drop schema public cascade; create schema public")
