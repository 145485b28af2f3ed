#!/usr/bin/env python3
"""Runs the largest joint rounds through the built server: 100 programs and 100,000 applications.

As in large.py, the database's statistics are stale. The server has one processor, which is the hardest
case for its other requests.
"""
import time
from concurrent.futures import ThreadPoolExecutor

from harness import (
    add_people, add_program, call, close, decline, empty_database, hardest_reserves, places_filled,
    run_joint_round, server, sql,
)

PROGRAMS = 100
APPLICATIONS = 100_000


def add_programs(open_places, reserved):
    ids = [add_program(open_places, reserved) for _ in range(PROGRAMS)]
    for id in ids:
        close(id)
    return ids


def longest_silence(running):
    """An answer is timed from when the server hears it, so one that goes unheard can become late."""
    longest = 0
    while not running.done():
        sent = time.monotonic()
        call("GET", "/programs?limit=1")
        longest = max(longest, time.monotonic() - sent)
        time.sleep(0.05)
    return longest


def run_and_check(ids):
    """Returns how many places were filled."""
    assert sql("select count(*) from application") == str(APPLICATIONS)
    began = time.monotonic()
    with ThreadPoolExecutor() as pool:
        running = pool.submit(run_joint_round, ids)
        unheard = longest_silence(running)
    rounds, took = running.result(), time.monotonic() - began
    assert took < 60
    assert unheard < took / 15, (unheard, took)
    assert [one["program_id"] for one in rounds] == ids
    filled = sum(map(places_filled, rounds))
    assert sql("select count(*) from application where category is not null") == str(filled)
    return filled


def crowded(each=2, places=4):
    """Everyone applies to `each` programs, and most list them. Every program has the hardest shape,
    with 90 times `places` in all."""
    ids = add_programs(places, hardest_reserves(places, rare_places=40 * places))
    add_people(APPLICATIONS // each)
    sql(f"""
        select setseed(0.5);
        insert into application (program_id, applicant_id, score)
          select (id + n * (array[1, 3, 7, 9, 11, 13, 17])[id % 7 + 1]) % {PROGRAMS} + 1, id, random() * 1000
          from account, generate_series(1, {each}) n where role = 'applicant';
        insert into claim (application_id, criterion, evidence, status)
          select id, 'school', 'a certificate', 'verified' from application where applicant_id % 10 <> 0;
        insert into choices
          select applicant_id, array_agg(id order by random()) from application
          where applicant_id % 3 <> 0 group by applicant_id
        """)
    assert run_and_check(ids) == 90 * places * PROGRAMS
    decline("applicant_id % 4 = 1")
    run_and_check(ids)
    assert int(sql("select count(*) from entry where outcome = 'switched'")) > 100


def chain():
    """50,000 holders each prefer the next program, and one vacancy lets them all switch in turn."""
    people = APPLICATIONS // 2
    ids = add_programs(people // PROGRAMS, [])
    add_people(people)
    sql(f"""
        insert into application (program_id, applicant_id, score, status, category, origin)
          select id % {PROGRAMS} + 1, id, 1, 'enrolled', 'open', 'open' from account where role = 'applicant';
        insert into application (program_id, applicant_id, score)
          select (id + 1) % {PROGRAMS} + 1, id, id from account where role = 'applicant';
        insert into choices select applicant_id, array[id] from application where status = 'waiting';
        update application set status = 'withdrawn', category = null, origin = null where applicant_id = 2
        """)
    assert run_and_check(ids) == people - 1
    assert sql("select count(*) from entry where outcome = 'switched'") == str(people - 1)


for scene in [crowded, chain]:
    with server(has_one_processor=True):
        scene()
    empty_database()
