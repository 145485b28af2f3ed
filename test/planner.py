#!/usr/bin/env python3
"""Checks that a program's work is in proportion to its size, whenever the planner's statistics were
taken. They can never know of a round that's still being saved.

It counts the rows that Postgres reads, which unlike the time is the same on any machine.
"""
import itertools
import time

from harness import (
    add_applicants, add_program, call, close, decline, empty_database, extend, let_lapse, places_filled,
    run_joint_round, run_round, server, sql,
)

APPLICANTS = 5_000
TABLES = ["account", "program", "category", "application", "choices", "claim", "round", "entry", "tally"]
MOMENTS = ["small rounds", "applications", "large round"]

# Work that grows with the square of the size reads thousands.
MOST_ROWS_PER_APPLICANT = 200


def program_with(applicants):
    """Has a place for one in five. Half of them qualify for the reserved half."""
    places = applicants // 10
    school = {"code": "school", "places": places, "requires": ["school"], "passes_to": ["open"]}
    program = add_program(places, [school])
    add_applicants(program, applicants, verified="id % 2 = 0")
    return program


def play(analyzed_at):
    """Takes a large program through two rounds and a joint one, after some small ones have had theirs."""

    def reach(moment):
        if moment in analyzed_at:
            sql(f"analyze {', '.join(TABLES)}")

    sql("".join(f"alter table {table} set (autovacuum_enabled = off);" for table in TABLES))
    for _ in range(12):
        small = program_with(10)
        close(small)
        run_round(small)

    reach("small rounds")
    program = program_with(APPLICANTS)
    reach("applications")
    ids = sql(f"select id from application where program_id = {program} limit 1000").split()
    scores = [{"application_id": int(id), "score": 500} for id in ids]
    call("POST", f"/programs/{program}/scores", {"scores": scores})
    close(program)
    for number in [1, 2]:
        assert places_filled(run_round(program)) == APPLICANTS // 5
        for path in ["ranking", "offers", "waiting/school"]:
            assert call("GET", f"/programs/{program}/rounds/{number}/{path}")["items"], path
        assert call("GET", f"/applications/{ids[0]}/explanation?round=1")["round"] == 1
        decline("id % 3 = 1")
        sql("""
            update application set respond_by = now() - interval '1 minute'
            where status = 'offered' and id % 3 = 2
            """)
        reach("large round")

    # They've all applied to another program too, and list it. So its places go to some who switch.
    other = add_program(APPLICANTS // 5, name="Medicine")
    sql(f"""
        with applied as (
          insert into application (program_id, applicant_id, score)
          select {other}, applicant_id, score from application where program_id = {program}
          returning id, applicant_id
        )
        insert into choices select applicant_id, array[id] from applied
        """)
    close(other)
    late = let_lapse(f"program_id = {program}")
    run_joint_round([program, other])
    offers = call("GET", f"/programs/{other}/rounds/1/offers")["items"]
    assert any(line["outcome"] == "switched" for line in offers)
    assert extend(late) == "place_taken"  # Which it only says once it has seen who's waiting.


def rows_read():
    """A connection only reports its counts for certain once it has closed."""
    while sql("""
        select count(*) from pg_stat_activity
        where datname = current_database() and usename = current_user and pid <> pg_backend_pid()
        """) != "0":
        time.sleep(0.1)
    return int(sql("select sum(seq_tup_read + coalesce(idx_tup_fetch, 0)) from pg_stat_user_tables"))


too_many = {}
for count in range(len(MOMENTS) + 1):
    for analyzed_at in itertools.combinations(MOMENTS, count):
        with server():
            play(analyzed_at)
        each = rows_read() // APPLICANTS
        print(f"{each:6} rows for each applicant, if analyzed after {analyzed_at}", flush=True)
        if each > MOST_ROWS_PER_APPLICANT:
            too_many[analyzed_at] = each
        empty_database()

assert not too_many, too_many
