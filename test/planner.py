#!/usr/bin/env python3
"""Checks that a round's work is in proportion to its size, though the planner's statistics can't
know of a round that's still being saved.

It counts the rows that Postgres reads, which unlike the time is the same on any machine.
"""
import time

from harness import call, server, sql

APPLICANTS = 5_000

# Work that grows with the square of the size reads thousands.
MOST_ROWS_PER_APPLICANT = 200


def add_program(applicants):
    """Has a place for one in five. Half of them qualify for the reserved half."""
    places = applicants // 10
    school = {"code": "school", "places": places, "requires": ["school"], "passes_to": ["open"]}
    setup = {"name": "Law", "open_places": places, "reserved": [school]}
    program = call("POST", "/programs", setup)["id"]
    sql(f"""
        with people as (
          insert into account (name, role, cpf)
          select 'Person ' || n, 'applicant', lpad(({program} * 100000 + n)::text, 11, '0')
          from generate_series(1, {applicants}) n returning id
        ), applied as (
          insert into application (program_id, applicant_id, score)
          select {program}, id, id * 7919 % 100000 / 100.0 from people returning id
        )
        insert into claim (application_id, criterion, evidence, status)
        select id, 'school', 'a certificate', 'verified' from applied where id % 2 = 0
        """)
    call("POST", f"/programs/{program}/close")
    return program


def run_round(program):
    return call("POST", f"/programs/{program}/rounds", {"respond_by": "2999-01-01T00:00:00Z"})


def rows_read():
    """A connection only reports its counts for certain once it has closed."""
    while sql("""
        select count(*) from pg_stat_activity
        where datname = current_database() and usename = current_user and pid <> pg_backend_pid()
        """) != "0":
        time.sleep(0.1)
    return int(sql("select sum(seq_tup_read + coalesce(idx_tup_fetch, 0)) from pg_stat_user_tables"))


with server():
    for _ in range(12):
        run_round(add_program(10))
    sql("analyze account, application, claim, entry")
    program = add_program(APPLICANTS)
    sql("analyze account, application, claim")
    for _ in range(2):
        assert sum(one["filled"] for one in run_round(program)["categories"]) == APPLICANTS // 5
        sql("""
            update application set status = 'declined', category = null, origin = null
            where status = 'offered' and id % 3 = 1
            """)

each = rows_read() // APPLICANTS
assert each <= MOST_ROWS_PER_APPLICANT, f"{each} rows were read for each applicant"
