#!/usr/bin/env python3
"""Runs the largest rounds through the built server: 50,000 applicants for 10,000 places.

The database's statistics are left stale, as they would be after a rush of applications.
"""
import time
from concurrent.futures import ThreadPoolExecutor

from harness import (
    add_applicants, add_program, call, close, decline, extend, hardest_reserves, let_lapse, places_filled,
    run_round, server, sign_in, sql,
)

APPLICANTS = 50_000


def run_and_check(program):
    summary = run_round(program)
    assert places_filled(summary) == 10_000, summary
    holders = sql("select count(*) from application where category is not null")
    assert holders == "10000", holders
    return summary


def while_accepting(work):
    """Runs `work` while a hundred applicants accept their offers, one after another."""
    tokens = sign_in("status = 'offered'", 100)

    def accept_all():
        for id, token in tokens:
            assert call("POST", f"/applications/{id}/accept", token=token)["status"] == "enrolled"
            time.sleep(0.05)

    with ThreadPoolExecutor() as pool:
        accepting = pool.submit(accept_all)
        result = work()
        accepting.result()
    return result


def main():
    reserved = hardest_reserves(100, rare_places=5_000)
    program = add_program(100, reserved)
    add_applicants(program, APPLICANTS, verified="id % 10 <> 0")

    # Nobody has claimed `rare`, which it takes a look at every claim to see.
    for categories in [reserved[:-1], reserved]:
        call("PUT", f"/programs/{program}", {"name": "Law", "open_places": 100, "reserved": categories})
    scores = [{"application_id": n, "score": n / 4} for n in range(1, 1_001)]
    call("POST", f"/programs/{program}/scores", {"scores": scores})
    close(program)

    first = run_and_check(program)
    assert first["transfers"] == [{"origin": "rare", "category": "open", "places": 5_000}], first
    assert first["categories"][0]["cutoff_rank"] == 5_100, first

    # Half of the offers are declined, which sets off the same moves and gives back borrowed places.
    decline("id % 2 = 1")
    second = while_accepting(lambda: run_and_check(program))
    assert second["categories"][0]["cutoff_rank"] == 5_100, second

    rounds = f"/programs/{program}/rounds/2"
    for path in ["ranking", "offers", "waiting/open", "waiting/r48"]:
        assert len(call("GET", f"{rounds}/{path}")["items"]) == 1_000, path
    assert call("GET", f"{rounds}/waiting/rare")["items"] == []
    assert len(call("GET", "/applications/1/explanation")["categories"]) == 51
    assert len(call("GET", f"/applications?program_id={program}&status=offered")["items"]) == 500
    assert len(call("GET", f"/claims?program_id={program}&status=verified")["items"]) == 100

    # 2,000 who are waiting win appeals for the lent places. 3,000 reserved ones fall vacant with
    # nobody left to take them, so they pass to the open category, and call those back. The other
    # reserved holders then move up, so all 4,900 of those places end there.
    sql("""
        update claim set status = 'rejected' from application
        where application.id = application_id and application.status = 'waiting';
        insert into claim (application_id, criterion, evidence, status)
          select id, 'rare', 'a certificate', 'verified' from application
          where status = 'waiting' order by score limit 2000
        """)
    decline("""
        id in (
          select id from application where status = 'offered' and category <> 'open'
          order by score desc limit 3000)
        """)
    late = let_lapse("category = 'open'")
    tallies = run_and_check(program)["categories"]
    assert tallies[0]["received"] == 4_900 + 3_000, tallies[0]
    assert (tallies[-1]["filled"], tallies[-1]["passed_on"]) == (2_000, 3_000), tallies[-1]

    # That round gave away a lapsed offer's place. To borrow another, it has to look at all who wait.
    assert extend(late) == "place_taken"
    other = let_lapse("category = 'open' and origin = 'rare'")
    assert (extend(late), extend(other)) == ("open", "place_taken")

    # Every unanswered offer lapses at once.
    sql("update application set respond_by = now() - interval '1 minute' where status = 'offered'")
    run_and_check(program)
    assert sql("select count(*) from application where status = 'offered' and respond_by < now()") == "0"


with server():
    main()
