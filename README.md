# Filling reserved university places

An HTTP service on Postgres that fills a degree program's open and reserved places, in rounds of
offers. Staff set up the places and say where unused ones go. Applicants claim criteria such as public
schooling, and reviewers verify them. Each round makes offers and waiting lists, and tells each
applicant what they qualified for and where the cutoffs fell. NOTES.md has the rules.

A person holds one place in the whole university, and an unanswered offer is a place. Applicants list
their applications in order, and a joint round gives out several programs' places at once. Someone who
wins a place that they listed above their own is switched to it, even if they'd enrolled. To stay put,
they list their present program first. Someone who lists nothing gets the earliest that they applied to
and can win, and then waits for no other.

**Staff: run programs together.** A round of one program goes by the lists too, but a place that's left
in another stays vacant until that one's next round. And the first program to run still takes someone
who has listed nothing.

**Where several results keep the rules,** you get the one that the programs' offers lead to. They take
turns, in order of id, to offer their vacant places by rank, and each applicant keeps the best so far.
So two holders who'd like each other's places don't swap. And if each of two applicants ranks first in
the other's first choice, both get their second. Each program is then worked out again without those
who left, so that its transfers and call-backs are only for those who stay. NOTES.md has two rare
exceptions: a round where no result keeps every rule, and someone who'd be passed over in an earlier
unlisted program. A round can also miss such a result (Limits, below).

**An answer or an extension that arrives in time counts,** at any copy of the server, as long as it's held
up for less than 30 seconds. So a round, an extension or an overturned claim that has to end a lapsed
offer first waits until 30 seconds after its deadline. A late answer is still refused.

**Staff can extend an offer,** even after it has lapsed and rounds have run. The new deadline has to be
in the future (400, `deadline_passed`) and later than the offer's own (400, `deadline_not_later`). Like
a round's, it can't be past the end of 9999 in UTC (400, `deadline_too_distant`). A lapsed offer comes
back in the same category, but nobody is put out for it. So it's refused with 409 while one of these is
true, with the first code that applies. The sooner staff extend it the better.

| Code | Why |
|-|-|
| `not_qualified` | A claim that the category needs has been overturned |
| `place_taken` | The category has no vacant place, and none that it may borrow |
| `placed_elsewhere` | The applicant has a place in another program. As things stand, giving that up is all that it needs. But it's final, and a round or another extension could come in between |

**A new setup can't drop a criterion that has been claimed,** even to correct its spelling. If a category
required it and none now would, a pending or verified claim to it in that program gets the setup refused
with 409 and `criterion_claimed`. The error names one such criterion. Claims of withdrawn applications
count, and those of canceled ones don't. The way through is for reviewers to reject those claims (with
`overturn`, if they're verified), for staff to change the setup, and for applicants to claim again before
applications close.

## Limits
- **A request that's held up for 30 seconds or more isn't protected,** as behind several large rounds in a
  row. An answer then fails with 503, and staff have to extend the offer. An extension goes on waiting,
  for up to two minutes, but a round or another extension may have taken the place by then.
- **A joint round can leave someone out and a place empty, though a result that keeps every rule would
  seat them.** It makes ten attempts to find one, and otherwise keeps the numbered rules in NOTES.md. A
  place can then stay passed to a category for someone who ends in another program, and a further round
  doesn't mend it. Of 9 million small random rounds, 62 missed such a result, and 16 left someone out.
- **An extended offer that lapses again can be refused its own vacant place.** That happens if the place
  was borrowed by an extension, and not given by the latest round, and someone has since come to wait
  for its lender. The code is `place_taken`. Extending it again before it lapses avoids that.

## Running it
It needs Postgres 14 or later.

    export ADMIN_TOKEN=$(openssl rand -hex 16)   # signs in the first member of staff
    stet run        # serves it at http://127.0.0.1:8080, on a development database
    stet release    # writes a build to out/, which uses the database that DATABASE_URL names

HOST and PORT say where it listens, and HOSTS lists the names that it answers to. Any number of copies
can share a database, and their clocks have to agree with its. Don't set STET_CORES to 1, or a large
round keeps the server from hearing answers for a second or so, which can make them late. An upgrade
doesn't start if stored rows already break one of the database's rules (below), so mend those first.
Nobody's place is taken away for you.

## An example
With the same ADMIN_TOKEN, an empty database, curl and jq:

```sh
URL=${URL:-http://127.0.0.1:8080}
get()  { curl -fsS "$URL$2" -H "Authorization: Bearer $1"; }
post() { curl -fsS "$URL$2" -H "Authorization: Bearer $1" --json "${3:-}"; }
join() { post "$ADMIN_TOKEN" "/accounts/$(post "$ADMIN_TOKEN" /accounts "$1" | jq .id)/token" | jq -r .token; }

post "$ADMIN_TOKEN" /programs '{"name": "Medicine", "open_places": 1, "reserved": [
  {"code": "school", "places": 0, "requires": ["public_school"], "passes_to": ["open"]},
  {"code": "income", "places": 1, "requires": ["public_school", "low_income"],
   "passes_to": ["school", "open"]}]}'

rui=$(join '{"name": "Rui", "role": "reviewer"}')
ana=$(join '{"name": "Ana", "role": "applicant", "cpf": "11144477735"}')
bia=$(join '{"name": "Bia", "role": "applicant", "cpf": "12345678909"}')
post "$ana" /programs/1/applications
post "$bia" /programs/1/applications
post "$bia" /applications/2/claims '{"criterion": "public_school", "evidence": "Transcript 4471"}'
post "$rui" /claims/1/reviews '{"decision": "verified"}'

post "$ADMIN_TOKEN" /programs/1/scores '{"scores": [
  {"application_id": 1, "score": 780.5}, {"application_id": 2, "score": 702.25}]}'
post "$ADMIN_TOKEN" /programs/1/close
post "$ADMIN_TOKEN" /programs/1/rounds '{"respond_by": "2099-02-01T21:00:00-03:00"}'

post "$bia" /applications/2/accept && echo
get "$bia" /applications/2/explanation | jq -r '.categories[] | "\(.code): \(.message)"'
```

Ana wins the open place. Nobody qualifies for `income`, so its place passes to `school`, and Bia reads:

```text
open: You qualified, but at rank 2 you were below the cutoff. The cutoff was rank 1, with a score of 780.50.
school: You hold a place in this category. The cutoff was rank 2, with a score of 702.25.
income: You didn't qualify, as you had no verified claim to: low_income.
```

## Routes
Each takes a bearer token. A list is `{"items", "next"}`, and takes `limit` and `after`. A refusal is
`{"error"}`, often with a `"code"`. A write that's repeated with the same `Idempotency-Key` is done once.

| Route | Who | What it does |
|-|-|-|
| `POST /accounts` | Staff | Adds `{name, role, cpf}`. The role is `applicant`, `reviewer` or `staff`, and only an applicant has a cpf, whose check digits have to be right |
| `GET /accounts?cpf=` | Staff | Lists accounts |
| `POST`, `DELETE /accounts/:id/token` | Staff | Issues a token in place of the last, or revokes it. Account 1's is ADMIN_TOKEN, so change that setting instead |
| `POST /programs`, `PUT /programs/:id` | Staff | Sets `{name, open_places, reserved}`. Applicants are considered for `open`, and then for the others in order |
| `GET /programs`, `/programs/:id` | Anyone | Shows programs |
| `POST /programs/:id/close`, `/reopen` | Staff | Ends or resumes applications and claims |
| `POST /programs/:id/applications` | Applicant | Applies |
| `PUT /choices` | Applicant | Lists their `{application_ids}`, most wanted first. Each then shows its position as `choice` |
| `POST /programs/:id/scores` | Staff | Sets up to 1,000 scores, all or none |
| `GET /applications?program_id=&status=&is_scored=`, `/applications/:id` | Owner, staff | Shows applications as they are now |
| `POST /applications/:id/accept`, `/decline`, `/withdraw` | Owner | Answers an offer, or leaves |
| `POST /applications/:id/cancel` | Staff | Ends an application, and frees its place |
| `POST /applications/:id/extend` | Staff | Gives an unanswered or lapsed offer a later `{respond_by}` |
| `POST /applications/:id/claims` | Owner | Claims `{criterion, evidence}` |
| `DELETE /claims/:id` | Owner | Takes back a pending claim |
| `GET /claims?program_id=&application_id=&status=`, `/claims/:id`, `/claims/:id/reviews` | Owner, reviewer, staff | Shows claims, and the decisions on each |
| `POST /claims/:id/reviews` | Reviewer | Decides `{decision, reason, overturn}`, as `verified` or `rejected` |
| `POST /programs/:id/rounds` | Staff | Runs the next round, whose offers last until `{respond_by}` |
| `POST /rounds` | Staff | Runs the next round of each of `{program_ids, respond_by}` together, all or none, and returns their `{rounds}` by program id |
| `GET /programs/:id/rounds`, `/rounds/:number` | Anyone | Shows rounds, and one's cutoffs, counts and transfers |
| `GET /programs/:id/rounds/:number/offers`, `/ranking`, `/waiting/:category` | Staff | Lists its new offers and switches, everyone's outcome, or a waiting list |
| `GET /applications/:id/explanation?round=` | Owner, staff | Explains a round, by default their last. `placed_in` is the program where they then held a place |

An application is `waiting`, `offered`, `enrolled`, `declined`, `expired`, `withdrawn` or `canceled`. A
place's `category` is where it was won, and its `origin` is whose place it was. If someone
comes to wait for a place that was lent, as by winning an appeal, the borrowing category's next vacancy
calls it back. Its holder takes over the vacant place, so only their `origin` changes.

A round's outcome for an application is `offered`, `switched` (from another program), `kept`, `moved` (to
an earlier category), `waiting`, or `placed_elsewhere` if they sat it out for a place that they prefer.

## What's proved, and what isn't
The numbers are those of the rules in NOTES.md. Someone *sits a program out* if they end the round with a
place that they prefer.

**Proved** of what a round works out for each program, for any setup, applicants and earlier holders
(src/results_rules.stet, which rests on src/allocation_rules.stet):
- Everyone that it's given is ranked once, by score and then by who applied first.
- Whoever is newly placed in a category has its criteria verified. Everyone above them who qualifies, and
  doesn't sit the program out, has a place there or in an earlier category (1, 2, 5).
- Nobody who holds a place loses it, unless they sit the program out, or is moved to a later category.
  Nobody's outcome is `offered` if they held one, here or in another program (3).
- Filled and unfilled places add up to those configured: for each category once its transfers are
  counted, and for the program (4).
- A place is only passed on if its own category has no use for it, only to a category on its list, and
  never past one that has someone waiting. None stays unfilled while its category or its list has someone
  waiting (5). Someone who sits the program out doesn't count as waiting, and a place that an earlier
  round passed on can stay where it went.
- But if it stays there while someone is waiting for the category that lent it, nobody is newly placed
  in the one that borrowed it, by an offer or by a move (9). All of the above holds of a round that calls
  places back, too (10).
- Each waiting list has just those who qualify and are waiting, numbered from 1 in order of rank.
- Each outcome and count agrees with the places. A cutoff is the rank and score of the category's lowest
  ranked holder, and nobody waits above it unless that holder won their place in an earlier round.

**Checked on every round,** before anything is saved. It's proved that a round which passes the check
keeps these (src/matching_rules.stet), but only tested that none fails it:
- Those who sit a program out are exactly those who end the round with another place, and haven't listed
  this program above it (2, 5). Their `placed_in` is that place's program.
- Nobody ends with two places. A holder keeps theirs, or gets one that they listed above it (3).

**Proved of a round's whole result,** once it has passed that check (`work_out`, in src/results.stet):
- Each outcome is the right one. Someone who's new to a program is `switched` if they held a place, and
  otherwise `offered`. A holder who stays is `kept` in the same category, and otherwise `moved`. The rest
  are `placed_elsewhere` if they sit the program out, and otherwise `waiting`.
- Only someone who ends with a place in another program is `placed_elsewhere`, and only someone who began
  with one is `switched`. This assumes that nobody applies to a program twice, which the database
  ensures, and that each holder's place was read correctly, which is only tested.

Also proved:
- When a round keeps, moves or switches a holder, they stay `offered` or `enrolled` as they were, and have
  no less time to answer.
- For each category, an explanation's cutoff, waiting position, unmet criteria and `reason` agree with the
  round's record. `no_places` means that nobody holds a place there, even if it has some that are lent out.
  The rest of the explanation is only tested, including the wording of each `message`.
- A setup that's accepted has no repeated code, and only passes places to its own categories.
- Outside a round, nobody gets a place without an offer. Only an extension brings back a lapsed offer, and
  nothing brings back a declined or canceled application. That rounds leave those out is only tested.
- When an extension looks for a place to borrow, it finds the earliest category that may lend one, if any
  may. That category has a vacant place, and passes places to the offer's category. Nobody is waiting for
  the lender, or for a category earlier on its list (5). Finding what's vacant and who's waiting is only
  tested, and so is when to look. Until the program's next round, a lapsed offer gets back the place that
  the last round gave it, if that's vacant, even a borrowed one that someone is now waiting for.

The proofs start from the rows as they were read, and stop at the values to be saved or sent. They cover
the calls that return: a round whose rows made no sense would panic, and save nothing. The step that fills
one program's vacant places is proved to end, but a whole round isn't.

**Checked by the database** at each commit, whichever program writes (src/database.stet):
- An account holds at most one place in the university (3), and no category gives out more of its own
  places than it has (4).
- A holder has a verified claim to each of their category's criteria, and their place is that category's
  own or came from one that lists it (5).
- A round, its entries and its tallies can't be edited, deleted or added to. Nor can a program's
  categories once it has a round, and an application can't change its program or its applicant (6).
- The open category, which has no criteria, can only come first (1).
- No offer is ended as lapsed until 30 seconds after its deadline (14), and no offer's deadline is past
  the end of 9999.

**Checked by the compiler:** a write to a program's rows needs that program's lock (`Locked`, in
src/access.stet). The exceptions are adding a program, and the ending of lapsed offers by a round or an
extension. A list of choices belongs to no program, and needs none. That each
write waits for the lock, and reads what it depends on afterward, is tested route by route. Every
write also needs a caller whose token is held until the commit (`HeldToken`). That holding it keeps out
a revoked one (8) is tested for each role.

**Only tested:**
- Reading applicants, claims, choices, places and the setup into a round, saving its result, and the SQL
  that lists its offers, waiting lists and transfers. Generated histories of two programs compare these
  with a model, over generated setups, lists, joint rounds, answers, cancellations, overturned claims,
  deadlines and extensions.
- That an extension only makes a deadline later (12), changes nobody else's application (13), and is
  refused just when it should be. The histories compare each one with the model, and give up any place
  that's said to be in the way, to see that the extension then works (16). In a program of 50,000, an
  extension takes about 0.1 seconds.
- That a timely answer or extension counts (13, 14). A generated test holds one up while rounds, extensions
  and reviews are sent, and a script races 700 acceptances in one copy with rounds in another.
- That a setup is refused just if it drops a criterion with a standing claim (15), over generated setups
  and claims.
- That a joint round ends, that someone who lists nothing gets the earliest that they can win, and that
  each program's result is what it would be if those who sit it out had never come. A test compares
  40,000 small rounds with that, and where one differs, searches to see that no such result exists.
- That a joint round is saved for all of its programs or none (11), when one is refused and under faults.
- Giving back borrowed places, which category passes a place on first, and requests that race.
- That a vacancy is used to call a place back before it's left empty or passed on, which lender goes
  first, and that the holder who takes it over keeps their status and deadline.
- That a new account's CPF is valid. A test draws the first nine digits, and tries every ending.
- Deadlines, including one that passes while a round or an answer is waiting.
- Who may see what (7). One test tries every route as another applicant. Three more play a scene with
  different claims, scores and results, and compare all that another applicant or a reviewer is sent.
  They don't compare how long replies take, and leave out the writes that are only for staff.
- Rounds of 50,000 applicants for 10,000 places, which take about 5 seconds each, and that a round
  reads rows in proportion to its size, whether Postgres's statistics are fresh, stale or missing.
- Joint rounds of 100 programs and 100,000 applications, which take 10 to 15 seconds. One is a single
  chain of 50,000 switches.
