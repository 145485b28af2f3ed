# Filling reserved university places

This is an HTTP service, on Postgres, that fills a Brazilian federal university's degree programs through
rounds of offers. Each program's places are in *categories*. One is open to everyone, and the others are
reserved for people who meet criteria such as public schooling, low income or disability.

Applicants are considered for an open place first, and each category goes by rank. A reserved place that
nobody can use is passed on, in an order that staff set. Each person holds at most one place in the
university, and can read which categories they qualified for and where the cutoffs fell.

## How a program is filled
1. Staff create everyone's accounts, and set up the program's categories.
2. Applicants apply and claim the criteria that they meet, and reviewers verify or reject each claim.
3. Staff enter the scores, close applications and run a round, which makes offers and waiting lists.
4. Applicants accept or decline before the round's deadline. Staff can extend an offer, even once it has lapsed.
5. Staff run further rounds, to fill the places that were declined or left unanswered.

Someone who applies to several programs can list them in order of preference. If they win a place that
they listed above the one that they hold, they're switched to it, even if they had enrolled. To stay put,
they list their present program first. Staff should run programs together in a *joint round*, so that a
place which someone leaves is given out at once. NOTES.md has the full rules.

## Trying it
You need Stet, Postgres 14 or later, curl 7.82 or later, and jq. This starts the server at
http://127.0.0.1:8080, on a development database. The token signs in the first member of staff.

    ADMIN_TOKEN=a-token-just-for-trying-it stet run

Then run this in a second terminal, while the database is still empty. It fills a program that has one
open place, and one for low incomes.

```sh
URL=${URL:-http://127.0.0.1:8080}
staff=a-token-just-for-trying-it
get()  { curl -fsS "$URL$2" -H "Authorization: Bearer $1"; }
post() { curl -fsS "$URL$2" -H "Authorization: Bearer $1" --json "${3:-}"; }
send() { post "$@" >/dev/null; }
join() { post "$staff" "/accounts/$(post "$staff" /accounts "$1" | jq .id)/token" | jq -r .token; }

rui=$(join '{"name": "Rui", "role": "reviewer"}')
ana=$(join '{"name": "Ana", "role": "applicant", "cpf": "11144477735"}')
bia=$(join '{"name": "Bia", "role": "applicant", "cpf": "12345678909"}')
send "$staff" /programs '{"name": "Medicine", "open_places": 1, "reserved": [
  {"code": "school", "places": 0, "requires": ["public_school"], "passes_to": ["open"]},
  {"code": "income", "places": 1, "requires": ["public_school", "low_income"],
   "passes_to": ["school", "open"]}]}'

send "$ana" /programs/1/applications
send "$bia" /programs/1/applications
send "$bia" /applications/2/claims '{"criterion": "public_school", "evidence": "Transcript 4471"}'
send "$rui" /claims/1/reviews '{"decision": "verified"}'

send "$staff" /programs/1/scores '{"scores": [
  {"application_id": 1, "score": 780.5}, {"application_id": 2, "score": 702.25}]}'
send "$staff" /programs/1/close
send "$staff" /programs/1/rounds '{"respond_by": "2099-02-01T21:00:00-03:00"}'
get "$staff" /programs/1/rounds/1/offers | jq -r '.items[] | "\(.name) is offered \(.category)."'

send "$bia" /applications/2/accept
get "$bia" /applications/2/explanation | jq -r '.categories[] | "\(.code): \(.message)"'
```

Ana wins the open place. Nobody qualifies for `income`, so its place passes to `school`, and Bia wins it.
The example prints the round's offers, and then Bia's explanation:

```text
Ana is offered open.
Bia is offered school.
open: You qualified, but at rank 2 you were below the cutoff. The cutoff was rank 1, with a score of 780.50.
school: You hold a place in this category. The cutoff was rank 2, with a score of 702.25.
income: You didn't qualify, as you had no verified claim to: low_income.
```

## What is proved, and what is only tested
`stet prove` checks the proofs, and `stet test --scripts` runs the tests. The numbers in parentheses are
those of the rules in NOTES.md. Someone *sits a program out* if they end the round with a place that they
prefer, and they then don't count as waiting there.

**These are proved of what a round works out,** for any setup, applicants and earlier holders:
- Everyone in the round is ranked once, by score and then by who applied first.
- Whoever is newly placed in a category has its criteria verified. Everyone above them who qualifies, and
  doesn't sit the program out, has a place there or in an earlier category (1, 2, 5).
- No holder is moved to a later category, or loses their place unless they sit the program out (3).
- Filled and unfilled places add up to those that staff set up (4, 10).
- A place is only passed on if its own category has no use for it, only to a category on its list, and
  never past one that has someone waiting. None stays unfilled while its category or its list has someone
  waiting (5). A place that an earlier round passed on can stay where it went.
- But while someone is waiting for the category that lent it, nobody is newly placed in the one that
  borrowed it (9).
- Each waiting list has just those who qualify and are waiting, in order of rank. Each outcome and count
  agrees with the places, and a cutoff is the rank and score of the category's lowest ranked holder.
  Nobody waits above it, unless that holder won their place in an earlier round.
- A holder who is kept, moved or switched stays offered or enrolled, and has no less time to answer.

**These are also proved:**
- An explanation's cutoffs, waiting positions, unmet criteria and reasons agree with the round's record.
- A setup that's accepted has no repeated code, and only passes places to its own categories.
- Outside a round, nobody gets a place without an offer. Only an extension brings back a lapsed offer,
  and nothing brings back a declined or canceled application. That rounds leave those out is only tested.
- When an extension has to borrow a place, it takes the earliest category's that rule 5 allows. Finding
  what's vacant and who's waiting is only tested.

The proofs start from the rows as they were read, and stop at the values to be saved or sent. They cover
the calls that return, so a round whose rows made no sense would fail, and save nothing.

**These are checked on every round,** before anything is saved. That no round fails the check is only tested.
- Nobody ends with two places, and a holder keeps theirs or gets one that they listed above it (3).
- Those who sit a program out are exactly those who end with another place, and haven't listed this
  program above it (2, 5).

**The database checks these** at each commit, whichever program writes:
- Nobody holds two places (3), and no category gives out more than it has (4).
- Only a program's first category can be open (1). A holder has a verified claim to each of their
  category's criteria, and their place is that category's own or came from one that lists it (5).
- A round's record can't be changed, and nor can a program's categories once it has a round (6).
- No offer is ended as lapsed until 30 seconds after its deadline (14), or has a deadline past 9999.

**The compiler checks** that a write holds its caller's token until the commit (8), and has the lock of the
program whose rows it changes. Only adding a program and ending a lapsed offer can do without that lock.

**Everything else is only tested,** including these:
- A round's rows are read, saved and listed correctly. Generated histories of two programs compare the
  server with a model.
- A joint round ends, and is saved for all of its programs or for none (11). Someone who lists nothing gets
  the earliest program that they can win.
- Borrowed places are given back and called back in the right order.
- An extension only makes a deadline later, changes nobody else's application, and is refused just when it
  should be (12, 13, 16). An answer or an extension that arrives in time counts (14).
- A setup can't drop a criterion while a claim to it stands (15).
- No applicant sees another's data (7), though the tests don't compare how long replies take. A revoked
  token saves nothing (8), and requests that race keep the rules.
- A round of 50,000 applicants for 10,000 places takes about 5 seconds, and a joint round of 100 programs
  and 100,000 applications takes 10 to 20.

## Running it in production
`stet release` writes a build to out/, which uses the database that DATABASE_URL names. Set ADMIN_TOKEN to
a secret of at least 16 bytes, as from `openssl rand -hex 16`. HOST and PORT say where it listens, and HOSTS
lists the names that it answers to.

Any number of copies can share a database, if their clocks agree with the database's. Don't set STET_CORES
to 1, or a large round keeps the server from hearing answers for a second or so, which can make them late.
An upgrade doesn't start if stored rows already break one of the database's rules, so mend those first.

## Routes
Each route takes a bearer token. A list is `{"items", "next"}`, and takes `limit` and `after`. A refusal is
`{"error"}`, often with a `"code"`. A write that's repeated with the same `Idempotency-Key` is done once.

| Route | Who | What it does |
|-|-|-|
| `POST /accounts` | Staff | Adds `{name, role, cpf}`. The role is `applicant`, `reviewer` or `staff`, and only an applicant has a cpf, whose check digits have to be right |
| `GET /accounts?cpf=` | Staff | Lists accounts |
| `POST`, `DELETE /accounts/:id/token` | Staff | Issues a token in place of the last, or revokes it. Account 1's is ADMIN_TOKEN, so change that setting instead |
| `POST /programs`, `PUT /programs/:id` | Staff | Sets `{name, open_places, reserved}`. Applicants are considered for `open`, and then for the others in order |
| `GET /programs`, `/programs/:id` | Anyone | Shows programs |
| `POST /programs/:id/close`, `/reopen` | Staff | Ends or resumes applications and claims |
| `POST /programs/:id/applications` | Applicant | Applies |
| `PUT /choices` | Applicant | Lists their `{application_ids}`, most wanted first. Each then shows its position as `choice` |
| `POST /programs/:id/scores` | Staff | Sets up to 1,000 scores, all or none |
| `GET /applications?program_id=&status=&is_scored=`, `/applications/:id` | Owner, staff | Shows applications as they are now |
| `POST /applications/:id/accept`, `/decline`, `/withdraw` | Owner | Answers an offer, or leaves |
| `POST /applications/:id/cancel` | Staff | Ends an application, and frees its place |
| `POST /applications/:id/extend` | Staff | Gives an unanswered or lapsed offer a later `{respond_by}` |
| `POST /applications/:id/claims` | Owner | Claims `{criterion, evidence}` |
| `DELETE /claims/:id` | Owner | Takes back a pending claim |
| `GET /claims?program_id=&application_id=&status=`, `/claims/:id`, `/claims/:id/reviews` | Owner, reviewer, staff | Shows claims, and the decisions on each |
| `POST /claims/:id/reviews` | Reviewer | Decides `{decision, reason, overturn}`, as `verified` or `rejected` |
| `POST /programs/:id/rounds` | Staff | Runs the next round, whose offers last until `{respond_by}` |
| `POST /rounds` | Staff | Runs the next round of each of `{program_ids, respond_by}` together, all or none, and returns their `{rounds}` by program id |
| `GET /programs/:id/rounds`, `/rounds/:number` | Anyone | Shows rounds, and one's cutoffs, counts and transfers |
| `GET /programs/:id/rounds/:number/offers`, `/ranking`, `/waiting/:category` | Staff | Lists its new offers and switches, everyone's outcome, or a waiting list |
| `GET /applications/:id/explanation?round=` | Owner, staff | Explains a round, by default their last |

An application is `waiting`, `offered`, `enrolled`, `declined`, `expired`, `withdrawn` or `canceled`. A
place's `category` is where it was won, and its `origin` is whose place it was. A round's outcome for an
application is `offered`, `switched` (from another program), `kept`, `moved` (to an earlier category),
`waiting`, or `placed_elsewhere` if they sat the program out. In an explanation, the reason `no_places`
means that nobody holds a place in that category, even if it has some that are lent out.

## Limits
- **A request that's held up for 30 seconds or more isn't protected from its offer's deadline.** That can
  happen behind several large rounds in a row. An answer then fails with 503, and staff have to extend the
  offer. An extension goes on waiting, for up to two minutes, but a round or another extension may have
  taken the place by then.
- **A joint round can leave someone out and a place empty, though a result that keeps every rule would
  seat them.** It makes ten attempts to find one, and otherwise keeps the numbered rules in NOTES.md. A
  place can then stay passed to a category for someone who ends in another program, and a further round
  doesn't mend it. Of 9 million small random rounds, 62 missed such a result, and 16 left someone out.
- **An extended offer that lapses again can be refused its own vacant place.** That happens if the place
  was borrowed by an extension, and not given by the latest round, and someone has since come to wait
  for its lender. The code is `place_taken`. Extending it again before it lapses avoids that.
