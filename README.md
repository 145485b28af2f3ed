# Filling reserved university places

An HTTP service on Postgres that fills a degree program's open and reserved places, in rounds of
offers. Staff set up the places and say where unused ones go. Applicants claim criteria such as public
schooling, and reviewers verify them. Each round makes offers and waiting lists, and tells each
applicant what they qualified for and where the cutoffs fell. NOTES.md has the rules.

## Running it
It needs Postgres 14 or later.

    export ADMIN_TOKEN=$(openssl rand -hex 16)   # signs in the first member of staff
    stet run        # serves it at http://127.0.0.1:8080, on a development database
    stet release    # writes a build to out/, which uses the database that DATABASE_URL names

HOST and PORT say where it listens, and HOSTS lists the names that it answers to. Any number of copies
can share a database.

## An example
With the same ADMIN_TOKEN, an empty database, curl and jq:

```sh
URL=${URL:-http://127.0.0.1:8080}
get()  { curl -fsS "$URL$2" -H "Authorization: Bearer $1"; }
post() { curl -fsS "$URL$2" -H "Authorization: Bearer $1" --json "${3:-}"; }
join() { post "$ADMIN_TOKEN" "/accounts/$(post "$ADMIN_TOKEN" /accounts "$1" | jq .id)/token" | jq -r .token; }

post "$ADMIN_TOKEN" /programs '{"name": "Medicine", "open_places": 1, "reserved": [
  {"code": "school", "places": 0, "requires": ["public_school"], "passes_to": ["open"]},
  {"code": "income", "places": 1, "requires": ["public_school", "low_income"],
   "passes_to": ["school", "open"]}]}'

rui=$(join '{"name": "Rui", "role": "reviewer"}')
ana=$(join '{"name": "Ana", "role": "applicant", "cpf": "11144477735"}')
bia=$(join '{"name": "Bia", "role": "applicant", "cpf": "12345678909"}')
post "$ana" /programs/1/applications
post "$bia" /programs/1/applications
post "$bia" /applications/2/claims '{"criterion": "public_school", "evidence": "Transcript 4471"}'
post "$rui" /claims/1/reviews '{"decision": "verified"}'

post "$ADMIN_TOKEN" /programs/1/scores '{"scores": [
  {"application_id": 1, "score": 780.5}, {"application_id": 2, "score": 702.25}]}'
post "$ADMIN_TOKEN" /programs/1/close
post "$ADMIN_TOKEN" /programs/1/rounds '{"respond_by": "2099-02-01T21:00:00-03:00"}'

post "$bia" /applications/2/accept && echo
get "$bia" /applications/2/explanation | jq -r '.categories[] | "\(.code): \(.message)"'
```

Ana wins the open place. Nobody qualifies for `income`, so its place passes to `school`, and Bia reads:

```text
open: You qualified, but at rank 2 you were below the cutoff. The cutoff was rank 1, with a score of 780.50.
school: You hold a place in this category. The cutoff was rank 2, with a score of 702.25.
income: You didn't qualify, as you had no verified claim to: low_income.
```

## Routes
Each takes a bearer token. A list is `{"items", "next"}`, and takes `limit` and `after`. A refusal is
`{"error"}`, often with a `"code"`. A write that's repeated with the same `Idempotency-Key` is done once.

| Route | Who | What it does |
|-|-|-|
| `POST /accounts` | Staff | Adds `{name, role, cpf}`. The role is `applicant`, `reviewer` or `staff`, and only an applicant has a cpf |
| `GET /accounts?cpf=` | Staff | Lists accounts |
| `POST`, `DELETE /accounts/:id/token` | Staff | Issues a token in place of the last, or revokes it |
| `POST /programs`, `PUT /programs/:id` | Staff | Sets `{name, open_places, reserved}`. Applicants are considered for `open`, and then for the others in order |
| `GET /programs`, `/programs/:id` | Anyone | Shows programs |
| `POST /programs/:id/close`, `/reopen` | Staff | Ends or resumes applications and claims |
| `POST /programs/:id/applications` | Applicant | Applies |
| `POST /programs/:id/scores` | Staff | Sets up to 1,000 scores, all or none |
| `GET /applications?program_id=&status=&is_scored=`, `/applications/:id` | Owner, staff | Shows applications as they are now |
| `POST /applications/:id/accept`, `/decline`, `/withdraw` | Owner | Answers an offer, or leaves |
| `POST /applications/:id/cancel` | Staff | Ends an application, and frees its place |
| `POST /applications/:id/claims` | Owner | Claims `{criterion, evidence}` |
| `DELETE /claims/:id` | Owner | Takes back a pending claim |
| `GET /claims?program_id=&application_id=&status=`, `/claims/:id`, `/claims/:id/reviews` | Owner, reviewer, staff | Shows claims, and the decisions on each |
| `POST /claims/:id/reviews` | Reviewer | Decides `{decision, reason, overturn}`, as `verified` or `rejected` |
| `POST /programs/:id/rounds` | Staff | Runs the next round, whose offers last until `{respond_by}` |
| `GET /programs/:id/rounds`, `/rounds/:number` | Anyone | Shows rounds, and one's cutoffs, counts and transfers |
| `GET /programs/:id/rounds/:number/offers`, `/ranking`, `/waiting/:category` | Staff | Lists its new offers, everyone's outcome, or a waiting list |
| `GET /applications/:id/explanation?round=` | Owner, staff | Explains a round, by default their last |

An application is `waiting`, `offered`, `enrolled`, `declined`, `expired`, `withdrawn` or `canceled`. A
place's `category` is where it was won, and its `origin` is whose place it was.

## What's proved, and what isn't
**Proved** of the function that allocates a round, for any categories, ranking and earlier holders
(src/allocation_rules.stet):
- Whoever is newly placed in a category qualifies for it. Everyone above them who qualifies, and has no
  place in another program, has a place there or in an earlier category. Open is the earliest.
- Nobody who holds a place loses it, or is moved to a later category.
- Held and unfilled places add up to those configured, for each category and for the program.
- A place is only passed on if its own category has no use for it, only to a category on its list, and
  never past one that has someone waiting. None stays unfilled while someone on its list is waiting.
- Someone with a place in another program isn't given one, and the allocation always ends.

It's also proved that the ranking goes by score and then by who applied first, that no answer or
withdrawal turns into a place without an offer, and that nobody gets the reason `below_cutoff` unless
they rank below the recorded cutoff.

**Checked by the database** on every write: an account holds at most one place in the university, no
category gives out more of its own places than it has, and a round's entries and tallies aren't edited.

**Only tested:** reading applicants, claims and the setup into a round, and saving its result; waiting
lists, cutoffs and the rest of an explanation; deadlines and overturned claims; giving back borrowed
places; who may see what; and requests that race. The tests include generated histories of two
programs, and rounds of 50,000 applicants for 10,000 places, which take about 4 seconds each.
