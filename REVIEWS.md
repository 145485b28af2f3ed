# Reviews

## 2027-01-07, at d36dba5
I ran the server on Postgres, and tried:
- Odd deadlines, scores, codes and text, strangers, repeated keys, two copies, and a kill during a round.
- 219 random histories of three programs, with 2,038 rounds and 2,312 extensions, against my own checks
  of rules 1 to 5 and 13. They found only question 2 below.
- Joint rounds of 100 programs and up to 250,000 applications, which took 12 seconds. In eight large
  ones, each program's result was the same as its own round without those who sat it out.
- Answers, extensions and rounds that queue behind a large round while a deadline passes.

### Bugs
**1. Extending Ana's offer takes the place of Bia, who had accepted in time.**

- Input: Law has one open place. Ana's offer lapses, and round 2 offers it to Bia until T. Bia is also
  waiting for Medicine. A large joint round that includes Medicine runs from just before T until after
  it. During it, and before T, Bia sends a withdrawal from Medicine and then an acceptance of Law. Just
  after T, with the round still running, staff extend Ana's offer.
- Right answer: Bia is enrolled, and the extension is 409 with `place_taken`. The ticket says "Extending
  someone else's offer never changes my place" (rule 13). NOTES.md lets an extension end such an offer,
  but the ticket doesn't. Question 3 only asks about an answer that a busy server hasn't begun, and hers
  had begun, and was waiting in the database.
- What it did, 10 times in 10: the extension is 200, and Bia gets 409, "the application is expired".
  Extending Bia's offer is then refused with `place_taken`. To see it without a large round, hold
  Medicine's row of `program` with `for update` from psql.
- It happens without the withdrawal too. With 40 places and 40 timely acceptances behind a round, one
  lost their place in 3 runs of 6, and in 3 of 3 if the extension went to a second copy. With 8, all of
  them begun and waiting for Law's lock, it happened in 1 run of 31.

**2. An extension to the last day of 9999, in Brazil's time, makes rounds fail with 500.**

- Input: Ana applies to Law and Medicine, and is offered Law. To give her no real deadline, staff extend
  it with `{"respond_by": "9999-12-31T23:59:59-03:00"}`. They then run a round.
- Right answer: the extension is 400, as a round with that deadline is. Or else rounds go on working,
  since the ticket says that it's then "an offer like any other".
- What it did: the extension is 200, with `"respond_by": "+010000-01-01T02:59:59.000Z"`. Law's round,
  Medicine's and their joint one are then each 500, "it failed", which names nobody. The deadline can't
  be moved back (`deadline_not_later`), so they fail while the offer stands. `9999-12-31T23:59:59Z` works.

### For the owner to decide
I saw each of these. Most follow from README.md or NOTES.md, and each could hurt someone.

1. **Should `placed_elsewhere` be given only when it's the sole obstacle?** Ana's Law offer lapses. The
   next joint round gives it to Bia, and Ana enrolls in Medicine. Extending Ana's Law offer says
   `placed_elsewhere`, so she withdraws from Medicine, as README.md advised. The extension now says
   `place_taken`. She has no place, and can't return to Medicine. README.md now warns of this.
2. **Should a lapsed offer come back ahead of someone who has won an appeal?** (NOTES.md, question 2.)
   Ana's `open` offer, on a place lent by `income`, lapses. Bia then qualifies for `income`. Extending
   Ana's offer lends the place again, and the next round tells Bia that `income` "had no places to offer".
   A lapsed offer also comes back ahead of a higher ranked appellant in its own category.
3. **Should a round end an offer whose timely answer is waiting?** Eight acceptances waited behind a joint
   round. After the deadline, staff started a round for an unrelated program, and seven were refused as
   expired. Staff could extend them, but aren't told. An answer that waits 30 seconds fails too, with 503.
4. **Should staff be able to undo a mistyped extension?** One to 2072, for 2027, can't be shortened. The
   place stays taken until its owner answers, or staff cancel their application for good.
5. **Should a move between reserved categories put a place at risk?** Bia wins `school`, and a round moves
   her to `income`. Her income claim is overturned, and she waits, while Caio, below her, keeps `school`.
6. **Should someone be moved to fit another in?** `school` and then `income` have a place each. Ana
   qualifies for both, and Bia for `school`. Ana takes `school`, Bia waits, and `income` stays empty.
7. **Should a small category's cutoff be withheld?** With one verified claimant, a reviewer reads their
   name and CPF in the claims, and their exact score in the round.
8. **Should waiting answers hold up everyone else?** With 40 acceptances behind an 11-second round, a
   stranger's `GET /programs/1` and `PUT /choices` each took 9 seconds. NOTES.md says that a list doesn't wait.

## 2027-01-07, a second review, at 0b6da0a
The code hasn't changed, so the bugs above still stand. I looked elsewhere, and tried:
- 13.5 million small joint rounds, by calling `match_up` with the checks in src/matching.tests. None
  panicked, passed anyone over or gave anyone two places. They found bug 2.
- A minute of rounds, extensions, overturned claims, answers and lists, from 16 callers on two copies.
  Its 87,000 requests had no 5xx or deadlock. A dump and restore then kept every explanation.
- Extensions, answers and cancellations that queue behind a round, and staff revoking each other at once.
- Eight rounds of 100 programs, with eight overlapping reserved categories, 97,000 applications, lapses
  and appeals. Each took at most 4 seconds. Paging through six of the lists lost and repeated nothing.
- Repeated rounds of 10,000 open places, the longest names and evidence, codes such as `null`, odd
  queries, and a repeated key for a large round or a retracted claim.

### Bugs
**1. An extension that's sent before the deadline is overtaken by a later round, and the place is lost.**

- Input: Law has two open places, offered to Ana and Bia until T. Two others wait. A joint round of 100
  other programs runs from just before T until after it. During it, and before T, a member of staff
  extends Ana's offer and then Bia's, with an issued token and without waiting for the first reply. After
  T, with the joint round still running, a colleague starts Law's round.
- Right answer: both extensions are 200, and the round keeps both. The ticket says that extending "works
  on an unanswered offer", and each was sent before the offer lapsed, and before Law's round was asked
  for. NOTES.md lets a later round overtake an answer, but doesn't say so of an extension.
- What it did, 5 times in 5: Ana's is 200, and Bia's is 409 with `place_taken`, since the round gave her
  place away. A single extension is lost too, 5 times in 5, if it's sent by whoever started the joint
  round. Sent by someone else, it worked 3 times in 3.

**2. A joint round leaves Davi out and a place empty, though a result that keeps every rule seats him.**

- Input: Law and Medicine have one open place each. Arts, added last, has no open place, and then
  `income` with none, `school` with one, and `disability` with one, which passes to `income` and then
  `open`. Each requires a criterion of its own. In Arts, Ana and Bia are verified for `income` and
  `school`. Law ranks Bia, Caio. Medicine ranks Caio, Bia. Arts ranks Davi, Ana, Bia. Bia lists Medicine,
  Arts, Law, and Caio lists Law, Medicine. Ana and Davi list Arts. Staff run all three together.
- Right answer: Ana has `school`, and Davi has `open`, with the place from `disability`. Bia ends in
  Medicine, so nobody is waiting for `income`, and "a place is only passed to a category where someone is
  waiting". All four then have their first choice.
- What it did: Bia gets Medicine and Caio Law, but the `disability` place goes to Ana, in `income`.
  `school` is unfilled, and Davi has no place. Another round changes nothing. If Bia doesn't apply to
  Arts, which she sits out anyway, he gets in.
- README.md only excuses "a round where no result keeps every rule". NOTES.md also excuses "any that ten
  attempts don't solve", but the ticket for joint rounds didn't. It's rare: of 9 million rounds of four or
  five people who listed everything, 62 missed such a result, and 16 of those left out someone whom it seats.

**3. An extended offer that lapses again is refused its own vacant place.**

- Input: Law has no open place, `school` with none, and `income` with one, which passes to `school`. Ana
  is verified for `school`, and Bia's claim for `income` is rejected. Round 1 offers Ana `school`. It
  lapses, and round 2 makes no offer. Staff extend it, and she has the place from `income` again. Bia wins
  her appeal. Ana's offer lapses again, and with no round since, staff extend it again.
- Right answer: 200. README.md says "Until the program's next round, a lapsed offer gets its old place
  back if that's vacant, even a borrowed one that someone is now waiting for". The ticket says that an
  extended offer is "an offer like any other, and can be extended again".
- What it did: 409 with `place_taken`, though nobody holds the place. After the same appeal, extending
  an offer that has lapsed only once, with no round since, is 200.

### For the owner to decide
I saw each of these too.

1. **Should a setup be allowed to drop a criterion that people have claimed?** Bia is verified for
   `low_incme`. Staff correct the spelling with `PUT /programs/:id`, close, and run a round, with no
   warning. Her claim still shows `verified`, but she waits, and the `income` place goes to Caio, who has
   no claim. She can no longer claim the new spelling, and the program can't reopen.
2. **Should an extension call a place back?** Bia's `income` offer lapses, and round 2 lends the place to
   Caio, in `open`. Ana then gives up the open place. It's vacant and nobody is waiting, but extending
   Bia's offer is `place_taken`. It works after a round that makes no offer, which nothing tells staff.
3. **Should overturning a claim flag the same claim in other programs?** Ana's `low_income` claim is
   overturned in Law. The next round offers her Medicine's `income` place, on the same evidence.
4. **Should an answer follow a switch?** Ana accepts Law while a round is switching her to Medicine. She
   gets 409, "the application is waiting", with no word of the new offer that she now has to accept.
   Withdrawing or canceling then answers 200, and she still holds the place in Medicine.
5. **Should an empty filter be refused?** `GET /accounts?cpf=` lists every account, so a script that's
   given a blank CPF, and takes the first match, gets the wrong person.
