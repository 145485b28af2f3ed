# Reviews

## 2027-01-07, at d36dba5
I ran the server on Postgres, and tried:
- Odd deadlines, scores, codes and text, strangers, repeated keys, two copies, and a kill during a round.
- 219 random histories of three programs, with 2,038 rounds and 2,312 extensions, against my own checks
  of rules 1 to 5 and 13. They found only question 2 below.
- Joint rounds of 100 programs and up to 250,000 applications, which took 12 seconds. In eight large
  ones, each program's result was the same as its own round without those who sat it out.
- Answers, extensions and rounds that queue behind a large round while a deadline passes.

### Bugs
**1. Extending Ana's offer takes the place of Bia, who had accepted in time.**

- Input: Law has one open place. Ana's offer lapses, and round 2 offers it to Bia until T. Bia is also
  waiting for Medicine. A large joint round that includes Medicine runs from just before T until after
  it. During it, and before T, Bia sends a withdrawal from Medicine and then an acceptance of Law. Just
  after T, with the round still running, staff extend Ana's offer.
- Right answer: Bia is enrolled, and the extension is 409 with `place_taken`. The ticket says "Extending
  someone else's offer never changes my place" (rule 13). NOTES.md lets an extension end such an offer,
  but the ticket doesn't. Question 3 only asks about an answer that a busy server hasn't begun, and hers
  had begun, and was waiting in the database.
- What it did, 10 times in 10: the extension is 200, and Bia gets 409, "the application is expired".
  Extending Bia's offer is then refused with `place_taken`. To see it without a large round, hold
  Medicine's row of `program` with `for update` from psql.
- It happens without the withdrawal too. With 40 places and 40 timely acceptances behind a round, one
  lost their place in 3 runs of 6, and in 3 of 3 if the extension went to a second copy. With 8, all of
  them begun and waiting for Law's lock, it happened in 1 run of 31.

**2. An extension to the last day of 9999, in Brazil's time, makes rounds fail with 500.**

- Input: Ana applies to Law and Medicine, and is offered Law. To give her no real deadline, staff extend
  it with `{"respond_by": "9999-12-31T23:59:59-03:00"}`. They then run a round.
- Right answer: the extension is 400, as a round with that deadline is. Or else rounds go on working,
  since the ticket says that it's then "an offer like any other".
- What it did: the extension is 200, with `"respond_by": "+010000-01-01T02:59:59.000Z"`. Law's round,
  Medicine's and their joint one are then each 500, "it failed", which names nobody. The deadline can't
  be moved back (`deadline_not_later`), so they fail while the offer stands. `9999-12-31T23:59:59Z` works.

### For the owner to decide
I saw each of these. Most follow from README.md or NOTES.md, and each could hurt someone.

1. **Should `placed_elsewhere` be given only when it's the sole obstacle?** Ana's Law offer lapses. The
   next joint round gives it to Bia, and Ana enrolls in Medicine. Extending Ana's Law offer says
   `placed_elsewhere`, so she withdraws from Medicine, as README.md advised. The extension now says
   `place_taken`. She has no place, and can't return to Medicine. README.md now warns of this.
2. **Should a lapsed offer come back ahead of someone who has won an appeal?** (NOTES.md, question 2.)
   Ana's `open` offer, on a place lent by `income`, lapses. Bia then qualifies for `income`. Extending
   Ana's offer lends the place again, and the next round tells Bia that `income` "had no places to offer".
   A lapsed offer also comes back ahead of a higher ranked appellant in its own category.
3. **Should a round end an offer whose timely answer is waiting?** Eight acceptances waited behind a joint
   round. After the deadline, staff started a round for an unrelated program, and seven were refused as
   expired. Staff could extend them, but aren't told. An answer that waits 30 seconds fails too, with 503.
4. **Should staff be able to undo a mistyped extension?** One to 2072, for 2027, can't be shortened. The
   place stays taken until its owner answers, or staff cancel their application for good.
5. **Should a move between reserved categories put a place at risk?** Bia wins `school`, and a round moves
   her to `income`. Her income claim is overturned, and she waits, while Caio, below her, keeps `school`.
6. **Should someone be moved to fit another in?** `school` and then `income` have a place each. Ana
   qualifies for both, and Bia for `school`. Ana takes `school`, Bia waits, and `income` stays empty.
7. **Should a small category's cutoff be withheld?** With one verified claimant, a reviewer reads their
   name and CPF in the claims, and their exact score in the round.
8. **Should waiting answers hold up everyone else?** With 40 acceptances behind an 11-second round, a
   stranger's `GET /programs/1` and `PUT /choices` each took 9 seconds. NOTES.md says that a list doesn't wait.
