# Notes

## Open questions
SPEC.md doesn't settle these. Each has the answer that the program gives today.

1. **Is "at most one place" for one program, or for the university?** For the university. Someone
   may apply to several programs, but while they hold an offer or are enrolled in one, they sit out
   the others' rounds. They take part again once they give it up. Applicants don't rank programs, so
   the first round to reach them makes their offer. This costs SPEC.md's "nobody is passed over" an
   exception (rule 2): a place can go to someone below them while they sit out, even if they only
   hold an unanswered offer, and they don't get it back by declining that, so the best ranked
   applicant can end up with nothing. The alternative is to let people hold several offers, and enroll
   in only one.
2. **Does "open places first" hold across rounds?** Yes. If an open place falls vacant and the best
   ranked claimant already holds a reserved one, they move to the open place, and the reserved one is
   offered again. The same goes for a place that's passed to another category.
3. **Which reserved category does someone use, if they qualify for several?** The first with room,
   in the order that staff listed them. Nobody is moved to a later one to fit someone else in, so
   list the broadest first. With one place for `income` and one for `disability`, someone who has both
   takes the first, and the second stays empty while someone with only a low income waits. The same can
   happen when places are passed on. The alternative is to seat as many people as possible.
4. **Who wins a tie?** Whoever applied first. Staff who have another rule can put it in the scores.
5. **What about a claim that nobody has reviewed?** The round waits for it, so that a slow review
   can't cost anyone a place.
6. **What if a claim is verified on appeal, after a round?** It counts from the next round. Nobody
   who already has a place is put out for it.
7. **Is it all right that totals say something about individuals?** It's allowed. A cutoff is one
   person's score, and in a small category the counts can show that somebody has a certain claim.
   Ids are given out in order, so mine show how many applications, claims and reviews came before.
   None of these names anyone, but someone who knows who applied may be able to guess. A reviewer
   sees whose claims are verified, so where a category has few claimants, they can tell who won and
   with what score. The alternative is to withhold a small category's figures.
8. **Should a place that was passed on be called back for someone who qualifies later?** No. It only
   comes back if its holder leaves, or if the category that borrowed it has a place of its own free.
   That gives back the one that it borrowed last, whoever is waiting. So a vacant open place can go to
   someone with no claim, while a claimant waits whose category's place is still lent to `open`. The
   alternative is to give back first the place that someone is waiting for.
9. **Should someone keep a place if the claim that's overturned isn't the one that they won it by?** No.
   Someone who enrolled in one reserved category, and was moved to an earlier one by a round, loses
   their place if the earlier one's claim is overturned. Someone below them keeps the place that they
   left. The alternative is not to move people between reserved categories.
10. **How far are staff trusted with who's who?** Fully. They can issue a token for any account but the
    admin's, and so act as an applicant or a reviewer. A CPF's check digits aren't tested, so a typing
    mistake gives someone a second account, which can hold a second place, and no route corrects it.
    The alternatives are the university's own sign-in, and testing the digits.
11. **Is there a least time to answer an offer?** No. Staff can give a round a deadline that's seconds
    away, and can't extend it. Those who miss it are out for good.
12. **Is there a limit on one account's requests?** No. An applicant who keeps making and taking back a
    claim, each time with a new `Idempotency-Key`, stores about 12 KB a time for a day. The alternative
    is a rate limit for each account.

## Rules that must always hold
1. I'm considered for an open place before I use a reserved one.
2. If I qualify for a category, no round gives a place in it to someone ranked below me, unless I end
   that round with a place there or in an earlier category, or I hold a place in another program when
   it runs (question 1). Someone below me who won their place in an earlier round keeps it (question 6).
3. I never hold more than one place, and no round takes mine away, unless I let its offer lapse.
4. Passing places between categories never makes or loses one, so a program is never overfilled.
5. A reserved place only goes to someone whose claims were verified. It's only passed on if nobody
   who qualifies is waiting, and then in the order that staff set. As in rule 2, someone with a place
   in another program doesn't count as waiting.
6. What I'm told about a round is what that round did, even if things have changed since.
7. No other applicant can see my claims, my score or my results. Nothing that they're told depends on
   those, except each round's cutoffs and counts, their own rank, place and waiting positions, and
   the ids of their own rows (question 7).
8. Once my token has been revoked or replaced, nothing more is saved with it, even by a request that
   was already on its way.

## Other rules
- Staff create every account. An applicant's CPF is 11 digits with no punctuation, and has one account.
  Its check digits aren't tested.
- The writes that are made with one issued token take turns. Revoking it waits for one that has begun.
- Staff can't review claims, and reviewers can't see scores or results.
- Everyone who's signed in sees each round's cutoffs. A cutoff is one person's score, without their name.
- A program has at most 10,000 places and 50 reserved categories, each with 1 to 20 criteria. A score
  has two decimal places, and is from 0 to 1,000,000,000.
- The setup can only change while the program takes applications. The first round fixes the setup and
  the scores, and applications can't reopen after it.
- A round is refused until applications are closed, and everyone in it has a score. It's also refused
  if its deadline passes before its offers have been worked out.
- A place follows only its own category's `passes_to`, and not that of a category that it's passed to.
  If several categories have places to pass on, the earlier category goes first.
- A place that's given up goes back to the category that it came from. A category with a place of its
  own free gives back one that it borrowed.
- An offer keeps its place until its own deadline, even if another round runs first. Declining it or
  letting it lapse ends that application for good.
- An answer is in time if it reaches the server before the deadline, even if it then has to wait. But
  it's refused if a round or a review that began after the deadline ends the offer first.
- A holder who moves to an earlier category keeps their status and their deadline.
- A rank is a position among those in that round, so it improves as others leave.
- A cutoff is the lowest ranked holder in the category after the round, whenever they won their place.
- Someone who's waiting is on the list of each category that they qualify for.
- Someone who withdrew can apply again while the program takes applications, and gets back the same
  application, with its claims and score. One that staff canceled can't come back.
- A claim belongs to one application, and its evidence is text that can't be edited. A rejected claim
  can be made again while the program takes applications.
- A rejection needs a reason. Changing a decision needs a reason and `overturn`.
- If a verified claim is overturned, a place that depended on it is lost at once, even after enrolling.
  Its holder goes back to waiting, for whatever they still qualify for.
