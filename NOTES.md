# Notes

## Open questions
SPEC.md is silent on these. Each has the answer that the program gives today.

1. **Is "at most one place" for one program, or for the university?** For the university. Someone
   may apply to several programs, but while they hold an offer or are enrolled in one, they sit out
   the others' rounds. They take part again once they give it up. Applicants don't rank programs, so
   the first round to reach them makes their offer.
2. **Does "open places first" hold across rounds?** Yes. If an open place falls vacant and the best
   ranked claimant already holds a reserved one, they move to the open place, and the reserved one is
   offered again. The same goes for a place that's passed to another category.
3. **Which reserved category does someone use, if they qualify for several?** The first with room,
   in the order that staff listed them. Nobody is moved to a later one to fit someone else in, so
   list the broadest first.
4. **Who wins a tie?** Whoever applied first. Staff who have another rule can put it in the scores.
5. **What about a claim that nobody has reviewed?** The round waits for it, so that a slow review
   can't cost anyone a place.
6. **What if a claim is verified on appeal, after a round?** It counts from the next round. Nobody
   who already has a place is put out for it.

## Rules that must always hold
1. I'm considered for an open place before I use a reserved one.
2. No round passes me over for someone ranked below me, in a category that we both qualify for.
3. I never hold more than one place, and no round takes mine away.
4. Passing places between categories never makes or loses one, so a program is never overfilled.
5. A reserved place only goes to someone whose claims were verified. It's only passed on if nobody
   who qualifies is waiting, and then in the order that staff set.
6. What I'm told about a round is what that round did, even if things have changed since.
7. No other applicant can see my claims, my score or my results.
