# Notes

## Rules that must always hold
1. I'm considered for an open place before I use a reserved one.
2. If I qualify for a category, no round gives a place in it to someone ranked below me, unless I end
   that round with a place there, in an earlier category, or in a program that I prefer. Someone below
   me who won their place in an earlier round keeps it.
3. I never hold more than one place in the university, and an unanswered offer is a place. Unless I
   let its offer lapse, a round only takes mine to give me one that I listed above it.
4. Passing places between categories never makes or loses one, so a program is never overfilled.
5. A reserved place only goes to someone whose claims were verified. It's only passed on if nobody
   who qualifies is waiting, and then in the order that staff set. As in rule 2, someone who ends the
   round in a program that they prefer doesn't count as waiting. Someone with a lesser place does.
6. What I'm told about a round is what that round did, even if things have changed since.
7. No other applicant can see my claims, my score, my choices or my results. Nothing that they're told
   depends on those, except each round's cutoffs and counts, their own rank, place and waiting
   positions, and the ids of their own rows.
8. Once my token has been revoked or replaced, nothing more is saved with it, even by a request that
   was already on its way.
9. If I'm waiting after a round, and a category that I qualify for still has a place lent to another,
   that round gave nobody a new place in the borrowing category.
10. Calling a place back never costs anyone theirs, and never changes the total.
11. A joint round is saved for all of its programs, or for none.
12. An extension never leaves me less time to answer.
13. Extending someone else's offer never changes my place or my deadline.
14. If my answer, or an extension of my offer, arrives in time, nobody else's round or extension makes
    it late. This only covers a request that's held up for less than 30 seconds.
15. No change of setup drops a criterion while my claim to it stands.
16. If an extension is refused with `placed_elsewhere`, then as things stand, giving up my other place
    is all that it needs.

## Other rules
These are the ones that neither SPEC.md nor README.md gives.

### Accounts and who sees what
- An applicant's CPF is 11 digits with no punctuation, and has one account. A new account is refused
  with 400 if a check digit is wrong, or all eleven digits are the same. One that's already stored with
  such a CPF keeps working, and staff can look it up by that.
- Staff can issue a token for any account but the admin's, and so act as an applicant or a reviewer.
- The writes that are made with one issued token take turns. Revoking it waits for one that has begun.
- Everyone who's signed in sees each round's cutoffs and counts, however small the category. These name
  nobody, but a reviewer may be able to tell who won and with what score. Ids are given out in order,
  so they show how many rows came before.

### Setups, applications and scores
- A program has at most 10,000 places and 50 reserved categories, each with 1 to 20 criteria. A score
  has two decimal places, and is from 0 to 1,000,000,000.
- The setup can only change while the program takes applications. The first round fixes the setup and
  the scores, and applications can't reopen after it.
- A setup that drops a criterion, even to correct its spelling, is refused with 409 and
  `criterion_claimed` while that program has a pending or verified claim to it. The error names one such
  criterion. Claims of withdrawn applications count, and those of canceled ones don't. The way through
  is for reviewers to reject those claims, for staff to change the setup, and for applicants to claim again.
- Someone who withdrew can apply again while the program takes applications, and gets back the same
  application, with its claims, its score and its turn in the order of applying. One that staff
  canceled can't come back.

### Claims
- A claim belongs to one application, and its evidence is text that can't be edited. A rejected claim
  can be made again while the program takes applications.
- A rejection needs a reason. Changing a decision needs a reason and `overturn`.
- A claim that's verified on appeal counts from the next round, and nobody is put out for it. It can be
  verified even after its criterion was dropped, and counts for nothing while no category requires it.
- If a verified claim is overturned, a place that depended on it is lost at once, even after enrolling,
  or after a round moved its holder there from another category. They go back to waiting, for whatever
  they still qualify for.

### Starting a round
- A round is refused until applications are closed, everyone in it has a score, and all their claims
  have been reviewed. A joint round is refused if any of its programs would be, with that code and the
  program's name. A bad deadline is refused for them all, so that names none.
- In a joint round each program gets its own next number, and the order of `program_ids` makes no difference.
- While a round runs, writes wait in its programs, and in any other where one of its applicants holds a
  place. An extension waits in every program. A new list of choices doesn't wait.

### Ranks and categories
- In a tie, whoever applied first ranks higher. A rank is a position among those in that round, so it
  improves as others leave.
- Someone who qualifies for several reserved categories uses the first with room, in the order that
  staff listed them. Nobody is moved to a later one to fit someone else in, so a place can stay empty
  while someone waits for another category.
- A vacant place goes by rank, even to someone who holds one in a later category. They keep their status
  and their deadline, and their old place is offered again. The same goes for a place that's passed on.

### Passing places on, and calling them back
- A place is only passed to a category where someone is waiting, and never just to call another back. It
  follows its own category's `passes_to`, and not that of a category that it's passed to. If several
  categories have places to pass on, the earlier category goes first.
- A place that's given up goes back to the category that it came from. A category with a place of its
  own free gives back the one that it borrowed last, unless it has one to call back.
- When a category has a vacant place, its own or one that's passed to it, and has borrowed one from a
  category where someone is waiting (as in rule 5), the borrowed place is called back first. Its holder
  takes over the vacant place, so only their `origin` changes. The place that went home is given out in
  the same round, and the round's record shows where the places ended up. Without a vacancy nothing is
  called back.
- Places are called back one at a time, and not for someone who's seated first by a free place of the
  lender's own, or of an earlier category's. The lender that staff listed first goes first, whatever the
  ranks. Of those who hold its places, the lowest ranked takes over the vacant one.

### Choices and switching
- A list of choices replaces the last at any time, and counts from the next round. It may name
  applications that have ended, and they keep their positions.
- I prefer the applications that I listed, in that order, and then the rest in order of applying. But
  while I hold a place in an unlisted one, even from the round just run, it leads the unlisted. So if I
  list nothing, I get the earliest that I can win, and then wait for no other. A place is passed on or
  called back for me in an earlier unlisted program if I'd win there, or if someone below me otherwise
  would.
- I compete in each program that I don't sit out, and count as waiting for its lists, transfers and
  call-backs.
- If I switch when I'm enrolled, I'm enrolled in the new place. If I was only offered my old one, I'm
  offered the new one until the later of my old deadline and the round's.
- The application that I left goes back to waiting. Its place is given out in the same round if its
  program is in it, and otherwise in that program's next. If I later lose or give up the new place, I
  compete for the old program again, and nobody is put out for me.
- An explanation's `placed_in` is the program where I held a place when that round ended. It's null if
  I held none, and for rounds from before applicants had choices.

### Which result a joint round gives
- The programs take turns, in order of id, to offer their vacant places by rank, and each applicant keeps
  the best so far. So two holders who'd like each other's places don't swap. And if each of two
  applicants ranks first in the other's first choice, both get their second. Each program is then worked
  out again without those who left, so that its transfers and call-backs are only for those who stay.
- If no result keeps every rule, or ten attempts don't find one, the numbered rules come first. So a place
  can stay passed to a category where nobody is waiting in the end, if that person only left because it
  was passed. The same goes for a call-back, and for which of two categories passes a place on first.

### Deadlines
- A round's or an extension's deadline can't be past the end of 9999 in UTC (400,
  `deadline_too_distant`), and a later one that an earlier build stored is brought back to that. It has
  to be in the future, even after any wait, and once a round's offers have been worked out (400,
  `deadline_passed`).
- An offer keeps its place until its own deadline, even if another round runs first. Declining it ends
  that application for good. So does letting it lapse, unless staff extend it.
- An answer or an extension is in time if it reaches any copy of the server before the offer's deadline.
  A late answer is refused.
- A lapsed offer is only ended 30 seconds or more after its deadline. A write that needs to end one
  waits until then, and others can go ahead of it. An extension ends one whose place it needs, or another
  of the same applicant's. Overturning a verified claim ends that application's. A round ends those of
  everyone in it, if they had lapsed when it was asked for. One that lapses later keeps its place in that
  round, and can be switched.

### Extensions
- Staff can extend an offer as often as they like, each time to a deadline that's later than the offer's
  own (400, `deadline_not_later`). The round's own deadline stays as it was.
- A lapsed offer comes back in the category that it was last in. If its program's latest round left it
  with a place, and that's vacant, it has that one, even a borrowed one. Otherwise it takes a vacant one
  of the category's own, or else the earliest category's that rule 5 lets it borrow, going by who's
  waiting now. A place whose offer has lapsed is vacant, so the first to be extended gets it.
- It comes back ahead of anyone who has since come to wait for its place, as by an appeal, even if they
  rank higher. But nobody is put out or switched for it, and no place is added or called back.
- So it's refused with 409 while one of these is true, with the first code that applies:
  - `not_qualified`: a claim that its category needs has been overturned.
  - `place_taken`: its category has no vacant place, and none that it may borrow.
  - `placed_elsewhere`: its owner has a place in another program. Giving that up is final, and a round or
    another extension could come in between.
