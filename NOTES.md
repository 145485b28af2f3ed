# Notes

## Rules that must always hold
1. I'm considered for an open place before I use a reserved one.
2. If I qualify for a category, no round gives a place in it to someone ranked below me, unless I end
   that round with a place there, in an earlier category, or in a program that I prefer. Someone below
   me who won their place in an earlier round keeps it.
3. I never hold more than one place in the university, and an unanswered offer is a place. Unless I
   let its offer lapse, a round only takes mine to give me one that I listed above it.
4. Passing places between categories never makes or loses one, so a program is never overfilled.
5. A reserved place only goes to someone whose claims were verified. It's only passed on if nobody
   who qualifies is waiting, and then in the order that staff set. As in rule 2, someone who ends the
   round in a program that they prefer doesn't count as waiting. Someone with a lesser place does.
6. What I'm told about a round is what that round did, even if things have changed since.
7. No other applicant can see my claims, my score, my choices or my results. Nothing that they're told
   depends on those, except each round's cutoffs and counts, their own rank, place and waiting
   positions, and the ids of their own rows.
8. Once my token has been revoked or replaced, nothing more is saved with it, even by a request that
   was already on its way.
9. If I'm waiting after a round, and a category that I qualify for still has a place lent to another,
   that round gave nobody a new place in the borrowing category.
10. Calling a place back never costs anyone theirs, and never changes the total.
11. A joint round is saved for all of its programs, or for none.
12. An extension never leaves me less time to answer.
13. Extending someone else's offer never changes my place or my deadline.
14. If my answer, or an extension of my offer, arrives in time, nobody else's round or extension makes
    it late. This only covers a request that's held up for less than 30 seconds.
15. No change of setup drops a criterion while my claim to it stands.
16. If an extension is refused with `placed_elsewhere`, then as things stand, giving up my other place
    is all that it needs.

## Other rules
- Staff create every account. An applicant's CPF is 11 digits with no punctuation, and has one account.
- A new account is refused with 400 if one of its CPF's check digits is wrong, or all eleven digits are
  the same. One that's already stored with such a CPF keeps working, and staff can look it up by that.
  A rare slip still passes the check digits, as 22345678909 does for 12345678909.
- Staff are fully trusted with who's who. They can issue a token for any account but the admin's, and
  so act as an applicant or a reviewer.
- There's no limit on one account's requests.
- The writes that are made with one issued token take turns. Revoking it waits for one that has begun.
- Staff can't review claims, and reviewers can't see scores, choices or results.
- Everyone who's signed in sees each round's cutoffs. A cutoff is one person's score, without their name.
- Totals may say something about individuals, and a small category's aren't withheld. Its counts can
  show that somebody has a certain claim, and a reviewer may be able to tell who won and with what
  score. Ids are given out in order, so they show how many rows came before.
- A program has at most 10,000 places and 50 reserved categories, each with 1 to 20 criteria. A score
  has two decimal places, and is from 0 to 1,000,000,000.
- The setup can only change while the program takes applications. The first round fixes the setup and
  the scores, and applications can't reopen after it.
- A round is refused until applications are closed, everyone in it has a score, and all their claims
  have been reviewed. It's also refused if its deadline passes before its offers have been worked out.
- A joint round is refused if any of its programs would be, with that code and the program's name.
  A deadline that has passed is refused for them all, so that names none. Each program gets its own
  next round number, and the order of `program_ids` makes no difference.
- If no result of a joint round keeps every rule, the numbered ones come first. So a place can stay passed
  to a category where nobody is waiting in the end, if that person only left because it was passed. The
  same goes for a call-back, and for which of two categories passes a place on first. About one small
  random round in 100,000 is like this, and so is any that ten attempts don't solve.
- While a round runs, writes wait in its programs, and in any other where one of its applicants holds a
  place. An extension waits in every program. A new list of choices doesn't wait.
- An applicant's list of choices replaces their last at any time, and counts from the next round. It
  may name applications that have ended, and they keep their positions.
- I prefer the applications that I listed, in that order, and then the rest in order of applying. But
  while I hold a place in an unlisted one, even from the round just run, it leads the unlisted. So if I
  list nothing, I get the earliest that I can win, and then wait for no other. A place is passed on or
  called back for me in an earlier unlisted program if I'd win there, or if someone below me otherwise
  would.
- I sit out a program just if I end the round with a place that I prefer, in any program. Otherwise I
  compete there, and count as waiting for its lists, transfers and call-backs.
- If I win a place that I prefer, I switch to it, even if I'd enrolled. If I was enrolled, I'm enrolled
  there. If I was offered, I'm offered it until the later of my old deadline and the round's.
- An offer that lapses after a round was asked for keeps its place in that round, and can be switched.
- The application that I left goes back to waiting. Its place is given out in the same round if its
  program is in it, and otherwise in that program's next. If I later lose or give up the new place, I
  compete for the old program again, and nobody is put out for me.
- An explanation's `placed_in` is the program where I held a place when that round ended. It's null if
  I held none, and for rounds from before applicants had choices.
- In a tie, whoever applied first ranks higher. Staff who have another rule can put it in the scores.
- Someone who qualifies for several reserved categories uses the first with room, in the order that
  staff listed them. Nobody is moved to a later one to fit someone else in, so a place can stay empty
  while someone waits for another category.
- "Open places first" holds across rounds. A vacant place goes by rank, even to someone who holds one
  in a later category, and theirs is offered again. The same goes for a place that's passed on.
- A place follows only its own category's `passes_to`, and not that of a category that it's passed to.
  If several categories have places to pass on, the earlier category goes first.
- A place is only passed to a category where someone is waiting, and never just to call another back.
- A place that's given up goes back to the category that it came from. A category with a place of its
  own free gives back the one that it borrowed last, unless it has one to call back.
- When a category has a vacant place, its own or one that's passed to it, and has borrowed one from a
  category where someone is waiting (as in rule 5), the borrowed place is called back first. Its holder
  takes over the vacant place, and keeps their category, status and deadline. The place that went home
  is given out by the usual rules, in the same round. Without a vacancy nothing is called back.
- If several lenders have someone waiting, the one that staff listed first goes first, whatever the
  ranks. Of those who hold its places, the lowest ranked takes over the vacant one.
- Places are called back one at a time, and not for someone who's seated first by a free place of the
  lender's own, or of an earlier category's.
- A round's transfers, counts and explanations show where the places ended up.
- An offer keeps its place until its own deadline, even if another round runs first. Declining it ends
  that application for good. So does letting it lapse, unless staff extend it.
- There's no least time to answer an offer. Staff can extend one that's unanswered or has lapsed, to any
  later time that's in the future, and as often as they like. The round's own deadline stays as it was.
- A deadline past the end of 9999 in UTC that an earlier build stored is brought back to that limit.
- A lapsed offer comes back in the category that it was last in. If its program's latest round left it
  with a place, and that's vacant, it has that one. Otherwise it takes a vacant one of the category's own,
  or else the earliest category's that rule 5 lets it borrow, going by who's waiting now. A place whose
  offer has lapsed is vacant, so the first to be extended gets it. No place is called back for it.
- If it can't come back without breaking rule 3, 4 or 5, it's refused until the obstacle has gone. Nobody
  is put out or switched for it, and no place is added.
- It comes back ahead of anyone who has since come to wait for its place, as by an appeal, even if they
  rank higher. A borrowed place stays lent too, unless a round has since sent it home.
- An answer or an extension is in time if it reaches any copy of the server before the offer's deadline.
  An extension is still refused if its own new deadline passes while it waits.
- A lapsed offer is only ended 30 seconds or more after its deadline, and a write that needs to end one
  waits until then. A round ends those of everyone in it, if they had lapsed when it was asked for. An
  extension ends one whose place it needs, or another of the same applicant's. Overturning a verified
  claim ends that application's. Other writes can go ahead of one that's waiting.
- A holder who moves to an earlier category keeps their status and their deadline.
- A rank is a position among those in that round, so it improves as others leave.
- A cutoff is the lowest ranked holder in the category after the round, whenever they won their place.
- Someone who's waiting is on the list of each category that they qualify for.
- Someone who withdrew can apply again while the program takes applications, and gets back the same
  application, with its claims, its score and its turn in the order of applying. One that staff
  canceled can't come back.
- A claim belongs to one application, and its evidence is text that can't be edited. A rejected claim
  can be made again while the program takes applications.
- A rejection needs a reason. Changing a decision needs a reason and `overturn`.
- A claim that's verified on appeal counts from the next round. Nobody is put out for it.
- A rejected claim can be verified on appeal after its criterion was dropped. It counts for nothing
  while no category requires it.
- If a verified claim is overturned, a place that depended on it is lost at once, even after enrolling.
  Its holder goes back to waiting, for whatever they still qualify for.
  That goes too for someone whom a round moved there from another reserved category. Moving people by
  rank is what keeps rule 2, and that comes first.
