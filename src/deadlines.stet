// An answer or an extension counts if it reached any copy of the server before the offer's
// deadline. One copy can't see what's queued in another, so nothing ends an offer until those have
// had time to be saved. A write that needs to end one sooner is rolled back, and runs again after
// the wait.
import error
import tasks
import type_parts
import server/db { Tx }
import server/http { Input }
import server/marks
import server/repeats
import server/row_ids
import server/verbs
import ./access { User }

// How long a timely request may be held up. An answer's own time limit is the same.
pub const grace = 30s

// A write has to end an offer whose grace has this long left.
pub data TooSoon { time_left: Duration }

// Like `router.change`, for a handler that may end lapsed offers. It waits outside its transaction,
// since the requests that it's waiting for may need its locks or its connection.
pub fn change<W: verbs.Caller<User>, A: record of Input, R: row_ids.Searchable + verbs.Outcome of db.Recorded>(
  edit router: http.Router<User>,
  route: Route<W, A>,
  handler: pure fn(W, edit Tx, ..A) -> R fails error.Error | TooSoon allowing marks.InTx,
) {
  from handler

  // It may also have to wait for a round.
  router.with(http.Options { time_limit: 2m }, group => group.writes(route.planned, call => {
    key = repeats.key_sent(call)
    loop {
      return verbs.change_once<http.Router<User>, W, A, R, TooSoon>(
        call,
        key,
        :optional,
        (caller, tx) => handler(caller, edit tx, ..call.inputs<A>()),
      ) catch TooSoon(early) {
        if tasks.sleep(early.time_left) is not :woke { fail error.unavailable() }
        continue
      }
    }
  }))
}

pub type Route<W: verbs.Caller<User>, A> { planned: read http.Planned<http.Writes, W.By> }

pub Route<W: verbs.Caller<User>, A: record of Input> is FromLiteral<()> {
  fn plan(pieces: [Str], _known: [type_parts.Nothing?]) -> http.Planned<http.Writes, W.By>
      fails type_parts.Refused {
    http.plan<http.Writes, User, W.By>(pieces[0], W.checks, http.taken_by<A>, role: W.role)
  }

  fn fill(plan: http.Planned<http.Writes, W.By>, .._holes: ()) -> Route<W, A> {
    Route { planned: plan }
  }
}
