// The rules of an offer's deadline: which ones staff may set, when the offer lapses, and when it
// may then be ended, so that its place can go to someone else.
import error
import sql
import tasks
import type_parts
import server/db { Tx }
import server/http { Input }
import server/marks
import server/repeats
import server/row
import server/row_ids
import server/verbs
import ./access { User }
import ./applications { Application, Writable }

// ## Setting a deadline

// The start of the year 10000 in UTC. A round reads and saves deadlines as RFC 3339, which ends
// there. The database has the same limit, in `deadline_is_readable`.
const too_distant = Moment.from_seconds(253_402_300_800)

// An offer mustn't have lapsed by the time it's made. This goes by the clock, since a round can be
// held up for minutes, and `now()` stays at the time when it began.
pub fn check_new(edit tx: Tx, respond_by: Moment) {
  if respond_by >= too_distant {
    fail error.bad_request(
      "respond_by can't be after the end of 9999 in UTC",
      code: "deadline_too_distant",
    )
  }

  if not row.required(tx.one<Bool>("select {respond_by} > clock_timestamp()")) {
    fail error.bad_request("respond_by has to be in the future", code: "deadline_passed")
  }
}

// An extension never leaves anyone less time to answer.
pub fn check_later(respond_by: Moment, current: Moment) {
  if respond_by <= current {
    fail error.bad_request(
      "respond_by has to be later than the offer's",
      code: "deadline_not_later",
    )
  }
}

// ## Lapsing

// An offer lapses at its deadline, but its row keeps its status and its place until it's ended.
pub const has_lapsed: Sql = "status = 'offered' and respond_by <= now()"

// An answer or an extension may be held up, so for one of those, what counts is whether the offer
// had lapsed when it arrived. For any other request, pass none.
pub fn had_lapsed(arrived_at: Moment?) -> sql.Fragment<Application> {
  "{has_lapsed} and respond_by <= coalesce({arrived_at}, now())"
}

// ## Ending a lapsed offer
//
// An answer or an extension counts if it reached any copy of the server before the offer's
// deadline. One copy can't see what's queued in another, so nothing ends an offer until those have
// had time to be saved. A write that needs to end one sooner is rolled back, and runs again after
// the wait.

// How long a timely request may be held up. An answer's own time limit is the same. The database
// has this figure too, in `offer_awaits_answers`, so changing it takes a migration.
const grace = 30s

// A write has to end an offer whose grace has this long left.
pub data TooSoon { time_left: Duration }

// Ends the lapsed offers among `rows`, which frees their places. Fails with `TooSoon` while a
// timely answer or extension may be on its way to one of them.
pub fn end_lapsed_offers(edit tx: Tx, rows: Writable) {
  time_left = row.required(tx.one<Duration?>("""
    select max(respond_by) + {grace} - clock_timestamp()
    from {rows.read_only()} where {has_lapsed}
    """))
  if time_left is some(time) and time > 0s { fail TooSoon { time_left: time } }
  tx.execute(
    "update {rows} set status = 'expired', category = null, origin = null where {has_lapsed}"
  )
}

// Adds a route as `router.change` does, for a handler that may call `end_lapsed_offers`. It waits
// outside its transaction, since the requests that it's waiting for may need its locks or its
// connection.
pub fn add_waiting_route<W: verbs.Caller<User>, A: record of Input, R: row_ids.Searchable + verbs.Outcome of db.Recorded>(
  edit router: http.Router<User>,
  route: Route<W, A>,
  handler: pure fn(W, edit Tx, ..A) -> R fails error.Error | TooSoon allowing marks.InTx,
) {
  from handler

  // It may also have to wait for a round.
  router.with(http.Options { time_limit: 2m }, group => group.writes(route.planned, call => {
    key = repeats.key_sent(call)
    loop {
      return verbs.change_once<http.Router<User>, W, A, R, TooSoon>(
        call,
        key,
        :optional,
        (caller, tx) => handler(caller, edit tx, ..call.inputs<A>()),
      ) catch TooSoon(early) {
        if tasks.sleep(early.time_left) is not :woke { fail error.unavailable() }
        continue
      }
    }
  }))
}

// The text of such a route, as in "POST /rounds", checked against its handler at build time. It
// stands in for `verbs.Route`, which doesn't let us have the plan that `writes` needs.
pub type Route<W: verbs.Caller<User>, A> { planned: read http.Planned<http.Writes, W.By> }

pub Route<W: verbs.Caller<User>, A: record of Input> is FromLiteral<()> {
  fn plan(pieces: [Str], _known: [type_parts.Nothing?]) -> http.Planned<http.Writes, W.By>
      fails type_parts.Refused {
    http.plan<http.Writes, User, W.By>(pieces[0], W.checks, http.taken_by<A>, role: W.role)
  }

  fn fill(plan: http.Planned<http.Writes, W.By>, .._holes: ()) -> Route<W, A> {
    Route { planned: plan }
  }
}
