// Applicants apply to a program, follow their application, and answer its offer.
import error
import json { Json }
import sql { Row }
import server/db { Page, Tx }
import server/http { Created, MaybeStaff, Staff }
import server/owned
import server/row_ids { Id }
import server/verbs { Verbs }
import ./access { Applicant, Applications, Locked, StaffWriter, User }
import ./deadlines
import ./programs
import ./setups
import ./statuses { Action, Status }

pub fn add_routes(edit router: http.Router<User>) {
  router.change("POST /programs/:id/applications", apply)
  router.read("GET /applications", list_applications)
  router.query("GET /applications/:id", show_application)
  router.change("POST /applications/:id/accept", accept)
  router.change("POST /applications/:id/decline", decline)
  router.change("POST /applications/:id/withdraw", withdraw)
  router.change("POST /applications/:id/cancel", cancel)
  router.change("POST /programs/:id/scores", set_scores)
}

pub type Points = Decimal(2)
pub type Score = Points where 0 <= it <= 1_000_000_000

pub data Application is Json, Row {
  id: Id<Applications>,
  program_id: Int,
  applicant_id: Int,
  status: Status,
  score: Score?,
  category: Text?,  // Where they hold a place, if they do.
  respond_by: Moment?,
  choice: Int?,  // Its position in their list, from 1.
}

pub type Writable = sql.Writable<Applications, sql.Everyone>

// The applications as they're shown, in which a lapsed offer is over even if nothing has ended it.
fn current(rows: sql.Rows<Applications>, arrived_at: Moment? = none) -> sql.Rows<Application> {
  is_over = deadlines.had_lapsed(arrived_at)
  """
    select id, program_id, applicant_id, score, respond_by, choice,
      case when {is_over} then 'expired' else status end as status,
      case when {is_over} then null else category end as category
    from {access.with_choices(rows)} application
    """
}

// Fails with 404 for one that isn't among `rows`, as if it didn't exist.
pub fn find(
  edit tx: Tx,
  rows: sql.Rows<Applications>,
  id: Int,
  arrived_at: Moment? = none,
) -> Application {
  error.found(tx.find<Application>(current(rows, arrived_at), id))
}

pub fn lock_program_of(edit tx: Tx, rows: sql.Rows<Applications>, id: Int) -> Locked {
  programs.lock(edit tx, find(edit tx, rows, id).program_id)
}

// Locks its own row too, as an extension in another program may end its offer.
fn find_for_update(
  edit tx: Tx,
  rows: Writable,
  id: Int,
  arrived_at: Moment? = none,
) -> Application {
  tx.execute("select id from {rows} where id = {id} for update")
  find(edit tx, rows.read_only(), id, arrived_at)
}

// Someone who withdrew gets their application back as it was, so that applying again can't erase
// what staff or reviewers have decided about it.
fn apply(applicant: Applicant, edit tx: Tx, id: Int) -> Created<Application> {
  locked = programs.lock(edit tx, id)
  locked.program.check_taking_applications()
  own = locked.own_applications(applicant)
  if tx.one<Int>("select id from {own} where program_id = {id}") is some(earlier) {
    return Created(act(edit tx, own, earlier, :reapply))
  }

  added = tx.execute_one<Int>(
    "insert into {own} (program_id, applicant_id) values ({id}, {applicant.id}) returning id"
  )
  Created(find(edit tx, own.read_only(), added else panic("an insert returns its row")))
}

data Filter is http.Query {
  program_id: Int? = none,
  status: Status? = none,
  is_scored: Bool? = none,
}

fn list_applications(
  user: MaybeStaff<User>,
  filter: Filter,
  paging: owned.Wanted<500>,
) -> Page<Application> {
  var rows = current(access.visible_applications(user))
  if filter.program_id is some(program_id) { rows = rows.where("program_id = {program_id}") }
  if filter.status is some(status) { rows = rows.where("status = {status}") }
  if filter.is_scored is some(wanted) { rows = rows.where("(score is not null) = {wanted}") }
  db.page<Application>(rows, "id", paging.page())
}

fn show_application(user: MaybeStaff<User>, edit tx: Tx, id: Int) -> Application {
  find(edit tx, access.visible_applications(user), id)
}

fn accept(applicant: Applicant, edit tx: Tx, id: Int) -> Application {
  act_on_own(applicant, edit tx, id, :accept)
}

fn decline(applicant: Applicant, edit tx: Tx, id: Int) -> Application {
  act_on_own(applicant, edit tx, id, :decline)
}

fn withdraw(applicant: Applicant, edit tx: Tx, id: Int) -> Application {
  act_on_own(applicant, edit tx, id, :withdraw)
}

fn act_on_own(applicant: Applicant, edit tx: Tx, id: Int, action: Action) -> Application {
  locked = lock_program_of(edit tx, access.own_applications(applicant), id)
  act(edit tx, locked.own_applications(applicant), id, action, applicant.arrived_at)
}

fn cancel(writer: StaffWriter, edit tx: Tx, id: Int) -> Application {
  locked = lock_program_of(edit tx, access.applications_for_staff(writer.staff), id)
  act(edit tx, locked.applications_for_staff(writer), id, :cancel)
}

// For when someone turns out not to meet a criterion. If their place depended on it, they lose the
// place, but still compete for any other that they qualify for.
pub fn disqualify(edit tx: Tx, rows: Writable, id: Int, criterion: Str) {
  application = find_for_update(edit tx, rows, id)

  // A lapsed offer's row still has its place, and an answer that arrived in time could yet accept
  // it.
  if application.status is :expired {
    deadlines.end_lapsed_offers(edit tx, rows.where("id = {id}"))
  }

  code = application.category else return
  categories = programs.categories_of(edit tx, application.program_id)
  if categories[setups.position_of(categories, code)].requires.any(needed => needed == criterion) {
    _ = act(edit tx, rows, id, :disqualify)
  }
}

pub fn Application.status_after(self, action: Action) -> Status {
  statuses.after(@status, action)
    else fail error.conflict("the application is {@status}", code: "wrong_status")
}

fn act(
  edit tx: Tx,
  rows: Writable,
  id: Int,
  action: Action,
  arrived_at: Moment? = none,
) -> Application {
  status = find_for_update(edit tx, rows, id, arrived_at).status_after(action)
  var changes: sql.Assign<Applications, sql.Everyone> = "status = {status}, respond_by = null"
  if not status.holds_place() { changes.add("category = null, origin = null") }
  tx.must_change("update {rows} set {changes} where id = {id}")
  find(edit tx, rows.read_only(), id)
}

data NewScore is Json { application_id: Int, score: Score }
type Batch = List<NewScore> where it.size <= 1_000
data NewScores is Json { scores: Batch }

// Saves all of them or none.
fn set_scores(writer: StaffWriter, edit tx: Tx, id: Int, new: NewScores) {
  locked = programs.lock(edit tx, id)
  locked.program.check_no_rounds()
  ids = new.scores.map(one => one.application_id)
  if Set.of(ids).size < ids.size {
    fail error.bad_request("an application is listed twice", code: "repeated_application")
  }

  // It's one statement, since with stale statistics each may search the whole program.
  by_id = json.AsText(Map.of(new.scores, one => ("{one.application_id}", one.score)))
  saved = tx.execute_all<Int>("""
    update {locked.applications_for_staff(writer)}
    set score = ({by_id}::jsonb ->> id::text)::numeric where id = any({ids}) returning id
    """)
  if saved.size < ids.size {
    fail error.not_found("some of those aren't this program's applications")
  }
}
