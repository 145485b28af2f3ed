// Applicants claim to meet a program's criteria, and reviewers verify or reject each claim.
import error
import json { Json }
import sql { Row }
import server/db { Page, Tx }
import server/http { Created, SignedIn, Staff }
import server/owned
import server/row
import server/row_ids { Id }
import server/verbs { Verbs }
import ./access { Applicant, Applications, Claims, Locked, Reviewer, User }
import ./applications
import ./deadlines
import ./programs
import ./setups { Code }

pub fn add_routes(edit router: http.Router<User>) {
  router.change("POST /applications/:id/claims", submit)
  router.change("DELETE /claims/:id", retract)
  router.read("GET /claims", list_claims)
  router.query("GET /claims/:id", show_claim)
  deadlines.add_waiting_route(edit router, "POST /claims/:id/reviews", review)
  router.query("GET /claims/:id/reviews", list_reviews)
}

pub type Verdict = pending | verified | rejected
pub Verdict is Json
pub Verdict is Row

// It says whose it is, since a reviewer has to match that to the evidence.
pub data Claim is Json, Row {
  id: Id<Claims>,
  application_id: Int,
  program_id: Int,
  name: Text,
  cpf: Text?,
  criterion: Text,
  evidence: Text,
  status: Verdict,
}

fn find(edit tx: Tx, rows: sql.Rows<Claims>, id: Int) -> Claim {
  error.found(tx.find<Claim>(access.with_claimants(rows), id))
}

fn lock_program_of(edit tx: Tx, rows: sql.Rows<Claims>, id: Int) -> Locked {
  programs.lock(edit tx, find(edit tx, rows, id).program_id)
}

pub data WithVerified is Row { application: access.WithChoice, verified: List<Text> }

type CriteriaOrder {}

// Each application, with its `choice` and the criteria that it's verified for. Rounds and
// extensions both go by this. Sorting the criteria makes it up to a third slower, so that's
// optional. The subquery goes by one key (see the top of database.stet).
pub fn with_verified(
  staff: Staff<User>,
  rows: sql.Rows<Applications>,
  is_sorted: Bool = false,
) -> sql.Rows<WithVerified> {
  order: sql.Fragment<CriteriaOrder> = if is_sorted { "order by claim.criterion" } else { "" }
  """
    select application.*, coalesce((
      select array_agg(claim.criterion {order}) filter (where claim.status = 'verified')
      from {access.claims_for_staff(staff)} where claim.application_id = application.id
    ), '\{}') as verified
    from {access.with_choices(rows)} application
    """
}

type Prose = Text
  where not it.is_blank() and it.char_count() <= 4_000, "must be 1 to 4000 characters"

data NewClaim is Json { criterion: Code, evidence: Prose }

// A claim's evidence never changes, so a review is always of what the reviewer read. One that was
// rejected can be followed by another.
fn submit(applicant: Applicant, edit tx: Tx, id: Int, new: NewClaim) -> Created<Claim> {
  locked = applications.lock_program_of(edit tx, access.own_applications(applicant), id)
  locked.program.check_taking_applications()
  application = applications.find(edit tx, access.own_applications(applicant), id)
  if application.status is not :waiting {
    fail error.conflict("the application is {application.status}", code: "wrong_status")
  }

  if not programs.categories_of(edit tx, application.program_id)
      .any(one => one.requires.has(new.criterion)) {
    fail error.bad_request(
      "none of the program's categories has that criterion",
      code: "unknown_criterion",
    )
  }

  own = locked.own_claims(applicant)
  check_no_open_claim(edit tx, own.read_only(), id, new.criterion)
  added = row.required(tx.execute_one<Int>("""
    insert into {own} (application_id, criterion, evidence)
    values ({id}, {new.criterion}, {new.evidence}) returning id
    """))
  Created(find(edit tx, own.read_only(), added))
}

fn check_no_open_claim(edit tx: Tx, rows: sql.Rows<Claims>, application_id: Int, criterion: Str) {
  other = tx.one<Int>("""
    select id from {rows}
    where application_id = {application_id} and criterion = {criterion} and status <> 'rejected'
    """)
  if other is not none {
    fail error.conflict("a claim to that is already pending or verified", code: "already_claimed")
  }
}

fn retract(applicant: Applicant, edit tx: Tx, id: Int) {
  own = lock_program_of(edit tx, access.own_claims(applicant), id).own_claims(applicant)
  if find(edit tx, own.read_only(), id).status is not :pending { fail already_reviewed() }
  tx.must_change("delete from {own} where id = {id}")
}

fn already_reviewed() -> error.Error {
  error.conflict("the claim has been reviewed", code: "already_reviewed")
}

data Filter is http.Query {
  program_id: Int? = none,
  application_id: Int? = none,
  status: Verdict? = none,
}

fn list_claims(user: SignedIn<User>, filter: Filter, paging: owned.Wanted<100>) -> Page<Claim> {
  var rows = access.with_claimants(access.visible_claims(user))
  if filter.program_id is some(id) { rows = rows.where("program_id = {id}") }
  if filter.application_id is some(id) { rows = rows.where("application_id = {id}") }
  if filter.status is some(status) { rows = rows.where("status = {status}") }
  db.page<Claim>(rows, "id", paging.page())
}

fn show_claim(user: SignedIn<User>, edit tx: Tx, id: Int) -> Claim {
  find(edit tx, access.visible_claims(user), id)
}

type Decision = Verdict where it is not :pending, "must be verified or rejected"

// `overturn` keeps a second reviewer of the same queue from undoing the first one's work by
// accident.
data NewReview is Json { decision: Decision, reason: Prose? = none, overturn: Bool = false }

fn review(reviewer: Reviewer, edit tx: Tx, id: Int, new: NewReview) -> Created<Claim> {
  locked = lock_program_of(edit tx, access.claims_for_reviewer(reviewer), id)
  rows = locked.claims_for_reviewer(reviewer)
  before = find(edit tx, rows.read_only(), id)
  if before.status is not :pending {
    if not new.overturn or new.decision == before.status { fail already_reviewed() }
  }

  if new.reason is none and (new.decision is :rejected or before.status is not :pending) {
    fail error.bad_request("give a reason to reject or overturn", code: "reason_needed")
  }

  if before.status is :rejected {
    check_no_open_claim(edit tx, rows.read_only(), before.application_id, before.criterion)
  }

  if before.status is :verified {
    claimant = locked.application_under_review(reviewer, id)
    applications.disqualify(edit tx, claimant, before.application_id, before.criterion)
  }

  tx.must_change("update {rows} set status = {new.decision} where id = {id}")
  tx.execute("""
    insert into {locked.reviews_for_reviewer(reviewer)} (claim_id, reviewer_id, decision, reason)
    values ({id}, {reviewer.id}, {new.decision}, {new.reason})
    """)
  Created(find(edit tx, rows.read_only(), id))
}

data Review is Json, Row {
  id: Int,
  reviewer_id: Int,
  decision: Verdict,
  reason: Text?,
  made_at: Moment,
}

fn list_reviews(
  user: SignedIn<User>,
  edit tx: Tx,
  id: Int,
  paging: owned.Wanted<100>,
) -> Page<Review> {
  _ = find(edit tx, access.visible_claims(user), id)
  tx.page<Review>(access.visible_reviews(user).where("claim_id = {id}"), "id", paging.page())
}
