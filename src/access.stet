// Who is calling, and which rows they may reach. A statement takes each table from one of these
// functions, so a handler can't forget whose rows it may touch, or the lock that a write needs.

import error
import json { Json }
import keys
import sql { Row }
import server/auth
import server/db { Tx }
import server/http { MaybeStaff, SignedIn, Staff }
import server/row_ids
import server/tables
import server/verbs
import ./applications { Application }
import ./claims { Claim }
import ./deadlines { has_lapsed }
import ./programs { Program }
import ./round_records { Transfer }

// ## Callers

// In order of rank, since the library knows a role by its number.
pub type Role = applicant | reviewer | staff
pub Role is Json
pub Role is Row

// Whose request it is, the stored token that they signed in with, and when it arrived. The admin's
// token isn't stored.
pub type User { account: Int, token_hash: [u8; 32]?, arrived_at: Moment }

// The first migration adds this account, which is staff.
pub const admin_id = 1

data TokenOwner is Row { id: Int, role: Role }

// The admin's token is a setting. Every other is stored, as its hash.
pub fn sign_in(request: http.SignInRequest, admin_token: keys.Key) -> auth.SignIn<User> {
  arrived_at = Clock.now()
  proof = auth.verify_key("ADMIN_TOKEN", request.bearer(), admin_token) catch e {
    return auth.key_unavailable(e)
  }

  if proof is not none {
    admin = User { account: admin_id, token_hash: none, arrived_at }
    return auth.by_proof_lookup_with_id(proof, _ => :found(admin, Int(Role.staff)), account_id)
  }

  auth.by_hash_with_id(request.bearer(), hash => {
    owner = Accounts.whole().find_by_token<TokenOwner>("token_hash", hash) else return :unknown
    :found(User { account: owner.id, token_hash: hash, arrived_at }, Int(owner.role))
  }, account_id)
}

// Idempotency keys go by this, so they outlast a change of token.
fn account_id(user: User) -> Text { "{user.account}" }

// The caller's token still stands, and can't be replaced or revoked until this transaction ends.
// Writable rows are only given to a caller who has one of these.
check HeldToken {}

// A token's writes queue for a lock of their own, which comes before any other. So only one at a
// time has the account's row, and a revocation doesn't wait for the rest.
fn hold_token(edit tx: Tx, user: User) -> HeldToken {
  hash = user.token_hash else return HeldToken {}
  _ = tx.one<Int>("select 1 from pg_advisory_xact_lock(hashtext('token'), {user.account}::int)")
  _ = tx.one<Int>("""
    select id from {Accounts.rows()} where id = {user.account} and token_hash = {hash}
    for no key update
    """)
    else fail error.new(401, code: "token_revoked")
  HeldToken {}
}

// Staff, on a route that writes.
pub check StaffWriter {
  pub readonly staff: Staff<User>,
  pub readonly arrived_at: Moment,
  token: HeldToken,
}

pub StaffWriter is verbs.Caller<User> {
  checks = ["staff"]

  fn admit(take by: Staff<User>, _given: (), edit tx: Tx) -> StaffWriter {
    token = hold_token(edit tx, by.id)
    StaffWriter { arrived_at: by.id.arrived_at, staff: by, token }
  }
}

// Just an applicant. Staff outrank one, but can't act for them.
pub check Applicant { pub readonly id: Int, pub readonly arrived_at: Moment, token: HeldToken }

pub Applicant is verbs.Caller<User> {
  checks = ["applicant"]

  fn admit(take by: SignedIn<User>, _given: (), edit tx: Tx) -> Applicant {
    if by.role != Int(Role.applicant) { fail error.forbidden("only an applicant can do that") }
    Applicant { id: by.id.account, arrived_at: by.id.arrived_at, token: hold_token(edit tx, by.id) }
  }
}

// Just a reviewer, so that those who fill the places don't also decide who qualifies for them.
pub check Reviewer { pub readonly id: Int, token: HeldToken }

pub Reviewer is verbs.Caller<User> {
  checks = ["reviewer"]

  fn admit(take by: SignedIn<User>, _given: (), edit tx: Tx) -> Reviewer {
    if by.role != Int(Role.reviewer) { fail error.forbidden("only a reviewer can do that") }
    Reviewer { id: by.id.account, token: hold_token(edit tx, by.id) }
  }
}

// ## Tables

pub type Accounts {}
Accounts is tables.Shared { name = "account" }

pub fn accounts_for_staff(_: Staff<User>) -> sql.Rows<Accounts> { Accounts.rows().read_only() }
pub fn writable_accounts(_: StaffWriter) -> sql.Writable<Accounts, sql.Everyone> { Accounts.rows() }

// Anyone who's signed in may read a program and its categories.
pub type Programs {}
Programs is tables.Shared { name = "program" }

pub Programs is row_ids.Table {
  Key = Int
  fn column() -> row_ids.Column { Programs.whole().ids_in("id") }
}

pub fn programs() -> sql.Rows<Programs> { Programs.rows().read_only() }

// A program that this transaction has locked, as it was then. Its rows in each table are written
// through one of these, so a write can't leave out the lock, or hold another program's.
pub check Locked { pub program: Program }

pub fn lock_program(edit tx: Tx, id: Int) -> Locked? {
  Locked { program: try tx.find_for_update<Program>(Programs.rows(), id) }
}

// A program has no lock until it's been added, so this can add one, but reaches none.
pub fn new_programs(_: StaffWriter) -> sql.Writable<Programs, sql.Everyone> {
  Programs.rows().restrict_to("false", after_write: "true")
}

pub fn Locked.program_for_staff(self, _: StaffWriter) -> sql.Writable<Programs, sql.Everyone> {
  Programs.rows().restrict_to("id = {@program.id}")
}

pub type Categories {}
Categories is tables.Shared { name = "category" }

pub fn categories() -> sql.Rows<Categories> { Categories.rows().read_only() }

pub fn Locked.categories_for_staff(self, _: StaffWriter) -> sql.Writable<Categories, sql.Everyone> {
  Categories.rows().restrict_to("program_id = {@program.id}")
}

pub type Applications {}

Applications is tables.Shared {
  name = "application"
  fixed = ["program_id", "applicant_id"]
}

pub Applications is row_ids.Table {
  Key = Int
  fn column() -> row_ids.Column { Applications.whole().ids_in("id") }
}

fn Locked.applications(self) -> sql.Writable<Applications, sql.Everyone> {
  Applications.rows().restrict_to("program_id = {@program.id}")
}

pub fn own_applications(applicant: Applicant) -> sql.Rows<Applications> {
  Applications.rows().where("applicant_id = {applicant.id}").read_only()
}

pub fn Locked.own_applications(
  self,
  applicant: Applicant,
) -> sql.Writable<Applications, sql.Everyone> {
  @applications().restrict_to("applicant_id = {applicant.id}")
}

pub fn applications_for_staff(_: Staff<User>) -> sql.Rows<Applications> {
  Applications.rows().read_only()
}

pub fn Locked.applications_for_staff(
  self,
  _: StaffWriter,
) -> sql.Writable<Applications, sql.Everyone> {
  @applications()
}

// A round or an extension can end any program's lapsed offers without its lock, and can do nothing
// else to them.
pub fn lapsed_offers(_: StaffWriter) -> sql.Writable<Applications, sql.Everyone> {
  Applications.rows().restrict_to("{has_lapsed}", after_write: "status = 'expired'")
}

// Staff see everyone's, and an applicant their own. A reviewer has none.
pub fn visible_applications(user: MaybeStaff<User>) -> sql.Rows<Applications> {
  if user.staff is not none { return Applications.rows().read_only() }
  Applications.rows().where("applicant_id = {user.caller.id.account}").read_only()
}

pub type Choices {}

Choices is tables.Shared {
  name = "choices"
  fixed = ["applicant_id"]
}

// A list spans programs, so it's written without any one's lock.
pub fn own_choices(applicant: Applicant) -> sql.Writable<Choices, sql.Everyone> {
  Choices.rows().restrict_to("applicant_id = {applicant.id}")
}

pub data WithChoice is Row { shown: Application, origin: Text? }

// Whoever may see an application may see where it comes in its owner's list.
pub fn with_choices(rows: sql.Rows<Applications>) -> sql.Rows<WithChoice> {
  """
    select application.*, (
      select array_position(choices.application_ids, application.id) from {Choices.rows()}
      where choices.applicant_id = application.applicant_id) as choice
    from {rows}
    """
}

pub type Claims {}

Claims is tables.Shared {
  name = "claim"
  fixed = ["application_id", "criterion", "evidence"]
}

pub Claims is row_ids.Table {
  Key = Int
  fn column() -> row_ids.Column { Claims.whole().ids_in("id") }
}

fn claims_in(
  applications: sql.Writable<Applications, sql.Everyone>,
) -> sql.Writable<Claims, sql.Everyone> {
  Claims.rows().restrict_to("application_id in (select application.id from {applications})")
}

fn claims_of(applicant_id: Int) -> sql.Rows<Claims> {
  claims_in(Applications.rows().where("applicant_id = {applicant_id}")).read_only()
}

pub fn own_claims(applicant: Applicant) -> sql.Rows<Claims> { claims_of(applicant.id) }

pub fn Locked.own_claims(self, applicant: Applicant) -> sql.Writable<Claims, sql.Everyone> {
  claims_in(@own_applications(applicant))
}

pub fn claims_for_reviewer(_: Reviewer) -> sql.Rows<Claims> { Claims.rows().read_only() }

pub fn Locked.claims_for_reviewer(self, _: Reviewer) -> sql.Writable<Claims, sql.Everyone> {
  Claims.rows().restrict_to(
    "{@program.id} = (select application.program_id from {Applications.rows()} where application.id = claim.application_id)"
  )
}

// A review can take away the place that depended on the claim.
pub fn Locked.application_under_review(
  self,
  _: Reviewer,
  claim_id: Int,
) -> sql.Writable<Applications, sql.Everyone> {
  @applications()
    .where("id in (select claim.application_id from {Claims.rows()} where claim.id = {claim_id})")
}

pub fn claims_for_staff(_: Staff<User>) -> sql.Rows<Claims> { Claims.rows().read_only() }

// Reviewers and staff see everyone's, and an applicant their own.
pub fn visible_claims(user: SignedIn<User>) -> sql.Rows<Claims> {
  if user.role >= Int(Role.reviewer) { return Claims.rows().read_only() }
  claims_of(user.id.account)
}

// Whoever may see a claim may see who made it, but not their score.
pub fn with_claimants(claims: sql.Rows<Claims>) -> sql.Rows<Claim> {
  """
    select claim.*, application.program_id, account.name, account.cpf from {claims}
    join {Applications.rows()} on application.id = claim.application_id
    join {Accounts.rows()} on account.id = application.applicant_id
    """
}

pub type Reviews {}
Reviews is tables.Shared { name = "review" }

pub fn Locked.reviews_for_reviewer(
  self,
  reviewer: Reviewer,
) -> sql.Writable<Reviews, sql.Everyone> {
  Reviews.rows().restrict_to(
    "exists (select 1 from {@claims_for_reviewer(reviewer)} where claim.id = review.claim_id)"
  )
}

pub fn visible_reviews(user: SignedIn<User>) -> sql.Rows<Reviews> {
  Reviews.rows().where("claim_id in (select claim.id from {visible_claims(user)})").read_only()
}

// Anyone who's signed in may read a round and its tallies, which name nobody.
pub type Rounds {}
Rounds is tables.Shared { name = "round" }

pub Rounds is row_ids.Table {
  Key = Int
  fn column() -> row_ids.Column { Rounds.whole().ids_in("id") }
}

pub fn rounds() -> sql.Rows<Rounds> { Rounds.rows().read_only() }

pub fn Locked.rounds_for_staff(self, _: StaffWriter) -> sql.Writable<Rounds, sql.Everyone> {
  Rounds.rows().restrict_to("program_id = {@program.id}")
}

pub type Tallies {}
Tallies is tables.Shared { name = "tally" }

pub fn tallies() -> sql.Rows<Tallies> { Tallies.rows().read_only() }

pub fn Locked.tallies_for_staff(self, writer: StaffWriter) -> sql.Writable<Tallies, sql.Everyone> {
  Tallies.rows().restrict_to("round_id in (select round.id from {@rounds_for_staff(writer)})")
}

pub type Entries {}
Entries is tables.Shared { name = "entry" }

pub fn entries_for_staff(_: Staff<User>) -> sql.Rows<Entries> { Entries.rows().read_only() }

// Testing each row would slow a large round. The database only takes entries for a round that the
// same transaction added, which is then the locked program's.
pub fn Locked.entries_for_staff(self, _: StaffWriter) -> sql.Writable<Entries, sql.Everyone> {
  Entries.rows()
}

pub fn visible_entries(user: MaybeStaff<User>) -> sql.Rows<Entries> {
  Entries.rows()
    .where("application_id in (select application.id from {visible_applications(user)})")
    .read_only()
}

// These only count entries, so anyone may read them.
pub fn transfers_in(round: row_ids.Id<Rounds>) -> sql.Rows<Transfer> {
  """
    select origin, category, count(*) as places from {Entries.rows()}
    where round_id = {round} and origin <> category group by origin, category
    """
}
