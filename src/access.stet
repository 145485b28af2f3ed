// Who is calling, and which rows they may reach. A statement takes each table from one of these
// functions, so a handler can't forget whose rows it may touch.

import error
import json { Json }
import keys
import sql { Row }
import server/auth
import server/db { Tx }
import server/http { MaybeStaff, SignedIn, Staff }
import server/row_ids
import server/tables
import server/verbs
import ./claims { Claim }
import ./programs { Program }
import ./rounds { Transfer }

// ## Callers

// In order of rank, since the library knows a role by its number.
pub type Role = applicant | reviewer | staff
pub Role is Json
pub Role is Row

// The first migration adds this account, which is staff.
const admin_id: Str = "1"

data TokenOwner is Row { id: Int, role: Role }

// The admin's token is a setting. Every other is stored, as its hash.
pub fn sign_in(request: http.SignInRequest, admin_token: keys.Key) -> auth.SignIn<Text> {
  proof = auth.verify_key("ADMIN_TOKEN", request.bearer(), admin_token) catch e {
    return auth.key_unavailable(e)
  }

  if proof is not none {
    return auth.by_proof_lookup(proof, _ => :found(copy admin_id, Int(Role.staff)))
  }

  auth.by_hash(request.bearer(), hash => {
    owner = Accounts.whole().find_by_token<TokenOwner>("token_hash", hash) else return :unknown
    :found("{owner.id}", Int(owner.role))
  })
}

fn account_id(caller: SignedIn<Text>) -> Int {
  caller.id.to_int() else panic("sign_in names a caller by their account's id")
}

// Just an applicant. Staff outrank one, but can't act for them.
pub check Applicant { pub readonly id: Int }

pub Applicant is verbs.Caller<Text> {
  checks = ["applicant"]

  fn admit(take by: SignedIn<Text>, _given: (), edit _tx: verbs.NoDatabase) -> Applicant {
    if by.role != Int(Role.applicant) { fail error.forbidden("only an applicant can do that") }
    Applicant { id: account_id(by) }
  }
}

// Just a reviewer, so that those who fill the places don't also decide who qualifies for them.
pub check Reviewer { pub readonly id: Int }

pub Reviewer is verbs.Caller<Text> {
  checks = ["reviewer"]

  fn admit(take by: SignedIn<Text>, _given: (), edit _tx: verbs.NoDatabase) -> Reviewer {
    if by.role != Int(Role.reviewer) { fail error.forbidden("only a reviewer can do that") }
    Reviewer { id: account_id(by) }
  }
}

// ## Tables

pub type Accounts {}
Accounts is tables.Shared { name = "account" }

pub fn accounts_for_staff(_: Staff<Text>) -> sql.Writable<Accounts, sql.Everyone> {
  Accounts.rows()
}

// Anyone who's signed in may read a program and its categories.
pub type Programs {}
Programs is tables.Shared { name = "program" }

pub Programs is row_ids.Table {
  Key = Int
  fn column() -> row_ids.Column { Programs.whole().ids_in("id") }
}

pub fn programs() -> sql.Rows<Programs> { Programs.rows().read_only() }

pub fn lock_program(edit tx: Tx, id: Int) -> Program? {
  tx.find_for_update<Program>(Programs.rows(), id)
}

pub fn programs_for_staff(_: Staff<Text>) -> sql.Writable<Programs, sql.Everyone> {
  Programs.rows()
}

pub type Categories {}
Categories is tables.Shared { name = "category" }

pub fn categories() -> sql.Rows<Categories> { Categories.rows().read_only() }

pub fn categories_for_staff(_: Staff<Text>) -> sql.Writable<Categories, sql.Everyone> {
  Categories.rows()
}

pub type Applications {}

Applications is tables.Shared {
  name = "application"
  fixed = ["program_id", "applicant_id"]
}

pub Applications is row_ids.Table {
  Key = Int
  fn column() -> row_ids.Column { Applications.whole().ids_in("id") }
}

pub fn own_applications(applicant: Applicant) -> sql.Writable<Applications, sql.Everyone> {
  Applications.rows().restrict_to("applicant_id = {applicant.id}")
}

pub fn applications_for_staff(_: Staff<Text>) -> sql.Writable<Applications, sql.Everyone> {
  Applications.rows()
}

// Staff see everyone's, and an applicant their own. A reviewer has none.
pub fn visible_applications(user: MaybeStaff<Text>) -> sql.Rows<Applications> {
  if user.staff is not none { return Applications.rows().read_only() }
  Applications.rows().where("applicant_id = {account_id(user.caller)}").read_only()
}

pub type Claims {}

Claims is tables.Shared {
  name = "claim"
  fixed = ["application_id", "criterion", "evidence"]
}

pub Claims is row_ids.Table {
  Key = Int
  fn column() -> row_ids.Column { Claims.whole().ids_in("id") }
}

fn claims_of(applicant_id: Int) -> sql.Writable<Claims, sql.Everyone> {
  own = Applications.rows().where("applicant_id = {applicant_id}")
  Claims.rows().restrict_to("application_id in (select application.id from {own})")
}

pub fn own_claims(applicant: Applicant) -> sql.Writable<Claims, sql.Everyone> {
  claims_of(applicant.id)
}

pub fn claims_for_reviewer(_: Reviewer) -> sql.Writable<Claims, sql.Everyone> { Claims.rows() }

// A review can take away the place that depended on the claim.
pub fn application_under_review(
  _: Reviewer,
  claim_id: Int,
) -> sql.Writable<Applications, sql.Everyone> {
  Applications.rows()
    .where("id in (select claim.application_id from {Claims.rows()} where claim.id = {claim_id})")
}

pub fn claims_for_staff(_: Staff<Text>) -> sql.Rows<Claims> { Claims.rows().read_only() }

// Reviewers and staff see everyone's, and an applicant their own.
pub fn visible_claims(user: SignedIn<Text>) -> sql.Rows<Claims> {
  if user.role >= Int(Role.reviewer) { return Claims.rows().read_only() }
  claims_of(account_id(user)).read_only()
}

// Whoever may see a claim may see who made it, but not their score.
pub fn with_claimants(claims: sql.Rows<Claims>) -> sql.Rows<Claim> {
  """
    select claim.*, application.program_id, account.name, account.cpf from {claims}
    join {Applications.rows()} on application.id = claim.application_id
    join {Accounts.rows()} on account.id = application.applicant_id
    """
}

pub type Reviews {}
Reviews is tables.Shared { name = "review" }

pub fn reviews_for_reviewer(_: Reviewer) -> sql.Writable<Reviews, sql.Everyone> { Reviews.rows() }

pub fn visible_reviews(user: SignedIn<Text>) -> sql.Rows<Reviews> {
  Reviews.rows().where("claim_id in (select claim.id from {visible_claims(user)})").read_only()
}

// Anyone who's signed in may read a round and its tallies, which name nobody.
pub type Rounds {}
Rounds is tables.Shared { name = "round" }

pub Rounds is row_ids.Table {
  Key = Int
  fn column() -> row_ids.Column { Rounds.whole().ids_in("id") }
}

pub fn rounds() -> sql.Rows<Rounds> { Rounds.rows().read_only() }
pub fn rounds_for_staff(_: Staff<Text>) -> sql.Writable<Rounds, sql.Everyone> { Rounds.rows() }

pub type Tallies {}
Tallies is tables.Shared { name = "tally" }

pub fn tallies() -> sql.Rows<Tallies> { Tallies.rows().read_only() }
pub fn tallies_for_staff(_: Staff<Text>) -> sql.Writable<Tallies, sql.Everyone> { Tallies.rows() }

pub type Entries {}
Entries is tables.Shared { name = "entry" }

pub fn entries_for_staff(_: Staff<Text>) -> sql.Writable<Entries, sql.Everyone> { Entries.rows() }

pub fn visible_entries(user: MaybeStaff<Text>) -> sql.Rows<Entries> {
  Entries.rows()
    .where("application_id in (select application.id from {visible_applications(user)})")
    .read_only()
}

// These only count entries, so anyone may read them.
pub fn transfers_in(round: row_ids.Id<Rounds>) -> sql.Rows<Transfer> {
  """
    select origin, category, count(*) as places from {Entries.rows()}
    where round_id = {round} and origin <> category group by origin, category
    """
}
