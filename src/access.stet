// Who is calling, and which rows they may reach. A statement takes each table from one of these
// functions, so a handler can't forget whose rows it may touch.

import error
import json { Json }
import keys
import sql { Row }
import server/auth
import server/http { MaybeStaff, SignedIn, Staff }
import server/row_ids
import server/tables
import server/verbs

// ## Callers

// In order of rank, since the library knows a role by its number.
pub type Role = applicant | reviewer | staff
pub Role is Json
pub Role is Row

// The first migration adds this account, which is staff.
const admin_id: Str = "1"

data TokenOwner is Row { id: Int, role: Role }

// The admin's token is a setting. Every other is stored, as its hash.
pub fn sign_in(request: http.SignInRequest, admin_token: keys.Key) -> auth.SignIn<Text> {
  proof = auth.verify_key("ADMIN_TOKEN", request.bearer(), admin_token) catch e {
    return auth.key_unavailable(e)
  }

  if proof is not none {
    return auth.by_proof_lookup(proof, _ => :found(copy admin_id, Int(Role.staff)))
  }

  auth.by_hash(request.bearer(), hash => {
    owner = Accounts.whole().find_by_token<TokenOwner>("token_hash", hash) else return :unknown
    :found("{owner.id}", Int(owner.role))
  })
}

fn account_id(caller: SignedIn<Text>) -> Int {
  caller.id.to_int() else panic("sign_in names a caller by their account's id")
}

// Just an applicant. Staff outrank one, but can't act for them.
pub check Applicant { pub readonly id: Int }

pub Applicant is verbs.Caller<Text> {
  checks = ["applicant"]

  fn admit(take by: SignedIn<Text>, _given: (), edit _tx: verbs.NoDatabase) -> Applicant {
    if by.role != Int(Role.applicant) { fail error.forbidden("only an applicant can do that") }
    Applicant { id: account_id(by) }
  }
}

// ## Tables

pub type Accounts {}

Accounts is tables.OfMember {
  name = "account"
  member_column = "id"
}

pub fn accounts_for_staff(staff: Staff<Text>) -> sql.Writable<Accounts, sql.Everyone> {
  Accounts.whole().for_staff(staff)
}

// Anyone who's signed in may read a program and its categories.
pub type Programs {}
Programs is tables.Shared { name = "program" }

pub Programs is row_ids.Table {
  Key = Int
  fn column() -> row_ids.Column { Programs.whole().ids_in("id") }
}

pub fn programs() -> sql.Rows<Programs> { Programs.rows().read_only() }

pub fn programs_for_staff(_: Staff<Text>) -> sql.Writable<Programs, sql.Everyone> {
  Programs.rows()
}

pub type Categories {}
Categories is tables.Shared { name = "category" }

pub fn categories() -> sql.Rows<Categories> { Categories.rows().read_only() }

pub fn categories_for_staff(_: Staff<Text>) -> sql.Writable<Categories, sql.Everyone> {
  Categories.rows()
}

pub type Applications {}

Applications is tables.Shared {
  name = "application"
  fixed = ["program_id", "applicant_id"]
}

pub fn own_applications(applicant: Applicant) -> sql.Writable<Applications, sql.Everyone> {
  Applications.rows().restrict_to("applicant_id = {applicant.id}")
}

pub fn applications_for_staff(_: Staff<Text>) -> sql.Writable<Applications, sql.Everyone> {
  Applications.rows()
}

// Staff see everyone's, and an applicant their own. A reviewer has none.
pub fn visible_applications(user: MaybeStaff<Text>) -> sql.Rows<Applications> {
  if user.staff is not none { return Applications.rows().read_only() }
  Applications.rows().where("applicant_id = {account_id(user.caller)}").read_only()
}
