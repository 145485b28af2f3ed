// Staff add accounts, and hand out their tokens.
import error
import json { Json }
import sql { Row }
import server/auth
import server/db { Page, Tx }
import server/http { Created, Staff }
import server/owned
import server/verbs { Verbs }
import ./access { Role, StaffWriter, User }

pub fn add_routes(edit router: http.Router<User>) {
  router.change("POST /accounts", add_account)
  router.read("GET /accounts", list_accounts)

  // A token is never stored, so a retry can't be sent the same one. It gets a new one.
  router.change("POST /accounts/:id/token", replace_token, key: :ignored)
  router.change("DELETE /accounts/:id/token", revoke_token)
}

pub type Name = Text where 1 <= it.char_count() <= 200

// The taxpayer number that identifies a person in Brazil. Only one spelling is taken, so that
// nobody gets a second account, and with it a second place.
type Cpf = Text where it.size == 11 and it.bytes.all(byte => byte.is_digit()), "must be 11 digits"

// A typing mistake would give them a second account too. Only a new account's is held to this, as
// some were stored unchecked, and staff still have to find those.
type ValidCpf = Cpf where is_valid(it), "the CPF isn't valid, so check it for a typing mistake"

fn is_valid(cpf: Cpf) -> Bool {
  digits = cpf.bytes.map(byte => Int(byte - '0'))
  digits.any(digit => digit != digits[0])
    and digits[9] == check_digit(digits[..9])
    and digits[10] == check_digit(digits[..10])
}

// The weights count down to 2, and a remainder of 10 counts as 0.
fn check_digit(digits: [Int]) -> Int {
  var total = 0
  for at, digit in digits { total += digit * (digits.size + 1 - at) }
  total * 10 % 11 % 10
}

data NewAccount is Json { name: Name, role: Role, cpf: ValidCpf? = none }
data Added is Json, Row { id: Int }

fn add_account(writer: StaffWriter, edit tx: Tx, new: NewAccount) -> Created<Added> {
  if (new.role is :applicant) != (new.cpf is not none) {
    fail error.bad_request("an applicant needs a cpf, and no other account has one")
  }

  Created(
    tx.execute_one<Added>("""
      insert into {access.writable_accounts(writer)} (name, role, cpf)
      values ({new.name}, {new.role}, {new.cpf})
      on conflict (cpf) do nothing returning *
      """)
      else fail error.conflict("that person already has an account", code: "cpf_taken")
  )
}

data Account is Json, Row { id: Int, name: Text, role: Role, cpf: Text? }
data Filter is http.Query { cpf: Cpf? = none }

fn list_accounts(staff: Staff<User>, filter: Filter, paging: owned.Wanted<500>) -> Page<Account> {
  var rows = access.accounts_for_staff(staff)
  if filter.cpf is some(cpf) { rows = rows.where("cpf = {cpf}") }
  db.page<Account>(rows, "id", paging.page())
}

// The account's last token stops working.
fn replace_token(writer: StaffWriter, edit tx: Tx, id: Int) -> http.Response {
  check_token_is_stored(id)
  token = auth.new_token()
  tx.must_change(
    "update {access.writable_accounts(writer)} set token_hash = {token.hash} where id = {id}"
  )
  http.json_with_token(201, "token", token)
}

fn revoke_token(writer: StaffWriter, edit tx: Tx, id: Int) {
  check_token_is_stored(id)
  tx.must_change("update {access.writable_accounts(writer)} set token_hash = null where id = {id}")
}

fn check_token_is_stored(id: Int) {
  if id == access.admin_id {
    fail error.conflict(
      "to replace the admin's token, change ADMIN_TOKEN",
      code: "token_is_setting",
    )
  }
}
