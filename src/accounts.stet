// Staff add accounts, and hand out their tokens.
import error
import json { Json }
import sql { Row }
import server/db { Tx }
import server/http { Created, Staff }
import server/verbs { Verbs }
import ./access { Role }

pub fn add_routes(edit router: http.Router<Text>) { router.change("POST /accounts", add_account) }

pub type Name = Text where 1 <= it.char_count() <= 200

// The taxpayer number that identifies a person in Brazil. Only one spelling is taken, so that
// nobody gets a second account, and with it a second place.
type Cpf = Text where it.size == 11 and it.bytes.all(byte => byte.is_digit()), "must be 11 digits"

data NewAccount is Json { name: Name, role: Role, cpf: Cpf? = none }
data Added is Json, Row { id: Int }

fn add_account(staff: Staff<Text>, edit tx: Tx, new: NewAccount) -> Created<Added> {
  if (new.role is :applicant) != (new.cpf is not none) {
    fail error.bad_request("an applicant needs a cpf, and no other account has one")
  }

  Created(
    tx.execute_one<Added>("""
      insert into {access.accounts_for_staff(staff)} (name, role, cpf)
      values ({new.name}, {new.role}, {new.cpf})
      on conflict (cpf) do nothing returning *
      """)
      else fail error.conflict("that person already has an account", code: "cpf_taken")
  )
}
