import keys
import tasks
import server/scenarios { Reply, anonymous }
import server/test_db
import ./database
import ./main
import ./scenes {
  add_applicant, add_reviewer, add_staff, admin, default_setup, enter, new_program, with_server,
}

with scenarios
with Keys, keys.KeyChecks = scenes.test_keys()

test "a person has one account" {
  with_server(() => {
    ana = `{"name":"Ana","role":"applicant","cpf":"12345678909"}`
    expect anonymous().post("/accounts", ana).status() == 401
    expect admin().post("/accounts", ana).status() == 201
    expect admin().post("/accounts", ana).text_at("code") == "cpf_taken"
    expect admin().post("/accounts", ana.replace("123456789", "123.456.789-")).status() == 400
    expect admin().post("/accounts", `{"name":"Ana","role":"applicant"}`).status() == 400
  })
}

fn body_with(cpf: Str) -> Text {
  `{"name":"Ana","role":"applicant","cpf":"CPF"}`.replace("CPF", cpf)
}

fn add_with_cpf(cpf: Str) -> Reply { admin().post("/accounts", body_with(cpf)) }

test "a mistyped cpf is refused, and nothing is saved" {
  with_server(() => {
    for cpf in ["52998224725", "12345678909"] { expect add_with_cpf(cpf).status() == 201 }
    for cpf in ["52998224735", "52998224726", "52989224725", "11111111111"] {
      refusal = add_with_cpf(cpf)
      expect refusal.status() == 400 and refusal.text_at("error").contains("CPF isn't valid")
    }

    expect admin().get("/accounts").int_at("items.size") == 3
  })
}

// Those of the hundred cpfs that begin with these nine digits which a new account can have.
fn accepted_cpfs(stem: Int) -> List<Text> {
  List
    .filled_by(100, ending => (stem * 100 + ending).zero_pad(11))
    .filter(cpf => json.try_decode<NewAccount>(body_with(cpf)) is not none)
}

type Digit = Int where 0 <= it <= 9

test "whatever a cpf's first nine digits are, only its own check digits can follow them" (
  digits: [Digit; 9],
) {
  var stem = 0
  for digit in digits { stem = stem * 10 + digit }
  expected: List<Text> = if stem % 111_111_111 == 0 { [] } else { [scenes.with_check_digits(stem)] }
  expect accepted_cpfs(stem) == expected
}

test "no cpf has one digit throughout" {
  expect accepted_cpfs(each(0..10) * 111_111_111).is_empty()
}

test "a cpf that isn't eleven digits is refused" {
  cpf = each("", "5", "5299822472", "529982247250", "529.982.247-25", "5299822472x", "529982247é")
  with_server(() => { expect add_with_cpf(cpf).status() == 400 })
}

const mistyped_account: Sql =
  "insert into account (name, role, cpf) values ('Ana', 'applicant', '52998224735')"

test "an account that was stored with a mistyped cpf still works, and can be found by it" {
  test_db.run(main.main, database.Migrations.steps, inserts: [mistyped_account], () => {
    expect enter(scenes.sign_in("ana", 2), new_program()).status() == "waiting"
    found = admin().get("/accounts?cpf=52998224735")
    expect found.int_at("items.size") == 1 and found.int_at("items.0.id") == 2
  })
}

test "only staff add an account" {
  with_server(() => {
    (ana, rui) = (add_applicant("ana"), add_reviewer("rui"))
    accomplice = `{"name":"Zeca","role":"staff"}`
    expect ana.post("/accounts", accomplice).status() == 403
    expect rui.post("/accounts", accomplice).status() == 403
    expect admin().get("/accounts").int_at("items.size") == 3
  })
}

test "only staff see accounts, and can find one by its cpf" {
  with_server(() => {
    (ana, rui) = (add_applicant("ana"), add_reviewer("rui"))
    expect ana.get("/accounts").status() == 403 and rui.get("/accounts").status() == 403

    found = admin().get("/accounts?cpf=00000000191")
    expect found.int_at("items.size") == 1 and found.text_at("items.0.name") == "ana"
  })
}

test "a token stops working once it's replaced or revoked" {
  with_server(() => {
    (ana, rui) = (add_applicant("ana"), add_reviewer("rui"))
    expect ana.post("/accounts/2/token", "").status() == 403
    expect admin().post("/accounts/2/token", "").status() == 201
    expect admin().delete("/accounts/3/token").status() == 204
    expect ana.get("/accounts").status() == 401 and rui.get("/accounts").status() == 401
  })
}

test "a request that was held open can't undo the revoking of its own token" {
  with_server(() => {
    zeca = add_staff("zeca").with_slow_body(2s)
    codes = tasks.map_index(2, at => {
      if at == 0 { return zeca.post("/accounts/2/token", "\{}").status() }
      _ = tasks.sleep(500ms)
      admin().delete("/accounts/2/token").status()
    })

    expect codes == [401, 204]
    expect test_db.rows("select id from account where token_hash is not null").is_empty()
  })
}

test "nor can an applicant's or a reviewer's be saved once their token has been replaced" {
  with_server(() => {
    (ana, rui) = (enter(add_applicant("ana"), new_program()), add_reviewer("rui"))
    _ = ana.submit("low_income")
    codes = tasks.map_index(4, at => match at {
      0 => ana.client.with_slow_body(2s).post("/applications/1/withdraw", "\{}").status()
      1 => rui.with_slow_body(2s).post("/claims/1/reviews", scenes.verify).status()
      else => {
        _ = tasks.sleep(500ms)
        admin().post("/accounts/{at}/token", "").status()
      }
    })

    expect codes == [401, 401, 201, 201]
    expect admin().get("/applications/1").text_at("status") == "waiting"
    expect admin().get("/claims/1").text_at("status") == "pending"
  })
}

test "when two members of staff revoke each other's tokens at once, one of them is refused" {
  with_server(() => {
    both = [add_staff("zeca"), add_staff("lia")]
    codes = tasks.map_index(2, at => both[at].delete("/accounts/{3 - at}/token").status())
    expect codes.sorted() == [204, 401]
  })
}

test "a write that's repeated with a new token is still done once" {
  with_server(() => {
    _ = add_staff("zeca")
    for _ in 0..2 {
      zeca = scenes.sign_in("zeca", 2).with_header("idempotency-key", "medicine")
      expect zeca.post("/programs", default_setup).int_at("id") == 1
    }
  })
}

test "staff aren't told that the admin's token has been revoked or replaced while it still works" {
  with_server(() => {
    zeca = add_staff("zeca")
    expect zeca.delete("/accounts/1/token").status() == 409
    expect zeca.post("/accounts/1/token", "").text_at("code") == "token_is_setting"
    expect admin().get("/accounts").status() == 200
  })
}

test "whoever's token it is, it stops working just if staff are told that it has" {
  (who, method) = (each(0..4), each("POST", "DELETE"))
  with_server(() => {
    holders = [admin(), add_staff("lia"), add_reviewer("rui"), add_applicant("ana")]
    is_done = add_staff("zeca").call(method, "/accounts/{who + 1}/token", "").status() < 300
    for at, holder in holders {
      expect holder.get("/programs").status() == if is_done and at == who { 401 } else { 200 }
    }

    expect is_done or who == 0
  })
}
