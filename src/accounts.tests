import keys
import tasks
import server/scenarios { anonymous }
import server/test_db
import ./scenes { add_applicant, add_reviewer, admin, with_server }

with scenarios
with Keys, keys.KeyChecks = scenes.test_keys()

test "a person has one account" {
  with_server(() => {
    ana = `{"name":"Ana","role":"applicant","cpf":"12345678909"}`
    expect anonymous().post("/accounts", ana).status() == 401
    expect admin().post("/accounts", ana).status() == 201
    expect admin().post("/accounts", ana).text_at("code") == "cpf_taken"
    expect admin().post("/accounts", ana.replace("123456789", "123.456.789-")).status() == 400
    expect admin().post("/accounts", `{"name":"Ana","role":"applicant"}`).status() == 400
  })
}

test "only staff add an account" {
  with_server(() => {
    (ana, rui) = (add_applicant("ana"), add_reviewer("rui"))
    accomplice = `{"name":"Zeca","role":"staff"}`
    expect ana.post("/accounts", accomplice).status() == 403
    expect rui.post("/accounts", accomplice).status() == 403
    expect admin().get("/accounts").int_at("items.size") == 3
  })
}

test "only staff see accounts, and can find one by its cpf" {
  with_server(() => {
    (ana, rui) = (add_applicant("ana"), add_reviewer("rui"))
    expect ana.get("/accounts").status() == 403 and rui.get("/accounts").status() == 403

    found = admin().get("/accounts?cpf=00000000001")
    expect found.int_at("items.size") == 1 and found.text_at("items.0.name") == "ana"
  })
}

test "a token stops working once it's replaced or revoked" {
  with_server(() => {
    (ana, rui) = (add_applicant("ana"), add_reviewer("rui"))
    expect ana.post("/accounts/2/token", "").status() == 403
    expect admin().post("/accounts/2/token", "").status() == 201
    expect admin().delete("/accounts/3/token").status() == 204
    expect ana.get("/accounts").status() == 401 and rui.get("/accounts").status() == 401
  })
}

test "a request that was held open can't undo the revoking of its own token" {
  with_server(() => {
    zeca = scenes.add_staff("zeca").with_slow_body(2s)
    codes = tasks.map_index(2, at => {
      if at == 0 { return zeca.post("/accounts/2/token", "\{}").status() }
      _ = tasks.sleep(500ms)
      admin().delete("/accounts/2/token").status()
    })

    expect codes == [401, 204]
    expect test_db.rows("select id from account where token_hash is not null").is_empty()
  })
}
