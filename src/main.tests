// These tests run the real server beside an empty database, on a simulated network and clock.
import keys { FakeKeys }
import server/db { Schema }
import server/scenarios { TestClient, anonymous, as_user }
import server/test_db

with scenarios

const admin_token: Str = "the admin's token for tests"

// The test database accepts any client, so its password is empty.
with Keys, KeyChecks =
  FakeKeys.with_keys([("DATABASE_URL", "".bytes), ("ADMIN_TOKEN", admin_token.bytes)])

fn with_server(scene: fn()) { test_db.run(main, database.Migrations.steps, scene) }

fn with_token(name: Str, token: Str) -> TestClient {
  as_user(name).with_header("authorization", "Bearer {token}")
}

fn admin() -> TestClient { with_token("admin", admin_token) }

test "a person has one account" {
  with_server(() => {
    ana = `{"name":"Ana","role":"applicant","cpf":"12345678909"}`
    expect anonymous().post("/accounts", ana).status() == 401
    expect admin().post("/accounts", ana).status() == 201
    expect admin().post("/accounts", ana).text_at("code") == "cpf_taken"
    expect admin().post("/accounts", ana.replace("123456789", "123.456.789-")).status() == 400
    expect admin().post("/accounts", `{"name":"Ana","role":"applicant"}`).status() == 400
  })
}
