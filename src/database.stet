// The tables, and the rules that the database keeps whichever route writes to it.
import server/db
import server/idempotency_sql

pub type Migrations {}

// At startup the server runs any of these that it hasn't run before. To change a table, add a step
// at the end, and never edit one that has run.
pub Migrations is db.Schema {
  steps = [
    // Another app has another id, so neither starts on the other's database.
    db.app_id("87fb3b3f1b5c76e5"),
    idempotency_sql.create_table,
    db.step(
      "create_account",
      """
        create table account (
          id bigserial primary key,
          name text not null,
          role text not null,
          cpf text unique,
          token_hash bytea unique,
          constraint applicant_has_cpf check ((role = 'applicant') = (cpf is not null)));
        insert into account (name, role) values ('admin', 'staff')
        """,
    ),
  ]
}
