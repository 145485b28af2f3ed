// The tables, and the rules that the database keeps whichever route writes to it.
import server/db
import server/idempotency_sql

pub type Migrations {}

// At startup the server runs any of these that it hasn't run before. To change a table, add a step
// at the end, and never edit one that has run.
pub Migrations is db.Schema {
  steps = [
    // Another app has another id, so neither starts on the other's database.
    db.app_id("87fb3b3f1b5c76e5"),
    idempotency_sql.create_table,
    db.step(
      "create_account",
      """
        create table account (
          id bigserial primary key,
          name text not null,
          role text not null,
          cpf text unique,
          token_hash bytea unique,
          constraint applicant_has_cpf check ((role = 'applicant') = (cpf is not null)));
        insert into account (name, role) values ('admin', 'staff')
        """,
    ),
    db.step(
      "create_program",
      """
        create table program (
          id bigserial primary key,
          name text not null,
          stage text not null default 'taking_applications');
        create table category (
          program_id bigint not null references program,
          position bigint not null,
          code text not null,
          places bigint not null check (places >= 0),
          requires text[] not null,
          passes_to text[] not null,
          primary key (program_id, code),
          unique (program_id, position),
          constraint open_is_first check ((position = 0) = (cardinality(requires) = 0)))
        """,
    ),
    db.step(
      "create_application",
      """
        create table application (
          id bigserial primary key,
          program_id bigint not null references program,
          applicant_id bigint not null references account,
          status text not null default 'waiting',
          constraint applies_once unique (applicant_id, program_id));
        create index application_by_program on application (program_id, id)
        """,
    ),
    db.step(
      "add_score",
      """
        alter table application add score numeric(12, 2) check (score >= 0)
        """,
    ),
    db.step(
      "create_claim",
      """
        create table claim (
          id bigserial primary key,
          application_id bigint not null references application,
          criterion text not null,
          evidence text not null,
          status text not null default 'pending');
        create unique index claimed_once on claim (application_id, criterion) where status <> 'rejected';
        create index claim_by_application on claim (application_id, id);
        create index claim_by_status on claim (status, id);
        create table review (
          id bigserial primary key,
          claim_id bigint not null references claim,
          reviewer_id bigint not null references account,
          decision text not null,
          reason text,
          made_at timestamptz not null default now());
        create index review_by_claim on review (claim_id, id)
        """,
    ),
  ]
}
