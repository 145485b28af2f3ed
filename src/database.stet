// The tables, and the rules that the database keeps whichever route writes to it.
//
// A subquery that runs for each of many rows goes by one key: its `where` has just the id that
// links it to that row, and anything else is tested in what it selects, as by `filter` or
// `bool_or`. Given a status to go by too, a planner with stale statistics may use that index, and
// search every claim for each applicant. test/planner.py counts the rows that are read.
import server/db
import server/db_rules
import server/idempotency_sql

pub type Migrations {}

// At startup the server runs any of these that it hasn't run before. To change a table, add a step
// at the end, and never edit one that has run.
pub Migrations is db.Schema {
  steps = [
    // Another app has another id, so neither starts on the other's database.
    db.app_id("87fb3b3f1b5c76e5"),
    idempotency_sql.create_table,
    db.step(
      "create_account",
      """
        create table account (
          id bigserial primary key,
          name text not null,
          role text not null,
          cpf text unique,
          token_hash bytea unique,
          constraint applicant_has_cpf check ((role = 'applicant') = (cpf is not null)));
        insert into account (name, role) values ('admin', 'staff')
        """,
    ),
    db.step(
      "create_program",
      """
        create table program (
          id bigserial primary key,
          name text not null,
          stage text not null default 'taking_applications');
        create table category (
          program_id bigint not null references program,
          position bigint not null,
          code text not null,
          places bigint not null check (places >= 0),
          requires text[] not null,
          passes_to text[] not null,
          primary key (program_id, code),
          unique (program_id, position),
          constraint open_is_first check ((position = 0) = (cardinality(requires) = 0)))
        """,
    ),
    db.step(
      "create_application",
      """
        create table application (
          id bigserial primary key,
          program_id bigint not null references program,
          applicant_id bigint not null references account,
          status text not null default 'waiting',
          constraint applies_once unique (applicant_id, program_id));
        create index application_by_program on application (program_id, id)
        """,
    ),
    db.step(
      "add_score",
      """
        alter table application add score numeric(12, 2) check (score >= 0)
        """,
    ),
    db.step(
      "create_claim",
      """
        create table claim (
          id bigserial primary key,
          application_id bigint not null references application,
          criterion text not null,
          evidence text not null,
          status text not null default 'pending');
        create unique index claimed_once on claim (application_id, criterion) where status <> 'rejected';
        create index claim_by_application on claim (application_id, id);
        create index claim_by_status on claim (status, id);
        create table review (
          id bigserial primary key,
          claim_id bigint not null references claim,
          reviewer_id bigint not null references account,
          decision text not null,
          reason text,
          made_at timestamptz not null default now());
        create index review_by_claim on review (claim_id, id)
        """,
    ),
    db.step(
      "create_round",
      """
        create table round (
          id bigserial primary key,
          program_id bigint not null references program,
          number bigint not null,
          ran_at timestamptz not null default now(),
          respond_by timestamptz not null,
          unique (program_id, number));
        create table tally (
          round_id bigint not null references round,
          position bigint not null,
          code text not null,
          places bigint not null,
          received bigint not null,
          passed_on bigint not null,
          filled bigint not null,
          unfilled bigint not null check (unfilled >= 0),
          waiting bigint not null,
          cutoff_rank bigint,
          cutoff_score numeric(12, 2),
          primary key (round_id, position),
          constraint tally_adds_up check (places + received - passed_on = filled + unfilled));
        create table entry (
          round_id bigint not null references round,
          application_id bigint not null references application,
          rank bigint not null,
          score numeric(12, 2) not null,
          verified text[] not null,
          outcome text not null,
          category text,
          origin text,
          waiting_positions bigint[] not null,
          primary key (application_id, round_id),
          unique (round_id, rank));
        create index entry_with_place on entry (round_id, rank) where category is not null
        """,
    ),
    db.step(
      "add_place",
      """
        alter table application
          add category text,
          add origin text,
          add respond_by timestamptz,
          add foreign key (program_id, category) references category (program_id, code),
          add foreign key (program_id, origin) references category (program_id, code),
          add constraint holder_has_place check (
            (status in ('offered', 'enrolled')) = (category is not null)
            and (category is null) = (origin is null)
            and (status <> 'offered' or respond_by is not null));
        create unique index one_place_each on application (applicant_id) where category is not null;
        create index application_by_origin on application (program_id, origin)
        """,
    ),
    db_rules.always(
      "never_overfilled",
      "category",
      """
        places >= (
          select count(*) from application
          where program_id = category.program_id and origin = category.code)
        """,
    ),
    db_rules.on_update("entry_is_final", "entry", "false"),
    db_rules.on_update("tally_is_final", "tally", "false"),
    db.step(
      "index_offers",
      """
        create index offer_by_deadline on application (respond_by) where status = 'offered'
        """,
    ),
    // An earlier build left a lapsed offer's place in its row when a claim was overturned.
    db.step(
      "expire_lapsed_offers",
      """
        update application set status = 'expired', category = null, origin = null
        where status = 'offered' and respond_by <= now()
        """,
    ),
    // The claims are found by one key (see the top of this file).
    db_rules.always(
      "holder_is_verified",
      "application",
      """
        category is null or (
          select requires from category
          where program_id = application.program_id and code = application.category
        ) <@ (
          select coalesce(array_agg(criterion) filter (where status = 'verified'), '\{}') from claim
          where application_id = application.id)
        """,
    ),
    db_rules.always(
      "passed_by_its_list",
      "application",
      """
        category is null or category = origin or array[category] <@ (
          select passes_to from category
          where program_id = application.program_id and code = application.origin)
        """,
    ),
    // A round's record, and all else that an explanation reads, is final.
    db_rules.on_update("round_is_final", "round", "false"),
    db_rules.on_delete("round_is_kept", "round", "false"),
    db_rules.on_delete("entry_is_kept", "entry", "false"),
    db_rules.on_delete("tally_is_kept", "tally", "false"),
    db_rules.on_update(
      "application_stays_put",
      "application",
      "new.program_id = old.program_id and new.applicant_id = old.applicant_id",
    ),
    db_rules.on_update(
      "category_is_final",
      "category",
      """
        not exists (select 1 from round where program_id = old.program_id)
          and not exists (select 1 from round where program_id = new.program_id)
        """,
    ),
    db_rules.on_delete(
      "category_is_kept",
      "category",
      "not exists (select 1 from round where program_id = old.program_id)",
    ),
    // So a round is saved with its tallies, and neither a tally nor a category can be added later.
    db_rules.always(
      "tallies_match_setup",
      "round",
      """
        array(select row(position, code, places) from tally where round_id = round.id order by position)
          = array(
            select row(position, code, places) from category
            where program_id = round.program_id order by position)
        """,
    ),
    // A round's entries are written before its tallies, so any that comes after them is late. This
    // runs once for each statement, where one of db_rules would run for each of 50,000 rows.
    db.step(
      "refuse_late_entries",
      """
        create function refuse_late_entries() returns trigger language plpgsql as $$
        begin
          if exists (select 1 from tally where round_id in (select distinct round_id from added)) then
            raise check_violation using message = 'the round is over', constraint = 'entry_is_on_time';
          end if;
          return null;
        end $$;
        create trigger entry_is_on_time after insert on entry referencing new table as added
          for each statement execute function refuse_late_entries()
        """,
    ),
    // The admin signs in by ADMIN_TOKEN alone, so changing that leaves no other way in.
    db.step(
      "admin_has_no_stored_token",
      """
        update account set token_hash = null where id = 1;
        alter table account add constraint admin_has_no_stored_token check (id <> 1 or token_hash is null)
        """,
    ),
    // A list is one row, apart from the applications, so that replacing it never waits for a round.
    db.step(
      "create_choices",
      """
        create table choices (
          applicant_id bigint primary key references account,
          application_ids bigint[] not null)
        """,
    ),
    // It stays null in the entries of earlier rounds.
    db.step(
      "add_placed_in",
      """
        alter table entry add placed_in bigint
        """,
    ),
    // An answer or an extension that arrived in time may be on its way for this long, which is
    // `deadlines.grace`.
    db_rules.on_update(
      "offer_awaits_answers",
      "application",
      """
        old.status <> 'offered' or new.status <> 'expired'
          or old.respond_by <= clock_timestamp() - interval '30 seconds'
        """,
    ),
    // A round can't read a later deadline (`deadlines.too_distant`). The rule comes before the
    // repair, so that an earlier build that's still serving can't store another in between.
    db.step(
      "limit_deadlines",
      """
        alter table application add constraint deadline_is_readable
          check (respond_by <= '9999-12-31 23:59:59.999999+00') not valid
        """,
    ),
    db.step(
      "bring_back_distant_deadlines",
      """
        update application set respond_by = '9999-12-31 23:59:59.999999+00'
        where respond_by > '9999-12-31 23:59:59.999999+00'
        """,
    ),
  ]
}
