// Staff set up a degree program's places, and say when it takes applications.
import error
import json { Json }
import sql { Row }
import server/db { Page, Tx }
import server/http { Created, SignedIn, Staff }
import server/owned
import server/row
import server/row_ids { Id }
import server/verbs { Verbs }
import ./access { Locked, Programs, StaffWriter, User }
import ./accounts { Name }
import ./setups { PlaceCount, Category }

pub fn add_routes(edit router: http.Router<User>) {
  router.change("POST /programs", add_program)
  router.read("GET /programs", list_programs)
  router.query("GET /programs/:id", show_program)
  router.change("PUT /programs/:id", replace_setup)
  router.change("POST /programs/:id/close", close)
  router.change("POST /programs/:id/reopen", reopen)
}

// A program is `offering` from its first round on, and its places and its ranking are then fixed.
pub type Stage = taking_applications | closed | offering
pub Stage is Json
pub Stage is Row

pub data Program is Json, Row { id: Id<Programs>, name: Text, stage: Stage }

pub fn find(edit tx: Tx, id: Int) -> Program {
  error.found(tx.find<Program>(access.programs(), id))
}

// Writes to a program, its applications and their claims take turns by this lock. Take it before
// reading anything that the write depends on.
pub fn lock(edit tx: Tx, id: Int) -> Locked { error.found(access.lock_program(edit tx, id)) }

pub fn Program.check_taking_applications(self) {
  if @stage is not :taking_applications {
    fail error.conflict("the program's applications have closed", code: "applications_closed")
  }
}

pub fn Program.check_no_rounds(self) {
  if @stage is :offering {
    fail error.conflict("the program's rounds have begun", code: "rounds_begun")
  }
}

// The open category is first.
pub fn categories_of(edit tx: Tx, id: Int) -> List<Category> {
  tx.all<Category>("""
    select code, places, requires, passes_to from {access.categories()}
    where program_id = {id} order by position
    """)
}

data Setup is Json { name: Name, open_places: PlaceCount, reserved: List<Category> = [] }

data View is Json {
  id: Id<Programs>,
  name: Text,
  stage: Stage,
  open_places: Int,
  reserved: List<Category>,
}

View is row_ids.Searchable { skip reserved }

fn view(edit tx: Tx, id: Int) -> View {
  program = find(edit tx, id)
  categories = categories_of(edit tx, id)
  View {
    id: program.id,
    name: program.name,
    stage: program.stage,
    open_places: categories[0].places,
    reserved: copy categories[1..],
  }
}

fn list_programs(_: SignedIn<User>, paging: owned.Wanted<500>) -> Page<Program> {
  db.page<Program>(access.programs(), "id", paging.page())
}

fn show_program(_: SignedIn<User>, edit tx: Tx, id: Int) -> View { view(edit tx, id) }

fn add_program(writer: StaffWriter, edit tx: Tx, setup: Setup) -> Created<View> {
  id = row.required(
    tx.execute_one<Int>(
      "insert into {access.new_programs(writer)} (name) values ({setup.name}) returning id"
    )
  )

  locked = lock(edit tx, id)
  save_categories(writer, edit tx, locked, setup)
  Created(view(edit tx, id))
}

// This is only allowed while applicants can still claim any criterion that it adds.
//
// It saves the setup before it checks the claims, so that one that's invalid gets its 400 before
// any
// 409. Some of those only come from the database, as for a NUL in the name. A refusal rolls it all
// back.
fn replace_setup(writer: StaffWriter, edit tx: Tx, id: Int, setup: Setup) -> View {
  locked = lock(edit tx, id)
  locked.program.check_taking_applications()
  before = criteria_of(edit tx, id)
  tx.execute("update {locked.program_for_staff(writer)} set name = {setup.name} where id = {id}")
  tx.execute("delete from {locked.categories_for_staff(writer)} where program_id = {id}")
  save_categories(writer, edit tx, locked, setup)
  check_unclaimed(writer.staff, edit tx, id, before.difference(criteria_of(edit tx, id)).keys())
  view(edit tx, id)
}

fn criteria_of(edit tx: Tx, id: Int) -> Set<setups.Code> {
  Set.of(categories_of(edit tx, id).flat_map(category => copy category.requires))
}

// A claim to a dropped criterion would count for nothing. Someone who withdrew can come back with
// theirs, but a canceled application can't. The subquery goes by one key (see the top of
// database.stet).
fn check_unclaimed(staff: Staff<User>, edit tx: Tx, id: Int, dropped: [setups.Code]) {
  if dropped.is_empty() { return }
  claimed = tx.one<Text>("""
    select criterion from {access.claims_for_staff(staff)}
    where criterion = any({dropped}) and status <> 'rejected' and (
      select application.program_id = {id} and application.status <> 'canceled'
      from {access.applications_for_staff(staff)} where application.id = claim.application_id)
    limit 1
    """)
    else return

  // Staff chose the criterion's name, and anyone who's signed in may see it.
  fail error.conflict(
    "{error.any_text("the setup drops {claimed}")}, which has a pending or verified claim",
    code: "criterion_claimed",
  )
}

data CategoryRow is Row { program_id: Int, position: Int, category: Category }

fn save_categories(writer: StaffWriter, edit tx: Tx, locked: Locked, setup: Setup) {
  program_id = locked.program.id.value
  categories = setups.with_open_first(setup.open_places, setup.reserved)
  if setups.problem_with(categories) is some(problem) { fail refusal(problem) }
  for position, category in categories {
    tx.insert(locked.categories_for_staff(writer), CategoryRow { program_id, position, category })
  }
}

table refusal(problem: setups.Problem) -> error.Error {
  :too_large          => error.bad_request("the most is 10,000 places, and 50 reserved categories", code: "too_large")
  :repeated_code      => error.bad_request("each category needs its own code, and open is taken", code: "repeated_code")
  :no_criteria        => error.bad_request("a reserved category has to require something", code: "no_criteria")
  :repeated_criterion => error.bad_request("a category requires a criterion twice", code: "repeated_criterion")
  :bad_destination    => error.bad_request("passes_to has to name other categories, once each", code: "bad_destination")
}

fn close(writer: StaffWriter, edit tx: Tx, id: Int) -> Program {
  set_stage(writer, edit tx, id, :closed)
}

fn reopen(writer: StaffWriter, edit tx: Tx, id: Int) -> Program {
  set_stage(writer, edit tx, id, :taking_applications)
}

fn set_stage(writer: StaffWriter, edit tx: Tx, id: Int, stage: Stage) -> Program {
  locked = lock(edit tx, id)
  locked.program.check_no_rounds()
  tx.execute("update {locked.program_for_staff(writer)} set stage = {stage} where id = {id}")
  Program { ..locked.program, stage }
}
