// Staff give someone longer to answer an offer, even one that has lapsed.
import error
import json { Json }
import sql { Row }
import server/db { Tx }
import server/http { Staff }
import server/row
import ./access { Applications, Locked, StaffWriter, User }
import ./applications { Application, Writable }
import ./claims
import ./deadlines { has_lapsed }
import ./places
import ./programs
import ./setups { Category }

pub fn add_routes(edit router: http.Router<User>) {
  deadlines.add_waiting_route(edit router, "POST /applications/:id/extend", extend_offer)
}

data Extension is Json { respond_by: Moment }

fn extend_offer(writer: StaffWriter, edit tx: Tx, id: Int, new: Extension) -> Application {
  places.take_turn(edit tx)
  locked = applications.lock_program_of(edit tx, access.applications_for_staff(writer.staff), id)
  rows = locked.applications_for_staff(writer)
  before = applications.find(edit tx, rows.read_only(), id, writer.arrived_at)
  status = before.status_after(:extend)
  deadlines.check_new(edit tx, new.respond_by)
  if before.respond_by is some(own) { deadlines.check_later(new.respond_by, own) }

  var changes: sql.Assign<Applications, sql.Everyone> =
    "status = {status}, respond_by = {new.respond_by}"
  if before.status is :expired {
    (category, origin) = regain_place(writer, edit tx, locked, before)
    changes.add("category = {category}, origin = {origin}")
  }

  tx.must_change("update {rows} set {changes} where id = {id}")
  applications.find(edit tx, rows.read_only(), id)
}

// ## Bringing back a lapsed offer

// Returns the category and the origin of a vacant place for it. Otherwise it's refused for the
// first of three obstacles, in the order that NOTES.md gives.
fn regain_place(
  writer: StaffWriter,
  edit tx: Tx,
  locked: Locked,
  lapsed: Application,
) -> (Text, Text) {
  categories = programs.categories_of(edit tx, lapsed.program_id)
  last = last_offer(writer.staff, edit tx, lapsed)
  check_qualifies(
    writer.staff,
    edit tx,
    lapsed,
    categories[setups.position_of(categories, last.category)],
  )

  // Its own row may still have a place, which it's about to replace.
  others = locked.applications_for_staff(writer).where("id <> {lapsed.id}")
  is_vacant = vacancies(edit tx, others.read_only(), categories)
  origin = choose_origin(writer.staff, edit tx, lapsed.program_id, categories, last, is_vacant)
    else fail error.conflict("the offer's category has no place left for it", code: "place_taken")

  // They may give up their other place on the strength of the last refusal. So that comes after the
  // wait for any timely answer, which could still take this one.
  make_room(edit tx, others, categories[origin])
  end_owners_lapsed_offers(writer, edit tx, lapsed)
  check_not_placed_elsewhere(writer.staff, edit tx, lapsed)
  (last.category, Text(categories[origin].code))
}

// `is_latest` says that the program has had no round since.
data LastOffer is Row { category: Text, origin: Text, is_latest: Bool }

// An expired row has no place, but the round that last made, kept or moved its offer recorded it.
fn last_offer(staff: Staff<User>, edit tx: Tx, lapsed: Application) -> LastOffer {
  row.required(tx.one<LastOffer>("""
    select category, origin, not exists (
      select 1 from {access.rounds()}
      where round.program_id = {lapsed.program_id} and round.id > entry.round_id) as is_latest
    from {access.entries_for_staff(staff)}
    where application_id = {lapsed.id} and category is not null and origin is not null
    order by round_id desc limit 1
    """))
}

fn check_qualifies(staff: Staff<User>, edit tx: Tx, lapsed: Application, category: Category) {
  own = access.applications_for_staff(staff).where("id = {lapsed.id}")
  verified = tx.all<Text>("select unnest(verified) from {claims.with_verified(staff, own)}")
  if not category.requires.all(criterion => verified.has(criterion)) {
    fail error.conflict("a claim that the offer needs has been overturned", code: "not_qualified")
  }
}

fn check_not_placed_elsewhere(staff: Staff<User>, edit tx: Tx, lapsed: Application) {
  if tx.one<Int>("select id from {places.holders(staff).where(is_owners_other(lapsed))}")
      is not none {
    fail error.conflict("the applicant holds a place in another program", code: "placed_elsewhere")
  }
}

// ## Choosing its place

data Count is Row { origin: Text, places: Int }

// Whether each category has a place that none of `rows` holds. A lapsed offer's counts as vacant.
fn vacancies(edit tx: Tx, rows: sql.Rows<Applications>, categories: [Category]) -> List<Bool> {
  counts = tx.all<Count>("""
    select origin, count(*) as places from {rows.where("not ({has_lapsed})")}
    where origin is not null group by origin
    """)
  taken = Map.of(counts, one => (one.origin, one.places))
  categories.map(one => (taken.get(one.code) else 0) < one.places)
}

// The position of the category whose place it gets. That's the one whose place it had, unless a
// round has since taken that back, or else its own, or else one that may lend it a place.
fn choose_origin(
  staff: Staff<User>,
  edit tx: Tx,
  program_id: Int,
  categories: [Category],
  last: LastOffer,
  is_vacant: [Bool],
) -> Size? {
  (own, had) =
    (setups.position_of(categories, last.category), setups.position_of(categories, last.origin))
  if last.is_latest and is_vacant[had] { return had }
  if is_vacant[own] { return own }
  lender_for(categories, last.category, is_vacant, waited_for(staff, edit tx, program_id))
}

// The earliest category that may pass a place to this one. `wanted` has the codes of those that
// someone is waiting for.
fn lender_for(categories: [Category], code: Text, is_vacant: [Bool], wanted: [Text]) -> Size? {
  require is_vacant.size == categories.size
  claim if result is some(at) {
    at < categories.size and is_vacant[at] and is_next_in_line(categories[at], code, wanted)
  }

  claim every at in 0..(result else categories.size) {
    not is_vacant[at] or not is_next_in_line(categories[at], code, wanted)
  }

  for at, lender in categories {
    if not is_vacant[at] or wanted.has(lender.code) { continue }
    if lender.passes_to.first_where(next => next == code or wanted.has(next)) == code { return at }
  }

  none
}

// It's on the lender's list, and nobody is waiting for the lender or for one that's listed earlier.
spec fn is_next_in_line(lender: Category, code: Text, wanted: [Text]) -> Bool {
  turn = lender.passes_to.find_where(next => next == code) else return false
  not wanted.has(lender.code)
    and every earlier in 0..turn { not wanted.has(lender.passes_to[earlier]) }
}

// The categories that someone is waiting for now. As in a round, whoever holds a place only counts
// if they've listed this program above it. That's `matching.Bid.is_listed_above`, restated in SQL
// so that an extension needn't read everyone who's waiting, and the two have to change together.
// The holder's subquery goes by one key (see the top of database.stet).
fn waited_for(staff: Staff<User>, edit tx: Tx, program_id: Int) -> List<Text> {
  waiting =
    access.applications_for_staff(staff).where("program_id = {program_id} and status = 'waiting'")
  current = places.holders(staff).where("not ({has_lapsed})")
  tx.all<Text>("""
    with competing as materialized (
      select distinct verified from {claims.with_verified(staff, waiting)} application
      where coalesce((
        select application.choice is not null and (held.choice is null or application.choice < held.choice)
        from {access.with_choices(current)} held where held.applicant_id = application.applicant_id
      ), true))
    select code from {access.categories()}
    where program_id = {program_id}
      and exists (select 1 from competing where competing.verified @> category.requires)
    """)
}

// ## Ending the lapsed offers that are in its way

// A vacant place may still be in a lapsed offer's row. This only ends one if it has to, and then
// the one that lapsed first, whose grace is over soonest.
fn make_room(edit tx: Tx, rows: Writable, category: Category) {
  given = rows.read_only().where("origin = {category.code}")
  if row.required(tx.one<Int>("select count(*) from {given}")) < category.places { return }
  id = row.required(
    tx.one<Int>("select id from {given} where {has_lapsed} order by respond_by, id limit 1")
  )
  deadlines.end_lapsed_offers(edit tx, rows.where("id = {id}"))
}

// The rows of those may still have places, and the database never lets anyone have two.
fn end_owners_lapsed_offers(writer: StaffWriter, edit tx: Tx, lapsed: Application) {
  deadlines.end_lapsed_offers(edit tx, access.lapsed_offers(writer).where(is_owners_other(lapsed)))
}

fn is_owners_other(application: Application) -> sql.Where<Applications> {
  "applicant_id = {application.applicant_id} and id <> {application.id}"
}
