// Staff read a round's ranking, its offers and its waiting lists, each best ranked first.
import error
import json { Json }
import sql { Row }
import server/db { Page, Tx }
import server/http { Staff }
import server/owned
import server/verbs { Verbs }
import ./access { User }
import ./applications { Score }
import ./results { Outcome }
import ./round_records

pub fn add_routes(edit router: http.Router<User>) {
  router.query("GET /programs/:id/rounds/:number/ranking", list_ranking)
  router.query("GET /programs/:id/rounds/:number/offers", list_offers)
  router.query("GET /programs/:id/rounds/:number/waiting/:category", list_waiting)
}

type Paging = owned.Wanted<1_000>

data Line is Json, Row {
  rank: Int,
  application_id: Int,
  name: Text,
  score: Score,
  outcome: Outcome,
  category: Text?,
  origin: Text?,
}

data FullLine is Row { line: Line, waiting_positions: List<Int?> }

fn lines(staff: Staff<User>, round: round_records.Round) -> sql.Rows<FullLine> {
  """
    select entry.*, account.name from {access.entries_for_staff(staff)}
    join {access.applications_for_staff(staff)} on application.id = entry.application_id
    join {access.accounts_for_staff(staff)} on account.id = application.applicant_id
    where entry.round_id = {round.id}
    """
}

fn list_ranking(
  staff: Staff<User>,
  edit tx: Tx,
  id: Int,
  number: Int,
  paging: Paging,
) -> Page<Line> {
  tx.page<Line>(lines(staff, round_records.find(edit tx, id, number)), "rank", paging.page())
}

fn list_offers(
  staff: Staff<User>,
  edit tx: Tx,
  id: Int,
  number: Int,
  paging: Paging,
) -> Page<Line> {
  rows = lines(staff, round_records.find(edit tx, id, number))
  offers = rows.where("category is not null and outcome in ('offered', 'switched')")
  tx.page<Line>(offers, "rank", paging.page())
}

data WaitingLine is Json, Row {
  position: Int?,
  rank: Int,
  application_id: Int,
  name: Text,
  score: Score,
}

fn list_waiting(
  staff: Staff<User>,
  edit tx: Tx,
  id: Int,
  number: Int,
  category: Str,
  paging: Paging,
) -> Page<WaitingLine> {
  round = round_records.find(edit tx, id, number)
  at = error.found(
    round_records.tallies_of(edit tx, round).find_where(tally => tally.code == category)
  )

  // Postgres counts an array's items from 1.
  rows: sql.Rows<WaitingLine> = "select line.*, line.waiting_positions[{at + 1}::int] as position from {lines(staff, round)} line"
  tx.page<WaitingLine>(rows.where("position is not null"), "rank", paging.page())
}
