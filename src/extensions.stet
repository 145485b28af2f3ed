// Staff give someone longer to answer an offer.
import error
import json { Json }
import server/db { Tx }
import server/http
import server/verbs { Verbs }
import ./access { Applications, StaffWriter, User }
import ./applications { Application }
import ./rounds

pub fn add_routes(edit router: http.Router<User>) {
  router.change("POST /applications/:id/extend", extend_offer)
}

data Extension is Json { respond_by: Moment }

fn extend_offer(writer: StaffWriter, edit tx: Tx, id: Int, new: Extension) -> Application {
  locked = applications.lock_program_of(edit tx, access.applications_for_staff(writer.staff), id)
  rows = locked.applications_for_staff(writer)
  before = applications.find_for_update(edit tx, rows, id)
  status = before.status_after(:extend)
  rounds.check_in_future(edit tx, new.respond_by)
  if before.respond_by is some(own) and new.respond_by <= own {
    fail error.bad_request(
      "respond_by has to be later than the offer's",
      code: "deadline_not_later",
    )
  }

  tx.must_change(
    "update {rows} set status = {status}, respond_by = {new.respond_by} where id = {id}"
  )
  applications.find(edit tx, rows.read_only(), id)
}
