// An applicant lists their applications, most wanted first.
import error
import json { Json }
import server/db { Tx }
import server/http
import server/verbs { Verbs }
import ./access { Applicant, User }

pub fn add_routes(edit router: http.Router<User>) { router.change("PUT /choices", replace_choices) }

data Listed is Json { application_ids: List<Int> }

// An application never changes hands, so no lock is needed to keep these theirs.
fn replace_choices(applicant: Applicant, edit tx: Tx, new: Listed) -> Listed {
  ids = new.application_ids
  if Set.of(ids).size < ids.size {
    fail error.bad_request("an application is listed twice", code: "repeated_application")
  }

  own = tx.all<Int>("select id from {access.own_applications(applicant)}")
  if not Set.of(own).has_all(Set.of(ids)) {
    fail error.not_found("some of those aren't your applications")
  }

  tx.execute("""
    insert into {access.own_choices(applicant)} (applicant_id, application_ids)
    values ({applicant.id}, {ids}::bigint[])
    on conflict (applicant_id) do update set application_ids = excluded.application_ids
    """)
  new
}
