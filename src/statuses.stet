// What can happen to an application, apart from what a round does to it.
import json { Json }
import sql { Row }

pub type Status = waiting | offered | withdrawn | canceled
pub Status is Json
pub Status is Row

pub type Action = reapply | withdraw | cancel

// Returns none if the action isn't allowed.
pub table after(status: Status, action: Action) -> Status? {
  :withdrawn                         | :reapply  => :waiting
  :waiting or :offered               | :withdraw => :withdrawn
  :waiting or :offered or :withdrawn | :cancel   => :canceled
  _                                  | _         => none
}

// Nothing that an applicant does brings back an application that staff have canceled.
claim every action: Action { after(:canceled, action) is none }
