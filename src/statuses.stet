// What can happen to an application, apart from what a round does to it.
import json { Json }
import sql { Row }

pub type Status = waiting | offered | enrolled | declined | expired | withdrawn | canceled
pub Status is Json
pub Status is Row

pub fn Status.holds_place(self) -> Bool { self is :offered | :enrolled }

pub type Action = accept | decline | withdraw | reapply | cancel | disqualify | extend

// Returns none if the action isn't allowed.
pub table after(status: Status, action: Action) -> Status? {
  :offered                          | :accept               => :enrolled
  :offered                          | :decline              => :declined
  :waiting or :offered or :enrolled | :withdraw             => :withdrawn
  :withdrawn                        | :reapply              => :waiting
  :waiting or :offered or :enrolled or :withdrawn | :cancel => :canceled
  :offered or :enrolled             | :disqualify           => :waiting
  :offered                          | :extend               => :offered
  _                                 | _                     => none
}

// Nothing brings back an application that staff have canceled, or an offer that's been let go.
claim every action: Action {
  [Status.canceled, :declined, :expired].all(status => after(status, action) is none)
}

// Only a round gives out a place.
claim every status: Status {
  every action: Action {
    if after(status, action) is some(next) and next.holds_place() { status is :offered }
  }
}
