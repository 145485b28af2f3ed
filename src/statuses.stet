// What can happen to an application, apart from what a round does to it.
import json { Json }
import sql { Row }

pub type Status = waiting | offered | enrolled | declined | expired | withdrawn | canceled
pub Status is Json
pub Status is Row

pub fn Status.holds_place(self) -> Bool { self is :offered | :enrolled }

pub type Action = accept | decline | withdraw | reapply | cancel | disqualify | extend

// Returns none if the action isn't allowed.
pub table after(status: Status, action: Action) -> Status? {
  :offered                          | :accept               => :enrolled
  :offered                          | :decline              => :declined
  :waiting or :offered or :enrolled | :withdraw             => :withdrawn
  :withdrawn                        | :reapply              => :waiting
  :waiting or :offered or :enrolled or :withdrawn | :cancel => :canceled
  :offered or :enrolled             | :disqualify           => :waiting
  :offered or :expired              | :extend               => :offered
  _                                 | _                     => none
}

// Nothing brings back an application that staff have canceled, or an offer that's been declined.
// Only an extension brings back one that has lapsed.
claim every action: Action {
  [Status.canceled, :declined].all(status => after(status, action) is none)
    and (action is :extend or after(:expired, action) is none)
}

// Nobody gets a place that a round didn't offer them, and a lapsed offer is only an offer again.
claim every status: Status {
  every action: Action {
    if after(status, action) is some(next) and next.holds_place() {
      status is :offered or (status is :expired and next is :offered)
    }
  }
}
