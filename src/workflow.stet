// What may be done to a ticket, by whom, and what that does to its clock.
import json { Json }
import sql { Row }
import ./contracts { Priority }

// The clock runs only while a ticket is open. `waiting` is for the customer's reply.
pub type Status = open | waiting | closed
pub Status is Json
pub Status is Row

pub type Side = customer | staff

// The first three are the kinds of reply. Only an answer gives the response that was promised.
pub type Action =
  | comment
  | question
  | answer
  | close
  | reopen
  | change_priority(Priority)
  | assign(Int?)  // to that agent, or to nobody

pub type Refusal = staff_only | is_closed | is_not_closed | answer_owed
pub type Outcome = becomes(Status) | refused(Refusal)

pub table outcome(status: Status, side: Side, action: Action) -> Outcome {
  _       | :customer | :question or :answer              => :refused(:staff_only)
  _       | :customer | :change_priority(_) or :assign(_) => :refused(:staff_only)
  :closed | _         | :reopen                           => :becomes(:open)
  :closed | _         | _                                 => :refused(:is_closed)
  _       | _         | :reopen                           => :refused(:is_not_closed)
  _       | :customer | :comment                          => :becomes(:open)
  _       | _         | :question                         => :becomes(:waiting)
  :open   | :staff    | :close                            => :refused(:answer_owed)
  _       | _         | :answer or :close                 => :becomes(:closed)
  _       | _         | :comment or :change_priority(_) or :assign(_) => :becomes(status)
}

// Returns true if the action opens a ticket that's waiting, or one that's closed.
pub fn can_open(side: Side, action: Action) -> Bool {
  [Status.waiting, Status.closed].any(status => outcome(status, side, action) == :becomes(:open))
}

// Staff can stop a running clock only by writing the customer a question or an answer.
claim every action: Action {
  if outcome(:open, :staff, action) is :becomes(next) and next != :open {
    action is :question | :answer
  }
}

// A question pauses the clock, and the customer's reply starts it again.
claim outcome(:open, :staff, :question) == :becomes(:waiting)
claim outcome(:waiting, :customer, :comment) == :becomes(:open)

// Nothing that staff do restarts the clock while they wait.
claim every action: Action { outcome(:waiting, :staff, action) != :becomes(:open) }

// Nothing happens to a closed ticket until it's reopened, which either side may do.
claim every side: Side, action: Action {
  (outcome(:closed, side, action) is :becomes(_)) == (action == :reopen)
}
