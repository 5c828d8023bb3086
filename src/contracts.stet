// What each customer has been promised. A contract never changes. A customer's newest applies to
// the tickets that they open, and a ticket keeps the one that it was opened under.
import error
import json { Json }
import sql { Row }
import server/db { Page, Tx }
import server/http { Created }
import server/row
import server/verbs { Verbs }
import ./access { Credential, Manager, User }
import ./calendars
import ./customers
import ./inputs { Paging }

pub fn add_routes(edit router: http.Router<Credential>) {
  router.change("POST /customers/:customer_id/contracts", add_contract)
  router.query("GET /customers/:customer_id/contracts", list_contracts)
}

pub type Priority = low | normal | high | urgent
pub Priority is Json
pub Priority is Row

// No promise is longer than this many weeks of its calendar, so a deadline is quick to find.
const max_weeks = 52

type Minutes = Int where 1 <= it <= max_weeks * 7 * 24 * 60

pub data ResponseMinutes is Json { low: Minutes, normal: Minutes, high: Minutes, urgent: Minutes }

pub ResponseMinutes is Row {
  low as "low_minutes"
  normal as "normal_minutes"
  high as "high_minutes"
  urgent as "urgent_minutes"
}

pub fn ResponseMinutes.seconds_for(self, priority: Priority) -> Size {
  claim if priority == :low { result == @low * 60 }
  claim if priority == :normal { result == @normal * 60 }
  claim if priority == :high { result == @high * 60 }
  claim if priority == :urgent { result == @urgent * 60 }

  60 * match priority {
    :low => @low
    :normal => @normal
    :high => @high
    :urgent => @urgent
  }
}

pub data Contract is Json, Row {
  id: Int,
  customer_id: Int,
  calendar_id: Int,
  response_minutes: ResponseMinutes,
  created_at: Moment,
}

pub fn in_force(edit tx: Tx, user: User, customer_id: Int) -> Contract? {
  tx.one<Contract>(
    "select * from {access.contracts(user)} where customer_id = {customer_id} order by id desc limit 1"
  )
}

// Fails with 404 unless the user may see that ticket.
pub fn of_ticket(edit tx: Tx, user: User, ticket_id: Int) -> Contract {
  error.found(tx.one<Contract>("""
    select * from {access.contracts(user)}
    where id = (select ticket.contract_id from {access.tickets(user)} where ticket.id = {ticket_id})
    """))
}

pub fn by_id(edit tx: Tx, user: User, ids: [Int]) -> Map<Int, Contract> {
  Map.of(
    tx.all<Contract>("select * from {access.contracts(user)} where id = any({ids})"),
    contract => (contract.id, contract),
  )
}

pub fn ids_on(edit tx: Tx, user: User, calendar_id: Int) -> List<Int> {
  tx.all<Int>("select id from {access.contracts(user)} where calendar_id = {calendar_id}")
}

// Returns the response times of each contract that uses the calendar, by the contract's id.
pub fn promises_on(edit tx: Tx, user: User, calendar_id: Int) -> Map<Int, ResponseMinutes> {
  Map.of(
    tx.all<Contract>("select * from {access.contracts(user)} where calendar_id = {calendar_id}"),
    contract => (contract.id, contract.response_minutes),
  )
}

data NewContract is Json { calendar_id: Int, response_minutes: ResponseMinutes }

fn add_contract(
  manager: Manager,
  edit tx: Tx,
  customer_id: Int,
  new: NewContract,
) -> Created<Contract> {
  if not customers.exists(edit tx, manager.user, customer_id) { fail error.not_found() }
  calendar = error.check_field(
    "calendar_id",
    calendars.find(edit tx, manager.user, new.calendar_id),
    "isn't a calendar's",
  )
  minutes = new.response_minutes
  most_seconds = max_weeks * calendars.stored_week(calendar.hours).minutes() * 60
  error.check(
    Priority.all.all(priority => minutes.seconds_for(priority) <= most_seconds),
    "A response time can be at most {max_weeks} weeks of the calendar's hours.",
  )

  Created(row.required(tx.execute_one<Contract>("""
    insert into {access.contracts_to_manage(manager)}
      (customer_id, calendar_id, low_minutes, normal_minutes, high_minutes, urgent_minutes)
    values ({customer_id}, {new.calendar_id},
      {minutes.low}, {minutes.normal}, {minutes.high}, {minutes.urgent})
    returning *
    """)))
}

// The one in force comes first.
fn list_contracts(user: User, edit tx: Tx, customer_id: Int, paging: Paging) -> Page<Contract> {
  if not customers.exists(edit tx, user, customer_id) { fail error.not_found() }
  rows = access.contracts(user).where("customer_id = {customer_id}")
  tx.page<Contract>(rows, "id desc", paging.page())
}
