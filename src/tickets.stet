// Tickets, and their routes.
import error
import json { Json }
import sql { Row }
import time { Timestamp, YearMonth }
import server/db { Page, Tx }
import server/http { Created }
import server/row
import server/row_ids { Id }
import server/verbs { Verbs }
import ./access { Credential, Tickets, User }
import ./calendars
import ./contracts { Contract, Priority }
import ./due { Due }
import ./events { State }
import ./inputs { Message, Name, Paging }
import ./quotas
import ./replies
import ./server_time { timestamp }
import ./spans { Second }
import ./ticket_clock { Event }
import ./workflow { Status }

pub fn add_routes(edit router: http.Router<Credential>) {
  router.change("POST /tickets", open_ticket)
  router.query("GET /tickets", list_tickets)
  router.query("GET /tickets/:id", show_ticket)
}

pub data Ticket is Row {
  id: Id<Tickets>,
  customer_id: Int,
  contract_id: Int,
  subject: Text,
  opened_at: Timestamp,
  state: State,
  due: Due,
}

pub data TicketView {
  id: Id<Tickets>,
  customer_id: Int,
  contract_id: Int,
  subject: Text,
  opened_at: Timestamp,
  status: Status,
  priority: Priority,
  agent_id: Int?,
  deadline: Timestamp?,
  is_missed: Bool,
  missed_agent_id: Int?,
}

pub TicketView is Json { writes_null = true }

// This reads the time itself, so a route that only reads uses `view_at` instead.
pub fn Ticket.view_after_change(self) -> TicketView {
  claim last server_time.now returned now and result == @view_at(now)

  @view_at(server_time.now())
}

pub fn Ticket.view_at(self, now: Second) -> TicketView {
  claim result.deadline == @due.deadline and result.is_missed == @due.is_missed(now)
  claim result.missed_agent_id == if result.is_missed { @due.deadline_agent_id } else { none }

  is_missed = @due.is_missed(now)
  TicketView {
    id: @id,
    customer_id: @customer_id,
    contract_id: @contract_id,
    subject: @subject,
    opened_at: @opened_at,
    status: @state.status,
    priority: @state.priority,
    agent_id: @state.agent_id,
    deadline: @due.deadline,
    is_missed,
    missed_agent_id: if is_missed { @due.deadline_agent_id } else { none },
  }
}

data NewTicket is Json { subject: Name, body: Message, priority: Priority = :normal }

fn open_ticket(user: User, edit tx: Tx, new: NewTicket) -> Created<TicketView> {
  // A ticket starts at the present, under its customer's contract in force.
  claim before insert(_, _, contract, _, at, _) {
    last server_time.now returned now
      and at == now
      and last contracts.in_force returned some(newest)
      and contract == newest
  }

  // The row's deadline is the true one for its contract, its calendar and its first event.
  claim before insert(_, _, contract, ticket, at, due) {
    any calendars.hold(_, _, calendar_id) returned calendar {
      calendar_id == contract.calendar_id
        and due.is_true_of(
          [Event { at, status: :open, agent_id: none }],
          calendar,
          contract.response_minutes.seconds_for(ticket.priority),
        )
    }
  }

  claim before events.add(_, _, id, at, _, state) {
    any insert(_, _, _, _, opened_at, _) returned ticket {
      id == ticket.id.value and at == opened_at and state == ticket.state
    }
  }

  customer_id = user.customer_id else fail error.forbidden("Only a customer can open a ticket.")
  contract = contracts.in_force(edit tx, user, customer_id)
    else fail error.conflict("You have no contract yet.", code: "no_contract")
  quotas.check_new_ticket(edit tx, user)
  calendar = calendars.hold(edit tx, user, contract.calendar_id)

  now = server_time.now()
  allowed = contract.response_minutes.seconds_for(new.priority)
  due = Due.of([Event { at: now, status: :open, agent_id: none }], calendar, allowed)
  ticket = insert(edit tx, user, contract, new, now, due)
  events.add(edit tx, user, ticket.id.value, now, :opened, ticket.state)
  _ = replies.add(edit tx, user, ticket.id.value, now, :comment, new.body)
  Created(ticket.view_after_change())
}

fn insert(
  edit tx: Tx,
  user: User,
  contract: Contract,
  new: NewTicket,
  at: Second,
  due: Due,
) -> Ticket {
  row.required(tx.execute_one<Ticket>("""
    insert into {access.tickets(user)}
      (customer_id, contract_id, subject, opened_at, status, priority, deadline, deadline_day)
    values ({contract.customer_id}, {contract.id}, {new.subject}, {timestamp(at)}, 'open',
      {new.priority}, {due.deadline}, {due.deadline_day})
    returning *
    """))
}

// Waits for any other change to the ticket, and returns it as it then is.
pub fn lock(edit tx: Tx, user: User, id: Int) -> Ticket {
  error.found(tx.find_for_update<Ticket>(access.tickets(user), id))
}

pub fn save(edit tx: Tx, user: User, ticket: Ticket, state: State, due: Due) -> Ticket {
  changed = Ticket { ..copy ticket, state, due }
  tx.save(access.tickets(user), ticket, changed)
  changed
}

// This is `Due.is_missed` in SQL.
fn missed(user: User, now: Second) -> sql.Rows<Tickets> {
  access.tickets(user).read_only().where("deadline < {timestamp(now)}")
}

pub fn missed_in(user: User, month: YearMonth, now: Second) -> sql.Rows<Tickets> {
  missed(user, now).where("deadline_day between {month.first_day()} and {month.last_day()}")
}

// Postgres has no year 0.
pub type Month = YearMonth where it.year >= 1, "must be a month, such as 2027-03"

data Filter is http.Query {
  status: Status? = none,
  priority: Priority? = none,
  customer_id: Int? = none,
  agent_id: Int? = none,
  missed_in: Month? = none,
  missed_agent_id: Int? = none,
}

fn list_tickets(user: User, edit tx: Tx, filter: Filter, paging: Paging) -> Page<TicketView> {
  claim before server_time.before_reading() { server_time.no_rows_are_read_yet() }

  now = server_time.before_reading()
  var rows = match filter.missed_in {
    some(month) => missed_in(user, month, now)
    none if filter.missed_agent_id is not none => missed(user, now)
    none => access.tickets(user).read_only()
  }

  if filter.status is some(status) { rows = rows.where("status = {status}") }
  if filter.priority is some(priority) { rows = rows.where("priority = {priority}") }
  if filter.customer_id is some(id) { rows = rows.where("customer_id = {id}") }
  if filter.agent_id is some(id) { rows = rows.where("agent_id = {id}") }
  if filter.missed_agent_id is some(id) { rows = rows.where("deadline_agent_id = {id}") }
  page = tx.page<Ticket>(rows, "id", paging.page())
  Page { items: page.items.map(ticket => ticket.view_at(now)), next: page.next }
}

// Another customer's ticket gets 404, as if it didn't exist.
pub fn find(edit tx: Tx, user: User, id: Int) -> Ticket {
  error.found(tx.find<Ticket>(access.tickets(user), id))
}

fn show_ticket(user: User, edit tx: Tx, id: Int) -> TicketView {
  claim before server_time.before_reading() { server_time.no_rows_are_read_yet() }

  now = server_time.before_reading()
  find(edit tx, user, id).view_at(now)
}
