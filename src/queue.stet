// The open tickets, in the order that they need an answer, and taking the next of them.
import error
import format { Flat }
import json { Json }
import sql { Row }
import time { Timestamp }
import server/db { Page, Tx }
import server/http
import server/verbs { Verbs }
import ./access { Agent, Credential, Staff, Tickets, User }
import ./actions
import ./agents
import ./calendar { Calendar }
import ./calendars
import ./contracts { Priority }
import ./events
import ./inputs { Paging }
import ./server_time
import ./spans { Second }
import ./ticket_clock { Event }
import ./tickets { Ticket, TicketView }
import ./turns

pub fn add_routes(edit router: http.Router<Credential>) {
  // A page may have 100 long histories, on as many calendars.
  router.with(http.Options { cpu: 3s }, group => group.query("GET /queue", list_queue))
  router.change("POST /queue/next", take_next)
}

// ## Reading it

data Item is Json { ticket: Flat<TicketView>, seconds_left: Int }

fn items_of(edit tx: Tx, user: User, listed: [Ticket], now: Second) -> List<Item> {
  histories = events.histories(edit tx, user, listed.map(ticket => ticket.id.value))
  terms = contracts.by_id(edit tx, user, listed.map(ticket => ticket.contract_id))
  var hours = Map<Int, Calendar>()
  for id in Set.of(terms.map((_, contract) => contract.calendar_id)) {
    hours[id] = calendars.load(edit tx, user, id)
  }

  listed.map(ticket => {
    history = histories.get(ticket.id.value) else panic("a ticket is added with its first event")
    contract = terms.get(ticket.contract_id) else panic("a ticket keeps its contract")
    calendar = hours.get(contract.calendar_id) else panic("each contract's calendar was loaded")
    item_at(
      ticket,
      history,
      calendar,
      contract.response_minutes.seconds_for(ticket.state.priority),
      now,
    )
  })
}

fn item_at(
  ticket: Ticket,
  history: [Event],
  calendar: Calendar,
  allowed: Size,
  now: Second,
) -> Item {
  claim result.seconds_left == allowed - ticket_clock.used(history, calendar, now)
  claim if ticket.due.is_true_of(history, calendar, allowed) {
    result.ticket.value.is_missed == (result.seconds_left < 0)
  }

  Item {
    ticket: Flat(ticket.view_at(now)),
    seconds_left: allowed - ticket_clock.seconds_used(history, calendar, now),
  }
}

// An open ticket always has a deadline, so `due_at` isn't optional, and a page can use an index.
data Place is Row { ticket: Ticket, due_at: Moment, rank: Int }

// The queue's indexes in database.stet have this order, with `rank` written the same way.
fn in_order(edit tx: Tx, rows: sql.Rows<Tickets>, wanted: db.PageRequest) -> Page<Ticket> {
  places: sql.Rows<Place> = """
    select *, deadline as due_at,
      case priority when 'urgent' then 0 when 'high' then 1 when 'normal' then 2 else 3 end as rank
    from {rows} where status = 'open'
    """
  page = tx.page<Place>(places, "due_at, rank, id", wanted)
  Page { items: page.items.map(place => place.ticket), next: page.next }
}

// A Bool would also take words such as "on".
type TrueOrFalse = Text where it == "true" or it == "false", "must be true or false"

data Filter is http.Query {
  agent_id: Int? = none,
  unassigned: TrueOrFalse? = none,
  customer_id: Int? = none,
  priority: Priority? = none,
  due_by: Timestamp? = none,
}

fn list_queue(staff: Staff, edit tx: Tx, filter: Filter, paging: Paging) -> Page<Item> {
  claim before server_time.before_reading() { server_time.no_rows_are_read_yet() }

  now = server_time.before_reading()
  var rows = access.tickets(staff.user).read_only()
  if filter.agent_id is some(id) { rows = rows.where("agent_id = {id}") }
  if filter.unassigned == "true" { rows = rows.where("agent_id is null") }
  if filter.unassigned == "false" { rows = rows.where("agent_id is not null") }
  if filter.customer_id is some(id) { rows = rows.where("customer_id = {id}") }
  if filter.priority is some(priority) { rows = rows.where("priority = {priority}") }
  if filter.due_by is some(last) { rows = rows.where("deadline <= {last.moment()}") }

  page = in_order(edit tx, rows, paging.page())
  Page { items: items_of(edit tx, staff.user, page.items, now), next: page.next }
}

// ## Taking the next ticket

fn take_next(agent: Agent, edit tx: Tx) -> Item {
  // The caller's tickets are counted under their lock, and one more is within their limit.
  claim before agents.count_open_tickets(_, _) { agents.lock(id: agent.user.id) returned _ }
  claim before try_to_take(_, taker, _) {
    taker == agent.user
      and last agents.lock(id: agent.user.id) returned account
      and not account.away
      and if account.max_open is some(limit) {
        last agents.count_open_tickets(agent: taker) returned held and held + 1 <= limit
      }
  }

  user = agent.user
  account = agents.lock(edit tx, user, user.id)
  if account.away { fail agents.agent_away() }
  if account.max_open is some(limit) and agents.count_open_tickets(edit tx, user) >= limit {
    fail error.conflict("You have as many open tickets as you may take.", code: "at_capacity")
  }

  // Otherwise agents who ask at once would all go for the same ticket, and all but one try again.
  turns.wait_until_alone(edit tx, :queue, 0)
  loop {
    unassigned = access.tickets(user).read_only().where("agent_id is null")
    page = in_order(edit tx, unassigned, db.PageRequest { limit: 1 })
    first = page.items.first()
      else fail error.conflict("No open ticket is unassigned.", code: "queue_empty")
    taken = tx.savepoint(attempt => try_to_take(edit attempt, user, first)) else continue
    return items_of(edit tx, user, [taken], server_time.now())[0]
  }
}

// Waits for any change to the ticket, since skipping it could leave it over. If that took or moved
// it, this returns none, and rolls its savepoint back so that the next try has none of these locks.
fn try_to_take(edit tx: Tx, user: User, first: Ticket) -> Ticket? {
  // It's a plain assignment to the caller, of a ticket that's open and nobody's under its lock.
  claim before actions.perform(_, actor, id, action) {
    actor == user
      and action == :assign(user.id)
      and last tickets.lock(id: id) returned locked
      and locked.state.status == :open
      and locked.state.agent_id is none
  }

  id = first.id.value
  access.share_calendar(edit tx, user, contracts.of_ticket(edit tx, user, id).calendar_id)
  locked = tickets.lock(edit tx, user, id)
  if locked.state.status != :open
      or locked.state.agent_id is not none
      or locked.due != first.due
      or locked.state.priority != first.state.priority {
    tx.rollback()
    return none
  }

  actions.perform(edit tx, user, id, :assign(user.id)).0
}
