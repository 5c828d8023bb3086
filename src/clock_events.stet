// The record of what has happened to each ticket. It's only added to, and the clock follows from
// it.
import json { Json }
import sql { Row }
import time { Timestamp }
import server/db { Tx }
import server/row
import ./access { User }
import ./contracts { Priority }
import ./spans { Second }
import ./ticket_clock
import ./workflow { Action, Status }

pub type Kind =
  | opened
  | paused
  | resumed
  | answered
  | closed
  | reopened
  | priority_changed
  | assigned

pub Kind is Json
pub Kind is Row

// What an action is recorded as, if it changes the ticket.
pub table kind_of(action: Action) -> Kind {
  :comment            => :resumed
  :question           => :paused
  :answer             => :answered
  :close              => :closed
  :reopen             => :reopened
  :change_priority(_) => :priority_changed
  :assign(_)          => :assigned
}

// The part of a ticket that can change.
pub data State is Row { status: Status, priority: Priority, agent_id: Int? }

// `state` is what the ticket had afterward.
data ClockEvent is Row { at: Timestamp, kind: Kind, actor_id: Int, state: State }

// The service keeps time in whole seconds. A route that only reads calls this before it reads any
// rows. With a later time than theirs, it could show a miss that a holiday had just prevented.
pub fn now() -> Second { Clock.now().seconds() }

// A ticket's time never goes back, even if this machine's clock is behind the one that last wrote.
pub fn now_after(events: [ticket_clock.Event], present: Second) -> Second {
  claim is_now_after(result, events, present)

  max(present, events[events.size - 1].at)
}

// `time` is the present, unless the last event is later, and then it's that event's.
pub spec fn is_now_after(time: Int, events: [ticket_clock.Event], present: Second) -> Bool {
  events.last() is some(last) and time == if last.at > present { last.at } else { present }
}

pub fn timestamp(second: Second) -> Timestamp {
  claim result.to_parts() == (second, 0)

  Timestamp.of(Moment.from_seconds(second))
}

pub fn add(edit tx: Tx, user: User, ticket_id: Int, at: Second, kind: Kind, state: State) {
  tx.insert(access.clock_events(user).under_parent(ticket_id), ClockEvent {
    at: timestamp(at),
    kind,
    actor_id: user.id,
    state,
  })
}

// Returns true if a ticket on that calendar has an event at `time` or later.
pub fn any_since(edit tx: Tx, user: User, calendar_id: Int, time: Second) -> Bool {
  row.required(tx.one<Int>("""
    select count(*) from {access.clock_events(user)}
      join {access.tickets(user)} on ticket.id = clock_event.ticket_id
      join {access.contracts(user)} on contract.id = ticket.contract_id
    where clock_event.at >= {timestamp(time)} and contract.calendar_id = {calendar_id}
    """))
    > 0
}

// So many events take a few milliseconds to read.
pub const few_events = 10_000

// Returns tickets whose clocks, between them, have run whenever any on that calendar has since
// `time`. Those that are open and have no event since have all run throughout, so one is enough.
//
// This doesn't join tickets to events. If a burst of events is news to Postgres, it would compare
// each of them, on any calendar, with each of this one's tickets.
pub fn running_since(edit tx: Tx, user: User, calendar_id: Int, time: Second) -> List<Int> {
  // Given the ids, Postgres can tell a calendar with few tickets, and doesn't scan the others'.
  contract_ids = contracts.promises_on(edit tx, user, calendar_id).keys()
  on_calendar = access.tickets(user).read_only().where("contract_id = any({contract_ids})")
  (events, since) = (access.clock_events(user), timestamp(time))

  // If the whole service has been quiet, the calendar's old tickets needn't be looked at.
  recent =
    tx.all<Int>("select ticket_id from {events} where at >= {since} order by at limit {few_events}")
  var suspects = copy on_calendar
  if recent.size < few_events { suspects = suspects.where("id = any({recent})") }

  tx.all<Int>("""
    (select id from {on_calendar} where status = 'open' and {since} > (
      select at from {events} where clock_event.ticket_id = ticket.id order by clock_event.id desc limit 1)
      limit 1)
    union all
    select id from {suspects} where {since} <= (
      select at from {events} where clock_event.ticket_id = ticket.id order by clock_event.id desc limit 1)
    """)
}

data Change is Row { ticket_id: Int, at: Moment, status: Status, agent_id: Int? }

pub type History = List<ticket_clock.Event>

pub fn histories(edit tx: Tx, user: User, ticket_ids: [Int]) -> Map<Int, History> {
  var found = Map<Int, History>()
  for change in tx.all<Change>("""
    select ticket_id, at, status, agent_id from {access.clock_events(user)}
    where ticket_id = any({ticket_ids}) order by ticket_id, id
    """) {
    event = ticket_clock.Event {
      at: change.at.seconds(),
      status: change.status,
      agent_id: change.agent_id,
    }

    found.get_or_insert(change.ticket_id, []).push(event)
  }

  found
}

pub fn history(edit tx: Tx, user: User, ticket_id: Int) -> History {
  var found = histories(edit tx, user, [ticket_id])
  found.swap_remove(ticket_id) else panic("a ticket is added with its first event")
}
