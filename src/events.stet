// The record of what has happened to each ticket. It's only added to, and the clock follows from
// it.
import json { Json }
import sql { Row }
import time { Timestamp }
import server/db { Page, Tx }
import server/http
import server/verbs { Verbs }
import ./access { Credential, User }
import ./contracts { Priority }
import ./inputs { Paging }
import ./server_time
import ./spans { Second }
import ./ticket_clock
import ./tickets
import ./workflow { Action, Status }

pub fn add_routes(edit router: http.Router<Credential>) {
  router.query("GET /tickets/:id/events", list_events)
}

pub type Kind =
  | opened
  | paused
  | resumed
  | answered
  | closed
  | reopened
  | priority_changed
  | assigned

pub Kind is Json
pub Kind is Row

// What an action is recorded as, if it changes the ticket.
pub table kind_of(action: Action) -> Kind {
  :comment            => :resumed
  :question           => :paused
  :answer             => :answered
  :close              => :closed
  :reopen             => :reopened
  :change_priority(_) => :priority_changed
  :assign(_)          => :assigned
}

// The part of a ticket that can change.
pub data State is Row { status: Status, priority: Priority, agent_id: Int? }

// `state` is what the ticket had afterward.
data ClockEvent is Row { at: Timestamp, kind: Kind, actor_id: Int, state: State }

pub fn add(edit tx: Tx, user: User, ticket_id: Int, at: Second, kind: Kind, state: State) {
  tx.insert(access.clock_events(user).under_parent(ticket_id), ClockEvent {
    at: server_time.timestamp(at),
    kind,
    actor_id: user.id,
    state,
  })
}

data Change is Row { ticket_id: Int, at: Moment, status: Status, agent_id: Int? }

pub type History = List<ticket_clock.Event>

pub fn histories(edit tx: Tx, user: User, ticket_ids: [Int]) -> Map<Int, History> {
  var found = Map<Int, History>()
  for change in tx.all<Change>("""
    select ticket_id, at, status, agent_id from {access.clock_events(user)}
    where ticket_id = any({ticket_ids}) order by ticket_id, id
    """) {
    event = ticket_clock.Event {
      at: change.at.seconds(),
      status: change.status,
      agent_id: change.agent_id,
    }

    found.get_or_insert(change.ticket_id, []).push(event)
  }

  found
}

pub fn history(edit tx: Tx, user: User, ticket_id: Int) -> History {
  var found = histories(edit tx, user, [ticket_id])
  found.swap_remove(ticket_id) else panic("a ticket is added with its first event")
}

data EventView is Row {
  id: Int,
  at: Timestamp,
  kind: Kind,
  actor_id: Int,
  status: Status,
  priority: Priority,
  agent_id: Int?,
}

EventView is Json { writes_null = true }

fn list_events(user: User, edit tx: Tx, id: Int, paging: Paging) -> Page<EventView> {
  _ = tickets.find(edit tx, user, id)
  tx.page<EventView>(access.clock_events(user).where("ticket_id = {id}"), "id", paging.page())
}
