// Limits on how much a customer can store. Staff have none, so they can always answer.
import error
import server/db { Tx }
import server/row
import ./access { User }
import ./tickets { Ticket }
import ./workflow { Action }

const tickets_per_day = 1000
const entries_per_ticket = 1000

// This takes no lock, so requests that arrive together may go a few over.
pub fn check_new_ticket(edit tx: Tx, customer: User) {
  opened = row.required(
    tx.one<Int>("select count(*) from {access.tickets(customer)} where opened_at > now() - {24h}")
  )
  if opened >= tickets_per_day {
    fail error.new(
      429,
      "You can open at most {tickets_per_day} tickets in 24 hours.",
      code: "quota",
    )
  }
}

// A customer can always close a full ticket. They can also restart a clock that staff have stopped,
// which happens no more often than staff stop it.
pub fn check_room_for(edit tx: Tx, user: User, ticket: Ticket, action: Action) {
  if user.side() == :staff or action == :close or is_stopped_by_staff(edit tx, user, ticket) {
    return
  }

  if count_entries(edit tx, user, ticket.id.value) >= entries_per_ticket {
    fail error.conflict("This ticket is full. Please open another.", code: "quota")
  }
}

fn is_stopped_by_staff(edit tx: Tx, customer: User, ticket: Ticket) -> Bool {
  match ticket.state.status {
    :open => false
    :waiting => true

    // A closed ticket has no events after the one that closed it.
    :closed => access.is_last_event_by_staff(edit tx, customer, ticket.id.value)
  }
}

// A ticket's entries are its replies and its events.
fn count_entries(edit tx: Tx, customer: User, ticket_id: Int) -> Int {
  row.required(tx.one<Int>("""
    select (select count(*) from {access.replies(customer)} where reply.ticket_id = {ticket_id})
      + (select count(*) from {access.clock_events(customer)} where clock_event.ticket_id = {ticket_id})
    """))
}
