# Notes

## Open questions about the spec
None.

## What must always hold
1. I never see another customer's tickets, by any filter, and never change them.
2. My ticket's clock counts my business hours, all of them and nothing else.
3. The clock doesn't count while the agent waits for me or the ticket is closed. Staff can't stop it
   without writing to me. Whenever they have stopped it, I can start it again.
4. Time that's been used stays used, whoever changes the priority, reopens the ticket, or changes my
   contract or my holidays. A holiday never undoes a miss. So once a ticket has used some of today,
   making today a holiday gets 409 `day_has_begun`, and changes nothing.
5. A ticket has missed its deadline exactly when it has used more time than its priority allows.
6. A month's report counts each ticket that missed its deadline in that month, once.
7. Only a manager sets contracts and calendars, hands out tokens or reads the report.
8. Once my token has been revoked or replaced, nothing more is saved with it.
9. Once a ticket has missed its deadline, nothing that an agent or a customer does changes how the
   report counts it: not its month, its priority or its agent.
10. No open ticket is ever with an agent who's away, whatever requests arrive together.
11. Taking the next ticket never gives me one that somebody has, and never takes me past my limit.
12. Taking a ticket or going away never changes the time used, a deadline, or how the report counts a
    miss that has happened.
13. After a holiday change, my ticket, its clock, the queue and the report all go by the same deadline.
14. A holiday change is made for all of a calendar's tickets or for none, and never touches another
    calendar's.
15. While today is unused and not over, a manager can make it a holiday, in any zone and however busy
    other calendars are.

Rule 4 has one stated limit, the instant in which a holiday is saved. README.md gives it under
"Limits".

Rules 9 and 12 have one stated limit. If a build has newer zone rules for a ticket's hours, the
ticket's next change saves its deadline by those, whoever makes it. That keeps rule 5, and can move a
miss that has happened.

## Other rules

### Tickets and time
- Time is kept in whole seconds, and shown in UTC.
- A ticket, a list, the queue and the report go by the clock of the server that answers, as it begins
  to read them. `/clock` goes by the ticket's last event, if that's later.
- A ticket's priority is `normal` and a reply is a `comment`, unless the request says otherwise. The
  text that opens a ticket is its first reply.
- Any agent or manager may work any ticket, but only an agent can be assigned one.
- A request that leaves a ticket's status, priority and agent as they were adds no event.
- A closed ticket's `is_closed` comes before `manager_only` and `agent_away`.
- A customer's newest contract applies to new tickets. A ticket keeps the one that it was opened
  under, even when it's reopened, so a holiday on a newer contract's calendar doesn't reach it.

### Misses
- A miss belongs to the month of its deadline, in the time zone of the customer's calendar, whatever
  the ticket's status is now.
- An assignment in the deadline's own second decides whose miss it is. If a new priority moves the
  deadline, even into the past or an earlier month, the miss goes to whoever had the ticket then.
- An agent's change of priority is judged at the second with which it would be dated. Until the ticket
  is missed it's allowed, even if it makes the ticket missed. So a change that's dated in time, because
  it was still being saved or its server's clock is behind, can alter a miss that was shown. Asking for
  the priority that a missed ticket already has gets 200.

### Calendars and holidays
- Business hours follow the wall clock. An hour that the clocks skip isn't counted, and one that they
  repeat counts twice. Hours that pass midnight are two periods, and a period may end at 24:00.
- Several customers may share a calendar. For other hours or another zone, add a calendar and a contract.
- Zone rules are built into the program. A build with newer ones moves a saved deadline only when
  its ticket next changes, though `/clock` and `seconds_left` go by the new ones at once.
- A holiday change is also too late if a server whose clock is ahead has saved an event on that
  calendar, dated at the cutoff or later.
- Adding a holiday that's already listed changes nothing. It gets 204, unless the day is over.
- A reply that waits for a holiday change is dated when its turn comes, so an answer that was sent just
  in time can then be a miss.

### The queue and agents
- A ticket that doesn't change or move is neither skipped nor repeated between the queue's pages.
- `due_by` is an RFC 3339 time, and one with an offset means that same moment.
- If the first unassigned ticket is being changed, taking the next waits to see whether it's still to
  be had.
- Lowering `max_open` takes no ticket away, and coming back from being away returns none.
- Taking a ticket and going away are recorded as `assigned` events of the caller's. If a ticket opens
  while its agent is away, the event that opens it unassigns it.
- An away agent can still work on tickets. They can't be assigned one, even a waiting one that's
  already theirs.

### Tokens
- Revoking or replacing a token waits for the requests that it has already let in.
- Revoking an agent's token makes them away even if they had none. Replacing it doesn't change whether
  they are.
- `ADMIN_TOKEN` can't be revoked by a request. Change the setting.
