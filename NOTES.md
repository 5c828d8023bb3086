# Notes

## Open questions about the spec
None.

## What must always hold
1. I never see another customer's tickets, by any filter, and never change them.
2. My ticket's clock counts my business hours, all of them and nothing else.
3. The clock doesn't count while the agent waits for me or the ticket is closed. Staff can't stop it
   without writing to me. Whenever they have stopped it, I can start it again.
4. Time that's been used stays used, whoever changes the priority, reopens the ticket, or changes my
   contract or my holidays. A holiday never undoes a miss. So once a ticket has used some of today,
   making today a holiday gets 409 `day_has_begun`, and changes nothing.
5. A ticket has missed its deadline exactly when it has used more time than its priority allows.
6. A month's report counts each ticket that missed its deadline in that month, once.
7. Only a manager sets contracts and calendars, hands out tokens or reads the report.
8. Once my token has been revoked or replaced, nothing more is saved with it.
9. Once a ticket has missed its deadline, nothing that an agent or a customer does changes how the
   report counts it: not its month, its priority or its agent.
10. No open ticket is ever with an agent who's away, whatever requests arrive together.
11. Taking the next ticket never gives me one that somebody has, and never takes me past my limit.
12. Taking a ticket or going away never changes the time used, a deadline, or how the report counts a
    miss that has happened.
13. After a holiday change, my ticket, its clock, the queue and the report all go by the same deadline.
14. A holiday change is made for all of a calendar's tickets or for none, and never touches another
    calendar's.
15. While today is unused and not over, a manager can make it a holiday, in any zone and however busy
    other calendars are.

Rule 4 has one stated limit, the instant in which a holiday is saved. README.md gives it under
"Holidays".

Rules 9 and 12 have one stated limit. If a build has newer zone rules for a ticket's hours, the
ticket's next change saves its deadline by those, whoever makes it. That keeps rule 5, and can move a
miss that has happened.

## Other rules
- The queue has the open tickets, by deadline, then higher priority, then lower id. A ticket that
  doesn't change or move is neither skipped nor repeated between its pages.
- A queue item's `seconds_left` is its allowance less the time used. It goes by the same clock as its
  `is_missed`. `due_by` is an RFC 3339 time, and one with an offset means that same moment.
- Taking the next ticket is an ordinary assignment, of the queue's first unassigned ticket. If that
  ticket is being changed, the request waits to see whether it's still to be had.
- An agent with `max_open` open tickets or more can't take the next. Nothing else heeds the limit, and
  lowering it takes nothing away.
- Going away unassigns all the agent's open tickets, each by an event of the caller's, or fails and
  changes nothing. Coming back returns none.
- An away agent keeps their waiting and closed tickets, and the event that opens one unassigns it.
  They can still do all but be given a ticket.
- Assigning a ticket to an away agent gets 409 `agent_away`, even a waiting one that's already theirs.
  A closed one gets `is_closed`, as for any agent.
- Revoking an agent's token makes them away, even if they had none, and both happen or neither does.
  Replacing a token changes nothing else. Agents whose tokens an older build revoked aren't away.
- A miss counts against the agent who had the ticket at its deadline, or under null if nobody did. An
  assignment in the deadline's own second counts. If a new priority moves the deadline, even into the
  past, it's whoever had the ticket at the new one. That goes for tickets that older builds saved too.
- A ticket's `missed_agent_id` is that agent, or null if it isn't missed, and lists can be filtered by
  it. `agent_id` is whoever has it now, and a missed ticket can still be reassigned.
- Only a manager may change a missed ticket's priority, up or down. An agent gets 403 `manager_only`,
  unless the ticket is closed (409 `is_closed`) or already has that priority (200, and no event).
- Whether it's missed is judged at the second with which the change would be dated. Until then an
  agent may change its priority, even if that makes it missed. So a change that's dated in time,
  because it was still being saved or its server's clock is behind, can alter a miss that was shown.
- A ticket is judged by the priority that it has now. So a manager can undo a miss, and a higher
  priority can add one to an earlier month's report.
- A miss belongs to the month of its deadline, in the time zone of the customer's calendar.
- Staff may close a ticket as soon as they've asked a question. The customer can reopen it, and the
  time used is kept.
- A holiday change moves all its deadlines at once, even if other requests have to wait. A reply is
  dated when its turn comes, so an answer that was sent just in time can then be a miss.
- The gaps in ticket, reply and event numbers may show a customer how busy the others are.
- Time is kept in whole seconds, and shown in UTC.
- A ticket, a list and the report show a miss by the clock of the server that answers, as it begins
  to read them. `/clock` goes by the ticket's last event, if that's later.
- Business hours follow the wall clock. An hour that the clocks skip isn't counted, and one that they
  repeat counts twice. Hours that pass midnight are two periods, and a period may end at 24:00.
- A calendar's zone and weekly hours never change. For other hours, add a calendar and a contract.
  Several customers may share a calendar.
- A holiday can be added until its day ends in the calendar's zone, or until a ticket on that calendar
  has used a second of it. Any customer's ticket counts, even one that's now waiting, closed or missed.
- A holiday can't be removed once its day has begun.
- Those limits go by the same local time as the deadlines, whatever zone rules the database has.
- They apply even if they're reached during the request, or only by the database's clock, or by a
  server whose clock is ahead and that has saved an event on the calendar since.
- Adding a holiday that's already listed changes nothing. It gets 204, unless the day is over.
- Zone rules are built into the program. A build with newer ones moves a saved deadline only when
  its ticket next changes, though `/clock` and `seconds_left` go by the new ones at once.
- A customer's newest contract applies to new tickets. A ticket keeps the one that it was opened
  under, even when it's reopened, so a holiday on a newer contract's calendar doesn't reach it. A
  customer with no contract can't open a ticket.
- A ticket's priority is `normal` and a reply is a `comment`, unless the request says otherwise. The
  text that opens a ticket is its first reply.
- A closed ticket takes no reply, priority or agent until it's reopened.
- Any agent or manager may work any ticket, but only an agent can be assigned one.
- A missed ticket is in the report whatever its status. A deadline that's still ahead isn't.
- Revoking or replacing a token waits for the requests that it has already let in.
- `ADMIN_TOKEN` can't be revoked by a request. Change the setting.
- `/healthz` says that the server is up, and doesn't ask the database.
- A name or a subject has up to 200 characters, and a message up to 20,000. Neither may be blank.
- A calendar has up to 70 periods and 2,000 holidays. A response time is from one minute to 52 weeks
  of its calendar's hours.
- A customer can open 1,000 tickets in 24 hours, or a few more if they arrive together. Once a ticket
  has 1,000 replies and events, its customer can only close it, reply to a question, or reopen it if
  staff closed it last, by closing or by answering. Staff have no such limits.
