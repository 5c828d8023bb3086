# Notes

## Open questions about the spec
- **Does lowering a priority undo a miss?** Here it can. The spec says that whether the deadline has
  been missed follows from the true total, so a ticket is judged by the priority that it has now.
  Raising a priority can likewise put the deadline in the past, even in an earlier month. So a
  month's report can change until its tickets are closed. The clock's events show who changed what.
- **Which agent does a miss count against?** Here it's the one that the ticket is assigned to now,
  who may not be the one who had it when the deadline passed.
- **Whose month is it?** Here a miss belongs to the month of its deadline, in the time zone of the
  customer's calendar.

## What must always hold
1. I never see or change another customer's tickets.
2. My ticket's clock counts my business hours, all of them and nothing else.
3. The clock doesn't count while the agent waits for me or the ticket is closed. Staff can't stop it
   without writing to me, and my reply starts it again.
4. Time that's been used stays used, whoever changes the priority, reopens the ticket, or changes my
   contract or my holidays.
5. A ticket has missed its deadline exactly when it has used more time than its priority allows.
6. A month's report counts each ticket that missed its deadline in that month, once.
7. Only a manager sets contracts and calendars, hands out tokens or reads the report.
