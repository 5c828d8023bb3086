# Reviews

## 2027-01-06, of cc090bf

### Bug: today's holiday gets 500 where Postgres's zone rules differ from the program's
Seen with `stet run`, on Postgres 15. The program has zone rules 2026f, and the system had 2025b.

**Input.** A calendar in `Africa/Casablanca`, Monday to Friday from 17:30 to 23:00, and a contract that
gives urgent 60 minutes. On Wednesday 2027-01-06 at 16:52 UTC, the customer opens an urgent ticket.
Two seconds later its `/clock` shows 0 seconds used, and a deadline of 18:30 UTC. A manager sends
`PUT /calendars/:id/holidays/2027-01-06`, 37 minutes before the office opens.

**The right answer** is 204, with the ticket due on Thursday at 18:30. No ticket has used any of the
day, and README.md and NOTES.md give a manager until opening time. The same steps in `UTC`, where the
program shows the same deadline, do just that.

**The program** answers 500 `it failed`, and again on a retry. The log has `P0USE`. No holiday is saved
and the deadline stays. Once the office's hours begin, the rules won't let the day be entered at all.

It also happens after closing. In `America/Vancouver`, with Wednesday's hours from 06:00 to 09:46, a
ticket opened at 16:47 UTC (09:47 there, by the program) showed 0 seconds used, and the PUT got 500.
In `America/Phoenix` it got 204. The two sets of rules also differ for Edmonton, Winnipeg, Havana and a
few others, where I didn't try a holiday. README.md does mention a 500, but for a day that has been used.

### For the owner to decide
README.md or NOTES.md allows each of these. I saw each one, and each could hurt someone.

1. **A storm that's reported after opening time can't be entered.** One customer's ticket ran for about
   a second and was closed. Today's holiday then got 409, for everyone on that calendar. The ticket asks
   for 204. This is the open question in NOTES.md.
2. **A holiday change can turn an answer that was sent in time into a miss.** One that was sent 16 s
   before its deadline waited 22 s, and the miss went to its agent. With 20 more replies waiting,
   `GET /me` took 19 s for a customer on another calendar.
3. **A holiday change is slower when many customers share the calendar, and can fail.** Moving 20,000
   deadlines took 6 to 7 s with one customer, and 13 s with 500. With 10,000 it took 23 s and 24 s, and
   once got 503 at 30 s and saved nothing. README.md gives 3 to 10 s.
4. **An agent can keep a miss off their record without answering.** A few seconds before the deadline,
   lowering the priority avoided the miss. Assigning the ticket to a colleague, or to nobody, moved it
   there. A question of "?" and then a close left no miss, and the customer's reply got 409 `is_closed`.
5. **An agent can give a colleague a miss afterward.** One answered a low ticket in time. Another
   reopened it and made it urgent, and the report then had an urgent miss under the first.
6. **A manager's new priority takes a miss out of the report,** which shows no trace of it.
7. **A full ticket can be closed unanswered, and its customer can't reopen it.** After 1,000 entries, a
   question and a close, reopening got 409 `quota`. A new ticket starts its clock from zero.
8. **Revoking the token of an agent with very many tickets fails.** With 20,000 open it got 503 at 30 s,
   and the token still worked. With 1,000 it took 2.4 s.
9. **Ticket numbers are shared,** so their gaps show a customer how many the others have opened.

### What else I tried, and found right
All of it was on one real server and the real clock. The large tables were filled by SQL.
- No token, a wrong one, a revoked one, and another customer's, on tickets, calendars, contracts,
  accounts, the queue and the report.
- Odd zone names, the years 0 and 9999, and bad times, cursors and filters. Blank, longest, escaped and
  SQL-like text, and a page of 100 of the longest replies.
- A deadline in each of about 600 zones, against Python's. Only the zones above differed.
- One `Idempotency-Key` twice, from two customers, with another body, and twelve times at once.
- 45,000 random requests from 16 callers at once: replies, priorities, assignments, taking the next,
  going away, revocations and holidays. None got a 5xx. Afterward, each saved deadline matched its
  `/clock`, and no open ticket was with an away agent.
- Killing the server while it moved 20,000 deadlines. After a restart, every ticket and the calendar's
  holidays were as before, and an earlier `Idempotency-Key` still gave its first answer.
- The queue and the lists with 310,000 tickets, which took up to 50 ms.

I didn't try a change to summer time, a month's end, servers whose clocks differ, an older build, or a
holiday whose commit crosses the opening second.

### What's called proved
In a scratch copy, `stet prove` still passed with all four of these slips, none of which is in the
program. I didn't run the tests on them.
- Closing a ticket drops its agent.
- Taking the next ticket locks it before its calendar.
- Reopening a ticket leaves it waiting, with its clock stopped.
- The queue works out every `seconds_left` from the low priority's allowance.

## 2027-01-07, of 88089c3

The code hasn't changed since the review above, so its bug and its questions are still open. Both bugs
below were seen on the built server and the real clock, with Postgres 15 as `stet run` starts it. The
large tables were filled by SQL, and then analyzed.

### Bug 1: on a busy service, today's holiday fails after 31 s, even for a calendar with one ticket
**Input.** One customer, on an always-open calendar, has 56,000 closed tickets with five events each.
Those 280,000 events are spread over yesterday and this morning. Other calendars have 24,000 older,
closed tickets. Another customer has a UTC calendar of their own, Monday to Friday from 15:00 to 23:00,
and one ticket, which was just opened. At about 07:40 on Thursday, a manager sends
`PUT /calendars/:id/holidays/2027-01-07` for that calendar.

**The right answer** is 204 at once. Its one ticket has used none of the day, and the office opens in
seven hours. README.md gives timings for 300,000 tickets, and 4 s for today's holiday when 20,000 have
changed that day. Here there's one deadline to move, and no other ticket on the calendar.

**The program** answers 503 `it may have been done, so check before you try again` after 31 s, and saves
nothing. It did so all seven times, on calendars with from 1 to 10,001 tickets. So the day can't be
entered, and will count against the ticket. A customer's reply on such a calendar, sent during the PUT,
waited 30 s and got 503 too.

With 240,000 such events, today's holiday took 0.3 s on a calendar with 10,001 tickets. With 280,000, a
holiday for next week took 0.03 s.

### Bug 2: a holiday that's sent at opening time gives used time back, and undoes a miss
**Input.** A UTC calendar, Monday to Friday from 07:33 to 12:00 and from 13:00 to 17:00, and a contract
that gives urgent 60 minutes. An urgent ticket opened on Wednesday at 16:00, so it's due on Thursday at
07:33:00. The calendar also has 100,000 open tickets that were missed long ago, with five events each.
At 07:33:00.6 a manager sends `PUT /calendars/:id/holidays/2027-01-07`, while the ticket and the report
are being read.

**The right answer** is a refusal, or a holiday that takes effect before 07:33:01, when the ticket has
used a second of the day. Rule 4 says that used time stays used. NOTES.md says that the limit applies
even if it's reached during the request, and README.md that the database refuses a commit that's on
the way as that second passes.

**The program** answers 204 at 07:33:05.2, and takes back what it had shown:

| At | `used_seconds` | `is_missed` | Urgent misses in the report | Deadline |
|-|-|-|-|-|
| 07:33:00.7 | 3600 | false | 0 | Thursday 07:33 |
| 07:33:01.0 | 3601 | true | 1 | Thursday 07:33 |
| 07:33:05.0 | 3605 | true | 1 | Thursday 07:33 |
| 07:33:05.2 | 3600 | false | 0 | Friday 07:33 |

The harm is small, since the request has to arrive just before the limit. With 20,000 other tickets the
miss showed for 0.4 s, and with 5,000 for 0.1 s. README.md gives 0.5 s for a holiday beside 100,000
missed tickets, and this one took 4.6 s.

### For the owner to decide
NOTES.md allows both of these. I saw them in scenes, with a simulated clock.

10. **An agent can undo a miss through a server whose clock is behind.** At 10:01 the report had the
    miss, and lowering the priority got 403. With the clock at 09:59 it got 200, and the miss was gone
    from the report.
11. **A holiday on a customer's current calendar doesn't reach their older tickets.** After a new contract
    with a new calendar, a storm day there got 204. A ticket from the earlier contract still counted the
    day, and was reported as missed. The manager has to know to change the old calendar too.

### What else I tried, and found right
- 576 random histories around 2026's clock changes and three months' ends, in 16 zones. The time used,
  the deadlines, the agents and 13 months' reports matched a minute-by-minute model in Python.
- Today's holiday on the days that clocks change in 2027, in 192 scenes in Berlin, Lord Howe, Santiago,
  Nuuk and the Azores. It was accepted exactly when the day was unused and not over.
- Upgrading from 3dc736b and from 6bdf8af while the old build served replies, assignments, priorities and
  holidays, and then running both. None got a 5xx, and each saved deadline and its agent were right. The
  old builds also started again afterward.
- Cutting database connections twice a second, and stopping or killing either of two servers, while eight
  callers retried under their `Idempotency-Key`. Each of 2,950 tickets, its replies and its taking from
  the queue was saved once.
- Sixty stalled uploads and downloads, which held nobody up, and revoking a token while its request's
  body was still arriving, which saved nothing.
- Several installations in one database, and restoring one from `pg_dump`.
- `due_by` with fractions, a leap second and the furthest offsets, repeated fields, and the largest ids.

I didn't try a pooler, a failover, or a version of Postgres other than 15. As the issue asked, I didn't
check what's called proved.
