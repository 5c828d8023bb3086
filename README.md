# Ticket deadline clock

This is an HTTP service for a support desk that has promised its customers an answer within so many
business hours. Customers open tickets, agents answer them, and managers set the contracts and ask
which deadlines were missed in a month. It keeps its data in Postgres.

A ticket's clock counts only its customer's business hours, and pauses while the agent waits for the
customer. Changing its priority or reopening it keeps all the time already used.

## From an empty database to a missed deadline

You need `stet`, Postgres 14 or later, `openssl`, and curl 7.82 or later. Run these commands in bash,
in this folder. Each comment shows what the command before it prints, though your times will differ.

First build the service, and start it on a new development database. `ADMIN_TOKEN` signs in the first
manager. The function `api` sends a request with a token.

```sh
stet build >&2
export ADMIN_TOKEN=$(openssl rand -hex 16)
DATA=$(mktemp -d) kit/bin/with-database tmp/main >tmp/log 2>&1 &
curl -s -o /dev/null --retry 30 --retry-delay 1 --retry-connrefused 127.0.0.1:8080/healthz
api() { curl -s "127.0.0.1:8080$2" -H "Authorization: Bearer $1" "${@:3}"; echo; }
```

As the manager, add a customer, a calendar of business hours, and a contract. So that this works at any
time, the calendar is always open, and an urgent ticket has to be answered within one minute.

```sh
api $ADMIN_TOKEN /customers --json '{"name": "Acme"}'
# {"id":1,"name":"Acme"}
api $ADMIN_TOKEN /calendars --json '{"name": "Always", "time_zone": "UTC", "hours": [
  {"day": "monday", "from": "00:00", "to": "24:00"},
  {"day": "tuesday", "from": "00:00", "to": "24:00"},
  {"day": "wednesday", "from": "00:00", "to": "24:00"},
  {"day": "thursday", "from": "00:00", "to": "24:00"},
  {"day": "friday", "from": "00:00", "to": "24:00"},
  {"day": "saturday", "from": "00:00", "to": "24:00"},
  {"day": "sunday", "from": "00:00", "to": "24:00"}]}'
# {"id":1,"name":"Always","time_zone":"UTC","hours":[{"day":"monday",…}],"holidays":[]}
api $ADMIN_TOKEN /customers/1/contracts --json '{"calendar_id": 1,
  "response_minutes": {"low": 960, "normal": 480, "high": 240, "urgent": 1}}'
# {"id":1,"customer_id":1,"calendar_id":1,"response_minutes":{"low":960,…,"urgent":1},…}
```

Add Ann, who works for the customer, and Gus, who is an agent. Give each of them a token.

```sh
api $ADMIN_TOKEN /accounts --json '{"name": "Ann", "role": "customer", "customer_id": 1}'
# {"id":2,"name":"Ann","role":"customer","customer_id":1,"away":false,"max_open":null}
api $ADMIN_TOKEN /accounts --json '{"name": "Gus", "role": "agent"}'
# {"id":3,"name":"Gus","role":"agent","customer_id":null,"away":false,"max_open":null}
ANN=$(api $ADMIN_TOKEN /accounts/2/token -X POST | cut -d'"' -f4)
GUS=$(api $ADMIN_TOKEN /accounts/3/token -X POST | cut -d'"' -f4)
```

Ann opens an urgent ticket. Gus takes it from the queue, but his answer comes a few seconds late.

```sh
api $ANN /tickets --json '{"subject": "Printer", "body": "It is on fire.", "priority": "urgent"}'
# {"id":1,…,"status":"open",…,"deadline":"2027-03-01T09:01:00Z","is_missed":false,…}
api $GUS /queue/next -X POST
# {"id":1,…,"agent_id":3,…,"is_missed":false,"missed_agent_id":null,"seconds_left":60}
sleep 65
api $GUS /tickets/1/replies --json '{"kind": "answer", "body": "Unplug it."}'
# {"id":2,"author_id":3,"kind":"answer","body":"Unplug it.","created_at":"2027-03-01T09:01:05Z"}
api $ANN /tickets/1/clock
# {…,"allowed_seconds":60,"used_seconds":65,"deadline":"2027-03-01T09:01:00Z","is_missed":true}
```

The miss is now in the report for the month of its deadline, under Gus's name. The last command stops
the service.

```sh
MONTH=$(api $ANN /tickets/1 | sed -E 's/.*"deadline":"(.{7}).*/\1/')
api $ADMIN_TOKEN "/reports/missed-deadlines?month=$MONTH"
# {"month":"2027-03","missed":1,"customers":[{"id":1,"name":"Acme","missed":1,
#   "breakdown":[{"priority":"urgent","agent_id":3,"agent_name":"Gus","missed":1}]}]}
kill $!
```

To use a database of your own, run `DATABASE_URL=postgres://… tmp/main` with an `ADMIN_TOKEN` of at
least 16 bytes. The service makes its tables as it starts, and several copies can share a database. It
listens on 127.0.0.1:8080, unless you set `HOST` or `PORT`.

## The clock

A ticket is `open`, `waiting` for its customer, or `closed`. Its clock runs only while it's open.

| Action | By | What happens |
|-|-|-|
| A `comment` | The customer | A waiting ticket is open again |
| A `comment` | Staff | Nothing. An acknowledgement isn't the promised response |
| A `question` | Staff | The ticket is waiting |
| An `answer` | Staff | This is the promised response. The ticket is closed |
| Close | The customer, or staff if it's waiting | The ticket is closed |
| Reopen | Either | The ticket is open, and the clock goes on from its total |

A ticket `is_missed` once its total is more than its current priority allows. Its `deadline` is the
last moment at which an answer is in time, and is null if the clock has stopped with no miss. So
time that runs out exactly at Friday's closing gives a deadline of Monday's opening.

A miss counts against whoever had the ticket at its deadline, even if it's reassigned later. That's
the ticket's `missed_agent_id`, which is null if it isn't missed or nobody had it. While a ticket is
missed, only a manager may change its priority, which can undo the miss.

## Holidays

A holiday's hours don't count, and changing one moves the running deadlines on its calendar at once.
A manager can add one for a later day or for today, which is the date in the calendar's zone.

Time that's been used is never given back. So **today can only become a holiday until a ticket on that
calendar has used some of its hours,** even one that has since been answered. With a running ticket,
that's until opening time. After that the request gets 409 `day_has_begun`, and changes nothing. So
does adding an earlier day, or removing today or an earlier day. All of those go by the same local
time as the deadlines, whichever zone rules Postgres has.

The second from which a change is too late is its *cutoff*. The database checks that as the last step
of the commit, so a change that's still under way then gets 409 too. "Limits" below has the one
instant that this leaves.

## The queue

`GET /queue` lists the open tickets, earliest deadline first. Ties go to the higher priority, and
then to the lower id. Each item is the ticket with its `seconds_left` of business time, which is
negative once it's missed.

`POST /queue/next` assigns an agent the first ticket that nobody has, and returns it as such an item.
It gets 409 with the first of these that applies:

| Code | When |
|-|-|
| `agent_away` | The agent is away |
| `at_capacity` | They have `max_open` open tickets or more. Only this route heeds that limit |
| `queue_empty` | No open ticket is unassigned |

Going away unassigns all of an agent's open tickets. They keep their waiting and closed ones, but one
that opens while they're away is left unassigned. Revoking an agent's token also makes them away.
Every account shows `away` and `max_open`, which start as false and null.

## Routes

Staff are agents and managers. A customer's people see only that customer's tickets, contracts and
calendars, and get 404 for any other's.

| Route | Who | Body or query |
|-|-|-|
| `GET /me` | Anyone signed in | |
| `GET /accounts` | Staff | |
| `POST /accounts` | Managers | `name`, `role` (`customer`, `agent` or `manager`), and a customer's `customer_id` |
| `POST`, `DELETE /accounts/:id/token` | Managers | Replaces or revokes the token |
| `PUT /accounts/:id/max-open` | Managers | An agent's `max_open`, from 1 to 1,000, or null for none |
| `PUT /accounts/:id/away` | That agent, or managers | `away`, true or false |
| `POST /customers` | Managers | `name` |
| `POST /calendars` | Managers | `name`, an IANA `time_zone` such as `Europe/Berlin`, weekly `hours`, and any `holidays`, such as `["2027-03-29"]` |
| `PUT`, `DELETE /calendars/:id/holidays/:day` | Managers | `PUT` takes a later day, or today if no ticket has used any of it. `DELETE` takes a later day |
| `POST /customers/:id/contracts` | Managers | `calendar_id`, and `response_minutes` for each priority |
| `GET /customers`, `/customers/:id/contracts`, `/calendars`, `/calendars/:id` | Anyone signed in | |
| `POST /tickets` | Customers | `subject`, `body`, and `priority` (`low`, `normal`, `high` or `urgent`) |
| `GET /tickets` | Anyone signed in | Any of `status`, `priority`, `customer_id`, `agent_id`, `missed_agent_id` and `missed_in=2027-03` |
| `GET /tickets/:id`, and under it `/replies`, `/clock` and `/events` | Anyone signed in | |
| `POST /tickets/:id/replies` | Anyone signed in | `body`, and `kind` (`comment`, `question` or `answer`) |
| `POST /tickets/:id/close`, `/tickets/:id/reopen` | Anyone signed in | |
| `PUT /tickets/:id/priority` | Staff | `priority`. An agent who would change a missed ticket's gets 403 `manager_only` |
| `PUT /tickets/:id/agent` | Staff | `agent_id`, or null for nobody. One who's away gets 409 `agent_away` |
| `GET /queue` | Staff | Any of `agent_id`, `unassigned` (true or false), `customer_id`, `priority` and `due_by=2027-03-01T13:00:00Z`, which includes that second |
| `POST /queue/next` | Agents, and not managers | |
| `GET /reports/missed-deadlines` | Managers | `month=2027-03`. Gives each customer's misses, by priority and by who had the ticket at its deadline |
| `GET /healthz` | Anyone | Says that the server is up, and doesn't ask the database |

A list has up to 100 `items`. Pass its `next` as `after` for more. Send an `Idempotency-Key` header
to make a write safe to retry. NOTES.md has the smaller rules.

## Refusals

A request that's refused changes nothing, and gets a body such as
`{"error":"The ticket isn't closed.","code":"is_not_closed"}`. These are the codes:

| Status | Code | What it means |
|-|-|-|
| 401 | `token_revoked` | The token was revoked or replaced just as the request arrived |
| 403 | `manager_only` | An agent tried to change a missed ticket's priority |
| 409 | `no_contract` | The customer can't open a ticket, since they have no contract yet |
| 409 | `is_closed` | The ticket is closed, and takes nothing more until it's reopened |
| 409 | `is_not_closed` | The ticket can't be reopened, since it isn't closed |
| 409 | `answer_owed` | Staff tried to close an open ticket, which takes an answer |
| 409 | `agent_away` | The agent is away, and can't be given a ticket |
| 409 | `at_capacity` | The agent has too many open tickets to take the next |
| 409 | `queue_empty` | No open ticket is unassigned |
| 409 | `day_has_begun` | It's too late to add or remove that holiday |
| 409 | `quota` | The ticket is full, or the calendar has all the holidays that it may |
| 429 | `quota` | The customer has opened too many tickets in 24 hours |
| 409 | `key_reused` | The `Idempotency-Key` was used for a different request |
| 409 | `already_done` | It's a repeat of a write that was saved, but the first reply can't be sent again |

For other refusals, go by the status. A bad input gets 400, a missing or unknown token gets 401, the
wrong role gets 403, and something that doesn't exist, or is another customer's, gets 404.

## What's proved, and what's tested

`stet prove` proves the first two lists below for every input. In short, a ticket's time and deadline
are worked out rightly from the events and the calendar that the service has read. That it reads and
writes the right rows, keeps customers apart and adds up the report is only tested, by
`stet test --scripts`.

**These are proved of the clock,** for any calendar and history of events:
- The time used is exactly the number of seconds in which the ticket was open and the customer's
  wall clock was within their hours, on a day that isn't a holiday.
- The deadline has passed exactly when that total is more than the contract allows for the ticket's
  priority. The day that's saved with it, for the report, is the customer's date at the deadline.
  The agent that's saved with it is whoever had the ticket at the end of that second.
- No event changes the time used before it. The total never falls as time passes, and it stands
  still while the ticket is waiting or closed. An event that keeps the ticket's status, as an
  assignment does, doesn't change the total at any time.
- Adding or removing a holiday doesn't change the time used before that day starts. Nor does it move
  an earlier deadline, or that of a clock that had stopped by then.
- If a ticket has used none of a day, making that day a holiday changes neither its time used so far
  nor whether it's missed by then. Nor does it move a deadline that has passed, or a stopped clock's.
- Staff can stop a running clock only by a question or an answer. A question pauses it, the
  customer's reply ends the pause, and a closed ticket can only be reopened. The rest of the table
  under "The clock" is only tested, such as that an answer stops the clock and reopening starts it.

**These are proved of the routes.** src/main.stet lists what may write, so a new way to write has to be added
there. A "true" total or deadline is the one that the rules above give.
- Each deadline that's saved is the true one. After an event, the ticket is saved too.
- An action locks its ticket before it reads the events. The order of a request's other locks isn't
  all proved.
- An action gives a ticket the status that the table in src/workflow.stet says. So staff can stop a
  running clock only in a request that saves their reply.
- An event is dated by the server's clock, or by the ticket's last event if that's later.
- A holiday is removed only if, by the server's clock, its day is still ahead once the deadlines
  have been moved. One is added only if its day isn't over by then, and none of the tickets that were
  checked has used any of it. Choosing those tickets is only tested. The database is given the same
  cutoff that the route checked.
- A ticket, a list of tickets, `/clock`, the queue and the report only take the time from
  src/server_time.stet before they read any of their rows. The caller's token is checked earlier.
- `/clock` shows the true total so far and the true deadline. It shows a miss exactly when that total
  is over the allowance.
- A ticket shows a miss exactly when its saved deadline has passed. Its `missed_agent_id` is then the
  agent that was saved with the deadline, and is null before.
- Only a manager can change a missed ticket's priority.
- Once a ticket is missed, nothing that an agent or a customer does changes its priority, its deadline,
  or the day and agent that the miss counts under.
- Taking the next ticket and going away change tickets only by assigning them. An assignment keeps
  the ticket's status, priority and deadline, and a miss's day and agent.
- No action gives an open ticket to an agent who's away.
- Taking the next ticket assigns the caller one that was open and nobody's once it was locked. It
  does so only if they aren't away, and are under their limit.
- A queue item's `seconds_left` is the allowance less the true total, and is negative exactly when the
  item shows a miss. That the queue picks the ticket's own allowance is only tested.

**The proofs stop here.**
- They go by what a request has read, such as the events, the contract, who's away and how many
  tickets an agent has. They don't know which rows an SQL statement reads, locks or writes.
- The rules that keep a deadline or a miss as it was, and the sign of `seconds_left`, assume that the
  saved deadline is still true. Newer zone rules can upset that (see NOTES.md).
- They trust the zone database and the server's clock.
- They don't say that a calculation ends or a request succeeds, who counts as staff or as a manager,
  or who may see what.

**The database checks these on every write,** by the rules in src/database_rules.stet:
- Contracts, events and replies never change, and events and replies are never deleted. A ticket
  keeps its customer and its contract, and an event is never earlier than the one before it.
- A ticket's status, priority and agent are those of its last event.
- Each pause or answer has its own reply, from the same person at the same time. No other event of
  the staff's stops a running clock. A question leaves the ticket waiting, an answer leaves it
  closed, and a customer's reply leaves it open.
- No event or reply comes from another customer's account.
- No open ticket is with an agent who's away.
- A calendar's zone and hours never change, and no hours are added once a contract uses it.
- A holiday change is committed before the cutoff that the service gave with it, by the database's
  clock. The database doesn't work that cutoff out again.
- A change that gives no cutoff, as by hand or from an older build, is only for a later day, unless it
  adds to a calendar that no contract uses. That goes by Postgres's zone rules. For a zone that
  Postgres doesn't know, it only applies once the day has begun everywhere.

**These are only tested:**
- That customers are kept apart, and roles kept to their routes. Scenes are also played with and
  without one customer's data, and every reply to another has to be the same.
- That nothing is saved with a token once it has been revoked or replaced.
- That the proved code is given the right events, contracts, hours and holidays, that its answers are
  stored as they are, and that a holiday change finds all the deadlines that it moves.
- That a ticket keeps its priority until someone changes it, and its agent until it's reassigned or
  opens while they're away.
- That a holiday for today reads enough tickets to find any use of the day, and that it's accepted
  when there's none, whichever zone rules the database has.
- That a holiday change at its last moment is saved in time or gets 409, and that no reading shows a
  miss that it then takes back.
- That a customer can start a clock that staff have stopped, however full the ticket is.
- The report, the lists and the queue. Random histories of several customers, tickets, agents,
  contracts and holidays are compared with a plain model, over two months' reports.
- That the ticket that's taken is the queue's first, that an agent's open tickets are counted rightly,
  that going away finds them all, and that revoking a token makes an agent away.
- That an agent can still change a priority until the ticket is missed, and a manager afterward.
- The deadline's agent for tickets that older builds saved. A trigger fills that in from the events,
  at any change of state that leaves it as it was.
- Retries, and requests that race. Pairs of replies, new tickets, priorities and a new holiday are
  overlapped at each call to the database, and have to end as if they had taken turns. None of
  them may be held up by a stream of later ones. Priorities and assignments also race the deadline.
  Taking the next ticket, going away and revoking a token are overlapped with the requests that
  could clash with them, at every third call. Today's holiday races a reply, the opening and midnight.
- The largest inputs, on two copies of the built server (test/real_server.py, which needs `psql`).
- That other calendars, and a calendar's many customers, add little to a holiday change
  (test/holiday_costs.py). slow/holidays.py, which the gate doesn't run, has the largest cases.
- The example at the top of this page (slow/readme_example.py, which the gate doesn't run either).

## Limits

- A name or a subject has up to 200 characters, and a message up to 20,000. Neither may be blank.
- A calendar has up to 70 periods and 2,000 holidays. A response time is from one minute to 52 weeks
  of its calendar's hours.
- A customer can open 1,000 tickets in 24 hours, or a few more if they arrive together. Once a ticket
  has 1,000 replies and events, it's full. Its customer can then only close it, reply to a question, or
  reopen it if staff closed it last, by closing or by answering. Staff have no such limits.

### The instant in which a holiday is saved

After the database has checked a holiday's cutoff, one instant can't be ruled out. It's the time
that Postgres then takes to write the commit, and send it to any synchronous standby. That took 2 to
6 ms, with from 1 to 100,000 tickets changed. A reading can add the two short statements that check
its token, and however far its server's clock is ahead of the database's. If the cutoff falls within
that instant, a reading may show a second, or a miss, that the holiday then takes back. The instant
doesn't grow with the number of tickets or events.

### What a customer can still learn

Tickets, replies, events, contracts, calendars and accounts are each numbered from one counter for
all customers. So the gaps in a customer's own numbers show how many the others have added, and
roughly when, though not whose they are or what they say. The tests above leave that out, and don't
compare how long a reply takes.

### At large sizes

With 300,000 tickets, a report of 100,000 misses took 0.3 s. A holiday change that moved 20,000
running deadlines took 5 to 6 s, whether they were one customer's or 10,000 customers'. Far-off
deadlines take longer, and a change that takes over 30 s fails and is rolled back. Changes to that
calendar's tickets wait for it, and each holds a database connection. Once about a dozen are waiting
on a server, its other requests wait too, for every customer. So make such a change at a quiet time.

A holiday for today also reads the events of its calendar's tickets that have changed that day. With
20,000 of those it took 5 s in all. On a calendar with one ticket it took under 0.1 s, even beside
2,300,000 recent events on others. Once the service has had 10,000 events that day, it looks at the
last event of each ticket that its own calendar has ever had. With 100,000 that took 0.9 s, and
before then 0.1 s.

With 176,000 open tickets, a page of the queue took 3 to 40 ms, and taking the next took 5 ms. A page
of 100 ten-year-old tickets, each with 1,000 events and a largest calendar of its own, took 0.35 s.
Agents who take the next do so one at a time, so they all wait for a holiday change on the first
ticket's calendar. Going away takes about 2 ms for each open ticket, or 11 ms with the furthest
deadlines. Past 30 s, or 10 s of CPU time, it fails and changes nothing, and so does revoking that
agent's token. To lock such an agent out at once, replace their token instead.

## Upgrading

A new build migrates the database as it starts, and an older one can keep serving meanwhile. Filling
in whose miss each of 300,000 saved tickets was took 15 s. Stop these older builds once the new one is up:

- Builds from before `missed_agent_id` still let an agent change a missed ticket's priority.
- In builds from before the queue, revoking a token doesn't make an agent away, then or after the
  upgrade. A request that would leave an open ticket with an away agent gets 500.
- Builds from before the migration `check_holiday_cutoff` get 409 for today's holiday.
