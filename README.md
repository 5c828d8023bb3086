# Ticket deadline clock

An HTTP service on Postgres that tracks support tickets against contracted response times. A
ticket's clock counts only its customer's business hours, and pauses while the agent waits for the
customer. Changing its priority or reopening it keeps all the time already used.

## Running it

It needs Postgres 14 or later. Build it with `stet build`, and then give it an empty database:

    export ADMIN_TOKEN=$(openssl rand -hex 16)
    DATABASE_URL=postgres://… tmp/main &

Or use `kit/bin/with-database tmp/main &`, which starts a database for development. It listens on
127.0.0.1:8080, unless you set `HOST` or `PORT`. Several copies can share a database.

`ADMIN_TOKEN` signs in the first manager. On a new database:

    api() { token=$1 path=$2; shift 2; curl -s "127.0.0.1:8080$path" -H "Authorization: Bearer $token" "$@"; echo; }

    api $ADMIN_TOKEN /customers --json '{"name": "Acme"}'
    api $ADMIN_TOKEN /calendars --json '{"name": "Berlin", "time_zone": "Europe/Berlin",
      "hours": [{"day": "monday", "from": "09:00", "to": "17:00"},
                {"day": "tuesday", "from": "09:00", "to": "12:30"}],
      "holidays": ["2027-03-29"]}'
    api $ADMIN_TOKEN /customers/1/contracts --json '{"calendar_id": 1,
      "response_minutes": {"low": 960, "normal": 480, "high": 240, "urgent": 60}}'
    api $ADMIN_TOKEN /accounts --json '{"name": "Ann", "role": "customer", "customer_id": 1}'
    ANN=$(api $ADMIN_TOKEN /accounts/2/token -X POST | cut -d'"' -f4)

    api $ANN /tickets --json '{"subject": "Printer", "body": "It is on fire.", "priority": "high"}'
    api $ADMIN_TOKEN /tickets/1/replies --json '{"kind": "question", "body": "Which one?"}'
    api $ANN /tickets/1/clock
    api $ADMIN_TOKEN '/reports/missed-deadlines?month=2027-03'

## The clock

A ticket is `open`, `waiting` for its customer, or `closed`. Its clock runs only while it's open.

| Action | By | What happens |
|-|-|-|
| A `comment` | The customer | A waiting ticket is open again |
| A `comment` | Staff | Nothing. An acknowledgement isn't the promised response |
| A `question` | Staff | The ticket is waiting |
| An `answer` | Staff | This is the promised response. The ticket is closed |
| Close | The customer, or staff if it's waiting | The ticket is closed |
| Reopen | Either | The ticket is open, and the clock goes on from its total |

A ticket `is_missed` once its total is more than its current priority allows. Its `deadline` is the
last moment at which an answer is in time, and is null if the clock has stopped with no miss. So
time that runs out exactly at Friday's closing gives a deadline of Monday's opening.

## Routes

Staff are agents and managers. A customer's people see only that customer's tickets, contracts and
calendars, and get 404 for any other's.

| Route | Who | Body or query |
|-|-|-|
| `GET /me` | Anyone signed in | |
| `GET /accounts` | Staff | |
| `POST /accounts` | Managers | `name`, `role` (`customer`, `agent` or `manager`), and a customer's `customer_id` |
| `POST`, `DELETE /accounts/:id/token` | Managers | Replaces or revokes the token |
| `POST /customers` | Managers | `name` |
| `POST /calendars` | Managers | `name`, an IANA `time_zone`, weekly `hours`, and `holidays` |
| `PUT`, `DELETE /calendars/:id/holidays/:day` | Managers | The day can't have begun |
| `POST /customers/:id/contracts` | Managers | `calendar_id`, and `response_minutes` for each priority |
| `GET /customers`, `/customers/:id/contracts`, `/calendars`, `/calendars/:id` | Anyone signed in | |
| `POST /tickets` | Customers | `subject`, `body`, and `priority` (`low`, `normal`, `high` or `urgent`) |
| `GET /tickets` | Anyone signed in | Any of `status`, `priority`, `customer_id`, `agent_id` and `missed_in=2027-03` |
| `GET /tickets/:id`, and under it `/replies`, `/clock` and `/events` | Anyone signed in | |
| `POST /tickets/:id/replies` | Anyone signed in | `body`, and `kind` (`comment`, `question` or `answer`) |
| `POST /tickets/:id/close`, `/tickets/:id/reopen` | Anyone signed in | |
| `PUT /tickets/:id/priority` | Staff | `priority` |
| `PUT /tickets/:id/agent` | Staff | `agent_id`, or null for nobody |
| `GET /reports/missed-deadlines` | Managers | `month=2027-03`. Gives each customer's misses, by priority and agent |
| `GET /healthz` | Anyone | |

A list has up to 100 `items`. Pass its `next` as `after` for more. Send an `Idempotency-Key` header
to make a write safe to retry. NOTES.md has the smaller rules and the limits.

## What's proved, and what's tested

**Proved,** for any calendar and history of events, wherever the calculation returns:
- The time used is exactly the number of seconds in which the ticket was open and the customer's
  wall clock was within their hours, on a day that isn't a holiday. This trusts the zone database.
- The deadline has passed exactly when that total is more than the time allowed.
- No event changes the time used before it. The total never falls as time passes, and it stands
  still while the ticket is waiting or closed.
- In the table of actions, staff can stop a running clock only by a question or an answer, the
  customer's reply ends a pause, and a closed ticket can only be reopened.

**Checked by the database on every write:** contracts and clock events are never changed, events are
never deleted, and a ticket's status and priority are those of its last event.

**Only tested:** that customers are kept apart and roles kept to their routes; that the routes give
the proved code the right events, calendar and allowance, and save its deadline; that changing a
holiday moves deadlines and leaves the past alone; the report; retries; and requests that race.
Random histories are compared with a plain model, and test/real_server.py runs two copies of the
built server with the largest inputs.

With 300,000 tickets, a report of 100,000 misses took 0.3 s. A holiday change that moved 20,000
running deadlines took 10 s, and that calendar's tickets can't be changed meanwhile. One that takes
over 30 s fails and is rolled back.
