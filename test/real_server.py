#!/usr/bin/env python3
"""Runs two copies of the built server on one database, with the largest inputs and with races."""
import datetime
import time
from concurrent.futures import ThreadPoolExecutor

from servers import (
    DAYS, MANAGER, PRIORITIES, add_customer, call, check_saved_deadline, open_ticket, play, psql,
    serving, where_it_is_noon,
)

TODAY = datetime.datetime.now(datetime.timezone.utc).date()


def add_agent():
    """Returns an agent's id and token."""
    account = call(MANAGER, "POST", "/accounts", {"name": "Gus", "role": "agent"}, 201)["id"]
    return account, call(MANAGER, "POST", f"/accounts/{account}/token", status=201)["token"]


def take_and_lower(ticket):
    """An agent works on a ticket that isn't missed."""
    agent_id, agent = add_agent()
    call(agent, "PUT", ticket + "/agent", {"agent_id": agent_id})
    assert call(agent, "PUT", ticket + "/priority", {"priority": "low"})["missed_agent_id"] is None
    assert call(agent, "GET", f"/tickets?missed_agent_id={agent_id}")["items"] == []


def single_minutes(day, hour, count):
    """Returns periods of a minute each, from that hour on."""
    def wall(minutes):
        return f"{minutes // 60 + hour:02}:{minutes % 60:02}"

    return [{"day": day, "from": wall(2 * i), "to": wall(2 * i + 1)} for i in range(count)]


def furthest_deadline():
    """The most periods, all on one weekday, with the most holidays, all on that weekday."""
    first = TODAY + datetime.timedelta(days=3)
    day = DAYS[first.weekday()]
    hours = single_minutes(day, 9, 70)
    holidays = [str(first + datetime.timedelta(weeks=i)) for i in range(2000)]
    token, calendar = add_customer(hours, holidays, [52 * 70] * 4)
    tickets = [open_ticket(token) for _ in range(120)]
    assert check_saved_deadline(tickets[0])[:10] == str(first + datetime.timedelta(weeks=2052))

    take_and_lower(tickets[0])
    call(MANAGER, "PUT", f"{calendar}/holidays/9999-12-31", status=409)
    call(MANAGER, "DELETE", f"{calendar}/holidays/{first}", status=204)
    for ticket in tickets[0], tickets[-1]:
        assert check_saved_deadline(ticket)[:10] == str(first + datetime.timedelta(weeks=2051))
    assert len(call(MANAGER, "GET", "/queue")["items"]) == 100

    agent_id, agent = add_agent()
    for ticket in tickets:
        call(agent, "PUT", ticket + "/agent", {"agent_id": agent_id})
    call(MANAGER, "DELETE", f"/accounts/{agent_id}/token", status=204)
    assert call(MANAGER, "GET", "/queue?unassigned=false")["items"] == []


def longest_texts_and_history():
    token, _ = add_customer([{"day": d, "from": "00:00", "to": "24:00"} for d in DAYS], [], [600] * 4)
    ticket = open_ticket(token)
    for _ in range(100):
        call(token, "POST", ticket + "/replies", {"body": "😀" * 20_000}, 201)
    assert len(call(token, "GET", ticket + "/replies")["items"]) == 100
    call(token, "POST", ticket + "/replies", {"body": "x" * 20_001}, 400)
    call(token, "POST", ticket + "/replies", {"body": "a\0b"}, 400)

    ticket = open_ticket(token)
    for _ in range(499):
        call(token, "POST", ticket + "/close")
        call(token, "POST", ticket + "/reopen")
    call(token, "POST", ticket + "/replies", {"body": "One too many"}, 409)
    call(MANAGER, "POST", ticket + "/replies", {"kind": "answer", "body": "Done."}, 201)
    call(token, "POST", ticket + "/reopen")
    take_and_lower(ticket)
    check_saved_deadline(ticket)


def holidays_race_with_tickets():
    hours = [{"day": d, "from": "09:00", "to": "17:00"} for d in DAYS]
    token, calendar = add_customer(hours, [], [9000, 8000, 7000, 6000])

    def work(n):
        if n % 30 == 29:
            day = TODAY + datetime.timedelta(days=3 + n // 30)
            call(MANAGER, "PUT", f"{calendar}/holidays/{day}", status=204, copy=n)
        ticket = open_ticket(token, n)
        call(MANAGER, "POST", ticket + "/replies", {"kind": "question", "body": "Why?"}, 201, n)
        call(token, "POST", ticket + "/replies", {"body": "Because."}, 201, n + 1)
        call(MANAGER, "PUT", ticket + "/priority", {"priority": PRIORITIES[n % 4]}, copy=n)
        return ticket

    with ThreadPoolExecutor(12) as pool:
        tickets = list(pool.map(work, range(240)))
    assert all(check_saved_deadline(ticket) for ticket in tickets)


def holiday_for_today():
    """The largest calendar, in a zone where it's about noon. Half of today's hours are still ahead."""
    today, zone = where_it_is_noon(datetime.datetime.now(datetime.timezone.utc))
    day = DAYS[today.weekday()]
    hours = single_minutes(day, 6, 35) + single_minutes(day, 18, 35)
    holidays = [str(today + datetime.timedelta(weeks=i)) for i in range(1, 2000)]
    token, calendar = add_customer(hours, holidays, [52 * 70] * 4, zone)
    before = check_saved_deadline(open_ticket(token))

    def work(n):
        if n == 50:
            call(MANAGER, "PUT", f"{calendar}/holidays/{today}", status=204, copy=n)
        return open_ticket(token, n)

    with ThreadPoolExecutor(12) as pool:
        tickets = list(pool.map(work, range(80)))
    after = check_saved_deadline(tickets[0])
    assert after > before
    assert all(call(token, "GET", ticket)["deadline"] == after for ticket in tickets)

    token, calendar = add_customer([{"day": day, "from": "00:00", "to": "24:00"}], [], [60] * 4, zone)
    ticket = open_ticket(token)
    before = check_saved_deadline(ticket)
    time.sleep(1)
    assert call(MANAGER, "PUT", f"{calendar}/holidays/{today}", status=409)["code"] == "day_has_begun"
    assert check_saved_deadline(ticket) == before


def agents_race_for_tickets():
    """Twelve agents take what the other scenes left, and each goes away as they ask again."""
    agents = [add_agent() for _ in range(12)]

    def take(n):
        return call(agents[n % 12][1], "POST", "/queue/next", copy=n // 12, refusals=["at_capacity"])

    def leave_or_take(n):
        agent_id, agent = agents[n // 4]
        if n % 4 == 1:
            call(MANAGER, "PUT", f"/accounts/{agent_id}/away", {"away": True}, copy=n)
        else:
            call(agent, "POST", "/queue/next", copy=n, refusals=["agent_away"])

    def set_limits(limit):
        for agent_id, _ in agents:
            call(MANAGER, "PUT", f"/accounts/{agent_id}/max-open", {"max_open": limit})

    with ThreadPoolExecutor(24) as pool:
        set_limits(10)
        taken = [item["id"] for item in pool.map(take, range(12 * 15)) if item]
        assert len(taken) == len(set(taken)) == 12 * 10
        set_limits(None)
        list(pool.map(leave_or_take, range(12 * 4)))
    for agent_id, _ in agents:
        assert call(MANAGER, "GET", f"/queue?agent_id={agent_id}")["items"] == []


def longest_queue():
    """100,000 copies of one ticket, so all are tied. Hal has all but 1,000, and Gus gets those."""
    token, _ = add_customer([{"day": "monday", "from": "09:00", "to": "17:00"}], [], [1] * 4)
    original = open_ticket(token).split("/")[-1]
    (gus_id, gus), (hal_id, hal) = add_agent(), add_agent()
    psql(f"""
        with added as (
          insert into ticket (customer_id, contract_id, subject, opened_at, status, priority,
            agent_id, deadline, deadline_day)
          select customer_id, contract_id, subject, opened_at, status, priority,
            case when n > 99000 then {gus_id} else {hal_id} end, deadline, deadline_day
          from ticket, generate_series(1, 100000) n where id = {original} returning *)
        insert into clock_event (ticket_id, at, kind, actor_id, status, priority, agent_id)
        select id, opened_at, 'opened', 1, status, priority, agent_id from added;
        analyze ticket, clock_event""")

    def quickly(*request):
        began = time.monotonic()
        reply = call(*request)
        assert time.monotonic() - began < 1, request
        return reply

    for query in "", "unassigned=true", f"agent_id={gus_id}", "priority=normal&unassigned=false":
        page = quickly(gus, "GET", f"/queue?{query}")
        assert len(quickly(gus, "GET", f"/queue?{query}&after={page['next']}")["items"]) == 100

    call(MANAGER, "PUT", f"/accounts/{hal_id}/max-open", {"max_open": 1000})
    assert quickly(hal, "POST", "/queue/next", None, 409)["code"] == "at_capacity"
    assert quickly(gus, "POST", "/queue/next")["agent_id"] == gus_id
    call(gus, "PUT", f"/accounts/{gus_id}/away", {"away": True})
    assert quickly(gus, "GET", f"/queue?agent_id={gus_id}")["items"] == []


with serving(copies=2):
    play(
        furthest_deadline,
        longest_texts_and_history,
        holidays_race_with_tickets,
        holiday_for_today,
        agents_race_for_tickets,
        longest_queue,
    )
