#!/usr/bin/env python3
"""Times holidays on the largest calendars. It takes minutes, and needs a quiet machine:

    stet build && DATA=$(mktemp -d) PROGRAM=tmp/main PORT=8090 kit/bin/with-database slow/holidays.py
"""
import datetime
import os
import sys
import time
from concurrent.futures import ThreadPoolExecutor

sys.path.insert(0, os.path.join(os.path.dirname(__file__), "..", "test"))
from large_calendars import NOW, TODAY, TOMORROW, ZONE, Calendar, analyze, days_after
from servers import MANAGER, call, check_saved_deadline, play, psql, serving

# The time that's allowed for the instant of saving, which README.md describes.
INSTANT = 0.05


def sleep_until(moment):
    time.sleep(max(0, moment - time.time()))


def due_at_opening(opening):
    """Returns a calendar that opens at that moment, and a ticket that's due then."""
    wall = datetime.datetime.fromtimestamp(opening + (12 - NOW.hour) * 3600, datetime.timezone.utc)
    calendar = Calendar(f"{wall:%H:%M}", "23:00")
    opened_at = f"(timestamp '{TODAY} 22:00' - interval '1 day') at time zone '{ZONE}'"
    calendar.add_tickets(1, opened_at, ["open"], f"to_timestamp({opening})", "urgent")
    return calendar, "/tickets/" + psql("select max(id) from ticket")


def shut_at(moment, calendar, ticket):
    """Sends today's holiday, and returns whether it was saved. If not, the ticket is missed."""
    deadline = check_saved_deadline(ticket)
    sleep_until(moment)
    call(MANAGER, "PUT", f"{calendar.path}/holidays/{TODAY}", status=204, refusals=["day_has_begun"])
    is_saved = call(MANAGER, "GET", calendar.path)["holidays"] == [str(TODAY)]
    assert check_saved_deadline(ticket) == days_after(deadline, 1 if is_saved else 0)
    assert call(MANAGER, "GET", ticket)["is_missed"] != is_saved
    return is_saved


def next_minute(seconds_to_prepare):
    return (int(time.time()) + seconds_to_prepare + 60) // 60 * 60


def sent_at_opening():
    """Beside 100,000 tickets that were missed long ago, a holiday takes no miss back."""
    opening = next_minute(30)
    calendar, ticket = due_at_opening(opening)
    statuses = ["open", "waiting", "open", "waiting", "open"]
    calendar.add_tickets(100_000, "now() - interval '90 days'", statuses, "now() - interval '88 days'")
    analyze()
    assert time.time() < opening

    with ThreadPoolExecutor() as pool:
        shut = pool.submit(shut_at, opening + 0.5, calendar, ticket)
        sleep_until(opening)
        while not shut.done() or time.time() < opening + 2:
            began = time.time()
            is_over = call(MANAGER, "GET", ticket + "/clock")["used_seconds"] > 3600
            report = call(MANAGER, "GET", f"/reports/missed-deadlines?month={TODAY:%Y-%m}")
            if (is_over or report["missed"]) and began > opening + 1 + INSTANT:
                assert not shut.result(), f"a miss was shown {began - opening:.2f} s after opening"


def sent_at_the_last_moment():
    """Each calendar has one ticket, and they're sent in the 0.3 s before it has used a second."""
    opening = next_minute(50)
    cases = [(opening + 1 - n / 300, *due_at_opening(opening)) for n in range(90)]
    assert time.time() < opening
    with ThreadPoolExecutor(len(cases)) as pool:
        saved = list(pool.map(lambda case: shut_at(*case), cases))
    assert any(saved) and not all(saved)


def many_customers():
    """Moving 20,000 deadlines takes about as long with 10,000 customers as with one."""
    seconds = {}
    for customers in 1, 10_000:
        calendar = Calendar(customers=customers)
        deadline = check_saved_deadline(calendar.open_tickets(20_000))
        analyze()
        for method, days in ("PUT", 1), ("DELETE", 0):
            seconds[method, customers] = calendar.change(method, TOMORROW)
            print(f"{method} with {customers} customers: {seconds[method, customers]:.1f} s")
            assert calendar.count_due_at(days_after(deadline, days)) == 20_000

    for method in "PUT", "DELETE":
        assert seconds[method, 10_000] < 1.5 * seconds[method, 1], seconds


with serving():
    play(sent_at_opening, sent_at_the_last_moment, many_customers)
