#!/usr/bin/env python3
"""A holiday change may cost what its own tickets need, and nothing else may add much to that."""
from large_calendars import TODAY, TOMORROW, Calendar
from servers import play, serving

CHANGES = [("PUT", TOMORROW), ("DELETE", TOMORROW), ("PUT", TODAY)]


def customers_add_little():
    """Other work may slow the machine, so each change is judged by its best of up to five tries."""
    best = {}
    for _ in range(5):
        calendars = {customers: Calendar(customers=customers) for customers in (1, 10_000)}
        for calendar in calendars.values():
            calendar.open_tickets(3000)
        for change in CHANGES:
            for customers, calendar in calendars.items():
                seconds = calendar.change(*change)
                best[change, customers] = min(seconds, best.get((change, customers), seconds))
        slow = [change for change in CHANGES if best[change, 10_000] > 1.5 * best[change, 1]]
        if not slow:
            return
    raise AssertionError([(change[0], best[change, 1], best[change, 10_000]) for change in slow])


with serving():
    play(customers_add_little)
