#!/usr/bin/env python3
"""Moves 5,000 tickets between desks that have many policies. Each move has to be right, and quick."""
import json
import os
import subprocess
import time
from datetime import date, timedelta

DAYS = ["mon", "tue", "wed", "thu", "fri", "sat", "sun"]
FRIDAY = date(2027, 1, 8)  # The cutover is at 18:00 UTC that day.
TICKETS = 5000

# A move takes about a second. The rest is room for a slow or busy machine.
SECONDS_ALLOWED = 10


def calendar(days=5, opens=9, closes=17, holidays=(), zone="Europe/London"):
    """Its holidays are counted in days from the cutover."""
    return {"zone": zone, "hours": {day: [f"{opens:02}:00-{closes:02}:00"] for day in DAYS[:days]},
            "holidays": [str(FRIDAY + timedelta(day)) for day in holidays]}


def policy(priority, calendar_name, response=60, resolution=480):
    return {"priority": priority, "calendar": calendar_name,
            "response_minutes": response, "resolution_minutes": resolution}


def desk(calendars, policies):
    return {"calendars": calendars, "policies": policies, "statuses": [{"name": "open"}]}


def spread_over(old, opened):
    """Makes unanswered tickets, spread evenly over the desk's policies."""
    names = [each["priority"] for each in old["policies"]]
    return [{"id": f"T{number}", "priority": names[number % len(names)],
             "history": [{"at": f"{FRIDAY}T{opened}:00Z", "status": "open"}]}
            for number in range(TICKETS)]


def move(label, old, new, tickets):
    """Returns each ticket's new priority."""
    for name, value in [("old", old), ("new", new), ("tickets", tickets)]:
        with open(name, "w") as file:
            json.dump(value, file)

    start = time.monotonic()
    run = subprocess.run([os.environ["PROGRAM"], "tickets", "--from", "old", "--to", "new",
                          "--at", f"{FRIDAY}T18:00:00Z", "--out", "moved"],
                         capture_output=True, text=True, timeout=SECONDS_ALLOWED)
    print(f"{label}: {time.monotonic() - start:.1f} s")
    assert run.returncode in (0, 1), run.stderr
    with open("moved") as file:
        return [moved["priority"] for moved in json.load(file)["tickets"]]


def check_same_desk(label, both):
    tickets = spread_over(both, "16:00")
    assert move(label, both, both, tickets) == [ticket["priority"] for ticket in tickets]


check_same_desk("200 tied policies",
                desk({"office": calendar()}, [policy(f"C{n}", "office") for n in range(200)]))
check_same_desk("40 tied policies with their own holidays",
                desk({f"c{n}": calendar(holidays=[10 + 7 * n, 11 + 7 * n]) for n in range(40)},
                     [policy(f"C{n}", f"c{n}") for n in range(40)]))
