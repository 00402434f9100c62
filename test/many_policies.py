#!/usr/bin/env python3
"""Moves 5,000 tickets between desks that have many policies. Each move has to be right, and quick."""
import json
import os
import random
import re
import subprocess
import time
from datetime import date, timedelta

DAYS = ["mon", "tue", "wed", "thu", "fri", "sat", "sun"]
FRIDAY = date(2027, 1, 8)  # The cutover is at 18:00 UTC that day.
TICKETS = 5000

# A move takes about a second. The rest is room for a slow or busy machine.
SECONDS_ALLOWED = 10


def calendar(days=5, opens=9, closes=17, holidays=(), zone="Europe/London"):
    """Its holidays are counted in days from the cutover."""
    return {"zone": zone, "hours": {day: [f"{opens:02}:00-{closes:02}:00"] for day in DAYS[:days]},
            "holidays": [str(FRIDAY + timedelta(day)) for day in holidays]}


def policy(priority, calendar_name, response=60, resolution=480):
    return {"priority": priority, "calendar": calendar_name,
            "response_minutes": response, "resolution_minutes": resolution}


def desk(calendars, policies):
    return {"calendars": calendars, "policies": policies, "statuses": [{"name": "open"}]}


def spread_over(old, opened):
    """Makes unanswered tickets, spread evenly over the desk's policies."""
    names = [each["priority"] for each in old["policies"]]
    return [{"id": f"T{number}", "priority": names[number % len(names)],
             "history": [{"at": f"{FRIDAY}T{opened}:00Z", "status": "open"}]}
            for number in range(TICKETS)]


def move(label, old, new, tickets, plan=None):
    """Returns each ticket's new priority, and the priority that it's advised, if any."""
    for name, value in [("old", old), ("new", new), ("tickets", tickets), ("plan", plan)]:
        with open(name, "w") as file:
            json.dump(value, file)

    start = time.monotonic()
    run = subprocess.run([os.environ["PROGRAM"], "tickets", "--from", "old", "--to", "new",
                          "--at", f"{FRIDAY}T18:00:00Z", "--out", "moved",
                          *([] if plan is None else ["--plan", "plan"])],
                         capture_output=True, text=True, timeout=SECONDS_ALLOWED)
    print(f"{label}: {time.monotonic() - start:.1f} s")
    assert run.returncode in (0, 1), run.stderr
    advice = dict(re.findall(r'(\w+) +"(\w+)" would make fewer clocks overdue', run.stdout))
    with open("moved") as file:
        return [(moved["priority"], advice.get(moved["id"])) for moved in json.load(file)["tickets"]]


def check_same_desk(label, both):
    tickets = spread_over(both, "16:00")
    assert move(label, both, both, tickets) == [(ticket["priority"], None) for ticket in tickets]


def check_cover_is_advised():
    calendars = {"office": calendar(), "always": calendar(7, 0, 24)}
    old = desk(calendars, [policy(f"C{n}", "always", 60, 480 + n) for n in range(200)])
    new = desk(calendars, [*(policy(f"C{n}", "office", 60, 480 + n) for n in range(200)),
                           policy("Cover", "always", 30, 240)])
    tickets = spread_over(old, "17:30")
    assert (move("advice among 201 policies", old, new, tickets, plan={})
            == [(ticket["priority"], "Cover") for ticket in tickets])


def working_hours(hours):
    """Returns a bit for each hour that a calendar in UTC works, in the 365 days from the cutover."""
    bits = 0
    for day in range(366):
        today = FRIDAY + timedelta(day)
        if str(today) not in hours["holidays"]:
            for shift in hours["hours"].get(DAYS[today.weekday()], []):
                bits |= ((1 << int(shift[6:8])) - (1 << int(shift[:2]))) << day * 24
    return (bits >> 18) % (1 << 365 * 24)


def draw_desk(calendar_count, target_count):
    """Draws 200 policies, which share that many calendars and resolution targets."""
    calendars = {f"c{n}": calendar(random.choice([5, 6, 7]), random.randint(0, 11),
                                   random.randint(12, 24), random.sample(range(-50, 400), 8), "UTC")
                 for n in range(calendar_count)}
    return desk(calendars, [policy(f"C{n}", random.choice(list(calendars)), 60,
                                   480 + random.randrange(target_count))
                            for n in random.sample(range(200), 200)])


def rankings(old, new):
    """Returns the new policies for each old priority, closest first."""
    old_hours, new_hours = ({name: working_hours(hours) for name, hours in each["calendars"].items()}
                            for each in (old, new))

    def remoteness(was, offer):
        return (abs(offer["resolution_minutes"] - was["resolution_minutes"]),
                offer["resolution_minutes"],
                bin(old_hours[was["calendar"]] ^ new_hours[offer["calendar"]]).count("1"),
                offer["priority"] != was["priority"])

    return {was["priority"]: sorted(new["policies"], key=lambda offer: remoteness(was, offer))
            for was in old["policies"]}


def check_drawn_desks(calendar_count, target_count):
    label = f"{calendar_count} calendars and {target_count} targets"
    old, new = draw_desk(calendar_count, target_count), draw_desk(calendar_count, target_count)
    ranked = rankings(old, new)
    tickets = spread_over(old, "17:30")
    closest = [(ranked[ticket["priority"]][0]["priority"], None) for ticket in tickets]
    assert move(label, old, new, tickets) == closest


check_same_desk("200 tied policies",
                desk({"office": calendar()}, [policy(f"C{n}", "office") for n in range(200)]))
check_same_desk("40 tied policies with their own holidays",
                desk({f"c{n}": calendar(holidays=[10 + 7 * n, 11 + 7 * n]) for n in range(40)},
                     [policy(f"C{n}", f"c{n}") for n in range(40)]))
check_cover_is_advised()

random.seed(1)
for calendar_count in [3, 200]:
    for target_count in [1, 10, 200]:
        check_drawn_desks(calendar_count, target_count)
