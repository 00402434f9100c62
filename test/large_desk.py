#!/usr/bin/env python3
"""Moves 5,000 tickets between desks in several time zones, and checks what's written and reported.

The check shares nothing with the program: it lists each calendar's working minutes by asking
Python's zoneinfo about every one, over a year that has both clock changes. The tickets' times are
in whole minutes in two of the moves, and have seconds in the rest, of which two have a plan and
two a tolerance.
"""
import json
import os
import random
import re
import subprocess
from bisect import bisect_left
from collections import Counter
from datetime import datetime, timezone
from zoneinfo import ZoneInfo

DAYS = ["mon", "tue", "wed", "thu", "fri", "sat", "sun"]
KINDS = ["response", "resolution"]
DAY = 24 * 60


def second_of(text):
    return int(datetime.fromisoformat(text.replace("Z", "+00:00")).timestamp())


def minute_of(text):
    minute, seconds = divmod(second_of(text), 60)
    assert seconds == 0
    return minute


def text_of(second):
    return datetime.fromtimestamp(second, timezone.utc).isoformat()


# Both new calendars are open at the first, and shut at the second.
CUTOVERS = [minute_of("2024-10-25T15:30:00Z"), minute_of("2024-10-25T22:30:00Z")]


def calendar(zone, days, shifts, holidays=()):
    return {"zone": zone, "hours": {day: shifts for day in days}, "holidays": list(holidays)}


def policy(priority, calendar_name, response, resolution):
    return {"priority": priority, "calendar": calendar_name,
            "response_minutes": response, "resolution_minutes": resolution}


OLD = {
    "calendars": {
        "always": calendar("Europe/London", DAYS, ["00:00-24:00"]),
        "london": calendar("Europe/London", DAYS[:5], ["08:00-18:00"], ["2024-08-26"]),
    },
    "policies": [policy("P1", "always", 15, 240), policy("P2", "london", 60, 960),
                 policy("P3", "london", 480, 6000)],
    "statuses": [{"name": "open"}, {"name": "waiting", "pauses": KINDS},
                 {"name": "parked", "pauses": ["resolution"]}, {"name": "vendor"}],
}
NEW = {
    "calendars": {
        "nights": calendar("Australia/Sydney", DAYS, ["00:00-06:00", "22:00-24:00"]),
        "york": calendar("America/New_York", DAYS[:5], ["09:00-12:00", "13:00-17:00"],
                         ["2024-10-28"]),
    },
    "policies": [policy("Low", "york", 480, 4800), policy("High", "york", 60, 840),
                 policy("Urgent", "nights", 30, 180)],
    "statuses": [{"name": "open"},
                 {"name": "pending", "pauses": KINDS, "replaces": ["waiting", "vendor"]}],
}
CLOSEST = {"P1": "Urgent", "P2": "High", "P3": "Low"}


def working_minutes(hours):
    zone, minutes = ZoneInfo(hours["zone"]), []
    for minute in range(CUTOVERS[0] - 300 * DAY, CUTOVERS[0] + 65 * DAY):
        wall = datetime.fromtimestamp(minute * 60, zone)
        face = f"{wall.hour:02}:{wall.minute:02}"
        shifts = hours["hours"].get(DAYS[wall.weekday()], [])
        if any(s[:5] <= face < s[6:] for s in shifts) and str(wall.date()) not in hours["holidays"]:
            minutes.append(minute)
    return minutes


WORKING = {name: working_minutes(hours)
           for desk in (OLD, NEW) for name, hours in desk["calendars"].items()}


def find(items, field, value):
    return next(item for item in items if item.get(field) == value)


def make_ticket(number, cutover, step):
    """Makes a ticket whose times are all multiples of `step` seconds."""
    age = random.choice([300, 3 * DAY, 20 * DAY, 220 * DAY])
    if age > 20 * DAY:  # An old ticket is running, so its deadline is within the listed minutes.
        last = "open"
    else:
        last = random.choice(OLD["statuses"])["name"]
    times = sorted(cutover * 60 - random.randrange(0, age * 60, step)
                   for _ in range(random.randint(1, 8)))
    statuses = [random.choice(OLD["statuses"])["name"] for _ in times[1:]] + [last]
    ticket = {"id": f"T{number}", "priority": random.choice(list(CLOSEST)),
              "history": [{"at": text_of(t), "status": s} for t, s in zip(times, statuses)],
              "details": {"subject": f'"quoted", \\ and é {number}'}}
    if random.random() < 0.5:
        ticket["responded"] = text_of(random.randrange(times[0], cutover * 60 + 1, step))
    return ticket


def seconds_before(working, time):
    """Counts the working seconds before a time."""
    minute, seconds = divmod(time, 60)
    whole = bisect_left(working, minute)
    return whole * 60 + (seconds if working[whole] == minute else 0)


def end_of_second(working, count):
    """Returns the time by which that many working seconds have passed."""
    whole, seconds = divmod(count - 1, 60)
    return working[whole] * 60 + seconds + 1


def old_clock(ticket, kind, cutover):
    """Returns whether the clock is paused, the seconds it has left, and its deadline if it runs on."""
    old_policy = find(OLD["policies"], "priority", ticket["priority"])
    working, left = WORKING[old_policy["calendar"]], old_policy[f"{kind}_minutes"] * 60
    times = [second_of(change["at"]) for change in ticket["history"]] + [cutover * 60]
    counts = [seconds_before(working, time) for time in times]
    deadline = None
    for change, first, after in zip(ticket["history"], counts, counts[1:]):
        is_paused = kind in find(OLD["statuses"], "name", change["status"]).get("pauses", [])
        if not is_paused:
            if 0 < left <= after - first:
                deadline = end_of_second(working, first + left)
            left -= after - first
    return is_paused, left, deadline or end_of_second(working, counts[-1] + left)


def length(minutes):
    return f"{minutes // 60}h{minutes % 60:02}m"


def local(minute, calendar_name):
    zone = ZoneInfo(NEW["calendars"][calendar_name]["zone"])
    return datetime.fromtimestamp(minute * 60, zone).strftime("%a %Y-%m-%d %H:%M %Z")


def check_status(ticket, moved, note):
    old_status = ticket["history"][-1]["status"]
    assert moved["status"] == ("pending" if old_status == "waiting" else "open")
    if old_status == "parked":
        note("Pauses", 'status is "open", since nothing replaces "parked"')
    if old_status == "vendor":
        note("Pauses", 'status is "open", since "pending" would pause a running clock')


def check_clock(ticket, moved, kind, cutover, tolerance, note):
    """Checks one clock that was written, notes what the report owes, and returns its case."""
    clock = moved[kind]
    was_paused, seconds_left, exactly_due = old_clock(ticket, kind, cutover)
    if kind == "response" and "responded" in ticket:
        assert clock == {"state": "missed" if second_of(ticket["responded"]) > exactly_due else "met"}
        return clock["state"]

    old_left, promised = seconds_left // 60, exactly_due // 60
    is_out_of_time = old_left <= 0 if was_paused else promised <= cutover
    if is_out_of_time and seconds_left > 0:
        note("Promises", f"{kind} has under a minute left, and is NOW OVERDUE")

    new_policy = find(NEW["policies"], "priority", moved["priority"])
    working = WORKING[new_policy["calendar"]]
    left = new_policy[f"{kind}_minutes"] - clock["credit_minutes"]
    is_paused = kind in find(NEW["statuses"], "name", moved["status"]).get("pauses", [])
    assert clock["state"] == ("paused" if is_paused else "running")
    assert clock["minutes_left"] == left
    assert not is_out_of_time or (left <= 0 and moved["overdue"])
    if not is_paused:
        deadline = working[bisect_left(working, cutover) + left - 1] + 1
        assert minute_of(clock["deadline"]) == deadline

    if clock["credit_minutes"] < 0:
        note("Promises", f"{kind} has {length(-clock['credit_minutes'])} more than its "
                         "policy allows, so its credit is negative")

    hours = new_policy["calendar"]
    if was_paused:
        assert left == old_left
        if not is_paused:
            has = f"overrun by {length(-left)}" if left < 0 else f"{length(left)} left"
            note("Pauses",
                 f"{kind} is no longer paused: it has {has}, and is due {local(deadline, hours)}")
        return "paused" if is_paused else "resumed"

    assert not is_paused
    assert deadline == working[bisect_left(working, promised) - 1] + 1 <= exactly_due / 60
    if deadline != promised:
        warning = ", and is NOW OVERDUE" if left <= 0 and not is_out_of_time else ""
        if promised - deadline <= tolerance and not warning:
            return "counted"
        note("Promises", f"{kind} moves from {local(promised, hours)}, outside the new "
                         f"hours, to {local(deadline, hours)}{warning}")
    return "kept" if deadline == promised else "earlier"


def make_plan():
    """Gives lists to two priorities, and to some ids, of which a few match no ticket."""
    names = list(CLOSEST.values())
    return {"priorities": {"P1": ["High", "Urgent"], "P3": ["Low", "High"]},
            "tickets": {f"T{number}": random.sample(names, random.randint(1, 3))
                        for number in random.sample(range(5100), 1500)}}


def list_for(ticket, plan):
    return plan["tickets"].get(ticket["id"]) or plan["priorities"].get(ticket["priority"])


def made_overdue(ticket, new_policy, cutover):
    """Counts the clocks that have time left on the old desk, and would have none on the new."""
    working, count = WORKING[new_policy["calendar"]], 0
    for kind in ["resolution"] if "responded" in ticket else KINDS:
        was_paused, seconds_left, due = old_clock(ticket, kind, cutover)
        left = (seconds_left // 60 if was_paused
                else bisect_left(working, due // 60) - bisect_left(working, cutover))
        count += seconds_left > 0 >= left
    return count


def planned_priority(ticket, plan, cutover, note):
    """Returns the ticket's new priority, and notes what the report owes for it."""
    lost = {each["priority"]: made_overdue(ticket, each, cutover) for each in NEW["policies"]}
    choices = list_for(ticket, plan) or [CLOSEST[ticket["priority"]]]
    taken = min(choices, key=lost.get)
    if taken != choices[0]:
        note("Plan", f'priority is "{taken}", since "{choices[0]}" would make a clock overdue')

    allowed = find(OLD["policies"], "priority", ticket["priority"])["resolution_minutes"]
    best = min(NEW["policies"], key=lambda each: (lost[each["priority"]],
                                                  abs(each["resolution_minutes"] - allowed)))
    if lost[best["priority"]] < lost[taken]:
        note("Plan", f'"{best["priority"]}" would make fewer clocks overdue')
    return taken


def check_plan(plan, tickets, owed):
    """Returns the summary's line about the plan, and the rows for ids that match no ticket."""
    listed = sum(bool(list_for(ticket, plan)) for ticket in tickets)
    later = sum(message.startswith("priority is") for _, _, message in owed)
    advised = sum(message.endswith("fewer clocks overdue") for _, _, message in owed)
    missing = sorted(plan["tickets"].keys() - {ticket["id"] for ticket in tickets})
    assert min(later, advised, len(missing)) > 10
    return (f"Placed by the plan: {listed:,} tickets, {later} by a later choice.",
            [("Plan", name, "isn't among the tickets") for name in missing])


def move(cutover, options):
    """Returns the report and the written file."""
    run = subprocess.run([os.environ["PROGRAM"], "tickets", "--from", "old", "--to", "new", "--at",
                          text_of(cutover * 60), "--out", "moved", *options],
                         capture_output=True, text=True)
    assert run.returncode == 1, run.stderr
    with open("moved", "rb") as file:
        return run.stdout, file.read()


def check_move(cutover, step, plan=None, tolerance=0):
    """Moves 5,000 tickets, and returns how many the move made overdue."""
    tickets = [make_ticket(number, cutover, step) for number in range(5000)]
    for name, value in [("old", OLD), ("new", NEW), ("tickets", tickets), ("plan", plan)]:
        with open(name, "w") as file:
            json.dump(value, file)

    options = ["--plan", "plan"] if plan else []
    full_report, saved = move(cutover, options)
    report = full_report
    if tolerance:
        assert move(cutover, [*options, "--tolerance", "0"]) == (full_report, saved)
        report, saved_again = move(cutover, [*options, "--tolerance", str(tolerance)])
        assert saved_again == saved

    document = json.loads(saved)
    written = document["tickets"]
    assert minute_of(document["cutover"]) == cutover
    assert [moved["original"] for moved in written] == tickets
    cases, owed = Counter(), []
    for ticket, moved in zip(tickets, written):
        def note(section, message):
            owed.append((section, ticket["id"], message))

        priority = (planned_priority(ticket, plan, cutover, note) if plan
                    else CLOSEST[ticket["priority"]])
        assert (moved["id"], moved["priority"]) == (ticket["id"], priority)
        assert moved["overdue"] == any(moved[kind].get("minutes_left", 1) <= 0 for kind in KINDS)
        check_status(ticket, moved, note)
        cases.update(check_clock(ticket, moved, kind, cutover, tolerance, note) for kind in KINDS)

    print(dict(cases))
    counted = cases.pop("counted", 0)
    assert counted > 10 or not tolerance
    assert report.count("moves from") + counted == full_report.count("moves from")
    assert report.count("NOW OVERDUE") == full_report.count("NOW OVERDUE")
    assert len(cases) == 6 and min(cases.values()) > 100

    # The report has just the lines that are owed, each in its section, and the right totals.
    summary, _policies, *sections = (block.splitlines() for block in report.split("\n\n"))
    lines = [(heading, *re.split("  +", row.strip())) for heading, *rows in sections for row in rows]
    noted = len({name for _, name, message in owed if not message.endswith("fewer clocks overdue")})
    if plan:
        plan_line, missing = check_plan(plan, tickets, owed)
        assert summary.pop() == plan_line
        owed += missing
        in_order = [line for line in owed if line[0] == "Plan"]
        assert lines[-len(in_order):] == in_order

    assert sorted(lines) == sorted(owed), sorted(set(lines) ^ set(owed))[:4]
    open_clocks = [[old_clock(ticket, kind, cutover) for kind in KINDS
                    if kind == "resolution" or "responded" not in ticket] for ticket in tickets]
    were_overdue = sum(any(left <= 0 for _, left, _ in clocks) for clocks in open_clocks)
    are_overdue = sum(moved["overdue"] for moved in written)
    rounded = sum((left if is_paused else due) % 60 != 0
                  for clocks in open_clocks for is_paused, left, due in clocks)
    assert (rounded > 0) == (step < 60)
    assert summary == [f"Moved 5,000 tickets: {5000 - noted} exactly, {noted} with notes.",
                       f"Overdue: {were_overdue} before the move, {are_overdue} after.",
                       *([f"Rounded down to a whole minute: {rounded:,} clocks."] if rounded else []),
                       *([f"Moved earlier within the tolerance: {counted:,} deadlines."] if counted else [])
                       ], summary
    return are_overdue - were_overdue


random.seed(1)
assert check_move(CUTOVERS[0], step=60) == 0
assert check_move(CUTOVERS[1], step=60) > 100
assert check_move(CUTOVERS[0], step=1) > 0  # Some clocks have under a minute left.
assert check_move(CUTOVERS[1], step=1) > 100
assert check_move(CUTOVERS[1], step=1, plan=make_plan()) > 100
assert check_move(CUTOVERS[0], step=1, tolerance=60) > 0
assert check_move(CUTOVERS[1], step=1, plan=make_plan(), tolerance=1440) > 100
