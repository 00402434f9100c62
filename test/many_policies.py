#!/usr/bin/env python3
"""Moves 5,000 tickets between desks that have many policies. Each move has to be right, and quick."""
import json
import os
import random
import re
import resource
import subprocess
from datetime import date, timedelta

DAYS = ["mon", "tue", "wed", "thu", "fri", "sat", "sun"]
FRIDAY = date(2027, 1, 8)  # The cutover is at 18:00 UTC that day.
TICKETS = 5000

# This is processor time, so that a busy machine fails no test. A move needs under a second.
SECONDS_ALLOWED = 5


def calendar(days=5, opens=9, closes=17, holidays=(), zone="Europe/London"):
    """Its holidays are counted in days from the cutover."""
    return {"zone": zone, "hours": {day: [f"{opens:02}:00-{closes:02}:00"] for day in DAYS[:days]},
            "holidays": [str(FRIDAY + timedelta(day)) for day in holidays]}


def policy(priority, calendar_name, response=60, resolution=480):
    return {"priority": priority, "calendar": calendar_name,
            "response_minutes": response, "resolution_minutes": resolution}


def desk(calendars, policies):
    return {"calendars": calendars, "policies": policies, "statuses": [{"name": "open"}]}


def spread_over(old, *openings):
    """Makes unanswered tickets, spread evenly over the desk's policies. Each was opened on the day
    of the cutover, at one of these times."""
    names = [each["priority"] for each in old["policies"]]
    return [{"id": f"T{number}", "priority": names[number % len(names)],
             "history": [{"at": f"{FRIDAY}T{random.choice(openings)}:00Z", "status": "open"}]}
            for number in range(TICKETS)]


def limit_time():
    resource.setrlimit(resource.RLIMIT_CPU, (SECONDS_ALLOWED, SECONDS_ALLOWED))


def move(label, old, new, tickets, plan=None):
    """Returns each ticket's new priority, and the priority that it's advised, if any."""
    for name, value in [("old", old), ("new", new), ("tickets", tickets), ("plan", plan)]:
        with open(name, "w") as file:
            json.dump(value, file)

    start = os.times().children_user
    run = subprocess.run([os.environ["PROGRAM"], "tickets", "--from", "old", "--to", "new",
                          "--at", f"{FRIDAY}T18:00:00Z", "--out", "moved",
                          *([] if plan is None else ["--plan", "plan"])],
                         capture_output=True, text=True, preexec_fn=limit_time)
    print(f"{label}: {os.times().children_user - start:.1f} s")
    assert run.returncode in (0, 1), run.stderr or "it ran out of time"
    advice = dict(re.findall(r'(\w+) +"(\w+)" would make fewer clocks overdue', run.stdout))
    with open("moved") as file:
        return [(moved["priority"], advice.get(moved["id"])) for moved in json.load(file)["tickets"]]


def check_same_desk(label, both):
    tickets = spread_over(both, "16:00")
    assert move(label, both, both, tickets) == [(ticket["priority"], None) for ticket in tickets]


def check_cover_is_advised():
    calendars = {"office": calendar(), "always": calendar(7, 0, 24)}
    old = desk(calendars, [policy(f"C{n}", "always", 60, 480 + n) for n in range(200)])
    new = desk(calendars, [*(policy(f"C{n}", "office", 60, 480 + n) for n in range(200)),
                           policy("Cover", "always", 30, 240)])
    tickets = spread_over(old, "17:30")
    assert (move("advice among 201 policies", old, new, tickets, plan={})
            == [(ticket["priority"], "Cover") for ticket in tickets])


def working_hours(hours, start=18):
    """Returns a bit for each hour that a calendar in UTC works, in the 365 days from that hour on
    the day of the cutover."""
    bits = 0
    for day in range(366):
        today = FRIDAY + timedelta(day)
        if str(today) not in hours["holidays"]:
            for shift in hours["hours"].get(DAYS[today.weekday()], []):
                bits |= ((1 << int(shift[6:8])) - (1 << int(shift[:2]))) << day * 24
    return (bits >> start) % (1 << 365 * 24)


def draw_desk(calendar_count, target_count, closing_hours):
    """Draws 200 policies, which share that many calendars and resolution targets."""
    calendars = {f"c{n}": calendar(random.choice([5, 6, 7]), random.randint(0, 11),
                                   random.choice(closing_hours),
                                   random.sample(range(-50, 400), 8), "UTC")
                 for n in range(calendar_count)}
    return desk(calendars, [policy(f"C{n}", random.choice(list(calendars)), 60,
                                   480 + random.randrange(target_count))
                            for n in random.sample(range(200), 200)])


def rankings(old, new):
    """Returns the new policies for each old priority, closest first."""
    old_hours, new_hours = ({name: working_hours(hours) for name, hours in each["calendars"].items()}
                            for each in (old, new))

    def remoteness(was, offer):
        return (abs(offer["resolution_minutes"] - was["resolution_minutes"]),
                offer["resolution_minutes"],
                bin(old_hours[was["calendar"]] ^ new_hours[offer["calendar"]]).count("1"),
                offer["priority"] != was["priority"])

    return {was["priority"]: sorted(new["policies"], key=lambda offer: remoteness(was, offer))
            for was in old["policies"]}


def end_of_minute(hours, count):
    """Returns when working minute number `count` ends, in minutes from the first of these hours."""
    for _ in range((count - 1) // 60):
        hours &= hours - 1
    return ((hours & -hours).bit_length() - 1) * 60 + (count - 1) % 60 + 1


def draw_plan(old, new, tickets):
    """Gives half of the priorities a list of every new one, and some tickets a short list."""
    names = [offer["priority"] for offer in new["policies"]]
    return {"priorities": {was["priority"]: random.sample(names, len(names))
                           for was in old["policies"][::2]},
            "tickets": {ticket["id"]: random.sample(names, 3)
                        for ticket in random.sample(tickets, len(tickets) // 5)}}


def planned(old, new, tickets, plan, ranked):
    """Yields each ticket's priority and advice. The tickets were opened between 17:00 and 18:00."""
    old_hours = {name: working_hours(hours, start=17) for name, hours in old["calendars"].items()}
    first_ends = {name: end_of_minute(working_hours(hours), 1)
                  for name, hours in new["calendars"].items()}
    for ticket in tickets:
        was = next(each for each in old["policies"] if each["priority"] == ticket["priority"])
        hours = old_hours[was["calendar"]]
        before_opening = int(ticket["history"][0]["at"][14:16]) * (hours & 1)
        deadlines = [end_of_minute(hours, before_opening + was[target]) - 60
                     for target in ["response_minutes", "resolution_minutes"]]
        lost_by = {name: sum(0 < due < end for due in deadlines) for name, end in first_ends.items()}
        lost = {offer["priority"]: lost_by[offer["calendar"]] for offer in ranked[was["priority"]]}
        choices = plan["tickets"].get(ticket["id"]) or plan["priorities"].get(was["priority"])
        taken, best = min(choices or list(lost)[:1], key=lost.get), min(lost, key=lost.get)
        yield taken, best if lost[best] < lost[taken] else None


def check_drawn_desks(calendar_count, target_count):
    """Returns how many tickets had advice."""
    label = f"{calendar_count} calendars and {target_count} targets"
    # The new desk has mostly closed by the cutover, and the old one mostly hasn't.
    old = draw_desk(calendar_count, target_count, closing_hours=range(18, 25))
    new = draw_desk(calendar_count, target_count, closing_hours=range(12, 20))
    ranked = rankings(old, new)
    tickets = spread_over(old, *(f"17:{minute:02}" for minute in range(60)))
    closest = [(ranked[ticket["priority"]][0]["priority"], None) for ticket in tickets]
    assert move(label, old, new, tickets) == closest

    plan = draw_plan(old, new, tickets)
    placed = move(f"{label}, with a plan", old, new, tickets, plan)
    assert placed == list(planned(old, new, tickets, plan, ranked))
    return sum(advice is not None for _, advice in placed)


check_same_desk("200 tied policies",
                desk({"office": calendar()}, [policy(f"C{n}", "office") for n in range(200)]))
check_same_desk("40 tied policies with their own holidays",
                desk({f"c{n}": calendar(holidays=[10 + 7 * n, 11 + 7 * n]) for n in range(40)},
                     [policy(f"C{n}", f"c{n}") for n in range(40)]))
check_cover_is_advised()

random.seed(1)
advised = sum(check_drawn_desks(calendar_count, target_count)
              for calendar_count in [3, 200] for target_count in [1, 10, 200])
assert advised > TICKETS // 5, advised
