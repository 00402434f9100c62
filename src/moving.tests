// Compares whole moves with a model that ticks the old desk's clocks a second at a time, and the
// new desk's a minute at a time.
import json
import time
import ./calendar { Calendar, Hours, Shift }
import ./desk { Policies }
import ./findings { Finding, findings }
import ./forecast { forecast_overdue }
import ./minutes { moment_of, timestamp_of }
import ./plan { read_plan }
import ./refusal { Refusal }
import ./samples { at, move_alone, ticket_json }
import ./ticket { read_tickets }

table Rota | opens: Int | closes: Int | works_weekends: Bool {
  office   | 9 * 60     | 17 * 60     | false
  early    | 0          | 9 * 60      | true
  evening  | 16 * 60    | 24 * 60     | false
  all_day  | 0          | 24 * 60     | true
}

const monday = at("2027-01-04 00:00")

fn Rota.is_open(self, minute: Int) -> Bool {
  is_weekend = (minute - monday).floor_div(1440).floor_mod(7) >= 5
  (@works_weekends or not is_weekend) and @opens <= minute.floor_mod(1440) < @closes
}

fn Rota.calendar(self) -> Calendar {
  day: List<Shift> = [Shift { opens: @opens, closes: @closes }]
  weekend = if @works_weekends { day } else { List<Shift>() }
  Calendar {
    zone: "UTC",
    hours: Hours { mon: day, tue: day, wed: day, thu: day, fri: day, sat: weekend, sun: weekend },
  }
}

// Lengths of time are near whole hours, so that they often meet each other and a shift's ends.
data Length { hours: Hour, minutes: Nudge }
type Hour = Int where 0 <= it <= 30
type Nudge = Int where -1 <= it <= 1

fn Length.total(self) -> Int { max(@hours * 60 + @minutes, 0) }

type Phase = open | waiting | vendor

data Setup {
  rota: Rota,
  response: Length?,
  resolution: Length,
  waiting_pauses: (Bool, Bool),
  vendor_pauses: (Bool, Bool),
}

fn Setup.target(self, kind: ClockKind) -> Int? {
  length = try if kind == :response { @response } else { some(@resolution) }
  max(length.total(), 1)
}

fn Setup.pauses(self, phase: Phase, kind: ClockKind) -> Bool {
  (response, resolution) = match phase {
    :open => (false, false)
    :waiting => @waiting_pauses
    :vendor => @vendor_pauses
  }

  if kind == :response { response } else { resolution }
}

fn Setup.desk(self) -> Desk {
  policy = Policy {
    priority: "P",
    calendar: "rota",
    response_minutes: @target(:response),
    resolution_minutes: max(@resolution.total(), 1),
  }

  statuses = Phase.all.map(phase => {
    Status { name: phase.name, pauses: ClockKind.all.filter(kind => @pauses(phase, kind)) }
  })

  Desk { calendars: Map.of_pairs([("rota", @rota.calendar())]), policies: [policy], statuses }
}

data Delay { length: Length, seconds: OddSeconds }
type OddSeconds = Int where 0 <= it < 60
type Steps = List<(Phase, Delay)> where 1 <= it.size <= 5

// Its times are in seconds, apart from the cutover, which is the first whole minute after its
// steps.
data Life { opened_after: Delay, steps: Steps, responded_after: Delay?, has_seconds: Bool }

fn Life.seconds_in(self, delay: Delay) -> Int {
  delay.length.total() * 60 + if @has_seconds { delay.seconds } else { 0 }
}

fn Life.opened(self) -> Int { (monday + 3 * 1440) * 60 + @seconds_in(@opened_after) }

// When the step at `index` begins.
fn Life.start_of(self, index: Int) -> Int {
  @opened() + @steps[..index].sum(((_, delay)) => @seconds_in(delay))
}

fn Life.cutover(self) -> Int { @start_of(@steps.size).ceil_div(60) }

fn Life.responded(self) -> Int? {
  @responded_after.map(delay => min(@opened() + @seconds_in(delay), @cutover() * 60))
}

fn Life.ticket(self, desk: Desk) -> Ticket {
  history =
    List.filled_by(@steps.size, index => "{written(@start_of(index))} {@steps[index].0.name}")
  responded = @responded().map(second => written(second))
  source = "[{ticket_json("A", "P", history.map(entry => entry[..]), responded)}]"
  read_tickets(source, desk, timestamp_of(@cutover()))[0]
}

fn written(second: Int) -> Text { "{Moment.from_seconds(second)}"[..19] }

// Ticks a clock on from `now` until its minutes are gone, or back to when they were.
fn tick_to_deadline(rota: Rota, now: Int, minutes_left: Int) -> Int {
  var time = now, left = minutes_left
  while left > 0 {
    if rota.is_open(time) { left -= 1 }
    time += 1
  }

  while left < 0 or not rota.is_open(time - 1) {
    time -= 1
    if rota.is_open(time) { left += 1 }
  }

  time
}

fn model_old_clock(life: Life, setup: Setup, kind: ClockKind) -> ExactClock {
  responded = if kind == :response { life.responded() } else { none }
  target = setup.target(kind) else return if responded is none { :absent } else { :finished(false) }
  var left = target * 60, now = life.opened(), ran_out: Int? = none, is_paused = false
  for index, (phase, _) in life.steps {
    is_paused = setup.pauses(phase, kind)
    is_last = index == life.steps.size - 1
    end = if is_last { life.cutover() * 60 } else { life.start_of(index + 1) }

    // After the cutover, a clock that's running ticks on until it runs out.
    while now < end or (is_last and not is_paused and left > 0) {
      if not is_paused and setup.rota.is_open(now / 60) { left -= 1 }
      now += 1
      if left == 0 and ran_out is none { ran_out = now }
    }
  }

  if responded is some(time) { return :finished(time > (ran_out else time)) }
  if is_paused { :paused(left) } else { :running(ran_out else panic("it ticked until it ran out")) }
}

test "by the old desk's seconds, a clock never gains time, and loses under a minute" (
  life: Life,
  from: Setup,
  to: Setup,
) {
  moved = move_alone(life.ticket(from.desk()), from.desk(), to.desk())
  for kind in ClockKind.all {
    MovedClock { rounded, carried, .. } = moved.clock(kind)
    match model_old_clock(life, from, kind) {
      :absent => expect rounded == :absent
      :finished(was_late) => expect rounded == :finished(was_late)
      :running(promised) => {
        expect rounded is :running(minute) and 0 <= promised - minute * 60 < 60
        if carried is :running(_, due) { expect due * 60 <= promised }
        if promised <= life.cutover() * 60 { expect moved.is_overdue() }
      }
      :paused(seconds_left) => {
        expect rounded is :paused(minutes_left) and 0 <= seconds_left - minutes_left * 60 < 60
        if seconds_left <= 0 { expect moved.is_overdue() }
      }
    }
  }
}

test "a move keeps the rules, by clocks that tick" (life: Life, from: Setup, to: Setup) {
  moved = move_alone(life.ticket(from.desk()), from.desk(), to.desk())
  phase = Phase.from_name(moved.status.name) else panic("each status is a phase")
  cutover = life.cutover()
  for kind in ClockKind.all {
    MovedClock { exact, rounded, carried } = moved.clock(kind)
    expect exact == model_old_clock(life, from, kind)
    if rounded.is_overdue(cutover) { expect moved.is_overdue() }
    match carried {
      :absent => expect rounded == :absent and to.target(kind) is none
      :untracked(:running(due)) => expect rounded == :running(due) and to.target(kind) is none
      :untracked(:paused(left)) => expect rounded == :paused(left) and to.target(kind) is none
      :finished(was_late) => expect rounded == :finished(was_late)
      :paused(allowance) => {
        expect to.pauses(phase, kind) and allowance.target == to.target(kind)
        expect rounded == :paused(allowance.target - allowance.credit)
          or (rounded == :absent and allowance.credit == 0)
      }
      :running(allowance, deadline) => {
        left = allowance.target - allowance.credit
        expect not to.pauses(phase, kind) and allowance.target == to.target(kind)
        expect deadline == tick_to_deadline(to.rota, cutover, left)
        if rounded is :running(promised) {
          expect deadline == tick_to_deadline(to.rota, promised, 0)
        } else {
          expect rounded == :paused(left) or (rounded == :absent and allowance.credit == 0)
        }
      }
    }
  }
}

test "a desk that gains a policy, wherever it's listed, takes its tickets as they were" (
  life: Life,
  setup: Setup,
  rota: Rota,
  extra_minutes: (Nudge, Nudge),
  is_listed_first: Bool,
) {
  old_desk = setup.desk()
  kept = old_desk.policies[0]
  rival = Policy {
    priority: "rival",
    calendar: "rival",
    response_minutes: kept.response_minutes.map(minutes => max(minutes + extra_minutes.0, 1)),
    resolution_minutes: max(kept.resolution_minutes + extra_minutes.1, 1),
  }

  policies: Policies = if is_listed_first { [rival, kept] } else { [kept, rival] }
  var new_desk = Desk { ..old_desk, policies }
  new_desk.calendars["rival"] = rota.calendar()
  moved = move_alone(life.ticket(old_desk), old_desk, new_desk)
  expect moved.policy == kept

  // All that can be lost is a clock's last seconds. They may be all that it had left, or all that
  // it had after opening time.
  var owed = List<Finding>()
  for kind in ClockKind.all {
    match model_old_clock(life, setup, kind) {
      :running(deadline) => {
        rounded = deadline / 60
        if deadline % 60 != 0 and not setup.rota.is_open(rounded - 1) {
          owed.push(:clock(kind, :due_earlier(rounded, tick_to_deadline(setup.rota, rounded, 0))))
        }

        if 0 < deadline - life.cutover() * 60 < 60 { owed.push(:clock(kind, :under_a_minute)) }
      }
      :paused(seconds_left) => if 0 < seconds_left < 60 { owed.push(:clock(kind, :under_a_minute)) }
      :absent | :finished(_) => {}
    }
  }

  expect findings(moved, new_desk) == owed
}

// Counts the clocks that weren't overdue on the old desk, and are on the new one.
fn MovedTicket.newly_overdue(self) -> Int {
  [@response, @resolution].count(clock => {
    clock.is_overdue(@ticket.cutover()) and not clock.exact.is_overdue(@ticket.cutover())
  })
}

test "the clocks that a move makes overdue can be counted without making it" (
  life: Life,
  from: Setup,
  to: Setup,
) {
  moved = move_alone(life.ticket(from.desk()), from.desk(), to.desk())
  clocks = Clocks { response: moved.response.exact, resolution: moved.resolution.exact }
  (old_desk, new_desk) = (from.desk(), to.desk())
  var survey = Survey(old_desk, new_desk, life.cutover())
  expect forecast_overdue(clocks, moved.policy, edit survey) == moved.newly_overdue()
}

// A new policy, and its rank on the ticket's list if it's there.
data Offer { setup: Setup, rank: Hour? }
type Offers = List<Offer> where 1 <= it.size <= 4

// The desk has a policy for each offer, which is named by its index, and the first one's statuses.
fn desk_of(offers: Offers) -> Desk {
  Desk {
    calendars: Map.of(Rota.all, rota => (rota.name, rota.calendar())),
    policies: List.filled_by(offers.size, index => {
      setup = offers[index].setup
      Policy { ..setup.desk().policies[0], priority: "{index}", calendar: setup.rota.name }
    }),
    statuses: offers[0].setup.desk().statuses,
  }
}

// Tries the move to each usable policy, as if the desk had no other.
fn trial_moves(life: Life, from: Setup, new_desk: Desk) -> List<MovedTicket> {
  is_owed = model_old_clock(life, from, :response) is :running(_) | :paused(_)
  must_time = is_owed and new_desk.policies.any(policy => policy.response_minutes is not none)
  new_desk.policies
    .filter(policy => not must_time or policy.response_minutes is not none)
    .map(policy => {
      move_alone(life.ticket(from.desk()), from.desk(), Desk { ..new_desk, policies: [policy] })
    })
}

test "a ticket with a list gets the first of the trial moves that make fewest clocks overdue" (
  life: Life,
  from: Setup,
  offers: Offers,
) {
  (ticket, new_desk) = (life.ticket(from.desk()), desk_of(offers))
  listed = List.filled_by(offers.size, index => index).filter(at => offers[at].rank is not none)
  list = listed.sorted_by(index => offers[index].rank else 0).map(index => "{index}")
  source = json.encode(Map.of_pairs([("tickets", Map.of_pairs([("A", list)]))]))

  trials = trial_moves(life, from, new_desk)
  var best: MovedTicket? = none
  for name in list {
    trial = trials.first_where(each => each.policy.priority == name) else continue
    if best is some(earlier) and earlier.newly_overdue() <= trial.newly_overdue() { continue }
    best = trial
  }

  expected = best else {
    expect read_plan(source, from.desk(), new_desk, [ticket]) fails Refusal { .. }
    return
  }

  plan = read_plan(source, from.desk(), new_desk, [ticket])
  advice = model_advice(expected, trials, from, new_desk)
  expect move_alone(ticket, from.desk(), new_desk, plan)
    == MovedTicket { ..expected, first_choice: :listed(list[0]), advice }
}

// This is where the ticket would go with no plan, if only the best trials' policies were offered.
fn model_advice(moved: MovedTicket, trials: [MovedTicket], from: Setup, new_desk: Desk) -> Policy? {
  for count in 0..moved.newly_overdue() {
    policies = trials.filter(trial => trial.newly_overdue() == count).map(trial => trial.policy)
    if policies.is_empty() { continue }
    return move_alone(moved.ticket, from.desk(), Desk { ..new_desk, policies }).policy
  }

  none
}

test "a ticket with no list moves as it would with no plan, and only gains advice" (
  life: Life,
  from: Setup,
  offers: Offers,
) {
  (ticket, new_desk) = (life.ticket(from.desk()), desk_of(offers))
  plain = move_alone(ticket, from.desk(), new_desk)
  expect plain.advice is none

  advice = model_advice(plain, trial_moves(life, from, new_desk), from, new_desk)
  expect move_alone(ticket, from.desk(), new_desk, Plan {}) == MovedTicket { ..plain, advice }
}

// Ways to write a calendar that leave its working minutes near the cutover as they are.
type Rewrite = split_shifts | repeat_shifts | rename_zone | add_past_holiday | add_far_holiday

fn Rewrite.of_shifts(self, shifts: [Shift]) -> List<Shift> {
  shifts.flat_map(shift => {
    noon = (shift.opens + shift.closes) / 2
    (early, late) = (Shift { ..shift, closes: noon }, Shift { ..shift, opens: noon })
    pieces: List<Shift> = if self == :split_shifts { [late, early] } else { [early, shift] }
    pieces
  })
}

fn Rewrite.of(self, calendar: Calendar) -> Calendar {
  match self {
    :split_shifts | :repeat_shifts => {
      Hours { mon, fri, .. } = calendar.hours
      hours = Hours { ..calendar.hours, mon: @of_shifts(mon), fri: @of_shifts(fri) }
      Calendar { ..calendar, hours }
    }
    :rename_zone => Calendar { ..calendar, zone: "Etc/GMT" }
    :add_past_holiday => Calendar {
      ..calendar,
      holidays: [time.date(moment_of(at("2026-12-25 12:00")))],
    }
    :add_far_holiday => Calendar {
      ..calendar,
      holidays: [time.date(moment_of(at("2028-03-01 12:00")))],
    }
  }
}

// A new policy with a calendar of its own. Its targets often tie with the others'.
data Rival { rota: Rota, is_slower: Bool, times_responses: Bool, rewrite: Rewrite? }
type Rivals = List<Rival> where 2 <= it.size <= 5

// The rival at `namesake`, if there is one, has the old policy's priority.
fn desk_of_rivals(rivals: Rivals, namesake: Int, from: Setup) -> Desk {
  var desk = from.desk(), policies = List<Policy>()
  for index, rival in rivals {
    calendar = rival.rota.calendar()
    desk.calendars["{index}"] = rival.rewrite?.of(calendar) else calendar
    policies.push(Policy {
      priority: if index == namesake { "P" } else { "{index}" },
      calendar: "{index}",
      response_minutes: if rival.times_responses { 60 } else { none },
      resolution_minutes: if rival.is_slower { 600 } else { 480 },
    })
  }

  Desk { ..desk, policies }
}

test "rewriting new calendars changes no ticket's priority and no advice" (
  life: Life,
  from: Setup,
  rivals: Rivals,
  namesake: Hour,
) {
  ticket = life.ticket(from.desk())
  plain = rivals.map(rival => Rival { ..rival, rewrite: none })
  before = move_alone(ticket, from.desk(), desk_of_rivals(plain, namesake % 6, from), Plan {})
  after = move_alone(ticket, from.desk(), desk_of_rivals(rivals, namesake % 6, from), Plan {})
  expect (after.policy, after.advice) == (before.policy, before.advice)
}
