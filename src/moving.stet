// Moves one ticket: reads its old clocks, places it on the new desk and carries the clocks over.
import ./advice { is_right_advice }
import ./closeness { is_closest }
import ./desk { ClockKind, Desk, Policy, Status, is_usable }
import ./forecast { newly_overdue_under, would_become_overdue }
import ./minutes { Minute }
import ./new_clock { NewClock, Terms, carry }
import ./old_clock { Clocks, ExactClock, RoundedClock, read_clocks, used_by }
import ./placement { FirstChoice, Placement, is_best_listed, place_ticket }
import ./plan { Plan }
import ./status_choice { choose_status, counterpart }
import ./survey { Destination, Survey }
import ./ticket { Ticket }

// A clock as the old desk has it, then rounded to whole minutes, and then carried to the new desk.
pub data MovedClock { exact: ExactClock, rounded: RoundedClock, carried: NewClock }

pub data MovedTicket {
  ticket: Ticket,
  policy: Policy,
  first_choice: FirstChoice,
  advice: Policy?,  // With a plan, a usable policy that would make fewer clocks overdue.
  status: Status,
  response: MovedClock,
  resolution: MovedClock,
}

pub fn MovedTicket.clock(self, kind: ClockKind) -> MovedClock {
  match kind {
    :response => @response
    :resolution => @resolution
  }
}

// Returns the first entry on the ticket's list, if it has a list and got a later one.
pub fn MovedTicket.missed_entry(self) -> Text? {
  if @first_choice is :listed(first) and first != @policy.priority { first } else { none }
}

// A clock that the new desk can't track still makes its ticket overdue.
pub fn MovedClock.is_overdue(self, cutover: Minute) -> Bool {
  match @carried {
    :absent | :finished(_) => false
    :untracked(:running(deadline)) => deadline <= cutover
    :untracked(:paused(minutes_left)) => minutes_left <= 0
    :running(allowance, _) | :paused(allowance) => allowance.minutes_left() <= 0
  }
}

pub fn MovedTicket.was_overdue(self) -> Bool {
  claim result == any kind in ClockKind.all { @clock(kind).exact.is_overdue(@ticket.cutover()) }

  @response.exact.is_overdue(@ticket.cutover()) or @resolution.exact.is_overdue(@ticket.cutover())
}

pub fn MovedTicket.is_overdue(self) -> Bool {
  claim result == any kind in ClockKind.all { @clock(kind).is_overdue(@ticket.cutover()) }

  @response.is_overdue(@ticket.cutover()) or @resolution.is_overdue(@ticket.cutover())
}

// The ticket is unchanged, and has one of the new desk's policies and statuses. Each clock is read
// by the old desk's rules, rounded, and carried to that policy, that status and that policy's
// calendar. It's only untracked if no new policy has such a clock.
pub spec fn MovedTicket.is_move_of(self, ticket: Ticket, old_desk: Desk, new_desk: Desk) -> Bool {
  @ticket == ticket
    and new_desk.policies.has(@policy)
    and new_desk.statuses.has(@status)
    and old_desk.calendars.get(ticket.policy.calendar) is some(old_calendar)
    and new_desk.calendars.get(@policy.calendar) is some(new_calendar)
    and (if @first_choice is :closest(first) {
      is_closest(first, new_desk.policies, ticket.policy, old_calendar, @destination(new_desk))
    })
    and every kind: ClockKind {
      clock = @clock(kind)
      new_terms = Terms { target: @policy.target(kind), is_paused: @status.pauses.has(kind) }
      clock.exact.is_read_from(ticket, kind, old_calendar)
        and clock.rounded.is_rounded_from(clock.exact)
        and clock.carried.is_carried_from(clock.rounded, new_calendar)
        and clock.carried.fits(new_terms, new_calendar, ticket.cutover())
        and if clock.carried is :untracked(_) {
          every policy in new_desk.policies { policy.target(kind) is none }
        }
    }
}

pub spec fn MovedTicket.old_clocks(self) -> Clocks {
  Clocks { response: @response.exact, resolution: @resolution.exact }
}

pub spec fn MovedTicket.destination(self, new_desk: Desk) -> Destination {
  Destination { desk: new_desk, cutover: @ticket.cutover() }
}

// The ticket is placed by its list if it has one, and has advice only if there's a plan.
pub spec fn MovedTicket.follows(self, plan: Plan?, new_desk: Desk) -> Bool {
  given = plan else return @first_choice is :closest(_) and @advice is none
  (clocks, to) = (@old_clocks(), @destination(new_desk))
  is_right_advice(@advice, @policy, clocks, to) and match given.list_for(@ticket) {
    some(list) => @first_choice == :listed(list[0]) and is_best_listed(@policy, list, clocks, to)
    none => @first_choice is :closest(_)
  }
}

// Counts the clocks that weren't overdue on the old desk, and are on the new one.
pub spec fn MovedTicket.clocks_lost(self) -> Int {
  cutover = @ticket.cutover()
  Int(@response.is_overdue(cutover) and not @response.exact.is_overdue(cutover))
    + Int(@resolution.is_overdue(cutover) and not @resolution.exact.is_overdue(cutover))
}

// The count that policies are chosen by is just what a move to each would come to.
pub proof fn count_comes_true(moved: MovedTicket, old_desk: Desk, new_desk: Desk) {
  require moved.is_move_of(moved.ticket, old_desk, new_desk)
  claim moved.clocks_lost()
    == newly_overdue_under(moved.old_clocks(), moved.policy, moved.destination(new_desk))

  forecast_comes_true(moved, old_desk, new_desk, :response)
  forecast_comes_true(moved, old_desk, new_desk, :resolution)
}

proof fn forecast_comes_true(moved: MovedTicket, old_desk: Desk, new_desk: Desk, kind: ClockKind) {
  require moved.is_move_of(moved.ticket, old_desk, new_desk)

  spec clock = moved.clock(kind)
  spec cutover = moved.ticket.cutover()
  claim (clock.is_overdue(cutover) and not clock.exact.is_overdue(cutover))
    == would_become_overdue(clock.exact, kind, moved.policy, moved.destination(new_desk))

  calendar = new_desk.calendars[moved.policy.calendar]
  if clock.rounded is :running(promised) and clock.carried is :running(_, due) {
    // Moving a deadline back skips no working minute, so the same minutes come before both.
    prove calendar.minutes_between(due, promised) == 0
  }
}

// A list is judged here by what happens to the clocks, with no word of how policies are chosen. No
// other move of the ticket to a usable policy on its list makes fewer clocks overdue, and one
// that's listed earlier makes more.
pub proof fn no_listed_move_does_better(
  moved: MovedTicket,
  other: MovedTicket,
  plan: Plan,
  old_desk: Desk,
  new_desk: Desk,
) {
  require moved.is_move_of(moved.ticket, old_desk, new_desk) and moved.follows(plan, new_desk)
  require other.is_move_of(moved.ticket, old_desk, new_desk)
  require is_usable(other.policy, new_desk, moved.ticket.is_owed_response())
  claim if plan.list_for(moved.ticket) is some(list) {
    list.find(moved.policy.priority) is some(place)
      and if list.find(other.policy.priority) is some(other_place) {
        moved.clocks_lost() < other.clocks_lost()
          or (moved.clocks_lost() == other.clocks_lost() and place <= other_place)
      }
  }

  count_comes_true(moved, old_desk, new_desk)
  count_comes_true(other, old_desk, new_desk)
  prove moved.old_clocks() == other.old_clocks()
}

// No running deadline moves later. This says so from the requester's side, with no word of the
// deadlines that the program works out. At any second when the old desk would have found a running
// clock out of time, so does the new one, counting whole minutes on from its credit.
pub proof fn no_promise_is_put_off(
  moved: MovedTicket,
  old_desk: Desk,
  new_desk: Desk,
  kind: ClockKind,
  time: Int,
) {
  require moved.is_move_of(moved.ticket, old_desk, new_desk)
  require not moved.ticket.status().pauses.has(kind)
  require kind == :resolution or moved.ticket.responded is none
  claim if moved.ticket.policy.target(kind) is some(old_target)
      and moved.policy.target(kind) is some(new_target)
      and used_by(moved.ticket, kind, old_desk.calendars[moved.ticket.policy.calendar], time)
        >= old_target * 60 {
    moved.clock(kind).carried is :running(allowance, _)
      and not moved.status.pauses.has(kind)
      and allowance.credit + new_desk.calendars[moved.policy.calendar].minutes_between(
        moved.ticket.cutover(),
        time.floor_div(60),
      ) >= new_target
  }
}

pub fn move_ticket(ticket: Ticket, edit survey: Survey, plan: Plan?) -> MovedTicket {
  proved require ticket.cutover() == survey.cutover

  spec old_desk = (old survey).old_desk
  spec new_desk = (old survey).new_desk
  spec has_no_list = plan?.list_for(ticket) is none
  claim if succeeds { result.is_move_of(ticket, old_desk, new_desk) }
  claim if succeeds { result.follows(plan, new_desk) }

  // A response is owed just if its old clock is running or paused, and then it stays timed if any
  // new policy can time it.
  claim if succeeds {
    ticket.is_owed_response() == (result.response.exact is :running(_) | :paused(_))
  }

  claim if succeeds
      and ticket.is_owed_response()
      and new_desk.policies.any(policy => policy.response_minutes is not none) {
    result.response.carried is :running(_, _) | :paused(_)
  }

  // It's only refused for a deadline that's out of range.
  claim if fails { read_clocks failed _ or carry failed _ }

  // No running deadline moves later, and the new status doesn't stop its clock.
  claim if succeeds {
    every kind: ClockKind {
      if result.clock(kind).exact is :running(promised) {
        match result.clock(kind).carried {
          :running(_, deadline) => deadline * 60 <= promised and not result.status.pauses.has(kind)
          :untracked(_) => every policy in new_desk.policies { policy.target(kind) is none }
          else => false
        }
      }
    }
  }

  // Once it's rounded, a deadline inside the new working hours doesn't move.
  claim if succeeds {
    every kind: ClockKind {
      if result.clock(kind).rounded is :running(promised)
          and result.clock(kind).carried is :running(_, deadline) {
        (deadline == promised)
          == new_desk.calendars[result.policy.calendar].is_working(promised - 1)
      }
    }
  }

  // A paused clock keeps exactly its whole minutes: it gains no time, and loses under a minute.
  claim if succeeds {
    every kind: ClockKind {
      if result.clock(kind).exact is :paused(seconds_left) {
        match result.clock(kind).carried {
          :paused(allowance) | :running(allowance, _) => result.policy.target(kind)
              == some(allowance.target)
            and 0 <= seconds_left - (allowance.target - allowance.credit) * 60 < 60
          :untracked(_) => every policy in new_desk.policies { policy.target(kind) is none }
          else => false
        }
      }
    }
  }

  // An overdue ticket stays overdue: its credit uses up the whole of the new target.
  claim if succeeds {
    every kind: ClockKind {
      if result.clock(kind).exact.is_overdue(ticket.cutover()) {
        result.is_overdue() and match result.clock(kind).carried {
          :paused(allowance) | :running(allowance, _) =>
            result.policy.target(kind) is some(target) and allowance.credit >= target
          else => result.clock(kind).carried is :untracked(_)
        }
      }
    }
  }

  // A status only loses its counterpart if that would pause a clock that's running.
  claim if succeeds
      and counterpart(ticket.status(), new_desk.statuses) is some(wanted)
      and wanted != result.status {
    any kind: ClockKind {
      wanted.pauses.has(kind)
        and result.clock(kind).rounded is :running(_)
        and result.clock(kind).carried is :running(_, _)
    }
  }

  // With no list, no policy has a nearer resolution target, unless it would lose a response that's
  // owed.
  claim if succeeds and has_no_list {
    spec allowed = ticket.policy.resolution_minutes
    every other in new_desk.policies {
      (allowed - result.policy.resolution_minutes).abs()
          <= (allowed - other.resolution_minutes).abs()
        or (result.response.rounded is :running(_) | :paused(_)
          and other.response_minutes is none
          and result.policy.response_minutes is not none)
    }
  }

  // With no list, a ticket never loses its targets or its working minutes in the 365 days after the
  // cutover, if a new policy has both.
  claim if succeeds and has_no_list {
    spec hours = old_desk.calendars[ticket.policy.calendar]
    every other in new_desk.policies {
      if new_desk.promises_the_same(other, ticket.policy, hours, ticket.cutover()) {
        new_desk.promises_the_same(result.policy, ticket.policy, hours, ticket.cutover())
      }
    }
  }

  // The closest policy is only passed over to keep a clock for a response that's owed.
  claim if succeeds and result.first_choice is :closest(closest) and closest != result.policy {
    result.response.rounded is :running(_) | :paused(_)
      and closest.response_minutes is none
      and result.policy.response_minutes is not none
  }

  cutover = ticket.cutover()
  clocks = read_clocks(ticket, survey.old_desk.calendar_of(ticket.policy))
  Placement { policy, first_choice, advice } = place_ticket(ticket, clocks, plan, edit survey)

  (response, resolution) = (clocks.response.rounded(), clocks.resolution.rounded())
  var must_run = List<ClockKind>()
  if response is :running(_) and policy.response_minutes is not none { must_run.push(:response) }
  if resolution is :running(_) { must_run.push(:resolution) }
  status = choose_status(ticket.status(), survey.new_desk.statuses, must_run)

  calendar = survey.new_desk.calendar_of(policy)
  new_response = carry(response, terms(:response, policy, status), calendar, cutover)
  new_resolution = carry(resolution, terms(:resolution, policy, status), calendar, cutover)
  MovedTicket {
    ticket,
    policy,
    first_choice,
    advice,
    status,
    response: MovedClock { exact: clocks.response, rounded: response, carried: new_response },
    resolution: MovedClock {
      exact: clocks.resolution,
      rounded: resolution,
      carried: new_resolution,
    },
  }
}

fn terms(kind: ClockKind, policy: Policy, status: Status) -> Terms {
  Terms { target: policy.target(kind), is_paused: status.pauses.has(kind) }
}
