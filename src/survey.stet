// What choosing a policy needs to know about the desks' calendars. It's slow to work out and the
// same for every ticket, so each answer is worked out when it's first needed, and then kept.
import ./calendar { Year }
import ./desk { Desk, Policy }
import ./minutes { Minute }

// Each Map is by calendars' names. An opening is the first working minute from the cutover on.
pub type Survey {
  pub readonly old_desk: read Desk,
  pub readonly new_desk: read Desk,
  pub readonly cutover: Minute,
  openings: Map<Text, Minute?> = Map(),
  old_years: Map<Text, Year> = Map(),
  new_years: Map<Text, Year> = Map(),
  gaps: Map<(Text, Text), Int> = Map(),
}
  claim every name, opening in @openings {
    @new_desk.calendars.get(name) is some(calendar) and calendar.is_next_working(opening, @cutover)
  }
  claim are_years_of(@old_years, @old_desk, @cutover)
  claim are_years_of(@new_years, @new_desk, @cutover)
  claim every (from, to), gap in @gaps { is_gap(gap, @old_desk, from, @new_desk, to, @cutover) }

spec fn are_years_of(years: Map<Text, Year>, desk: Desk, cutover: Int) -> Bool {
  every name, year in years {
    desk.calendars.get(name) is some(calendar) and year.is_of(calendar, cutover)
  }
}

spec fn is_gap(
  gap: Int,
  old_desk: Desk,
  from: Text,
  new_desk: Desk,
  to: Text,
  cutover: Int,
) -> Bool {
  old_desk.calendars.get(from) is some(old_calendar)
    and new_desk.calendars.get(to) is some(new_calendar)
    and gap == new_calendar.count_apart(old_calendar, cutover)
}

pub fn Survey.new(old_desk: Desk, new_desk: Desk, cutover: Minute) -> Survey {
  Survey { old_desk, new_desk, cutover }
}

// The desk that tickets move to, and when. The rules for choosing a policy speak of this and not of
// a Survey, so that they can't depend on what one has kept.
pub spec data Destination { desk: Desk, cutover: Int }

pub spec fn Survey.destination(self) -> Destination {
  Destination { desk: @new_desk, cutover: @cutover }
}

// Whether a new policy has a working minute from the cutover up to but not including `end`.
pub fn Survey.works_before(edit self, policy: Policy, end: Minute) -> Bool {
  claim @new_desk.calendars.get(policy.calendar) is some(calendar)
    and result == (calendar.minutes_between(@cutover, end) > 0)

  opening = @openings.get_or_insert_by(policy.calendar, () => {
    @new_desk.calendar_of(policy).next_working(@cutover)
  })

  opening is some(first) and first < end
}

// How many minutes only one of the two policies works, in the 365 days after the cutover.
pub fn Survey.minutes_apart(edit self, from: Policy, to: Policy) -> Int {
  claim is_gap(result, @old_desk, from.calendar, @new_desk, to.calendar, @cutover)

  pair = (from.calendar, to.calendar)
  if @gaps.get(pair) is some(gap) { return gap }
  old_year = @old_years.get_or_insert_by(
    from.calendar,
    () => @old_desk.calendar_of(from).year_from(@cutover),
  )
  new_year =
    @new_years.get_or_insert_by(to.calendar, () => @new_desk.calendar_of(to).year_from(@cutover))
  gap = new_year.minutes_apart(old_year)
  @gaps[pair] = gap
  gap
}
