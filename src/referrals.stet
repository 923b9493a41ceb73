// One agency's part in a case: its clock, and in the end its decision.
import server/store
import ./calendar { Calendar, Day, Today, agree_through, counts_add_up, counts_agree }
import ./refusals { Refusal }
import ./terms { Limit, Terms, Verdict }
import ./words { Prose }

// The agency has `days_left` counted days after `since`. The deadline isn't stored, because a
// holiday that's announced later moves it.
pub data Countdown { since: Day, days_left: Limit }

pub data Decision {
  verdict: Verdict,
  on: Day,
  officer: Text? = none,  // none if it's deemed
  reason: Prose? = none,
}

pub type Standing = running(Countdown) | decided(Decision)

pub type Referral {
  pub readonly terms: Terms,  // as they were on the day of the referral
  pub readonly referred_on: Day,
  pub readonly standing: Standing,
  officer: Text? = none,
}
  // A decision is final.
  claim every method {
    if (old @standing) is :decided(_) { @standing == old @standing }
  }

pub Referral is store.Row

pub fn Referral.new(terms: Terms, today: Day) -> Referral {
  claim result.standing == :running(Countdown { since: today, days_left: terms.limit_days })

  countdown = Countdown { since: today, days_left: terms.limit_days }
  Referral { terms, referred_on: today, standing: :running(countdown) }
}

// Returns the last day on which the agency may act, or none unless its clock is running.
pub fn Referral.deadline(self, calendar: Calendar) -> Day? {
  :running(countdown) = @standing else return none
  calendar.nth_day_after(@terms.counting, countdown.since, countdown.days_left)
}

pub fn Referral.decision(self) -> Decision? {
  if @standing is :decided(decision) { decision } else { none }
}

// Whether the clock is running, and all of the days that it had left have ended.
pub spec fn Referral.is_out_of_time(self, today: Today) -> Bool {
  @standing is :running(countdown)
    and today.calendar.counted(@terms.counting, countdown.since, today.day - 1)
      >= countdown.days_left
}

// Whether this is the day on which the running clock's count reaches its limit.
spec fn Referral.runs_out_on(self, calendar: Calendar, day: Int) -> Bool {
  :running(Countdown { since, days_left }) = @standing else return false
  calendar.counted(@terms.counting, since, day - 1) < days_left
    and calendar.counted(@terms.counting, since, day) == days_left
}

// Returns the decision that has taken effect by default, if the running clock has run out.
fn Referral.deemed_decision(self, today: Today) -> Decision? {
  claim (result is not none) == @is_out_of_time(today)
  claim if result is some(decision) {
    decision.verdict == @terms.by_default
      and decision.officer is none
      and decision.on < today.day
      and @runs_out_on(today.calendar, decision.on)
  }

  :running(Countdown { since, .. }) = @standing else return none
  last_day = try @deadline(today.calendar)
  if today.day <= since { return none }
  if today.day <= last_day {
    proof counts_add_up(today.calendar, @terms.counting, since, today.day - 1, last_day - 1)
    return none
  }

  proof counts_add_up(today.calendar, @terms.counting, since, last_day, today.day - 1)
  Decision { verdict: @terms.by_default, on: last_day }
}

// Once time has run out, anyone who looks later finds that it has, and on the same day, whatever
// holidays have been set in between.
pub proof fn looking_later_changes_nothing(
  referral: Referral,
  first: Today,
  later: Today,
  day: Day,
  other: Day,
) {
  require first.day <= later.day and agree_through(first.calendar, later.calendar, first.day)
  require day < first.day and referral.runs_out_on(first.calendar, day)

  claim referral.is_out_of_time(later)
  claim referral.runs_out_on(later.calendar, other) == (other == day)

  :running(Countdown { since, .. }) = referral.standing else return
  counting = referral.terms.counting
  counts_agree(first.calendar, later.calendar, counting, since, day)
  counts_agree(first.calendar, later.calendar, counting, since, day - 1)
  counts_add_up(later.calendar, counting, since, day, later.day - 1)
  if since <= other < day {
    counts_add_up(later.calendar, counting, since, other, day - 1)
  }

  if day < other {
    counts_add_up(later.calendar, counting, since, day, other - 1)
  }
}

// Brings the referral up to date, by applying the default if its time has run out.
pub fn Referral.settle(edit self, today: Today) {
  claim if (old self).deemed_decision(today) is some(decision) {
    self == Referral { ..old self, standing: :decided(decision) }
  } else {
    self == old self
  }

  if @deemed_decision(today) is some(decision) { @standing = :decided(decision) }
}

// Returns the first day on which a deemed decision could be in effect, whatever the holidays are.
pub fn Referral.earliest_lapse(self) -> Day? {
  :running(countdown) = @standing else return none
  countdown.since + countdown.days_left + 1
}

pub fn Referral.is_open(self) -> Bool { @standing is not :decided(_) }

// Returns the officer who has the referral, for as long as it's open.
pub fn Referral.assignee(self) -> Text? {
  if @is_open() { @officer } else { none }
}

// This doesn't rely on the caller to have settled the referral.
fn Referral.check_open(self, today: Today) {
  claim succeeds == (@is_open() and not @is_out_of_time(today))

  if not @is_open() or @deemed_decision(today) is not none { fail Refusal.already_decided }
}

pub fn Referral.assign(edit self, officer: Str, today: Today) {
  claim @standing == old @standing

  @check_open(today)
  @officer = officer
}

pub fn Referral.unassign(edit self) { @officer = none }

pub fn Referral.decide(edit self, officer: Str, verdict: Verdict, reason: Prose?, today: Today) {
  claim succeeds == ((old self).assignee() == officer and not (old self).is_out_of_time(today))
  claim if succeeds {
    @decision() == Decision { verdict, on: today.day, officer, reason }
  }

  claim if fails { self == old self }

  @check_open(today)
  if @officer != officer { fail Refusal.not_assigned }
  @standing = :decided(Decision { verdict, on: today.day, officer, reason })
}
