// The terms of referrals.stet's claims, and what follows from them.
part of referrals

// Whether its round began on this day and under these terms, with all of its time still to run.
pub spec fn Referral.is_fresh(self, terms: Terms, day: Day) -> Bool {
  @standing == :running(Countdown { since: day, days_left: terms.limit_days })
    and @terms == terms
    and @referred_on == day
    and @requests_made == 0
    and not @has_extra_day
    and @officer is none
}

pub spec fn Referral.is_new(self, terms: Terms, day: Day) -> Bool {
  @is_fresh(terms, day) and @earlier_decisions.is_empty() and @appealed is none
}

// Whether this has every decision of an earlier version, as it was and in the same round.
pub spec fn Referral.has_decisions_of(self, was: Referral) -> Bool {
  @round() >= was.round()
    and @earlier_decisions[..was.round()] == was.earlier_decisions
    and (was.decision() is none or @decision_in(was.round()) == was.decision())
}

// Whether the clock is running, and all of the days that it had left have ended.
pub spec fn Referral.is_out_of_time(self, today: Today) -> Bool {
  @standing is :running(countdown)
    and today.calendar.counted(@terms.counting, countdown.since, today.day - 1)
      >= countdown.days_left
}

// Whether this is the day on which the running clock's count reaches its limit.
pub spec fn Referral.runs_out_on(self, calendar: Calendar, day: Int) -> Bool {
  :running(Countdown { since, days_left }) = @standing else return false
  calendar.counted(@terms.counting, since, day - 1) < days_left
    and calendar.counted(@terms.counting, since, day) == days_left
}

// Whether this is the agency's default, dated the day on which its time ran out.
pub spec fn Referral.has_default(self, decision: Decision, today: Today) -> Bool {
  decision.verdict == @terms.by_default
    and decision.officer is none
    and decision.reason is none
    and decision.on < today.day
    and @runs_out_on(today.calendar, decision.on)
}

// Once time has run out, anyone who looks later finds that it has, and on the same day, whatever
// holidays have been set in between.
pub proof fn looking_later_changes_nothing(
  referral: Referral,
  first: Today,
  later: Today,
  day: Day,
  other: Day,
) {
  require first.day <= later.day and agree_through(first.calendar, later.calendar, first.day)
  require day < first.day and referral.runs_out_on(first.calendar, day)

  claim referral.is_out_of_time(later)
  claim referral.runs_out_on(later.calendar, other) == (other == day)

  // Both calendars count the same days, up to the one on which time ran out.
  :running(Countdown { since, .. }) = referral.standing else return
  counts_agree(first.calendar, later.calendar, referral.terms.counting, since, day - 1)
}

// Whether this is `was` as it stands today: decided by default if its time has run out, and
// otherwise just as it was.
pub spec fn Referral.is_settled_from(self, was: Referral, today: Today) -> Bool {
  if not was.is_out_of_time(today) { return self == was }
  @standing is :decided(decision)
    and was.has_default(decision, today)
    and self == Referral { ..was, standing: @standing }
}

// Whether the latest round was decided by default while this officer had it.
pub spec fn Referral.ran_out_with(self, officer: Text) -> Bool {
  @standing is :decided(decision) and decision.officer is none and @officer == officer
}

// Whether this is `was` in the hands of another officer, or of none, with nothing else changed.
pub spec fn Referral.is_handed_from(self, was: Referral, officer: Text?) -> Bool {
  self == Referral { ..was, officer }
}

// Whether this is `was` as it stands today, once no officer has it.
pub spec fn Referral.is_taken_back_from(self, was: Referral, today: Today) -> Bool {
  if was.assignee() is not none and not was.is_out_of_time(today) {
    @is_handed_from(was, none)
  } else {
    @is_settled_from(was, today)
  }
}

// Whether nothing has happened since `was`, except that it may have lapsed or lost its officer.
pub spec fn Referral.is_tidied_from(self, was: Referral, today: Today) -> Bool {
  self == was
    or @is_settled_from(was, today)
    or (was.is_open() and not was.is_out_of_time(today) and @is_handed_from(was, none))
}

// Whether this is `was` with a decision, and nothing else changed.
pub spec fn Referral.is_decided_from(self, was: Referral, decision: Decision) -> Bool {
  self == Referral { ..was, standing: :decided(decision) }
}

// Whether the clock is running, and the agency's rules allow a request today.
pub spec fn Referral.may_ask(self, today: Today) -> Bool {
  :running(Countdown { since, days_left }) = @standing else return false
  rules = @terms.requests
  still_to_come = days_left - today.calendar.counted(@terms.counting, since, today.day - 1)
  not @has_extra_day
    and still_to_come > 0
    and still_to_come > @terms.limit_days - rules.within_days
    and @requests_made < rules.max_count
    and (@requests_made == 0
      or today.calendar.counted(@terms.counting, since, today.day) >= rules.days_between)
}

// Whether a request today has paused the clock of `was`. The agency keeps the days that it hasn't
// used, or gets the extra one if this is its last.
pub spec fn Referral.keeps_unused_days_of(self, was: Referral, today: Today) -> Bool {
  :running(Countdown { since, days_left }) = was.standing else return false
  unused = days_left - today.calendar.counted(was.terms.counting, since, today.day)
  @standing is :paused(pause)
    and pause.asked_on == max(today.day, since)
    and pause.days_left == max(unused, 1)
    and @has_extra_day == (unused == 0)
    and @requests_made == was.requests_made + 1
}

// Whether this is `was` after a request today, with nothing else changed.
pub spec fn Referral.is_paused_from(self, was: Referral, question: Prose, today: Today) -> Bool {
  @keeps_unused_days_of(was, today)
    and @standing is :paused(pause)
    and pause.question == question
    and (@terms, @referred_on, @officer) == (was.terms, was.referred_on, was.officer)
    and (@earlier_decisions, @appealed) == (was.earlier_decisions, was.appealed)
}

// Whether this is `was` after an answer on this day, running again with the days that it had kept.
pub spec fn Referral.is_restarted_from(self, was: Referral, day: Day) -> Bool {
  :paused(Pause { asked_on, days_left, .. }) = was.standing else return false
  self == Referral { ..was, standing: :running(Countdown { since: max(day, asked_on), days_left }) }
}

// Whether this is a fresh round, which has replaced the decision of `was` and kept it.
pub spec fn Referral.is_round_after(self, was: Referral, terms: Terms, day: Day) -> Bool {
  was.standing is :decided(replaced)
    and @earlier_decisions == was.earlier_decisions + [replaced]
    and @is_fresh(terms, day)
}

pub spec fn Referral.is_set_aside_from(self, was: Referral, day: Day) -> Bool {
  @is_round_after(was, was.terms, day) and @appealed == was.appealed
}

// Whether a refusal stands, the appeal is unused, and the days for making it haven't all ended.
pub spec fn Referral.may_appeal(self, today: Today) -> Bool {
  @standing is :decided(decision)
    and decision.verdict is :refused
    and @appealed is none
    and @terms.appeal_days is some(days)
    and today.calendar.counted(@terms.counting, decision.on, today.day - 1) < days
}

pub spec fn Referral.is_appealed_from(self, was: Referral, day: Day) -> Bool {
  @is_round_after(was, Terms { ..was.terms, by_default: :refused }, day)
    and @appealed == Appeal { refused_by: was.decision()?.officer }
}

// Whether this is `was` with its extra day marked, and nothing else changed.
pub spec fn Referral.is_marked_from(self, was: Referral) -> Bool {
  self == Referral { ..was, has_extra_day: true }
}

// Whether this is `was` after its case was withdrawn today. A decision stands, even a default that
// nobody had seen yet, and any other clock stops.
pub spec fn Referral.is_stopped_from(self, was: Referral, today: Today) -> Bool {
  opaque

  if was.is_open() and not was.is_out_of_time(today) {
    self == Referral { ..was, standing: :stopped }
  } else {
    @is_settled_from(was, today)
  }
}
