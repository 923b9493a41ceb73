// One agency's part in a case: its clock, and in the end its decision. A decision that's replaced
// starts a new round, with a new clock.
part referral_proofs, referral_rules

import server/store
import ./calendar { Calendar, Day, Today, agree_through, counts_agree }
import ./refusals { Refusal }
import ./terms { Limit, RequestCount, Terms, Verdict }
import ./words { Prose }

// The agency has `days_left` counted days after `since`. The deadline isn't stored, because a
// holiday that's announced later moves it.
pub data Countdown { since: Day, days_left: Limit }

// A request that hasn't been answered, and the days that the agency will have once it is.
pub data Pause { asked_on: Day, days_left: Limit, question: Prose }

pub data Decision {
  verdict: Verdict,
  on: Day,
  officer: Text? = none,  // none if it's deemed
  reason: Prose? = none,
}

pub data Appeal { refused_by: Text? }  // none if the refusal was deemed

pub type Standing = running(Countdown) | paused(Pause) | decided(Decision) | stopped

pub type Referral {
  pub readonly terms: Terms,      // as they were on the day of the referral
  pub readonly referred_on: Day,  // when the latest round began
  pub readonly standing: Standing,
  pub readonly requests_made: RequestCount = 0,

  // It asked on its last counted day, so the day that it has left is beyond its limit.
  pub readonly has_extra_day: Bool = false,
  officer: Text? = none,
  pub readonly earlier_decisions: List<Decision> = [],  // one for each earlier round, oldest first

  // Once the applicant has appealed, every later round is that appeal.
  pub readonly appealed: Appeal? = none,
}
  claim @requests_made <= @terms.requests.max_count

  // Silence never overturns a refusal.
  claim @appealed is none or @terms.by_default is :refused

  // Nobody has or decides the appeal against their own refusal.
  claim if @appealed?.refused_by is some(refuser) {
    @officer != refuser and if @standing is :decided(decision) { decision.officer != refuser }
  }

  // Nothing else uses the appeal, and nothing restores it.
  claim every method except [appeal] { @appealed == old @appealed }

  // Only a new round changes the terms or the day of the referral, or gives back a request.
  claim every method except [appeal, set_aside] {
    @terms == old @terms
      and @earlier_decisions == old @earlier_decisions
      and @referred_on == old @referred_on
      and @requests_made >= old @requests_made
  }

  // A round never forgets that its extra day was given.
  claim every method except [appeal, set_aside] { @has_extra_day or not old @has_extra_day }

  // Only a request gives it, and only the upgrade marks one that was given earlier.
  claim every method except [ask, mark_extra_day, appeal, set_aside] {
    @has_extra_day == old @has_extra_day
  }

  // Within a round, only a request pauses a clock, and only an answer restarts it.
  claim every method except [ask, answer, appeal, set_aside] {
    @standing == old @standing or not @is_open()
  }

  // A withdrawal is final, and so is a decision unless a new round replaces it.
  claim every method except [appeal, set_aside] {
    if not (old self).is_open() { @standing == old @standing }
  }

  // Even then, no decision is altered or lost.
  claim every method { @has_decisions_of(old self) }

pub Referral is store.Row

pub fn Referral.new(terms: Terms, today: Day) -> Referral {
  claim result.is_new(terms, today)

  countdown = Countdown { since: today, days_left: terms.limit_days }
  Referral { terms, referred_on: today, standing: :running(countdown) }
}

pub fn Referral.is_open(self) -> Bool { @standing is :running(_) | :paused(_) }

// Returns the last day on which the agency may act, or none unless its clock is running.
pub fn Referral.deadline(self, calendar: Calendar) -> Day? {
  :running(countdown) = @standing else return none
  calendar.nth_day_after(@terms.counting, countdown.since, countdown.days_left)
}

// Returns the first day on which a deemed decision could be in effect, whatever the holidays are.
pub fn Referral.earliest_lapse(self) -> Day? {
  :running(countdown) = @standing else return none
  countdown.since + countdown.days_left + 1
}

pub fn Referral.decision(self) -> Decision? {
  if @standing is :decided(decision) { decision } else { none }
}

// The number of the latest round, where the first is 0.
pub fn Referral.round(self) -> Size { @earlier_decisions.size }

pub fn Referral.decision_in(self, round: Size) -> Decision? {
  if round == @round() { @decision() } else { @earlier_decisions.get(round) }
}

// Returns the officer who has the referral, for as long as it's open.
pub fn Referral.assignee(self) -> Text? {
  if @is_open() { @officer } else { none }
}

// Returns the officer who has the referral, or who had it when its latest round ended.
pub fn Referral.officer_on_record(self) -> Text? { @officer }

// Returns whoever made the latest round's decision, or had the referral when its time ran out.
pub fn Referral.responsible_officer(self) -> Text? {
  :decided(decision) = @standing else return none
  decision.officer else @officer
}

// Whether this is the appeal against that officer's own refusal.
pub fn Referral.is_appeal_against(self, officer: Str) -> Bool { @appealed?.refused_by == officer }

// Brings the referral up to date, by applying the default if its time has run out.
pub fn Referral.settle(edit self, today: Today) {
  claim @is_settled_from(old self, today)

  if @deemed_decision(today) is some(decision) { @standing = :decided(decision) }
}

// Returns the decision that has taken effect by default, if the running clock has run out.
fn Referral.deemed_decision(self, today: Today) -> Decision? {
  claim (result is not none) == @is_out_of_time(today)
  claim if result is some(decision) { @has_default(decision, today) }

  last_day = try @deadline(today.calendar)
  if today.day <= last_day { return none }

  Decision { verdict: @terms.by_default, on: last_day }
}

// This doesn't rely on the caller to have settled the referral.
fn Referral.check_open(self, today: Today) {
  claim succeeds == (@is_open() and not @is_out_of_time(today))

  if @standing is :stopped { fail Refusal.case_closed }
  if not @is_open() or @deemed_decision(today) is not none { fail Refusal.already_decided }
}

pub fn Referral.assign(edit self, officer: Str, today: Today) {
  spec was = old self
  claim succeeds
    == (was.is_open() and not was.is_out_of_time(today) and not was.is_appeal_against(officer))
  claim if fails { self == old self } else { @is_handed_from(old self, officer) }

  if @is_appeal_against(officer) { fail Refusal.same_officer }
  @check_open(today)
  @officer = officer
}

pub fn Referral.unassign(edit self) { @officer = none }

pub fn Referral.ask(edit self, officer: Str, question: Prose, today: Today) {
  claim succeeds == ((old self).assignee() == officer and (old self).may_ask(today))
  claim if fails { self == old self } else { @is_paused_from(old self, question, today) }

  @check_open(today)
  if @officer != officer { fail Refusal.not_assigned }
  :running(countdown) = @standing else fail Refusal.request_pending
  if @broken_request_rule(countdown, today) is some(refusal) { fail refusal }

  used = today.calendar.count_days(@terms.counting, countdown.since, today.day)

  // Here and in `answer`, the later day is taken in case the machine's clock has been set back.
  asked_on = max(today.day, countdown.since)
  @standing = :paused(Pause { asked_on, days_left: max(countdown.days_left - used, 1), question })
  @has_extra_day = used == countdown.days_left
  @requests_made += 1
}

// Returns the rule that a request would break if it were made today.
fn Referral.broken_request_rule(self, countdown: Countdown, today: Today) -> Refusal? {
  rules = @terms.requests
  days_used = @terms.limit_days
    - countdown.days_left
    + today.calendar.count_days(@terms.counting, countdown.since, today.day - 1)
  days_since_answer = today.calendar.count_days(@terms.counting, countdown.since, today.day)

  if @requests_made >= rules.max_count { return :no_requests_left }
  if @has_extra_day or days_used >= rules.within_days { return :request_too_late }
  if @requests_made > 0 and days_since_answer < rules.days_between { return :request_too_soon }
  none
}

pub fn Referral.answer(edit self, today: Day) {
  claim succeeds == ((old @standing) is :paused(_))
  claim if fails { self == old self } else { @is_restarted_from(old self, today) }

  :paused(pause) = @standing else fail Refusal.nothing_to_answer
  @standing = :running(Countdown { since: max(today, pause.asked_on), days_left: pause.days_left })
}

pub fn Referral.decide(edit self, officer: Str, verdict: Verdict, reason: Prose?, today: Today) {
  claim succeeds == ((old self).assignee() == officer and not (old self).is_out_of_time(today))
  claim if succeeds {
    @is_decided_from(old self, Decision { verdict, on: today.day, officer, reason })
  }

  claim if fails { self == old self }

  @check_open(today)
  if @officer != officer { fail Refusal.not_assigned }
  @standing = :decided(Decision { verdict, on: today.day, officer, reason })
}

pub fn Referral.appeal(edit self, today: Today) {
  claim succeeds == (old self).may_appeal(today)
  claim if fails { self == old self } else { @is_appealed_from(old self, today.day) }

  _ = @check_appeal(today)
  appealed = Appeal { refused_by: @decision()?.officer }
  self = @next_round(appealed, today.day)
}

// Returns the last day for an appeal, if one can be made today.
fn Referral.check_appeal(self, today: Today) -> Day {
  claim succeeds == @may_appeal(today)

  :decided(Decision { verdict: :refused, on, .. }) = @standing else fail Refusal.nothing_to_appeal
  days = @terms.appeal_days else fail Refusal.no_appeal_left
  if @appealed is not none { fail Refusal.no_appeal_left }
  last_day = today.calendar.nth_day_after(@terms.counting, on, days)
  if today.day > last_day { fail Refusal.appeal_too_late }
  last_day
}

// A case that has ended has no refusal standing, so this needn't know about that.
pub fn Referral.appeal_by(self, today: Today) -> Day? {
  claim (result is not none) == @may_appeal(today)

  // It's the day on which the count since the refusal reaches `appeal_days`.
  claim if result is some(day) and @standing is :decided(refusal) {
    today.calendar.counts(@terms.counting, day)
      and @terms.appeal_days is some(days)
      and today.calendar.counted(@terms.counting, refusal.on, day) == days
  }

  last_day = @check_appeal(today) catch _ { return none }
  last_day
}

pub fn Referral.set_aside(edit self, today: Day) {
  claim @is_set_aside_from(old self, today)

  self = @next_round(@appealed, today)
}

fn Referral.next_round(take self, appealed: Appeal?, today: Day) -> Referral {
  replaced = @decision() else panic("only a decision is replaced")
  terms = if appealed is none { @terms } else { Terms { ..@terms, by_default: :refused } }
  Referral {
    ..Referral(terms, today),
    earlier_decisions: @earlier_decisions + [replaced],
    appealed,
  }
}

// Stops the clock of a case that's being withdrawn.
pub fn Referral.stop(edit self) {
  if @is_open() { @standing = :stopped }
}

// For a referral that got its extra day before that was recorded.
pub fn Referral.mark_extra_day(edit self) {
  claim @is_marked_from(old self)

  @has_extra_day = true
}
