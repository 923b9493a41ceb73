// One agency's part in a case: its clock, and in the end its decision. A decision that's replaced
// starts a new round, with a new clock.
import server/store
import ./calendar { Calendar, Day, Today, agree_through, counts_agree }
import ./refusals { Refusal }
import ./terms { Limit, RequestCount, Terms, Verdict }
import ./words { Prose }

// The agency has `days_left` counted days after `since`. The deadline isn't stored, because a
// holiday that's announced later moves it.
pub data Countdown { since: Day, days_left: Limit }

// A request that hasn't been answered, and the days that the agency will have once it is.
pub data Pause { asked_on: Day, days_left: Limit, question: Prose }

pub data Decision {
  verdict: Verdict,
  on: Day,
  officer: Text? = none,  // none if it's deemed
  reason: Prose? = none,
}

pub data Appeal { refused_by: Text? }  // none if the refusal was deemed

pub type Standing = running(Countdown) | paused(Pause) | decided(Decision) | stopped

pub type Referral {
  pub readonly terms: Terms,      // as they were on the day of the referral
  pub readonly referred_on: Day,  // when the latest round began
  pub readonly standing: Standing,
  pub readonly requests_made: RequestCount = 0,

  // It asked on its last counted day, so the day that it has left is beyond its limit.
  pub readonly has_extra_day: Bool = false,
  officer: Text? = none,
  pub readonly earlier_decisions: List<Decision> = [],  // one for each earlier round, oldest first

  // Once the applicant has appealed, every later round is that appeal.
  pub readonly appealed: Appeal? = none,
}
  claim @requests_made <= @terms.requests.max_count

  // Silence never overturns a refusal.
  claim @appealed is none or @terms.by_default is :refused

  // Nobody has or decides the appeal against their own refusal.
  claim if @appealed?.refused_by is some(refuser) {
    @officer != refuser and if @standing is :decided(decision) { decision.officer != refuser }
  }

  // Nothing else uses the appeal, and nothing restores it.
  claim every method except [appeal] { @appealed == old @appealed }

  // Only a new round changes the terms or the day of the referral, or gives back a request.
  claim every method except [appeal, set_aside] {
    @terms == old @terms
      and @earlier_decisions == old @earlier_decisions
      and @referred_on == old @referred_on
      and @requests_made >= old @requests_made
  }

  // A round never forgets that its extra day was given.
  claim every method except [appeal, set_aside] { @has_extra_day or not old @has_extra_day }

  // Only a request gives it, and only the upgrade marks one that was given earlier.
  claim every method except [ask, mark_extra_day, appeal, set_aside] {
    @has_extra_day == old @has_extra_day
  }

  // Within a round, only a request pauses a clock, and only an answer restarts it.
  claim every method except [ask, answer, appeal, set_aside] {
    @standing == old @standing or not @is_open()
  }

  // A withdrawal is final, and so is a decision unless a new round replaces it.
  claim every method except [appeal, set_aside] {
    if not (old self).is_open() { @standing == old @standing }
  }

  // Even then, no decision is altered or lost.
  claim every method { @has_decisions_of(old self) }

pub Referral is store.Row

// Whether its round began on this day and under these terms, with all of its time still to run.
pub spec fn Referral.is_fresh(self, terms: Terms, day: Day) -> Bool {
  @standing == :running(Countdown { since: day, days_left: terms.limit_days })
    and @terms == terms
    and @referred_on == day
    and @requests_made == 0
    and not @has_extra_day
    and @officer is none
}

pub spec fn Referral.is_new(self, terms: Terms, day: Day) -> Bool {
  @is_fresh(terms, day) and @earlier_decisions.is_empty() and @appealed is none
}

pub fn Referral.new(terms: Terms, today: Day) -> Referral {
  claim result.is_new(terms, today)

  countdown = Countdown { since: today, days_left: terms.limit_days }
  Referral { terms, referred_on: today, standing: :running(countdown) }
}

// Returns the last day on which the agency may act, or none unless its clock is running.
pub fn Referral.deadline(self, calendar: Calendar) -> Day? {
  :running(countdown) = @standing else return none
  calendar.nth_day_after(@terms.counting, countdown.since, countdown.days_left)
}

pub fn Referral.decision(self) -> Decision? {
  if @standing is :decided(decision) { decision } else { none }
}

// The number of the latest round, where the first is 0.
pub fn Referral.round(self) -> Size { @earlier_decisions.size }

pub fn Referral.decision_in(self, round: Size) -> Decision? {
  if round == @round() { @decision() } else { @earlier_decisions.get(round) }
}

// Whether this has every decision of an earlier version, as it was and in the same round.
pub spec fn Referral.has_decisions_of(self, was: Referral) -> Bool {
  @round() >= was.round()
    and @earlier_decisions[..was.round()] == was.earlier_decisions
    and (was.decision() is none or @decision_in(was.round()) == was.decision())
}

pub fn Referral.keeps_decisions_of(self, was: Referral) -> Bool {
  claim result == @has_decisions_of(was)

  if not @earlier_decisions.starts_with(was.earlier_decisions) { return false }
  :decided(decision) = was.standing else return true
  if @round() == was.round() {
    @standing == was.standing
  } else {
    @earlier_decisions[was.round()] == decision
  }
}

// Whether the clock is running, and all of the days that it had left have ended.
pub spec fn Referral.is_out_of_time(self, today: Today) -> Bool {
  @standing is :running(countdown)
    and today.calendar.counted(@terms.counting, countdown.since, today.day - 1)
      >= countdown.days_left
}

// Whether this is the day on which the running clock's count reaches its limit.
pub spec fn Referral.runs_out_on(self, calendar: Calendar, day: Int) -> Bool {
  :running(Countdown { since, days_left }) = @standing else return false
  calendar.counted(@terms.counting, since, day - 1) < days_left
    and calendar.counted(@terms.counting, since, day) == days_left
}

// Whether this is the agency's default, dated the day on which its time ran out.
pub spec fn Referral.has_default(self, decision: Decision, today: Today) -> Bool {
  decision.verdict == @terms.by_default
    and decision.officer is none
    and decision.reason is none
    and decision.on < today.day
    and @runs_out_on(today.calendar, decision.on)
}

// Returns the decision that has taken effect by default, if the running clock has run out.
fn Referral.deemed_decision(self, today: Today) -> Decision? {
  claim (result is not none) == @is_out_of_time(today)
  claim if result is some(decision) { @has_default(decision, today) }

  last_day = try @deadline(today.calendar)
  if today.day <= last_day { return none }

  Decision { verdict: @terms.by_default, on: last_day }
}

// Once time has run out, anyone who looks later finds that it has, and on the same day, whatever
// holidays have been set in between.
pub proof fn looking_later_changes_nothing(
  referral: Referral,
  first: Today,
  later: Today,
  day: Day,
  other: Day,
) {
  require first.day <= later.day and agree_through(first.calendar, later.calendar, first.day)
  require day < first.day and referral.runs_out_on(first.calendar, day)

  claim referral.is_out_of_time(later)
  claim referral.runs_out_on(later.calendar, other) == (other == day)

  // Both calendars count the same days, up to the one on which time ran out.
  :running(Countdown { since, .. }) = referral.standing else return
  counts_agree(first.calendar, later.calendar, referral.terms.counting, since, day - 1)
}

// Whether this is `was` as it stands today: decided by default if its time has run out, and
// otherwise just as it was.
pub spec fn Referral.is_settled_from(self, was: Referral, today: Today) -> Bool {
  if not was.is_out_of_time(today) { return self == was }
  @standing is :decided(decision)
    and was.has_default(decision, today)
    and self == Referral { ..was, standing: @standing }
}

// Brings the referral up to date, by applying the default if its time has run out.
pub fn Referral.settle(edit self, today: Today) {
  claim @is_settled_from(old self, today)

  if @deemed_decision(today) is some(decision) { @standing = :decided(decision) }
}

// Returns the first day on which a deemed decision could be in effect, whatever the holidays are.
pub fn Referral.earliest_lapse(self) -> Day? {
  :running(countdown) = @standing else return none
  countdown.since + countdown.days_left + 1
}

pub fn Referral.is_open(self) -> Bool { @standing is :running(_) | :paused(_) }

// Returns the officer who has the referral, for as long as it's open.
pub fn Referral.assignee(self) -> Text? {
  if @is_open() { @officer } else { none }
}

// Returns the officer who has the referral, or who had it when its latest round ended.
pub fn Referral.officer_on_record(self) -> Text? { @officer }

// Returns whoever made the latest round's decision, or had the referral when its time ran out.
pub fn Referral.responsible_officer(self) -> Text? {
  :decided(decision) = @standing else return none
  decision.officer else @officer
}

// Whether the latest round was decided by default while this officer had it.
pub spec fn Referral.ran_out_with(self, officer: Text) -> Bool {
  @standing is :decided(decision) and decision.officer is none and @officer == officer
}

// This doesn't rely on the caller to have settled the referral.
fn Referral.check_open(self, today: Today) {
  claim succeeds == (@is_open() and not @is_out_of_time(today))

  if @standing is :stopped { fail Refusal.case_closed }
  if not @is_open() or @deemed_decision(today) is not none { fail Refusal.already_decided }
}

// Whether this is `was` in the hands of another officer, or of none, with nothing else changed.
pub spec fn Referral.is_handed_from(self, was: Referral, officer: Text?) -> Bool {
  self == Referral { ..was, officer }
}

// Whether this is the appeal against that officer's own refusal.
pub fn Referral.is_appeal_against(self, officer: Str) -> Bool { @appealed?.refused_by == officer }

pub fn Referral.assign(edit self, officer: Str, today: Today) {
  spec was = old self
  claim succeeds
    == (was.is_open() and not was.is_out_of_time(today) and not was.is_appeal_against(officer))
  claim if fails { self == old self } else { @is_handed_from(old self, officer) }

  if @is_appeal_against(officer) { fail Refusal.same_officer }
  @check_open(today)
  @officer = officer
}

// Whether this is `was` as it stands today, once no officer has it.
pub spec fn Referral.is_taken_back_from(self, was: Referral, today: Today) -> Bool {
  if was.assignee() is not none and not was.is_out_of_time(today) {
    @is_handed_from(was, none)
  } else {
    @is_settled_from(was, today)
  }
}

// Whether nothing has happened since `was`, except that it may have lapsed or lost its officer.
pub spec fn Referral.is_tidied_from(self, was: Referral, today: Today) -> Bool {
  self == was
    or @is_settled_from(was, today)
    or (was.is_open() and not was.is_out_of_time(today) and @is_handed_from(was, none))
}

pub fn Referral.unassign(edit self) { @officer = none }

// Whether this is `was` with a decision, and nothing else changed.
pub spec fn Referral.is_decided_from(self, was: Referral, decision: Decision) -> Bool {
  self == Referral { ..was, standing: :decided(decision) }
}

pub fn Referral.decide(edit self, officer: Str, verdict: Verdict, reason: Prose?, today: Today) {
  claim succeeds == ((old self).assignee() == officer and not (old self).is_out_of_time(today))
  claim if succeeds {
    @is_decided_from(old self, Decision { verdict, on: today.day, officer, reason })
  }

  claim if fails { self == old self }

  @check_open(today)
  if @officer != officer { fail Refusal.not_assigned }
  @standing = :decided(Decision { verdict, on: today.day, officer, reason })
}

// Returns the rule that a request would break if it were made today.
fn Referral.broken_request_rule(self, countdown: Countdown, today: Today) -> Refusal? {
  rules = @terms.requests
  days_used = @terms.limit_days
    - countdown.days_left
    + today.calendar.count_days(@terms.counting, countdown.since, today.day - 1)
  days_since_answer = today.calendar.count_days(@terms.counting, countdown.since, today.day)

  if @requests_made >= rules.max_count { return :no_requests_left }
  if @has_extra_day or days_used >= rules.within_days { return :request_too_late }
  if @requests_made > 0 and days_since_answer < rules.days_between { return :request_too_soon }
  none
}

// Whether the clock is running, and the agency's rules allow a request today.
pub spec fn Referral.may_ask(self, today: Today) -> Bool {
  :running(Countdown { since, days_left }) = @standing else return false
  rules = @terms.requests
  still_to_come = days_left - today.calendar.counted(@terms.counting, since, today.day - 1)
  not @has_extra_day
    and still_to_come > 0
    and still_to_come > @terms.limit_days - rules.within_days
    and @requests_made < rules.max_count
    and (@requests_made == 0
      or today.calendar.counted(@terms.counting, since, today.day) >= rules.days_between)
}

// Whether a request today has paused the clock of `was`. The agency keeps the days that it hasn't
// used, or gets the extra one if this is its last.
pub spec fn Referral.keeps_unused_days_of(self, was: Referral, today: Today) -> Bool {
  :running(Countdown { since, days_left }) = was.standing else return false
  unused = days_left - today.calendar.counted(was.terms.counting, since, today.day)
  @standing is :paused(pause)
    and pause.asked_on == max(today.day, since)
    and pause.days_left == max(unused, 1)
    and @has_extra_day == (unused == 0)
    and @requests_made == was.requests_made + 1
}

// Whether this is `was` after a request today, with nothing else changed.
pub spec fn Referral.is_paused_from(self, was: Referral, question: Prose, today: Today) -> Bool {
  @keeps_unused_days_of(was, today)
    and @standing is :paused(pause)
    and pause.question == question
    and (@terms, @referred_on, @officer) == (was.terms, was.referred_on, was.officer)
    and (@earlier_decisions, @appealed) == (was.earlier_decisions, was.appealed)
}

pub fn Referral.ask(edit self, officer: Str, question: Prose, today: Today) {
  claim succeeds == ((old self).assignee() == officer and (old self).may_ask(today))
  claim if fails { self == old self } else { @is_paused_from(old self, question, today) }

  @check_open(today)
  if @officer != officer { fail Refusal.not_assigned }
  :running(countdown) = @standing else fail Refusal.request_pending
  if @broken_request_rule(countdown, today) is some(refusal) { fail refusal }

  used = today.calendar.count_days(@terms.counting, countdown.since, today.day)

  // Here and in `answer`, the later day is taken in case the machine's clock has been set back.
  asked_on = max(today.day, countdown.since)
  @standing = :paused(Pause { asked_on, days_left: max(countdown.days_left - used, 1), question })
  @has_extra_day = used == countdown.days_left
  @requests_made += 1
}

// Whether this is `was` after an answer on this day, running again with the days that it had kept.
pub spec fn Referral.is_restarted_from(self, was: Referral, day: Day) -> Bool {
  :paused(Pause { asked_on, days_left, .. }) = was.standing else return false
  self == Referral { ..was, standing: :running(Countdown { since: max(day, asked_on), days_left }) }
}

pub fn Referral.answer(edit self, today: Day) {
  claim succeeds == ((old @standing) is :paused(_))
  claim if fails { self == old self } else { @is_restarted_from(old self, today) }

  :paused(pause) = @standing else fail Refusal.nothing_to_answer
  @standing = :running(Countdown { since: max(today, pause.asked_on), days_left: pause.days_left })
}

// Whether this is a fresh round, which has replaced the decision of `was` and kept it.
pub spec fn Referral.is_round_after(self, was: Referral, terms: Terms, day: Day) -> Bool {
  was.standing is :decided(replaced)
    and @earlier_decisions == was.earlier_decisions + [replaced]
    and @is_fresh(terms, day)
}

fn Referral.next_round(take self, appealed: Appeal?, today: Day) -> Referral {
  replaced = @decision() else panic("only a decision is replaced")
  terms = if appealed is none { @terms } else { Terms { ..@terms, by_default: :refused } }
  Referral {
    ..Referral(terms, today),
    earlier_decisions: @earlier_decisions + [replaced],
    appealed,
  }
}

pub spec fn Referral.is_set_aside_from(self, was: Referral, day: Day) -> Bool {
  @is_round_after(was, was.terms, day) and @appealed == was.appealed
}

pub fn Referral.set_aside(edit self, today: Day) {
  claim @is_set_aside_from(old self, today)

  self = @next_round(@appealed, today)
}

// Whether a refusal stands, the appeal is unused, and the days for making it haven't all ended.
pub spec fn Referral.may_appeal(self, today: Today) -> Bool {
  @standing is :decided(decision)
    and decision.verdict is :refused
    and @appealed is none
    and @terms.appeal_days is some(days)
    and today.calendar.counted(@terms.counting, decision.on, today.day - 1) < days
}

// Returns the last day for an appeal, if one can be made today.
fn Referral.check_appeal(self, today: Today) -> Day {
  claim succeeds == @may_appeal(today)

  :decided(Decision { verdict: :refused, on, .. }) = @standing else fail Refusal.nothing_to_appeal
  days = @terms.appeal_days else fail Refusal.no_appeal_left
  if @appealed is not none { fail Refusal.no_appeal_left }
  last_day = today.calendar.nth_day_after(@terms.counting, on, days)
  if today.day > last_day { fail Refusal.appeal_too_late }
  last_day
}

// A case that has ended has no refusal standing, so this needn't know about that.
pub fn Referral.appeal_by(self, today: Today) -> Day? {
  claim (result is not none) == @may_appeal(today)

  // It's the day on which the count since the refusal reaches `appeal_days`.
  claim if result is some(day) and @standing is :decided(refusal) {
    today.calendar.counts(@terms.counting, day)
      and @terms.appeal_days is some(days)
      and today.calendar.counted(@terms.counting, refusal.on, day) == days
  }

  last_day = @check_appeal(today) catch _ { return none }
  last_day
}

pub spec fn Referral.is_appealed_from(self, was: Referral, day: Day) -> Bool {
  @is_round_after(was, Terms { ..was.terms, by_default: :refused }, day)
    and @appealed == Appeal { refused_by: was.decision()?.officer }
}

pub fn Referral.appeal(edit self, today: Today) {
  claim succeeds == (old self).may_appeal(today)
  claim if fails { self == old self } else { @is_appealed_from(old self, today.day) }

  _ = @check_appeal(today)
  appealed = Appeal { refused_by: @decision()?.officer }
  self = @next_round(appealed, today.day)
}

// Whether this is `was` with its extra day marked, and nothing else changed.
pub spec fn Referral.is_marked_from(self, was: Referral) -> Bool {
  self == Referral { ..was, has_extra_day: true }
}

// For a referral that got its extra day before that was recorded.
pub fn Referral.mark_extra_day(edit self) {
  claim @is_marked_from(old self)

  @has_extra_day = true
}

// Whether this is `was` after its case was withdrawn today. A decision stands, even a default that
// nobody had seen yet, and any other clock stops.
pub spec fn Referral.is_stopped_from(self, was: Referral, today: Today) -> Bool {
  opaque

  if was.is_open() and not was.is_out_of_time(today) {
    self == Referral { ..was, standing: :stopped }
  } else {
    @is_settled_from(was, today)
  }
}

// Stops the clock of a case that's being withdrawn.
pub fn Referral.stop(edit self) {
  if @is_open() { @standing = :stopped }
}

// Whether this is an earlier version as it was, or with just its extra day marked. Only an open
// referral that has made a request can have had one.
pub fn Referral.only_marks_extra_day_of(self, earlier: Referral) -> Bool {
  self == earlier
    or (earlier.is_open()
      and earlier.requests_made > 0
      and self == Referral { ..earlier, has_extra_day: true })
}
