// What one saved change may do to an agency's clock, whichever route or job makes it. This judges
// only what's stored before and after, and calls none of the steps in referrals.stet.
import server/store
import ./calendar { Today }
import ./cases { Case }
import ./referrals { Countdown, Decision, Pause, Referral }
import ./state { Agency }
import ./terms { Terms }

// Whether each of a case's clocks has started or moved as it may today.
pub fn allow(was: Case?, now: Case, agencies: store.Table<Text, Agency>, today: Today) -> Bool {
  claim result == all_lawful(was, now, agencies, today)

  for agency, referral in now.referrals {
    is_allowed = match was?.referrals.get(agency) {
      some(earlier) if earlier.round() == referral.round() => keeps_time(earlier, referral, today)
      some(earlier) => starts_next_round(earlier, referral, today)
      none =>
        agencies.get(agency) is some(found) and starts_first_round(referral, found.terms, today)
    }

    if not is_allowed { return false }
  }

  true
}

pub spec fn all_lawful(
  was: Case?,
  now: Case,
  agencies: store.Table<Text, Agency>,
  today: Today,
) -> Bool {
  every agency, referral in now.referrals {
    match was?.referrals.get(agency) {
      some(earlier) if earlier.round() == referral.round() => is_lawful(earlier, referral, today)
      some(earlier) => is_next_round(earlier, referral, today)
      none =>
        agencies.row(agency) is some(found) and starts_first_round(referral, found.terms, today)
    }
  }
}

// Whether a round has these terms, and all of its time from today.
pub fn starts_today(referral: Referral, terms: Terms, today: Today) -> Bool {
  referral.terms == terms
    and referral.referred_on == today.day
    and referral.standing == :running(Countdown { since: today.day, days_left: terms.limit_days })
    and referral.requests_made == 0
    and not referral.has_extra_day
}

pub fn starts_first_round(referral: Referral, terms: Terms, today: Today) -> Bool {
  referral.round() == 0 and referral.appealed is none and starts_today(referral, terms, today)
}

// A new round has the referral's own terms, but an appeal is refused by default.
fn terms_after(was: Referral, now: Referral) -> Terms {
  if now.appealed == was.appealed { was.terms } else { Terms { ..was.terms, by_default: :refused } }
}

// What `starts_next_round` allows, in the words of a referral's own claims.
pub spec fn is_next_round(was: Referral, now: Referral, today: Today) -> Bool {
  replaced = now.earlier_decisions.get(was.round()) else return false
  now.round() == was.round() + 1
    and (was.decision() == replaced or was.has_default(replaced, today))
    and starts_today(now, terms_after(was, now), today)
    and now.assignee() is none
}

// Whether a round starts today, with no officer. The one before it has to have been decided, though
// its default may not have been saved until now.
fn starts_next_round(was: Referral, now: Referral, today: Today) -> Bool {
  claim result == is_next_round(was, now, today)

  replaced = now.earlier_decisions.get(was.round()) else return false
  now.round() == was.round() + 1
    and (was.decision() == replaced
      or (replaced.officer is none and is_default(was, replaced, today)))
    and starts_today(now, terms_after(was, now), today)
    and now.assignee() is none
}

// What `keeps_time` allows, in the words of a referral's own claims.
pub spec fn is_lawful(was: Referral, now: Referral, today: Today) -> Bool {
  in_time = was.is_open() and not was.is_out_of_time(today)
  if now.terms != was.terms or now.referred_on != was.referred_on { return false }
  if now.officer_on_record() != was.officer_on_record() and not in_time { return false }
  if was.standing is :running(_) and now.standing is :paused(_) {
    return was.may_ask(today) and now.keeps_unused_days_of(was, today)
  }

  if now.requests_made != was.requests_made or now.has_extra_day != was.has_extra_day {
    return false
  }

  if now.standing == was.standing { return true }
  match now.standing {
    :running(countdown) => was.standing is :paused(pause)
      and countdown
        == Countdown { since: max(today.day, pause.asked_on), days_left: pause.days_left }
    :decided(decision) if decision.officer is none => was.has_default(decision, today)
    :decided(decision) => decision.on == today.day and in_time
    :stopped => in_time
    :paused(_) => false
  }
}

// Whether a round's clock may go from `was` to `now` today.
pub fn keeps_time(was: Referral, now: Referral, today: Today) -> Bool {
  claim result == is_lawful(was, now, today)

  // A default is the one in the terms. It never comes early, and dates from the day time ran out.
  claim if result
      and was.is_open()
      and now.decision() is some(decision)
      and decision.officer is none {
    decision.verdict == was.terms.by_default
      and decision.on < today.day
      and was.runs_out_on(today.calendar, decision.on)
  }

  // Once time has run out, nothing but the default can follow.
  claim if result and was.is_out_of_time(today) and now.standing != was.standing {
    now.decision() is some(decision) and decision.officer is none
  }

  claim if result and was.standing is :running(_) and now.standing is :paused(_) {
    was.may_ask(today)
  }

  // Whoever had it when its time ran out stays on record, in case they turn out to have a tie.
  claim if result and (was.is_out_of_time(today) or not was.is_open()) {
    now.officer_on_record() == was.officer_on_record()
  }

  if now.terms != was.terms or now.referred_on != was.referred_on { return false }
  if now.officer_on_record() != was.officer_on_record() and not is_in_time(was, today) {
    return false
  }

  if was.standing is :running(countdown) and now.standing is :paused(pause) {
    return allows_request(was, countdown, today)
      and keeps_unused_days(was, countdown, now, pause, today)
  }

  if now.requests_made != was.requests_made or now.has_extra_day != was.has_extra_day {
    return false
  }

  if now.standing == was.standing { return true }
  match now.standing {
    :running(countdown) => was.standing is :paused(pause)
      and countdown.since == max(today.day, pause.asked_on)
      and countdown.days_left == pause.days_left
    :decided(decision) if decision.officer is none => is_default(was, decision, today)
    :decided(decision) => decision.on == today.day and is_in_time(was, today)
    :stopped => is_in_time(was, today)
    :paused(_) => false
  }
}

// Returns the days that a running clock has left once `day` has ended.
fn left_after(referral: Referral, countdown: Countdown, day: Int, today: Today) -> Int {
  countdown.days_left - today.calendar.count_days(referral.terms.counting, countdown.since, day)
}

fn is_in_time(referral: Referral, today: Today) -> Bool {
  match referral.standing {
    :running(countdown) => left_after(referral, countdown, today.day - 1, today) > 0
    :paused(_) => true
    :decided(_) | :stopped => false
  }
}

// Whether this is the agency's default, dated a day that has ended and that used up its time.
fn is_default(referral: Referral, decision: Decision, today: Today) -> Bool {
  :running(countdown) = referral.standing else return false
  decision.verdict == referral.terms.by_default
    and decision.reason is none
    and decision.on < today.day
    and left_after(referral, countdown, decision.on - 1, today) > 0
    and left_after(referral, countdown, decision.on, today) == 0
}

fn allows_request(referral: Referral, countdown: Countdown, today: Today) -> Bool {
  rules = referral.terms.requests
  left = left_after(referral, countdown, today.day - 1, today)
  days_since_answer = countdown.days_left - left_after(referral, countdown, today.day, today)
  left > 0
    and not referral.has_extra_day
    and referral.terms.limit_days - left < rules.within_days
    and referral.requests_made < rules.max_count
    and (referral.requests_made == 0 or days_since_answer >= rules.days_between)
}

fn keeps_unused_days(
  was: Referral,
  countdown: Countdown,
  now: Referral,
  pause: Pause,
  today: Today,
) -> Bool {
  unused = left_after(was, countdown, today.day, today)
  pause.asked_on == max(today.day, countdown.since)
    and pause.days_left == max(unused, 1)
    and now.has_extra_day == (unused == 0)
    and now.requests_made == was.requests_made + 1
}

// A referral as one change saved it, and the day of that change.
pub data Version { referral: Referral, today: Today }

// The counted days that a clock had run for, if it's this change that pauses or ends it.
spec fn days_used(was: Referral, next: Version) -> Int {
  :running(countdown) = was.standing else return 0
  if next.referral.standing == was.standing { return 0 }
  last_day = next.referral.decision()?.on else next.today.day
  next.today.calendar.counted(was.terms.counting, countdown.since, last_day)
}

// The counted days that a clock has used, up to the version at `last`.
spec fn days_run(versions: [Version], last: Int) -> Int {
  decreases max(last, 0)

  if last <= 0 or last >= versions.size { return 0 }
  days_run(versions, last - 1) + days_used(versions[last - 1].referral, versions[last])
}

spec fn days_to_come(referral: Referral) -> Int {
  match referral.standing {
    :running(countdown) => countdown.days_left
    :paused(pause) => pause.days_left
    :decided(_) | :stopped => 0
  }
}

// Whatever series of changes the store's rule lets through, a round never gets more counted days
// than its limit and one more. Nor does it get fewer than its limit before its default applies.
pub proof fn time_adds_up(terms: Terms, versions: [Version], last: Size) {
  require last < versions.size and starts_today(versions[0].referral, terms, versions[0].today)
  require every at in 1..versions.size {
    (was, now) = (versions[at - 1].referral, versions[at].referral)
    keeps_time(was, now, versions[at].today) or now.only_marks_extra_day_of(was)
  }

  spec referral = versions[last].referral
  spec total = days_run(versions, last) + days_to_come(referral)
  claim total <= terms.limit_days + Int(referral.has_extra_day)
  claim if referral.is_open() or (referral.decision() is some(made) and made.officer is none) {
    total >= terms.limit_days
  }

  decreases last

  if last > 0 { time_adds_up(terms, versions, last - 1) }
}
