// One agency's part in a case: its clock, and in the end its decision.
import server/store
import ./calendar { Calendar, Day }
import ./terms { Limit, Terms }

// The agency has `days_left` counted days after `since`. The deadline isn't stored, because a
// holiday that's announced later moves it.
pub data Countdown { since: Day, days_left: Limit }

pub type Standing = | running(Countdown)

pub type Referral {
  pub readonly terms: Terms,  // as they were on the day of the referral
  pub readonly referred_on: Day,
  pub readonly standing: Standing,
}

pub Referral is store.Row

pub fn Referral.new(terms: Terms, today: Day) -> Referral {
  claim result.standing == :running(Countdown { since: today, days_left: terms.limit_days })

  countdown = Countdown { since: today, days_left: terms.limit_days }
  Referral { terms, referred_on: today, standing: :running(countdown) }
}

// Returns the last day on which the agency may act, or none unless its clock is running.
pub fn Referral.deadline(self, calendar: Calendar) -> Day? {
  match @standing {
    :running(countdown) =>
      calendar.nth_day_after(@terms.counting, countdown.since, countdown.days_left)
  }
}
