// The desk's time zone and holidays, and which days count toward a time limit.
import time
import tzdata
import zone
import server/store
import ./terms { Counting }
import ./words { Name }

// A date in the desk's time zone, as a number of days since 1970-01-01.
pub type Day = time.DayNumber

pub fn date_of(day: Day) -> time.Date { time.Date.from_day_number(day) }

pub type Calendar {
  pub readonly time_zone: Text = "UTC",
  pub readonly holidays: store.Table<Int, Name> = store.Table(),  // by Day
}

pub Calendar is store.Tables

pub fn Calendar.new() -> Calendar { Calendar {} }

pub data DayHasBegun {}
pub data UnknownTimeZone {}

fn Calendar.local(self) -> zone.Zone {
  tzdata.load(@time_zone) else panic("only a known time zone is saved")
}

pub fn Calendar.day_at(self, moment: Moment) -> Day { @local().to_local(moment).date.day_number() }

pub fn Calendar.start_of(self, day: Day) -> Moment { @local().start_of_day(date_of(day)) }

// The day on which something is done or looked at, and the calendar as it then stands.
pub data Today { day: Day, calendar: Calendar }

pub fn Calendar.today(self, now: Moment) -> Today {
  Today { day: @day_at(now), calendar: copy self }
}

pub fn Calendar.set_time_zone(edit self, name: Str) {
  if tzdata.load(name) is none { fail UnknownTimeZone {} }
  @time_zone = name
}

// Makes a day a holiday, or with no name an ordinary day. A day that has begun may already have
// been counted, so changing it could move a deadline that has passed.
pub fn Calendar.set_holiday(edit self, day: Day, name: Name?, today: Day) {
  claim fails == (day <= today)
  claim agree_through(old self, self, today)

  if day <= today { fail DayHasBegun {} }
  if name is some(given) { @holidays.put(day, given) } else { @holidays.remove(day) }
}

// Day 0 was a Thursday.
fn is_weekend(day: Int) -> Bool { day.floor_mod(7) is 2 | 3 }

pub fn Calendar.counts(self, counting: Counting, day: Int) -> Bool {
  match counting {
    :calendar_days => true
    :working_days => not is_weekend(day) and not @holidays.has(day)
  }
}

// The number of days that count after `since`, up to and including `through`.
pub spec fn Calendar.counted(self, counting: Counting, since: Int, through: Int) -> Int {
  claim 0 <= result <= max(through - since, 0)
  decreases max(through - since, 0)

  if through <= since { return 0 }
  @counted(counting, since, through - 1) + Int(@counts(counting, through))
}

pub fn Calendar.count_days(self, counting: Counting, since: Day, through: Int) -> Int {
  claim result == @counted(counting, since, through)

  var total = 0, day: Int = since
  while day < through {
    day += 1
    if @counts(counting, day) { total += 1 }
  }

  total
}

// Returns the nth day that counts after `since`.
pub fn Calendar.nth_day_after(self, counting: Counting, since: Day, n: Int) -> Day {
  require n >= 1

  claim result > since and @counts(counting, result)
  claim @counted(counting, since, result) == n and @counted(counting, since, result - 1) == n - 1

  var total = 0, day = since
  while total < n {
    day += 1
    if @counts(counting, day) { total += 1 }
  }

  day
}

// Whether two calendars have the same holidays, up to and including a day.
pub spec fn agree_through(a: Calendar, b: Calendar, last: Int) -> Bool {
  every day: Int {
    if day <= last { a.holidays.has(day) == b.holidays.has(day) }
  }
}

pub proof fn counts_agree(a: Calendar, b: Calendar, counting: Counting, since: Int, through: Int) {
  require agree_through(a, b, through)

  claim a.counted(counting, since, through) == b.counted(counting, since, through)
  decreases max(through - since, 0)

  if since < through { counts_agree(a, b, counting, since, through - 1) }
}
