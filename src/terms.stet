// What the law gives an agency: its time limit, its default, and its rules for requests and
// appeals.
import json { Json }

pub type Verdict is Json = approved | refused
pub type Counting is Json = working_days | calendar_days

pub type Limit = Int where 1 <= it <= 1000
pub type Days = Int where 0 <= it <= 1000
pub type RequestCount = Int where 0 <= it <= 100

// When and how often an agency may ask the applicant for information. Its days are counted days.
pub data RequestRules is Json {
  max_count: RequestCount,
  within_days: Limit,      // A request has to be made by this day of the agency's time.
  days_between: Days = 0,  // The next request has to wait until this day after an answer.
}

pub data Terms is Json {
  limit_days: Limit,
  counting: Counting,
  by_default: Verdict,
  requests: RequestRules,
  appeal_days: Limit? = none,  // none if a refusal can't be appealed
}
