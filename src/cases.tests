// Compares a case with a model that's written from NOTES.md, and ticks off each day as it passes.
// The real case is only brought up to date when someone happens to look.
import time
import ./calendar { Calendar }
import ./parties { id_of }
import ./terms { Counting, RequestRules }

type Small = Int where 0 <= it <= 4

data SmallTerms {
  limit: Small,
  counting: Counting,
  by_default: Verdict,
  count: Small,
  within: Small,
  between: Small,
}

fn SmallTerms.terms(self) -> Terms {
  requests = RequestRules {
    max_count: @count,
    within_days: @within * 2 + 1,
    days_between: @between,
  }

  Terms { limit_days: @limit * 2 + 1, counting: @counting, by_default: @by_default, requests }
}

data Model {
  terms: Terms,
  days_left: Int,     // not including today
  days_run: Int = 0,  // the counted days that have begun while the clock was running
  is_today_counted: Bool = false,
  is_paused: Bool = false,
  requests: Int = 0,
  days_since_answer: Int = 0,
  outcome: (Verdict, time.Date)? = none,
}

fn Model.pass_midnight(edit self, ended: time.Date, begun: time.Date, holidays: Set<Text>) {
  if @outcome is not none or @is_paused { return }
  if @days_left == 0 {
    @outcome = (@terms.by_default, ended)
    return
  }

  @is_today_counted =
    @terms.counting is :calendar_days or (begun.weekday() <= 5 and not holidays.has("{begun}"))
  @days_left -= Int(@is_today_counted)
  @days_run += Int(@is_today_counted)
  @days_since_answer += Int(@is_today_counted)
  expect @days_run <= @terms.limit_days + 1
}

fn Model.ask(edit self) -> Bool {
  rules = @terms.requests
  day_number = @days_run + Int(not @is_today_counted)
  if @outcome is not none or @is_paused or @requests == rules.max_count { return false }
  if day_number > rules.within_days or day_number > @terms.limit_days { return false }
  if @requests > 0 and @days_since_answer < rules.days_between { return false }
  @is_paused = true
  @is_today_counted = false
  @requests += 1
  @days_since_answer = 0
  @days_left = max(@days_left, 1)
  true
}

fn Model.answer(edit self) -> Bool { @outcome is none and replace(edit @is_paused, false) }

fn Model.decide(edit self, verdict: Verdict, today: time.Date) -> Bool {
  if @outcome is not none { return false }
  @outcome = (verdict, today)
  true
}

type Agency = fire | health

type Step =
  | pass_days(Small)
  | ask(Agency)
  | answer(Agency)
  | ask_and_answer(Agency, Small)
  | decide(Agency, Verdict)
  | set_holiday(Small, Bool)
  | look

type World {
  case: Case,
  calendar: Calendar,
  date: time.Date,
  models: List<Model>,
  holidays: Set<Text>,
}

pub fn bistro_case(day: Day) -> Case {
  business = Party { id: id_of("B1"), name: "Bistro" }
  application = Application { license_type: "restaurant", description: "Forty seats", business }
  Case("ann", day, application, [Party { id: id_of("P1"), name: "Pat" }])
}

fn World.today(self) -> Today { Today { day: @date.day_number(), calendar: copy @calendar } }

fn World.in_days(self, days: Int) -> time.Date { @date.plus_days(days) else panic("it's 2027") }

fn works(action: fn() fails Refusal) -> Bool {
  action() catch _ { return false }
  true
}

fn World.take_step(edit self, step: Step) {
  today = @today()
  match step {
    :pass_days(days) => for _ in 0..days {
      begun = @in_days(1)
      for edit model in @models { model.pass_midnight(@date, begun, @holidays) }
      @date = begun
    }
    :ask(agency) => {
      expect works(() => @case.ask(agency.name, "olga", "Why?", today))
        == @models[Int(agency)].ask()
    }
    :answer(agency) =>
      expect works(() => @case.answer(agency.name, today.day)) == @models[Int(agency)].answer()
    :ask_and_answer(agency, days) => for part in [
      Step.ask(agency),
      :pass_days(days),
      :answer(agency),
    ] {
      @take_step(part)
    }
    :decide(agency, verdict) => {
      expect works(() => @case.decide(agency.name, "olga", verdict, "Because", Ties(), today))
        == @models[Int(agency)].decide(verdict, @date)
    }
    :set_holiday(ahead, is_holiday) => {
      date = @in_days(ahead + 1)
      @calendar.set_holiday(date.day_number(), if is_holiday { "Holiday" } else { none }, today.day)
      if is_holiday { @holidays.add("{date}") } else { @holidays.swap_remove("{date}") }
    }
    :look => {
      @case.settle(today)
      for agency in Agency.all {
        decision = @case.referrals[agency.name].decision()
        expect decision.map(made => (made.verdict, calendar.date_of(made.on)))
          == @models[Int(agency)].outcome
      }
    }
  }
}

test "a case agrees with a model that counts day by day" (
  terms: [SmallTerms; 2],
  start: Small,
  steps: List<Step>,
) {
  date = time.Date.of(2027, 3, 3 + start) else panic("that's a date")
  var world = World {
    case: bistro_case(date.day_number()),
    calendar: Calendar(),
    date,
    models: [],
    holidays: Set(),
  }

  for agency in Agency.all {
    given = terms[Int(agency)].terms()
    world.case.refer(agency.name, given, date.day_number())
    world.case.assign(agency.name, "olga", Ties(), world.today())
    world.models.push(Model { terms: given, days_left: given.limit_days })
  }

  for step in steps { world.take_step(step) }

  // Let every clock run out, so that each run ends by comparing dates.
  for agency in Agency.all { world.take_step(:answer(agency)) }
  for _ in 0..8 { world.take_step(:pass_days(4)) }
  world.take_step(:look)
  all_approved = world.models.all(model => model.outcome is some((:approved, _)))
  expect works(() => world.case.issue_license(Ties(), world.date.day_number())) == all_approved
}
