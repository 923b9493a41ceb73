// Compares a case with a model that's written from NOTES.md, and ticks off each day as it passes.
// The real case is only brought up to date when someone happens to look.
import time
import ./calendar { Calendar }
import ./parties { id_of }
import ./terms { Counting, Limit, RequestRules }
import ./ties { Tie }

type Small = Int where 0 <= it <= 4

data SmallTerms {
  limit: Small,
  counting: Counting,
  by_default: Verdict,
  count: Small,
  within: Small,
  between: Small,
  appeal: Small,  // 0 if there's no appeal
}

fn SmallTerms.terms(self) -> Terms {
  requests = RequestRules {
    max_count: @count,
    within_days: @within * 2 + 1,
    days_between: @between,
  }

  Terms {
    limit_days: @limit * 2 + 1,
    counting: @counting,
    by_default: @by_default,
    requests,
    appeal_days: Limit.of(@appeal * 2 - 1),
  }
}

data Model {
  terms: Terms,
  days_left: Int,     // not including today
  days_run: Int = 0,  // the counted days that have begun while the clock was running
  is_today_counted: Bool = false,
  is_paused: Bool = false,
  requests: Int = 0,
  days_since_answer: Int = 0,
  outcome: (Verdict, time.Date)? = none,
  is_deemed: Bool = false,
  earlier: List<(Verdict, time.Date)> = [],
  has_appealed: Bool = false,
  days_to_appeal: Int? = none,  // not including today, and none while there can be no appeal
}

fn Model.end_round(edit self, verdict: Verdict, date: time.Date) {
  @outcome = (verdict, date)
  if verdict is :refused and not @has_appealed and @terms.appeal_days is some(days) {
    @days_to_appeal = days
  }
}

fn Model.pass_midnight(edit self, ended: time.Date, begun: time.Date, holidays: Set<Text>) {
  if @outcome is none and not @is_paused and @days_left == 0 {
    @end_round(@terms.by_default, ended)
    @is_deemed = true
  }

  counts =
    @terms.counting is :calendar_days or (begun.weekday() <= 5 and not holidays.has("{begun}"))
  if @days_to_appeal is some(days) {
    @days_to_appeal = if days == 0 { none } else { days - Int(counts) }
  }

  if @outcome is not none or @is_paused { return }
  @is_today_counted = counts
  @days_left -= Int(@is_today_counted)
  @days_run += Int(@is_today_counted)
  @days_since_answer += Int(@is_today_counted)
  expect @days_run <= @terms.limit_days + 1
}

fn Model.ask(edit self) -> Bool {
  rules = @terms.requests
  day_number = @days_run + Int(not @is_today_counted)
  if @outcome is not none or @is_paused or @requests == rules.max_count { return false }
  if day_number > rules.within_days or day_number > @terms.limit_days { return false }
  if @requests > 0 and @days_since_answer < rules.days_between { return false }
  @is_paused = true
  @is_today_counted = false
  @requests += 1
  @days_since_answer = 0
  @days_left = max(@days_left, 1)
  true
}

fn Model.answer(edit self) -> Bool { @outcome is none and replace(edit @is_paused, false) }

fn Model.decide(edit self, verdict: Verdict, today: time.Date) -> Bool {
  if @outcome is not none { return false }
  @end_round(verdict, today)
  true
}

fn Model.start_round(edit self) {
  replaced = @outcome else panic("it was decided")
  self = Model {
    terms: @terms,
    days_left: @terms.limit_days,
    earlier: @earlier + [replaced],
    has_appealed: @has_appealed,
  }
}

fn Model.appeal(edit self) -> Bool {
  if @days_to_appeal is none { return false }
  @has_appealed = true
  @terms.by_default = :refused
  @start_round()
  true
}

fn Model.set_aside(edit self, has_tie: Bool) -> Bool {
  if not has_tie or @outcome is none { return false }
  @start_round()
  true
}

type Agency = fire | health

type Step =
  | pass_days(Small)
  | ask(Agency)
  | answer(Agency)
  | ask_and_answer(Agency, Small)
  | decide(Agency, Verdict)
  | appeal(Agency)
  | refuse_and_appeal(Agency, Small)
  | set_aside(Agency, Bool)  // whether the round's officer turns out to have a tie
  | set_holiday(Small, Bool)
  | look

type World {
  case: Case,
  calendar: Calendar,
  date: time.Date,
  models: List<Model>,
  holidays: Set<Text>,
}

pub fn bistro_case(day: Day) -> Case {
  business = Party { id: id_of("B1"), name: "Bistro" }
  application = Application { license_type: "restaurant", description: "Forty seats", business }
  Case("ann", day, application, [Party { id: id_of("P1"), name: "Pat" }])
}

fn World.today(self) -> Today { Today { day: @date.day_number(), calendar: copy @calendar } }

fn World.in_days(self, days: Int) -> time.Date { @date.plus_days(days) else panic("it's 2027") }

fn works(action: fn() fails Refusal) -> Bool {
  action() catch _ { return false }
  true
}

// Each round has an officer of its own.
fn World.officer(self, agency: Agency) -> Text { "olga-{@models[Int(agency)].earlier.size}" }

fn World.assign(edit self, agency: Agency) {
  @case.assign(agency.name, @officer(agency), Ties(), @today())
}

fn dated(decision: Decision) -> (Verdict, time.Date) {
  (decision.verdict, calendar.date_of(decision.on))
}

fn World.take_step(edit self, step: Step) {
  today = @today()
  match step {
    :pass_days(days) => for _ in 0..days {
      begun = @in_days(1)
      for edit model in @models { model.pass_midnight(@date, begun, @holidays) }
      @date = begun
    }
    :ask(agency) => {
      expect works(() => @case.ask(agency.name, @officer(agency), "Why?", today))
        == @models[Int(agency)].ask()
    }
    :answer(agency) =>
      expect works(() => @case.answer(agency.name, today.day)) == @models[Int(agency)].answer()
    :ask_and_answer(agency, days) => for part in [
      Step.ask(agency),
      :pass_days(days),
      :answer(agency),
    ] {
      @take_step(part)
    }
    :decide(agency, verdict) => {
      expect works(
        () => @case.decide(agency.name, @officer(agency), verdict, "Because", Ties(), today)
      ) == @models[Int(agency)].decide(verdict, @date)
    }
    :appeal(agency) => {
      refuser = @officer(agency)
      was_deemed = @models[Int(agency)].is_deemed
      @case.settle(today)
      has_appealed = works(() => @case.appeal(agency.name, today))
      expect has_appealed == @models[Int(agency)].appeal()
      if has_appealed {
        expect works(() => @case.assign(agency.name, refuser, Ties(), today)) == was_deemed
        @assign(agency)
      }
    }
    :refuse_and_appeal(agency, days) => for part in [
      Step.decide(agency, :refused),
      :pass_days(days),
      :appeal(agency),
    ] {
      @take_step(part)
    }
    :set_aside(agency, has_tie) => {
      var ties = Ties()
      tie = Tie { reason: "Aunt", recorded_by: "cleo", recorded_at: Moment.epoch() }
      _ = ties.record(if has_tie { @officer(agency) } else { "other" }, id_of("P1"), tie)
      @case.settle(today)
      is_set_aside = works(() => @case.set_aside(agency.name, ties, today.day))
      expect is_set_aside == @models[Int(agency)].set_aside(has_tie)
      if is_set_aside { @assign(agency) }
    }
    :set_holiday(ahead, is_holiday) => {
      date = @in_days(ahead + 1)
      @calendar.set_holiday(date.day_number(), if is_holiday { "Holiday" } else { none }, today.day)
      if is_holiday { @holidays.add("{date}") } else { @holidays.swap_remove("{date}") }
    }
    :look => {
      @case.settle(today)
      for agency in Agency.all {
        referral = @case.referrals[agency.name]
        model = @models[Int(agency)]
        expect referral.decision().map(dated) == model.outcome
        expect referral.earlier_decisions.map(dated) == model.earlier
        expect (referral.appeal_by(today) is none) == (model.days_to_appeal is none)
        expect (referral.appeal_by(today) == today.day) == (model.days_to_appeal == 0)
      }
    }
  }
}

test "a case agrees with a model that counts day by day" (
  terms: [SmallTerms; 2],
  start: Small,
  steps: List<Step>,
) {
  date = time.Date.of(2027, 3, 3 + start) else panic("that's a date")
  var world = World {
    case: bistro_case(date.day_number()),
    calendar: Calendar(),
    date,
    models: [],
    holidays: Set(),
  }

  for agency in Agency.all {
    given = terms[Int(agency)].terms()
    world.case.refer(agency.name, given, date.day_number())
    world.models.push(Model { terms: given, days_left: given.limit_days })
    world.assign(agency)
  }

  for step in steps { world.take_step(step) }

  // Let every clock run out, so that each run ends by comparing dates.
  for agency in Agency.all { world.take_step(:answer(agency)) }
  for _ in 0..8 { world.take_step(:pass_days(4)) }
  world.take_step(:look)
  all_approved = world.models.all(model => model.outcome is some((:approved, _)))
  expect works(() => world.case.issue_license(Ties(), world.date.day_number())) == all_approved
}
