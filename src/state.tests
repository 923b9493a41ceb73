// Each test breaks a rule in `State.rules` on purpose, as a route with a bug might.
import ./calendar { Day, Today }
import ./cases { bistro_case }
import ./desk
import ./history { Entry, Event }
import ./parties { Party, PartyId, id_of }
import ./people { Role }
import ./refusals { Refusal }
import ./terms { RequestRules, Verdict }
import ./ties { Tie }

const now = Moment.epoch()
const partner = Party { id: id_of("P9"), name: "Partner" }

const fire_terms = Terms {
  limit_days: 5,
  counting: :working_days,
  by_default: :refused,
  requests: RequestRules { max_count: 2, within_days: 5 },
  appeal_days: 2,
}

// Has one case, which fire has assigned to Fay, who is an officer of `agency`.
fn desk_with_case(agency: Str) -> State {
  var state = State {}, case = bistro_case(0)
  state.agencies.put("fire", Agency { name: "Fire", terms: fire_terms })
  state.people.put("fay", Person { name: "Fay", role: :officer, agency, token_hash: none })
  state.people.put("finn", Person {
    name: "Finn",
    role: :officer,
    agency: "fire",
    token_hash: none,
  })

  state.people.put("cleo", Person { name: "Cleo", role: :clerk, agency: none, token_hash: none })
  for id in ["ann", "bo"] {
    state.people.put(id, Person { name: id, role: :applicant, agency: none, token_hash: none })
  }

  case.refer("fire", fire_terms, 0)
  case.assign("fire", "fay", Ties(), state.calendar.today(now))
  state.cases.put("1", case)
  state
}

// Has Fay decide, without looking at the stored ties.
fn decided(before: State, verdict: Verdict) -> State {
  var after = copy before, case = before.cases.get("1") else panic("it was added")
  case.decide("fire", "fay", verdict, none, Ties(), before.calendar.today(now))
  after.cases.put("1", case)
  record(edit after)
  after
}

fn record(edit state: State) {
  state.history.append("1", Entry {
    event: Event { kind: :filed },
    on: 0,
    by: none,
    recorded_at: now,
  })
}

fn add_tie(edit state: State, id: PartyId = id_of("P1")) {
  _ = state.ties.record("fay", id, Tie { reason: "Aunt", recorded_by: "fay", recorded_at: now })
}

// Returns the name of the rule that the change breaks, or "".
fn broken(before: State, after: State, user: Str = "fay", day: Int = 0) -> Text {
  var tx = saved_state.fake_tx(user, now + 24h * day)
  saved_state.run_rules(before, after, edit tx)
  tx.broken_rule.map(failure => "{failure}") else ""
}

test "an officer decides in person, for their agency, and with no tie" {
  var before = desk_with_case("fire")
  expect broken(before, decided(before, :approved)) == ""
  expect broken(before, decided(before, :approved), "cleo").contains("in person")

  elsewhere = desk_with_case("health")
  expect broken(elsewhere, decided(elsewhere, :approved)).contains("their agency")

  add_tie(edit before)
  expect broken(before, decided(before, :approved)).contains("no tie")
}

test "an officer can't decide with a tie to an owner who is known from another case" {
  var before = desk_with_case("fire")
  add_tie(edit before, partner.id)
  expect broken(before, decided(before, :approved)) == ""

  _ = before.ties.learn_owners(bistro_case(0).application.business, [partner])
  expect broken(before, decided(before, :approved)).contains("no tie")
}

test "a referral or a new owner makes all of a case's owners known, for good" {
  var before = desk_with_case("fire"), case = bistro_case(0)
  before.cases.put("1", case)
  if each(false, true) { case.add_owner(partner) } else { case.refer("fire", fire_terms, 0) }

  var after = copy before
  after.cases.put("1", case)
  record(edit after)
  _ = after.ties.learn_owners(case.application.business, [partner])
  expect broken(before, after).contains("owners known")

  _ = after.ties.learn_owners(case.application.business, case.owners)
  expect broken(before, after, "cleo") == ""
  expect broken(after, State { ..copy after, ties: Ties() }).contains("owner is never removed")
}

test "a decision is never changed" {
  open = desk_with_case("fire")
  var after = decided(open, :approved)
  record(edit after)
  expect broken(decided(open, :refused), after).contains("decision is never changed")
}

test "each change to a case is in its history" {
  before = desk_with_case("fire")
  var after = decided(before, :approved)
  after.history = History()
  expect broken(before, after).contains("in its history")
}

// Returns the state after a change to its case that leaves nothing in the history.
fn unrecorded(before: State, change: fn(edit Case) fails Refusal) -> State {
  var after = copy before, case = before.cases.get("1") else panic("it was added")
  change(edit case)
  after.cases.put("1", case)
  after
}

fn desk_with_request() -> State {
  unrecorded(desk_with_case("fire"), case => case.ask("fire", "fay", "Why?", Calendar().today(now)))
}

test "only until the upgrade has finished may an extra day be marked with no history" {
  var before = desk_with_request()
  var after = unrecorded(before, case => case.mark_extra_day("fire"))
  expect broken(before, after) == ""
  after.finish_upgrade()
  expect broken(before, after) == ""

  before.finish_upgrade()
  expect broken(before, after).contains("in its history")
  expect broken(before, desk_with_request()).contains("never undone")
}

type OtherEdit = decide | answer | unassign | refer | add_owner | withdraw | refile

test "the upgrade is excused nothing else" {
  before = desk_with_request()
  today = before.calendar.today(now)
  other_edit = each(OtherEdit.all)
  var after = unrecorded(before, case => {
    case.mark_extra_day("fire")
    match other_edit {
      :decide => case.decide("fire", "fay", :approved, none, Ties(), today)
      :answer => case.answer("fire", today.day)
      :unassign => case.unassign("fire")
      :refer => case.refer("health", fire_terms, today.day)
      :add_owner => case.add_owner(partner)
      :withdraw => case.withdraw(today)
      :refile => case = bistro_case(0)
    }
  })

  after.finish_upgrade()
  expect broken(before, after).contains("in its history")
}

test "the upgrade can't add a case, or mark an agency that never asked" {
  before = desk_with_case("fire")
  var after = unrecorded(before, case => case.mark_extra_day("fire"))
  after.finish_upgrade()
  expect broken(before, after).contains("in its history")
  expect broken(State {}, after).contains("in its history")
}

test "history, ties and people are never removed" {
  var before = desk_with_case("fire")
  record(edit before)
  add_tie(edit before)
  expect broken(before, State { ..copy before, history: History() }).contains("history is never")
  expect broken(before, State { ..copy before, ties: Ties() }).contains("tie is never")
  expect broken(before, State { ..copy before, people: store.Table() }).contains("person is never")
}

fn changed(before: State, change: fn(edit Case) fails Refusal) -> State {
  var after = unrecorded(before, change)
  record(edit after)
  after
}

// Day 0 is a Thursday, so fire's fifth working day is day 7.
fn on(day: Day) -> Today { Today { day, calendar: Calendar() } }

const clock_rule: Str = "a clock starts, pauses and ends"

test "a default can't be saved early, or with another date" {
  before = desk_with_case("fire")
  lapsed = changed(before, case => case.settle(on(8)))
  expect broken(before, lapsed, "", each(8, 400)) == ""
  expect broken(before, lapsed, "", 7).contains(clock_rule)

  var other_calendar = Calendar()
  other_calendar.set_holiday(1, "Invented", 0)
  misdated = changed(before, case => case.settle(Today { day: 400, calendar: copy other_calendar }))
  expect broken(before, misdated, "", 400).contains(clock_rule)
}

test "a route can't decide, ask or withdraw as of another day" {
  before = desk_with_case("fire")
  step = each(0..3)
  (claimed, real) = each((7, 7), (7, 8), (5, 6), (6, 5))
  after = changed(before, case => match step {
    0 => case.decide("fire", "fay", :approved, none, Ties(), on(claimed))
    1 => case.ask("fire", "fay", "Why?", on(claimed))
    else => case.withdraw(on(claimed))
  })

  // Stopping a clock leaves no date on it, so a withdrawal only has to be in time.
  is_fair = claimed == real or (step == 2 and real <= 7)
  user = if step == 2 { "ann" } else { "fay" }
  expect broken(before, after, user, real).contains(clock_rule) == not is_fair
}

test "an answer restarts a clock from the day that it's saved" {
  before = desk_with_request()
  answered = changed(before, case => case.answer("fire", 20))
  expect broken(before, answered, "ann", 20) == ""
  expect broken(before, answered, "ann", each(19, 21)).contains(clock_rule)
}

test "a referral starts today, with its agency's terms, and never starts again" {
  var before = desk_with_case("fire")
  _ = before.ties.learn_owners(bistro_case(0).application.business, bistro_case(0).owners)
  before.agencies.put("health", Agency { name: "Health", terms: fire_terms })
  referred = changed(before, case => case.refer("health", fire_terms, 3))
  expect broken(before, referred, "cleo", 3) == ""
  expect broken(before, referred, "cleo", 2).contains(clock_rule)

  other_terms = Terms { ..fire_terms, by_default: :approved }
  mistaken = changed(before, case => case.refer("health", other_terms, 3))
  expect broken(before, mistaken, "cleo", 3).contains(clock_rule)

  restarted = changed(before, case => {
    case = bistro_case(0)
    case.refer("fire", fire_terms, 3)
  })

  expect broken(before, restarted, "cleo", 3).contains(clock_rule)
}

test "outside the upgrade, an extra day can't be marked even with a history entry" {
  var before = desk_with_request()
  before.finish_upgrade()
  expect broken(before, changed(before, case => case.mark_extra_day("fire"))).contains(clock_rule)
}

test "a holiday or a time zone can't change a day that has begun" {
  before = desk_with_case("fire")
  var after = copy before
  after.calendar.set_holiday(3, "Holiday", 0)
  expect broken(before, after, day: 2) == ""
  expect broken(before, after, day: 3).contains("only after today")
  expect broken(after, before, day: 3).contains("only after today")

  after = copy before
  after.calendar.set_time_zone("Asia/Tokyo")
  expect broken(before, after) == ""
  after.calendar.set_time_zone("America/Chicago")
  expect broken(before, after).contains("only after today")
}

// Returns everyone who may make a change, out of two applicants, two officers, a clerk, an
// administrator and a job.
fn who_may(before: State, change: fn(edit Case) fails Refusal, day: Int = 0) -> Text {
  var after = changed(before, change)
  case = after.cases.get("1") else panic("it was added")
  _ = after.ties.learn_owners(case.application.business, case.owners)
  users: List<Text> = ["ann", "bo", "fay", "finn", "cleo", "admin:ada", ""]
  users.filter(user => broken(before, after, user, day) == "").map(user => "<{user}>").join("")
}

test "only the assigned officer asks or decides, and only the applicant answers" {
  var assigned = desk_with_case("fire")
  expect who_may(assigned, case => case.ask("fire", "fay", "Why?", on(0))) == "<fay>"
  expect who_may(desk_with_request(), case => case.answer("fire", 0)) == "<ann>"
  expect who_may(desk_with_case("health"), case => case.ask("fire", "fay", "Why?", on(0))) == ""
  expect who_may(assigned, case => {
    case.assign("fire", "finn", Ties(), on(0))
    case.decide("fire", "finn", :approved, none, Ties(), on(0))
  }) == ""

  add_tie(edit assigned)
  expect who_may(assigned, case => case.ask("fire", "fay", "Why?", on(0))) == ""
}

test "a clerk assigns an untied officer of the agency, who may also take a free referral" {
  assigned = desk_with_case("fire")
  expect who_may(assigned, case => case.assign("fire", "finn", Ties(), on(0))) == "<cleo>"
  expect who_may(assigned, case => case.assign("fire", "ann", Ties(), on(0))) == ""

  var free = unrecorded(assigned, case => case.unassign("fire"))
  expect who_may(free, case => case.assign("fire", "fay", Ties(), on(0))) == "<fay><cleo>"
  add_tie(edit free)
  expect who_may(free, case => case.assign("fire", "fay", Ties(), on(0))) == ""
}

test "only a clerk refers, adds an owner or licenses, and a referred case is its applicant's to withdraw" {
  assigned = desk_with_case("fire")
  submitted = unrecorded(assigned, case => case = bistro_case(0))
  expect who_may(submitted, case => case.refer("fire", fire_terms, 0)) == "<cleo>"
  expect who_may(assigned, case => case.add_owner(partner)) == "<cleo>"
  expect who_may(decided(assigned, :approved), case => case.issue_license(Ties(), 0)) == "<cleo>"
  expect who_may(decided(assigned, :approved), case => case.issue_license(Ties(), 0), day: 1) == ""
  expect who_may(submitted, case => case.withdraw(on(0))) == "<ann><cleo>"
  expect who_may(assigned, case => case.withdraw(on(0))) == "<ann>"
  expect who_may(assigned, case => case.withdraw(on(0)), day: 1) == ""
}

test "an applicant files in their own name, and nobody files over a case or drops its owners" {
  submitted = unrecorded(desk_with_case("fire"), case => case = bistro_case(0))
  var empty = copy submitted, filed = copy submitted
  empty.cases.remove("1")
  record(edit filed)
  expect broken(empty, filed, "ann") == ""
  expect broken(empty, filed, each("bo", "cleo")).contains("is filed")
  expect broken(empty, filed, "ann", day: 1).contains("is filed")

  was = bistro_case(0)
  expect who_may(submitted, case => case = Case("bo", 0, was.application, was.owners)) == ""
  expect who_may(submitted, case => case = Case("ann", 0, was.application, [partner])) == ""
}

test "an officer who leaves after a default isn't left holding it if the clock is set back" {
  var state = desk_with_case("fire")
  moved = Person { name: "Fay", role: :officer, agency: "health", token_hash: none }
  state.people.put("fay", moved)
  tx = saved_state.fake_tx("", now + 24h * 8)
  desk.take_off(edit state, tx, Set.of([Text("fay")]), "1", "admin:ada", on(8))
  case = state.cases.get("1") else panic("it was added")
  expect case.referrals["fire"].decision()?.on == 7
  expect state.history.entries.get(("1", 0))?.event.kind == :deemed_refused
}

test "an officer who has moved keeps a referral that they've taken for their new agency" {
  var state = unrecorded(desk_with_case("health"), case => {
    case.refer("health", fire_terms, 0)
    case.assign("health", "fay", Ties(), on(0))
  })

  state.people.put("fay", Person { name: "Fay", role: :officer, agency: "health", token_hash: "f" })
  tx = saved_state.fake_tx("", now)
  desk.take_off(edit state, tx, Set.of([Text("fay")]), "1", "admin:ada", on(0))
  case = state.cases.get("1") else panic("it was added")
  expect case.referrals["fire"].assignee() is none and case.referrals["health"].assignee() == "fay"
}

// Ties that aren't the stored ones.
fn imagined_tie() -> Ties {
  var state = State {}
  add_tie(edit state)
  state.ties
}

test "only a clerk sets a decision aside, for a tie that's on record, and the round starts today" {
  var before = decided(desk_with_case("fire"), each(Verdict.all))
  after = changed(before, case => case.set_aside("fire", imagined_tie(), 0))
  expect broken(before, after, "cleo").contains("replaced only")

  add_tie(edit before)
  expect who_may(before, case => case.set_aside("fire", imagined_tie(), 0)) == "<cleo>"
  expect who_may(before, case => case.set_aside("fire", imagined_tie(), 0), day: 1) == ""
  expect who_may(before, case => {
    case.set_aside("fire", imagined_tie(), 0)
    case.assign("fire", "finn", Ties(), on(0))
  }) == ""
}

test "a decision that's replaced is kept as it was, and isn't made up" {
  var open = desk_with_case("fire")
  add_tie(edit open)
  approved = changed(decided(open, :approved), case => case.set_aside("fire", imagined_tie(), 0))
  var refused = changed(decided(open, :refused), case => case.set_aside("fire", imagined_tie(), 0))
  record(edit refused)
  expect broken(decided(open, :approved), refused, "cleo").contains("decision is never changed")
  expect broken(approved, refused, "cleo").contains("decision is never changed")
  expect broken(open, refused, "cleo").contains(clock_rule)
}

test "no license issues on a tied officer's approval, but one that has issued stands" {
  var approved = decided(desk_with_case("fire"), :approved)
  var licensed = changed(approved, case => case.issue_license(Ties(), 0))
  add_tie(edit approved)
  expect broken(approved, changed(approved, case => case.issue_license(Ties(), 0)), "cleo")
    .contains("no license issues")

  add_tie(edit licensed)
  expect who_may(licensed, case => case.add_owner(partner)) == "<cleo>"
}

test "only the applicant appeals, and not once the time for it has passed" {
  before = decided(desk_with_case("fire"), :refused)
  expect who_may(before, case => case.appeal("fire", on(4)), day: 4) == "<ann>"
  expect who_may(before, case => case.appeal("fire", on(4)), day: 3) == ""

  var other_calendar = Calendar()
  other_calendar.set_holiday(1, "Invented", 0)
  late =
    changed(before, case => case.appeal("fire", Today { day: 5, calendar: copy other_calendar }))
  expect broken(before, late, "ann", 5).contains("replaced only")
}

test "a default can be appealed in the change that saves it, but can't come early" {
  before = desk_with_case("fire")
  after = changed(before, case => {
    case.settle(on(8))
    case.appeal("fire", on(8))
  })

  expect broken(before, after, "ann", 8) == ""
  expect broken(before, after, "ann", 7).contains(clock_rule)
}

test "an appeal can't be passed off as a setting aside, or undone" {
  var refused = decided(desk_with_case("fire"), :refused)
  add_tie(edit refused)
  appealed = changed(refused, case => case.appeal("fire", on(0)))
  expect broken(refused, appealed, "cleo").contains("only the right person")

  var restored = changed(refused, case => case.set_aside("fire", imagined_tie(), 0))
  record(edit restored)
  expect broken(appealed, restored, each("ann", "cleo")).contains("replaced only")
}

test "a tied officer's default blocks a license, and is cause to set it aside" {
  var open = unrecorded(desk_with_case("fire"), case => {
    case = bistro_case(0)
    case.refer("fire", Terms { ..fire_terms, by_default: :approved }, 0)
    case.assign("fire", "fay", Ties(), on(0))
  })

  var lapsed = unrecorded(open, case => case.settle(on(8)))
  expect who_may(lapsed, case => case.issue_license(Ties(), 8), day: 8) == "<cleo>"
  expect who_may(lapsed, case => case.set_aside("fire", imagined_tie(), 8), day: 8) == ""

  add_tie(edit lapsed)
  expect who_may(lapsed, case => case.issue_license(Ties(), 8), day: 8) == ""
  expect who_may(lapsed, case => case.set_aside("fire", imagined_tie(), 8), day: 8) == "<cleo>"
}

test "nobody is taken off a referral once its time has run out, even if that isn't saved yet" {
  open = desk_with_case("fire")
  expect broken(open, changed(open, case => case.unassign("fire")), "cleo", 7) == ""

  before = if each(false, true) { open } else { unrecorded(open, case => case.settle(on(8))) }
  after = changed(before, case => case.unassign("fire"))
  expect broken(before, after, "cleo", 8).contains(clock_rule)
}
