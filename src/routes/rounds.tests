import tasks
import server/scenarios { Reply, TestClient, kill, start }
import ../scenes {
  Cast, a_question, a_reason, a_tie_found, admin, an_answer, appealable, approval, last_entry,
  on_date, on_march, one_request_fire, queue, refusal, refused, set_terms, some_grounds,
  strict_health, take_and_decide, take_up, tie, with_cast,
}

with scenarios

// Ann's case is referred to both agencies on Monday, March 1.
fn with_case(scene: fn(Cast, Text)) {
  with_cast(cast => {
    set_terms("fire", appealable(one_request_fire, 5))
    set_terms("health", appealable(strict_health, 7))
    scene(cast, cast.file_and_refer())
  })
}

fn Cast.set_aside(self, case: Str, agency: Str) -> Reply {
  @clerk.post("{case}/referrals/{agency}/set-aside", a_tie_found)
}

fn Cast.appeal(self, case: Str, agency: Str) -> Reply {
  @ann.post("{case}/referrals/{agency}/appeal", some_grounds)
}

// Returns the referral's `appeal_by`, having checked that Ann's queue agrees with it.
fn appeal_by(cast: Cast, case: Str, agency: Str) -> Text? {
  (shown, queued) = (cast.ann.get(case), cast.ann.get("/queue?task=appeal"))
  if not shown.json_at("referrals.{agency}").contains("appeal_by") {
    expect not queued.contains(agency)
    return none
  }

  day = shown.text_at("referrals.{agency}.appeal_by")
  expect queued.body.contains("\"agency\":\"{agency}\",\"deadline\":\"{day}\"")
  day
}

test "an approval that's set aside for a tie gives way to a new round, which may lapse" {
  with_case((cast, case) => {
    on_march(2)
    take_and_decide(cast.fay, case, "fire", approval)
    take_and_decide(cast.hal, case, "health", approval)

    on_march(3)
    readable = [copy case, "{case}/history", "/cases", "/queue"]
    before = [cast.ann, cast.hal].map(client => readable.map(path => client.get(path).body))
    expect tie(cast.clerk, "fay", "B1") == 201
    expect [cast.ann, cast.hal].map(client => readable.map(path => client.get(path).body)) == before
    for staff in [cast.clerk, admin()] {
      expect queue(staff) == "set_aside" and staff.get("/queue").text_at("items.0.agency") == "fire"
    }

    expect refused(cast.clerk.post("{case}/license", "")) == "409 decided_with_tie"
    expect refused(cast.set_aside(case, "health")) == "409 no_tie"

    on_march(4)
    shown = cast.set_aside(case, "fire")
    expect shown.text_at("status") == "in_review" and shown.json_at("decided_with_tie") == "[]"
    expect shown.text_at("referrals.fire.deadline") == "2027-03-18"
    expect shown.json_at("referrals.fire.earlier_decisions")
      == `[{"verdict":"approved","on":"2027-03-02","is_deemed":false,"officer":"fay"}]`
    expect last_entry(cast.ann, case) == `{"event":"set_aside","on":"2027-03-04","agency":"fire"}`
    for staff in [cast.clerk, cast.finn] {
      expect last_entry(staff, case).contains(`"by":"cleo","text":"The officer is a cousin`)
    }

    expect not cast.hal.get("{case}/history").contains("set_aside")
    expect queue(cast.finn) == "take_up" and queue(cast.fay) == ""
    expect refused(cast.set_aside(case, "fire")) == "409 no_tie"

    on_march(19)
    expect cast.ann.get(case).json_at("referrals.fire.decision")
      == `{"verdict":"approved","on":"2027-03-18","is_deemed":true}`
    expect cast.clerk.post("{case}/license", "").text_at("status") == "licensed"
    expect last_entry(cast.ann, case, 1)
      == `{"event":"deemed_approved","on":"2027-03-18","agency":"fire"}`
  })
}

test "a new round has all of its requests, and its own extra day" {
  with_case((cast, case) => {
    referral = "{case}/referrals/health"
    holly = scenes.add_officer("holly", "health")
    for (officer, last_day, extra_day) in [
      (cast.hal, "2027-03-21", "2027-03-22"),
      (holly, "2027-04-10", "2027-04-11"),
    ] {
      on_date(last_day)
      take_up(officer, case, "health")
      expect officer.post("{referral}/request", a_question).status() == 200
      expect cast.ann.post("{referral}/answer", an_answer).text_at("referrals.health.deadline")
        == extra_day
      expect officer.post("{referral}/decision", refusal).status() == 200
      expect tie(cast.clerk, officer.get("/me").text_at("id"), "P1") == 201
      expect cast.set_aside(case, "health").int_at("referrals.health.requests_made") == 0
    }

    expect cast.ann.get(case).int_at("referrals.health.earlier_decisions.size") == 2
  })
}

test "only a clerk sets a decision aside, with a reason, and not once the case is withdrawn" {
  with_case((cast, case) => {
    take_and_decide(cast.fay, case, "fire", approval)
    expect tie(cast.clerk, "fay", "B1") == 201
    for other in [cast.ann, cast.finn, admin()] {
      expect refused(other.post("{case}/referrals/fire/set-aside", a_tie_found))
        == "403 not_allowed"
    }

    expect cast.clerk.post("{case}/referrals/fire/set-aside", `{"reason":" "}`).status() == 400
    expect refused(cast.set_aside(case, "zoning")) == "404 not_referred"
    expect cast.ann.post("{case}/withdrawal", a_reason).status() == 200
    for agency in ["fire", "health"] {
      expect refused(cast.set_aside(case, agency)) == "409 case_closed"
    }
  })
}

test "clerks have a task for each tied decision, unless the case is refused" {
  with_case((cast, case) => {
    take_and_decide(cast.fay, case, "fire", approval)
    expect tie(cast.clerk, "fay", "P1") == 201
    expect queue(cast.clerk) == "assign set_aside"
    expect refused(cast.clerk.post("{case}/license", "")) == "409 not_all_approved"

    take_and_decide(cast.hal, case, "health", refusal)
    expect tie(cast.clerk, "hal", "P1") == 201
    expect queue(cast.clerk) == ""
    expect cast.set_aside(case, "health").text_at("status") == "in_review"
    expect queue(cast.clerk) == "assign set_aside"
  })
}

test "when a tie races a license, the license has issued or can't" {
  with_case((cast, case) => {
    take_and_decide(cast.fay, case, "fire", approval)
    take_and_decide(cast.hal, case, "health", approval)
    (issued, _, set) = simulate(
      only: [],
      () => tasks.all(
        () => cast.clerk.post("{case}/license", "").status(),
        () => tie(cast.fay, "fay", "B1"),
        () => cast.set_aside(case, "fire").status(),
      ),
    )

    expect (issued, set, cast.ann.get(case).text_at("status")) is (200, 409, "licensed")
      | (409, 409, "approved")
      | (409, 200, "in_review")
  })
}

test "an appeal goes to another officer of that agency alone, and may win the license" {
  with_case((cast, case) => {
    referral = "{case}/referrals/fire"
    on_march(2)
    take_and_decide(cast.hal, case, "health", approval)
    take_up(cast.fay, case, "fire")
    expect cast.fay.post("{referral}/request", a_question).status() == 200
    expect cast.ann.post("{referral}/answer", an_answer).status() == 200

    on_march(3)
    expect cast.fay.post("{referral}/decision", refusal).text_at("status") == "refused"
    expect appeal_by(cast, case, "fire") == "2027-03-10" and queue(cast.clerk) == ""
    expect refused(cast.appeal(case, "health")) == "409 nothing_to_appeal"

    on_march(10)
    shown = cast.appeal(case, "fire")
    expect shown.text_at("status") == "in_review"
    expect ["status", "referred_on", "deadline"].map(key => shown.text_at("referrals.fire.{key}"))
      == ["running", "2027-03-10", "2027-03-24"]
    expect shown.int_at("referrals.fire.requests_made") == 0
    expect not shown.json_at("referrals.fire").contains(`"decision"`)
    expect shown.text_at("referrals.fire.earlier_decisions.0.on") == "2027-03-03"
    expect last_entry(cast.fay, case).contains(`"by":"ann","text":"The back door was overlooked"`)
    expect refused(cast.appeal(case, "fire")) == "409 nothing_to_appeal"
    expect appeal_by(cast, case, "fire") is none

    expect queue(cast.finn) == "take_up" and queue(cast.fay) == ""
    for is_taken in [false, true] {
      if is_taken { take_up(cast.finn, case, "fire") }
      expect refused(cast.fay.post("{referral}/take", "")) == "403 same_officer"
      expect refused(cast.clerk.put("{referral}/officer", `{"officer":"fay"}`))
        == "403 same_officer"
      expect refused(cast.fay.post("{referral}/decision", refusal)) == "403 not_assigned"
    }

    expect cast.finn.post("{referral}/decision", approval).status() == 200
    licensed = cast.clerk.post("{case}/license", "")
    expect licensed.text_at("status") == "licensed"
    expect licensed.text_at("referrals.health.decision.on") == "2027-03-02"
    expect refused(cast.appeal(case, "fire")) == "409 case_closed"
  })
}

test "the time for an appeal is in the referral's counted days" {
  has_holiday = each(false, true)
  with_case((cast, case) => {
    on_march(3)
    take_and_decide(cast.fay, case, "fire", refusal)
    on_march(4)
    if has_holiday {
      expect admin().put("/calendar/holidays/2027-03-08", `{"name":"Spring"}`).status() == 204
    }

    on_march(11)
    expect appeal_by(cast, case, "fire") == if has_holiday { "2027-03-11" } else { none }
    if has_holiday {
      expect cast.appeal(case, "fire").status() == 200
    } else {
      expect refused(cast.appeal(case, "fire")) == "409 appeal_too_late"
    }
  })
}

test "an appeal keeps the referral's terms, is refused by default, and is the only one" {
  with_case((cast, case) => {
    on_march(2)
    take_and_decide(cast.hal, case, "health", approval)
    on_march(3)
    take_and_decide(cast.fay, case, "fire", refusal)
    on_march(4)
    set_terms("fire", appealable(one_request_fire.replace("10", "30"), 5))
    shown = cast.appeal(case, "fire")
    expect shown.text_at("referrals.fire.deadline") == "2027-03-18"
    expect shown.int_at("referrals.fire.terms.limit_days") == 10
    expect shown.text_at("referrals.fire.terms.by_default") == "refused"

    on_march(19)
    expect cast.ann.get(case).json_at("referrals.fire.decision")
      == `{"verdict":"refused","on":"2027-03-18","is_deemed":true}`
    expect cast.ann.get(case).text_at("status") == "refused"
    expect appeal_by(cast, case, "fire") is none
    expect refused(cast.appeal(case, "fire")) == "409 no_appeal_left"
  })
}

test "a deemed refusal can be appealed, and is in the history even if it wasn't saved first" {
  was_down = each(false, true)
  with_case((cast, case) => {
    on_march(2)
    take_and_decide(cast.finn, case, "fire", approval)
    on_march(20)
    if was_down { kill() }
    on_march(26)
    if was_down { start([]) } else { expect not has_saved_default(cast, case) }
    expect cast.ann.get(case).text_at("referrals.health.decision.on") == "2027-03-21"
    expect appeal_by(cast, case, "health") == "2027-03-28"
    expect cast.appeal(case, "health").text_at("referrals.health.deadline") == "2027-04-15"

    on_date("2027-04-16")
    for _ in 0..2 {
      history = cast.ann.get("{case}/history")
      expect history.int_at("items.size") == 7
      expect [4, 5, 6].map(
        at => "{history.text_at("items.{at}.event")} {history.text_at("items.{at}.on")}"
      ) == ["deemed_refused 2027-03-21", "appealed 2027-03-26", "deemed_refused 2027-04-15"]
      scenarios.wait(10s)
    }

    expect has_saved_default(cast, case)
  })
}

// Whether the history ends with a deemed decision that the job has saved.
fn has_saved_default(cast: Cast, case: Str) -> Bool {
  history = cast.ann.get("{case}/history")
  last = history.json_at("items.{history.int_at("items.size") - 1}")
  last.contains("deemed") and last.contains("recorded_at")
}

test "a case stays refused until each refusal is appealed, and can then be withdrawn" {
  with_case((cast, case) => {
    on_march(3)
    take_and_decide(cast.fay, case, "fire", refusal)
    take_and_decide(cast.hal, case, "health", refusal)
    on_march(4)
    shown = cast.appeal(case, "fire")
    expect shown.text_at("referrals.fire.deadline") == "2027-03-18"
    expect shown.text_at("status") == "refused"
    expect refused(cast.ann.post("{case}/withdrawal", a_reason)) == "409 case_closed"

    expect cast.hal.get(case).json_at("referrals.fire.earlier_decisions")
      == `[{"verdict":"refused","on":"2027-03-03","is_deemed":false}]`
    for path in [copy case, "{case}/history"] { expect not cast.hal.get(path).contains("door") }
    expect shown.json_at("referrals.fire.earlier_decisions.0")
      == `{"verdict":"refused","on":"2027-03-03","is_deemed":false,"reason":"There is no second exit"}`

    expect cast.appeal(case, "health").text_at("status") == "in_review"
    withdrawn = cast.ann.post("{case}/withdrawal", a_reason)
    for agency in ["fire", "health"] {
      expect withdrawn.text_at("referrals.{agency}.status") == "stopped"
      expect withdrawn.text_at("referrals.{agency}.earlier_decisions.0.verdict") == "refused"
      expect refused(cast.appeal(case, agency)) == "409 case_closed"
    }
  })
}

test "when an appeal's decision is set aside, the new round is still that appeal" {
  with_case((cast, case) => {
    on_march(2)
    take_and_decide(cast.hal, case, "health", approval)
    on_march(3)
    take_and_decide(cast.fay, case, "fire", refusal)
    on_march(4)
    expect cast.appeal(case, "fire").status() == 200
    on_march(5)
    take_and_decide(cast.finn, case, "fire", approval)

    on_march(8)
    expect tie(cast.clerk, "finn", "B1") == 201
    shown = cast.set_aside(case, "fire")
    expect shown.text_at("referrals.fire.deadline") == "2027-03-22"
    expect [0, 1].map(at => shown.text_at("referrals.fire.earlier_decisions.{at}.verdict"))
      == ["refused", "approved"]
    expect refused(cast.fay.post("{case}/referrals/fire/take", "")) == "403 same_officer"

    on_march(23)
    expect cast.ann.get(case).json_at("referrals.fire.decision")
      == `{"verdict":"refused","on":"2027-03-22","is_deemed":true}`
    expect refused(cast.appeal(case, "fire")) == "409 no_appeal_left"
  })
}

test "only the applicant appeals, with grounds" {
  with_case((cast, case) => {
    take_and_decide(cast.fay, case, "fire", refusal)
    path = "{case}/referrals/fire/appeal"
    for staff in [cast.clerk, cast.finn, admin()] {
      expect refused(staff.post(path, some_grounds)) == "403 not_allowed"
    }

    expect scenes.add_person("bo", "applicant").post(path, some_grounds).status() == 404
    expect cast.ann.post(path, `{"grounds":" "}`).status() == 400
    expect refused(cast.appeal(case, "zoning")) == "404 not_referred"
  })
}

test "of two appeals and a setting aside at once, just one replaces the refusal" {
  with_case((cast, case) => {
    take_and_decide(cast.fay, case, "fire", refusal)
    expect tie(cast.clerk, "fay", "B1") == 201
    statuses = simulate(
      only: [],
      () => tasks.all(
        () => cast.appeal(case, "fire").status(),
        () => cast.appeal(case, "fire").status(),
        () => cast.set_aside(case, "fire").status(),
      ),
    )

    expect statuses is (200, 409, 409) | (409, 200, 409) | (409, 409, 200)
    shown = cast.ann.get(case)
    expect shown.int_at("referrals.fire.earlier_decisions.size") == 1
    expect shown.text_at("referrals.fire.terms.by_default")
      == if statuses.2 == 200 { "approved" } else { "refused" }
  })
}

test "setting aside leaves the appeal unused, and its days count from the new refusal" {
  with_case((cast, case) => {
    take_and_decide(cast.fay, case, "fire", refusal)
    expect tie(cast.clerk, "fay", "B1") == 201
    expect appeal_by(cast, case, "fire") == "2027-03-08"

    on_march(15)
    expect cast.set_aside(case, "fire").text_at("referrals.fire.terms.by_default") == "approved"
    expect appeal_by(cast, case, "fire") is none
    take_and_decide(cast.finn, case, "fire", refusal)
    expect appeal_by(cast, case, "fire") == "2027-03-22"
    expect cast.appeal(case, "fire").status() == 200
    expect refused(cast.finn.post("{case}/referrals/fire/take", "")) == "403 same_officer"
  })
}
