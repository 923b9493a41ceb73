import server/scenarios { Reply }
import ../scenes {
  Cast, a_question, add_person, an_answer, late_on_march, lenient_fire, on_date, on_march, refusal,
  refused, set_terms, with_cast,
}

with scenarios

test "a request pauses that agency's clock alone, until the applicant answers" {
  with_cast(cast => {
    case = cast.file_and_assign()
    on_march(3)  // It's Wednesday, and fire has 8 days left after today.
    expect cast.fay.post("{case}/referrals/fire/request", a_question).status() == 200

    on_march(31)
    shown = cast.ann.get(case)
    expect shown.text_at("referrals.fire.status") == "paused"
    expect shown.json_at("referrals.fire.request")
      == `{"asked_on":"2027-03-03","days_left":8,"question":"Where are the exits?"}`
    expect shown.text_at("referrals.health.decision.on") == "2027-03-15"
    expect not cast.hal.get(case).contains("exits")

    answered = cast.ann.post("{case}/referrals/fire/answer", an_answer)
    expect answered.text_at("referrals.fire.deadline") == "2027-04-12"
    expect cast.fay.get("{case}/history").contains("Front and back")
  })
}

test "a request that's too soon or one too many is refused, and pauses nothing" {
  with_cast(cast => {
    case = cast.file_and_assign()
    ask = "{case}/referrals/fire/request"
    expect cast.fay.post(ask, a_question).status() == 200
    expect cast.fay.post(ask, a_question).text_at("error") == "request_pending"
    _ = cast.ann.post("{case}/referrals/fire/answer", an_answer)

    on_march(2)
    expect cast.fay.post(ask, a_question).text_at("error") == "request_too_soon"
    on_march(3)
    expect cast.fay.post(ask, a_question).status() == 200
    _ = cast.ann.post("{case}/referrals/fire/answer", an_answer)

    on_march(5)
    expect cast.fay.post(ask, a_question).text_at("error") == "no_requests_left"
    expect cast.ann.get(case).text_at("referrals.fire.deadline") == "2027-03-15"
  })
}

test "a request can be made on the last day of its window, and not on the next" {
  with_cast(cast => {
    first = cast.file_and_assign()
    second = cast.file_and_assign()
    on_march(8)
    expect cast.fay.post("{first}/referrals/fire/request", a_question).status() == 200
    on_march(9)
    expect cast.fay.post("{second}/referrals/fire/request", a_question).text_at("error")
      == "request_too_late"
  })
}

test "an agency that asks on its last day has a day to read the answer" {
  with_cast(cast => {
    case = cast.file_and_assign()
    on_march(15)
    expect cast.hal.post("{case}/referrals/health/request", a_question).status() == 200
    late_on_march(18)
    answered = cast.ann.post("{case}/referrals/health/answer", an_answer)
    expect answered.text_at("referrals.health.deadline") == "2027-03-19"
  })
}

test "only the assigned officer asks, and only the applicant answers" {
  with_cast(cast => {
    fire = "{cast.file_and_assign()}/referrals/fire"
    expect cast.ann.post("{fire}/answer", an_answer).text_at("error") == "nothing_to_answer"
    expect cast.finn.post("{fire}/request", a_question).status() == 403
    expect cast.hal.post("{fire}/request", a_question).status() == 403
    _ = cast.fay.post("{fire}/request", a_question)
    expect cast.clerk.post("{fire}/answer", an_answer).status() == 403
    expect add_person("bo", "applicant").post("{fire}/answer", an_answer).status() == 404
  })
}

test "an officer needn't wait for an answer that never comes" {
  with_cast(cast => {
    fire = "{cast.file_and_assign()}/referrals/fire"
    _ = cast.fay.post("{fire}/request", a_question)
    on_date("2028-02-29")
    expect cast.fay.post("{fire}/decision", refusal).status() == 200
    expect cast.ann.post("{fire}/answer", an_answer).status() == 409
  })
}

fn ask_as_finn(cast: Cast, case: Str) -> Reply {
  cast.finn.post("{case}/referrals/fire/request", a_question)
}

// Has Ann answer, and returns the new deadline.
fn deadline_after_answer(cast: Cast, case: Str) -> Text {
  cast.ann.post("{case}/referrals/fire/answer", an_answer).text_at("referrals.fire.deadline")
}

test "an agency that asked on its last day can't ask again, and its default follows the extra day" {
  with_cast(cast => {
    set_terms("fire", lenient_fire)
    case = cast.file_and_assign([:finn])
    on_march(15)
    expect ask_as_finn(cast, case).status() == 200
    expect deadline_after_answer(cast, case) == "2027-03-16"

    for day in 15..=16 {
      on_march(day)
      expect refused(ask_as_finn(cast, case)) == "409 request_too_late"
      expect cast.ann.get(case).int_at("referrals.fire.requests_made") == 1
    }

    on_march(17)
    expect cast.ann.get(case).json_at("referrals.fire.decision")
      == `{"verdict":"approved","on":"2027-03-16","is_deemed":true}`
    expect refused(cast.finn.post("{case}/referrals/fire/decision", refusal))
      == "409 already_decided"
  })
}

test "the extra day is only for deciding, however long the window for requests is" {
  with_cast(cast => {
    set_terms("fire", lenient_fire.replace(`"within_days": 10`, `"within_days": 1000`))
    case = cast.file_and_assign([:finn])
    on_march(15)
    expect ask_as_finn(cast, case).status() == 200
    on_march(18)
    expect deadline_after_answer(cast, case) == "2027-03-19"

    on_march(19)
    expect ask_as_finn(cast, case).text_at("error") == "request_too_late"
    expect cast.finn.post("{case}/referrals/fire/decision", refusal).status() == 200
  })
}

test "an agency that asked on its last day but one can still ask on its last" {
  with_cast(cast => {
    set_terms("fire", lenient_fire)
    case = cast.file_and_assign([:finn])
    on_march(12)
    expect ask_as_finn(cast, case).status() == 200
    expect deadline_after_answer(cast, case) == "2027-03-15"

    on_march(15)
    expect ask_as_finn(cast, case).int_at("referrals.fire.request.days_left") == 1
    expect deadline_after_answer(cast, case) == "2027-03-16"
  })
}

test "on its extra day, an agency that has used up its requests is told that" {
  with_cast(cast => {
    set_terms("fire", lenient_fire.replace(`"max_count": 3`, `"max_count": 1`))
    case = cast.file_and_assign([:finn])
    on_march(15)
    expect ask_as_finn(cast, case).status() == 200
    expect deadline_after_answer(cast, case) == "2027-03-16"
    on_march(16)
    expect ask_as_finn(cast, case).text_at("error") == "no_requests_left"
  })
}
