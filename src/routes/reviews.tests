import tasks
import server/scenarios { move_clock }
import ../scenes {
  a_question, admin, allow_appeals, approval, late_on_march, on_march, refer, refusal, refused,
  with_cast,
}

with scenarios

test "only the assigned officer decides, and only once" {
  with_cast(cast => {
    fire = "{cast.file_and_refer()}/referrals/fire"
    expect cast.fay.post("{fire}/decision", approval).text_at("error") == "not_assigned"
    expect cast.hal.post("{fire}/take", "").text_at("error") == "other_agency"
    expect cast.fay.post("{fire}/take", "").text_at("referrals.fire.officer") == "fay"
    expect cast.finn.post("{fire}/take", "").text_at("error") == "already_assigned"
    for other in [cast.finn, cast.hal, cast.clerk, cast.ann, admin()] {
      expect other.post("{fire}/decision", approval).status() == 403
    }

    expect cast.fay.post("{fire}/decision", `{"verdict":"refused"}`).status() == 400
    expect cast.fay.post("{fire}/decision", refusal).text_at("status") == "refused"
    expect cast.fay.post("{fire}/decision", approval).text_at("error") == "already_decided"
  })
}

test "another agency's officer gets a step's own refusal, but is told at once that they can't take it" {
  with_cast(cast => {
    allow_appeals()
    case = cast.file_and_assign([:fay])
    refer(cast.clerk, case, ["health"])
    referral = "{case}/referrals/fire"
    expect refused(cast.hal.post("{referral}/request", a_question)) == "403 not_assigned"
    expect refused(cast.hal.post("{referral}/decision", approval)) == "403 not_assigned"

    expect cast.fay.post("{referral}/decision", approval).status() == 200
    expect refused(cast.hal.post("{referral}/request", a_question)) == "409 already_decided"
    expect refused(cast.hal.post("{referral}/decision", approval)) == "409 already_decided"
    expect refused(cast.hal.post("{referral}/take", "")) == "403 other_agency"

    unreferred = "{case}/referrals/zoning"
    expect refused(cast.hal.post("{unreferred}/decision", approval)) == "404 not_referred"
    expect refused(cast.hal.post("{unreferred}/take", "")) == "403 other_agency"
  })
}

test "reassignment hands over the referral, and leaves its clock alone" {
  with_cast(cast => {
    fire = "{cast.file_and_assign()}/referrals/fire"
    on_march(4)
    expect cast.clerk.put("{fire}/officer", `{"officer":"hal"}`).status() == 400
    expect cast.fay.put("{fire}/officer", `{"officer":"finn"}`).status() == 403
    shown = cast.clerk.put("{fire}/officer", `{"officer":"finn"}`)
    expect shown.text_at("referrals.fire.deadline") == "2027-03-15"
    expect cast.fay.post("{fire}/decision", approval).status() == 403
    expect cast.finn.post("{fire}/decision", approval).status() == 200
  })
}

test "an officer can decide in the last minute, and not in the next" {
  with_cast(cast => {
    case = cast.file_and_assign()
    late_on_march(15)
    expect cast.fay.post("{case}/referrals/fire/decision", approval).status() == 200
    move_clock(1m)
    expect cast.hal.post("{case}/referrals/health/decision", refusal).text_at("error")
      == "already_decided"
    expect cast.ann.get(case).text_at("status") == "approved"
  })
}

test "an applicant sees reasons but not staff, and another agency sees neither" {
  with_cast(cast => {
    case = cast.file_and_assign()
    _ = cast.fay.post("{case}/referrals/fire/decision", refusal)
    for path in [case, "{case}/history"] {
      expect cast.clerk.get(path).contains("fay") and cast.finn.get(path).contains("second exit")
      expect cast.ann.get(path).contains("second exit")
      expect not cast.ann.get(path).contains("fay") and not cast.ann.get(path).contains("cleo")
      expect not cast.hal.get(path).contains("fay")
        and not cast.hal.get(path).contains("second exit")
    }
  })
}

test "when two officers take a referral at once, only one gets it" {
  with_cast(cast => {
    path = "{cast.file_and_refer()}/referrals/fire/take"
    officers = [cast.fay, cast.finn]
    statuses =
      simulate(only: [], () => tasks.map_index(2, i => officers[i].post(path, "").status()))
    expect statuses.sorted() == [200, 409]
  })
}

test "whatever fails, a retried decision is recorded once" {
  with_cast(cast => {
    case = cast.file_and_assign()
    fay = cast.fay.with_header("idempotency-key", "one")
    _ = simulate(() => fay.post("{case}/referrals/fire/decision", approval))
    expect fay.post("{case}/referrals/fire/decision", approval).status() == 200
    expect cast.ann.get("{case}/history").body.count(`"event":"approved"`) == 1
  })
}
