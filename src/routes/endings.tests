import tasks
import server/scenarios
import ../scenes { a_question, admin, an_answer, approval, fire, on_march, refusal, with_cast }

with scenarios

const withdrawal: Str = `{"reason": "The lease fell through"}`

test "a license issues once every agency has approved, in person or by default" {
  with_cast(cast => {
    expect cast.clerk.post("{cast.file()}/license", "").text_at("error") == "not_all_approved"

    case = cast.file_and_assign()
    _ = cast.fay.post("{case}/referrals/fire/decision", approval)
    expect cast.clerk.post("{case}/license", "").text_at("error") == "not_all_approved"

    on_march(21)
    expect cast.ann.post("{case}/license", "").status() == 403
    issued = cast.clerk.post("{case}/license", "")
    expect issued.text_at("status") == "licensed" and issued.text_at("licensed_on") == "2027-03-21"

    history = cast.clerk.get("{case}/history")
    expect history.text_at("items.6.event") == "deemed_approved"
    expect history.text_at("items.7.event") == "license_issued"

    _ = admin().put("/agencies/zoning", fire)
    for reply in [
      cast.clerk.post("{case}/license", ""),
      cast.clerk.post("{case}/referrals", `{"agencies":["zoning"]}`),
      cast.ann.post("{case}/withdrawal", withdrawal),
    ] {
      expect reply.text_at("error") == "case_closed"
    }
  })
}

test "a refusal, even by default, can't be licensed or hidden by withdrawing" {
  by_default = each(true, false)
  with_cast(cast => {
    case = cast.file_and_assign()
    if not by_default { _ = cast.fay.post("{case}/referrals/fire/decision", refusal) }
    on_march(16)
    expect cast.clerk.post("{case}/license", "").status() == 409
    expect cast.ann.post("{case}/withdrawal", withdrawal).text_at("error") == "case_closed"
  })
}

test "withdrawal stops every clock for good" {
  with_cast(cast => {
    case = cast.file_and_assign()
    _ = cast.fay.post("{case}/referrals/fire/request", a_question)
    expect cast.ann.post("{case}/withdrawal", withdrawal).text_at("status") == "withdrawn"

    on_march(31)
    expect cast.ann.get(case).text_at("referrals.health.status") == "stopped"
    expect cast.ann.post("{case}/referrals/fire/answer", an_answer).status() == 409
    expect cast.hal.post("{case}/referrals/health/decision", approval).text_at("error")
      == "case_closed"
    expect cast.clerk.post("{case}/license", "").text_at("error") == "case_closed"
  })
}

test "a clerk may withdraw a case only before it's referred" {
  with_cast(cast => {
    expect cast.clerk.post("{cast.file()}/withdrawal", withdrawal).status() == 200
    case = cast.file_and_refer()
    for other in [cast.clerk, cast.fay, admin()] {
      expect other.post("{case}/withdrawal", withdrawal).status() == 403
    }
  })
}

test "of a license, a further referral and a withdrawal at once, a license excludes the others" {
  with_cast(cast => {
    case = cast.file_and_refer(["health"])
    on_march(16)
    (issued, referred, withdrawn) = simulate(
      only: [],
      () => tasks.all(
        () => cast.clerk.post("{case}/license", "").status(),
        () => cast.clerk.post("{case}/referrals", `{"agencies":["fire"]}`).status(),
        () => cast.ann.post("{case}/withdrawal", withdrawal).status(),
      ),
    )

    expect (issued, referred, withdrawn) is (200, 409, 409) | (409, 200 | 409, 200)
  })
}
