// A default is flagged if the officer who let the time run out has a tie.
import server/scenarios
import ./scenes {
  Cast, a_tie_found, add_officer, admin, allow_appeals, appealable, application_for, events,
  hand_over, last_entry, lenient_fire, on_march, queue, refer, refusal, refused, set_terms,
  some_grounds, strict_health, take_and_decide, take_up, tie, with_cast,
}

with scenarios

fn with_agencies(scene: fn(Cast)) {
  with_cast(cast => {
    set_terms("fire", lenient_fire)
    set_terms("health", appealable(strict_health, 7))
    scene(cast)
  })
}

fn Cast.flags(self, case: Str) -> Text { @clerk.get(case).json_at("decided_with_tie") }

test "a default that ran out in a tied officer's hands blocks the license until it's set aside" {
  is_saved = each(false, true)
  with_agencies(cast => {
    case = cast.file_and_assign([:fay])
    on_march(16)
    if is_saved { scenarios.wait(10s) }
    readable = [copy case, "/cases", "/queue"] + if is_saved { ["{case}/history"] } else { [] }
    before = readable.map(path => cast.ann.get(path).body)
    expect tie(cast.clerk, "fay", "B1") == 201
    expect readable.map(path => cast.ann.get(path).body) == before

    expect last_entry(cast.ann, case)
      == `{"event":"deemed_approved","on":"2027-03-15","agency":"fire"}`
    expect cast.clerk.get(case).json_at("referrals.fire.decision")
      == `{"verdict":"approved","on":"2027-03-15","is_deemed":true}`
    expect not cast.clerk.get(case).contains("fay")
    expect cast.flags(case) == `["fire"]` and queue(cast.clerk) == "set_aside"
    expect refused(cast.clerk.post("{case}/license", "")) == "409 decided_with_tie"
    expect cast.clerk.post("{case}/referrals/fire/set-aside", a_tie_found)
        .text_at("referrals.fire.deadline")
      == "2027-03-30"

    on_march(31)
    expect cast.clerk.get(case).json_at("referrals.fire.decision")
      == `{"verdict":"approved","on":"2027-03-30","is_deemed":true}`
    expect cast.flags(case) == "[]"
    expect cast.clerk.post("{case}/license", "").text_at("status") == "licensed"
  })
}

test "a default is flagged only for the officer who had it when its time ran out" {
  tied_on = each(15, 16)
  with_agencies(cast => {
    cases = [
      cast.file_and_assign([:fay]),
      cast.file_and_assign([:fay]),
      cast.file_and_refer(["fire"]),
    ]
    on_march(2)
    expect cast.clerk.put("{cases[0]}/referrals/fire/officer", `{"officer":"finn"}`).status() == 200
    on_march(tied_on)
    expect tie(cast.clerk, "fay", "B1") == 201
    expect cast.clerk.get("{cases[1]}/history").contains("recused") == (tied_on == 15)

    on_march(16)
    for at, case in cases {
      is_flagged = at == 1 and tied_on == 16
      expect cast.flags(case) == if is_flagged { `["fire"]` } else { "[]" }
      expect cast.clerk.post("{case}/license", "").status() == if is_flagged { 409 } else { 200 }
    }
  })
}

test "a deemed refusal can be set aside for a tie, and an appeal against one bars nobody" {
  with_agencies(cast => {
    tied = cast.file_and_assign([:hal], application_for("B1"))
    other = cast.file_and_assign([:hal], application_for("B2"))
    on_march(22)
    expect tie(cast.clerk, "hal", "B1") == 201
    for case in [tied, other] {
      expect cast.clerk.get(case).json_at("referrals.health.decision")
        == `{"verdict":"refused","on":"2027-03-21","is_deemed":true}`
    }

    expect cast.flags(tied) == `["health"]` and cast.flags(other) == "[]"
    expect cast.clerk.post("{tied}/referrals/health/set-aside", a_tie_found)
        .text_at("referrals.health.deadline")
      == "2027-04-11"
    expect cast.ann.post("{other}/referrals/health/appeal", some_grounds).status() == 200
    expect cast.hal.post("{other}/referrals/health/take", "").status() == 200
  })
}

test "after a handover, a default is flagged for the colleague's tie, and not the first officer's" {
  with_cast(cast => {
    allow_appeals()
    cases = ["77", "78", "79"].map(id => cast.file_and_assign([:fay], application_for(id)))
    expect tie(cast.clerk, "finn", "077") == 201
    on_march(2)
    expect hand_over(cast.clerk, "fay", "finn").body == `{"moved":2}`
    expect events(cast.clerk, cases[0]) == "filed referred assigned unassigned"

    on_march(16)
    for (officer, business) in [("fay", "77"), ("fay", "78"), ("finn", "79")] {
      expect tie(cast.clerk, officer, business) == 201
    }

    for case in cases[..2] {
      expect cast.flags(case) == "[]"
      expect cast.clerk.post("{case}/license", "").text_at("status") == "licensed"
    }

    expect cast.flags(cases[2]) == `["fire"]`
    expect refused(cast.clerk.post("{cases[2]}/license", "")) == "409 decided_with_tie"
  })
}

test "a default is flagged through a later case's owner, even once its officer has left" {
  with_cast(cast => {
    allow_appeals()
    case = cast.file_and_assign([:fay], application_for("77"))
    on_march(16)
    expect admin().put("/people/fay/agency", `{"agency":"health"}`).status() == 200
    expect admin().delete("/people/fay/token").status() == 204
    expect tie(cast.clerk, "fay", "P9") == 201
    later = cast.file(application_for("077", "P9"))
    expect cast.flags(case) == "[]"

    refer(cast.clerk, later, ["health"])
    expect cast.flags(case) == `["fire"]`
    expect refused(cast.clerk.post("{case}/license", "")) == "409 decided_with_tie"
    expect events(cast.clerk, case) == "filed referred assigned deemed_approved"
  })
}

test "an appeal that ran out in a tied officer's hands can be set aside, and is still that appeal" {
  with_cast(cast => {
    allow_appeals()
    flo = add_officer("flo", "fire")
    case = cast.file_and_refer(["fire"])
    referral = "{case}/referrals/fire"
    take_and_decide(cast.fay, case, "fire", refusal)
    on_march(2)
    expect cast.ann.post("{referral}/appeal", some_grounds).status() == 200
    take_up(cast.finn, case, "fire")

    on_march(17)
    expect tie(cast.clerk, "finn", "B1") == 201
    expect cast.clerk.get(case).json_at("referrals.fire.decision")
      == `{"verdict":"refused","on":"2027-03-16","is_deemed":true}`
    expect cast.flags(case) == `["fire"]` and queue(cast.clerk) == ""

    shown = cast.clerk.post("{referral}/set-aside", a_tie_found)
    expect shown.text_at("referrals.fire.deadline") == "2027-03-31"
    expect shown.text_at("referrals.fire.terms.by_default") == "refused"
    expect shown.int_at("referrals.fire.earlier_decisions.size") == 2
    expect refused(cast.fay.post("{referral}/take", "")) == "403 same_officer"
    expect refused(cast.finn.post("{referral}/take", "")) == "403 conflict_of_interest"
    expect flo.post("{referral}/take", "").status() == 200
  })
}
