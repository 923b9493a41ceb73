import tasks
import server/scenarios
import ../scenes { admin, approval, tie, with_cast }

with scenarios

test "an officer who is tied to the business or an owner can't have the case, or read it" {
  party = each("B 1", "p.1")
  with_cast(cast => {
    expect tie(cast.fay, "fay", party) == 201
    case = cast.file_and_refer()
    for reply in [
      cast.fay.get(case),
      cast.fay.post("{case}/referrals/fire/take", ""),
      cast.fay.post("{case}/referrals/fire/decision", approval),
      cast.clerk.put("{case}/referrals/fire/officer", `{"officer":"fay"}`),
    ] {
      expect reply.text_at("error") == "conflict_of_interest"
    }

    expect cast.finn.post("{case}/referrals/fire/take", "").status() == 200
  })
}

test "a new tie takes the officer off just the cases that it touches, and their clocks run on" {
  with_cast(cast => {
    case = cast.file_and_assign()
    expect tie(cast.clerk, "hal", "someone-else") == 201
    expect tie(cast.clerk, "fay", "P1") == 201
    expect cast.fay.post("{case}/referrals/fire/decision", approval).status() == 403
    expect cast.clerk.get("{case}/history").text_at("items.5.event") == "recused"
    expect not cast.ann.get("{case}/history").contains("recused")

    shown = cast.finn.post("{case}/referrals/fire/take", "")
    expect shown.text_at("referrals.fire.deadline") == "2027-03-15"
    expect cast.hal.post("{case}/referrals/health/decision", approval).status() == 200
  })
}

test "an owner who comes to light later brings their ties with them" {
  with_cast(cast => {
    case = cast.file_and_assign()
    _ = tie(cast.fay, "fay", "P2")
    added = cast.clerk.post("{case}/owners", `{"id":"p-2","name":"Silent partner"}`)
    expect added.status() == 200 and not added.json_at("referrals.fire").contains("fay")
    expect cast.clerk.post("{case}/owners", `{"id":"P2","name":"Again"}`).status() == 409
    expect cast.fay.post("{case}/referrals/fire/decision", approval).status() == 403
    expect cast.finn.post("{case}/referrals/fire/take", "").status() == 200
  })
}

test "a decision made before the tie was recorded stands, and is flagged for clerks" {
  with_cast(cast => {
    case = cast.file_and_assign()
    _ = cast.fay.post("{case}/referrals/fire/decision", approval)
    expect cast.clerk.get(case).json_at("decided_with_tie") == "[]"
    _ = tie(admin(), "fay", "B1")
    expect cast.clerk.get(case).json_at("decided_with_tie") == `["fire"]`
    expect cast.ann.get(case).text_at("referrals.fire.status") == "approved"
    expect not cast.ann.get(case).contains("decided_with_tie")
  })
}

test "ties are kept from applicants and from other officers" {
  with_cast(cast => {
    expect tie(cast.fay, "fay", "P1") == 201 and tie(cast.clerk, "fay", "p-1") == 409
    expect cast.fay.get("/people/fay/ties").text_at("items.0.party") == "P1"
    expect tie(cast.clerk, "ann", "P1") == 404
    for other in [cast.ann, cast.finn] {
      expect other.get("/people/fay/ties").status() == 403 and tie(other, "fay", "P2") == 403
    }
  })
}

test "when a tie races a decision, the officer has either decided or been recused" {
  with_cast(cast => {
    case = cast.file_and_assign()
    (decided, _) = simulate(
      only: [],
      () => tasks.all(
        () => cast.fay.post("{case}/referrals/fire/decision", approval).status(),
        () => tie(cast.clerk, "fay", "P1"),
      ),
    )

    history = cast.clerk.get("{case}/history")
    expect history.int_at("items.size") == 6
    expect (decided, history.text_at("items.5.event")) is (200, "approved") | (403, "recused")
  })
}
