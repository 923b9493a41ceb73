// A tie to an owner on one of a business's cases reaches its other cases.
import tasks
import server/scenarios { TestClient }
import ./scenes {
  Cast, a_reason, add_person, an_owner, application_for, approval, file_as, last_entry,
  lenient_fire, on_march, refer, refused, set_terms, take_up, tie, to_fire, with_cast,
}

with scenarios

// Fay has a tie to P-9.
fn with_tied_fay(scene: fn(Cast)) {
  with_cast(cast => {
    set_terms("fire", lenient_fire)
    expect tie(cast.clerk, "fay", "P-9") == 201
    scene(cast)
  })
}

test "an owner whom a clerk has added still counts when the application is refiled" {
  with_tied_fay(cast => {
    first = cast.file(application_for("B-7", "P-1"))
    expect cast.clerk.post("{first}/owners", an_owner("P-9")).status() == 200
    expect cast.ann.post("{first}/withdrawal", a_reason).status() == 200
    case = cast.file_and_refer(["fire"], application_for("b 7", "P-1"))

    for reply in [
      cast.fay.post("{case}/referrals/fire/take", ""),
      cast.fay.get(case),
      cast.fay.post("{case}/referrals/fire/decision", approval),
      cast.clerk.put("{case}/referrals/fire/officer", `{"officer":"fay"}`),
    ] {
      expect reply.status() == 403 and reply.text_at("error") == "conflict_of_interest"
    }

    for list in ["/cases", "/queue"] { expect cast.fay.get(list).int_at("items.size") == 0 }

    expect cast.finn.post("{case}/referrals/fire/take", "").status() == 200
    expect cast.finn.post("{case}/referrals/fire/decision", approval).status() == 200
    licensed = cast.clerk.post("{case}/license", "")
    expect licensed.text_at("status") == "licensed"
    expect licensed.json_at("owners") == `[{"id":"P1","name":"Pat"}]`
  })
}

test "an owner added to one case takes a tied officer off another, and its applicant isn't told" {
  with_tied_fay(cast => {
    bob = add_person("bob", "applicant")
    anns = cast.file(application_for("B-7", "P-1"))
    bobs = file_as(bob, application_for("B-7", "P-1"))
    refer(cast.clerk, anns, ["fire"])
    refer(cast.clerk, bobs, ["fire"])
    take_up(cast.fay, bobs, "fire")
    readable = [copy bobs, "{bobs}/history", "/cases", "/cases?business=B7", "/queue"]
    before = readable.map(path => bob.get(path).body)

    expect cast.clerk.post("{anns}/owners", an_owner("P-9")).status() == 200
    shown = cast.clerk.get(bobs)
    expect not shown.contains(`"officer"`)
    expect shown.text_at("referrals.fire.deadline") == "2027-03-15"

    history = cast.clerk.get("{bobs}/history")
    expect history.text_at("items.3.event") == "recused"
    expect history.text_at("items.3.officer") == "fay"
    expect cast.clerk.get("/queue?task=assign").contains(shown.text_at("id"))
    expect readable.map(path => bob.get(path).body) == before
  })
}

test "an application's owners count for other cases only once a clerk refers it" {
  is_referred = each(false, true)
  with_tied_fay(cast => {
    anns = cast.file_and_assign([:fay], application_for("B-7", "P-1"))
    bobs = file_as(add_person("bob", "applicant"), application_for("B-7", "P-9"))
    expect cast.fay.get(anns).text_at("referrals.fire.officer") == "fay"

    if is_referred {
      refer(cast.clerk, bobs, ["fire"])
      expect not cast.clerk.get(anns).contains(`"officer"`)
      expect cast.fay.post("{anns}/referrals/fire/decision", approval).status() == 403
    } else {
      expect cast.clerk.post("{bobs}/withdrawal", a_reason).status() == 200
      expect cast.fay.post("{anns}/referrals/fire/decision", approval).status() == 200
    }
  })
}

test "a later case's owner flags an earlier decision, and leaves other businesses alone" {
  with_tied_fay(cast => {
    decided = cast.file_and_assign([:fay], application_for("B-7", "P-1"))
    other = cast.file_and_assign([:fay], application_for("B-8", "P-1"))
    expect cast.fay.post("{decided}/referrals/fire/decision", approval).status() == 200

    _ = cast.file_and_refer(["fire"], application_for("B-7", "P-9"))
    shown = cast.clerk.get(decided)
    expect shown.text_at("status") == "approved"
    expect shown.json_at("decided_with_tie") == `["fire"]`
    expect cast.fay.post("{other}/referrals/fire/decision", approval).status() == 200
  })
}

test "an officer can't read a case again by repeating a request, once an owner bars them" {
  with_tied_fay(cast => {
    case = cast.file_and_refer(["fire"], application_for("B-7", "P-1"))
    repeating = cast.fay.with_header("idempotency-key", "a-key-that-fay-has-kept")
    for _ in 0..2 {
      expect repeating.post("{case}/referrals/fire/take", "").status() == 200
    }

    _ = cast.file_and_refer(["fire"], application_for("B-7", "P-9"))
    expect repeating.post("{case}/referrals/fire/take", "").text_at("error") == "already_done"
  })
}

test "a new owner's reply shows the recusal, but a default that has taken effect needs none" {
  with_tied_fay(cast => {
    lapsed = cast.file_and_assign([:fay], application_for("B-7", "P-1"))
    on_march(16)
    case = cast.file_and_assign([:fay], application_for("B-7", "P-1"))

    expect not cast.clerk.post("{case}/owners", an_owner("P-9")).contains(`"officer"`)
    expect cast.clerk.get("{case}/history").text_at("items.4.event") == "recused"
    expect not cast.clerk.get("{lapsed}/history").contains("recused")
  })
}

test "when another case's referral races a decision, the officer has decided or been recused" {
  with_tied_fay(cast => {
    case = cast.file_and_assign([:fay], application_for("B-7", "P-1"))
    other = cast.file(application_for("B-7", "P-9"))
    (decided, referred) = simulate(
      only: [],
      () => tasks.all(
        () => cast.fay.post("{case}/referrals/fire/decision", approval).status(),
        () => cast.clerk.post("{other}/referrals", to_fire).status(),
      ),
    )

    history = cast.clerk.get("{case}/history")
    expect referred == 200 and history.int_at("items.size") == 4
    expect (decided, history.text_at("items.3.event")) is (200, "approved") | (403, "recused")
  })
}

// Has an officer try to take a new case, and returns the reply's status and any code.
fn try_new_case(cast: Cast, officer: TestClient, business: Str, owner: Str) -> Text {
  case = cast.file_and_refer(["fire"], application_for(business, owner))
  taken = officer.post("{case}/referrals/fire/take", "")
  if taken.status() == 200 { "200" } else { refused(taken) }
}

test "zeros at the start of an id hide no tie, and are still shown" {
  with_tied_fay(cast => {
    expect tie(cast.clerk, "fay", "01234567") == 201
    for (business, owner) in [("1234567", "P-1"), ("00-123 4567", "P-1"), ("B-3", "001234567")] {
      expect try_new_case(cast, cast.fay, business, owner) == "403 conflict_of_interest"
    }

    listed = cast.clerk.get("/cases?business=01234567")
    expect listed.int_at("items.size") == 2
    expect [0, 1].map(at => listed.text_at("items.{at}.business.id")) == ["001234567", "1234567"]

    again = cast.clerk.post("/people/fay/ties", `{"party":"1234567","reason":"Shares"}`)
    expect refused(again) == "409 already_recorded"
    expect cast.clerk.get("/people/fay/ties").text_at("items.0.party") == "01234567"

    case = "/cases/{cast.clerk.get("/cases?business=B3").text_at("items.0.id")}"
    expect refused(cast.clerk.post("{case}/owners", an_owner("1234567"))) == "409 already_an_owner"
    expect cast.clerk.get(case).text_at("owners.0.id") == "001234567"
    expect try_new_case(cast, cast.fay, "12345670", "P-1") == "200"
  })
}

test "every other zero counts, and ids that are all zeros are one id" {
  with_tied_fay(cast => {
    for party in ["SC012345", "000"] { expect tie(cast.clerk, "finn", party) == 201 }
    expect try_new_case(cast, cast.finn, "SC12345", "P-1") == "200"
    expect try_new_case(cast, cast.finn, "0", "P-1") == "403 conflict_of_interest"
    expect try_new_case(cast, cast.fay, "00", "P-1") == "200"
    expect try_new_case(cast, cast.fay, "0", "P-9") == "403 conflict_of_interest"
    expect try_new_case(cast, cast.fay, "0-0-0", "P-1") == "403 conflict_of_interest"
    expect try_new_case(cast, cast.fay, "B-7", "P-1") == "200"
  })
}

test "a known owner counts for a business whatever zeros lead its id" {
  with_tied_fay(cast => {
    case = cast.file_and_assign([:fay], application_for("77", "P-1"))
    other = cast.file(application_for("0077", "P-9"))
    expect cast.fay.get(case).text_at("referrals.fire.officer") == "fay"

    refer(cast.clerk, other, ["fire"])
    expect last_entry(cast.clerk, case).starts_with(`{"event":"recused"`)
    expect refused(cast.fay.post("{case}/referrals/fire/decision", approval))
      == "403 conflict_of_interest"
  })
}
