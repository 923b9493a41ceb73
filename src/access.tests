// These try every route, including any that's added later.
import json
import server/access_test { Customer }
import server/request_search
import server/scenarios { Reply, TestClient }
import ./scenes {
  a_question, a_reason, a_tie_found, add_officer, add_person, admin, an_answer, appealable,
  approval, bistro, file_as, fire, hand_over, health, refer, refusal, some_grounds, take_and_decide,
  take_up, with_server,
}

with scenarios

fn succeed(reply: Reply) { expect 200 <= reply.status() < 300 }

// Returns the path of the referral.
fn decide_new_case(
  applicant: TestClient,
  clerk: TestClient,
  officer: TestClient,
  agency: Str,
  decision: Str,
) -> Text {
  case = file_as(applicant, bistro)
  refer(clerk, case, [agency])
  take_and_decide(officer, case, agency, decision)
  "{case}/referrals/{agency}"
}

// A customer is an applicant, with a case at each stage. Staff's ids don't have the customer's
// name in them, since that's how a leak is recognized.
fn set_up(name: Str) -> Customer {
  suffix = name.size
  agency = "fire-{suffix}"
  succeed(admin().put("/agencies/{agency}", appealable(fire, 5)))
  applicant = add_person(name, "applicant")
  clerk = add_person("clerk-{suffix}", "clerk")
  officer = add_officer("officer-{suffix}", agency)
  succeed(clerk.post("/people/officer-{suffix}/ties", `{"party":"P9","reason":"A cousin"}`))

  // The search is much quicker if it has an example of each write that works.
  succeed(admin().put("/calendar/holidays/2027-12-2{suffix}", `{"name":"Winter"}`))
  succeed(admin().delete("/calendar/holidays/2027-12-2{suffix}"))
  _ = add_officer("leaver-{suffix}", agency)
  succeed(admin().put("/agencies/health", health))
  succeed(admin().put("/people/leaver-{suffix}/agency", `{"agency":"health"}`))
  succeed(admin().delete("/people/leaver-{suffix}/token"))
  succeed(
    admin().put(
      "/calendar/time-zone",
      json.object().put("name", if suffix == 6 { "Europe/Dublin" } else { "UTC" }).finish(),
    )
  )

  for stage in 0..6 {
    case = file_as(applicant, bistro.replace("Bistro", name))
    referral = "{case}/referrals/{agency}"
    if stage >= 1 { refer(clerk, case, [agency]) }
    if stage == 2 {
      succeed(
        clerk.put("{referral}/officer", json.object().put("officer", "officer-{suffix}").finish())
      )
    }

    if stage >= 3 { take_up(officer, case, agency) }
    if stage >= 3 { succeed(officer.post("{referral}/request", a_question)) }
    if stage >= 4 {
      succeed(applicant.post("{referral}/answer", an_answer))
      succeed(officer.post("{referral}/decision", approval))
    }

    succeed(applicant.get("{case}/history?limit=9"))
    if stage >= 5 { succeed(clerk.post("{case}/license", "")) }
  }

  // The officer's caseload goes to a deputy, and comes back.
  _ = add_officer("deputy-{suffix}", agency)
  succeed(hand_over(clerk, "officer-{suffix}", "deputy-{suffix}"))
  succeed(hand_over(clerk, "deputy-{suffix}", "officer-{suffix}"))

  // Three cases are refused. Two are appealed, and one of those is then withdrawn.
  refused = List.filled_by(3, _ => decide_new_case(applicant, clerk, officer, agency, refusal))
  for referral in refused[1..] { succeed(applicant.post("{referral}/appeal", some_grounds)) }
  succeed(applicant.post("{refused[2].cut_text("/referrals").0}/withdrawal", a_reason))

  // Four decisions turn out to have a tie, and two of them are set aside.
  cousin = add_officer("cousin-{suffix}", agency)
  tied = List.filled_by(4, _ => decide_new_case(applicant, clerk, cousin, agency, approval))
  succeed(clerk.post("/people/cousin-{suffix}/ties", `{"party":"B1","reason":"Shares"}`))
  for referral in tied[2..] { succeed(clerk.post("{referral}/set-aside", a_tie_found)) }

  for path in [
    "/cases?status=submitted&business=B1&limit=9", "/queue?task=answer&offset=0&limit=9",
  ] {
    succeed(applicant.get(path))
  }

  Customer {
    people: [applicant],
    staff: [admin(), clerk, officer],
    staff_only: [
      "/people/*",
      "PUT DELETE /agencies/*",
      "PUT DELETE /calendar/*",
      "/cases/:id/license",
      "/cases/:id/owners",
      "/cases/:id/referrals/* except /cases/:id/referrals/:agency/answer /cases/:id/referrals/:agency/appeal",
    ],
    refused: [(clerk, "PUT DELETE /calendar/*"), (officer, "PUT DELETE /*")],
  }
}

test "each route keeps applicants apart, and away from the staff's work" {
  set_time_limit(5m)
  access_test.run(with_server, set_up, [:shared("GET /agencies"), :shared("GET /calendar")])
}

test "no sequence of requests breaks a rule or gets a 500" (seed: request_search.Seed) {
  set_time_limit(5m)
  request_search.run(with_server, seed, set_up, requests: 300)
}
