// old_data/ is a data folder that the first release wrote, from March 1 to 15, 2027. Fire has the
// terms of `lenient_fire`, and Fay has a tie to P-9. Each business has a case with owner P-1, which
// was referred to fire on March 1.
//
// B-1  Fay has it. An earlier case was withdrawn without a referral, after a clerk had added P-9.
// B-2  Fay approved it. A later case, which lists P-9, was referred.
// B-3  Fay has it. A later case lists P-9, and is unchecked.
// B-4  Finn asked on March 12, and was answered that day.
// B-5  Finn asked on March 15, and is waiting.
// B-6  Finn asked on March 3, and was answered on the 4th. He asked and was answered on March 15.
// B-7  Finn asked and was answered on March 3, and again on March 15.
import server/scenarios { TestClient, kill, move_clock, start }
import ./scenes { a_question, admin, an_answer, approval, signed_in, with_server }

with scenarios

const old_data = embed "old_data/"

fn with_old_desk(scene: fn()) {
  with_server(() => {
    kill()
    move_clock(24h * 14 + 1h)
    for (name, bytes) in old_data { scenarios.write_file("data/{name}", bytes) }
    start([])
    scene()
  })
}

fn client(id: Str) -> TestClient { signed_in(id, admin().post("/people/{id}/token", "")) }

// Returns the path of a business's newest case, or of the one that's `age` before it.
fn case_of(business: Str, age: Int = 0) -> Text {
  "/cases/{admin().get("/cases?business={business}").text_at("items.{age}.id")}"
}

test "the owners of stored cases count if a clerk had checked them" {
  with_old_desk(() => {
    fay = client("fay")
    expect fay.post("{case_of("B-1")}/referrals/fire/decision", approval).text_at("error")
      == "conflict_of_interest"
    expect admin().get(case_of("B-2", 1)).json_at("decided_with_tie") == `["fire"]`
    expect fay.post("{case_of("B-3", 1)}/referrals/fire/decision", approval).status() == 200
  })
}

test "an officer who is tied through a stored case is recused at the first start, and only then" {
  with_old_desk(() => {
    case = case_of("B-1")
    for _ in 0..2 {
      history = admin().get("{case}/history")
      expect history.int_at("items.size") == 4 and history.text_at("items.3.event") == "recused"
      expect not history.json_at("items.3").contains(`"by"`)
      expect admin().get(case).text_at("referrals.fire.deadline") == "2027-03-15"
      expect admin().get("/queue?task=assign").contains(case.trim_prefix("/cases/"))
      kill()
      start([])
    }
  })
}

test "a stored referral can ask on its last day, but not if it's already on its extra one" {
  with_old_desk(() => {
    finn = client("finn")
    expect finn.post("{case_of("B-4")}/referrals/fire/request", a_question).status() == 200
    expect client("ann").post("{case_of("B-5")}/referrals/fire/answer", an_answer).status() == 200

    // The pause of March 4 made the 15th its ninth day, so this request is on its tenth.
    move_clock(24h)
    expect finn.post("{case_of("B-6")}/referrals/fire/request", a_question).status() == 200

    for business in ["B-5", "B-7"] {
      fire = "{case_of(business)}/referrals/fire"
      expect finn.post("{fire}/request", a_question).text_at("error") == "request_too_late"
      expect finn.post("{fire}/decision", approval).status() == 200
    }
  })
}
