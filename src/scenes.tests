// What the scenario tests share. They run the real server on a simulated network, disk and clock,
// which starts on Monday 2027-03-01 at 09:00 UTC.
import json
import server/scenarios { Reply, TestClient, as_user }
import ./main

const admin_token = "token-of-the-administrator"

pub fn with_server(scene: fn()) {
  scenarios.run(main.main, settings: ["ADMIN_TOKENS=ada:{admin_token}"], scene)
}

pub fn admin() -> TestClient {
  as_user("ada").with_header("authorization", "Bearer {admin_token}")
}

// Fire has 10 working days and refuses by default. It may ask twice in its first 5 days.
pub const fire: Str = `
  {"name": "Fire", "terms": {"limit_days": 10, "counting": "working_days", "by_default": "refused",
   "requests": {"max_count": 2, "within_days": 5, "days_between": 2}}}
  `

// Returns a client that sends the token in this reply.
pub fn signed_in(id: Str, issued: Reply) -> TestClient {
  as_user(id).with_header("authorization", "Bearer {issued.text_at("token")}")
}

pub fn add_person(id: Str, role: Str) -> TestClient {
  person = json.object().put("id", id).put("name", id).put("role", role)
  signed_in(id, admin().post("/people", person.finish()))
}

pub fn add_officer(id: Str, agency: Str) -> TestClient {
  person = json.object().put("id", id).put("name", id).put("role", "officer").put("agency", agency)
  signed_in(id, admin().post("/people", person.finish()))
}
