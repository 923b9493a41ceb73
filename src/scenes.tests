// What the scenario tests share. They run the real server on a simulated network, disk and clock,
// which starts on Monday 2027-03-01 at 09:00 UTC.
import json
import time
import server/saved_state
import server/scenarios { Reply, TestClient, as_user, move_clock }
import ./main

const admin_token = "token-of-the-administrator"
pub const admin_setting: Text = "ADMIN_TOKENS=ada:{admin_token}"

pub fn with_server(scene: fn()) { scenarios.run(main.main, settings: [admin_setting], scene) }

pub fn main_with_small_store() -> u8 {
  main.serve(saved_state.Options { max_change_bytes: 512 << 10 }) catch _ { return 1 }
  0
}

// Here the store refuses a change of over 512 KiB, where the real one allows 64 MiB.
pub fn with_small_store(scene: fn()) {
  scenarios.run(main_with_small_store, settings: [admin_setting], scene)
}

pub fn admin() -> TestClient {
  as_user("ada").with_header("authorization", "Bearer {admin_token}")
}

// Fire has 10 working days and refuses by default. It may ask twice in its first 5 days.
pub const fire: Str = `
  {"name": "Fire", "terms": {"limit_days": 10, "counting": "working_days", "by_default": "refused",
   "requests": {"max_count": 2, "within_days": 5, "days_between": 2}}}
  `

// Here it approves by default, and may ask 3 times, on any of its days.
pub const lenient_fire: Str = `
  {"name": "Fire", "terms": {"limit_days": 10, "counting": "working_days", "by_default": "approved",
   "requests": {"max_count": 3, "within_days": 10}}}
  `

// Here it approves by default, and may ask just once, in its first 5 days.
pub const one_request_fire: Str = `
  {"name": "Fire", "terms": {"limit_days": 10, "counting": "working_days", "by_default": "approved",
   "requests": {"max_count": 1, "within_days": 5}}}
  `

// Health has 14 calendar days and approves by default. It may ask once, on any of them.
pub const health: Str = `
  {"name": "Health", "terms": {"limit_days": 14, "counting": "calendar_days",
   "by_default": "approved", "requests": {"max_count": 1, "within_days": 14}}}
  `

// Here it has 20, and refuses by default.
pub const strict_health: Str = `
  {"name": "Health", "terms": {"limit_days": 20, "counting": "calendar_days",
   "by_default": "refused", "requests": {"max_count": 1, "within_days": 20}}}
  `

// None of those allows an appeal. This adds the days for one.
pub fn appealable(terms: Str, days: Int) -> Text {
  terms.replace(`"requests"`, "\"appeal_days\": {days}, \"requests\"")
}

// Gives fire `lenient_fire`'s terms and health `strict_health`'s, with 3 requests each, and 5 and 7
// days to appeal.
pub fn allow_appeals() {
  set_terms("fire", appealable(lenient_fire, 5))
  set_terms("health", appealable(strict_health.replace(`"max_count": 1`, `"max_count": 3`), 7))
}

// Changes the terms of an agency that's already there.
pub fn set_terms(agency: Str, terms: Str) {
  expect admin().put("/agencies/{agency}", terms).status() == 200
}

// Returns a client that sends the token in this reply.
pub fn signed_in(id: Str, issued: Reply) -> TestClient {
  as_user(id).with_header("authorization", "Bearer {issued.text_at("token")}")
}

pub fn add_person(id: Str, role: Str) -> TestClient {
  person = json.object().put("id", id).put("name", id).put("role", role)
  signed_in(id, admin().post("/people", person.finish()))
}

pub fn add_officer(id: Str, agency: Str) -> TestClient {
  person = json.object().put("id", id).put("name", id).put("role", "officer").put("agency", agency)
  signed_in(id, admin().post("/people", person.finish()))
}

pub const bistro: Str = `
  {"license_type": "restaurant", "description": "Forty seats and a wood oven",
   "business": {"id": "b-1", "name": "Bistro"}, "owners": [{"id": "p-1", "name": "Pat"}]}
  `

// The same application, for another business and its one owner.
pub fn application_for(business: Str, owner: Str = "P1") -> Text {
  bistro.replace("b-1", business).replace("p-1", owner)
}

// Gives an application the longest description. About 30 of those fill a change of the small store.
pub fn lengthened(application: Str) -> Text {
  application.replace("Forty seats and a wood oven", "🍜".repeat(4000))
}

// Returns the new case's path.
pub fn file_as(applicant: TestClient, application: Str) -> Text {
  "/cases/{applicant.post("/cases", application).text_at("id")}"
}

pub fn refer(clerk: TestClient, case: Str, agencies: [Str]) {
  body = json.object().put("agencies", agencies).finish()
  expect clerk.post("{case}/referrals", body).status() == 200
}

pub fn take_up(officer: TestClient, case: Str, agency: Str) {
  expect officer.post("{case}/referrals/{agency}/take", "").status() == 200
}

pub fn take_and_decide(officer: TestClient, case: Str, agency: Str, decision: Str) {
  take_up(officer, case, agency)
  expect officer.post("{case}/referrals/{agency}/decision", decision).status() == 200
}

// Ann is an applicant. Fay and Finn are officers of fire, and Hal is one of health.
pub data Cast {
  ann: TestClient,
  clerk: TestClient,
  fay: TestClient,
  finn: TestClient,
  hal: TestClient,
}

// Sets up the two agencies and the people, on a server that's running.
pub fn cast_of_desk() -> Cast {
  expect admin().put("/agencies/fire", fire).status() == 201
  expect admin().put("/agencies/health", health).status() == 201
  Cast {
    ann: add_person("ann", "applicant"),
    clerk: add_person("cleo", "clerk"),
    fay: add_officer("fay", "fire"),
    finn: add_officer("finn", "fire"),
    hal: add_officer("hal", "health"),
  }
}

pub fn with_cast(scene: fn(Cast)) { with_server(() => scene(cast_of_desk())) }

pub table Officer | agency: Str {
  fay             | "fire"
  finn            | "fire"
  hal             | "health"
}

pub fn Cast.client(self, officer: Officer) -> TestClient {
  match officer {
    :fay => @fay
    :finn => @finn
    :hal => @hal
  }
}

// Has Ann file a case, and returns its path.
pub fn Cast.file(self, application: Str = bistro) -> Text { file_as(@ann, application) }

// The same, and has Cleo refer it. From March 1, `fire` and `health` both have until March 15.
pub fn Cast.file_and_refer(
  self,
  agencies: [Str] = ["fire", "health"],
  application: Str = bistro,
) -> Text {
  case = @file(application)
  refer(@clerk, case, agencies)
  case
}

// The same, to these officers' agencies, and has each of them take it up.
pub fn Cast.file_and_assign(
  self,
  officers: [Officer] = [:fay, :hal],
  application: Str = bistro,
) -> Text {
  case = @file_and_refer(officers.map(officer => officer.agency), application)
  for officer in officers { take_up(@client(officer), case, officer.agency) }
  case
}

pub const approval: Str = `{"verdict": "approved"}`
pub const refusal: Str = `{"verdict": "refused", "reason": "There is no second exit"}`
pub const a_question: Str = `{"question": "Where are the exits?"}`
pub const an_answer: Str = `{"answer": "Front and back"}`

// Names an owner for a clerk to add.
pub fn an_owner(id: Str) -> Text { json.object().put("id", id).put("name", "Partner").finish() }

pub fn tie(by: TestClient, officer: Str, party: Str) -> Int {
  body = json.object().put("party", party).put("reason", "A cousin").finish()
  by.post("/people/{officer}/ties", body).status()
}

pub const to_fire: Str = `{"agencies": ["fire"]}`
pub const a_reason: Str = `{"reason": "Plans have changed"}`
pub const some_grounds: Str = `{"grounds": "The back door was overlooked"}`
pub const a_tie_found: Str = `{"reason": "The officer is a cousin of the owner"}`

// Returns the kinds of task in someone's queue, with spaces between.
pub fn queue(client: TestClient) -> Text {
  reply = client.get("/queue")
  List.filled_by(reply.int_at("total"), i => reply.text_at("items.{i}.task")).join(" ")
}

// Moves the clock to this date, forward or back, and keeps the time of day.
pub fn on_date(date: Str) {
  day = (time.Date.parse(date) else panic("that's a date")).day_number()
  move_clock(24h * (day - Clock.now().seconds() / 86_400))
}

pub fn on_march(day: Int) { on_date("2027-03-{day.zero_pad(2)}") }

// Moves the clock to 23:59 on this day of March.
pub fn late_on_march(day: Int) {
  on_march(day)
  move_clock(1m * (23 * 60 + 59 - Clock.now().seconds() / 60 % (24 * 60)))
}

pub fn refused(reply: Reply) -> Text { "{reply.status()} {reply.text_at("error")}" }

// Returns the kinds of event that the client is shown in a case's history, with spaces between.
pub fn events(client: TestClient, case: Str) -> Text {
  history = client.get("{case}/history")
  List.filled_by(history.int_at("items.size"), i => history.text_at("items.{i}.event")).join(" ")
}

// Returns the entry that's `back` before the last one that the client is shown, as JSON.
pub fn last_entry(client: TestClient, case: Str, back: Int = 0) -> Text {
  history = client.get("{case}/history")
  entry = history.json_at("items.{history.int_at("items.size") - 1 - back}")
  entry.cut_text(`,"recorded_at"`).0.trim_suffix("}") + "}"
}

pub fn hand_over(by: TestClient, officer: Str, colleague: Str) -> Reply {
  by.post("/people/{officer}/handover", json.object().put("officer", colleague).finish())
}
