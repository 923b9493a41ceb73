// Each folder in test/old_data/ is the data that an earlier release wrote, and is named after what
// that release added.
import server/scenarios { TestClient, becomes_true, kill, move_clock, start }
import ./fake_first_release { with_old_cases }
import ./main
import ./scenes {
  a_question, a_tie_found, admin, admin_setting, an_answer, appealable, approval, hand_over,
  last_entry, lenient_fire, on_march, queue, refused, set_terms, signed_in, some_grounds, tie,
  with_server,
}

with scenarios

// The server doesn't listen until it has upgraded its data.
fn await_upgrade() {
  expect becomes_true(1m, () => admin().get("/me").end is :status(200))
}

fn start_and_upgrade() {
  start([])
  await_upgrade()
}

fn start_through_faults() {
  simulate(() => {
    start([])
    scenarios.wait(1s)
  })

  await_upgrade()
}

// Restarts on these files, at 10:00 on this day of March. Each was written at about 09:00.
fn start_on(files: [(Str, [u8])], march_day: Int) {
  kill()
  on_march(march_day)
  move_clock(1h)
  for (name, bytes) in files { scenarios.write_file("data/{name}", bytes) }
  start_and_upgrade()
}

fn client(id: Str) -> TestClient { signed_in(id, admin().post("/people/{id}/token", "")) }

// Returns the path of a business's newest case, or of the one that's `age` before it.
fn case_of(business: Str, age: Int = 0) -> Text {
  "/cases/{admin().get("/cases?business={business}").text_at("items.{age}.id")}"
}

// The first release (398358c) wrote this, from March 1 to 15, 2027. Fire has the terms of
// `lenient_fire`, and Fay has a tie to P-9. Each business has a case with owner P-1, which was
// referred to fire on March 1.
//
// B-1  Fay has it. An earlier case was withdrawn without a referral, after a clerk had added P-9.
// B-2  Fay approved it. A later case, which lists P-9, was referred.
// B-3  Fay has it. A later case lists P-9, and is unchecked.
// B-4  Finn asked on March 12, and was answered that day.
// B-5  Finn asked on March 15, and is waiting.
// B-6  Finn asked on March 3, and was answered on the 4th. He asked and was answered on March 15.
// B-7  Finn asked and was answered on March 3, and again on March 15.
const first_release = embed "../test/old_data/first_release/"

fn with_first_release(scene: fn()) {
  with_server(() => {
    start_on(first_release, march_day: 15)
    scene()
  })
}

test "the owners of stored cases count if a clerk had checked them" {
  with_first_release(() => {
    fay = client("fay")
    expect fay.post("{case_of("B-1")}/referrals/fire/decision", approval).text_at("error")
      == "conflict_of_interest"
    expect admin().get(case_of("B-2", 1)).json_at("decided_with_tie") == `["fire"]`
    expect fay.post("{case_of("B-3", 1)}/referrals/fire/decision", approval).status() == 200
  })
}

test "an officer who is tied through a stored case is recused at the first start, and only then" {
  with_first_release(() => {
    case = case_of("B-1")
    for _ in 0..2 {
      history = admin().get("{case}/history")
      expect history.int_at("items.size") == 4 and history.text_at("items.3.event") == "recused"
      expect not history.json_at("items.3").contains(`"by"`)
      expect admin().get(case).text_at("referrals.fire.deadline") == "2027-03-15"
      expect admin().get("/queue?task=assign").contains(case.trim_prefix("/cases/"))
      kill()
      start([])
    }
  })
}

test "a stored referral can ask on its last day, but not if it's already on its extra one" {
  with_first_release(() => {
    finn = client("finn")
    expect finn.post("{case_of("B-4")}/referrals/fire/request", a_question).status() == 200
    expect client("ann").post("{case_of("B-5")}/referrals/fire/answer", an_answer).status() == 200

    // The pause of March 4 made the 15th its ninth day, so this request is on its tenth.
    on_march(16)
    expect finn.post("{case_of("B-6")}/referrals/fire/request", a_question).status() == 200

    for business in ["B-5", "B-7"] {
      fire = "{case_of(business)}/referrals/fire"
      expect finn.post("{fire}/request", a_question).text_at("error") == "request_too_late"
      expect finn.post("{fire}/decision", approval).status() == 200
    }
  })
}

// Checks that every case's owners are known, and that Fay is waiting for an answer on each, and
// then has just her extra day.
fn expect_upgraded(size: Int, owners: Int) {
  expect scenarios.stored_rows("ties.known_owners").size == size * owners
  (ann, fay) = (client("ann"), client("fay"))
  waiting = fay.get("/queue?task=await_answer&limit=200")
  expect waiting.int_at("total") == size
  for at in 0..size {
    fire = "/cases/{waiting.text_at("items.{at}.case")}/referrals/fire"
    expect ann.post("{fire}/answer", an_answer).text_at("referrals.fire.deadline") == "2027-03-17"
    expect refused(fay.post("{fire}/request", a_question)) == "409 request_too_late"
  }
}

test "the upgrade marks the extra days of more cases than one change can hold" {
  set_time_limit(120s)
  with_old_cases(45, 1, () => {
    start_and_upgrade()
    expect_upgraded(45, 1)
  })
}

type Caseload = Int where 0 <= it <= 70

// The store is 128 times smaller than the real one, where a case may have 1,000 owners.
type Owners = Int where 1 <= it <= 8

test "old data is upgraded whatever its size" (size: Caseload, owners: Owners) {
  set_time_limit(120s)
  with_old_cases(size, owners, () => {
    start_and_upgrade()
    expect_upgraded(size, owners)
  })
}

test "the upgrade counts more owners than one change can hold" {
  set_time_limit(120s)
  with_old_cases(500, 8, () => {
    start_and_upgrade()
    expect scenarios.stored_rows("ties.known_owners").size == 500 * 8
    expect client("fay").get("/queue?task=await_answer").int_at("total") == 500
  })
}

test "whatever cuts the upgrade short, a later start finishes it" {
  set_time_limit(120s)
  with_old_cases(35, 2, () => {
    start_through_faults()
    expect_upgraded(35, 2)
  })
}

// The release that added sweeps (c636e81) wrote this, and was the last without rounds. Fire has 10
// working days, and approves by default. On March 2, 2027, Hal approved three cases for health, and
// Fay decided them for fire.
//
// B-1  She refused the first. She approved the second, which was licensed.
// B-2  She approved it, and then her tie to B-2 was recorded.
const sweeps_release = embed "../test/old_data/sweeps_release/"

test "a stored refusal can be set aside but not appealed, and a stored license stands" {
  with_server(() => {
    start_on(sweeps_release, march_day: 3)
    (clerk, first, second) = (client("cleo"), case_of("B-1", 1), case_of("B-1"))
    set_terms("fire", appealable(lenient_fire, 5))
    appealed = client("ann").post("{first}/referrals/fire/appeal", some_grounds)
    expect appealed.status() == 409 and appealed.text_at("error") == "no_appeal_left"

    expect tie(clerk, "fay", "B-1") == 201
    shown = clerk.post("{first}/referrals/fire/set-aside", a_tie_found)
    expect shown.text_at("status") == "in_review"
    expect shown.text_at("referrals.fire.deadline") == "2027-03-17"

    expect refused(clerk.post("{second}/referrals/fire/set-aside", a_tie_found))
      == "409 case_closed"
    expect clerk.get(second).text_at("status") == "licensed"
    expect clerk.get(second).json_at("decided_with_tie") == `["fire"]`
  })
}

test "a stored approval by a tied officer no longer leads to a license" {
  with_server(() => {
    start_on(sweeps_release, march_day: 3)
    clerk = client("cleo")
    expect queue(clerk) == "set_aside"
    expect clerk.post("{case_of("B-2")}/license", "").text_at("error") == "decided_with_tie"
  })
}

// The release that added handovers (bd80481) wrote this, and was the last in which leading zeros
// counted. Fire has the terms of `lenient_fire`, and Fay has ties to 0555, 00555 and 9. On March 1
// she took these cases.
//
// 555   Three. On March 2 she approved the first, with an idempotency key. She also approved the
//       second, which was licensed.
// 77    One. A later case is for 0077, and a clerk added the owner 009 to it.
// 5550  One, whose owner is 90.
const handovers_release_zeros = embed "../test/old_data/handovers_release_zeros/"

test "the first start recuses an officer whose stored tie was hidden by zeros, and only once" {
  with_server(() => {
    start_on(handovers_release_zeros, march_day: 3)
    clerk = client("cleo")
    for _ in 0..2 {
      assignable = clerk.get("/queue?task=assign")
      expect assignable.int_at("total") == 2
      for at, case in [case_of("555"), case_of("77", 1)] {
        expect "/cases/{assignable.text_at("items.{at}.case")}" == case
        expect assignable.text_at("items.{at}.deadline") == "2027-03-15"
        expect clerk.get("{case}/history").int_at("items.size") == 4
        expect last_entry(clerk, case)
          == `{"event":"recused","on":"2027-03-03","agency":"fire","officer":"fay"}`
      }

      expect clerk.get(case_of("5550")).text_at("referrals.fire.officer") == "fay"
      kill()
      start_and_upgrade()
    }
  })
}

test "whatever cuts the first start short, each officer whom it bars is recused once" {
  set_time_limit(120s)

  // A power failure would undo what `start_on` writes, so the disk starts with these.
  paths = handovers_release_zeros.map(((name, _)) => "data/{name}")
  files = List.filled_by(paths.size, at => (paths[at][..], handovers_release_zeros[at].1))
  scenarios.run(main.main, autostart: false, settings: [admin_setting], files: files, () => {
    on_march(3)
    start_through_faults()
    for case in [case_of("555"), case_of("77", 1)] {
      expect admin().get("{case}/history").body.count("recused") == 1
    }
  })
}

test "a stored tie that zeros hid blocks a license, and is listed as before" {
  with_server(() => {
    start_on(handovers_release_zeros, march_day: 2)
    (clerk, approved) = (client("cleo"), case_of("555", 2))
    expect clerk.get(approved).json_at("decided_with_tie") == `["fire"]`
    expect refused(clerk.post("{approved}/license", "")) == "409 decided_with_tie"
    expect clerk.get(case_of("555", 1)).text_at("status") == "licensed"

    ties = clerk.get("/people/fay/ties")
    expect List.filled_by(ties.int_at("items.size"), at => ties.text_at("items.{at}.party"))
      == ["00555", "0555", "9"]

    // Nor can she read the case again by repeating her request.
    repeating = client("fay").with_header("idempotency-key", "a-key-that-fay-has-kept")
    expect refused(repeating.post("{approved}/referrals/fire/decision", approval))
      == "409 already_done"
  })
}

// The same release wrote this. On March 1 Fay took a case for B-1, which was approved by default.
// On March 16 her tie to B-1 was recorded. She then took a case for B-2, which Cleo handed to Finn
// with an idempotency key.
const handovers_release_default = embed "../test/old_data/handovers_release_default/"

test "a stored default that ran out in a tied officer's hands no longer leads to a license" {
  with_server(() => {
    start_on(handovers_release_default, march_day: 16)
    (clerk, case) = (client("cleo"), case_of("B-1"))
    expect clerk.get(case).json_at("referrals.fire.decision")
      == `{"verdict":"approved","on":"2027-03-15","is_deemed":true}`
    expect clerk.get(case).json_at("decided_with_tie") == `["fire"]` and queue(clerk) == "set_aside"
    expect refused(clerk.post("{case}/license", "")) == "409 decided_with_tie"
    expect clerk.post("{case}/referrals/fire/set-aside", a_tie_found)
        .text_at("referrals.fire.deadline")
      == "2027-03-30"
  })
}

test "a handover that an earlier release made isn't done again for its key" {
  with_server(() => {
    start_on(handovers_release_default, march_day: 16)
    expect hand_over(client("cleo"), "finn", "fay").body == `{"moved":1}`
    repeating = client("cleo").with_header("idempotency-key", "a-key-that-cleo-has-kept")
    expect hand_over(repeating, "fay", "finn").body == `{"moved":1}`
    expect queue(client("fay")) == "review"
  })
}
