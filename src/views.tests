// Each test runs the server in two worlds that differ in one secret, and has those who mustn't
// learn it try the routes in both.
import json
import server/scenarios { Reply, TestClient }
import server/two_worlds { Worlds }
import ./scenes {
  Cast, a_question, add_person, an_answer, appealable, approval, bistro, cast_of_desk, fire, refer,
  refusal, refused, set_terms, some_grounds, take_and_decide, tie, with_server,
}

with scenarios

type Stage = taken | asked | decided

// Has an officer take fire's referral, and go on with it as far as `stage`.
fn review(officer: TestClient, ann: TestClient, case: Str, stage: Stage) -> Reply {
  referral = "{case}/referrals/fire"
  taken = officer.post("{referral}/take", "")
  if stage is :taken { return taken }
  asked = officer.post("{referral}/request", a_question)
  if stage is :asked { return asked }
  expect ann.post("{referral}/answer", an_answer).status() == 200
  officer.post("{referral}/decision", approval)
}

// These refuse applicants and officers before they read a case, and trying each takes two more
// runs.
const for_other_staff: List<Str> = [
  "PUT /agencies/:id",
  "PUT /calendar/time-zone",
  "PUT /calendar/holidays/:date",
  "DELETE /calendar/holidays/:date",
  "POST /people",
  "POST /people/:id/token",
  "DELETE /people/:id/token",
  "PUT /people/:id/agency",
  "POST /people/:id/handover",
  "POST /cases/:id/referrals",
  "POST /cases/:id/owners",
  "POST /cases/:id/license",
  "POST /cases/:id/referrals/:agency/set-aside",
  "PUT /cases/:id/referrals/:agency/officer",
]

fn in_two_worlds(scene: concurrent fn(edit Worlds, Cast)) {
  two_worlds.run(with_server, worlds => scene(edit worlds, cast_of_desk()), except: for_other_staff)
}

// The runs can't make up an appeal by themselves, so each outsider tries one.
fn try_appeal(outsiders: [TestClient], case: Str) {
  for outsider in outsiders {
    _ = outsider.post("{case}/referrals/fire/appeal", some_grounds)
  }
}

// Has Fay and Ann write `words` in each kind of letter. One case is left waiting for its answer.
fn write_letters(cast: Cast, waiting: Str, refused: Str, words: Str) -> Reply {
  question = json.object().put("question", "{words}?").finish()
  for case in [waiting, refused] {
    expect cast.fay.post("{case}/referrals/fire/request", question).status() == 200
  }

  answer = json.object().put("answer", words).finish()
  expect cast.ann.post("{refused}/referrals/fire/answer", answer).status() == 200
  decision = json.object().put("verdict", "refused").put("reason", "No {words}").finish()
  cast.fay.post("{refused}/referrals/fire/decision", decision)
}

test "an officer can't tell what another agency and the applicant wrote" {
  set_time_limit(5m)
  in_two_worlds((worlds, cast) => {
    (waiting, refused) = (cast.file_and_assign(), cast.file_and_assign())
    _ = worlds.secretly_either(
      owner: cast.finn,
      outsiders: [cast.hal],
      () => write_letters(cast, waiting, refused, "exits"),
      () => write_letters(cast, waiting, refused, "sprinklers"),
    )
  })
}

// Has an officer take three cases, and leave each at a different stage.
fn review_all(officer: TestClient, ann: TestClient, cases: [Text]) -> Reply {
  _ = review(officer, ann, cases[0], :taken)
  _ = review(officer, ann, cases[1], :asked)
  review(officer, ann, cases[2], :decided)
}

test "neither the applicant nor another agency can tell which officer has had a referral" {
  set_time_limit(5m)
  in_two_worlds((worlds, cast) => {
    cases = List.filled_by(3, _ => cast.file_and_refer())
    _ = worlds.secretly_either(
      owner: cast.clerk,
      outsiders: [cast.ann, cast.hal],
      () => review_all(cast.fay, cast.ann, cases),
      () => review_all(cast.finn, cast.ann, cases),
    )

    try_appeal([cast.ann, cast.hal], cases[2])
  })
}

test "only clerks and administrators can tell that an officer who decided has a tie" {
  set_time_limit(5m)
  in_two_worlds((worlds, cast) => {
    case = cast.file_and_refer()
    _ = review(cast.fay, cast.ann, case, :decided)
    _ = worlds.secretly(
      owner: cast.clerk,
      outsiders: [cast.ann, cast.finn, cast.hal],
      () => cast.clerk.post("/people/fay/ties", `{"party":"P1","reason":"My aunt"}`),
    )

    try_appeal([cast.ann, cast.finn, cast.hal], case)
  })
}

test "neither the applicant nor another agency can tell that an officer was recused" {
  set_time_limit(5m)
  in_two_worlds((worlds, cast) => {
    case = cast.file_and_assign()
    _ = worlds.secretly(
      owner: cast.clerk,
      outsiders: [cast.ann, cast.hal],
      () => cast.clerk.post("/people/fay/ties", `{"party":"P1","reason":"My aunt"}`),
    )

    // A page's cursor could count the entries that were left out before these.
    expect cast.hal.post("{case}/referrals/health/request", a_question).status() == 200
    expect cast.ann.post("{case}/referrals/health/answer", an_answer).status() == 200
    for outsider in [cast.ann, cast.hal] {
      expect outsider.post("{case}/referrals/fire/decision", approval).status() == 403
    }

    expect cast.hal.post("{case}/referrals/health/decision", approval).status() == 200
    try_appeal([cast.ann, cast.hal], case)
    worlds.also_get(List.filled_by(5, n => "{case}/history?limit={n + 1}"))
  })
}

test "another applicant, another agency and a tied officer can't tell what a case says" {
  set_time_limit(5m)
  in_two_worlds((worlds, cast) => {
    bo = add_person("bo", "applicant")
    expect tie(cast.clerk, "finn", "B1") == 201
    filed = worlds.secretly_either(
      owner: cast.ann,
      outsiders: [bo, cast.hal, cast.finn],
      () => cast.ann.post("/cases", bistro),
      () => cast.ann.post("/cases", bistro.replace("Bistro", "Tavern").replace("Forty", "Ten")),
    )

    case = "/cases/{filed.text_at("id")}"
    refer(cast.clerk, case, ["fire"])
    for (outsider, answered, decided) in [
      (bo, 404, 403),
      (cast.hal, 403, 404),
      (cast.finn, 403, 403),
    ] {
      expect outsider.post("{case}/referrals/fire/answer", an_answer).status() == answered
      expect outsider.post("{case}/referrals/fire/appeal", some_grounds).status() == answered
      expect outsider.post("{case}/referrals/fire/decision", approval).status() == decided
    }
  })
}

// Has an officer refuse for fire, and Ann appeal with these grounds.
fn refuse_and_appeal(officer: TestClient, ann: TestClient, case: Str, grounds: Str) -> Reply {
  take_and_decide(officer, case, "fire", refusal)
  ann.post("{case}/referrals/fire/appeal", json.object().put("grounds", grounds).finish())
}

test "another agency can't tell an appeal's grounds, or whose refusal it's against" {
  set_time_limit(5m)
  in_two_worlds((worlds, cast) => {
    set_terms("fire", appealable(fire, 5))
    case = cast.file_and_refer()
    _ = worlds.secretly_either(
      owner: cast.clerk,
      outsiders: [cast.hal],
      () => refuse_and_appeal(cast.fay, cast.ann, case, "The back door"),
      () => refuse_and_appeal(cast.finn, cast.ann, case, "The sprinklers"),
    )
  })
}

// Has one of fire's officers refuse, and the other approve on appeal and turn out to have a tie.
fn set_aside_appeal(cast: Cast, case: Str, tied: Str) -> Reply {
  (first, second) = if tied == "finn" { (cast.fay, cast.finn) } else { (cast.finn, cast.fay) }
  expect refuse_and_appeal(first, cast.ann, case, "The back door").status() == 200
  expect review(second, cast.ann, case, :decided).status() == 200
  expect tie(cast.clerk, tied, "P1") == 201
  reason = json.object().put("reason", "Pat is the aunt of {tied}").finish()
  cast.clerk.post("{case}/referrals/fire/set-aside", reason)
}

test "neither the applicant nor another agency can tell whose tie set a decision aside" {
  set_time_limit(5m)
  in_two_worlds((worlds, cast) => {
    set_terms("fire", appealable(fire, 5))
    case = cast.file_and_refer()
    _ = worlds.secretly_either(
      owner: cast.clerk,
      outsiders: [cast.ann, cast.hal],
      () => set_aside_appeal(cast, case, "fay"),
      () => set_aside_appeal(cast, case, "finn"),
    )
  })
}
