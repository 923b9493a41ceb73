import tasks
import server/scenarios { Reply, TestClient, becomes_true, kill, set_disk_fault, start, wait }
import ./scenes {
  Cast, a_question, a_reason, add_officer, admin, an_answer, an_owner, appealable, application_for,
  approval, bistro, cast_of_desk, hand_over, last_entry, lengthened, on_march, one_request_fire,
  queue, refusal, refused, set_terms, some_grounds, strict_health, take_and_decide, take_up, tie,
  with_cast, with_small_store,
}

with scenarios

// On Monday, March 1, three cases are referred to both agencies, and Fay and Hal take them all.
fn with_cases(scene: fn(Cast, Text, Text, Text)) {
  with_cast(cast => {
    set_terms("fire", appealable(one_request_fire, 5))
    set_terms("health", strict_health)
    scene(cast, cast.file_and_assign(), cast.file_and_assign(), cast.file_and_assign())
  })
}

// Has Cleo hand Fay's caseload to Finn, and returns how many referrals moved.
fn Cast.fay_to_finn(self) -> Int {
  reply = hand_over(@clerk, "fay", "finn")
  expect reply.status() == 200
  reply.int_at("moved")
}

fn Cast.with_key(self) -> TestClient {
  @clerk.with_header("idempotency-key", "a-key-that-cleo-has-kept")
}

fn Cast.histories(self, cases: [Text]) -> List<Text> {
  cases.map(case => @clerk.get("{case}/history").body)
}

// Returns who has the case at fire.
fn Cast.assignee(self, case: Str) -> Text? {
  shown = @clerk.get(case)
  if not shown.json_at("referrals.fire").cut_text("requests_made").0.contains("officer") {
    return none
  }

  shown.text_at("referrals.fire.officer")
}

// Returns the paths of the cases that someone has this task for.
fn queued(client: TestClient, task: Str) -> List<Text> {
  reply = client.get("/queue?task={task}&limit=200")
  List.filled_by(reply.int_at("total"), at => "/cases/{reply.text_at("items.{at}.case")}")
}

test "a handover gives the colleague every task, with its deadline" {
  with_cases((cast, a, b, c) => {
    on_march(3)
    hals_queue = cast.hal.get("/queue").body
    expect hand_over(cast.clerk, "fay", "finn").body == `{"moved":3}`
    expect queued(cast.finn, "review") == [a, b, c] and queue(cast.fay) == ""
    expect cast.finn.get("/queue").body.count(`"deadline":"2027-03-15"`) == 3
    for case in [a, b, c] {
      expect last_entry(cast.clerk, case)
        == `{"event":"assigned","on":"2027-03-03","agency":"fire","by":"cleo","officer":"finn"}`
    }

    expect cast.hal.get("/queue").body == hals_queue

    histories = cast.histories([a, b, c])
    expect cast.fay_to_finn() == 0
    expect cast.histories([a, b, c]) == histories
    expect refused(cast.fay.post("{a}/referrals/fire/decision", approval)) == "403 not_assigned"
    expect cast.finn.post("{a}/referrals/fire/decision", approval).status() == 200
  })
}

test "a handover keeps a pause, and the count of requests" {
  with_cases((cast, a, _, _) => {
    on_march(2)
    expect cast.fay.post("{a}/referrals/fire/request", a_question).status() == 200
    on_march(3)
    expect cast.fay_to_finn() == 3
    shown = cast.clerk.get(a)
    expect shown.text_at("referrals.fire.status") == "paused"
    expect shown.int_at("referrals.fire.request.days_left") == 9
    expect queued(cast.finn, "await_answer") == [a]

    on_march(5)
    answered = cast.ann.post("{a}/referrals/fire/answer", an_answer)
    expect answered.text_at("referrals.fire.deadline") == "2027-03-18"
    expect refused(cast.finn.post("{a}/referrals/fire/request", a_question))
      == "409 no_requests_left"
  })
}

test "a handover leaves what's decided or stopped, but moves a refused case's open referral" {
  with_cases((cast, a, b, c) => {
    on_march(2)
    expect cast.fay.post("{a}/referrals/fire/decision", approval).status() == 200
    expect cast.ann.post("{b}/withdrawal", a_reason).status() == 200
    expect cast.hal.post("{c}/referrals/health/decision", refusal).status() == 200
    histories = cast.histories([a, b])

    expect cast.fay_to_finn() == 1
    expect queued(cast.finn, "review") == [c]
    expect cast.clerk.get(c).text_at("status") == "refused"
    expect cast.clerk.get(a).text_at("referrals.fire.decision.officer") == "fay"
    expect cast.histories([a, b]) == histories
  })
}

test "a handover moves a referral on its last day, but not once it's out of time" {
  (day, moved) = each((15, 3), (16, 1))
  with_cases((cast, a, b, c) => {
    on_march(2)
    expect cast.fay.post("{a}/referrals/fire/request", a_question).status() == 200
    on_march(day)
    expect cast.fay_to_finn() == moved
    expect cast.assignee(a) == "finn"
    if day == 15 { return }

    for case in [b, c] {
      expect cast.clerk.get(case).json_at("referrals.fire.decision")
        == `{"verdict":"approved","on":"2027-03-15","is_deemed":true}`
      expect not cast.clerk.get("{case}/history").contains("finn")
    }
  })
}

test "a handover leaves what somebody else has, or nobody, and the officer can take more" {
  with_cases((cast, _, _, c) => {
    _ = add_officer("flo", "fire")
    on_march(2)
    expect cast.clerk.put("{c}/referrals/fire/officer", `{"officer":"flo"}`).status() == 200
    d = cast.file_and_refer(["fire"])

    expect cast.fay_to_finn() == 2
    expect cast.assignee(c) == "flo" and cast.assignee(d) is none
    expect cast.fay.post("{d}/referrals/fire/take", "").status() == 200
  })
}

test "a handover is refused for its caller, then its officer, then its colleague" {
  with_cases((cast, a, b, c) => {
    histories = cast.histories([a, b, c])
    for body in [`{"officer":"finn"}`, `{"officer":"nobody"}`, `{"officer":7}`] {
      for caller in [cast.fay, cast.finn, cast.ann, admin()] {
        for id in ["fay", "nobody"] {
          expect refused(caller.post("/people/{id}/handover", body)) == "403 not_allowed"
        }
      }

      for id in ["ann", "cleo", "nobody"] {
        expect refused(cast.clerk.post("/people/{id}/handover", body)) == "404 not_found"
      }
    }

    for colleague in ["fay", "hal", "cleo", "nobody", "", "Not a handle"] {
      expect refused(hand_over(cast.clerk, "fay", colleague)) == "400 unknown_officer"
    }

    expect refused(cast.clerk.post("/people/fay/handover", `{}`)) == "400 unknown_officer"
    expect admin().delete("/people/finn/token").status() == 204
    expect refused(hand_over(cast.clerk, "fay", "finn")) == "400 unknown_officer"
    expect queued(cast.fay, "review") == [a, b, c] and cast.histories([a, b, c]) == histories
  })
}

type Bar = tie_to_business | tie_to_owner | tie_to_known_owner | own_refusal

test "a handover gives the clerks a referral that the colleague may not have" {
  bar = each(Bar.all)
  with_cases((cast, a, b, c) => {
    barred = cast.file_and_refer(["fire"], application_for("B2", "P2"))
    match bar {
      :tie_to_business => expect tie(cast.clerk, "finn", "B2") == 201
      :tie_to_owner => expect tie(cast.clerk, "finn", "P2") == 201
      :tie_to_known_owner => {
        other = cast.file(application_for("B2", "P2"))
        expect cast.clerk.post("{other}/owners", an_owner("P9")).status() == 200
        expect tie(cast.clerk, "finn", "P9") == 201
      }
      :own_refusal => {
        take_and_decide(cast.finn, barred, "fire", refusal)
        expect cast.ann.post("{barred}/referrals/fire/appeal", some_grounds).status() == 200
      }
    }

    take_up(cast.fay, barred, "fire")
    later = cast.file_and_assign()

    expect cast.fay_to_finn() == 4
    expect queued(cast.finn, "review") == [a, b, c, later]
    expect queued(cast.clerk, "assign") == [barred] and cast.assignee(barred) is none
    expect cast.clerk.get(barred).text_at("referrals.fire.deadline") == "2027-03-15"
    expect last_entry(cast.clerk, barred)
      == `{"event":"unassigned","on":"2027-03-01","agency":"fire","by":"cleo","officer":"fay"}`
  })
}

test "a handover that repeats an idempotency key gets the first reply, and moves nothing more" {
  with_cases((cast, _, _, _) => {
    _ = add_officer("flo", "fire")
    repeating = cast.with_key()
    expect refused(hand_over(repeating, "fay", "hal")) == "400 unknown_officer"
    expect hand_over(repeating, "fay", "finn").body == `{"moved":3}`

    d = cast.file_and_assign()
    repeat = hand_over(repeating, "fay", "finn")
    expect repeat.body == `{"moved":3}` and repeat.contains("x-already-done")
    expect refused(hand_over(repeating, "fay", "flo")) == "409 key_reused"
    expect admin().delete("/people/finn/token").status() == 204
    expect hand_over(repeating, "fay", "finn").body == `{"moved":3}`
    expect queued(cast.fay, "review") == [d]
  })
}

test "a handover moves more cases than one change can hold" {
  set_time_limit(120s)
  size = each(10, 11, 45)
  with_small_store(() => {
    cast = cast_of_desk()
    for _ in 0..size { _ = cast.file_and_assign([:fay], lengthened(bistro)) }
    expect cast.fay_to_finn() == size
    expect queued(cast.finn, "review").size == size and queue(cast.fay) == ""
  })
}

// A batch is ten of Fay's cases.
fn with_caseload(size: Int, scene: fn(Cast, List<Text>)) {
  with_cast(cast => scene(cast, List.filled_by(size, _ => cast.file_and_assign())))
}

test "a handover may take longer than other requests" {
  with_caseload(21, (cast, _) => {
    set_disk_fault(:slow(12s))
    began = Clock.now()
    expect hand_over(cast.clerk.with_timeout(10m), "fay", "finn").body == `{"moved":21}`
    expect Clock.now() - began > 30s
    set_disk_fault(:ok)
  })
}

test "whatever cuts a handover short, no work is lost, and sending it again carries on" {
  set_time_limit(120s)
  with_caseload(21, (cast, cases) => {
    repeating = cast.with_key()
    first = simulate(() => hand_over(repeating, "fay", "finn"))
    expect queued(cast.finn, "review") + queued(cast.fay, "review") == cases
    if first.end is :status(200) { expect queue(cast.fay) == "" }

    expect hand_over(repeating, "fay", "finn").status() == 200
    expect queued(cast.finn, "review") == cases
    expect cast.histories(cases).all(history => history.count("finn") == 1)
  })
}

test "of two handovers at once with one key, one moves everything and the other nothing" {
  set_time_limit(120s)
  with_caseload(30, (cast, cases) => {
    names = ["finn", "flo"]
    colleagues = [cast.finn, add_officer("flo", "fire")]
    replies =
      simulate(only: [], () => tasks.map(names, name => hand_over(cast.with_key(), "fay", name)))
    winner = replies.find_where(reply => reply.status() == 200) else panic("one of them works")
    loser = 1 - winner
    expect replies[winner].body == `{"moved":30}` and queued(colleagues[winner], "review") == cases
    expect refused(replies[loser]) == "409 key_reused"
    expect not cast.histories(cases).any(history => history.contains(names[loser]))

    expect hand_over(cast.with_key(), "fay", names[winner]).body == `{"moved":30}`
    expect refused(hand_over(cast.with_key(), "fay", names[loser])) == "409 key_reused"
  })
}

// Has Cleo send Fay's handover to Finn, and drop the connection once some have moved.
fn Cast.begin_handover(self) {
  set_disk_fault(:slow(1s))
  expect hand_over(@with_key().with_timeout(500ms), "fay", "finn").end is :gave_up
  expect becomes_true(10s, () => queue(@finn) != "")
  expect queue(@fay) != ""
}

test "a handover that's sent again while it runs moves nothing, and all of it is counted" {
  set_time_limit(120s)
  with_caseload(50, (cast, cases) => {
    cast.begin_handover()
    expect refused(hand_over(cast.with_key(), "fay", "finn")) == "409 still_running"
    expect becomes_true(1m, () => queue(cast.fay) == "")
    set_disk_fault(:ok)

    for _ in 0..2 {
      expect hand_over(cast.with_key(), "fay", "finn").body == `{"moved":50}`
      expect cast.histories(cases).all(history => history.count("finn") == 1)
      kill()
      start([])
    }
  })
}

test "after a crash, the same key moves the rest, and counts just those" {
  set_time_limit(120s)
  with_caseload(50, (cast, cases) => {
    cast.begin_handover()
    kill()
    set_disk_fault(:ok)
    start([])
    left = queued(cast.fay, "review").size
    expect 0 < left < 50
    expect refused(hand_over(cast.with_key(), "finn", "fay")) == "409 key_reused"
    for _ in 0..2 {
      expect hand_over(cast.with_key(), "fay", "finn").int_at("moved") == left
    }

    expect queued(cast.finn, "review") == cases
  })
}

test "a handover that was cut short is checked again before it carries on" {
  set_time_limit(120s)
  with_caseload(50, (cast, _) => {
    cast.begin_handover()
    kill()
    set_disk_fault(:ok)
    start([])
    left = queued(cast.fay, "review")
    expect admin().delete("/people/finn/token").status() == 204
    expect refused(hand_over(cast.with_key(), "fay", "finn")) == "400 unknown_officer"
    expect queued(cast.fay, "review") == left
  })
}

// The requests that may be sent with the key of Fay's handover to Finn.
type Keyed = to_finn | to_flo | handing_back | other_route

fn Keyed.send(self, cast: Cast) -> Reply {
  match self {
    :to_finn => hand_over(cast.with_key(), "fay", "finn")
    :to_flo => hand_over(cast.with_key(), "fay", "flo")
    :handing_back => hand_over(cast.with_key(), "finn", "fay")
    :other_route => cast.with_key().post("/people/hal/ties", `{"party":"B9","reason":"Shares"}`)
  }
}

type Caseload = Int where 1 <= it <= 50
type Delay = Int where 0 <= it <= 12  // in halves of a write to the disk

// Sends Fay's handover to Finn and these others, each after its delay, and then each again in turn.
fn race_for_key(size: Caseload, delay: Delay, others: [(Keyed, Delay)]) {
  with_caseload(size, (cast, cases) => {
    flo = add_officer("flo", "fire")
    sent = [(Keyed.to_finn, delay)] + others
    set_disk_fault(:slow(1s))
    replies = tasks.map(sent, ((request, after)) => {
      wait(500ms * after)
      request.send(cast)
    })

    set_disk_fault(:ok)

    // The key is one request's. Any other is refused, and any reply to that one counts all it did.
    winner = sent[replies.find_where(reply => reply.status() < 300) else panic("one works")].0
    moved = if winner is :to_finn | :to_flo { size } else { 0 }
    for at, (request, _) in sent {
      repeat = request.send(cast)
      if request != winner {
        expect refused(replies[at]) == "409 key_reused" and refused(repeat) == "409 key_reused"
      } else {
        expect repeat.status() < 300 and (winner is :other_route or repeat.int_at("moved") == moved)
        expect replies[at].body == repeat.body or refused(replies[at]) == "409 still_running"
      }
    }

    assignee = match winner {
      :to_finn => cast.finn
      :to_flo => flo
      :handing_back | :other_route => cast.fay
    }

    expect queued(assignee, "review") == cases
    expect cast.histories(cases).sum(history => history.count(`"by":"cleo","officer"`)) == moved
  })
}

test "no other request takes the key of a handover that has begun" {
  set_time_limit(120s)
  race_for_key(50, 0, [(each(Keyed.all), 1)])
}

test "of any requests that share a key, one is done, once, and the others change nothing" (
  size: Caseload,
  delay: Delay,
  others: [(Keyed, Delay); 2],
) {
  set_time_limit(120s)
  race_for_key(size, delay, others)
}

type Rival = tie | revocation | transfer | hand_back | same_handover

test "no work is lost, whatever races a handover" {
  set_time_limit(120s)
  rival = each(Rival.all)
  with_caseload(21, (cast, cases) => {
    (reply, other) = simulate(
      only: [],
      () => tasks.all(
        () => hand_over(cast.clerk, "fay", "finn"),
        () => match rival {
          :tie => cast.finn.post("/people/finn/ties", `{"party":"B1","reason":"Shares"}`)
          :revocation => admin().delete("/people/finn/token")
          :transfer => admin().put("/people/finn/agency", `{"agency":"health"}`)
          :hand_back => hand_over(cast.clerk, "finn", "fay")
          :same_handover => hand_over(cast.clerk, "fay", "finn")
        },
      ),
    )

    expect other.status() < 300
    if rival is :revocation | :transfer and reply.status() == 400 {
      expect queued(cast.fay, "review") == cases
      return
    }

    expect reply.status() == 200
    match rival {
      :tie | :revocation | :transfer => expect queued(cast.clerk, "assign") == cases
      :hand_back =>
        expect (queued(cast.fay, "review") + queued(cast.finn, "review")).sorted() == cases
      :same_handover => {
        expect reply.int_at("moved") + other.int_at("moved") == 21
        expect queued(cast.finn, "review") == cases
      }
    }
  })
}

test "the applicant and other agencies are shown nothing of a handover, or of a tie that it meets" {
  is_tied = each(false, true)
  with_cases((cast, a, _, _) => {
    paths = [copy a, "{a}/history", "/cases", "/queue"]
    outsiders = [cast.ann, cast.hal]
    before = outsiders.map(outsider => paths.map(path => outsider.get(path).body))
    if is_tied { expect tie(cast.clerk, "finn", "B1") == 201 }
    expect cast.fay_to_finn() == if is_tied { 0 } else { 3 }
    expect outsiders.map(outsider => paths.map(path => outsider.get(path).body)) == before
  })
}
