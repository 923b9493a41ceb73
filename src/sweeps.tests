// Whatever takes an officer off cases has to work however many they have. Here about 30 cases are
// more than the store saves in one change.
import tasks
import server/scenarios { Reply, wait }
import ./scenes {
  Cast, a_tie_found, add_officer, admin, an_owner, application_for, approval, cast_of_desk,
  lengthened, refusal, take_and_decide, take_up, tie, to_fire, with_cast, with_small_store,
}

with scenarios

table Cause         | status: Int | event: Str   | by: Str {
  tie_to_business   | 201         | "recused"    | "cleo"
  tie_to_owner      | 201         | "recused"    | "fay"
  added_owner       | 200         | "recused"    | "cleo"
  referred_refiling | 200         | "recused"    | "cleo"
  revoked_token     | 204         | "unassigned" | "admin:ada"
  transfer          | 200         | "unassigned" | "admin:ada"
}

// Makes the request that bars Fay from B-1's cases, or from all of fire's.
fn Cause.bring_about(self, cast: Cast) -> Reply {
  if self is :added_owner | :referred_refiling { expect tie(cast.clerk, "fay", "P9") == 201 }
  match self {
    :tie_to_business => cast.clerk.post("/people/fay/ties", `{"party":"B1","reason":"Shares"}`)
    :tie_to_owner => cast.fay.post("/people/fay/ties", `{"party":"P1","reason":"My aunt"}`)
    :added_owner => cast.clerk.post("{cast.file()}/owners", an_owner("P9"))
    :referred_refiling =>
      cast.clerk.post("{cast.file(application_for("B1", "P9"))}/referrals", to_fire)
    :revoked_token => admin().delete("/people/fay/token")
    :transfer => admin().put("/people/fay/agency", `{"agency":"health"}`)
  }
}

type Caseload = Int where 0 <= it <= 70
type Gap = Int where 2 <= it <= 70

// Fay has `size` cases. One in each `gap` is B-2's, owned by P-2, and the rest are B-1's,
// owned by P-1.
fn check(cause: Cause, size: Caseload, gap: Gap) {
  with_small_store(() => {
    cast = cast_of_desk()
    businesses = List.filled_by(size, at => if at % gap == 1 { 2 } else { 1 })
    cases = businesses.map(number => {
      cast.file_and_assign([:fay], lengthened(application_for("B-{number}", "P-{number}")))
    })

    expect cause.bring_about(cast).status() == cause.status

    for at, case in cases {
      history = cast.clerk.get("{case}/history")
      if businesses[at] == 2 and cause.event == "recused" {
        expect history.int_at("items.size") == 3
      } else {
        expect history.int_at("items.size") == 4
        expect history.text_at("items.3.event") == cause.event
        expect history.text_at("items.3.by") == cause.by
        taken = cast.finn.post("{case}/referrals/fire/take", "")
        expect taken.text_at("referrals.fire.deadline") == "2027-03-15"
      }
    }
  })
}

test "each cause takes an officer off more cases than one change can hold" {
  set_time_limit(120s)
  check(each(Cause.all), 45, 9)
}

test "an officer is off just the cases that they're barred from, once the reply comes" (
  cause: Cause,
  size: Caseload,
  gap: Gap,
) {
  set_time_limit(120s)
  check(cause, size, gap)
}

fn unassigned(cast: Cast) -> Int { cast.clerk.get("/queue?task=assign").int_at("total") }

test "whatever fails, a tie that's saved takes the officer off every case" {
  set_time_limit(120s)
  with_cast(cast => {
    for _ in 0..21 { _ = cast.file_and_assign() }
    simulate(() => {
      _ = cast.clerk.post("/people/fay/ties", `{"party":"B1","reason":"Shares"}`)
    })

    ties = cast.clerk.get("/people/fay/ties").int_at("items.size")
    wait(2m)
    expect unassigned(cast) == 21 * ties
  })
}

test "an officer who races their own sweeps decides only before they're barred" {
  set_time_limit(120s)
  with_cast(cast => {
    last = List.filled_by(21, _ => cast.file_and_assign())[20]
    (_, _, decided) = simulate(
      only: [],
      () => tasks.all(
        () => tie(cast.clerk, "fay", "B1"),
        () => admin().put("/people/fay/agency", `{"agency":"health"}`).status(),
        () => cast.fay.post("{last}/referrals/fire/decision", approval).status(),
      ),
    )

    history = cast.clerk.get("{last}/history")
    expect history.int_at("items.size") == 6
    expect (decided, history.text_at("items.5.event")) is (200, "approved")
      | (403, "recused" | "unassigned")
    expect unassigned(cast) == if decided == 200 { 20 } else { 21 }
  })
}

test "an officer is taken off cases that their earlier rounds have made too large to save together" {
  set_time_limit(120s)
  with_small_store(() => {
    cast = cast_of_desk()
    cases = List.filled_by(11, _ => cast.file_and_refer())
    decision = refusal.replace("There is no second exit", "🍜".repeat(4000))
    for round in 0..4 {
      cousin = add_officer("cousin-{round}", "fire")
      for case in cases { take_and_decide(cousin, case, "fire", decision) }
      expect tie(cast.clerk, "cousin-{round}", "B1") == 201
      for case in cases {
        expect cast.clerk.post("{case}/referrals/fire/set-aside", a_tie_found).status() == 200
      }
    }

    for case in cases { take_up(cast.fay, case, "fire") }
    expect unassigned(cast) == 11
    expect tie(cast.clerk, "fay", "B1") == 201
    expect unassigned(cast) == 22
  })
}
