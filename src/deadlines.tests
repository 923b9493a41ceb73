import server/scenarios { kill, move_clock, start, wait }
import ./scenes { admin, late_on_march, on_date, on_march, with_cast }

with scenarios

test "a default takes effect when the last day ends, and not before" {
  with_cast(cast => {
    case = cast.file_and_refer()
    late_on_march(15)
    expect cast.ann.get(case).text_at("referrals.health.status") == "running"

    move_clock(1m)
    shown = cast.ann.get(case)
    expect shown.json_at("referrals.health.decision")
      == `{"verdict":"approved","on":"2027-03-15","is_deemed":true}`
    expect shown.json_at("referrals.fire.decision")
      == `{"verdict":"refused","on":"2027-03-15","is_deemed":true}`
    expect shown.text_at("status") == "refused"

    // The history has it before the job has saved it.
    expect cast.ann.get("{case}/history").json_at("items.4")
      == `{"event":"deemed_approved","on":"2027-03-15","agency":"health"}`
  })
}

test "a deemed decision keeps its date after months of downtime, and is in the history once" {
  with_cast(cast => {
    case = cast.file_and_refer()
    kill()
    on_date("2027-06-09")
    start([])

    // The job has saved it by the second look.
    for _ in 0..2 {
      history = cast.ann.get("{case}/history")
      expect history.int_at("items.size") == 5
      expect history.text_at("items.4.event") == "deemed_approved"
      expect history.text_at("items.4.on") == "2027-03-15"
      wait(10s)
    }

    expect cast.ann.get("{case}/history").text_at("items.4.recorded_at").starts_with("2027-06-09")
  })
}

test "setting the clock back doesn't undo a deemed decision that was saved" {
  with_cast(cast => {
    case = cast.file_and_refer()
    on_march(16)
    wait(10s)
    on_march(6)
    expect cast.ann.get(case).text_at("referrals.health.status") == "approved"
  })
}

test "the job waits for a deadline that a holiday has put off" {
  with_cast(cast => {
    case = cast.file_and_refer()
    _ = admin().put("/calendar/holidays/2027-03-15", `{"name":"Ides"}`)
    on_march(16)
    wait(10s)
    expect cast.ann.get(case).text_at("referrals.fire.status") == "running"

    on_march(17)
    wait(10s)
    history = cast.ann.get("{case}/history")
    expect history.text_at("items.4.on") == "2027-03-16"
    expect history.text_at("items.4.recorded_at").starts_with("2027-03-17")
  })
}
