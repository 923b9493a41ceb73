import server/scenarios
import ../scenes { admin, fire, on_march, refused, to_fire, with_cast }

with scenarios

test "each agency gets its own deadline, from the day that it's referred to" {
  with_cast(cast => {
    case = cast.file_and_refer(["fire"])
    expect cast.fay.get(case).status() == 200 and cast.hal.get(case).status() == 404

    on_march(3)
    shown = cast.clerk.post("{case}/referrals", `{"agencies":["health"]}`)
    expect shown.text_at("status") == "in_review"
    expect shown.text_at("referrals.fire.deadline") == "2027-03-15"
    expect shown.text_at("referrals.health.deadline") == "2027-03-17"
  })
}

test "only a clerk refers, and one bad agency refuses the whole list" {
  with_cast(cast => {
    case = cast.file()
    for other in [cast.ann, cast.fay, admin()] {
      expect other.post("{case}/referrals", `{"agencies":["fire"]}`).status() == 403
    }

    expect cast.clerk.post("{case}/referrals", `{"agencies":["fire","parks"]}`).text_at("error")
      == "unknown_agency"
    expect cast.clerk.post("{case}/referrals", `{"agencies":["fire","fire"]}`).text_at("error")
      == "already_referred"
    expect cast.clerk.get(case).text_at("status") == "submitted"
  })
}

test "a case may have 50 agencies, and no more" {
  with_cast(cast => {
    agencies = List.filled_by(50, number => "agency-{number}")
    for agency in agencies {
      expect admin().put("/agencies/{agency}", fire).status() == 201
    }

    case = cast.file_and_refer(agencies.map(agency => agency[..]))
    expect refused(cast.clerk.post("{case}/referrals", to_fire)) == "409 too_many"
  })
}

test "a new holiday moves a running deadline, and new terms don't" {
  with_cast(cast => {
    case = cast.file_and_refer()
    _ = admin().put("/agencies/fire", fire.replace("10", "1"))
    _ = admin().put("/calendar/holidays/2027-03-10", `{"name":"Founders' Day"}`)
    expect cast.ann.get(case).text_at("referrals.fire.deadline") == "2027-03-16"
    expect cast.ann.get(case).text_at("referrals.health.deadline") == "2027-03-15"
  })
}

test "once there are cases, a new time zone may not change today's date" {
  with_cast(cast => {
    _ = cast.file_and_refer()
    expect admin().put("/calendar/time-zone", `{"name":"Pacific/Honolulu"}`).status() == 409
    expect admin().put("/calendar/time-zone", `{"name":"Asia/Tokyo"}`).status() == 204
  })
}
