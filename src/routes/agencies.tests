import server/scenarios { anonymous, kill, start }
import ../scenes { admin, appealable, fire, with_server }

with scenarios

test "an agency survives a crash" {
  with_server(() => {
    expect anonymous().put("/agencies/fire", fire).status() == 401
    expect admin().put("/agencies/fire", fire).status() == 201
    kill()
    start([])
    expect admin().get("/agencies").int_at("items.0.terms.limit_days") == 10
    expect admin().put("/agencies/fire", fire).status() == 200
  })
}

test "terms have to be in range, and to name a default" {
  with_server(() => {
    for (good, bad) in [("10", "0"), ("10", "1001"), (`"by_default": "refused",`, "")] {
      expect admin().put("/agencies/fire", fire.replace(good, bad)).status() == 400
    }
  })
}

test "terms may give 1 to 1000 days to appeal" {
  with_server(() => {
    _ = admin().put("/agencies/fire", fire)
    expect not admin().get("/agencies").contains("appeal_days")
    for (days, status) in [(0, 400), (1001, 400), (1, 200), (1000, 200)] {
      expect admin().put("/agencies/fire", appealable(fire, days)).status() == status
    }

    expect admin().get("/agencies").int_at("items.0.terms.appeal_days") == 1000
  })
}
