import server/scenarios { anonymous, count_writes_containing, kill, start }
import ../scenes {
  add_officer, add_person, admin, approval, fire, signed_in, with_cast, with_server,
}

with scenarios

test "a token signs its owner in until it's replaced or revoked, and is never saved" {
  with_server(() => {
    first = add_person("ann", "applicant")
    expect first.get("/me").text_at("role") == "applicant"

    issued = admin().post("/people/ann/token", "")
    second = signed_in("ann", issued)
    kill()
    start([])
    expect first.get("/me").status() == 401
    expect second.get("/me").text_at("id") == "ann"
    expect count_writes_containing(issued.text_at("token")) == 0

    expect admin().delete("/people/ann/token").status() == 204
    expect second.get("/me").status() == 401 and anonymous().get("/me").status() == 401
    expect admin().get("/people").json_at("items.0.can_sign_in") == "false"
  })
}

test "a clerk may add applicants, and only an administrator may add staff or issue a new token" {
  with_server(() => {
    clerk = add_person("cleo", "clerk")
    expect clerk.post("/people", `{"id":"ann","name":"Ann","role":"applicant"}`).status() == 201
    expect clerk.post("/people", `{"id":"ann","name":"Ann","role":"applicant"}`).status() == 409
    expect clerk.post("/people", `{"id":"cy","name":"Cy","role":"clerk"}`).status() == 403
    expect clerk.post("/people/ann/token", "").status() == 403
    expect clerk.delete("/people/ann/token").status() == 403
  })
}

test "sharing an administrator's name gives no rights" {
  with_server(() => {
    namesake = add_person("ada", "applicant")
    expect namesake.put("/agencies/fire", fire).status() == 403
    expect namesake.get("/people").status() == 403
    expect admin().get("/me").text_at("role") == "administrator"
  })
}

test "an officer, and nobody else, belongs to an agency that exists" {
  with_server(() => {
    _ = admin().put("/agencies/fire", fire)
    expect add_officer("fay", "fire").get("/me").text_at("agency") == "fire"
    for body in [
      `{"id":"x","name":"X","role":"officer"}`,
      `{"id":"x","name":"X","role":"officer","agency":"parks"}`,
      `{"id":"x","name":"X","role":"clerk","agency":"fire"}`,
      `{"id":"x","name":"X","role":"administrator"}`,
    ] {
      expect admin().post("/people", body).status() == 400
    }
  })
}

test "revoking an officer's token hands their referrals back" {
  with_cast(cast => {
    case = cast.file_and_assign()
    _ = admin().delete("/people/fay/token")
    expect cast.clerk.get("{case}/history").text_at("items.5.event") == "unassigned"
    expect cast.clerk.put("{case}/referrals/fire/officer", `{"officer":"fay"}`).status() == 400
    expect cast.finn.post("{case}/referrals/fire/take", "").status() == 200
  })
}

test "an officer who moves to another agency leaves their referrals, and keeps their ties" {
  with_cast(cast => {
    case = cast.file_and_assign()
    _ = cast.finn.post("/people/finn/ties", `{"party":"P1","reason":"My aunt"}`)
    expect cast.clerk.put("/people/fay/agency", `{"agency":"health"}`).status() == 403
    expect admin().put("/people/ann/agency", `{"agency":"health"}`).status() == 400
    for officer in ["fay", "finn"] {
      expect admin().put("/people/{officer}/agency", `{"agency":"health"}`).status() == 200
    }

    expect cast.fay.post("{case}/referrals/fire/decision", approval).status() == 403
    expect cast.clerk.get("/queue").text_at("items.0.agency") == "fire"
    expect cast.clerk.put("{case}/referrals/health/officer", `{"officer":"finn"}`).text_at("error")
      == "conflict_of_interest"
  })
}
