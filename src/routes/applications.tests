import server/scenarios { power_loss, start }
import ../scenes { Cast, add_person, bistro, with_cast }

with scenarios

test "a case and its history survive a power loss" {
  with_cast(cast => {
    case = cast.file()
    power_loss()
    start([])
    shown = cast.ann.get(case)
    expect shown.text_at("filed_on") == "2027-03-01" and shown.text_at("owners.0.id") == "P1"
    expect cast.ann.get("{case}/history").text_at("items.0.event") == "filed"
  })
}

test "a case is hidden from other applicants, and from agencies that don't have it" {
  with_cast(cast => {
    case = cast.file()
    bo = add_person("bo", "applicant")
    for path in [case, "{case}/history"] {
      expect cast.clerk.get(path).status() == 200
      expect bo.get(path).status() == 404 and cast.fay.get(path).status() == 404
    }
  })
}

test "only an applicant files, and has to name an owner" {
  with_cast(cast => {
    expect cast.clerk.post("/cases", bistro).status() == 403
    ownerless = bistro.replace(`{"id": "p-1", "name": "Pat"}`, "")
    expect cast.ann.post("/cases", ownerless).status() == 400
  })
}
