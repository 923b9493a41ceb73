import server/scenarios { power_loss, start }
import ../scenes {
  a_question, a_reason, add_person, an_owner, approval, bistro, events, refused, with_cast,
}

with scenarios

test "a case and its history survive a power loss" {
  with_cast(cast => {
    case = cast.file()
    power_loss()
    start([])
    shown = cast.ann.get(case)
    expect shown.text_at("filed_on") == "2027-03-01" and shown.text_at("owners.0.id") == "P1"
    expect cast.ann.get("{case}/history").text_at("items.0.event") == "filed"
  })
}

test "a case is hidden from other applicants, and from agencies that don't have it" {
  with_cast(cast => {
    case = cast.file()
    bo = add_person("bo", "applicant")
    for path in [case, "{case}/history"] {
      expect cast.clerk.get(path).status() == 200
      expect bo.get(path).status() == 404 and cast.fay.get(path).status() == 404
    }
  })
}

test "only an applicant files, and has to name an owner" {
  with_cast(cast => {
    expect cast.clerk.post("/cases", bistro).status() == 403
    ownerless = bistro.replace(`{"id": "p-1", "name": "Pat"}`, "")
    expect cast.ann.post("/cases", ownerless).status() == 400
  })
}

test "an application may list one owner twice, but a clerk can't add them again" {
  with_cast(cast => {
    case = cast.file(bistro.replace(`"Pat"}`, `"Pat"}, {"id": "0-p1", "name": "Pat"}`))
    shown = cast.ann.get(case)
    expect [0, 1].map(at => shown.text_at("owners.{at}.id")) == ["P1", "0P1"]
    expect refused(cast.clerk.post("{case}/owners", an_owner("00P1"))) == "409 already_an_owner"
    expect events(cast.clerk, case) == "filed"
  })
}

test "an applicant may file 1,000 cases, and withdrawing one makes no room" {
  set_time_limit(120s)
  with_cast(cast => {
    cases = List.filled_by(1000, _ => cast.file())
    expect refused(cast.ann.post("/cases", bistro)) == "409 over_quota"
    expect cast.ann.post("{cases[0]}/withdrawal", a_reason).status() == 200
    expect refused(cast.ann.post("/cases", bistro)) == "409 over_quota"
  })
}

test "a history's pages have each entry that the caller may see, once and in order" {
  limit = each(1..=4)
  with_cast(cast => {
    case = cast.file_and_assign()
    expect cast.hal.post("{case}/referrals/health/request", a_question).status() == 200
    expect cast.fay.post("{case}/referrals/fire/decision", approval).status() == 200
    for (reader, expected) in [
      (cast.ann, "filed referred referred information_requested approved"),
      (cast.hal, "filed referred assigned information_requested"),
      (cast.clerk, "filed referred referred assigned assigned information_requested approved"),
    ] {
      var kinds = List<Text>(), cursor = ""
      loop {
        page = reader.get("{case}/history?limit={limit}&from={cursor}")
        kinds += List.filled_by(page.int_at("items.size"), i => page.text_at("items.{i}.event"))
        if page.json_at("next") == "null" { break }
        cursor = page.text_at("next")
      }

      expect kinds.join(" ") == expected
    }

    for (cursor, size) in [("junk", 5), ("-1", 5), ("99", 0)] {
      expect cast.ann.get("{case}/history?from={cursor}").int_at("items.size") == size
    }
  })
}
