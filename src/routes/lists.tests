import server/scenarios
import ../scenes {
  a_question, add_person, allow_appeals, approval, on_march, queue, refer, refusal, take_and_decide,
  take_up, with_cast,
}

with scenarios

test "work moves from one queue to the next" {
  with_cast(cast => {
    case = cast.file()
    expect queue(cast.clerk) == "refer" and queue(cast.fay) == ""

    refer(cast.clerk, case, ["fire", "health"])
    expect queue(cast.clerk) == "assign assign" and queue(cast.finn) == "take_up"

    take_up(cast.fay, case, "fire")
    expect queue(cast.clerk) == "assign" and queue(cast.fay) == "review" and queue(cast.finn) == ""

    _ = cast.fay.post("{case}/referrals/fire/request", a_question)
    expect queue(cast.fay) == "await_answer" and queue(cast.ann) == "answer"

    _ = cast.fay.post("{case}/referrals/fire/decision", approval)
    on_march(16)
    expect queue(cast.clerk) == "issue_license" and queue(cast.hal) == "" and queue(cast.ann) == ""

    _ = cast.clerk.post("{case}/license", "")
    expect queue(cast.clerk) == ""
  })
}

test "a queue has the nearest deadline first" {
  with_cast(cast => {
    older = cast.file()
    _ = cast.file()
    _ = cast.file_and_refer()
    on_march(2)
    refer(cast.clerk, older, ["fire"])
    expect queue(cast.clerk) == "assign assign assign refer"
    expect cast.fay.get("/queue").text_at("items.0.deadline") == "2027-03-15"
    expect older.ends_with(cast.fay.get("/queue?offset=1").text_at("items.0.case"))
    expect cast.fay.get("/queue?offset=9").int_at("items.size") == 0
    expect cast.clerk.get("/queue?task=refer").int_at("total") == 1
  })
}

test "an applicant's queue has each appeal until its last day, and then the answers that are due" {
  with_cast(cast => {
    allow_appeals()
    waiting = cast.file_and_assign([:fay])
    expect cast.fay.post("{waiting}/referrals/fire/request", a_question).status() == 200
    turned_down = cast.file_and_refer()
    on_march(4)
    take_and_decide(cast.hal, turned_down, "health", refusal)
    on_march(5)
    take_and_decide(cast.fay, turned_down, "fire", refusal)

    expected = [
      ("appeal", copy turned_down, `"agency":"health","deadline":"2027-03-11"}`),
      ("appeal", copy turned_down, `"agency":"fire","deadline":"2027-03-12"}`),
      ("answer", waiting, `"agency":"fire"}`),
    ]
    for (day, lapsed) in [(5, 0), (12, 1)] {
      on_march(day)
      shown = cast.ann.get("/queue")
      expect shown.int_at("total") == expected.size - lapsed
      for at, (task, case, ending) in expected[lapsed..] {
        expect shown.text_at("items.{at}.task") == task
        expect "/cases/{shown.text_at("items.{at}.case")}" == case
        expect shown.json_at("items.{at}").ends_with(ending)
      }
    }
  })
}

test "lists and queues have only the cases that the caller may see" {
  with_cast(cast => {
    _ = cast.file()
    _ = cast.file_and_refer()
    _ = cast.finn.post("/people/finn/ties", `{"party":"P1","reason":"My aunt"}`)
    bo = add_person("bo", "applicant")
    counts = [cast.clerk, cast.ann, cast.fay, cast.finn, bo].map(
      client => client.get("/cases").int_at("items.size")
    )
    expect counts == [2, 2, 1, 0, 0]
    expect queue(cast.finn) == "" and queue(bo) == ""
  })
}

test "cases are listed newest first, by page, and by their status as of today" {
  with_cast(cast => {
    older = cast.file_and_refer()
    newer = cast.file()
    first = cast.clerk.get("/cases?limit=1")
    second = cast.clerk.get("/cases?limit=1&from={first.text_at("next")}")
    expect newer.ends_with(first.text_at("items.0.id"))
      and older.ends_with(second.text_at("items.0.id"))

    on_march(16)
    counts = ["status=refused", "status=in_review", "business=b.1", "business=B2"].map(
      query => cast.clerk.get("/cases?{query}").int_at("items.size")
    )
    expect counts == [1, 0, 2, 0]
  })
}
