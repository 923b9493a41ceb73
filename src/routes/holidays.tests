import server/scenarios
import ../scenes { add_person, admin, on_march, with_server }

with scenarios

const holiday: Str = `{"name":"Founders' Day"}`

test "only an administrator sets holidays, and only for days that haven't begun" {
  with_server(() => {
    clerk = add_person("cleo", "clerk")
    expect clerk.put("/calendar/holidays/2027-03-02", holiday).status() == 403
    expect admin().put("/calendar/holidays/2027-03-01", holiday).status() == 409
    expect admin().put("/calendar/holidays/2027-03-02", holiday).status() == 204
    expect admin().put("/calendar/holidays/2027-03-03", holiday).status() == 204

    on_march(2)
    expect admin().delete("/calendar/holidays/2027-03-02").text_at("error") == "day_has_begun"
    expect admin().delete("/calendar/holidays/2027-03-03").status() == 204
    expect clerk.get("/calendar").json_at("holidays")
      == `[{"date":"2027-03-02","name":"Founders' Day"}]`
  })
}

test "the time zone decides what day it is" {
  with_server(() => {
    expect admin().put("/calendar/time-zone", `{"name":"Mars/Olympus"}`).status() == 400
    expect admin().put("/calendar/time-zone", `{"name":"Pacific/Honolulu"}`).status() == 204
    expect admin().get("/calendar").text_at("today") == "2027-02-28"
  })
}
