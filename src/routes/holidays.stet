// Administrators supply the holidays and the time zone.
import error
import json { Json }
import time
import server/http { Request, Response, SignedIn }
import server/verbs { Verbs }
import ../access
import ../calendar { DayHasBegun, UnknownTimeZone, date_of }
import ../state { database }
import ../words { Name }

pub fn add_routes(edit router: http.Router<Text>) {
  router.read("GET /calendar", show)
  router.write("PUT /calendar/time-zone", set_time_zone)
  router.write("PUT /calendar/holidays/:date", add_holiday)
  router.write("DELETE /calendar/holidays/:date", remove_holiday)
}

data Holiday { date: time.Date, name: Text }
data CalendarView is Json { today: time.Date, time_zone: Text, holidays: List<Holiday> }

fn show(_: SignedIn<Text>, request: Request) -> CalendarView {
  now = Clock.now()
  database.read(request, state => CalendarView {
    today: date_of(state.calendar.day_at(now)),
    time_zone: state.calendar.time_zone,
    holidays: state.calendar.holidays.all()
      .map(row => Holiday { date: date_of(row.key()), name: row.value() }),
  })
}

data NewZone is Json { name: Name }

fn set_time_zone(user: SignedIn<Text>, request: Request, new: NewZone) -> Response {
  database.write(request, user, (state, tx) => {
    _ = access.permit(state, tx.user_id, :set_rules)
    today = state.calendar.day_at(tx.now)
    state.calendar.set_time_zone(new.name) catch UnknownTimeZone(_) {
      fail error.bad_request("send an IANA name, such as Europe/Dublin", code: "unknown_time_zone")
    }

    // Skipping a day would end agencies' time early, and going back would reopen it.
    if state.cases.size() > 0 and state.calendar.day_at(tx.now) != today {
      fail error.conflict("try again when both zones have the same date", code: "date_would_change")
    }

    http.empty(204)
  })
}

data NewHoliday is Json { name: Name }

fn add_holiday(
  user: SignedIn<Text>,
  request: Request,
  date: time.Date,
  new: NewHoliday,
) -> Response {
  set_holiday(user, request, date, new.name)
}

fn remove_holiday(user: SignedIn<Text>, request: Request, date: time.Date) -> Response {
  set_holiday(user, request, date, none)
}

fn set_holiday(user: SignedIn<Text>, request: Request, date: time.Date, name: Name?) -> Response {
  database.write(request, user, (state, tx) => {
    _ = access.permit(state, tx.user_id, :set_rules)
    today = state.calendar.day_at(tx.now)
    state.calendar.set_holiday(date.day_number(), name, today) catch DayHasBegun(_) {
      fail error.conflict("only days after today can be changed", code: "day_has_begun")
    }

    http.empty(204)
  })
}
