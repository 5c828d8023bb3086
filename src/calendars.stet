// The stored calendars, and their routes. calendar.stet has their arithmetic.
import error
import json { Json }
import sql { Row }
import time { Date }
import tzdata
import server/db { Page, Tx }
import server/http { Created }
import server/row
import server/row_ids { Id }
import server/verbs { Verbs }
import ./access { Calendars, Credential, Manager, User }
import ./calendar { Calendar }
import ./inputs { Name, Paging }
import ./week { Period, Week }

pub fn add_routes(edit router: http.Router<Credential>) {
  router.change("POST /calendars", add_calendar)
  router.query("GET /calendars", list_calendars)
  router.query("GET /calendars/:id", show_calendar)
}

pub const max_holidays = 2000

data Summary is Json, Row { id: Id<Calendars>, name: Text, time_zone: Text }

pub data Details is Json {
  id: Id<Calendars>,
  name: Text,
  time_zone: Text,
  hours: List<Period>,
  holidays: List<Date>,
}

Details is row_ids.Searchable { skip hours }

pub fn find(edit tx: Tx, user: User, id: Int) -> Details? {
  summary = try tx.find<Summary>(access.calendars(user), id)
  hours = tx.all<Period>("select * from {access.business_hours(user)} where calendar_id = {id}")
  Details {
    id: summary.id,
    name: summary.name,
    time_zone: summary.time_zone,
    hours: stored_week(hours).periods,
    holidays: tx.all<Date>(
      "select day from {access.holidays(user)} where calendar_id = {id} order by day"
    ),
  }
}

pub fn load(edit tx: Tx, user: User, id: Int) -> Calendar {
  details = row.required(find(edit tx, user, id))
  zone =
    tzdata.load(details.time_zone) else panic("a calendar's zone was checked when it was added")
  Calendar.new(zone, stored_week(details.hours), details.holidays)
}

// For a change that saves a deadline. The holidays stay as they are until the change commits.
pub fn hold(edit tx: Tx, user: User, id: Int) -> Calendar {
  claim before load(_, _, _) { access.share_calendar(id: id) returned _ }
  claim if succeeds {
    last load(id: id) returned loaded and identical(loaded, result)
  }

  access.share_calendar(edit tx, user, id)
  load(edit tx, user, id)
}

pub fn stored_week(hours: [Period]) -> Week {
  Week.of(hours) else panic("a calendar's hours were checked when it was added")
}

type Hours = List<Period> where it.size <= 70, "can have at most 70 periods"
type Dates = List<Date> where it.size <= max_holidays, "can have at most 2000 dates"

data NewCalendar is Json { name: Name, time_zone: Text, hours: Hours, holidays: Dates = [] }
data Holiday is Row { day: Date }

fn add_calendar(manager: Manager, edit tx: Tx, new: NewCalendar) -> Created<Details> {
  _ = error.check_field(
    "time_zone",
    tzdata.load(new.time_zone),
    "must be an IANA name, such as Europe/Berlin",
  )
  week = error.check_field(
    "hours",
    Week.of(new.hours),
    "must have one or more periods, which end after they begin and don't overlap",
  )

  id = row.required(tx.execute_one<Int>("""
    insert into {access.calendars_to_manage(manager)} (name, time_zone)
    values ({new.name}, {new.time_zone}) returning id
    """))
  holidays = Set.of(new.holidays).keys().map(day => Holiday { day })
  _ = tx.insert_all(access.business_hours_to_manage(manager, id), week.periods)
  _ = tx.insert_all(access.holidays_to_manage(manager, id), holidays)
  Created(row.required(find(edit tx, manager.user, id)))
}

fn list_calendars(user: User, edit tx: Tx, paging: Paging) -> Page<Summary> {
  tx.page<Summary>(access.calendars(user), "id", paging.page())
}

fn show_calendar(user: User, edit tx: Tx, id: Int) -> Details {
  error.found(find(edit tx, user, id))
}
