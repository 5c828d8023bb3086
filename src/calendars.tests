import keys
import server/scenarios
import ./main { with_server }
import ./scenes { add_account, add_office_calendar, manager }

with scenarios
with keys.Keys, keys.KeyChecks = scenes.fake_keys()

test "a calendar is kept with its hours and holidays in order" {
  with_server(() => {
    monday = `{"day":"monday","from":"09:00","to":"12:30"}`
    friday = `{"day":"friday","from":"22:00","to":"24:00"}`
    body = `{"name":"Berlin","time_zone":"Europe/Berlin","hours":[`
      + "{friday},{monday}"
      + `],"holidays":["2027-12-25","2027-01-01","2027-12-25"]}`
    agent = add_account("al", "agent")
    expect agent.post("/calendars", body).status() == 403

    shown = agent.get("/calendars/{manager().post("/calendars", body).int_at("id")}")
    expect shown.json_at("hours") == "[{monday},{friday}]"
    expect shown.json_at("holidays") == `["2027-01-01","2027-12-25"]`
    expect agent.get("/calendars").text_at("items.0.time_zone") == "Europe/Berlin"
  })
}

test "a calendar needs a real zone, real dates and some hours" {
  with_server(() => {
    good = `{"name":"x","time_zone":"UTC","hours":[{"day":"monday","from":"09:00","to":"17:00"}]}`
    for body in [
      good.replace("UTC", "Mars/Olympus"),
      good.replace("17:00", "09:00"),
      good.replace("17:00", "25:00"),
      good.replace("]", `],"holidays":["2027-02-30"]`),
      `{"name":"x","time_zone":"UTC","hours":[]}`,
    ] {
      expect manager().post("/calendars", body).status() == 400
    }

    expect add_office_calendar("Office") == 1
    expect manager().post("/calendars", good).json_at("holidays") == "[]"
  })
}
