import ./samples { hour, office, utc }

fn event(at: Str, status: Status) -> Event { Event { at: utc(at), status, agent_id: none } }

// March 1, 2027 is a Monday.
test "a deadline carries over a weekend and a holiday" {
  history = [event("2027-03-05 15:00", :open)]
  expect deadline(history, office("UTC"), 4 * hour) == utc("2027-03-08 11:00")
  expect deadline(history, office("UTC", ["2027-03-08"]), 4 * hour) == utc("2027-03-09 11:00")
}

test "time that runs out at closing isn't exceeded until the next opening" {
  history = [event("2027-03-05 07:00", :open)]
  due = deadline(history, office("UTC"), 8 * hour)
  expect due == utc("2027-03-08 09:00")
  expect not is_missed(due, utc("2027-03-08 09:00")) and is_missed(due, utc("2027-03-08 09:00") + 1)
}

test "a stopped clock has a deadline only if it was missed" {
  history = [event("2027-03-01 09:00", :open), event("2027-03-01 11:00", each(:waiting, :closed))]
  expect seconds_used(history, office("UTC"), utc("2027-04-01 00:00")) == 2 * hour
  expect deadline(history, office("UTC"), 2 * hour) is none
  expect deadline(history, office("UTC"), 1 * hour) == utc("2027-03-01 10:00")
}

test "a reopened ticket goes on from the time that it had used" {
  history = [
    event("2027-03-01 09:00", :open),
    event("2027-03-01 10:00", :waiting),
    event("2027-03-02 16:00", :open),
    event("2027-03-03 10:00", :closed),
    event("2027-03-10 12:00", :open),
  ]
  expect seconds_used(history, office("UTC"), utc("2027-03-10 12:30")) == 3 * hour + 1800
  expect deadline(history, office("UTC"), 4 * hour) == utc("2027-03-10 13:00")
  expect deadline(history, office("UTC"), 2 * hour) == utc("2027-03-03 09:00")
}

test "of several events in one second, the last decides" {
  history = [Status.open, Status.waiting, Status.open].map(to => event("2027-03-01 09:00", to))
  expect deadline(history, office("UTC"), hour) == utc("2027-03-01 10:00")
}

test "a deadline may be a year away" {
  history = [event("2027-03-01 10:00", :open)]
  expect deadline(history, office("UTC"), 52 * 40 * hour) == utc("2028-02-28 10:00")
}

fn first_on_tuesday(history: [Event], holidays: [Str] = []) -> Second {
  first_counted(history, office("UTC", holidays), utc("2027-03-02 00:00"), utc("2027-03-03 00:00"))
}

test "a day's first counted second needs both a running clock and business hours" {
  (opened, midnight) = (event("2027-03-01 10:00", :open), utc("2027-03-03 00:00"))
  expect first_on_tuesday([opened]) == utc("2027-03-02 09:00")
  expect first_on_tuesday([opened], ["2027-03-02"]) == midnight

  paused = event("2027-03-02 09:00", :waiting)
  expect first_on_tuesday([opened, paused]) == midnight
  expect first_on_tuesday([opened, paused, event("2027-03-02 17:00", :open)]) == midnight
  expect first_on_tuesday([opened, paused, event("2027-03-02 12:00", :open)])
    == utc("2027-03-02 12:00")
}
