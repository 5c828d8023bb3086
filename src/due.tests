import ./samples { hour, office, utc }

test "a saved deadline has the customer's date, which may be in another month than UTC's" {
  opened = [Event { at: utc("2027-03-31 15:30"), status: :open, agent_id: none }]
  due = Due.of(opened, office("Pacific/Auckland"), hour)
  expect due.deadline == timestamp(utc("2027-03-31 21:00"))
  expect due.deadline_day == Date.of(2027, 4, 1)
  expect not due.is_missed(utc("2027-03-31 21:00")) and due.is_missed(utc("2027-03-31 21:00") + 1)
}

test "a saved deadline has the agent of the last event that's in time" {
  (start, calendar) = (utc("2027-03-01 09:00"), office("UTC"))
  history = [(0, 1), (600, 2), (hour, 3), (hour, 4), (hour + 1, 5)].map(
    ((after, agent_id)) => Event { at: start + after, status: :open, agent_id }
  )

  expect Due.of(history, calendar, hour - 1).deadline_agent_id == 2
  expect Due.of(history, calendar, hour).deadline_agent_id == 4
  expect Due.of(history, calendar, 8 * hour).deadline_agent_id == 5
}
