import ./samples { hour, office, utc }

test "a saved deadline has the customer's date, which may be in another month than UTC's" {
  opened = [Event { at: utc("2027-03-31 15:30"), status: :open }]
  due = Due.of(opened, office("Pacific/Auckland"), hour)
  expect due.deadline == timestamp(utc("2027-03-31 21:00"))
  expect due.deadline_day == Date.of(2027, 4, 1)
  expect not due.is_missed(utc("2027-03-31 21:00")) and due.is_missed(utc("2027-03-31 21:00") + 1)
}
