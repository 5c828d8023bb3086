import ./samples { calendar_of, hour, hours, office, utc }
import ./spans { Span }
import ./week { Weekday }

fn open_spans(calendar: Calendar, from: Str, to: Str) -> List<Span> {
  var spans = Spans.new()
  spans.add(utc(from), utc(to))
  calendar.business_time(spans).items
}

fn span(from: Str, to: Str) -> Span { Span { from: utc(from), to: utc(to) } }

test "nights, weekends and holidays aren't business time" {
  expect open_spans(office("UTC", ["2027-03-08"]), "2027-03-05 16:00", "2027-03-09 09:30")
    == [span("2027-03-05 16:00", "2027-03-05 17:00"), span("2027-03-09 09:00", "2027-03-09 09:30")]
}

test "weekdays and holidays are the customer's, and not UTC's" {
  // Monday morning in Auckland is Sunday evening in UTC.
  auckland = office("Pacific/Auckland", ["2027-03-02"])
  expect open_spans(auckland, "2027-02-27 00:00", "2027-03-02 12:00")
    == [span("2027-02-28 20:00", "2027-03-01 04:00")]
}

test "business hours follow the wall clock into summer time" {
  expect open_spans(office("America/New_York"), "2027-03-12 00:00", "2027-03-16 00:00")
    == [span("2027-03-12 14:00", "2027-03-12 22:00"), span("2027-03-15 13:00", "2027-03-15 21:00")]
}

test "an hour that the clocks skip isn't counted, and one that they repeat counts twice" {
  nights = calendar_of("America/New_York", [hours(:sunday, 1, 3)])
  expect open_spans(nights, "2027-03-13 00:00", "2027-03-15 00:00")
    == [span("2027-03-14 06:00", "2027-03-14 07:00")]
  expect open_spans(nights, "2027-11-06 00:00", "2027-11-08 00:00").sum(s => s.to - s.from)
    == 3 * hour
}

test "a calendar that never closes counts every second of a year, in any zone" {
  name = each("UTC", "Asia/Kathmandu", "Australia/Lord_Howe", "America/Santiago", "Africa/Cairo")
  always_open = calendar_of(name, Weekday.all.map(day => hours(day, 0, 24)))
  expect open_spans(always_open, "2027-01-01 00:00", "2028-01-01 00:00").sum(s => s.to - s.from)
    == 365 * 24 * hour
}

fn start_of(zone_name: Str, date: Str) -> Second {
  office(zone_name).start_of(Date.parse(date) else panic("not a date"))
}

test "a day starts when the customer's clock first reaches it" {
  expect start_of("Asia/Tokyo", "2027-03-02") == utc("2027-03-01 15:00")

  // Cairo's clocks skip that midnight, and Samoa's skipped that whole day.
  expect start_of("Africa/Cairo", "2027-04-30") == utc("2027-04-29 22:00")
  expect start_of("Pacific/Apia", "2011-12-30") == utc("2011-12-30 10:00")

  // Newfoundland's went back to Saturday, a minute into that Sunday.
  expect start_of("America/St_Johns", "2010-11-07") == utc("2010-11-07 02:30")
  expect office("America/St_Johns").date_at(utc("2010-11-07 03:00")) == Date.of(2010, 11, 6)
}

test "the first and last dates have a start" {
  expect start_of("Asia/Tokyo", "0000-01-01") == spans.first_second
  expect start_of("America/New_York", "9999-12-31") == utc("9999-12-31 05:00")
}
