// A customer's business hours, as real time.
import time { Date }
import zone { Zone }
import ./spans { Second, Spans }
import ./week { Week }

const day_length = 86_400

// `holidays` has the number of each date, counted from January 1, 1970.
pub type Calendar { zone: Zone, week: Week, holidays: Set<Int> }

pub fn Calendar.new(take zone: Zone, take week: Week, holidays: [Date]) -> Calendar {
  claim identical(result.zone, zone) and result.week == week
  claim every day: Int {
    result.holidays.has(day) == any date in holidays { date.day_number() == day }
  }

  Calendar { zone, week, holidays: Set.of(holidays.map(date => Int(date.day_number()))) }
}

// A second is business time if the customer's wall clock then shows a time within their hours, on a
// date that isn't a holiday. So an hour that the clocks repeat counts twice.
pub spec fn Calendar.is_open(self, second: Second) -> Bool { @is_open_locally(@wall_clock(second)) }

// What the customer's clock shows, in seconds since it showed the start of 1970.
spec fn Calendar.wall_clock(self, second: Second) -> Int {
  second + @zone.offset_at(Moment.from_seconds(second)).seconds
}

// The number of the customer's date.
pub spec fn Calendar.day_at(self, second: Second) -> Int { @wall_clock(second).floor_div(86_400) }

spec fn Calendar.is_open_locally(self, local: Int) -> Bool {
  day = local.floor_div(86_400)
  not @holidays.has(day) and any period in @week.periods {
    // Day 4 was a Monday.
    Int(period.day) == (day - 4).floor_mod(7)
      and Int(period.from) * 60 <= local.floor_mod(86_400) < Int(period.to) * 60
  }
}

// Dates run from the year 0 to 9999, and a wall clock beyond them has the nearest.
pub spec fn Calendar.is_date_at(self, date: Date, second: Second) -> Bool {
  date.day_number() == @day_at(second).clamp(-719_528, 2_932_896)
}

pub fn Calendar.date_at(self, second: Second) -> Date {
  claim @is_date_at(result, second)

  @zone.to_local(Moment.from_seconds(second)).date
}

// The customer's clock doesn't reach that date before `time`.
pub spec fn Calendar.is_ahead(self, date: Date, time: Second) -> Bool {
  every second: Second {
    if second < time { @day_at(second) < date.day_number() }
  }
}

// Returns the first second in which the customer's clock has reached `date`. Some clocks have gone
// back over midnight, so it isn't enough to ask what the date is now.
pub fn Calendar.start_of(self, date: Date) -> Second {
  claim @is_ahead(date, result)
  claim @day_at(result) >= date.day_number() or result == spans.last_second

  midnight = Int(date.day_number()) * day_length

  // No zone is eight days ahead of UTC.
  var start: Second = max(midnight - 8 * day_length, spans.first_second)
  while start < spans.last_second {
    (offset, end) = @steady_offset(start, spans.last_second)
    if midnight - offset < end { return max(midnight - offset, start) }
    start = end
  }

  start
}

// The customer's clock doesn't get beyond that date before `time`, or it's the last date there is.
pub spec fn Calendar.has_not_passed(self, date: Date, time: Second) -> Bool {
  every second: Second {
    if second < time {
      @day_at(second) <= date.day_number() or date.day_number() == 2_932_896
    }
  }
}

// Returns the first second in which the customer's clock has passed `date`.
pub fn Calendar.end_of(self, date: Date) -> Second {
  claim @has_not_passed(date, result)
  claim @day_at(result) > date.day_number() or result == spans.last_second

  @start_of(date.plus_days(1) else return spans.last_second)
}

pub fn Calendar.is_holiday(self, date: Date) -> Bool { @holidays.has(date.day_number()) }

// `other` is this calendar, except that `date` may have become a holiday or stopped being one.
pub spec fn Calendar.differs_only_on(self, other: Calendar, date: Date) -> Bool {
  identical(other.zone, @zone) and other.week == @week and every day: Int {
    day == date.day_number() or other.holidays.has(day) == @holidays.has(day)
  }
}

// `other` is this calendar, with `date` as a holiday.
pub spec fn Calendar.gains_holiday(self, other: Calendar, date: Date) -> Bool {
  @differs_only_on(other, date) and other.holidays.has(date.day_number())
}

// Returns those of the seconds in `spans` that are business time.
pub fn Calendar.business_time(self, spans: Spans) -> Spans {
  claim every second: Second {
    result.has(second) == (spans.has(second) and @is_open(second))
  }

  var open = Spans.new()
  for span in spans.items { @add_business_time(edit open, span.from, span.to) }

  open
}

fn Calendar.add_business_time(self, edit open: Spans, from: Second, to: Second) {
  claim every second: Second {
    open.has(second) == ((old open).has(second) or (from <= second < to and @is_open(second)))
  }

  var start = from
  while start < to {
    invariant from <= start <= max(from, to)
    invariant every second: Second {
      open.has(second) == ((old open).has(second) or (from <= second < start and @is_open(second)))
    }

    (offset, end) = @steady_offset(start, to)
    while start < end { start = @add_day(edit open, start, end, offset) }
  }
}

// Returns the offset from UTC at `from`, and a time no later than `to` until which it holds.
fn Calendar.steady_offset(self, from: Second, to: Second) -> (zone.OffsetSeconds, Second) {
  require from < to
  claim from < result.1 <= to
  claim every second: Second {
    if from <= second < result.1 {
      @zone.offset_at(Moment.from_seconds(second)).seconds == result.0
    }
  }

  moment = Moment.from_seconds(from)
  offset = @zone.offset_at(moment).seconds
  change = @zone.next_change(moment) else return (offset, to)
  (offset, min(change.micros().ceil_div(1_000_000), to))
}

// Adds the business time from `from` until `to` or the local midnight, and returns where it
// stopped.
fn Calendar.add_day(
  self,
  edit open: Spans,
  from: Second,
  to: Second,
  offset: zone.OffsetSeconds,
) -> Second {
  require from < to
  claim from < result <= to
  claim every second: Second {
    open.has(second)
      == ((old open).has(second) or (from <= second < result and @is_open_locally(second + offset)))
  }

  day = (from + offset).floor_div(day_length)
  midnight = day * day_length - offset
  end: Second = min(to, midnight + day_length)
  if @holidays.has(day) { return end }

  weekday = (day + 3).floor_mod(7)
  for at, period in @week.periods {
    invariant every second: Second {
      open.has(second)
        == ((old open).has(second)
          or (from <= second < end and any done in @week.periods[..at] {
            Int(done.day) == weekday
              and done.from.seconds() <= second - midnight < done.to.seconds()
          }))
    }

    if Int(period.day) != weekday { continue }
    opens = max(from, midnight + period.from.seconds())
    closes = min(end, midnight + period.to.seconds())
    if opens < closes { open.add(opens, closes) }
  }

  end
}
