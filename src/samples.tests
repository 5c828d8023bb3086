// Times and calendars that several modules' tests use.
import time { Date }
import tzdata
import ./calendar { Calendar }
import ./spans { Second }
import ./week { Period, WallTime, Week, Weekday }

pub const hour = 3600

// Takes a time in UTC, such as "2027-03-01 09:00".
pub fn utc(text: Str) -> Second {
  (time.parse("{text}:00Z") else panic("not a time")).seconds()
}

pub fn hours(day: Weekday, from: Int, to: Int) -> Period {
  Period { day, from: WallTime(from * 60), to: WallTime(to * 60) }
}

pub fn calendar_of(zone_name: Str, periods: [Period], holidays: [Str] = []) -> Calendar {
  Calendar.new(
    tzdata.load(zone_name) else panic("not a zone"),
    Week.of(periods) else panic("not a week"),
    holidays.map(text => Date.parse(text) else panic("not a date")),
  )
}

// Monday to Friday, from 9 to 5.
pub fn office(zone_name: Str, holidays: [Str] = []) -> Calendar {
  calendar_of(zone_name, Weekday.all[..5].map(day => hours(day, 9, 17)), holidays)
}
