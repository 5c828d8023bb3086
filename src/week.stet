// Weekly business hours, as a wall clock shows them.
import json { Json }
import sql { Row }

pub type Weekday = monday | tuesday | wednesday | thursday | friday | saturday | sunday
pub Weekday is Json
pub Weekday is Row

// Minutes since midnight, written as 09:30. Unlike a time of day, it may be 24:00.
pub type WallTime = distinct Int where 0 <= it <= 24 * 60

pub WallTime is Shown {
  fn text(self) -> Text {
    "{(Int(self) / 60).zero_pad(2)}:{(Int(self) % 60).zero_pad(2)}"
  }
}

pub WallTime is FromText {
  misfit = "must be a time from 00:00 to 24:00"

  fn read(text: Str) -> WallTime? {
    if text.size != 5 or text[2] != ':' { return none }
    hour = try text.bytes[..2].parse_digits(10)
    minute = try text.bytes[3..].parse_digits(10)
    if hour > 24 or minute > 59 { return none }
    WallTime.of(Int(hour) * 60 + Int(minute))
  }
}

pub fn WallTime.seconds(self) -> Int { Int(self) * 60 }

// It includes `from` and not `to`. Hours that run past midnight are two periods.
pub data Period is Json { day: Weekday, from: WallTime, to: WallTime }

pub Period is Row {
  from as "opens"
  to as "closes"
}

// There's at least one period. They're in order, and none is empty or overlaps another.
pub type Week { pub readonly periods: List<Period> }
  claim @periods.size > 0
  claim every period in @periods { period.from < period.to }

// Takes the periods in any order, and returns none if they break Week's rules.
pub fn Week.of(unsorted: [Period]) -> Week? {
  // No period is lost or made up.
  claim if result is some(week) { is_permutation(week.periods, unsorted) }

  periods = unsorted.sorted_by(period => (Int(period.day), Int(period.from)))
  if periods.is_empty() or periods.any(period => period.from >= period.to) { return none }
  for i in 1..periods.size {
    if periods[i - 1].day == periods[i].day and periods[i - 1].to > periods[i].from { return none }
  }

  Week { periods }
}

pub fn Week.minutes(self) -> Int { @periods.sum(period => Int(period.to) - Int(period.from)) }
