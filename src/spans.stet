// Sets of seconds, such as the hours in which a customer is open, and the arithmetic on them.

pub const first_second = -62_167_219_200
pub const last_second = 253_402_300_799

// Seconds since 1970, in the years that a date can have.
pub type Second = Int where first_second <= it <= last_second

// It includes the second that starts at `from`, and not the one that starts at `to`.
pub data Span { from: Second, to: Second }

pub type Spans { pub readonly items: List<Span> = [] }
  claim every span in @items { span.from < span.to }
  claim every i in 0..@items.size {
    every j in 0..i { @items[j].to <= @items[i].from }
  }

pub fn Spans.new() -> Spans { Spans {} }

pub spec fn Spans.has(self, second: Int) -> Bool {
  any span in @items { span.from <= second < span.to }
}

pub spec fn Spans.ends_by(self, time: Int) -> Bool {
  every span in @items { span.to <= time }
}

spec fn seconds_of(span: Span, time: Int) -> Int { max(min(span.to, time) - span.from, 0) }

spec fn total_before(items: [Span], time: Int) -> Int { items.sum(span => seconds_of(span, time)) }

// How many of the set's seconds have passed by `time`.
pub spec fn Spans.total(self, time: Int) -> Int { total_before(@items, time) }

// `total` is a true count: each of the set's seconds adds one to it, and no other adds anything.
pub proof fn counts_each_second_once(spans: Spans, time: Int) {
  claim spans.total(time + 1) == spans.total(time) + if spans.has(time) { 1 } else { 0 }
  claim if every span in spans.items { time <= span.from } { spans.total(time) == 0 }
}

// Nothing is added once the set's last second has passed.
pub proof fn stops_growing(spans: Spans, end: Int, later: Int) {
  require end <= later,
    every second: Second {
      if spans.has(second) { second < end }
    }

  claim spans.total(later) == spans.total(end)
}

// Adds the seconds from `from` up to `to`, if there are any. They have to come after all the
// others.
pub fn Spans.add(edit self, from: Second, to: Second) {
  require from >= to or (@items.last()?.to else from) <= from
  claim every second: Int {
    @has(second) == ((old self).has(second) or from <= second < to)
  }

  if from < to { @items.push(Span { from, to }) }
}

pub fn Spans.seconds_before(self, time: Second) -> Int {
  claim result == @total(time)

  @items.sum(span => max(min(span.to, time) - span.from, 0))
}

// Returns the last time at which no more than `allowed` of the set's seconds have passed, or none
// if it doesn't have more than that.
pub fn Spans.last_time_within(self, allowed: Size) -> Second? {
  claim every time: Int {
    (@total(time) > allowed) == (result is some(last) and time > last)
  }

  var left = allowed
  for at, span in @items {
    invariant every time: Int {
      if at == 0 or time >= @items[at - 1].to { total_before(@items[..at], time) == allowed - left }
    }

    length = span.to - span.from
    if left < length {
      prove every time: Int {
        @total(time)
          == total_before(@items[..at], time)
            + seconds_of(span, time)
            + total_before(@items[at + 1..], time)
      }

      prove every time: Int {
        if time <= span.to { total_before(@items[at + 1..], time) == 0 }
      }

      return span.from + left
    }

    left -= length
  }

  none
}
