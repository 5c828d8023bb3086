fn of(pairs: [(Second, Second)]) -> Spans {
  var spans = Spans.new()
  for (from, to) in pairs { spans.add(from, to) }
  spans
}

test "only the seconds inside a span are counted" {
  spans = of([(10, 20), (25, 25), (30, 35)])
  expect spans.items.size == 2
  expect [5, 10, 15, 20, 30, 31, 99].map(time => spans.seconds_before(time))
    == [0, 0, 5, 10, 10, 11, 15]
}

test "an allowance that's used up as a span ends lasts until the next begins" {
  spans = of([(10, 20), (30, 35)])
  expect spans.last_time_within(9) == 19
  expect spans.last_time_within(10) == 30
  expect spans.last_time_within(14) == 34
  expect spans.last_time_within(15) is none
  expect of([]).last_time_within(0) is none
}
