import ./samples { hours }

test "a wall time reads back as it's written" (time: WallTime) {
  expect WallTime.read("{time}") == time
}

test "a wall time is two digits of hours and two of minutes, up to 24:00" {
  expect WallTime.read("09:30") == WallTime(570) and WallTime.read("24:00") == WallTime(1440)
  expect WallTime.read(each("", "9:30", "09:60", "24:01", "+9:30", "09.30", "09:30:00", "é:30"))
    is none
}

test "periods may touch, and come in any order" {
  week = Week.of([hours(:friday, 9, 17), hours(:monday, 12, 24), hours(:monday, 9, 12)])
  expect week?.periods == [hours(:monday, 9, 12), hours(:monday, 12, 24), hours(:friday, 9, 17)]
  expect week?.minutes() == 23 * 60
}

test "a week with no hours, or with periods that are empty, backward or overlap, is refused" {
  expect Week.of([]) is none
  expect Week.of([hours(:monday, 9, each(9, 8))]) is none
  expect Week.of([hours(:monday, 11, 17), hours(:friday, 9, 10), hours(:monday, 9, 12)]) is none
}
