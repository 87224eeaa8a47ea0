import time

expect day_number(0, 1, 1) == first_day
expect day_number(1970, 1, 1) == epoch_day
expect day_number(9999, 12, 31) == last_day

test is_date {
  2024, 2, 29 => true
  2023, 2, 29 => false
  2000, 2, 29 => true
  1900, 2, 29 => false
  2024, 4, 31 => false
  2024, 8, 31 => true
  2024, 0, 1  => false
  2024, 13, 1 => false
  2024, 1, 0  => false
}

test year_in_window {
  69, 1970 => 2069
  70, 1970 => 1970
  0, 2000  => 2000
  99, 2000 => 2099
  99, 9900 => 9999
}

test "days are numbered as the standard library numbers them" (day: time.DayNumber) {
  known = time.Date.from_day_number(day)
  date = Date { year: u16(known.year), month: u16(known.month), day: u16(known.day) }
  expect day_number(date.year, date.month, date.day) == day + epoch_day
  expect date_of(u32(day + epoch_day)) == date
  expect weekday(date.year, date.month, date.day) == known.weekday() - 1
}

test "a nearby date is the one that the day numbers give" {
  year = each(u16(1), 1900, 2000, 2023, 2024, 9998)
  for number in Int(day_number(year, 1, 1))..=Int(day_number(year, 12, 31)) {
    for days in [-28, -2, -1, 0, 1, 2, 28] {
      expect nearby(date_of(u32(number)), i16(days)) == date_of(u32(number + days))
    }
  }
}
