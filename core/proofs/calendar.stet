part of calendar

pub proof fn day_number_counts_from_epoch(year: u16, month: u16, day: u16) {
  require year <= 10_000, 1 <= month <= 12, day <= 31
  claim day_number(year, month, day) == days_from_epoch(year, month, day) + epoch_day
}

// No proof needs this. It guards against a slip that `day_number` and `days_from_epoch` might
// share, by saying that the epoch has its number and that each day is one more than the last.
pub proof fn days_are_counted_in_order(year: u16, month: u16, day: u16) {
  require year <= 9999, exists(year, month, day)

  spec tomorrow = day_number(year, month, day) + 1

  claim day_number(1970, 1, 1) == epoch_day
  claim if exists(year, month, day + 1) {
    day_number(year, month, day + 1) == tomorrow
  } else if month < 12 {
    day_number(year, month + 1, 1) == tomorrow
  } else {
    day_number(year + 1, 1, 1) == tomorrow
  }
}

pub proof fn date_of_undoes_day_number(number: u32) {
  require first_day <= number <= last_day

  spec date = date_of(number)

  claim date.year <= 9999 and exists(date.year, date.month, date.day)
  claim day_number(date.year, date.month, date.day) == number
}

pub proof fn weekday_counts_days(year: u16, month: u16, day: u16) {
  require year <= 9999, exists(year, month, day)
  claim weekday(year, month, day) == weekday_of(year, month, day)

  day_number_counts_from_epoch(year, month, day)
}

// A date lies between the first of its year and the first of the next.
pub proof fn date_is_in_its_year(year: Int, month: Int, day: Int) {
  require year >= 0, exists(year, month, day)
  claim days_from_epoch(year, 1, 1) <= days_from_epoch(year, month, day)
  claim days_from_epoch(year, month, day) <= days_from_epoch(year, 12, 31)
  claim days_from_epoch(year, 12, 31) + 1 == days_from_epoch(year + 1, 1, 1)
}

pub proof fn no_two_dates_share_a_day(a: Date, b: Date) {
  require exists(a.year, a.month, a.day), exists(b.year, b.month, b.day)
  require days_from_epoch(a.year, a.month, a.day) == days_from_epoch(b.year, b.month, b.day)
  claim a == b

  date_is_in_its_year(a.year, a.month, a.day)
  date_is_in_its_year(b.year, b.month, b.day)
}

// Says whether a day is in one of these years.
pub proof fn years_hold_their_days(date: Date, first_year: Int, last_year: Int) {
  require exists(date.year, date.month, date.day), 0 <= first_year <= last_year

  spec days = days_from_epoch(date.year, date.month, date.day)

  claim (first_year <= date.year) == (days_from_epoch(first_year, 1, 1) <= days)
  claim (date.year <= last_year) == (days <= days_from_epoch(last_year, 12, 31))

  date_is_in_its_year(date.year, date.month, date.day)
  date_is_in_its_year(last_year, 1, 1)
}

// With `days_are_counted_in_order`, this says that converting moves a date by the days it should.
pub proof fn nearby_counts_days(date: Date, days: i16) {
  require date.year <= 9999, exists(date.year, date.month, date.day), -28 <= days <= 28
  require date.year > 0 or date.month > 1 or date.day + days >= 1

  spec moved = nearby(date, days)

  claim exists(moved.year, moved.month, moved.day) and moved.year <= 10_000
  claim Int(day_number(moved.year, moved.month, moved.day))
    == Int(day_number(date.year, date.month, date.day)) + days

  day_number_counts_from_epoch(date.year, date.month, date.day)
  day_number_counts_from_epoch(moved.year, moved.month, moved.day)
  cases Int(date.month)
}

// This covers the year 0 too. A date that leaves the calendar gets a year that no layout shows.
pub proof fn nearby_finds_the_date(date: Date, days: i16) {
  require date.year <= 9999, exists(date.year, date.month, date.day), -28 <= days <= 28

  spec moved = nearby(date, days)
  spec day = days_from_epoch(date.year, date.month, date.day) + days

  claim if is_in_calendar(day) { moved == date_at(day) } else { moved.year > 9999 }

  day_number_counts_from_epoch(date.year, date.month, date.day)
  if date.year > 0 or date.month > 1 or date.day + days >= 1 {
    nearby_counts_days(date, days)
    if is_in_calendar(day) { no_two_dates_share_a_day(moved, date_at(day)) }
  }
}
