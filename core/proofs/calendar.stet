part of calendar

pub proof fn day_number_counts_from_epoch(year: u16, month: u16, day: u16) {
  require year <= 10_000, 1 <= month <= 12, day <= 31
  claim day_number(year, month, day) == days_from_epoch(year, month, day) + epoch_day by {
    unfold days_from_epoch(year, month, day)
    cases Int(month)
  }
}

// A date lies between the first of its year and the first of the next.
pub proof fn date_is_in_its_year(year: Int, month: Int, day: Int) {
  require year >= 0, exists(year, month, day)
  claim days_from_epoch(year, 1, 1) <= days_from_epoch(year, month, day)
  claim days_from_epoch(year, month, day) <= days_from_epoch(year, 12, 31)
  claim days_from_epoch(year, 12, 31) + 1 == days_from_epoch(year + 1, 1, 1)
}

pub proof fn years_are_in_order(early: Int, late: Int) {
  require 0 <= early <= late
  claim days_from_epoch(early, 1, 1) <= days_from_epoch(late, 1, 1)
}

pub proof fn no_two_dates_share_a_day(a: Date, b: Date) {
  require exists(a.year, a.month, a.day), exists(b.year, b.month, b.day)
  require days_from_epoch(a.year, a.month, a.day) == days_from_epoch(b.year, b.month, b.day)
  claim a == b

  date_is_in_its_year(a.year, a.month, a.day)
  date_is_in_its_year(b.year, b.month, b.day)
  if a.year < b.year { years_are_in_order(a.year + 1, b.year) }
  if b.year < a.year { years_are_in_order(b.year + 1, a.year) }
  prove a.year == b.year
}

// Says whether a day is in one of these years.
pub proof fn years_hold_their_days(date: Date, first_year: Int, last_year: Int) {
  require exists(date.year, date.month, date.day), 0 <= first_year <= last_year

  spec days = days_from_epoch(date.year, date.month, date.day)

  claim (first_year <= date.year) == (days_from_epoch(first_year, 1, 1) <= days)
  claim (date.year <= last_year) == (days <= days_from_epoch(last_year, 12, 31))

  date_is_in_its_year(date.year, date.month, date.day)
  date_is_in_its_year(last_year, 1, 1)
  if first_year <= date.year {
    years_are_in_order(first_year, date.year)
  } else {
    years_are_in_order(date.year + 1, first_year)
  }

  if date.year <= last_year {
    years_are_in_order(date.year + 1, last_year + 1)
  } else {
    years_are_in_order(last_year + 1, date.year)
  }
}

pub proof fn calendar_has_these_ends() {
  claim days_from_epoch(0, 1, 1) == first_day - epoch_day
  claim days_from_epoch(9999, 12, 31) == last_day - epoch_day
}

// The writer takes these two steps in different loops.
pub proof fn two_steps_find_the_date(number: u32) {
  require first_day <= number <= last_day + 1

  spec steps = split_centuries(number)
  spec date = date_in_century(steps.0, steps.1)

  claim if number <= last_day { date == date_at(number - epoch_day) } else { date.year == 10_000 }

  if number <= last_day { unfold date_at(number - epoch_day) }
}

// This covers the year 0 too. A date that leaves the calendar gets a year that no layout shows.
pub proof fn nearby_finds_the_date(date: Date, days: i16) {
  require date.year <= 9999, exists(date.year, date.month, date.day), -28 <= days <= 28

  spec moved = nearby(date, days)
  spec day = days_from_epoch(date.year, date.month, date.day) + days

  claim if is_in_calendar(day) { moved == date_at(day) } else { moved.year > 9999 }

  calendar_has_these_ends()
  day_number_counts_from_epoch(date.year, date.month, date.day)
  if date.year == 0 and date.month == 1 and date.day + days < 1 {
    prove not is_in_calendar(day)
  } else {
    nearby_counts_days(date, days)
    day_number_counts_from_epoch(moved.year, moved.month, moved.day)
    years_hold_their_days(moved, 0, 9999)
    if is_in_calendar(day) { no_two_dates_share_a_day(moved, date_at(day)) }
  }
}
