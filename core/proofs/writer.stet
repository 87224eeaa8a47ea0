part of writer

spec fn is_within_years(elapsed: Int, per_second: Int) -> Bool {
  days = calendar.last_day + 1 - calendar.first_day
  (per_second is 1 | 1000 | 1_000_000) and elapsed <= days * seconds_per_day * per_second
}

spec fn divides_into(elapsed: Int, per_second: Int, parts: Parts) -> Bool {
  parts.seconds < seconds_per_day
    and parts.fraction < per_second
    and (parts.days * seconds_per_day + parts.seconds) * per_second + parts.fraction == elapsed
}

// Together, `narrowed` and `split` are an exact division, for every count that can reach them.
pub proof fn splitting_divides(elapsed: u64, per_second: Int) {
  require is_within_years(elapsed, per_second)
  claim divides_into(elapsed, per_second, split(narrowed(elapsed, per_second), per_second))

  if per_second == 1 { seconds_divide(elapsed) }
  if per_second == 1000 { milliseconds_divide(elapsed) }
  if per_second == 1_000_000 { microseconds_divide(elapsed) }
}

proof fn seconds_divide(elapsed: u64) {
  require is_within_years(elapsed, 1)
  claim divides_into(elapsed, 1, split(narrowed(elapsed, 1), 1))

  (days, ticks, _) = narrowed(elapsed, 1)
  prove 0 <= elapsed - days * 86_400 < 2 * 86_400
  prove ticks -% days *% 86_400 == elapsed - days * 86_400
}

proof fn milliseconds_divide(elapsed: u64) {
  require is_within_years(elapsed, 1000)
  claim divides_into(elapsed, 1000, split(narrowed(elapsed, 1000), 1000))

  (days, ticks, _) = narrowed(elapsed, 1000)
  parts = split(narrowed(elapsed, 1000), 1000)
  prove 0 <= elapsed - days * 86_400_000 < 2 * 86_400_000
  prove ticks -% days *% 86_400_000 == elapsed - days * 86_400_000
  prove parts.seconds < 86_400
  prove 0 <= elapsed - (parts.days * 86_400 + parts.seconds) * 1000 < 1000
}

proof fn microseconds_divide(elapsed: u64) {
  require is_within_years(elapsed, 1_000_000)
  claim divides_into(elapsed, 1_000_000, split(narrowed(elapsed, 1_000_000), 1_000_000))

  (days, ticks, _) = narrowed(elapsed, 1_000_000)
  parts = split(narrowed(elapsed, 1_000_000), 1_000_000)
  prove 0 <= elapsed / 64 - days * 1_350_000_000 < 2 * 1_350_000_000
  prove ticks -% days *% 1_350_000_000 == elapsed / 64 - days * 1_350_000_000
  prove parts.seconds < 86_400
  prove 0 <= elapsed - (parts.days * 86_400 + parts.seconds) * 1_000_000 < 1_000_000
}
