type AnyDay = Int where 0 <= it <= calendar.last_day + 1 - calendar.first_day

test "a count is split as division splits it, at both ends of a day" (days: AnyDay, within: u64) {
  for per_second in [1, 1000, 1_000_000] {
    per_day = per_second * seconds_per_day
    for time in [0, 1, per_day - 1, Int(within % u64(per_day))] {
      expect split(narrowed(u64(days * per_day + time), per_second), per_second) == Parts {
        days: u32(days),
        seconds: u32(time / per_second),
        fraction: u32(time % per_second),
      }
    }
  }
}
