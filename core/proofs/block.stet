part of block

// One row of a block.
pub spec data Lane {
  verdict: Int,
  year: Int,
  month: Int,
  day: Int,
  second: Int,
  clock: Int,
  minutes: Int,
  milli: Int,
  micro: Int,
  nano: Int,
}

pub spec fn Block.lane(self, row: Int) -> Lane {
  require 0 <= row < block_rows

  Lane {
    verdict: @verdict[row],
    year: @year[row],
    month: @month[row],
    day: @day[row],
    second: @second[row],
    clock: @clock[row],
    minutes: @minutes[row],
    milli: @milli[row],
    micro: @micro[row],
    nano: @nano[row],
  }
}

spec fn are_quads_of(quads: [Lanes; 8], plane: Plane) -> Bool {
  every n in 0..8 {
    every k in 0..block_rows {
      quads[n][k] == Int(plane[n * 64 + 2 * k]) + 256 * Int(plane[n * 64 + 2 * k + 1])
    }
  }
}

// Says whether each of a row's slots has a digit, or for the sign, a number up to `minus`.
pub spec fn is_decimal(digits: Digits, row: Int) -> Bool {
  opaque

  require 0 <= row < block_rows

  every slot in 0..32 { digits.slot(row, slot) <= slots.range_of(slot) }
}

spec fn two_slots(digits: Digits, row: Int, slot: Int) -> Int {
  require 0 <= row < block_rows, 0 <= slot < 31

  10 * Int(digits.slot(row, slot)) + digits.slot(row, slot + 1)
}

pub spec fn three_slots(digits: Digits, row: Int, slot: Int) -> Int {
  require 0 <= row < block_rows, 0 <= slot < 30

  100 * Int(digits.slot(row, slot)) + two_slots(digits, row, slot + 1)
}

// The numbers in a row's slots.
pub spec fn stamp_in(digits: Digits, row: Int, first_year: Int) -> Stamp {
  require 0 <= row < block_rows

  Stamp {
    year: 100 * two_slots(digits, row, 0)
      + meaning.year_ending_in(two_slots(digits, row, 2), first_year),
    month: two_slots(digits, row, 4),
    day: two_slots(digits, row, 6),
    hour: two_slots(digits, row, 8),
    minute: two_slots(digits, row, 10),
    second: two_slots(digits, row, 12),
    nanosecond: 1_000_000 * three_slots(digits, row, 17)
      + 1000 * three_slots(digits, row, 21)
      + three_slots(digits, row, 25),
    zone: zone_in(digits, row),
  }
}

spec fn zone_in(digits: Digits, row: Int) -> Zone {
  require 0 <= row < block_rows

  Zone {
    is_behind: digits.slot(row, 24) == slots.minus,
    hours: two_slots(digits, row, 28),
    minutes: two_slots(digits, row, 30),
  }
}

// Says that a lane has a timestamp's numbers and verdict. Its time is `offset` minutes further
// ahead of universal time than the timestamp says.
pub spec fn Lane.has(self, stamp: Stamp, allows_day_end: Bool, offset: Int) -> Bool {
  @verdict == refusals.verdict_for(stamp.fault(allows_day_end))
    and @year == stamp.year
    and @month == stamp.month
    and @day == stamp.day
    and @second == stamp.second
    and @clock == stamp.hour * 60 + stamp.minute
    and @minutes == stamp.hour * 60 + stamp.minute - stamp.zone.offset() - offset
    and @milli < 1000
    and @micro < 1000
    and @nano < 1000
    and 1_000_000 * @milli + 1000 * @micro + @nano == stamp.nanosecond
}

pub spec fn Lane.is_decoded(
  self,
  digits: Digits,
  row: Int,
  mismatch: u16,
  allows_day_end: Bool,
  first_year: Int,
  offset: Int,
) -> Bool {
  opaque

  require 0 <= row < block_rows

  if mismatch == 0 and not is_decimal(digits, row) { return true }
  if mismatch != 0 or digits.slot(row, 24) == slots.comma {
    return @verdict == refusals.verdict_for(:wrong_character)
  }

  @has(stamp_in(digits, row, first_year), allows_day_end, offset)
}

// What's true of a lane once its fraction and offset are decoded.
spec fn Lane.is_begun(
  self,
  digits: Digits,
  row: Int,
  mismatch: u16,
  stray: u16,
  offset: Int,
) -> Bool {
  require 0 <= row < block_rows

  zone = zone_in(digits, row)
  (mismatch == 0 or stray != 0)
    and (not is_decimal(digits, row)
      or ((stray != 0) == (mismatch != 0 or digits.slot(row, 24) == slots.comma)
        and @verdict
          == (if zone.hours > 23 or zone.minutes > 59 {
            refusals.verdict_for(:no_such_offset)
          } else {
            0
          })
        and @minutes == -zone.offset() - offset
        and @milli == three_slots(digits, row, 17)
        and @micro == three_slots(digits, row, 21)
        and @nano == three_slots(digits, row, 25)
        and @milli < 1000
        and @micro < 1000
        and @nano < 1000))
}

proof fn pairs_spell_the_main_fields(
  pairs: SlotPairs,
  digits: Digits,
  row: Int,
  first_year: CenturyWindow,
) {
  require 0 <= row < block_rows, are_pairs_of(pairs, digits.main)
  claim if is_decimal(digits, row) {
    every n in 0..7 {
      spelled(pairs[n][row]) == two_slots(digits, row, 2 * n)
        and two_slots(digits, row, 2 * n) < 100
    }
  }
}

proof fn pairs_spell_the_fine_fields(pairs: SlotPairs, digits: Digits, row: Int) {
  require 0 <= row < block_rows, are_pairs_of(pairs, digits.fine)
  claim if is_decimal(digits, row) {
    (pairs[0][row] >> 8) * 100 + spelled(pairs[1][row]) == three_slots(digits, row, 17)
      and (pairs[2][row] >> 8) * 100 + spelled(pairs[3][row]) == three_slots(digits, row, 21)
      and (pairs[4][row] >> 8) * 100 + spelled(pairs[5][row]) == three_slots(digits, row, 25)
      and three_slots(digits, row, 17) < 1000
      and three_slots(digits, row, 21) < 1000
      and three_slots(digits, row, 25) < 1000
      and pairs[4][row] & 0xff == digits.slot(row, 24)
      and digits.slot(row, 24) <= slots.minus
      and spelled(pairs[6][row]) == two_slots(digits, row, 28)
      and spelled(pairs[7][row]) == two_slots(digits, row, 30)
  }
}

// Says whether a lane is accepted so far, and has numbers that an accepted row can have.
pub spec fn Lane.is_usual(self) -> Bool {
  @verdict == 0
    and 0 <= @year <= 9999
    and 1 <= @month <= 12
    and 0 <= @day <= 31
    and -32_768 <= @minutes < 32_768
    and 0 <= @second < 256
    and 0 <= @milli < 1000
    and 0 <= @micro < 1000
    and 0 <= @nano < 1000
}

pub spec fn Lane.seconds(self) -> Int {
  calendar.days_from_epoch(@year, @month, @day) * seconds_per_day + @minutes * 60 + @second
}

spec fn Lane.has_seconds(self, seconds: Int) -> Bool {
  opaque

  not @is_usual() or (seconds == @seconds() and seconds.abs() < 300_000_000_000)
}

pub spec fn Lane.count(self, per_second: Int) -> Int {
  match per_second {
    1 => @seconds()
    1000 => @seconds() * 1000 + @milli
    1_000_000 => @seconds() * 1_000_000 + 1000 * @milli + @micro
    else => @seconds() * 1_000_000_000 + 1_000_000 * @milli + 1000 * @micro + @nano
  }
}

pub spec fn Lane.is_counted(self, per_second: Int, value: Int, verdict: Int) -> Bool {
  opaque

  if @verdict != 0 { return verdict == @verdict }
  if not @is_usual() { return true }
  if Int.min_value() <= @count(per_second) <= Int.max_value() {
    verdict == 0 and value == @count(per_second)
  } else {
    verdict == refusals.verdict_for(:too_far_for_unit)
  }
}

proof fn Lane.day_number_gives_seconds(self, days: u32, seconds: Int) {
  require if @is_usual() {
    days == calendar.day_number(u16(@year), u16(@month), u16(@day))
  }

  require seconds == (days - calendar.epoch_day) * seconds_per_day + @minutes * 60 + @second
  claim @has_seconds(seconds)

  if @is_usual() {
    calendar.day_number_counts_from_epoch(u16(@year), u16(@month), u16(@day))
  }
}

proof fn Lane.coarse_count_fits(self, seconds: Int) {
  require @has_seconds(seconds), Int.min_value() <= seconds <= Int.max_value()
  require 0 <= @milli < 65_536, 0 <= @micro < 65_536
  claim @is_counted(1, seconds, @verdict)
  claim @is_counted(1000, seconds *% 1000 +% @milli, @verdict)
  claim @is_counted(1_000_000, seconds *% 1_000_000 +% (1000 * @milli + @micro), @verdict)
}
