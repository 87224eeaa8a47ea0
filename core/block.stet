// Turns a block's standard digits into numbers, with a timestamp in each lane of a vector.
//
// A faulty row goes through all the same arithmetic as the others, and its result is dropped later.

part proofs/block

import ./calendar
import ./meaning { Stamp, Zone }
import ./refusals { Reason, Verdict, accepted, refused }
import ./shuffles { Digits, Lanes, Plane, Row, block_rows, slot_in }
import ./slots { Group, pair_of }

pub table Unit | per_second: u32 {
  seconds      | 1
  milliseconds | 1000
  microseconds | 1_000_000
  nanoseconds  | 1_000_000_000
}

// The first of the hundred years that two digits can stand for.
pub type CenturyWindow = Int where 0 <= it <= 9900

// Minutes ahead of universal time, up to 23:59 either way.
pub type Offset = Int where -1439 <= it <= 1439

pub const minutes_per_day = 1440
pub const seconds_per_day = 86_400

// A Verdict, as wide as the numbers that decide it.
pub type LaneVerdict = u16 where it <= refusals.last_verdict

// A block's fields, with a lane for each row.
pub data Block {
  verdict: [LaneVerdict; block_rows] = [0; block_rows],
  year: [Year; block_rows] = [0; block_rows],
  month: Numbers = [0; block_rows],
  day: Numbers = [0; block_rows],
  second: Numbers = [0; block_rows],

  // The row's own hour and minute, as minutes from the start of its date.
  clock: Lanes = [0; block_rows],

  // Universal time, from the start of the date. An offset can take it outside the day.
  minutes: [i16; block_rows] = [0; block_rows],

  milli: Lanes = [0; block_rows],
  micro: Lanes = [0; block_rows],
  nano: Lanes = [0; block_rows],
}

// The `clock` of a row at 24:00.
pub const day_end = 24 * 60

// Two slots spell up to 99, and more in a faulty row.
pub type Number = u16 where it < 256
type Year = u16 where it < 40_000
type Numbers = [Number; block_rows]

// A plane, turned so that each row has a lane. Item `n` has slots `2 * n` and `2 * n + 1` of every
// row, with the first in the low byte.
pub type SlotPairs = [Lanes; 8]

pub spec fn are_pairs_of(pairs: SlotPairs, plane: Plane) -> Bool {
  every n in 0..8 {
    every row in 0..block_rows {
      pairs[n][row] == Int(slot_in(plane, row, 2 * n)) + 256 * Int(slot_in(plane, row, 2 * n + 1))
    }
  }
}

pub inline fn load_pairs(plane: Plane) -> SlotPairs {
  claim are_pairs_of(result, plane)

  var quads = [[u16(0); block_rows]; 8]
  for n in 0..8 {
    for k in 0..block_rows { quads[n][k] = plane.load_le16(n * 64 + 2 * k) }
  }

  prove are_quads_of(quads, plane)
  transposed(quads)
}

pub inline fn store_pairs(edit plane: Plane, pairs: SlotPairs) {
  claim are_pairs_of(pairs, plane)

  quads = transposed(pairs)
  for n in 0..8 {
    for k in 0..block_rows {
      invariant every at in 0..n * 32 + k { plane.load_le16(2 * at) == quads[at / 32][at % 32] }

      plane.store_le16(n * 64 + 2 * k, quads[n][k])
    }
  }
}

// Transposes four squares of 8 by 8, which lie side by side.
inline fn transposed(rows: [Lanes; 8]) -> [Lanes; 8] {
  claim every n in 0..8 {
    every k in 0..block_rows { result[n][k] == rows[k % 8][k / 8 * 8 + n] }
  }

  var turned = [[u16(0); block_rows]; 8]
  for n in 0..8 {
    for k in 0..block_rows { turned[n][k] = rows[k % 8][k / 8 * 8 + n] }
  }

  turned
}

// Returns the number that two slots spell. The product has ten times the first, plus the second, in
// its high byte.
pub inline fn spelled(pair: u16) -> Number {
  claim if pair % 256 <= 9 and pair / 256 <= 9 { result == 10 * (pair % 256) + pair / 256 }

  (pair *% (10 * 256 + 1)) >> 8
}

// Returns the number that a part of the fraction spells.
inline fn three_digits(pairs: SlotPairs, group: Group, row: Row) -> u16 {
  proved require group is :milli | :micro | :nano

  (pairs[pair_of(group)][row] >> 8) * 100 + spelled(pairs[pair_of(group) + 1][row])
}

// Overrules the row's verdict, so a row's reasons are tried from the last to the first.
inline fn Block.refuse_if(edit self, row: Row, is_faulty: Bool, reason: Reason) {
  @verdict[row] = if is_faulty { refused(reason) } else { @verdict[row] }
}

// The same, for a reason that comes after all those that `decode` gives.
pub inline fn Block.refuse_last_if(edit self, row: Row, is_faulty: Bool, reason: Reason) {
  @refuse_if(row, is_faulty & (@verdict[row] == accepted), reason)
}

// The same, for the reason that comes between the date's and the time's.
pub inline fn Block.refuse_weekday_if(edit self, row: Row, is_faulty: Bool) {
  has_date = (@verdict[row] == accepted) | (@verdict[row] > refused(:no_such_day))
  @refuse_if(row, is_faulty & has_date, :wrong_weekday)
}

// Checks and decodes what was gathered. `first_year` is the window for a year of two digits, whose
// century's slots are 0. A year of four digits gets 0, which leaves its last two as they are.
pub inline fn decode(
  digits: Digits,
  mismatches: Lanes,
  has_fine: Bool,
  allows_day_end: Bool,
  first_year: CenturyWindow,
  offset: Offset,
) -> Block {
  proved require has_fine or shuffles.is_blank(digits.fine)
  claim every row in 0..block_rows {
    result.lane(row).is_decoded(digits, row, mismatches[row], allows_day_end, first_year, offset)
  }

  var block = Block { minutes: [i16(-offset); block_rows] }, strays = mismatches
  if has_fine { block.decode_fine(digits, edit strays, proof_only(offset)) }

  spec begun = block
  prove every row in 0..block_rows {
    begun.lane(row).is_begun(digits, row, mismatches[row], strays[row], offset)
  }

  pairs = load_pairs(digits.main)
  for row in 0..block_rows {
    // Each pass decodes one lane, and leaves the others alone.
    invariant every done in 0..row {
      block.lane(done)
        .is_decoded(digits, done, mismatches[done], allows_day_end, first_year, offset)
    }

    invariant every later in row..block_rows { block.lane(later) == begun.lane(later) }

    spec before = block
    year = spelled(pairs[pair_of(:century)][row]) * 100
      + calendar.year_in_window(spelled(pairs[pair_of(:year)][row]), u16(first_year))
    month = spelled(pairs[pair_of(:month)][row])
    day = spelled(pairs[pair_of(:day)][row])
    hour = spelled(pairs[pair_of(:hour)][row])
    minute = spelled(pairs[pair_of(:minute)][row])
    second = spelled(pairs[pair_of(:second)][row])
    is_whole_second = (block.milli[row] == 0) & (block.micro[row] == 0) & (block.nano[row] == 0)
    is_whole_hour = (minute == 0) & (second == 0) & is_whole_second
    last_hour: u16 = if allows_day_end & is_whole_hour { 24 } else { 23 }

    block.refuse_if(row, second > 59, :no_such_second)
    block.refuse_if(row, minute > 59, :no_such_minute)
    block.refuse_if(row, hour > last_hour, :no_such_hour)
    block.refuse_if(row, not calendar.is_date(year, month, day), :no_such_day)
    block.refuse_if(row, not calendar.is_month(month), :no_such_month)
    block.refuse_if(row, strays[row] != 0, :wrong_character)

    (block.year[row], block.month[row], block.day[row]) = (year, month, day)
    clock = hour * 60 + minute
    block.clock[row] = clock
    block.minutes[row] += i16(clock)
    block.second[row] = second

    prove every other in 0..block_rows { other == row or block.lane(other) == before.lane(other) }
    prove block.lane(row)
        .is_decoded(digits, row, mismatches[row], allows_day_end, first_year, offset) by {
      pairs_spell_the_main_fields(pairs, digits, row, first_year)
    }
  }

  block
}

inline fn Block.decode_fine(edit self, digits: Digits, edit strays: Lanes, offset: ProofOnly<Int>) {
  proved require every row in 0..block_rows {
    @verdict[row] == accepted and @minutes[row] == -offset
  }

  claim every row in 0..block_rows {
    @lane(row).is_begun(digits, row, (old strays)[row], strays[row], offset)
  }

  pairs = load_pairs(digits.fine)
  for row in 0..block_rows {
    invariant every later in row..block_rows {
      @verdict[later] == accepted
        and @minutes[later] == -offset
        and strays[later] == (old strays)[later]
    }

    @milli[row] = three_digits(pairs, :milli, row)
    @micro[row] = three_digits(pairs, :micro, row)
    @nano[row] = three_digits(pairs, :nano, row)

    sign = pairs[pair_of(:offset_sign)][row] & 0xff
    hours = spelled(pairs[pair_of(:offset_hour)][row])
    minutes = spelled(pairs[pair_of(:offset_minute)][row])
    strays[row] |= sign & slots.comma
    @refuse_if(row, (hours > 23) | (minutes > 59), :no_such_offset)
    distance = i16(hours * 60 + minutes)
    @minutes[row] += if sign == slots.minus { distance } else { -distance }

    prove @lane(row).is_begun(digits, row, (old strays)[row], strays[row], offset) by {
      pairs_spell_the_fine_fields(pairs, digits, row)
    }
  }
}

// Returns each row's count of units since the epoch, rounded down.
pub inline fn Block.count_units(edit self, unit: Unit) -> [Int; block_rows] {
  claim every row in 0..block_rows {
    (old self).lane(row).is_counted(unit.per_second, result[row], @verdict[row])
  }

  var seconds = [0; block_rows], values = [0; block_rows]
  for row in 0..block_rows {
    invariant every done in 0..row { @lane(done).has_seconds(seconds[done]) }

    days = calendar.day_number(@year[row], @month[row], @day[row])
    time = i32(@minutes[row]) * 60 + i32(@second[row])
    seconds[row] = Int(u64(days) * seconds_per_day) + time - calendar.epoch_day * seconds_per_day
    proof @lane(row).day_number_gives_seconds(days, seconds[row])
  }

  match unit {
    :seconds => values = seconds
    :milliseconds => {
      for row in 0..block_rows {
        invariant every done in 0..row {
          @lane(done).is_counted(1000, values[done], @verdict[done])
        }

        values[row] = seconds[row] *% 1000 +% Int(@milli[row])
        proof @lane(row).coarse_count_fits(seconds[row])
      }
    }
    :microseconds => {
      for row in 0..block_rows {
        invariant every done in 0..row {
          @lane(done).is_counted(1_000_000, values[done], @verdict[done])
        }

        values[row] = seconds[row] *% 1_000_000 +% Int(@microseconds(row))
        proof @lane(row).coarse_count_fits(seconds[row])
      }
    }
    :nanoseconds => {
      for row in 0..block_rows {
        fraction = @microseconds(row) *% 1000 +% u32(@nano[row])
        (count, overflows) = nanoseconds(seconds[row], fraction)
        values[row] = count
        @refuse_last_if(row, overflows, :too_far_for_unit)
      }
    }
  }

  values
}

// Only these can overflow, which the second result says. Within a second of either limit, a count
// that did has the wrong sign.
inline fn nanoseconds(seconds: Int, fraction: u32) -> (Int, Bool) {
  spec exact = seconds * 1_000_000_000 + fraction

  claim if fraction < 1_000_000_000 {
    if Int.min_value() <= exact <= Int.max_value() {
      result.0 == exact and not result.1
    } else {
      result.1
    }
  }

  last_second = Int.max_value() / 1_000_000_000
  count = seconds *% 1_000_000_000 +% Int(fraction)
  is_far = (seconds > last_second) | (seconds < -last_second - 1)
  (count, is_far | ((seconds ^ count) < 0))
}

inline fn Block.microseconds(self, row: Row) -> u32 { u32(@milli[row]) * 1000 + u32(@micro[row]) }

// A faulty row may count too.
pub inline fn Block.has_day_end(self) -> Bool {
  claim result == any row in 0..block_rows { @clock[row] == day_end }

  @clock.count(clock => clock == day_end) > 0
}

pub inline fn Block.put_verdicts(self, edit out: [Verdict]) {
  claim every row in 0..out.size {
    out[row] == if row < block_rows { @verdict[row] } else { (old out)[row] }
  }

  var verdicts: [Verdict; block_rows] = [0; block_rows]
  for row in 0..block_rows { verdicts[row] = u8(@verdict[row]) }
  shuffles.put(verdicts, edit out)
}
