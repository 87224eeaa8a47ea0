// Turns a block's standard digits into numbers, with a timestamp in each lane of a vector.
//
// A faulty row goes through all the same arithmetic as the others, and its result is dropped later.

import masks
import ./calendar
import ./refusals { Faults, Refusal, fault_if, first_reason }
import ./shuffles { Digits, Plane, RowCount, block_rows, vector_size }

pub table Unit | per_second: u32 {
  seconds      | 1
  milliseconds | 1000
  microseconds | 1_000_000
  nanoseconds  | 1_000_000_000
}

// The first of the hundred years that two digits can stand for.
pub type CenturyWindow = Int where 0 <= it <= 9900

// Minutes ahead of universal time, up to 23:59 either way.
pub type Offset = Int where -1439 <= it <= 1439

pub const lanes = 16
pub const seconds_per_day = 86_400

pub data Block {
  count: RowCount = 0,
  digits: Digits = Digits {},
  mismatches: [u16; block_rows] = [0; block_rows],
  faults: [Faults; block_rows] = [0; block_rows],

  // An instant is a day number, and the universal time from that day's start. An offset can take
  // the seconds outside the day.
  days: [u32; block_rows] = [0; block_rows],
  seconds: [i32; block_rows] = [0; block_rows],
  nanoseconds: [u32; block_rows] = [0; block_rows],
}

// A group of rows, turned so that each row has a lane. Item `n` has slots `2 * n` and `2 * n + 1`
// of every row, with the first in the low byte.
pub type SlotPairs = [[u16; lanes]; 8]
pub type Group = Int where 0 <= it < block_rows / lanes

// Loading 32 bits at a time gets a much shorter transposition than 16 would.
pub inline fn load_group(plane: Plane, group: Group) -> SlotPairs {
  var words = [[u32(0); lanes]; 4], pairs = [[u16(0); lanes]; 8]
  for lane in 0..lanes {
    for n in 0..4 {
      words[n][lane] = plane.load_le32((group * lanes + lane) * vector_size + 4 * n)
    }
  }

  for n in 0..4 {
    for lane in 0..lanes { pairs[2 * n][lane] = u16.wrap(words[n][lane]) }
    for lane in 0..lanes { pairs[2 * n + 1][lane] = u16(words[n][lane] >> 16) }
  }

  pairs
}

// Returns the number that two slots spell. The product has ten times the first, plus the second, in
// its high byte.
pub inline fn spelled(pair: u16) -> u16 { (pair *% (10 * 256 + 1)) >> 8 }

// Checks and decodes the main plane. `window` is for a year of two digits, whose century's slots
// are 0. A year of four digits gets the window that starts at 0, which leaves its last two as they
// are.
pub simd fn Block.decode_main(edit self, window: CenturyWindow?, offset: Offset) {
  first_year = u16(window else 0)
  for group in 0..@count.ceil_div(lanes) {
    pairs = load_group(@digits.main, group)
    for lane in 0..lanes {
      row = group * lanes + lane
      year =
        spelled(pairs[0][lane]) * 100 + calendar.year_in_window(spelled(pairs[1][lane]), first_year)
      month = spelled(pairs[2][lane])
      day = spelled(pairs[3][lane])
      hour = spelled(pairs[4][lane])
      minute = spelled(pairs[5][lane])
      second = spelled(pairs[6][lane])

      @faults[row] = fault_if(@mismatches[row] != 0, :wrong_character)
        | fault_if(not calendar.is_month(month), :no_such_month)
        | fault_if(not calendar.is_date(year, month, day), :no_such_day)
        | fault_if(hour > 23, :no_such_hour)
        | fault_if(minute > 59, :no_such_minute)
        | fault_if(second > 59, :no_such_second)
      @days[row] = calendar.day_number(year, month, day)
      @seconds[row] = i32(hour * 60 + minute) * 60 + i32(second) - i32(offset * 60)
    }
  }
}

// Checks and decodes the fine plane, after the main one.
pub simd fn Block.decode_fine(edit self) {
  for group in 0..@count.ceil_div(lanes) {
    pairs = load_group(@digits.fine, group)
    for lane in 0..lanes {
      row = group * lanes + lane
      sign = pairs[4][lane] & 0xff
      milli = (pairs[0][lane] >> 8) * 100 + spelled(pairs[1][lane])
      micro = (pairs[2][lane] >> 8) * 100 + spelled(pairs[3][lane])
      nano = (pairs[4][lane] >> 8) * 100 + spelled(pairs[5][lane])
      hours = spelled(pairs[6][lane])
      minutes = spelled(pairs[7][lane])

      @faults[row] |= fault_if(sign == shuffles.comma, :wrong_character)
        | fault_if((hours > 23) | (minutes > 59), :no_such_offset)
      distance = i16(hours * 60 + minutes)
      offset = if sign == shuffles.minus { -distance } else { distance }
      @seconds[row] = @seconds[row] -% i32(offset) * 60
      @nanoseconds[row] = (u32(milli) * 1000 + u32(micro)) *% 1000 +% u32(nano)
    }
  }
}

// Appends each row's count of units since the epoch, rounded down.
pub simd fn Block.count_units(edit self, unit: Unit, edit out: List<Int>) {
  var values = [0; block_rows]
  match unit {
    :seconds => @count_in(1, edit values)
    :milliseconds => @count_in(1000, edit values)
    :microseconds => @count_in(1_000_000, edit values)
    :nanoseconds => {
      @count_in(1_000_000_000, edit values)
      @refuse_wrapped(values)
    }
  }

  out.extend(values[..@count])
}

pub inline fn Block.seconds_since_epoch(self, row: Size) -> Int {
  require row < block_rows

  Int(@days[row]) * seconds_per_day + @seconds[row] - calendar.epoch_day * seconds_per_day
}

inline fn Block.count_in(self, per_second: u32, edit values: [Int; block_rows]) {
  for group in 0..@count.ceil_div(lanes) {
    for lane in 0..lanes {
      row = group * lanes + lane
      fraction = if per_second == 1 { 0 } else { @nanoseconds[row] / (1_000_000_000 / per_second) }
      values[row] = @seconds_since_epoch(row) *% Int(per_second) +% Int(fraction)
    }
  }
}

// Only nanoseconds can overflow. Within a second of either limit, a count that did has the wrong
// sign.
inline fn Block.refuse_wrapped(edit self, values: [Int; block_rows]) {
  last_second = Int.max_value() / 1_000_000_000
  for row in 0..@count {
    seconds = @seconds_since_epoch(row)
    is_far = (seconds > last_second) | (seconds < -last_second - 1)
    @faults[row] |= fault_if(is_far | ((seconds ^ values[row]) < 0), :too_far_for_unit)
  }
}

// Appends the block's faulty rows, numbering them from `first_row`.
pub simd fn Block.list_refusals(self, first_row: Size, edit refusals: List<Refusal>) {
  var faulty = masks.bitmask_x64(row => @faults[row] != 0)
  while faulty != 0 {
    row = masks.first_set_bit(faulty)
    if row >= @count { return }
    refusals.push(Refusal { row: first_row + row, reason: first_reason(@faults[row]) })
    faulty = masks.clear_first_set_bit(faulty)
  }
}
