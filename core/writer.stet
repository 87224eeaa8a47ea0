// Turns instants into standard digits, with a timestamp in each lane of a vector.

import ./block { Block, CenturyWindow, Offset, Unit, lanes, load_pair, seconds_per_day }
import ./calendar
import ./pattern { Pattern }
import ./refusals { fault_if }
import ./shuffles { Plane, Scatter, block_rows, vector_size }

type DayNumber = u32 where calendar.first_day <= it <= calendar.last_day

pub type Writer {
  pub readonly scatter: Scatter,
  pub readonly offset: Offset,
  has_fine: Bool,

  // The dates that the layout's year can show.
  first_day: DayNumber,
  last_day: DayNumber,
}

// `window` is for a year of two digits.
pub fn Writer.new(pattern: Pattern, window: CenturyWindow?, offset: Offset) -> Writer {
  (first_year, last_year) = if window is some(year) { (year, year + 99) } else { (0, 9999) }
  Writer {
    scatter: Scatter(pattern),
    offset,
    has_fine: shuffles.uses_fine_plane(pattern),
    first_day: calendar.day_number(u16(first_year), 1, 1),
    last_day: calendar.day_number(u16(last_year), 12, 31),
  }
}

// Fills the block with the digits of `values`.
pub simd fn Writer.encode_values(self, values: [Int], unit: Unit, edit block: Block) {
  require values.size <= block_rows

  block.count = values.size
  block.faults.fill(0)
  var instants = [0; block_rows]
  match unit {
    :seconds => split_seconds(values, 1, edit instants, edit block)
    :milliseconds => split_seconds(values, 1000, edit instants, edit block)
    :microseconds => split_seconds(values, 1_000_000, edit instants, edit block)
    :nanoseconds => split_seconds(values, 1_000_000_000, edit instants, edit block)
  }

  @encode(instants, edit block)
}

inline fn split_seconds(
  values: [Int],
  per_second: Int,
  edit instants: [Int; block_rows],
  edit block: Block,
) {
  require values.size <= block_rows, per_second > 0

  for row, value in values {
    instants[row] = value.floor_div(per_second)
    block.nanoseconds[row] = u32(value.floor_mod(per_second) * (1_000_000_000 / per_second))
  }
}

// Replaces a decoded block's digits with those of the same instants, at this layout's offset.
pub simd fn Writer.encode_decoded(self, edit block: Block) {
  var instants = [0; block_rows]
  for row in 0..block_rows { instants[row] = block.seconds_since_epoch(row) }
  @encode(instants, edit block)
}

// Readies a decoded block to be scattered with the digits that it was read with. `source_window` is
// for a year that was read from two digits.
pub simd fn Writer.keep_digits(self, source_window: CenturyWindow?, edit block: Block) {
  (first_day, last_day) = (@first_day, @last_day)
  for row in 0..block_rows {
    fits = (block.days[row] >= first_day) & (block.days[row] <= last_day)
    block.faults[row] |= fault_if(not fits, :year_does_not_fit)
  }

  first_year = u16(source_window else return)
  var centuries = [u16(0); block_rows]
  for row in 0..block_rows {
    centuries[row] = calendar.year_in_window(load_pair(block.digits.main, row, 2), first_year) / 100
  }

  for row in 0..block_rows { store_pair(edit block.digits.main, row, 0, centuries[row]) }
}

// `instants` are in seconds since the epoch, and their fractions are in the block.
simd fn Writer.encode(self, instants: [Int; block_rows], edit block: Block) {
  @split_days(instants, edit block)
  encode_main(edit block)
  if @has_fine { encode_fine(@offset, edit block) }
}

// Sets each row's local day and time of day. A row that the layout can't show gets its first day.
simd fn Writer.split_days(self, instants: [Int; block_rows], edit block: Block) {
  first_day = @first_day
  earliest = (Int(first_day) - calendar.epoch_day) * seconds_per_day - @offset * 60
  latest = (Int(@last_day) + 1 - calendar.epoch_day) * seconds_per_day - @offset * 60 - 1
  for group in 0..block.count.ceil_div(lanes) {
    for lane in 0..lanes {
      row = group * lanes + lane
      fits = (instants[row] >= earliest) & (instants[row] <= latest)
      elapsed = if fits { instants[row] -% earliest } else { 0 }

      // A day is 128 * 675 seconds, and the shift leaves a number that a 32-bit lane can divide.
      days = u32.wrap(elapsed >> 7) / 675
      block.days[row] = first_day + days
      block.seconds[row] = i32.wrap(u32.wrap(elapsed) -% days *% seconds_per_day)
      block.faults[row] |= fault_if(not fits, :year_does_not_fit)
    }
  }
}

inline fn store_pair(edit plane: Plane, row: Size, slot: Size, value: u16) {
  require row < block_rows, slot <= vector_size - 2

  tens = value / 10
  plane.store_le16(row * vector_size + slot, tens | ((value - tens * 10) << 8))
}

simd fn encode_main(edit block: Block) {
  for group in 0..block.count.ceil_div(lanes) {
    for lane in 0..lanes {
      row = group * lanes + lane
      date = calendar.date_of(block.days[row])
      minutes = u16.wrap(block.seconds[row] >> 2) / 15
      store_pair(edit block.digits.main, row, 0, date.year / 100)
      store_pair(edit block.digits.main, row, 2, date.year % 100)
      store_pair(edit block.digits.main, row, 4, date.month)
      store_pair(edit block.digits.main, row, 6, date.day)
      store_pair(edit block.digits.main, row, 8, minutes / 60)
      store_pair(edit block.digits.main, row, 10, minutes % 60)
      store_pair(edit block.digits.main, row, 12, u16.wrap(block.seconds[row]) -% minutes *% 60)
      store_pair(edit block.digits.main, row, 14, 0)
    }
  }
}

simd fn encode_fine(offset: Offset, edit block: Block) {
  sign: u16 = if offset < 0 { shuffles.minus } else { shuffles.plus }
  distance = u16(offset.abs())
  for group in 0..block.count.ceil_div(lanes) {
    for lane in 0..lanes {
      row = group * lanes + lane
      nanoseconds = block.nanoseconds[row]
      milli = u16(nanoseconds / 1_000_000)
      micro = u16(nanoseconds / 1000 % 1000)
      nano = u16(nanoseconds % 1000)
      store_pair(edit block.digits.fine, row, 0, milli / 100)
      store_pair(edit block.digits.fine, row, 2, milli % 100)
      store_pair(edit block.digits.fine, row, 4, micro / 100)
      store_pair(edit block.digits.fine, row, 6, micro % 100)
      block.digits.fine.store_le16(row * vector_size + 8, sign | ((nano / 100) << 8))
      store_pair(edit block.digits.fine, row, 10, nano % 100)
      store_pair(edit block.digits.fine, row, 12, distance / 60)
      store_pair(edit block.digits.fine, row, 14, distance % 60)
    }
  }
}
