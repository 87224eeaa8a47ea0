// Turns instants into standard digits, with a timestamp in each lane of a vector.

import ./block {
  Block, CenturyWindow, Offset, Unit, Group, SlotPairs, lanes, load_group, seconds_per_day, spelled,
}
import ./calendar
import ./pattern { Pattern }
import ./refusals { fault_if }
import ./shuffles { Plane, Scatter, block_rows, vector_size }

type DayNumber = u32 where calendar.first_day <= it <= calendar.last_day

pub type Writer {
  pub readonly scatter: Scatter,
  pub readonly offset: Offset,
  has_fine: Bool,

  // The dates that the layout's year can show.
  first_day: DayNumber,
  last_day: DayNumber,
}

// `window` is for a year of two digits.
pub fn Writer.new(pattern: Pattern, window: CenturyWindow?, offset: Offset) -> Writer {
  (first_year, last_year) = if window is some(year) { (year, year + 99) } else { (0, 9999) }
  Writer {
    scatter: Scatter(pattern),
    offset,
    has_fine: shuffles.uses_fine_plane(pattern),
    first_day: calendar.day_number(u16(first_year), 1, 1),
    last_day: calendar.day_number(u16(last_year), 12, 31),
  }
}

// Fills the block with the digits of `values`.
pub simd fn Writer.encode_values(self, values: [Int], unit: Unit, edit block: Block) {
  require values.size <= block_rows

  block.count = values.size
  block.faults.fill(0)
  var instants = [0; block_rows]
  match unit {
    :seconds => split_seconds(values, 1, edit instants, edit block)
    :milliseconds => split_seconds(values, 1000, edit instants, edit block)
    :microseconds => split_seconds(values, 1_000_000, edit instants, edit block)
    :nanoseconds => split_seconds(values, 1_000_000_000, edit instants, edit block)
  }

  @encode(instants, edit block)
}

inline fn split_seconds(
  values: [Int],
  per_second: Int,
  edit instants: [Int; block_rows],
  edit block: Block,
) {
  require values.size <= block_rows, per_second > 0

  for row, value in values {
    instants[row] = value.floor_div(per_second)
    block.nanoseconds[row] = u32(value.floor_mod(per_second) * (1_000_000_000 / per_second))
  }
}

// Replaces a decoded block's digits with those of the same instants, at this layout's offset.
pub simd fn Writer.encode_decoded(self, edit block: Block) {
  var instants = [0; block_rows]
  for row in 0..block_rows { instants[row] = block.seconds_since_epoch(row) }
  @encode(instants, edit block)
}

// Readies a decoded block to be scattered with the digits that it was read with. `source_window` is
// for a year that was read from two digits.
pub simd fn Writer.keep_digits(self, source_window: CenturyWindow?, edit block: Block) {
  (first_day, last_day) = (@first_day, @last_day)
  for row in 0..block_rows {
    fits = (block.days[row] >= first_day) & (block.days[row] <= last_day)
    block.faults[row] |= fault_if(not fits, :year_does_not_fit)
  }

  first_year = u16(source_window else return)
  for group in 0..block.count.ceil_div(lanes) {
    var pairs = load_group(block.digits.main, group)
    for lane in 0..lanes {
      pairs[0][lane] = spelling(calendar.year_in_window(spelled(pairs[1][lane]), first_year) / 100)
    }

    store_group(edit block.digits.main, group, pairs)
  }
}

// `instants` are in seconds since the epoch, and their fractions are in the block.
simd fn Writer.encode(self, instants: [Int; block_rows], edit block: Block) {
  @encode_main(instants, edit block)
  if @has_fine { encode_fine(@offset, edit block) }
}

// A row that the layout can't show is encoded as the earliest one that it can.
simd fn Writer.encode_main(self, instants: [Int; block_rows], edit block: Block) {
  first_day = @first_day
  earliest = (Int(first_day) - calendar.epoch_day) * seconds_per_day - @offset * 60
  latest = (Int(@last_day) + 1 - calendar.epoch_day) * seconds_per_day - @offset * 60 - 1
  for group in 0..block.count.ceil_div(lanes) {
    var pairs = [[u16(0); lanes]; 8]
    for lane in 0..lanes {
      row = group * lanes + lane
      fits = (instants[row] >= earliest) & (instants[row] <= latest)
      elapsed = if fits { instants[row] - earliest } else { 0 }
      block.faults[row] |= fault_if(not fits, :year_does_not_fit)

      // Each division starts with a shift, which leaves a number that a narrower lane can finish. A
      // day is 128 * 675 seconds, and a minute is 4 * 15.
      days = u32(elapsed >> 7) / 675
      seconds = u32.wrap(elapsed) -% days *% seconds_per_day
      minutes = u16.wrap(seconds >> 2) / 15
      date = calendar.date_of(first_day + days)
      pairs[0][lane] = spelling(date.year / 100)
      pairs[1][lane] = spelling(date.year % 100)
      pairs[2][lane] = spelling(date.month)
      pairs[3][lane] = spelling(date.day)
      pairs[4][lane] = spelling(minutes / 60)
      pairs[5][lane] = spelling(minutes % 60)
      pairs[6][lane] = spelling(u16.wrap(seconds) -% minutes *% 60)
    }

    store_group(edit block.digits.main, group, pairs)
  }
}

simd fn encode_fine(offset: Offset, edit block: Block) {
  sign: u16 = if offset < 0 { shuffles.minus } else { shuffles.plus }
  hours = spelling(u16(offset.abs() / 60))
  minutes = spelling(u16(offset.abs() % 60))
  for group in 0..block.count.ceil_div(lanes) {
    var pairs = [[u16(0); lanes]; 8]
    for lane in 0..lanes {
      nanoseconds = block.nanoseconds[group * lanes + lane]
      microseconds = nanoseconds / 1000
      milli = u16(microseconds / 1000)
      micro = u16.wrap(microseconds) -% milli *% 1000
      nano = u16.wrap(nanoseconds) -% u16.wrap(microseconds) *% 1000
      pairs[0][lane] = (milli / 100) <<% 8
      pairs[1][lane] = spelling(milli % 100)
      pairs[2][lane] = (micro / 100) <<% 8
      pairs[3][lane] = spelling(micro % 100)
      pairs[4][lane] = sign | ((nano / 100) <<% 8)
      pairs[5][lane] = spelling(nano % 100)
      pairs[6][lane] = hours
      pairs[7][lane] = minutes
    }

    store_group(edit block.digits.fine, group, pairs)
  }
}

// Returns the two slots that spell a number below 100.
inline fn spelling(number: u16) -> u16 {
  tens = number / 10
  tens | ((number - tens * 10) << 8)
}

inline fn store_group(edit plane: Plane, group: Group, pairs: SlotPairs) {
  for lane in 0..lanes {
    for n in 0..8 {
      plane.store_le16((group * lanes + lane) * vector_size + 2 * n, pairs[n][lane])
    }
  }
}
