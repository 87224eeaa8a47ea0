// Turns instants into standard digits, with a timestamp in each lane of a vector.

part converting, proofs/converting, proofs/writer

import ./block {
  Block, CenturyWindow, Offset, SlotPairs, Unit, minutes_per_day, seconds_per_day, store_pairs,
}
import ./calendar { Date }
import ./laws
import ./lines { Line, Stamps }
import ./meaning { Format, Stamp }
import ./pattern { Pattern }
import ./reader { Gathered, Reader, Rows }
import ./refusals { Refusal, Verdict, lists, verdict_for }
import ./scatter { Scatter }
import ./sharing { Job }
import ./shuffles { Digits, Lanes, Plane, Row, block_rows }
import ./slots
import ./spellings { main_pairs_in, spell, store_fractions }

type Year = u16 where it <= 9999
type DayNumber = u32 where calendar.first_day <= it <= calendar.last_day

pub type Writer {
  pub readonly format: ProofOnly<Format>,

  // The first shows `offset`. The second shows each row's own, if the layout has a field for one.
  scatter: Scatter,
  keeping_scatter: Scatter?,

  pub readonly offset: Offset,
  has_fraction: Bool,
  has_words: Bool,

  // The years that the layout can show, and their first and last days.
  first_year: Year,
  last_year: Year,
  first_day: DayNumber,
  last_day: DayNumber,
} where first_day <= last_day and scatter.width > 0
  claim @format.is_valid() and @offset == @format.offset
  claim lines.are_for(@scatter.columns, @format, false)
  claim (@keeping_scatter is not none) == (@format.pattern.size(:offset_sign) > 0)
  claim if @keeping_scatter is some(keeping) { lines.are_for(keeping.columns, @format, true) }
  claim @has_fraction == (@format.pattern.size(:fraction) > 0)
  claim @has_words == @format.pattern.is_worded()
  claim @first_year == @format.first_year and @last_year == @format.last_year()
  claim @first_day == calendar.days_from_epoch(@first_year, 1, 1) + calendar.epoch_day
  claim @last_day == calendar.days_from_epoch(@last_year, 12, 31) + calendar.epoch_day

// `window` is for a year of two digits.
pub fn Writer.new(pattern: Pattern, window: CenturyWindow?, offset: Offset) -> Writer {
  spec format = Format { pattern, first_year: window else 0, offset }

  proved require format.is_valid() and (window is not none) == (pattern.size(:year) == 2)
  claim result.format == format

  (first_year, last_year) = if window is some(year) { (year, year + 99) } else { (0, 9999) }
  has_offset = pattern.has(:offset_sign)
  columns = slots.columns_of(pattern)
  Writer {
    format: proof_only(format),
    scatter: Scatter(columns.map(column => column.at_offset(offset))),
    keeping_scatter: if has_offset { Scatter(columns) } else { none },
    offset,
    has_fraction: pattern.has(:fraction),
    has_words: pattern.has_words(),
    first_year: u16(first_year),
    last_year: u16(last_year),
    first_day: calendar.day_number(u16(first_year), 1, 1),
    last_day: calendar.day_number(u16(last_year), 12, 31),
  }
}

// Returns the shuffles for a timestamp and its ending.
pub fn Writer.line(self, ending: Str, keeps_offsets: Bool = false) -> Line {
  claim result.format == @format and result.ending == ending.bytes
  claim result.keeps_offsets == (keeps_offsets and @format.pattern.size(:offset_sign) > 0)

  if keeps_offsets and @keeping_scatter is some(keeping) {
    return Line(keeping, @has_words, ending, @format, proof_only(true))
  }

  Line(@scatter, @has_words, ending, @format, proof_only(false))
}

// The job of writing some values.
pub type Writing {
  pub readonly writer: read Writer,
  pub readonly values: [Int],
  pub readonly unit: Unit,
  pub readonly line: Line,
}
  claim @line.format == @writer.format and not @line.keeps_offsets

pub fn Writing.new(writer: Writer, values: [Int], unit: Unit, ending: Str) -> Writing {
  from writer, values
  claim result.line.format == writer.format and result.line.ending == ending.bytes
  claim result.values == values and result.unit == unit

  Writing { writer, values, unit, line: writer.line(ending) }
}

pub Writing is Job<Ascii> {
  fn rows(self) -> Size { @values.size }
  fn items_per_row(self) -> sharing.ItemCount { @line.stride }

  fn run(self, first: Size, edit items: [Ascii], edit verdicts: [Verdict]) -> List<Refusal> {
    part = @values[first..][..verdicts.size]
    refused = @writer.write(part, @unit, @line, edit items, edit verdicts)
    prove every at in 0..items.size {
      items[at] == @line.byte(@stamps(), first * @line.stride + at) & 0x7f
    } by {
      @line.part_has_its_bytes(@stamps(), written(@line.format, part, @unit), first, at)
    }

    refused
  }

  spec fn verdict(self, row: Int) -> Int {
    verdict_for(@line.format.write_fault(@values.get(row) else 0, @unit.per_second))
  }

  spec fn is_item(self, at: Int, item: Ascii) -> Bool { item == @line.byte(@stamps(), at) & 0x7f }
}

pub spec fn Writing.stamps(self) -> Stamps { written(@line.format, @values, @unit) }

spec fn written(format: Format, values: [Int], unit: Unit) -> Stamps {
  values.map(value => format.written(value, unit.per_second))
}

simd fn Writer.write(
  self,
  values: [Int],
  unit: Unit,
  line: Line,
  edit out: [Ascii],
  edit verdicts: [Verdict],
) -> List<Refusal> {
  require values.size == verdicts.size
  proved require out.size == values.size * line.stride
  proved require line.format == @format and not line.keeps_offsets
  claim lists(result, verdicts, verdicts.size)
  claim every row in 0..values.size {
    verdicts[row] == verdict_for(@format.write_fault(values[row], unit.per_second))
  }

  claim every at in 0..out.size {
    out[at] == line.byte(written(@format, values, unit), at) & 0x7f
  }

  stamps: ProofOnly<Stamps> = proof_only(written(@format, values, unit))
  var digits = Digits {}, padded = [0; block_rows]
  for number in 0..values.size.ceil_div(block_rows) {
    spec done = min(number * block_rows, values.size)

    invariant done == 0 or line.has_rows(stamps, done, out)
    invariant every row in 0..done {
      verdicts[row] == verdict_for(@format.write_fault(values[row], unit.per_second))
    }

    first = number * block_rows
    rest = values[first..]
    count = min(rest.size, block_rows)
    @encode_block(rest, unit, edit padded, edit digits, edit verdicts[first..])
    prove every row in first..first + count {
      line.is_ready(stamps[row], digits, row - first)
        and verdicts[row] == verdict_for(@format.write_fault(values[row], unit.per_second))
    } by {
      laws.written_reads_back(@format, values[row], unit.per_second)
      prove @is_encoded(
        @format.written(rest[row - first], unit.per_second),
        digits,
        row - first,
        verdicts[first..][row - first],
      )
    }

    line.put(edit digits, first, count, edit out, stamps)
  }

  refused = refusals.list(verdicts)
  proof lines.verdicts_give_the_refusals(refused, verdicts, stamps)
  line.blank(refused, edit out, stamps)
  refused
}

// Encodes the first block of `values`. If they don't fill one, they're copied to `padded`.
inline fn Writer.encode_block(
  self,
  values: [Int],
  unit: Unit,
  edit padded: [Int; block_rows],
  edit digits: Digits,
  edit verdicts: [Verdict],
) {
  proved require values.size == verdicts.size
  claim every row in 0..min(block_rows, values.size) {
    @is_encoded(@format.written(values[row], unit.per_second), digits, row, verdicts[row])
  }

  if values.size < block_rows { padded[..values.size].copy_from(values) }
  whole = if values.size < block_rows { padded[..] } else { values[..block_rows] }
  prove every row in 0..min(block_rows, values.size) { @splits_alike(values[row]) }

  match unit {
    :seconds => @encode(whole, 1, [0; block_rows], edit digits, edit verdicts)
    :milliseconds => @encode(whole, 1000, [0; block_rows], edit digits, edit verdicts)
    :microseconds => @encode(whole, 1_000_000, [0; block_rows], edit digits, edit verdicts)
    :nanoseconds => {
      var microseconds = [0; block_rows], nano: Lanes = [0; block_rows]
      for row, value in values.first_items(block_rows) {
        microseconds[row] = value.floor_div(1000)
        nano[row] = u16(value.floor_mod(1000))
      }

      @encode(microseconds, 1_000_000, nano, edit digits, edit verdicts)
    }
  }
}

// Fills a block's slots from counts of seconds, milliseconds or microseconds, and the nanoseconds
// that come after those.
inline fn Writer.encode(
  self,
  values: [Int],
  per_second: Int,
  nano: Lanes,
  edit digits: Digits,
  edit verdicts: [Verdict],
) {
  require values.size == block_rows
  proved require per_second is 1 | 1000 | 1_000_000
  proved require every row in 0..block_rows { nano[row] < 1000 }
  claim every row in 0..min(block_rows, verdicts.size) {
    @is_encoded(@stamp_of(values[row], per_second, nano[row]), digits, row, verdicts[row])
  }

  first_day = @first_day
  earliest = ((Int(first_day) - calendar.epoch_day) * seconds_per_day - @offset * 60) * per_second
  span = u64((Int(@last_day) + 1 - first_day) * seconds_per_day * per_second)

  // Each loop has narrower numbers than the one before, and so more rows in a vector.
  var days: [DayCount; block_rows] = [0; block_rows], ticks: Wide = [0; block_rows]
  var lows: Wide = [0; block_rows]
  for row in 0..block_rows {
    invariant every done in 0..row {
      is_narrowed(
        @moment(values[done], per_second),
        per_second,
        days[done],
        ticks[done],
        lows[done],
      )
    }

    // An instant before the earliest wraps to beyond the span. Any that the layout can't show
    // becomes the start of the year after its last, and is refused for that below.
    elapsed = min(u64.wrap(values[row] -% earliest), span)
    (days[row], ticks[row], lows[row]) = narrowed(elapsed, per_second)
    proof @value_is_narrowed(values[row], per_second, earliest, span, elapsed)
  }

  var centuries: [calendar.Centuries; block_rows] = [0; block_rows]
  var century_days: [calendar.DayOfCentury; block_rows] = [0; block_rows]
  var each = Block {}, fours: Lanes = [0; block_rows], seconds: Lanes = [0; block_rows]
  for row in 0..block_rows {
    invariant every done in 0..row {
      @has_day(@moment(values[done], per_second), centuries[done], century_days[done])
        and has_time(@moment(values[done], per_second), fours[done], seconds[done])
        and has_groups(
          @moment(values[done], per_second),
          per_second,
          each.milli[done],
          each.micro[done],
        )
    }

    parts = split((days[row], ticks[row], lows[row]), per_second)
    (centuries[row], century_days[row]) = calendar.split_centuries(first_day + parts.days)
    (fours[row], seconds[row]) = (u16.wrap(parts.seconds / 4), u16.wrap(parts.seconds))
    milli = u16.wrap(if per_second > 1000 { parts.fraction / 1000 } else { parts.fraction })
    each.milli[row] = milli
    each.micro[row] = if per_second > 1000 { u16.wrap(parts.fraction) -% milli *% 1000 } else { 0 }
    proof {
      spec moment = @moment(values[row], per_second)
      unfold is_narrowed(moment, per_second, days[row], ticks[row], lows[row])
      prove parts == moment
      unfold @has_day(moment, centuries[row], century_days[row])
      unfold has_time(moment, fours[row], seconds[row])
      unfold has_groups(moment, per_second, each.milli[row], each.micro[row])
    }
  }

  var main: SlotPairs = [[0; block_rows]; 8]
  for row in 0..block_rows {
    invariant every done in 0..row {
      is_spelled(
        @stamp_of(values[done], per_second, nano[done]),
        main_pairs_in(main, done),
        each.verdict[done],
      )
    }

    invariant every later in row..block_rows { each.verdict[later] == 0 }

    date = calendar.date_in_century(centuries[row], century_days[row])
    each.refuse_last_if(row, date.year > @last_year, :year_does_not_fit)

    // A day has too many seconds for these lanes, so its minutes come from their count in fours.
    minutes = fours[row] / 15
    second = seconds[row] -% minutes *% 60
    spell(edit main, row, date, minutes, second)
    proof {
      spec moment = @moment(values[row], per_second)
      @steps_give_the_date(moment, centuries[row], century_days[row])
      fours_give_the_time(moment, fours[row], seconds[row])
      @row_is_spelled(
        values[row],
        per_second,
        nano[row],
        date,
        minutes,
        second,
        main_pairs_in(main, row),
        each.verdict[row],
      )
    }
  }

  each.put_verdicts(edit verdicts)
  store_pairs(edit digits.main, main)
  if @has_fraction {
    store_fractions(edit digits.fine, each.milli, each.micro, nano)
  }

  prove every row in 0..min(block_rows, verdicts.size) {
    @is_encoded(@stamp_of(values[row], per_second, nano[row]), digits, row, verdicts[row])
  } by {
    @row_is_encoded(
      values[row],
      per_second,
      each.milli[row],
      each.micro[row],
      nano[row],
      main,
      digits,
      row,
      verdicts[row],
    )
  }
}

type Wide = [u32; block_rows]
type DayCount = u32 where it < 1 << 23

// A tick is a unit, or 64 microseconds, so that two days of them fit in 32 bits.
inline fn tick_bits(per_second: Int) -> Int {
  if per_second > 1000 { 6 } else { 0 }
}

// Takes up to 10,000 years of seconds, milliseconds or microseconds. Returns their days, which may
// be one short, and the low 32 bits of their ticks and of themselves. Vectors can't divide 64 bits,
// so the days come from the high 32.
inline fn narrowed(elapsed: u64, per_second: Int) -> (DayCount, u32, u32) {
  dropped_bits = if per_second == 1 { 7 } else if per_second == 1000 { 17 } else { 27 }
  ticks_per_day = u64((per_second >> tick_bits(per_second)) * seconds_per_day)
  inverse = (u64(1) << (41 + dropped_bits - tick_bits(per_second))) / ticks_per_day
  days = u32((u64(u32.wrap(elapsed >> dropped_bits)) * inverse) >> 41)
  (days, u32.wrap(elapsed >> tick_bits(per_second)), u32.wrap(elapsed))
}

data Parts { days: u32, seconds: u32, fraction: u32 }

// Finishes dividing what `narrowed` returned.
inline fn split(narrow: (DayCount, u32, u32), per_second: Int) -> Parts {
  (estimate, ticks, low) = narrow
  ticks_per_second = u32(per_second >> tick_bits(per_second))
  ticks_per_day = ticks_per_second * seconds_per_day
  left = ticks -% estimate *% ticks_per_day
  is_short = left >= ticks_per_day
  days = if is_short { estimate + 1 } else { estimate }
  seconds = (if is_short { left - ticks_per_day } else { left }) / ticks_per_second
  fraction = low -% (days *% seconds_per_day +% seconds) *% u32(per_second)
  Parts { days, seconds, fraction: if per_second == 1 { 0 } else { fraction } }
}
