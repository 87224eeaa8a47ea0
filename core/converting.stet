// Rewrites the rows that another layout reads, with no integer in between.

part of writer

// The job of converting some rows.
pub type Converting {
  pub readonly source: read Reader,
  writer: read Writer,
  pub readonly rows: Rows,
  shares_clock: Bool,
  pub readonly line: Line,
}
  claim @writer.can_convert(@source.format, @shares_clock, @line)

pub fn Converting.new(
  source: Reader,
  writer: Writer,
  rows: Rows,
  shares_clock: Bool,
  ending: Str,
) -> Converting {
  from source, writer, rows
  proved require shares_clock == have_one_clock(source.format, writer.format)
  claim result.line.format == writer.format and result.line.ending == ending.bytes
  claim result.source.format == source.format and result.rows == rows

  line = writer.line(ending, keeps_offsets: shares_clock)
  Converting { source, writer, rows, shares_clock, line }
}

pub Converting is Job<Ascii> {
  fn rows(self) -> Size { @rows.count() }
  fn items_per_row(self) -> sharing.ItemCount { @line.stride }

  fn run(self, first: Size, edit items: [Ascii], edit verdicts: [Verdict]) -> List<Refusal> {
    rows = @rows.part(first, verdicts.size)
    refused = @writer.convert(@source, rows, @shares_clock, @line, edit items, edit verdicts)
    prove every at in 0..items.size {
      items[at] == @line.byte(@stamps(), first * @line.stride + at) & 0x7f
    } by {
      @line.part_has_its_bytes(@stamps(), converted(@source.format, @line.format, rows), first, at)
    }

    refused
  }

  spec fn verdict(self, row: Int) -> Int {
    verdict_for(@line.format.convert_fault(@source.format, @rows.text(row, @source.width)))
  }

  spec fn is_item(self, at: Int, item: Ascii) -> Bool { item == @line.byte(@stamps(), at) & 0x7f }
}

pub spec fn Converting.stamps(self) -> Stamps { converted(@source.format, @line.format, @rows) }

// Says whether a row shows the same time in both formats.
pub spec fn have_one_clock(source: Format, target: Format) -> Bool {
  if source.pattern.size(:offset_sign) > 0 { return target.keeps_offsets_of(source) }
  target.pattern.size(:offset_sign) == 0 and source.offset == target.offset
}

spec fn converted(source: Format, target: Format, rows: Rows) -> Stamps {
  range_list(0, rows.size()).map(row => target.converted(source, rows.text(row, source.width())))
}

// If the rows show the same clock in both layouts, their digits only have to move, unless one is
// at 24:00.
simd fn Writer.convert(
  self,
  source: Reader,
  rows: Rows,
  shares_clock: Bool,
  line: Line,
  edit out: [Ascii],
  edit verdicts: [Verdict],
) -> List<Refusal> {
  proved require rows.size() == verdicts.size and out.size == verdicts.size * line.stride
  proved require @can_convert(source.format, shares_clock, line)
  claim lists(result, verdicts, verdicts.size)
  claim every row in 0..verdicts.size {
    verdicts[row] == verdict_for(@format.convert_fault(source.format, rows.text(row, source.width)))
  }

  claim every at in 0..out.size {
    out[at] == line.byte(converted(source.format, @format, rows), at) & 0x7f
  }

  stamps: ProofOnly<Stamps> = proof_only(converted(source.format, @format, rows))
  var gathered = Gathered {}
  for number in 0..verdicts.size.ceil_div(block_rows) {
    spec done = min(number * block_rows, verdicts.size)

    invariant source.can_use(gathered) and (done == 0 or line.has_rows(stamps, done, out))
    invariant every row in 0..done {
      @is_decided(source.format, rows.text(row, source.width), verdicts[row])
    }

    first = number * block_rows
    count = min(verdicts.size - first, block_rows)
    var each = source.load(rows, first, edit gathered)
    spec (loaded, found) = (each, gathered.digits)
    years = @rewrite(each, shares_clock, source.window is not none, edit gathered.digits.main)
    @refuse_other_years(years, edit each)
    each.put_verdicts(edit verdicts[first..])
    prove every row in 0..count {
      line.is_ready(stamps[first + row], gathered.digits, row)
        and @is_decided(source.format, rows.text(first + row, source.width), verdicts[first + row])
    } by {
      cell = rows.text(first + row, source.width)
      @row_is_converted(
        source.format,
        line,
        cell,
        shares_clock,
        loaded.lane(row),
        found,
        gathered.digits,
        row,
        years[row],
        each.verdict[row],
      )
    }

    line.put(edit gathered.digits, first, count, edit out, stamps)
  }

  spec decided = verdicts
  refused = source.finish(rows, edit verdicts)
  prove every row in 0..verdicts.size {
    verdicts[row] == verdict_for(@format.convert_fault(source.format, rows.text(row, source.width)))
  } by {
    unfold @is_decided(source.format, rows.text(row, source.width), decided[row])
  }

  line.blank(refused, edit out, stamps)
  refused
}

// Puts a block's dates and times in the main plane as this layout shows them, and returns the
// years. A block takes one of three paths.
inline fn Writer.rewrite(
  self,
  each: Block,
  shares_clock: Bool,
  has_short_year: Bool,
  edit main: Plane,
) -> Lanes {
  claim every row in 0..block_rows {
    if shares_clock {
      keeps_clock(each.lane(row), old main, main, row, has_short_year, result[row])
    } else {
      @is_at_offset(each.lane(row), main, row, result[row])
    }
  }

  // This layout shows another clock, so each row moves from universal time to its offset.
  if not shares_clock {
    return move(each, edit main, row => @shift_to_offset(each.minutes[row]))
  }

  // Each row keeps its own clock, but 24:00 has to become 00:00 on the next day.
  if each.has_day_end() {
    return move(each, edit main, row => shift_past_day_end(each.clock[row]))
  }

  // The digits are right as they are, apart from the century that a short year lacks.
  var years: Lanes = [0; block_rows]
  for row in 0..block_rows { years[row] = each.year[row] }
  if has_short_year { spellings.store_centuries(edit main, years) }
  years
}

// Where a row moves to: so many days after its own date, and so many minutes after that midnight.
data Shift { days: i16, minutes: u16 }

// `universal` counts minutes from the start of the row's date.
inline fn Writer.shift_to_offset(self, universal: i16) -> Shift {
  // Counting from two days before keeps the time positive, whatever the two offsets are.
  elapsed = u16.wrap(universal) +% u16(@offset + 2 * minutes_per_day)
  Shift { days: i16(elapsed / minutes_per_day) - 2, minutes: elapsed % minutes_per_day }
}

// Turns 24:00 into 00:00 on the next day, and leaves any other time as it is.
inline fn shift_past_day_end(clock: u16) -> Shift {
  is_day_end = clock == block.day_end
  Shift { days: i16(is_day_end), minutes: if is_day_end { 0 } else { clock } }
}

// Spells each row at the date and time that its shift gives, and returns the years.
inline fn move(each: Block, edit main: Plane, shift_of: fn(Row) -> Shift) -> Lanes {
  claim every row in 0..block_rows {
    is_moved(each.lane(row), shift_of(row), main, row, result[row])
  }

  var pairs: SlotPairs = [[0; block_rows]; 8], years: Lanes = [0; block_rows]
  for row in 0..block_rows {
    invariant every done in 0..row {
      pairs_are_moved(each.lane(done), shift_of(done), main_pairs_in(pairs, done), years[done])
    }

    shift = shift_of(row)
    read = Date { year: each.year[row], month: each.month[row], day: each.day[row] }
    date = calendar.nearby(read, shift.days)
    years[row] = date.year
    spell(edit pairs, row, date, shift.minutes, each.second[row])
    proof nearby_date_is_moved(each.lane(row), shift, read, date, main_pairs_in(pairs, row))
  }

  store_pairs(edit main, pairs)
  prove every row in 0..block_rows {
    is_moved(each.lane(row), shift_of(row), main, row, years[row])
  } by {
    stored_pairs_are_moved(each.lane(row), shift_of(row), pairs, main, row, years[row])
  }

  years
}

inline fn Writer.refuse_other_years(self, years: Lanes, edit each: Block) {
  claim every row in 0..block_rows {
    each.verdict[row] == @verdict_after((old each).verdict[row], years[row])
  }

  for row in 0..block_rows {
    is_other = (years[row] < @first_year) | (years[row] > @last_year)
    each.refuse_last_if(row, is_other, :year_does_not_fit)
  }
}
