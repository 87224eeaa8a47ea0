part of lines

spec fn is_for(column: Column, format: Format, keeps_offsets: Bool, at: Int) -> Bool {
  slot = slots.slot_at(format.pattern, at)
  if keeps_offsets or not slots.is_for_offset(slot) {
    return slots.is_column(column, format.pattern, at)
  }

  column.slot is none
    and column.lowest
      == (if slot == 24 { '+' } else { '0' })
        + slots.zone_digit(meaning.zone_at(format.offset), slot)
}

// Says whether a byte is in the timestamp of a row that's refused.
spec fn Line.is_blanked(self, stamps: Stamps, at: Int) -> Bool {
  at >= 0 and at % @stride < @width and (stamps.get(at / @stride) else none) is none
}

// Says that a row is ready, and that its slots have its words too.
spec fn Line.is_spelled(self, stamp: Stamp?, digits: Digits, row: Int) -> Bool {
  opaque

  require 0 <= row < block_rows

  shown = stamp else return true
  @is_ready(stamp, digits, row) and (not @has_words or words.has_words(digits.words, row, shown))
}

proof fn Line.column_shows_its_byte(self, stamp: Stamp?, digits: Digits, row: Int, column: Int) {
  require 0 <= row < block_rows, 0 <= column < @stride, @is_spelled(stamp, digits, row)
  require column >= @width or stamp is not none
  claim scatter.byte_in(@scatter.columns[column], digits, row) == @byte_of(stamp, column)

  if column < @width and stamp is some(shown) {
    prove is_for(@scatter.columns[..@width][column], @format, @keeps_offsets, column)
    slots.byte_has_its_slot(@format, shown, column)
    slots.column_has_its_slot(@format.pattern, column)
    unfold @is_spelled(stamp, digits, row)
    unfold @is_ready(stamp, digits, row)
  }
}

proof fn Line.block_is_put(
  self,
  stamps: Stamps,
  digits: Digits,
  first: Int,
  count: Int,
  before: [Ascii],
  after: [Ascii],
) {
  spec start = first * @stride

  require first >= 0, 0 < count <= block_rows, first + count <= stamps.size
  require before.size == after.size, 0 <= start, start + count * @stride <= after.size
  require first == 0 or @has_rows(stamps, first, before), after[..start] == before[..start]
  require every row in 0..count { @is_spelled(stamps[first + row], digits, row) }
  require every at in 0..count * @stride {
    after[start..][at]
      == scatter.byte_in(@scatter.columns[at % @stride], digits, at / @stride) & 0x7f
  }

  claim @has_rows(stamps, first + count, after)

  prove every at in 0..(first + count) * @stride {
    @is_blanked(stamps, at) or after[at] == @byte(stamps, at) & 0x7f
  } by {
    if at >= start {
      (row, column) = ((at - start) / @stride, (at - start) % @stride)
      @column_shows_its_byte(stamps[first + row], digits, row, column)
    }
  }
}

// Only punctuation has a high bit.
proof fn Line.high_bit_is_the_columns(self, stamps: Stamps, at: Int) {
  require at >= 0

  spec (byte, lowest) = (@byte(stamps, at), @scatter.columns[at % @stride].lowest)

  claim if @is_blanked(stamps, at) {
    byte == ' '
  } else {
    byte == lowest or (byte < 0x80 and lowest < 0x80)
  }

  claim @is_blanked(stamps, at) or (byte & 0x7f) | (lowest & 0x80) == byte

  column = at % @stride
  if column < @width and (stamps.get(at / @stride) else none) is some(shown) {
    slots.byte_has_its_slot(@format, shown, column)
  }
}

pub proof fn Line.ascii_has_no_high_bit(self, stamps: Stamps, at: Int) {
  require at >= 0, @is_ascii()
  claim @byte(stamps, at) & 0x7f == @byte(stamps, at)
}

// The lines for some of the rows are a run of the lines for all of them.
pub proof fn Line.part_has_its_bytes(self, all: Stamps, part: Stamps, first: Int, at: Int) {
  require first >= 0, first + part.size <= all.size, 0 <= at < part.size * @stride
  require every row in 0..part.size { part[row] == all[first + row] }
  claim @byte(part, at) == @byte(all, first * @stride + at)
}

pub proof fn Line.row_has_its_text(self, stamps: Stamps, bytes: [u8], row: Int) {
  require 0 <= row < stamps.size, bytes.size == stamps.size * @stride
  require every at in 0..bytes.size { bytes[at] == @byte(stamps, at) }
  claim 0 <= row * @stride and row * @stride + @stride <= bytes.size
  claim bytes[row * @stride..][..@stride] == @format.text(stamps[row]) + @ending
}

pub proof fn verdicts_give_the_refusals(
  refused: [Refusal],
  verdicts: [refusals.Verdict],
  stamps: Stamps,
) {
  require verdicts.size == stamps.size, refusals.lists(refused, verdicts, verdicts.size)
  require every row in 0..stamps.size { (stamps[row] is none) == (verdicts[row] != 0) }
  claim are_refusals_of(refused, stamps)
}
