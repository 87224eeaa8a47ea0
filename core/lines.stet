// Writes a block's digits as lines of one width, each a timestamp and then an ending.

part proofs/lines

import ./laws
import ./meaning { Format, Stamp }
import ./refusals { Refusal }
import ./scatter { Scatter }
import ./shuffles { Digits, RowCount, block_rows }
import ./slots { Column }
import ./spellings
import ./words

// Each row's timestamp, or none if it's refused.
pub type Stamps = List<Stamp?>

pub type Line {
  pub readonly format: ProofOnly<Format>,
  pub readonly ending: ProofOnly<List<u8>>,

  // If this is false, the format's own offset is part of the punctuation.
  pub readonly keeps_offsets: ProofOnly<Bool>,

  scatter: Scatter,
  has_words: Bool,

  // The size of the timestamp, and that of the whole line.
  pub readonly width: Size,
  pub readonly stride: Size,
} where 0 < width <= stride and stride == scatter.width
  claim @format.is_valid() and @width == @format.width() and @stride == @width + @ending.size
  claim @has_words == @format.pattern.is_worded()
  claim are_for(@scatter.columns[..@width], @format, @keeps_offsets)
  claim every at in @width..@stride {
    @scatter.columns[at] == Column { lowest: @ending[at - @width] }
  }

// `stamp` writes the timestamp alone.
pub fn Line.new(
  stamp: Scatter,
  has_words: Bool,
  ending: Str,
  format: ProofOnly<Format>,
  keeps_offsets: ProofOnly<Bool>,
) -> Line {
  require stamp.width > 0
  proved require format.is_valid() and are_for(stamp.columns, format, keeps_offsets)
  proved require has_words == format.pattern.is_worded()
  claim result.format == format
    and result.ending == ending.bytes
    and result.keeps_offsets == keeps_offsets

  scatter = stamp.followed_by(ending)
  stride = scatter.width
  Line {
    format,
    ending: proof_only(ending.bytes),
    keeps_offsets,
    scatter,
    has_words,
    width: stamp.width,
    stride,
  }
}

pub fn Line.is_ascii(self) -> Bool { @scatter.is_ascii }

// Says that these columns write the format's timestamps.
pub spec fn are_for(columns: [Column], format: Format, keeps_offsets: Bool) -> Bool {
  columns.size == format.width()
    and every at in 0..columns.size { is_for(columns[at], format, keeps_offsets, at) }
}

// A byte of the lines for these timestamps. A row that's refused has spaces before its ending.
pub spec fn Line.byte(self, stamps: Stamps, at: Int) -> u8 {
  opaque

  if at < 0 { return 0 }
  @byte_of(stamps.get(at / @stride) else none, at % @stride)
}

spec fn Line.byte_of(self, stamp: Stamp?, column: Int) -> u8 {
  if column >= @width { return @ending.get(column - @width) else 0 }
  if stamp is some(shown) { @format.byte(shown, column) } else { ' ' }
}

// Says that a row's timestamp is real, if it has one, and that its slots have all that a line shows
// of it apart from the words.
pub spec fn Line.is_ready(self, stamp: Stamp?, digits: Digits, row: Int) -> Bool {
  opaque

  require 0 <= row < block_rows

  shown = stamp else return true
  pattern = @format.pattern
  laws.is_real(shown)
    and spellings.has_main(digits.main, row, shown)
    and (pattern.size(:fraction) == 0 or spellings.has_fraction(digits.fine, row, shown.nanosecond))
    and (pattern.size(:offset_sign) == 0
      or if @keeps_offsets {
        every slot in 24..32 {
          not slots.is_for_offset(slot)
            or digits.slot(row, slot) == slots.zone_digit(shown.zone, slot)
        }
      } else {
        shown.zone == meaning.zone_at(@format.offset)
      })
}

// Says that the first rows have the low seven bits of their lines, apart from those timestamps that
// are still to be blanked.
pub spec fn Line.has_rows(self, stamps: Stamps, rows: Int, out: [Ascii]) -> Bool {
  opaque

  0 <= rows * @stride <= out.size and every at in 0..rows * @stride {
    @is_blanked(stamps, at) or out[at] == @byte(stamps, at) & 0x7f
  }
}

// Writes a block's rows, which are the `count` from `first` on.
pub inline fn Line.put(
  self,
  edit digits: Digits,
  first: Size,
  count: RowCount,
  edit out: [Ascii],
  stamps: ProofOnly<Stamps>,
) {
  proved require count > 0 and first + count <= stamps.size and out.size == stamps.size * @stride
  proved require first == 0 or @has_rows(stamps, first, out)
  proved require every row in 0..count { @is_ready(stamps[first + row], digits, row) }
  claim @has_rows(stamps, first + count, out) and digits.fine == (old digits).fine

  if @has_words { words.spell(digits.main, edit digits.words) }
  @scatter.run(digits, count, edit out[first * @stride..])
  proof @block_is_put(stamps, digits, first, count, old out, out)
}

// Puts spaces in place of the refused rows' timestamps, once all the rows are written.
pub fn Line.blank(self, refused: [Refusal], edit out: [Ascii], stamps: ProofOnly<Stamps>) {
  proved require out.size == stamps.size * @stride and are_refusals_of(refused, stamps)
  proved require stamps.size == 0 or @has_rows(stamps, stamps.size, out)
  claim every at in 0..out.size { out[at] == @byte(stamps, at) & 0x7f }

  @fill_with_spaces(refused, edit out, ' ', stamps)
}

// Completes the lines that `put` and `blank` wrote, in the same memory.
pub fn Line.with_high_bits(
  self,
  take low: List<Ascii>,
  refused: [Refusal],
  stamps: ProofOnly<Stamps>,
) -> List<u8> {
  proved require low.size == stamps.size * @stride and are_refusals_of(refused, stamps)
  proved require every at in 0..low.size { low[at] == @byte(stamps, at) & 0x7f }
  claim result.size == low.size and every at in 0..result.size { result[at] == @byte(stamps, at) }

  var bytes = @scatter.with_high_bits(low)
  prove every at in 0..bytes.size { @is_blanked(stamps, at) or bytes[at] == @byte(stamps, at) } by {
    @high_bit_is_the_columns(stamps, at)
  }

  @fill_with_spaces(refused, edit bytes, ' ', stamps)

  bytes
}

inline fn Line.fill_with_spaces<T: Plain + Equal>(
  self,
  refused: [Refusal],
  edit out: [T],
  space: T,
  stamps: ProofOnly<Stamps>,
) {
  proved require out.size == stamps.size * @stride and are_refusals_of(refused, stamps)
  claim every at in 0..out.size {
    out[at] == if @is_blanked(stamps, at) { space } else { (old out)[at] }
  }

  for done, refusal in refused {
    invariant every at in 0..out.size {
      out[at]
        == if at % @stride < @width and refused[..done].any(each => each.row == at / @stride) {
          space
        } else {
          (old out)[at]
        }
    }

    start = refusal.row * @stride
    out[start..][..@width].fill(space)
  }
}

pub spec fn are_refusals_of(refused: [Refusal], stamps: Stamps) -> Bool {
  (every each in refused { each.row < stamps.size }) and every row in 0..stamps.size {
    (stamps[row] is none) == refused.any(each => each.row == row)
  }
}
