// Compiles a pattern into byte shuffles, which move digits from a timestamp's columns to their
// standard slots. A timestamp is handled in pieces of 16 bytes, so it can have any width.

part proofs/shuffles

import ./pattern { Pattern }
import ./slots { Column, column_of, columns_of }

pub const block_rows = 32
pub const vector_size = 16

pub type RowCount = Int where 0 <= it <= block_rows
pub type Row = Int where 0 <= it < block_rows

// A number for each row of a block.
pub type Lanes = [u16; block_rows]

// Sixteen bytes from each of four rows.
type Quad = [u8; 4 * vector_size]

// Eight quads. Quad `n` has rows `n`, `n + 8`, `n + 16` and `n + 24`, since turning that order into
// lanes moves no byte out of its quarter of a vector.
pub type Plane = [u8; block_rows * vector_size]

// Returns where a row's slots begin in a plane.
pub inline fn place_of(row: Row) -> Size { (row % 8 * 4 + row / 8) * vector_size }

// A block of timestamps in standard form. Each has 16 slots in each plane. Most layouts have no
// fraction or offset, and never touch the fine plane. Only those with words touch the last one.
pub data Digits {
  main: Plane = [0; block_rows * vector_size],
  fine: Plane = [0; block_rows * vector_size],
  words: Plane = [0; block_rows * vector_size],
}

pub spec fn slot_in(plane: Plane, row: Int, slot: Int) -> u8 {
  require 0 <= row < block_rows, 0 <= slot < vector_size

  plane[(row % 8 * 4 + row / 8) * vector_size + slot]
}

pub spec fn Digits.slot(self, row: Int, slot: Int) -> u8 {
  require 0 <= row < block_rows, 0 <= slot < 48

  if slot >= 32 { return slot_in(@words, row, slot - 32) }
  if slot < 16 { slot_in(@main, row, slot) } else { slot_in(@fine, row, slot - 16) }
}

pub spec fn is_blank(plane: Plane) -> Bool {
  every k in 0..block_rows * vector_size { plane[k] == 0 }
}

// Stores as many of a vector's items as `out` has room for.
pub inline fn put<T: Plain, n>(items: [T; n], edit out: [T]) {
  claim every k in 0..out.size {
    identical(out[k], if k < n { items[k] } else { (old out)[k] })
  }

  if out.size >= n {
    for k in 0..n { out[k] = items[k] }
  } else {
    // Slicing a copy lets `items` stay in registers.
    var spare = copy items
    out.copy_from(spare[..out.size])
  }
}

fn uses_fine_plane(pattern: Pattern) -> Bool {
  claim result == (pattern.size(:fraction) > 0 or pattern.size(:offset_sign) > 0)

  pattern.has(:fraction) or pattern.has(:offset_sign)
}

// In a shuffle, this asks for a zero, as it does in the processor's own instruction.
pub const blank: u8 = 0x80

// Returns byte `k` of a shuffle's result. Each 16 bytes are shuffled among themselves. Without the
// `& 15`, the code for AVX2 is several times slower.
pub inline fn shuffled<n>(source: [u8; n], shuffle: [u8; n], k: Size) -> u8 {
  require k < n, n == 32 or n == 64

  if shuffle[k] >= blank { 0 } else { source[(k & (n - 16)) + Int(shuffle[k] & 15)] }
}

// Each array has the same 16 items four times. Those past the end of a very narrow timestamp keep
// these defaults, which accept any byte and drop it.
data GatherPiece {
  lowest: Quad = [0; 64],
  range: Quad = [255; 64],
  to_main: Quad = [blank; 64],
  to_fine: Quad = [blank; 64],
  to_words: Quad = [blank; 64],
}

const half = vector_size / 2

pub type Gather {
  pub readonly pattern: ProofOnly<Pattern>,
  pieces: List<GatherPiece> where it.size > 0,
  pub readonly has_fine: Bool,
  has_words: Bool,

  // The digits of the fields that the layout lacks: 1970-01-01, at midnight.
  implied: Quad,

  // This stands in for a row of the wrong width. It's as long as what's loaded for each row, which
  // is more than a very narrow timestamp has, and no column allows its bytes.
  pub readonly misfit: List<u8> where it.size >= half,
}
  claim @pattern.is_valid()
  claim @misfit.size == max(@pattern.picture.size, half) and every byte in @misfit { byte == 0xff }
  claim @has_fine == (@pattern.size(:fraction) > 0 or @pattern.size(:offset_sign) > 0)
  claim @has_words == @pattern.is_worded()
  claim every k in 0..64 {
    @implied[k] == slots.implied_value(@pattern, k % vector_size)
  }
  claim @pieces.size == (@misfit.size + vector_size - 1) / vector_size
  claim every number, piece in @pieces { piece.is_for(@pattern, number, @misfit.size) }

pub fn Gather.new(pattern: Pattern) -> Gather {
  proved require pattern.is_valid()
  claim result.pattern == pattern

  columns = columns_of(pattern)
  reach = max(columns.size, half)
  known: ProofOnly<Pattern> = proof_only(pattern)
  pieces = List.filled_by(
    reach.ceil_div(vector_size),
    number => gather_piece(known, columns, number, reach),
  )

  var implied: Quad = [0; 64]
  if not pattern.has(:year) {
    imply(edit implied, :century, 19)
    imply(edit implied, :year, 70)
  }

  if not pattern.has(:month) { imply(edit implied, :month, 1) }
  if not pattern.has(:day) { imply(edit implied, :day, 1) }
  repeat_quarter(edit implied)
  Gather {
    pattern: known,
    pieces,
    has_fine: uses_fine_plane(pattern),
    has_words: pattern.has_words(),
    implied,
    misfit: List.filled(reach, 0xff),
  }
}

// Puts a number's two digits in a group's slots.
fn imply(edit implied: Quad, group: slots.Group, number: u8) {
  first = slots.slot_of(group)
  (implied[first], implied[first + 1]) = (number / 10, number % 10)
}

// The last piece overlaps the one before it, so that it stays inside the timestamp. A timestamp
// that has only one piece is loaded as its first 8 bytes and its last 8.
fn column_at(number: Size, lane: Size, reach: Size) -> Size {
  require lane < vector_size, reach >= half
  claim result == lane_column(number, lane, reach)

  if reach > vector_size { return min(number * vector_size, reach - vector_size) + lane }
  if lane < half { lane } else { reach - vector_size + lane }
}

fn gather_piece(
  pattern: ProofOnly<Pattern>,
  columns: [Column],
  number: Size,
  reach: Size,
) -> GatherPiece {
  require reach >= half
  proved require pattern.is_valid() and slots.are_columns_of(columns, pattern)
  claim result.is_for(pattern, number, reach)

  var piece = GatherPiece {}
  for lane in 0..vector_size {
    invariant every k in 0..vector_size {
      piece.checks(k, pattern, if k < lane { lane_column(number, k, reach) } else { columns.size })
    }

    invariant every slot in 0..48 {
      is_route(piece.route(0, slot), column_of(pattern, slot), number, reach, lane)
    }

    at = column_at(number, lane, reach)
    proof slots.column_has_its_slot(pattern, at)
    prove every slot in 0..48 {
      if column_of(pattern, slot) == at { at < columns.size and slots.slot_at(pattern, at) == slot }
    } by {
      slots.slot_has_its_column(pattern, slot)
    }

    column = columns.get(at) else continue
    piece.lowest[lane] = column.lowest_read()
    piece.range[lane] = column.content.range
    slot = column.slot else continue
    if slot < vector_size {
      piece.to_main[slot] = u8(lane)
    } else if slot < 2 * vector_size {
      piece.to_fine[slot - vector_size] = u8(lane)
    } else {
      piece.to_words[slot - 2 * vector_size] = u8(lane)
    }
  }

  repeat_quarter(edit piece.lowest)
  repeat_quarter(edit piece.range)
  repeat_quarter(edit piece.to_main)
  repeat_quarter(edit piece.to_fine)
  repeat_quarter(edit piece.to_words)
  piece
}

fn repeat_quarter(edit items: Quad) {
  claim every k in 0..64 { items[k] == (old items)[k % vector_size] }

  for quarter in 1..4 { items.copy_items(0, quarter * vector_size, vector_size) }
}

// Says that a row's slots have this text's digits, and that it's a mismatch unless each of its
// bytes is in range.
pub spec fn is_gathered(
  pattern: Pattern,
  text: [u8],
  digits: Digits,
  mismatch: u16,
  row: Int,
) -> Bool {
  opaque

  require 0 <= row < block_rows

  (mismatch == 0) == slots.is_all_in_range(pattern, text)
    and every slot in 0..slots.slot_count(pattern) {
      digits.slot(row, slot) == slots.slot_value(pattern, text, slot)
    }
}

// Gathers a block of cells. A row's item of `mismatches` is 0 only if it has the right width, and
// all its bytes are ones that their columns allow.
pub simd fn Gather.run_cells(self, cells: [Str], edit digits: Digits, edit mismatches: Lanes) {
  require cells.size >= block_rows
  proved require @has_fine or is_blank(digits.fine)
  claim @has_fine or is_blank(digits.fine)
  claim every row in 0..block_rows {
    text = if cells[row].size == @misfit.size { cells[row].bytes } else { @misfit[..] }
    is_gathered(@pattern, text, digits, mismatches[row], row)
  }

  misfit = @misfit[..]

  // Later blocks arrive from memory while this one is decoded: first their cells, and then the text
  // that those point to.
  ahead = cells[min(2 * block_rows, cells.size - block_rows)..][..block_rows]
  @run(edit digits, edit mismatches, row => {
    if row % 4 == 0 { cells.prefetch(row + 6 * block_rows) }
    ahead[row].bytes.prefetch(0)
    if cells[row].size == misfit.size { cells[row].bytes } else { misfit }
  })
}

// The same, for timestamps that begin `stride` bytes apart.
pub simd fn Gather.run_records(
  self,
  text: [u8],
  stride: Size,
  edit digits: Digits,
  edit mismatches: Lanes,
) {
  require (block_rows - 1) * stride + @misfit.size <= text.size
  proved require @has_fine or is_blank(digits.fine)
  claim @has_fine or is_blank(digits.fine)
  claim every row in 0..block_rows {
    is_gathered(@pattern, text[row * stride..][..@misfit.size], digits, mismatches[row], row)
  }

  reach = @misfit.size

  // At the end of the text, what comes next is another core's.
  ahead = if 2 * block_rows * stride < text.size { 2 * block_rows * stride } else { 0 }
  @run(edit digits, edit mismatches, row => {
    source = text[row * stride..][..reach]
    source.prefetch(ahead)
    source
  })
}

// A row is loaded as two halves of one piece, as two pieces, or as any number of them.
type Loads = halves | ends | any

inline fn Gather.run(self, edit digits: Digits, edit mismatches: Lanes, text_of: fn(Row) -> [u8]) {
  proved require every row in 0..block_rows { text_of(row).size == @misfit.size }
  proved require @has_fine or is_blank(digits.fine)
  claim @has_fine or is_blank(digits.fine)
  claim every row in 0..block_rows {
    is_gathered(@pattern, text_of(row), digits, mismatches[row], row)
  }

  // Each arm gets its own copy of the loop.
  match (@misfit.size, @has_fine, @has_words) {
    (0..=16, _, true) => @run_with(:halves, true, true, edit digits, edit mismatches, text_of)
    (_, _, true) => @run_with(:any, true, true, edit digits, edit mismatches, text_of)
    (0..=16, false, _) => @run_with(:halves, false, false, edit digits, edit mismatches, text_of)
    (0..=16, true, _) => @run_with(:halves, true, false, edit digits, edit mismatches, text_of)
    (17..=32, false, _) => @run_with(:ends, false, false, edit digits, edit mismatches, text_of)
    else => @run_with(:any, true, false, edit digits, edit mismatches, text_of)
  }
}

inline fn Gather.run_with(
  self,
  loads: Loads,
  has_fine: Bool,
  has_words: Bool,
  edit digits: Digits,
  edit mismatches: Lanes,
  text_of: fn(Row) -> [u8],
) {
  proved require @can_load(loads) and (has_fine or not @has_fine) and has_words == @has_words
  proved require every row in 0..block_rows { text_of(row).size == @misfit.size }
  proved require @has_fine or is_blank(digits.fine)
  claim @has_fine or is_blank(digits.fine)
  claim every row in 0..block_rows {
    is_gathered(@pattern, text_of(row), digits, mismatches[row], row)
  }

  (first, last) = (@pieces[0], @pieces[@pieces.size - 1])
  var excesses = [[u16(0); block_rows]; 8]
  for n in 0..8 {
    invariant @has_fine or is_blank(digits.fine)

    rows = [text_of(n), text_of(n + 8), text_of(n + 16), text_of(n + 24)]
    found = @find(loads, first, last, rows)
    spec (earlier_digits, earlier_excesses) = (digits, excesses)
    found.store(n, has_fine, has_words, edit digits, edit excesses)
    prove every row in 0..block_rows {
      if row % 8 < n { is_stored(@pattern, text_of(row), digits, excesses, row) }
    } by {
      other_row_is_kept(
        @pattern,
        text_of(row),
        earlier_digits,
        earlier_excesses,
        digits,
        excesses,
        n,
        row,
      )
    }

    prove every row in 0..block_rows {
      if row % 8 == n { is_stored(@pattern, text_of(row), digits, excesses, row) }
    } by {
      @found_row_is_stored(found, rows[row / 8], digits, excesses, has_fine, row)
    }

    proof @fine_plane_stays_blank(found, rows)
  }

  all = all_merged(excesses)
  for row in 0..block_rows { mismatches[row] = all[row] }
  prove every row in 0..block_rows {
    is_gathered(@pattern, text_of(row), digits, mismatches[row], row)
  } by {
    stored_row_is_gathered(@pattern, text_of(row), digits, excesses, mismatches[row], row)
  }
}

// Gathers four rows. `first` and `last` are the pieces at the two ends.
inline fn Gather.find(
  self,
  loads: Loads,
  first: GatherPiece,
  last: GatherPiece,
  rows: [[u8]; 4],
) -> Found {
  proved require @can_load(loads) and first == @pieces[0] and last == @pieces[@pieces.size - 1]
  proved require every quarter in 0..4 { rows[quarter].size == @misfit.size }
  claim every quarter in 0..4 { result.has_all(@pattern, rows[quarter], quarter) }

  reach = @misfit.size
  var found = Found { main: @implied }
  proof @nothing_is_found(found, rows)
  spec var before = found
  if loads is :halves {
    bytes = load_halves(rows, reach)
    found.add(first, bytes)
    proof @piece_is_found(
      0,
      rows,
      bytes,
      before,
      found,
      Gap { low: 0, high: reach },
      Gap { low: reach, high: reach },
    )
    proof @no_gap_is_left(found, rows, Gap { low: reach, high: reach })
    return found
  }

  front = load_quad(rows, 0)
  found.add(first, front)
  proof @piece_is_found(
    0,
    rows,
    front,
    before,
    found,
    Gap { low: 0, high: reach },
    Gap { low: 16, high: reach },
  )

  spec before = found
  spec var gap = Gap { low: 16, high: reach - 16 }
  back = load_quad(rows, reach - vector_size)
  found.add(last, back)
  proof @piece_is_found(
    @pieces.size - 1,
    rows,
    back,
    before,
    found,
    Gap { low: 16, high: reach },
    gap,
  )
  if loads is :any {
    for number in 1..@pieces.size - 1 {
      spec before = found
      middle = load_quad(rows, number * vector_size)
      found.add(@pieces[number], middle)
      proof @piece_is_found(number, rows, middle, before, found, gap, Gap {
        ..gap,
        low: gap.low + 16,
      })

      spec gap.low += 16
    }
  }

  proof @no_gap_is_left(found, rows, gap)
  found
}

inline fn load_halves(rows: [[u8]; 4], reach: Size) -> Quad {
  claim every quarter in 0..4 {
    every lane in 0..16 {
      rows[quarter].get(if lane < half { lane } else { reach - 16 + lane })
        == result[quarter * 16 + lane]
    }
  }

  var bytes: Quad = [0; 64]
  for quarter in 0..4 {
    for k in 0..half { bytes[quarter * vector_size + k] = rows[quarter][k] }
    for k in 0..half {
      bytes[quarter * vector_size + half + k] = rows[quarter][reach - half + k]
    }
  }

  bytes
}

inline fn load_quad(rows: [[u8]; 4], start: Size) -> Quad {
  proved require every quarter in 0..4 { start + vector_size <= rows[quarter].size }
  claim every quarter in 0..4 {
    every lane in 0..16 {
      rows[quarter].get(start + lane) == result[quarter * 16 + lane]
    }
  }

  var bytes: Quad = [0; 64]
  for quarter in 0..4 {
    piece = rows[quarter][start..][..vector_size]
    for k in 0..vector_size { bytes[quarter * vector_size + k] = piece[k] }
  }

  bytes
}

// What's been gathered of four rows. `excess` is 0 where every byte has been in its range.
data Found { main: Quad, fine: Quad = [0; 64], words: Quad = [0; 64], excess: Quad = [0; 64] }

inline fn Found.add(edit self, piece: GatherPiece, bytes: Quad) {
  claim is_added(old self, self, piece, bytes)

  var values: Quad = [0; 64]
  for k in 0..64 { values[k] = bytes[k] -% piece.lowest[k] }
  for k in 0..64 { @excess[k] |= values[k].saturating_sub(piece.range[k]) }
  for k in 0..64 { @main[k] |= shuffled(values, piece.to_main, k) }
  for k in 0..64 { @fine[k] |= shuffled(values, piece.to_fine, k) }
  for k in 0..64 { @words[k] |= shuffled(values, piece.to_words, k) }
}

inline fn Found.store(
  self,
  n: Size,
  has_fine: Bool,
  has_words: Bool,
  edit digits: Digits,
  edit excesses: [Lanes; 8],
) {
  require n < 8
  claim every k in 0..512 {
    digits.main[k] == if k / 64 == n { @main[k % 64] } else { (old digits).main[k] }
  }

  claim every k in 0..512 {
    digits.fine[k] == if has_fine and k / 64 == n { @fine[k % 64] } else { (old digits).fine[k] }
  }

  claim every k in 0..512 {
    digits.words[k]
      == if has_words and k / 64 == n { @words[k % 64] } else { (old digits).words[k] }
  }

  claim every other in 0..8 { other == n or excesses[other] == (old excesses)[other] }
  claim every k in 0..32 {
    excesses[n][k] == Int(@excess[2 * k]) + 256 * @excess[2 * k + 1]
  }

  for k in 0..32 { excesses[n][k] = @excess.load_le16(2 * k) }
  for k in 0..64 { digits.main[n * 64 + k] = @main[k] }
  if has_fine {
    for k in 0..64 { digits.fine[n * 64 + k] = @fine[k] }
  }

  if has_words {
    for k in 0..64 { digits.words[n * 64 + k] = @words[k] }
  }
}

// Returns a lane for each row, which is 0 only if all 8 of that row's are.
inline fn all_merged(excesses: [Lanes; 8]) -> Lanes {
  claim every row in 0..block_rows {
    (result[row] == 0) == has_no_excess(excesses[row % 8], row / 8)
  }

  merged(
    merged(merged(excesses[0], excesses[1], 1), merged(excesses[2], excesses[3], 1), 2),
    merged(merged(excesses[4], excesses[5], 1), merged(excesses[6], excesses[7], 1), 2),
    4,
  )
}

// Folds each quarter of `a` and of `b` in half, and interleaves the two in runs of `run` lanes.
inline fn merged(a: Lanes, b: Lanes, run: Size) -> Lanes {
  require run == 1 or run == 2 or run == 4
  claim every k in 0..32 { (result[k] == 0) == is_folded_to_zero(a, b, run, k) }

  both = [a, b]
  var low: Lanes = [0; 32], high: Lanes = [0; 32]
  for k in 0..32 {
    low[k] = both[k / run % 2][k / 8 * 8 + k % 8 / (2 * run) * run + k % run]
  }

  for k in 0..32 {
    high[k] = both[k / run % 2][k / 8 * 8 + k % 8 / (2 * run) * run + k % run + 4]
  }

  for k in 0..32 { low[k] |= high[k] }
  low
}
