part of shuffles

// The column that a piece loads into a lane.
spec fn lane_column(number: Int, lane: Int, reach: Int) -> Int {
  if reach > vector_size { return min(number * vector_size, reach - vector_size) + lane }
  if lane < half { lane } else { reach - vector_size + lane }
}

// Says whether one of a piece's first `lanes` lanes has this column.
spec fn is_loaded(column: Int, number: Int, reach: Int, lanes: Int) -> Bool {
  if reach > vector_size {
    start = lane_column(number, 0, reach)
    start <= column < start + lanes
  } else {
    0 <= column < min(lanes, half) or reach - half <= column < reach - vector_size + lanes
  }
}

// Says that a shuffle's byte picks a lane that has this column, if any of the first `lanes` does.
spec fn is_route(route: u8, column: Int, number: Int, reach: Int, lanes: Int) -> Bool {
  if route >= blank {
    not is_loaded(column, number, reach, lanes)
  } else {
    route < vector_size and lane_column(number, route, reach) == column
  }
}

spec fn GatherPiece.route(self, quarter: Int, slot: Int) -> u8 {
  require 0 <= quarter < 4, 0 <= slot < 48

  if slot >= 32 { return @to_words[quarter * 16 + slot - 32] }
  if slot < 16 { @to_main[quarter * 16 + slot] } else { @to_fine[quarter * 16 + slot - 16] }
}

// Says that byte `k` is held to this column's range, or to none if that's past the end.
spec fn GatherPiece.checks(self, k: Int, pattern: Pattern, column: Int) -> Bool {
  require 0 <= k < 64

  @lowest[k] == slots.lowest_at(pattern, column)
    and @range[k]
      == if column < pattern.picture.size {
        slots.range_of(slots.slot_at(pattern, column))
      } else {
        255
      }
}

spec fn GatherPiece.is_for(self, pattern: Pattern, number: Int, reach: Int) -> Bool {
  opaque

  every quarter in 0..4 {
    (every lane in 0..16 {
      @checks(quarter * 16 + lane, pattern, lane_column(number, lane, reach))
    })
      and every slot in 0..48 {
        is_route(@route(quarter, slot), column_of(pattern, slot), number, reach, 16)
      }
  }
}

spec fn Gather.can_load(self, loads: Loads) -> Bool {
  match loads {
    :halves => @misfit.size <= 16
    :ends => 16 < @misfit.size <= 32
    :any => 16 < @misfit.size
  }
}

spec fn Found.slot(self, quarter: Int, slot: Int) -> u8 {
  require 0 <= quarter < 4, 0 <= slot < 48

  if slot >= 32 { return @words[quarter * 16 + slot - 32] }
  if slot < 16 { @main[quarter * 16 + slot] } else { @fine[quarter * 16 + slot - 16] }
}

spec fn Found.has_no_excess(self, quarter: Int) -> Bool {
  require 0 <= quarter < 4

  every k in quarter * 16..quarter * 16 + 16 { @excess[k] == 0 }
}

// What byte `k` of a shuffle takes from the values of a piece's bytes.
spec fn picked(piece: GatherPiece, bytes: Quad, route: u8, quarter: Int) -> u8 {
  require 0 <= quarter < 4

  at = quarter * 16 + Int(route) % 16
  if route >= blank { 0 } else { bytes[at] -% piece.lowest[at] }
}

spec fn is_added(before: Found, after: Found, piece: GatherPiece, bytes: Quad) -> Bool {
  (every k in 0..64 {
    (after.excess[k] == 0)
      == (before.excess[k] == 0 and bytes[k] -% piece.lowest[k] <= piece.range[k])
  })
    and (every k in 0..64 {
      after.main[k] == before.main[k] | picked(piece, bytes, piece.to_main[k], k / 16)
    })
    and (every k in 0..64 {
      after.words[k] == before.words[k] | picked(piece, bytes, piece.to_words[k], k / 16)
    })
    and every k in 0..64 {
      after.fine[k] == before.fine[k] | picked(piece, bytes, piece.to_fine[k], k / 16)
    }
}

// The columns that haven't been loaded yet.
spec data Gap { low: Int, high: Int }

spec fn Gap.has(self, column: Int) -> Bool { @low <= column < @high }

spec fn Found.has_all_but(self, pattern: Pattern, text: [u8], quarter: Int, gap: Gap) -> Bool {
  opaque

  require 0 <= quarter < 4

  (every slot in 0..48 {
    @slot(quarter, slot)
      == if gap.has(column_of(pattern, slot)) { 0 } else { slots.slot_value(pattern, text, slot) }
  })
    and @has_no_excess(quarter) == every column in 0..pattern.picture.size {
      gap.has(column) or slots.is_in_range(pattern, text, column)
    }
}

spec fn Found.has_all(self, pattern: Pattern, text: [u8], quarter: Int) -> Bool {
  opaque

  require 0 <= quarter < 4

  (every slot in 0..48 {
    @slot(quarter, slot) == slots.slot_value(pattern, text, slot)
  }) and @has_no_excess(quarter) == slots.is_all_in_range(pattern, text)
}

spec fn Gather.has_found(self, found: Found, rows: [[u8]; 4], gap: Gap) -> Bool {
  every quarter in 0..4 { found.has_all_but(@pattern, rows[quarter], quarter, gap) }
}

proof fn Gather.nothing_is_found(self, found: Found, rows: [[u8]; 4]) {
  require found == Found { main: @implied }

  spec gap = Gap { low: 0, high: @misfit.size }

  claim @has_found(found, rows, gap)

  prove every slot in 0..48 { column_of(@pattern, slot) < @misfit.size }
}

proof fn Gather.piece_is_found(
  self,
  number: Int,
  rows: [[u8]; 4],
  bytes: Quad,
  before: Found,
  after: Found,
  gap: Gap,
  left: Gap,
) {
  require 0 <= number < @pieces.size, @has_found(before, rows, gap)
  require is_added(before, after, @pieces[number], bytes)
  require every quarter in 0..4 {
    has_loaded(bytes, quarter, rows[quarter], number, @misfit.size)
  }

  require narrows(gap, left, number, @misfit.size)
  claim @has_found(after, rows, left)

  prove every quarter in 0..4 { after.has_all_but(@pattern, rows[quarter], quarter, left) } by {
    load = Load {
      pattern: @pattern,
      piece: @pieces[number],
      number,
      reach: @misfit.size,
      text: rows[quarter],
      bytes,
      quarter,
    }

    load.adds_its_columns(before, after, gap, left)
  }
}

spec fn has_loaded(bytes: Quad, quarter: Int, text: [u8], number: Int, reach: Int) -> Bool {
  require 0 <= quarter < 4

  every lane in 0..16 {
    text.get(lane_column(number, lane, reach)) == bytes[quarter * 16 + lane]
  }
}

// Says that `left` is what remains of `gap` after a piece is loaded.
spec fn narrows(gap: Gap, left: Gap, number: Int, reach: Int) -> Bool {
  start = lane_column(number, 0, reach)
  end = min(start + 16, reach)
  0 <= start
    and 0 <= gap.low
    and ((start <= gap.low <= end and left == Gap { ..gap, low: end })
      or (start <= gap.high <= end and left == Gap { ..gap, high: start }))
}

// One row's share of a piece.
spec data Load {
  pattern: Pattern,
  piece: GatherPiece,
  number: Int,
  reach: Int,
  text: List<u8>,
  bytes: Quad,
  quarter: Int,
}

spec fn Load.is_sound(self) -> Bool {
  0 <= @quarter < 4
    and @number >= 0
    and @reach == max(@pattern.picture.size, half)
    and @pattern.is_valid()
    and @piece.is_for(@pattern, @number, @reach)
    and has_loaded(@bytes, @quarter, @text, @number, @reach)
}

proof fn Load.lane_has_its_column(self, lane: Int) {
  require @is_sound(), 0 <= lane < 16

  spec column = lane_column(@number, lane, @reach)
  spec k = @quarter * 16 + lane

  claim @bytes[k] -% @piece.lowest[k] == slots.value_at(@pattern, @text, column)
  claim (@bytes[k] -% @piece.lowest[k] <= @piece.range[k])
    == slots.is_in_range(@pattern, @text, column)

  prove @piece.checks(k, @pattern, column)
}

proof fn Load.slot_gets_its_column(self, slot: Int) {
  require @is_sound(), 0 <= slot < 48

  spec column = column_of(@pattern, slot)
  spec route = @piece.route(@quarter, slot)

  claim picked(@piece, @bytes, route, @quarter)
    == if is_loaded(column, @number, @reach, 16) {
      slots.value_at(@pattern, @text, column)
    } else {
      0
    }
}

// A slot is only ever given one value besides 0, though pieces that overlap give it twice.
proof fn Load.slot_is_merged(self, before: Found, after: Found, slot: Int) {
  require 0 <= @quarter < 4, 0 <= slot < 48, is_added(before, after, @piece, @bytes)

  spec was = before.slot(@quarter, slot)
  spec added = picked(@piece, @bytes, @piece.route(@quarter, slot), @quarter)

  claim if added == 0 or added == was { after.slot(@quarter, slot) == was }
  claim if was == 0 { after.slot(@quarter, slot) == added }
}

proof fn Load.adds_its_columns(self, before: Found, after: Found, gap: Gap, left: Gap) {
  require @is_sound(), is_added(before, after, @piece, @bytes), narrows(gap, left, @number, @reach)
  require before.has_all_but(@pattern, @text, @quarter, gap)
  claim after.has_all_but(@pattern, @text, @quarter, left)

  prove every slot in 0..48 {
    after.slot(@quarter, slot)
      == if left.has(column_of(@pattern, slot)) {
        0
      } else {
        slots.slot_value(@pattern, @text, slot)
      }
  } by {
    @slot_gets_its_column(slot)
    @slot_is_merged(before, after, slot)
  }

  @adds_its_excess(before, after)
}

proof fn Load.adds_its_excess(self, before: Found, after: Found) {
  require @is_sound(), is_added(before, after, @piece, @bytes)

  spec is_all_in_range = every column in 0..@pattern.picture.size {
    not is_loaded(column, @number, @reach, 16) or slots.is_in_range(@pattern, @text, column)
  }

  claim after.has_no_excess(@quarter) == (before.has_no_excess(@quarter) and is_all_in_range)

  if after.has_no_excess(@quarter) {
    prove every column in 0..@pattern.picture.size {
      not is_loaded(column, @number, @reach, 16) or slots.is_in_range(@pattern, @text, column)
    } by {
      lane = if @reach > 16 {
        column - lane_column(@number, 0, @reach)
      } else if column < half {
        column
      } else {
        column + 16 - @reach
      }

      @lane_has_its_column(lane)
    }
  }

  if before.has_no_excess(@quarter) and is_all_in_range {
    prove every k in @quarter * 16..@quarter * 16 + 16 { after.excess[k] == 0 } by {
      @lane_has_its_column(k - @quarter * 16)
    }
  }
}

proof fn Gather.no_gap_is_left(self, found: Found, rows: [[u8]; 4], gap: Gap) {
  require @has_found(found, rows, gap), gap.low >= gap.high
  claim every quarter in 0..4 { found.has_all(@pattern, rows[quarter], quarter) }
}

spec fn has_no_excess(lanes: Lanes, quarter: Int) -> Bool {
  require 0 <= quarter < 4

  at = 8 * quarter
  lanes[at] == 0
    and lanes[at + 1] == 0
    and lanes[at + 2] == 0
    and lanes[at + 3] == 0
    and lanes[at + 4] == 0
    and lanes[at + 5] == 0
    and lanes[at + 6] == 0
    and lanes[at + 7] == 0
}

spec fn is_folded_to_zero(a: Lanes, b: Lanes, run: Int, k: Int) -> Bool {
  require run == 1 or run == 2 or run == 4, 0 <= k < 32

  (is_first, place) = match run {
    1 => (k % 2 == 0, k % 8 / 2)
    2 => (k % 4 < 2, k % 8 / 4 * 2 + k % 2)
    else => (k % 8 < 4, k % 4)
  }

  at = k / 8 * 8 + place
  if is_first { a[at] == 0 and a[at + 4] == 0 } else { b[at] == 0 and b[at + 4] == 0 }
}

spec fn is_stored(
  pattern: Pattern,
  text: [u8],
  digits: Digits,
  excesses: [Lanes; 8],
  row: Int,
) -> Bool {
  opaque

  require 0 <= row < block_rows

  has_no_excess(excesses[row % 8], row / 8) == slots.is_all_in_range(pattern, text)
    and every slot in 0..slots.slot_count(pattern) {
      digits.slot(row, slot) == slots.slot_value(pattern, text, slot)
    }
}

proof fn other_row_is_kept(
  pattern: Pattern,
  text: [u8],
  digits: Digits,
  excesses: [Lanes; 8],
  later_digits: Digits,
  later_excesses: [Lanes; 8],
  n: Int,
  row: Int,
) {
  require 0 <= row < block_rows, row % 8 != n, is_stored(pattern, text, digits, excesses, row)
  require later_excesses[row % 8] == excesses[row % 8]
  require every k in 0..512 {
    k / 64 == n
      or (later_digits.main[k] == digits.main[k]
        and later_digits.fine[k] == digits.fine[k]
        and later_digits.words[k] == digits.words[k])
  }

  claim is_stored(pattern, text, later_digits, later_excesses, row)
}

proof fn Gather.found_row_is_stored(
  self,
  found: Found,
  text: [u8],
  digits: Digits,
  excesses: [Lanes; 8],
  has_fine: Bool,
  row: Int,
) {
  require 0 <= row < block_rows, found.has_all(@pattern, text, row / 8)
  require has_fine or (not @has_fine and is_blank(digits.fine))
  require every k in 0..512 {
    if k / 64 == row % 8 { digits.main[k] == found.main[k % 64] }
  }

  require every k in 0..512 {
    if has_fine and k / 64 == row % 8 { digits.fine[k] == found.fine[k % 64] }
  }

  require every k in 0..512 {
    if @has_words and k / 64 == row % 8 { digits.words[k] == found.words[k % 64] }
  }

  require every k in 0..32 {
    excesses[row % 8][k] == Int(found.excess[2 * k]) + 256 * found.excess[2 * k + 1]
  }

  claim is_stored(@pattern, text, digits, excesses, row)
}

proof fn Gather.fine_plane_stays_blank(self, found: Found, rows: [[u8]; 4]) {
  require every quarter in 0..4 { found.has_all(@pattern, rows[quarter], quarter) }
  claim every k in 0..64 { @has_fine or found.fine[k] == 0 } by {
    unfold found.has_all(@pattern, rows[k / 16], k / 16)
  }
}

proof fn stored_row_is_gathered(
  pattern: Pattern,
  text: [u8],
  digits: Digits,
  excesses: [Lanes; 8],
  mismatch: u16,
  row: Int,
) {
  require 0 <= row < block_rows, is_stored(pattern, text, digits, excesses, row)
  require (mismatch == 0) == has_no_excess(excesses[row % 8], row / 8)
  claim is_gathered(pattern, text, digits, mismatch, row)
}
