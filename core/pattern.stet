// Reads a layout's description, such as "DD/MM/YY hh:mm".

part proofs/pattern

// From `year` to `fraction`, each field refines the one before it.
pub type Field =
  | year
  | month
  | day
  | hour
  | minute
  | second
  | fraction
  | offset_sign
  | offset_hour
  | offset_minute
  | weekday
  | am_pm

// The columns of a timestamp that hold one field.
pub data Span { field: Field, start: Size, size: FieldSize } where size <= largest_size(field)

pub table largest_size(field: Field) -> FieldSize {
  :year              => 4
  :month or :weekday => 3
  :fraction          => 9
  :offset_sign       => 1
  else               => 2
}

pub type FieldSize = Int where 0 <= it <= 9

pub data Pattern {
  // A byte for each column. Outside the spans, it's the byte that every timestamp has there. A word
  // has 'A' where it's written with a capital, and otherwise 'a'.
  picture: List<u8> = [],
  spans: List<Span> = [],
  says_universal: Bool = false,
}

// A position counts bytes of the pattern, from 0.
pub type PatternError = unknown_symbol(Size) | repeated_field(Field) | missing_field(Field)

PatternError is Shown {
  fn text(self) -> Text {
    match self {
      :unknown_symbol(at) => "the pattern has an unknown symbol at byte {at}"
      :repeated_field(field) => "the pattern has more than one {field.name}"
      :missing_field(field) => "the pattern has no {field.name}"
    }
  }
}

pub const universal_marks: [Str; 3] = ["Z", "UTC", "GMT"]

pub fn Pattern.parse(text: Str) -> Pattern fails PatternError {
  claim terminates
  claim if succeeds { result.is_valid() }

  var pattern = Pattern {}, at: Size = 0
  while at < text.size {
    decreases text.size - at

    spec before = pattern.picture
    size = pattern.add_symbol(text.bytes[at..]) else fail :unknown_symbol(at)
    proof symbol_keeps_utf8(before, pattern.picture, text.bytes[at..], size)
    at += size
  }

  pattern.check_fields()
  proof checked_pattern_is_valid(pattern)
  pattern
}

pub fn Pattern.width(self) -> Size { @picture.size }

// Returns how many columns the field has, which is 0 if it's absent.
pub fn Pattern.size_of(self, field: Field) -> Size {
  claim result == @size(field)

  @spans.first_where(span => span.field == field)?.size else 0
}

pub fn Pattern.has(self, field: Field) -> Bool {
  claim result == (@size(field) > 0)

  @size_of(field) > 0
}

pub fn Pattern.has_month_name(self) -> Bool {
  claim result == @is_word(:month)

  @size_of(:month) == 3
}

pub fn Pattern.has_words(self) -> Bool {
  claim result == @is_worded()

  @has_month_name() or @has(:weekday) or @has(:am_pm)
}

// Says whether the timestamps give their own offset, in a field or by a mark of universal time.
pub fn Pattern.states_offset(self) -> Bool { @has(:offset_sign) or @says_universal }

// Returns the span that has this column, or none for punctuation.
pub fn Pattern.span_at(self, column: Size) -> Span? {
  proved require @is_valid()
  claim result?.field == @field_at(column)
  claim if result is some(span) {
    span.start <= column < span.start + span.size
      and is_size_of(span.field, span.size)
      and span.start == @start(span.field)
      and span.size == @size(span.field)
  }

  @spans.first_where(span => span.start <= column < span.start + span.size)
}

// The claims describe a pattern by each field's size and first column.
pub spec fn Pattern.size(self, field: Field) -> Int {
  opaque

  claim 0 <= result <= 9

  @spans.first_where(span => span.field == field)?.size else 0
}

pub spec fn Pattern.start(self, field: Field) -> Int {
  opaque

  claim result >= 0

  @spans.first_where(span => span.field == field)?.start else 0
}

// Says whether the pattern has this field in letters.
pub spec fn Pattern.is_word(self, field: Field) -> Bool { is_in_letters(field, @size(field)) }

pub spec fn is_in_letters(field: Field, size: Int) -> Bool {
  if field is :month { size == 3 } else { (field is :weekday | :am_pm) and size > 0 }
}

pub spec fn Pattern.is_worded(self) -> Bool {
  @is_word(:month) or @is_word(:weekday) or @is_word(:am_pm)
}

pub spec fn Pattern.covers(self, field: Field, column: Int) -> Bool {
  @start(field) <= column < @start(field) + @size(field)
}

// The field that a column belongs to. It's none for punctuation.
pub spec fn Pattern.field_at(self, column: Int) -> Field? {
  opaque

  @spans.first_where(span => span.start <= column < span.start + span.size)?.field
}

// What `parse` guarantees.
pub spec fn Pattern.is_valid(self) -> Bool {
  opaque

  is_utf8(@picture)
    and @is_laid_out()
    and @has_no_repeats()
    and @has_usual_sizes()
    and @has_no_gaps()
}

pub spec fn Pattern.has_usual_sizes(self) -> Bool {
  (@size(:year) is 0 | 2 | 4)
    and (@size(:month) is 0 | 2 | 3)
    and (@size(:day) is 0 | 2)
    and (@size(:hour) is 0 | 2)
    and (@size(:minute) is 0 | 2)
    and (@size(:second) is 0 | 2)
    and @size(:offset_sign) <= 1
    and @size(:offset_hour) == 2 * @size(:offset_sign)
    and (@size(:offset_minute) == 0 or @size(:offset_minute) == @size(:offset_hour))
    and (@size(:weekday) is 0 | 3)
    and (@size(:am_pm) is 0 | 2)
}

pub spec fn Pattern.has_no_gaps(self) -> Bool {
  (@size(:year) > 0 or @size(:hour) > 0)
    and (@size(:month) == 0 or @size(:year) > 0)
    and (@size(:day) == 0 or @size(:month) > 0)
    and (@size(:hour) == 0 or @size(:day) > 0 or @size(:year) == 0)
    and (@size(:minute) == 0 or @size(:hour) > 0)
    and (@size(:second) == 0 or @size(:minute) > 0)
    and (@size(:fraction) == 0 or @size(:second) > 0)
    and (@size(:weekday) == 0 or @size(:day) > 0)
    and (@size(:am_pm) == 0 or @size(:hour) > 0)
}

type SymbolSize = Size where it > 0

// Adds the symbol that `rest` begins with, and returns how much of `rest` it took.
fn Pattern.add_symbol(edit self, rest: [u8]) -> SymbolSize? {
  require not rest.is_empty()
  proved require @is_laid_out()
  claim if result is some(size) {
    1 <= size <= rest.size and is_pictured(old @picture, @picture, rest[..size])
  }

  claim @is_laid_out()

  if rest.starts_with("+zz") { return @add_offset(rest) }
  if universal_marks.first_where(mark => rest.starts_with(mark)) is some(mark) {
    @says_universal = true
    @picture.extend(mark)
    return mark.size
  }

  first = rest[0]
  if first == '\\' {
    @picture.push(try rest.get(1))
    return 2
  }

  // Other letters and digits aren't taken as they stand. "HH" is more likely a mistake than a text,
  // and "+02:00" would be an offset that's never applied.
  if first == 'T' or not (first.is_letter() or first.is_digit()) {
    @picture.push(first)
    return 1
  }

  size = rest.find_where(byte => byte != first) else rest.size

  // "MMMM" is one symbol, which isn't known.
  if size <= 3 and word_at(rest) is some(word) {
    @add_word(word)
    return word.symbol.size
  }

  @add_field(try field_of(first, size), size)
  size
}

table Word        | symbol: Str | field: Field | picture: Str {
  month           | "Mmm"       | :month       | "Aaa"
  capital_month   | "MMM"       | :month       | "AAA"
  weekday         | "Www"       | :weekday     | "Aaa"
  capital_weekday | "WWW"       | :weekday     | "AAA"
  am_pm           | "am"        | :am_pm       | "aa"
  capital_am_pm   | "AM"        | :am_pm       | "AA"
}

fn word_at(rest: [u8]) -> Word? { Word.all.first_where(word => rest.starts_with(word.symbol)) }

table field_of(letter: u8, size: Int) -> Field? {
  'Y' | 2 or 4 => :year
  'M' | 2      => :month
  'D' | 2      => :day
  'h' | 2      => :hour
  'm' | 2      => :minute
  's' | 2      => :second
  'f' | 1..=9  => :fraction
  _   | _      => none
}

fn Pattern.add_offset(edit self, rest: [u8]) -> Size {
  proved require @is_laid_out()
  claim @is_laid_out() and adds_ascii(old @picture, @picture)
  claim result
    == if rest.starts_with("+zzzz") { 5 } else if rest.starts_with("+zz:zz") { 6 } else { 3 }

  @add_field(:offset_sign, 1)
  @add_field(:offset_hour, 2)
  if rest.starts_with("+zzzz") {
    @add_field(:offset_minute, 2)
    5
  } else if rest.starts_with("+zz:zz") {
    @picture.push(':')
    @add_field(:offset_minute, 2)
    6
  } else {
    3
  }
}

fn Pattern.add_field(edit self, field: Field, size: FieldSize) {
  proved require @spans_are_in_order() and is_size_of(field, size)
  proved require not is_in_letters(field, size)
  claim @spans_are_in_order() and adds_ascii(old @picture, @picture)
  claim @spans == old @spans + [Span { field, start: old @picture.size, size }]

  @spans.push(Span { field, start: @picture.size, size })
  @picture.grow_by(size, if field is :offset_sign { '+' } else { '0' })
}

fn Pattern.add_word(edit self, word: Word) {
  proved require @is_laid_out()
  claim @is_laid_out() and adds_ascii(old @picture, @picture)

  @spans.push(Span { field: word.field, start: @picture.size, size: word.picture.size })
  @picture.extend(word.picture)
}

// The fields have to run without a gap from the year, or from the hour if there's no date.
// Otherwise a timestamp names no one instant, and 29 February can't be checked.
fn Pattern.check_fields(self) fails PatternError {
  claim if succeeds {
    every field: Field { @spans.count(span => span.field == field) <= 1 }
  }

  claim if succeeds { @has_no_gaps() }

  for field in Field.all {
    if @spans.count(span => span.field == field) > 1 { fail :repeated_field(field) }
  }

  if @has(:weekday) and not @has(:day) { fail :missing_field(:day) }
  if @has(:am_pm) and not @has(:hour) { fail :missing_field(:hour) }

  has_date = @has(:year) or @has(:month) or @has(:day)
  first = if has_date { Field.year } else { Field.hour }
  for at in Int(first)..Int(Field.fraction) {
    if @has(Field.all[at + 1]) and not @has(Field.all[at]) { fail :missing_field(Field.all[at]) }
  }

  if not @has(first) { fail :missing_field(:year) }
}
