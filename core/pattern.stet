// Reads a layout's description, such as "DD/MM/YY hh:mm".

// From `year` to `fraction`, each field refines the one before it.
pub type Field =
  | year
  | month
  | day
  | hour
  | minute
  | second
  | fraction
  | offset_sign
  | offset_hour
  | offset_minute

// The columns of a timestamp that hold one field.
pub data Span { field: Field, start: Size, size: Size }

pub data Pattern {
  // A byte for each column. Outside the spans, it's the byte that every timestamp has there.
  picture: List<u8> = [],
  spans: List<Span> = [],
  says_universal: Bool = false,
}

// A position counts bytes of the pattern, from 0.
pub type PatternError = unknown_symbol(Size) | repeated_field(Field) | missing_field(Field)

PatternError is Shown {
  fn text(self) -> Text {
    match self {
      :unknown_symbol(at) => "the pattern has an unknown symbol at byte {at}"
      :repeated_field(field) => "the pattern has more than one {field.name}"
      :missing_field(field) => "the pattern has no {field.name}"
    }
  }
}

pub const universal_marks: [Str; 3] = ["Z", "UTC", "GMT"]

pub fn Pattern.parse(text: Str) -> Pattern fails PatternError {
  claim terminates

  var pattern = Pattern {}, at: Size = 0
  while at < text.size {
    decreases text.size - at

    size = pattern.add_symbol(text.bytes[at..]) else fail :unknown_symbol(at)
    at += size
  }

  pattern.check_fields()
  pattern
}

pub fn Pattern.width(self) -> Size { @picture.size }

// Returns how many columns the field has, which is 0 if it's absent.
pub fn Pattern.size_of(self, field: Field) -> Size {
  @spans.first_where(span => span.field == field)?.size else 0
}

pub fn Pattern.has(self, field: Field) -> Bool { @size_of(field) > 0 }

// Returns the pattern of those timestamps that state this offset, which then counts as punctuation.
pub fn Pattern.at_offset(self, minutes: Int) -> Pattern {
  var fixed = Pattern { ..self, spans: [] }
  for span in @spans {
    edit columns = fixed.picture[span.start..][..span.size]
    match span.field {
      :offset_sign => columns.fill(if minutes < 0 { '-' } else { '+' })
      :offset_hour => columns.copy_from((minutes.abs() / 60).zero_pad(2))
      :offset_minute => columns.copy_from((minutes.abs() % 60).zero_pad(2))
      else => fixed.spans.push(span)
    }
  }

  fixed
}

// Adds the symbol that `rest` begins with, and returns how much of `rest` it took.
fn Pattern.add_symbol(edit self, rest: [u8]) -> Size? {
  require not rest.is_empty()
  claim if result is some(size) { 1 <= size <= rest.size }

  if rest.starts_with("+zz") { return @add_offset(rest) }
  if universal_marks.first_where(mark => rest.starts_with(mark)) is some(mark) {
    @says_universal = true
    @picture.extend(mark)
    return mark.size
  }

  first = rest[0]
  if first == '\\' {
    @picture.push(try rest.get(1))
    return 2
  }

  // Other letters and digits aren't taken as they stand. "HH" is more likely a mistake than a text,
  // and "+02:00" would be an offset that's never applied.
  if first == 'T' or not (first.is_letter() or first.is_digit()) {
    @picture.push(first)
    return 1
  }

  size = rest.find_where(byte => byte != first) else rest.size
  @add_field(try field_of(first, size), size)
  size
}

table field_of(letter: u8, size: Int) -> Field? {
  'Y' | 2 or 4 => :year
  'M' | 2      => :month
  'D' | 2      => :day
  'h' | 2      => :hour
  'm' | 2      => :minute
  's' | 2      => :second
  'f' | 1..=9  => :fraction
  _   | _      => none
}

fn Pattern.add_offset(edit self, rest: [u8]) -> Size {
  @add_field(:offset_sign, 1)
  @add_field(:offset_hour, 2)
  if rest.starts_with("+zzzz") {
    @add_field(:offset_minute, 2)
    5
  } else if rest.starts_with("+zz:zz") {
    @picture.push(':')
    @add_field(:offset_minute, 2)
    6
  } else {
    3
  }
}

fn Pattern.add_field(edit self, field: Field, size: Size) {
  @spans.push(Span { field, start: @picture.size, size })
  @picture.grow_by(size, if field is :offset_sign { '+' } else { '0' })
}

// The fields have to run without a gap from the year, or from the hour if there's no date.
// Otherwise a timestamp names no one instant, and 29 February can't be checked.
fn Pattern.check_fields(self) fails PatternError {
  for field in Field.all {
    if @spans.count(span => span.field == field) > 1 { fail :repeated_field(field) }
  }

  has_date = @has(:year) or @has(:month) or @has(:day)
  first = if has_date { Field.year } else { Field.hour }
  for at in Int(first)..Int(Field.fraction) {
    if @has(Field.all[at + 1]) and not @has(Field.all[at]) { fail :missing_field(Field.all[at]) }
  }

  if not @has(first) { fail :missing_field(:year) }
}
