// The types that a field can have, and how each turns a cell of text into bytes and back.
//
// Those bytes are the cell's *value*. Numbers are little-endian, and a date is its days since
// 1970-01-01. A type that ends in ? may be blank, and gives up one number to mean that. Text is
// padded with zeros only once it's in a record, so a wide field costs nothing until then.
part promises/field_types

import time

pub type ByteCount = Int where 1 <= it <= 1 << 32
pub type Alignment = Int where it == 1 or it == 2 or it == 4 or it == 8
type NumberSize = Alignment

pub type Scalar = unsigned(NumberSize) | signed(NumberSize) | bool | date
pub type FieldType = required(Scalar) | optional(Scalar) | text(ByteCount)

pub fn FieldType.parse(name: Str) -> FieldType? {
  if name.strip_prefix("text(")?.strip_suffix(")") is some(digits) {
    return :text(try ByteCount.of(try digits.parse_digits(10)))
  }

  if name.strip_suffix("?") is some(scalar) { return :optional(try parse_scalar(scalar)) }
  :required(try parse_scalar(name))
}

table parse_scalar(name: Str) -> Scalar? {
  "u8"   => :unsigned(1)
  "u16"  => :unsigned(2)
  "u32"  => :unsigned(4)
  "u64"  => :unsigned(8)
  "i8"   => :signed(1)
  "i16"  => :signed(2)
  "i32"  => :signed(4)
  "i64"  => :signed(8)
  "bool" => :bool
  "date" => :date
  else   => none
}

pub fn FieldType.name(self) -> Text {
  match self {
    :required(scalar) => scalar.name()
    :optional(scalar) => "{scalar.name()}?"
    :text(size) => "text({size})"
  }
}

pub fn FieldType.size(self) -> ByteCount {
  match self {
    :required(scalar) | :optional(scalar) => scalar.size()
    :text(size) => size
  }
}

pub fn FieldType.alignment(self) -> Alignment {
  match self {
    :required(scalar) | :optional(scalar) => scalar.size()
    :text(_) => 1
  }
}

pub fn FieldType.may_be_blank(self) -> Bool { self is not :required(_) }

// Whether a value is the right size for this type. Only text may be shorter than its field.
pub fn FieldType.fits(self, value: [u8]) -> Bool {
  if self is :text(size) { value.size <= size } else { value.size == @size() }
}

// Says which cells this type accepts, for an error message.
pub fn FieldType.expectation(self) -> Text {
  match self {
    :required(scalar) => scalar.expectation(is_optional: false)
    :optional(scalar) => "{scalar.expectation(is_optional: true)}, or a blank"
    :text(size) => "text of at most {size.with_noun("byte", "bytes")}, with no NUL character"
  }
}

// Appends the cell's bytes. Returns false, and appends nothing, if `decode` wouldn't give back
// exactly this cell. So 007 isn't a number, as it would lose its zeros.
pub fn FieldType.encode(self, cell: Str, edit out: List<u8>) -> Bool {
  claim out.size >= old out.size and out[..old out.size] == old out
  claim if result { @fits(out[old out.size..]) } else { out.size == old out.size }

  // A cell is stored exactly, and is refused only if no bytes stand for it.
  claim if result { @cell_of(out[old out.size..]) == some(cell.bytes) }
  claim every value: List<u8> { result or @cell_of(value) != some(cell.bytes) }

  match self {
    :text(size) => {
      if cell.size > size or cell.has(0) { return false }
      out.extend(cell)
    }
    :required(scalar) => scalar.store(scalar.parse(cell) else return false, edit out)
    :optional(scalar) => {
      blank = scalar.blank()
      number = if cell.is_empty() { blank } else { scalar.parse(cell) else return false }
      if number == blank and not cell.is_empty() { return false }
      scalar.store(number, edit out)
    }
  }

  true
}

// Appends the cell that these bytes stand for. Returns false if no cell is stored that way.
pub fn FieldType.decode(self, value: [u8], edit out: Text) -> Bool {
  require @fits(value)
  claim result == (@cell_of(value) is not none)
  claim if @cell_of(value) is some(cell) { out.bytes == (old out).bytes + cell }

  match self {
    :text(_) => {
      if value.has(0) { return false }
      out.add(value.utf8() else return false)
      true
    }
    :required(scalar) => scalar.show(scalar.load(value), edit out)
    :optional(scalar) => {
      number = scalar.load(value)
      number == scalar.blank() or scalar.show(number, edit out)
    }
  }
}

// The value of a field that's blank, or zero if it can't be blank.
pub fn FieldType.empty_value(self) -> List<u8> {
  claim if @may_be_blank() { @cell_of(result) == some([]) }

  var value = List<u8>()
  match self {
    :text(_) => {}
    :required(scalar) => scalar.store(0, edit value)
    :optional(scalar) => scalar.store(scalar.blank(), edit value)
  }

  value
}

// Writes a value over its field's bytes in a record.
pub fn write_padded(value: [u8], edit stored: [u8]) {
  require value.size <= stored.size
  claim stored == padded(value, stored.size)

  stored[..value.size].copy_from(value)
  stored[value.size..].fill(0)
}

pub spec fn padded(value: [u8], size: Int) -> List<u8> {
  value + repeated_byte(0, size - value.size)
}

// The value in a field's bytes. Text that goes on after a zero is left for `decode` to refuse.
pub fn FieldType.without_padding(self, stored: [u8]) -> [u8] {
  claim never panics
  claim result == @without_padding_spec(stored)

  if self is not :text(_) { return stored }
  end = stored.find_or_end(0)
  if is_all_zeros(stored[end..]) { stored[..end] } else { stored }
}

// The same value, for claims about many records.
pub spec fn FieldType.without_padding_spec(self, stored: [u8]) -> List<u8> {
  end = stored.find_or_end(0)
  is_padded = self is :text(_) and every byte in stored[end..] { byte == 0 }
  if is_padded { stored[..end] } else { stored }
}

pub proof fn padding_comes_off(field_type: FieldType, value: [u8]) {
  require field_type.cell_of(value) is not none
  claim field_type.without_padding_spec(padded(value, field_type.size())) == value
}

// This has no early exit, so that it's vectorized.
fn is_all_zeros(bytes: [u8]) -> Bool {
  claim result == every byte in bytes { byte == 0 }

  var bits = u8(0)
  for byte in bytes { bits |= byte }
  bits == 0
}

fn Scalar.name(self) -> Text {
  match self {
    :unsigned(size) => "u{8 * size}"
    :signed(size) => "i{8 * size}"
    :bool => "bool"
    :date => "date"
  }
}

fn Scalar.size(self) -> NumberSize {
  match self {
    :unsigned(size) | :signed(size) => size
    :bool => 1
    :date => 4
  }
}

fn Scalar.is_signed(self) -> Bool { self is :signed(_) | :date }

fn Scalar.lowest(self) -> i128 {
  if @is_signed() { -(i128(1) << (8 * @size() - 1)) } else { 0 }
}

fn Scalar.highest(self) -> i128 { @lowest() + (i128(1) << (8 * @size())) - 1 }

fn Scalar.blank(self) -> i128 {
  if @is_signed() { @lowest() } else { @highest() }
}

fn Scalar.expectation(self, is_optional: Bool) -> Text {
  match self {
    :unsigned(_) | :signed(_) => {
      lowest = @lowest() + Int(is_optional and @is_signed())
      highest = @highest() - Int(is_optional and not @is_signed())
      "a whole number from {lowest} to {highest} with no + or leading zeros"
    }
    :bool => "true or false"
    :date => "a date such as 2027-01-31"
  }
}

fn Scalar.parse(self, cell: Str) -> i128? {
  claim if result is some(number) {
    @lowest() <= number <= @highest() and @spelling(number) == some(cell.bytes)
  }

  claim every number: i128 {
    if @lowest() <= number <= @highest() and @spelling(number) == some(cell.bytes) {
      result == some(number)
    }
  }

  match self {
    :unsigned(_) | :signed(_) => {
      number = try parse_plain_number(cell)
      if @lowest() <= number <= @highest() { number } else { none }
    }
    :bool => if cell == "true" { 1 } else if cell == "false" { 0 } else { none }
    :date => i128((try time.Date.parse(cell)).day_number())
  }
}

// Accepts a number only as it would be printed.
fn parse_plain_number(cell: Str) -> i128? {
  claim if result is some(number) { signed_decimal(number) == cell.bytes }
  claim every number: i128 {
    if -(1 << 64) < number < 1 << 64 and signed_decimal(number) == cell.bytes {
      result == some(number)
    }
  }

  if cell == "0" { return 0 }
  digits = cell.trim_prefix("-")
  if digits.starts_with("0") { return none }
  magnitude = i128(try digits.to_u64())
  proof one_decimal(digits.bytes)
  if digits.size < cell.size { -magnitude } else { magnitude }
}

fn Scalar.show(self, number: i128, edit out: Text) -> Bool {
  proved require @lowest() <= number <= @highest()
  claim result == (@spelling(number) is not none)
  claim if @spelling(number) is some(cell) { out.bytes == (old out).bytes + cell }

  match self {
    :unsigned(_) => out.add("{u64(number)}")
    :signed(_) => out.add_int(Int(number))
    :bool => {
      if number > 1 { return false }
      out.add(if number == 1 { "true" } else { "false" })
    }
    :date => {
      day = time.DayNumber.of(Int(number)) else return false
      out.add("{time.Date.from_day_number(day)}")
    }
  }

  true
}

fn Scalar.store(self, number: i128, edit out: List<u8>) {
  proved require @lowest() <= number <= @highest()
  claim out.size == old out.size + @size() and out[..old out.size] == old out
  claim @number_in(out[old out.size..]) == number

  // Wrapping gives a negative number its two's complement.
  out.extend(u64.wrap(number).le_bytes()[..@size()])
}

fn Scalar.load(self, value: [u8]) -> i128 {
  proved require value.size == @size()
  claim result == @number_in(value) and @lowest() <= result <= @highest()

  bits = i128(value.load_le64_padded())
  if bits > @highest() { bits - (i128(1) << (8 * @size())) } else { bits }
}
