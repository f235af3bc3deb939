fn named(name: Str) -> FieldType { FieldType.parse(name) else panic("that's a type") }

fn encoded(field_type: FieldType, cell: Str) -> List<u8>? {
  var value = List<u8>()
  if field_type.encode(cell, edit value) { value } else { none }
}

fn decoded(field_type: FieldType, value: [u8]) -> Text? {
  var cell = ""
  if field_type.decode(value, edit cell) { cell } else { none }
}

const scalar_names: List<Text> = [
  "u8", "u16", "u32", "u64", "i8", "i16", "i32", "i64", "bool", "date",
]

test "a type's name reads back" {
  name = "{each(scalar_names)}{each("", "?")}"
  expect named(name).name() == name
  expect named("text(12)").name() == "text(12)"
  expect FieldType.parse(each("", "u7", "u8??", "text", "text(0)", "text(-1)", "text(3)?")) is none
}

// The claims take these from the code, so no proof would notice if one were wrong.
test "each type has the size and alignment that README.md gives" {
  sizes = [1, 2, 4, 8, 1, 2, 4, 8, 1, 4]
  for index, name in scalar_names {
    for field_type in [named(name), named("{name}?")] {
      expect field_type.size() == sizes[index] and field_type.alignment() == sizes[index]
    }

    expect not named(name).may_be_blank() and named("{name}?").may_be_blank()
  }

  expect named("text(8)").size() == 8 and named("text(8)").alignment() == 1
  expect named("text(8)").may_be_blank()
}

test "the bytes of each type, worked by hand" {
  expect encoded(named("u16"), "258") == [2, 1]
  expect encoded(named("i32"), "-2") == [254, 255, 255, 255]
  expect encoded(named("bool"), "true") == [1]
  expect encoded(named("date"), "1970-01-03") == [2, 0, 0, 0]
  expect encoded(named("text(4)"), "é") == [0xc3, 0xa9]
  expect encoded(named("u16?"), "") == [255, 255]
  expect encoded(named("i16?"), "") == [0, 128]
  expect encoded(named("bool?"), "") == [255]
  expect encoded(named("date?"), "") == [0, 0, 0, 128]
}

test "a number is accepted exactly when it's in range" {
  bits = each(8, 16, 32, 64)
  is_signed = each(false, true)
  is_optional = each(false, true)
  field_type =
    named("{if is_signed { "i" } else { "u" }}{bits}{if is_optional { "?" } else { "" }}")
  half = i128(1) << (bits - 1)
  low = if is_signed { -half + Int(is_optional) } else { 0 }
  high = if is_signed { half - 1 } else { 2 * half - 1 - Int(is_optional) }
  for number in [low, 0, 1, high] {
    value = encoded(field_type, "{number}") else panic("{number} is in range")
    expect decoded(field_type, value) == "{number}"
  }

  for number in [low - 1, high + 1] { expect encoded(field_type, "{number}") is none }
  expect field_type.expectation().contains("from {low} to {high} ")
}

test "a cell that wouldn't read back as it's written is refused" {
  for cell in ["", "007", "+7", "-0", "-", "--1", "-+1", " 7", "7.0", "1_0"] {
    expect encoded(named("i32"), cell) is none
  }

  for cell in ["2027-02-30", "2027-1-8", "20270108", "2027-01-08T00:00:00Z", "+2027-01-08"] {
    expect encoded(named("date"), cell) is none
  }

  for cell in ["abcd", "abé", "a\u{0}"] { expect encoded(named("text(3)"), cell) is none }
  expect encoded(named("bool"), "TRUE") is none
}

test "dates read back, from the first to the last" {
  cell = each("0000-01-01", "0999-12-31", "1969-12-31", "2024-02-29", "9999-12-31")
  field_type = named(each("date", "date?"))
  expect decoded(field_type, encoded(field_type, cell) else panic("that's a date")) == cell
}

test "a blank is the empty value, and isn't zero" {
  field_type = named("{each(scalar_names)}?")
  expect encoded(field_type, "") == field_type.empty_value()
  expect decoded(field_type, field_type.empty_value()) == ""
  expect decoded(field_type, List.filled(field_type.size(), u8(0))) != ""
}

test "any cell that's accepted reads back" (cell: Text, number: Int) {
  for name in scalar_names + ["u8?", "i64?", "text(1)", "text(40)"] {
    for text in [cell, "{number}"] {
      if encoded(named(name), text) is some(value) { expect decoded(named(name), value) == text }
    }
  }
}

test "any bytes that are accepted are stored the same way again" (bytes: [u8; 8]) {
  for name in scalar_names + ["bool?", "date?", "i16?", "text(3)"] {
    value = named(name).without_padding(bytes[..named(name).size()])
    if decoded(named(name), value) is some(cell) { expect encoded(named(name), cell) == copy value }
  }
}
