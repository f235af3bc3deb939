test "fields are read in order, around comments and blank lines" {
  expect parse("\u{feff}# Requests\r\n\r\nid: u32\r\n  Ward: name :text(9)  # where\nseen: date?")
    == [
      Field { name: "id", field_type: :required(:unsigned(4)) },
      Field { name: "Ward: name", field_type: :text(9) },
      Field { name: "seen", field_type: :optional(:date) },
    ]
}

test "a mistake is reported with its line" {
  expect parse("a: u8\nb u8") fails InputError { line: some(2), message: "expected NAME: TYPE" }
  expect parse("\n: u8") fails InputError { line: some(2), message: "the field has no name" }
  expect parse("a: u8\n\na: u16") fails InputError { line: some(3), .. }
  expect parse("a: float") fails InputError { line: some(1), .. }
  expect parse("a: text(99999999999999999999)") fails InputError { line: some(1), .. }
  expect parse("# nothing") fails InputError { line: none, message: "no fields are declared" }
}
