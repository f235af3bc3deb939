// Reads a record's declarations, which have a line such as `postcode: text(8)` for each field.
// A line may end with a fixed default, as in `priority: u8 = 3`.
// The lines' order is the original order, and a field's place in it is its *column*.
import ./field_types { FieldType }

pub data Field { name: Text, field_type: FieldType }

// `fixed` is listed by column, and has the value of each fixed default.
pub data Declarations { fields: List<Field>, fixed: List<List<u8>?> }
  where fixed.size == fields.size

// A mistake in a file that the user wrote. The message may hold any text from that file.
pub data InputError { line: Int?, message: Text }

// A mistake that isn't on any one line.
pub fn InputError.new(message: Str) -> InputError { InputError { line: none, message } }

const type_names = "u8 to u64, i8 to i64, bool or date, with ? if it may be blank, or text(BYTES)"

pub spec fn have_distinct_names(fields: [Field]) -> Bool {
  every j in 0..fields.size {
    every i in 0..j { fields[i].name != fields[j].name }
  }
}

pub fn parse(text: Str) -> Declarations fails InputError {
  claim if succeeds {
    result.fields.size > 0 and have_distinct_names(result.fields)
  }

  var fields = List<Field>(), fixed = List<List<u8>?>(), names = Set<Text>()
  for index, line in without_byte_order_mark(text).lines() {
    invariant have_distinct_names(fields) and every field in fields { names.has(field.name) }

    (field, default) = parse_line(line, index + 1, names) else continue
    names.add(field.name)
    fields.push(field)
    fixed.push(default)
  }

  if fields.is_empty() { fail InputError("no fields are declared") }

  Declarations { fields, fixed }
}

// Returns a line's field and any fixed default, or none if the line is blank or only a comment.
// `taken` has the names of the earlier lines' fields.
fn parse_line(text: Str, line: Int, taken: Set<Text>) -> (Field, List<u8>?)? {
  (before_comment, comment) = text.cut('#')
  content = before_comment.trim()
  if content.is_empty() { return none }

  (declaration, default) = cut_default(content)
  field = parse_field(declaration, line)
  if taken.has(field.name) {
    fail InputError { line, message: "\"{field.name}\" is declared twice" }
  }

  cell = default else return (field, none)
  if field.field_type is :text(_) {
    check_text_default(field, cell, before_comment, comment, line)
  }

  value = parse_default(field, cell, line)
  (field, value)
}

// Cuts a line into its `NAME: TYPE` and any default. Both a name and a default may contain : and =,
// so a line that ends in a type has no default, and any other is cut at the first = after a type.
fn cut_default(content: Str) -> (Str, Str?) {
  if ends_in_type(content) { return (content, none) }

  // If no = follows a type, the first one after a colon shows best what's wrong.
  var at = 0, mistaken: Int? = none
  for part in content.split('=') {
    at += part.size
    if at == content.size { break }
    if ends_in_type(part) { return cut_around(content, at) }
    if mistaken is none and part.has(':') { mistaken = at }
    at += 1
  }

  cut_around(content, mistaken else return (content, none))
}

fn ends_in_type(text: Str) -> Bool {
  text.cut_last(':').1 is some(type_name) and FieldType.parse(type_name.trim()) is not none
}

fn cut_around(content: Str, equals_sign: Size) -> (Str, Str?) {
  (content.first_bytes(equals_sign), content.last_bytes(content.size - equals_sign - 1).trim())
}

fn parse_field(content: Str, line: Int) -> Field {
  (name, after_colon) = content.cut_last(':')
  type_name = after_colon else fail InputError { line, message: "expected NAME: TYPE" }
  if name.is_blank() { fail InputError { line, message: "the field has no name" } }
  field_type = FieldType.parse(type_name.trim())
    else fail InputError { line, message: "\"{type_name.trim()}\" isn't a type. Use {type_names}" }
  Field { name: name.trim(), field_type }
}

fn parse_default(field: Field, cell: Str, line: Int) -> List<u8> {
  claim if succeeds { field.field_type.cell_of(result) == some(cell.bytes) }

  var value = List<u8>()
  if not field.field_type.encode(cell, edit value) {
    message = "the default of \"{field.name}\" must be {field.field_type.expectation()}"
    fail InputError { line, message }
  }

  value
}

// Text can hold a # or quotes, so a default is refused if it's unclear whether they're a part of
// it. `before` and `comment` are the line on each side of its first #.
fn check_text_default(field: Field, cell: Str, before: Str, comment: Str?, line: Int) {
  if not stands_alone(before, comment) {
    message = "a default can't hold #. To start a comment, put a space on each side of the #"
    fail InputError { line, message }
  }

  if is_quoted(cell) {
    message = "write the default of \"{field.name}\" without quotes, or nothing for a blank"
    fail InputError { line, message }
  }
}

// Whether a line's first #, if it has one, is plainly not a part of the text before or after it.
fn stands_alone(before: Str, comment: Str?) -> Bool {
  after = comment else return true
  before.bytes.last() is some(' ' | '\t') and after.bytes.first() is none | some(' ' | '\t')
}

fn is_quoted(cell: Str) -> Bool {
  cell.size >= 2 and cell[0] is '"' | '\'' and cell[cell.size - 1] == cell[0]
}

pub fn without_byte_order_mark(text: Str) -> Str { text.trim_prefix("\u{feff}") }

pub fn columns_by_name(fields: [Field]) -> Map<Text, Size> {
  claim every field in fields { result.has(field.name) }
  claim every name, column in result { column < fields.size and fields[column].name == name }

  var columns = Map<Text, Size>()
  for column, field in fields { columns[field.name] = column }

  columns
}
