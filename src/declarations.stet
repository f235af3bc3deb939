// Reads a record's declarations, which have a line such as `postcode: text(8)` for each field.
// Their order is the original order, and a field's place in it is its *column*.
import ./field_types { FieldType }

pub data Field { name: Text, field_type: FieldType }

// A mistake in a file that the user wrote. The message may hold any text from that file.
pub data InputError { line: Int?, message: Text }

const type_names = "u8 to u64, i8 to i64, bool or date, with ? if it may be blank, or text(BYTES)"

pub spec fn have_distinct_names(fields: [Field]) -> Bool {
  every j in 0..fields.size {
    every i in 0..j { fields[i].name != fields[j].name }
  }
}

pub fn parse(text: Str) -> List<Field> fails InputError {
  claim if succeeds { result.size > 0 and have_distinct_names(result) }

  var fields = List<Field>(), names = Set<Text>()
  for index, whole_line in without_byte_order_mark(text).lines() {
    invariant have_distinct_names(fields) and every field in fields { names.has(field.name) }

    content = whole_line.cut('#').0.trim()
    if content.is_empty() { continue }

    field = parse_field(content, index + 1)
    if names.has(field.name) {
      fail InputError { line: index + 1, message: "\"{field.name}\" is declared twice" }
    }

    names.add(field.name)
    fields.push(field)
  }

  if fields.is_empty() {
    fail InputError { line: none, message: "no fields are declared" }
  }

  fields
}

fn parse_field(content: Str, line: Int) -> Field {
  (name, after_colon) = content.cut_last(':')
  type_name = after_colon else fail InputError { line, message: "expected NAME: TYPE" }
  if name.is_blank() { fail InputError { line, message: "the field has no name" } }
  field_type = FieldType.parse(type_name.trim())
    else fail InputError { line, message: "\"{type_name.trim()}\" isn't a type. Use {type_names}" }
  Field { name: name.trim(), field_type }
}

pub fn without_byte_order_mark(text: Str) -> Str { text.trim_prefix("\u{feff}") }
