test "fields are read in order, around comments and blank lines" {
  expect parse(
    "\u{feff}# Requests\r\n\r\nid: u32\r\n  Ward: name :text(9)  # where\nseen: date?"
  ).fields
    == [
      Field { name: "id", field_type: :required(:unsigned(4)) },
      Field { name: "Ward: name", field_type: :text(9) },
      Field { name: "seen", field_type: :optional(:date) },
    ]
}

test "a mistake is reported with its line" {
  expect parse("a: u8\nb u8") fails InputError { line: some(2), message: "expected NAME: TYPE" }
  expect parse("\n: u8") fails InputError { line: some(2), message: "the field has no name" }
  expect parse("a: u8\n\na: u16") fails InputError { line: some(3), .. }
  expect parse("a: float") fails InputError { line: some(1), .. }
  expect parse("a: text(99999999999999999999)") fails InputError { line: some(1), .. }
  expect parse("# nothing") fails InputError { line: none, message: "no fields are declared" }
}

fn one_field(name: Text, type_name: Str, fixed: List<u8>?) -> Declarations {
  field_type = FieldType.parse(type_name) else panic("that's a type")
  Declarations { fields: [Field { name, field_type }], fixed: [fixed] }
}

test "a fixed default is the cell's text, without a comment or the spaces around it" {
  expect parse("a: u8 = 3\nb: u8\nc:u16=258# why").fixed == [some([3]), none, some([2, 1])]
  cell = each("09:00", "a, b", `12"`, "a  b", "=", "x=1: y", "é", "a: u8 = 3")
  expect parse("t: text(9) = \t{cell}  # a: u8 = 3") == one_field("t", "text(9)", copy cell.bytes)
}

test "nothing after the = is a blank" {
  expect parse("a: text(2) =\nb: u8? =   # none\nc: u8?").fixed == [some([]), some([255]), none]
}

test "a name may have : and = in it, with or without a default" {
  name = each("=", "a=b", "x: u8", "a: b = c", "=:=")
  expect parse("{name}: u8") == one_field(name, "u8", none)
  expect parse("{name}: text(3) = 1:2") == one_field(name, "text(3)", copy "1:2".bytes)
}

test "a line that ends in a type means what it did before there were defaults" {
  name = each("a: u8 = 3", "note: text(20) = due", "a: u8 =")
  expect parse("{name}: date") == one_field(name, "date", none)
}

test "a default that its type can't hold is a mistake on its line" {
  line = each(
    "a: u8 = 256",
    "a: u8 =",
    "a: u8? = 255",
    "a: u8 = 03",
    `a: u8 = "3"`,
    "a: bool = yes",
    "a: date = 2027-02-30",
    "a: text(1) = é",
    "a: text(3) = \u{0}",
  )
  expect parse("id: u8\n\n{line}") fails InputError { line: some(3), .. }
}

test "a mistake before a default is reported as it would be without one" {
  declaration = each("a: txt(5)", "a=b: txt(5)", ": u8", "a u8")
  expect mistake_in("{declaration} = 9") == mistake_in(declaration)
  expect mistake_in("a: txt(5) = 09:00") == mistake_in("a: txt(5)")
}

fn mistake_in(text: Str) -> InputError {
  _ = parse(text) catch e { return e }
  panic("{text} has a mistake")
}

// Every text of up to `most` of these pieces.
fn texts_of(pieces: [Text], most: Int) -> List<Text> {
  if most == 0 { return [""] }
  [""] + texts_of(pieces, most - 1).flat_map(start => pieces.map(piece => start + piece))
}

// The default that this line fixes, or none if it's a mistake.
fn default_of(line: Str, ending: Str) -> List<u8>? {
  declared = parse("id: u8#1\n{line}{ending}") catch e {
    expect e.line == 2
    return none
  }

  declared.fixed[1] else panic("{line} fixes a default")
}

test "a text default is all that's written before a # that stands alone, or else it's refused" {
  ending = each("", "\n", "\r\n")
  for written in texts_of(["é", " ", "\t", "#", "="], 5) {
    // The = is a word too, so a # that touches it doesn't stand alone.
    line = "t: text(10) ={written}"
    words = line.replace("\t", " ").split(' ').list()
    size = words[..words.find("#") else words.size].join(" ").size
    meant = line.first_bytes(size).trim_prefix("t: text(10) =").trim()
    expect default_of(line, ending) == if meant.has('#') { none } else { copy meant.bytes }
  }
}

test "any # starts a comment on a line that fixes no text default" {
  line = each("", "a: text(9)", "a: u8 = 3", "a: date? =", "a: text(9) = b: text(9)")
  for comment in texts_of([" ", "#", "= x", ": u8"], 3) {
    expect parse("id: u8\n{line}#{comment}") == parse("id: u8\n{line}")
  }
}

test "no text can be put in quotes to make a default, and any other quote mark is kept" {
  ending = each("", " ", "\t# 'why'")
  pieces: List<Text> = ["é", " ", "\"", "'"]
  quoted = texts_of(pieces, 3).flat_map(inner => ["\"{inner}\"", "'{inner}'"])
  for written in texts_of(pieces, 5) {
    cell = written.trim()
    expect default_of("t: text(10) ={written}", ending)
      == if quoted.has(cell) { none } else { copy cell.bytes }
  }
}

test "a # or quotes are named as the mistake, even if the default is too long as well" {
  expect mistake_in("a: text(1) = {each("ab#", `"#"`)}").message.contains("can't hold #")
  expect mistake_in("a: text(1) = {each(`""`, "'ab'")}").message.contains("without quotes")
}

test "a repeated name is the mistake, whatever is wrong with its default" {
  expect mistake_in("a: u8\na: text(1) = {each("x#", `""`, "xy")}")
    == InputError { line: 2, message: `"a" is declared twice` }
}
