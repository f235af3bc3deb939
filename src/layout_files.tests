import random
import ./testing/generators

const saved_text = `{"boundary":2,"fields":[`
  + `{"name":"ward","type":"text(3)","column":1,"offset":0,"size":3,"default":"N"},`
  + `{"name":"bins","type":"u16?","column":0,"offset":4,"size":2,"default":""}]}`

test "a layout file, worked by hand" {
  layout = decode(saved_text)
  expect layout.order == [1, 0] and layout.schema.boundary == 2
  expect layout.schema.defaults == [[255, 255], ['N']]
  expect encode(layout) == "{json.pretty(saved_text)}\n"
}

test "a layout that doesn't add up is refused" {
  (part, replacement) = each(
    (`"offset":4`, `"offset":3`),
    (`"size":2`, `"size":4`),
    (`"column":1`, `"column":0`),
    (`"column":1`, `"column":2`),
    (`"boundary":2`, `"boundary":3`),
    (`"boundary":2`, `"boundary":0`),
    (`"u16?"`, `"u17"`),
    (`"N"`, `"North"`),
    (`"ward"`, `"bins"`),
    (`]}`, ""),
  )
  expect decode(saved_text.replace(part, replacement)) fails InputError { .. }
  expect decode(`{"boundary":1,"fields":[]}`) fails InputError { .. }
}

const grown_text = `{"boundary":4,"grew_from":[2],"fields":[`
  + `{"name":"ward","type":"text(3)","column":1,"offset":0,"size":3,"default":"N"},`
  + `{"name":"bins","type":"u16?","column":0,"offset":4,"size":2,"default":""},`
  + `{"name":"stage","type":"u8","column":2,"offset":8,"size":1,"default":"1"}]}`

test "a grown layout's file, worked by hand" {
  layout = decode(grown_text)
  expect layout.order == [1, 0, 2] and layout.schema.grew_from == [2]
  expect encode(layout) == "{json.pretty(grown_text)}\n"
}

test "a layout that can't have grown as it says is refused" {
  grew_from = each("[]", "[0,2]", "[1]", "[1,2]", "[2,2]", "[2,1]", "[2,3]", "[-1]", "null")
  expect decode(grown_text.replace("[2]", grew_from)) fails InputError { .. }
}

const renamed_text = grown_text.replace(
  `"fields":`,
  `"renamed":[{"field_count":2,"renames":[{"column":0,"old_name":"stage","new_name":"bins"},`
    + `{"column":1,"old_name":"bins","new_name":"area"}]},`
    + `{"field_count":3,"renames":[{"column":1,"old_name":"area","new_name":"ward"}]}],"fields":`,
)

test "a renamed layout's file, worked by hand" {
  first = decode(saved_text.replace("bins", "stage").replace("ward", "bins"))
  renamed = first.with_names(["bins", "area"]).schema.renamed
  grown = decode(grown_text.replace("ward", "area"))
  last = Layout.new(Schema { ..grown.schema, renamed }, grown.order)
    .with_names(["bins", "ward", "stage"])
  expect encode(last) == "{json.pretty(renamed_text)}\n" and decode(renamed_text) == last
}

test "a layout that can't have been renamed as it says is refused" {
  (part, replacement) = each(
    (`"field_count":2`, `"field_count":1`),
    (`"field_count":3`, `"field_count":4`),
    (`"grew_from":[2],`, ""),
    (`[{"field_count":2`, `[{"field_count":3,"renames":[]},{"field_count":2`),
    (`[{"field_count":2`, `[{"field_count":2,"renames":[]},{"field_count":2`),
    (`"column":0,"old_name"`, `"column":2,"old_name"`),
    (`"column":0,"old_name"`, `"column":1,"old_name"`),
    (`"old_name":"stage"`, `"old_name":"bins"`),
    (`"new_name":"area"`, `"new_name":"zone"`),
    (`"name":"ward"`, `"name":"zone"`),
  )
  expect decode(renamed_text.replace(part, replacement)) fails InputError {
    message: `"renamed" doesn't match the fields`,
    ..,
  }

  expect decode(saved_text.replace(`"fields":`, `"renamed":[],"fields":`)) fails InputError { .. }
}

test "any layout reads back" (seed: u32) {
  var rng = random.new(seed)
  var layout = generators.any_layout(1 + rng.below(9), edit rng)
  for _ in 0..4 {
    expect decode(encode(layout)) == layout
    layout = generators.any_step(layout, edit rng)
  }
}
