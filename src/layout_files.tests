import random
import ./examples

const saved_text = `{"boundary":2,"fields":[`
  + `{"name":"ward","type":"text(3)","column":1,"offset":0,"size":3,"default":"N"},`
  + `{"name":"bins","type":"u16?","column":0,"offset":4,"size":2,"default":""}]}`

test "a layout file, worked by hand" {
  layout = decode(saved_text)
  expect layout.order == [1, 0] and layout.schema.boundary == 2
  expect layout.schema.defaults == [[255, 255], ['N']]
  expect encode(layout) == "{json.pretty(saved_text)}\n"
}

test "a layout that doesn't add up is refused" {
  (part, replacement) = each(
    (`"offset":4`, `"offset":3`),
    (`"size":2`, `"size":4`),
    (`"column":1`, `"column":0`),
    (`"column":1`, `"column":2`),
    (`"boundary":2`, `"boundary":3`),
    (`"boundary":2`, `"boundary":0`),
    (`"u16?"`, `"u17"`),
    (`"N"`, `"North"`),
    (`]}`, ""),
  )
  expect decode(saved_text.replace(part, replacement)) fails InputError { .. }
  expect decode(`{"boundary":1,"fields":[]}`) fails InputError { .. }
}

test "any layout reads back" (seed: u32) {
  var rng = random.new(seed)
  count = 1 + rng.below(9)
  schema = examples.any_schema(count, edit rng)
  layout = Layout.new(schema, examples.any_order(count, edit rng))
  expect decode(encode(layout)) == layout
}
